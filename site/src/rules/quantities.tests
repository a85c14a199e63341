const digits = ["0123456789", "۰۱۲۳۴۵۶۷۸۹", "٠١٢٣٤٥٦٧٨٩"]

fn spellings(number: Int) -> List<Text> {
  starts: List<Text> = if number < 10 { [""] } else { spellings(number / 10) }
  starts.flat_map(start => digits.map(kind => "{start}{kind.chars.list()[number % 10]}"))
}

test "every number in any range means the same in every mix of digits" {
  set_time_limit(120s)
  for number in 1..=10_000 {
    for typed in spellings(number) { expect Quantity.weight.read(typed) == number }
  }
}

test "spaces around a number are ignored, and so are a plus, zeros in front and a thousands mark" {
  for typed in [" 1250 ", "\u{a0}۱۲۵۰\t", "+1250", "۰۱۲۵۰", "1,250", "۱٬۲۵۰"] {
    expect Quantity.minimum.read(typed) == 1250
  }
}

test "anything else is refused" {
  for typed in ["۳۹", "4001", "350.5", "-350", "35x", "", " ", "3 50", "۳۵۰٫۵", "350,5", "1e3"] {
    expect Quantity.minimum.read(typed) is none
  }

  expect Quantity.minimum.read("۹".repeat(100_000)) is none
}
