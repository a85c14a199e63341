const digits = ["0123456789", "۰۱۲۳۴۵۶۷۸۹", "٠١٢٣٤٥٦٧٨٩"]

fn spellings(number: Int) -> List<Text> {
  starts: List<Text> = if number < 10 { [""] } else { spellings(number / 10) }
  starts.flat_map(start => digits.map(kind => "{start}{kind.chars.list()[number % 10]}"))
}

test "every number in any range means the same in every mix of digits" {
  set_time_limit(120s)
  for number in 1..=10_000 {
    for typed in spellings(number) { expect Quantity.weight.read(typed) == number }
  }
}

test "spaces around a number are ignored, and so are a plus, zeros in front and a thousands mark" {
  for typed in [" 1250 ", "\u{a0}۱۲۵۰\t", "+1250", "۰۱۲۵۰", "1,250", "۱٬۲۵۰"] {
    expect Quantity.minimum.read(typed) == 1250
  }
}

test "anything else is refused" {
  for typed in ["۳۹", "4001", "350.5", "-350", "35x", "", " ", "3 50", "۳۵۰٫۵", "350,5", "1e3"] {
    expect Quantity.minimum.read(typed) is none
  }

  expect Quantity.minimum.read("۹".repeat(100_000)) is none
}

const direction_marks: List<Char> = [
  '\u{200e}', '\u{200f}', '\u{61c}', '\u{202a}', '\u{202b}', '\u{202c}', '\u{202d}', '\u{202e}',
  '\u{2066}', '\u{2067}', '\u{2068}', '\u{2069}',
]

type Amount = Int where 1 <= it <= 10_000

test "a number means the same with any of the allowed extras together" (number: Amount) {
  (space, plus, comma) = (each("", " "), each("", "+"), each("", ",", "٬"))
  typed = "{space}{plus}{number.with_commas().replace(",", comma)}{space}"
  expect Quantity.weight.read(typed) == number
}

test "direction marks change nothing that's read, wherever they stand" (marks: List<(u8, u8)>) {
  plain = each("۳۵۰", " +1,250 ", "\u{a0}٤٬٠٠٠", "۳۹", "3 50", "350,5", "-350", "", " ")
  var chars = plain.chars.list()
  for (place, kind) in marks {
    chars.insert(Int(place) % (chars.size + 1), direction_marks[Int(kind) % direction_marks.size])
  }

  var marked = ""
  for c in chars { marked.push_char(c) }
  expect Quantity.minimum.read(marked) == Quantity.minimum.read(plain)
}
