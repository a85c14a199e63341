// What the page's number fields take, and what they turn down.
import test_tabs { BrowserTab, css, open_tab }
import ./steps { enter, open_on_laptop, sizes }

with test_tabs

test "a minimum can be typed in Persian digits, and then stepped" {
  tab = open_on_laptop()
  enter(tab, "Minimum width", "۴۵۰")
  for _ in 0..2 {
    expect tab.value("Minimum width") == "450" and sizes(tab)[1..3] == ["450 × 572", "420 × 572"]
    expect tab.texts(css("#stage-ltr .measure")) == ["65 ch", "53 ch"]
    tab.reload()
  }

  tab.press_in("Minimum width", "up")
  expect tab.value("Minimum width") == "451" and sizes(tab)[1] == "451 × 572"
}

test "a window and a new screen can be sized in any mix of digits" {
  tab = open_tab("/")
  for typed in ["١٩٢٠", "1۹2۰"] {
    enter(tab, "Window width", "۸۰۰")
    expect sizes(tab) == ["357 × 572", "437 × 572", "800 × 190"]
    expect tab.texts(css("#report")) == ["Files and Glossary fold away."]
    enter(tab, "Window width", typed)
    expect tab.value("Window width") == "1920" and sizes(tab)[1..3] == ["581 × 572", "710 × 572"]
  }

  tab.click("Add a screen")
  tab.type("Screen's name", "Office")
  tab.type("Width", "۱۹۲۰")
  enter(tab, "Height", "۱۰۸۰")
  expect tab.texts(css(".screens figcaption span"))[2] == "1920 × 1080"
}

table Field     | label: Str       | least: Int | most: Int | range: Str {
  min_width     | "Minimum width"  | 40         | 4000      | "A minimum is from 40 to 4,000 pixels."
  min_height    | "Minimum height" | 40         | 4000      | "A minimum is from 40 to 4,000 pixels."
  maximum       | "Maximum width"  | 10         | 200       | "A maximum is from 10 to 200 characters per line."
  max_in_pixels | "Maximum width"  | 40         | 4000      | "A maximum is from 40 to 4,000 pixels."
  weight        | "Weight"         | 1          | 10_000    | "A weight is from 1 to 10,000."
  text_size     | "Text size"      | 10         | 32        | "Text is from 10 to 32 pixels."
  window_width  | "Window width"   | 320        | 5120      | "A window is from 320 to 5,120 pixels wide."
  window_height | "Window height"  | 240        | 2880      | "A window is from 240 to 2,880 pixels high."
  screen_width  | "Width"          | 320        | 5120      | "A window is from 320 to 5,120 pixels wide."
  screen_height | "Height"         | 240        | 2880      | "A window is from 240 to 2,880 pixels high."
}

fn is_in_form(field: Field) -> Bool { field is :screen_width | :screen_height }

// Opens the field's form, or chooses its unit, if it has one.
fn reach(tab: BrowserTab, field: Field) {
  if field == :max_in_pixels { tab.type("Measured in", "Pixels") }
  if is_in_form(field) {
    tab.click("Add a screen")
    tab.type("Screen's name", "Office")
  }
}

// All that a number can change: the saved desk, and the window that the stage previews.
fn effects(tab: BrowserTab) -> (Text?, List<Text>) { (tab.stored(:local, "desk"), sizes(tab)) }

// Writes each digit in the next of the kinds whose zeros are given.
fn spelled(number: Int, zeros: [Char]) -> Text {
  var text = ""
  for at, digit in "{number}".bytes {
    text.push_char(Char(Int(zeros[at % zeros.size]) + Int(digit - '0')))
  }

  text
}

test "every field takes both ends of its range, to the same effect in any digits" {
  set_time_limit(120s)
  field = each(Field.all)
  tab = open_tab("/")
  kinds: List<List<Char>> = [['0'], ['۰'], ['٠'], ['٠', '۰', '0']]
  var seen = List<(Text?, List<Text>)>()
  for zeros in kinds {
    for number in [field.least, field.most] {
      reach(tab, field)
      tab.type(field.label, " {spelled(number, zeros)}\u{a0}")
      tab.press("tab")
      expect tab.value(field.label) == "{number}"
      tab.press_in(field.label, "enter")
      seen.push(effects(tab))
    }
  }

  expect seen[0] != seen[1] and seen.chunks(2).all(pair => pair == seen[..2])
  expect not tab.is_visible(field.range)
}

test "every field turns down what isn't a whole number in its range, and gives that range" {
  set_time_limit(120s)
  field = each(Field.all)
  tab = open_tab("/")
  reach(tab, field)
  before = effects(tab)
  (least, most) = (field.least, field.most)
  refused: List<Text> = [
    spelled(least - 1, ['۰']),
    "{most + 1}",
    "{least}.5",
    "-{least}",
    "{least}x",
    "",
  ]

  for typed in refused {
    // A maximum is the one number that can be left out.
    if typed == "" and field is :maximum | :max_in_pixels { continue }
    enter(tab, field.label, typed)
    expect effects(tab) == before and tab.count(css("[aria-label='Undo']:disabled")) == 1
    expect tab.is_visible(field.range)

    // A form gives the range until the field is put right, and other fields give it in a toast.
    if is_in_form(field) {
      tab.type(field.label, "{least}")
      tab.press("tab")
    } else {
      tab.press_in("Dismiss", "enter")
    }

    expect not tab.is_visible(field.range)
  }
}

test "every field asks for a number pad, and steps by one from what's typed, within its range" {
  set_time_limit(120s)
  field = each(Field.all)
  tab = open_tab("/")
  reach(tab, field)
  expect tab.attribute(field.label, "inputmode") == "numeric"
  for (end, step, key) in [(field.most, 1, "up"), (field.least, -1, "down")] {
    tab.type(field.label, spelled(end - 2 * step, ['۰']))
    for due in [end - step, end, end] {
      tab.press(key)
      expect tab.value(field.label) == "{due}"
    }

    // This steps to the number that the field already had.
    tab.type(field.label, spelled(end - step, ['٠']))
    tab.press("shift+{key}")
    expect tab.value(field.label) == "{end}"
    tab.press("tab")
    expect tab.value(field.label) == "{end}" and not tab.is_visible(field.range)
  }
}

test "a number that's typed a key at a time waits for Enter, and a refused one is put back" {
  tab = open_tab("/")
  tab.type("Minimum width", "")
  for key in ["4", "0", "left", "5"] { tab.press(key) }
  expect tab.value("Minimum width") == "450" and tab.is_disabled("Undo")
  tab.press("enter")
  enter(tab, "Minimum width", "۳۹")
  expect tab.value("Minimum width") == "450"
  tab.click("Undo")
  expect tab.value("Minimum width") == "320" and tab.is_disabled("Undo")
}

test "after a step, the number that the field began with can be entered again" {
  tab = open_tab("/")
  tab.type("Minimum width", "500")
  for key in ["up", "backspace", "backspace", "backspace", "3", "2", "0", each("enter", "tab")] {
    tab.press(key)
  }

  expect tab.value("Minimum width") == "320" and sizes(tab)[1] == "392 × 572"
}

test "a number that's half typed goes to its own pane when another is clicked" {
  tab = open_tab("/")
  tab.type("Minimum width", "۴۵۰")
  tab.click(css("#stage-ltr .tone-2"))
  expect sizes(tab)[1] == "450 × 572" and tab.value("Minimum width") == "220"
  tab.type("Minimum width", "۳۹")
  tab.click(css("#stage-ltr .tone-1"))
  expect tab.value("Minimum width") == "450" and tab.is_visible(Field.min_width.range)
}

test "a screen isn't added at its old size when the one that's typed has been refused" {
  tab = open_tab("/")
  reach(tab, :screen_width)
  tab.type("Width", "۱۰۰")
  tab.click("Add")
  expect tab.value("Width") == "۱۰۰" and tab.stored(:local, "desk") is none
  expect tab.is_visible(Field.screen_width.range)
}

test "the fields that share a line with other controls are only as wide as their numbers need" {
  tab = open_tab("/")
  for label in ["Window width", "Window height", "Text size"] {
    expect tab.bounding_box(label).width < 100.0
  }
}

test "a number that's pasted with direction marks, or a plus and a thousands mark, is taken" {
  tab = open_tab("/")
  pasted: List<(Text, Text)> = [
    ("\u{200f}۳۵۰", "350"),
    ("۳۵۰\u{200e}", "350"),
    ("\u{2067}۳۵۰\u{2069}", "350"),
    ("\u{61c}٣٥٠", "350"),
    ("+1,250", "1250"),
  ]

  for (text, number) in pasted {
    enter(tab, "Minimum width", "320")
    paste_over(tab, "Minimum width", text)
    expect tab.value("Minimum width") == number and not tab.is_visible(Field.min_width.range)
  }

  for text in ["\u{200f}۳۹", "\u{200f}"] {
    paste_over(tab, "Minimum width", text)
    expect tab.value("Minimum width") == "1250" and tab.is_visible(Field.min_width.range)
    tab.press_in("Dismiss", "enter")
  }

  enter(tab, "Maximum width", "60")
  paste_over(tab, "Maximum width", "\u{200f}")
  expect tab.value("Maximum width") == "" and not tab.is_visible(Field.maximum.range)
}

test "every field ignores direction marks" {
  set_time_limit(120s)
  field = each(Field.all)
  tab = open_tab("/")
  reach(tab, field)
  tab.type(field.label, "\u{202b} \u{200f}+{field.most.with_commas()}\u{200e} \u{202c}")
  tab.press("tab")
  expect tab.value(field.label) == "{field.most}" and not tab.is_visible(field.range)
}

fn paste_over(tab: BrowserTab, field: Str, text: Str) {
  tab.press_in(field, "ctrl+a")
  tab.paste(field, text)
  tab.press("enter")
}
