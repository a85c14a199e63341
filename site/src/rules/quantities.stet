// The numbers that someone can type, and how they're read.
import unicode
import ./line { Weight }
import ./reading { TextSize }
import ./screens { Height, Width, narrowest, shortest, tallest, widest }
import ./shares { max_pixels }
import ./tree {
  MaximumCharacters, MaximumPixels, Minimum, fewest_characters, largest_maximum, largest_minimum,
  most_characters, smallest_maximum, smallest_minimum,
}

pub table Quantity   | least: Int        | most: Int       | subject: Str | unit: Str {
  minimum            | smallest_minimum  | largest_minimum | "A minimum"  | " pixels"
  maximum_pixels     | smallest_maximum  | largest_maximum | "A maximum"  | " pixels"
  maximum_characters | fewest_characters | most_characters | "A maximum"  | " characters per line"
  weight             | 1                 | max_pixels      | "A weight"   | ""
  width              | narrowest         | widest          | "A window"   | " pixels wide"
  height             | shortest          | tallest         | "A window"   | " pixels high"
  text_size          | 10                | 32              | "Text"       | " pixels"
}

// Each range is just that of the type that its number is kept in.
pub fn Quantity.allows(self, number: Int) -> Bool {
  claim result == match self {
    :minimum => Minimum.of(number) is not none
    :maximum_pixels => MaximumPixels.of(number) is not none
    :maximum_characters => MaximumCharacters.of(number) is not none
    :weight => Weight.of(number) is not none
    :width => Width.of(number) is not none
    :height => Height.of(number) is not none
    :text_size => TextSize.of(number) is not none
  }

  @least <= number <= @most
}

pub fn Quantity.range_in_words(self) -> Text {
  "{@subject} is from {@least.with_commas()} to {@most.with_commas()}{@unit}."
}

// Returns none unless it's a whole number in the quantity's range.
pub fn Quantity.read(self, typed: Str) -> Int? {
  claim if result is some(number) { @allows(number) }

  var latin = ""
  for c in visible(typed).chars { latin.push_char(in_latin(c)) }
  number = try latin.replace(",", "").to_int()

  // The page writes 4,000, so that can be typed. A comma anywhere else may be a decimal mark.
  digits = latin.strip_prefix("+") else latin
  if digits.has(',') and digits != number.with_commas() { return none }
  if @allows(number) { number } else { none }
}

// Leaves out the direction marks that come with copied Persian, and the spaces at each end.
pub fn visible(typed: Str) -> Text {
  var unmarked = ""
  for c in typed.chars {
    if not is_direction_mark(c) { unmarked.push_char(c) }
  }

  unicode.trim(unmarked)
}

fn is_direction_mark(c: Char) -> Bool {
  c is '\u{200e}' | '\u{200f}' | '\u{61c}' | '\u{202a}'..='\u{202e}' | '\u{2066}'..='\u{2069}'
}

fn in_latin(c: Char) -> Char {
  match c {
    '\u{6f0}'..='\u{6f9}' => Char(Int('0') + Int(c) - 0x6f0)  // Persian digits
    '\u{660}'..='\u{669}' => Char(Int('0') + Int(c) - 0x660)  // Arabic digits
    '\u{66c}' => ','                                          // The thousands separator of both
    else => c
  }
}
