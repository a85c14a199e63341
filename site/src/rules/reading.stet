// How many characters fit on a line of a pane, and whether that reads well.
import ./shares { Pixels }
import ./tree { Content, MaximumCharacters, MaximumPixels }

// The space between a pane's edge and its text, on each side.
pub const margin = 16

// The range that typographers recommend for running text.
pub const fewest_readable = 45
pub const most_readable = 75

pub type TextSize = Int where 10 <= it <= 32

// `advance` is the width of an average character, with spaces, in hundredths of the text's size.
pub table Script | label: Str | advance: Int {
  persian        | "Persian"  | 40
  english        | "English"  | 45
}

pub table Comfort | label: Str {
  cramped         | "too short"
  readable        | "readable"
  long            | "too long"
}

// Lists and notes aren't running text, so their lines aren't judged.
pub table script_of(content: Content) -> Script? {
  :persian => :persian
  :english => :english
  else     => none
}

pub fn characters_per_line(width: Pixels, script: Script, text_size: TextSize) -> Size {
  spec room = max(width - 2 * margin, 0) * 100
  claim result * script.advance * text_size <= room < (result + 1) * script.advance * text_size

  max(width - 2 * margin, 0) * 100 / (script.advance * text_size)
}

// The narrowest width that holds this many characters on a line.
pub fn width_for(
  characters: MaximumCharacters,
  script: Script,
  text_size: TextSize,
) -> MaximumPixels {
  claim characters_per_line(result, script, text_size) == characters
  claim characters_per_line(result - 1, script, text_size) < characters

  (characters * script.advance * text_size).ceil_div(100) + 2 * margin
}

pub fn comfort(characters: Int) -> Comfort {
  if characters < fewest_readable { return :cramped }
  if characters > most_readable { :long } else { :readable }
}
