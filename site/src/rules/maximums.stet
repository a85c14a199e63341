// A pane's maximum width: what it comes to in pixels, and how it's converted.
import ./reading { TextSize, characters_per_line, script_of, width_for }
import ./tree { Content, MaximumPixels, Pane, fewest_characters, most_characters }

// The maximum that a pane was given, in pixels. It may be under the pane's minimum.
pub fn given_width(pane: Pane, text_size: TextSize) -> MaximumPixels? {
  claim never panics
  claim match pane.max_width {
    none => result is none
    some(:pixels(width)) => result == width
    some(:characters(count)) => result is some(width)
      and script_of(pane.content) is some(script)
      and characters_per_line(width - 1, script, text_size) < count
      and characters_per_line(width, script, text_size) == count
  }

  match try pane.max_width {
    :pixels(width) => width
    :characters(count) =>
      width_for(count, script_of(pane.content) else panic("only text has characters"), text_size)
  }
}

// The maximum that counts, which is never under the minimum.
pub fn widest_width(pane: Pane, text_size: TextSize) -> MaximumPixels? {
  claim result == given_width(pane, text_size)
    .map(given => if given < pane.min_width { pane.min_width } else { given })

  max(try given_width(pane, text_size), pane.min_width)
}

pub fn in_pixels(pane: Pane, text_size: TextSize) -> Pane {
  claim result == Pane { ..pane, max_width: result.max_width }
  claim result.max_width is not some(:characters(_))
  claim given_width(result, text_size) == given_width(pane, text_size)

  Pane { ..pane, max_width: :pixels(given_width(pane, text_size) else return pane) }
}

// Only a pane of Persian or English text has characters to count.
pub fn in_characters(pane: Pane, text_size: TextSize) -> Pane {
  claim result == Pane { ..pane, max_width: result.max_width }
  claim if given_width(pane, text_size) is some(width) and script_of(pane.content) is some(script) {
    result.max_width is some(:characters(count))
      and count == min(max(characters_per_line(width, script, text_size), 10), 200)
  } else {
    result == pane
  }

  width = given_width(pane, text_size) else return pane
  count = characters_per_line(width, script_of(pane.content) else return pane, text_size)
  Pane { ..pane, max_width: :characters(count.clamp(fewest_characters, most_characters)) }
}

// Characters follow the pane's language. If it no longer has one, it keeps its width.
pub fn filled_with(pane: Pane, content: Content, text_size: TextSize) -> Pane {
  claim result == Pane { ..pane, content, max_width: result.max_width }
  claim if content is :persian | :english {
    result.max_width == pane.max_width
  } else {
    given_width(result, text_size) == given_width(pane, text_size)
  }

  kept = if script_of(content) is none { in_pixels(pane, text_size) } else { pane }
  Pane { ..kept, content }
}
