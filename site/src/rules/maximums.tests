import ./tree { Maximum }

fn text(content: Content, max_width: Maximum?) -> Pane {
  Pane { id: 0, name: "Text", content, min_width: 320, min_height: 200, max_width }
}

test "characters follow the text size and the language" {
  for (content, widths) in [(Content.persian, [512, 632]), (Content.english, [572, 707])] {
    pane = text(content, :characters(75))
    expect widest_width(pane, 16) == widths[0] and widest_width(pane, 20) == widths[1]
  }

  expect filled_with(text(:persian, :characters(75)), :english, 16)
    == text(:english, :characters(75))
}

test "a maximum under the minimum counts as the minimum, but is converted as it was given" {
  pane = text(:persian, :characters(20))
  expect widest_width(pane, 16) == 320 and in_pixels(pane, 16).max_width == :pixels(160)
}

test "pixels become the characters that they hold, within range" {
  (width, count) = each((500, 73), (499, 72), (40, 10), (4000, 200))
  expect in_characters(text(:persian, :pixels(width)), 16).max_width == :characters(count)
}

test "a pane that stops holding text keeps its width in pixels" {
  expect filled_with(text(:persian, :characters(73)), :notes, 16) == text(:notes, :pixels(500))
  expect filled_with(text(:persian, none), :notes, 16) == text(:notes, none)
}
