// Says in words which panes a window folds away, and which it shrinks or widens as far as they go.
import ./arrangement { PlacedPane, has_minimum }
import ./geometry { Extent }
import ./layout { lay_out }
import ./maximums { given_width, widest_width }
import ./reading { TextSize }
import ./workspace { Workspace }

pub table Fit | label: Str {
  roomy       | ""
  tight       | "min"
  squeezed    | "too small"
}

pub fn fit_of(placed: PlacedPane) -> Fit {
  claim (result == :squeezed) == not has_minimum(placed)
  claim (result == :roomy)
    == (placed.area.width > placed.pane.min_width and placed.area.height > placed.pane.min_height)

  spare =
    min(placed.area.width - placed.pane.min_width, placed.area.height - placed.pane.min_height)
  if spare > 0 { return :roomy }
  if spare == 0 { :tight } else { :squeezed }
}

pub table Fullness | label: Str {
  under            | ""
  full             | "max"
  over             | "too wide"
}

pub fn fullness_of(placed: PlacedPane, text_size: TextSize) -> Fullness {
  spec most = given_width(placed.pane, text_size).map(given => max(given, placed.pane.min_width))
  claim (result == :full) == (most == placed.area.width)
  claim (result == :over) == (most is some(width) and placed.area.width > width)

  widest = widest_width(placed.pane, text_size) else return :under
  if placed.area.width < widest { return :under }
  if placed.area.width == widest { :full } else { :over }
}

pub fn report(space: Workspace, window: Extent, text_size: TextSize) -> Text {
  drawn = lay_out(space, window, :ltr, text_size).panes
  folded = space.names(space.fold_order.filter(id => not drawn.any(it => it.pane.id == id)))
  sentences = [
    if folded.is_empty() {
      "Every pane shows."
    } else {
      sentence(folded, "folds away", "fold away")
    },
    sentence(
      names_where(drawn, it => fit_of(it) == :tight),
      "is at its minimum",
      "are at their minimums",
    ),
    sentence(
      names_where(drawn, it => fit_of(it) == :squeezed),
      "is under its minimum, but never folds",
      "",
    ),
    sentence(
      names_where(drawn, it => fullness_of(it, text_size) == :full),
      "is at its maximum",
      "are at their maximums",
    ),
    sentence(
      names_where(drawn, it => fullness_of(it, text_size) == :over),
      "is too wide",
      "are too wide",
    ),
  ]

  sentences.filter(it => not it.is_empty()).join(" ")
}

fn names_where(drawn: [PlacedPane], is_named: fn(PlacedPane) -> Bool) -> List<Text> {
  drawn.filter(is_named).map(it => it.pane.name)
}

// Each name is isolated, or two Persian names would swap places in an English sentence.
pub fn listed(names: [Text]) -> Text {
  parts =
    names.map(name => if name.size == name.char_count() { name } else { "\u{2068}{name}\u{2069}" })
  last = parts.last() else return ""
  if parts.size == 1 { last } else { "{parts[..parts.size - 1].join(", ")} and {last}" }
}

pub fn sentence(names: [Text], of_one: Str, of_several: Str) -> Text {
  if names.is_empty() { return "" }
  "{listed(names)} {if names.size == 1 { of_one } else { of_several }}."
}
