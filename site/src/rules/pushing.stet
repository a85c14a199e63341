// What moving a divider does to one row or column.
import extra/panes/sizes { Room }
import ./geometry { gap }
import ./line { Line, Span, Weight, asked_for, line_up }
import ./shares { max_pixels }

// Returns the weights that put the divider after part `index` exactly `distance` further on.
pub fn weights_after_push(
  line: Line,
  weights: [Weight],
  index: Size,
  distance: Int,
) -> List<Weight> {
  proved require weights.size == line.spans.size and can_push(line, index, distance)
  claim result.size == weights.size
  claim if line_up(line.area, line.axis, result, line.least) is some(after) {
    after.spans[..index + 1].sum() == line.spans[..index + 1].sum() + distance
  }

  spans = pushed(line, index, distance)
  updated = List.filled_by(spans.size, i => weight_for(line, weights, i, spans[i]))
  prove every i, span in spans { span == asked_for(updated[i], line.least[i]) }
  prove range_list(0, spans.size).sum(i => asked_for(updated[i], line.least[i])) == spans.sum()
  prove if line_up(line.area, line.axis, updated, line.least) is some(after) {
    after.spans == spans
  }

  updated
}

pub spec fn can_push(line: Line, index: Size, distance: Int) -> Bool {
  index < line.spans.size
    and line.spans[index] > 0
    and line.spans[index + 1..].sum() > 0
    and line.least[..index + 1].sum() <= line.spans[..index + 1].sum() + distance
    and line.least[index + 1..].sum() <= line.spans[index + 1..].sum() - distance
}

// The nearest part shrinks first, and once that's at its minimum, it pushes the next.
fn pushed(line: Line, index: Size, distance: Int) -> List<Span> {
  proved require can_push(line, index, distance)
  claim result.size == line.spans.size and result.sum() == line.spans.sum()
  claim every i, span in result {
    span >= line.least[i] and (span == 0) == (line.least[i] == 0)
  }

  claim result[..index + 1].sum() == line.spans[..index + 1].sum() + distance

  rooms = List.filled_by(line.spans.size, i => room_for(line.spans[i], line.least[i]))
  resized = sizes.resize(rooms, index, distance)
  spans: List<Span> = resized.map(room => room.size)

  // The package says that the divider went the whole way unless one side is at its limits. These
  // steps carry that over to spans, and `can_push` rules the limits out.
  prove every i, room in rooms { room.size == line.spans[i] and room.least == line.least[i] }
  prove every n in 0..=rooms.size { rooms[..n].sum(room => room.size) == line.spans[..n].sum() }
  prove every n in 0..=rooms.size { resized[..n].sum(room => room.size) == spans[..n].sum() }
  prove spans.sum() == line.spans.sum()
  prove every i, span in spans {
    span >= line.least[i] and (span == 0) == (line.least[i] == 0)
  }

  prove every span in spans { span <= spans.sum() }
  prove every i, room in resized { room.size < room.most or line.least[i] == 0 }
  prove if spans[..index + 1].sum() != line.spans[..index + 1].sum() + distance {
    if distance > 0 {
      spans[index + 1..] == line.least[index + 1..]
    } else {
      spans[..index + 1] == line.least[..index + 1]
    }
  }

  spans
}

fn room_for(span: Span, least: Span) -> Room {
  Room(span, least, if least == 0 { 0 } else { 2 * max_pixels }, false)
}

// A part's new weight is its new size. But the size of one that has folded away, or that stays held
// at its minimum, says nothing of the share that it should have in a larger window. So its weight
// keeps its old proportion to the others.
fn weight_for(line: Line, weights: [Weight], index: Size, span: Span) -> Weight {
  is_held = span == line.spans[index] and span == line.least[index]
  if not is_held { return span - gap }
  most = if span == 0 { max_pixels } else { span - gap }
  in_pixels(line, weights, weights[index]).clamp(1, most)
}

// What a weight is worth at the rate of the parts that are above their minimums.
fn in_pixels(line: Line, weights: [Weight], weight: Weight) -> Int {
  var pixels = 0, units = 0
  for i, span in line.spans {
    if span > line.least[i] {
      pixels += span - gap
      units += weights[i]
    }
  }

  (weight * pixels + units / 2) / units
}
