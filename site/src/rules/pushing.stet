// What moving a divider does to one row or column.
import ./geometry { gap }
import ./line { Line, Span, Weight, asked_for, line_up, spare_is_a_difference, sums_are_limited }
import ./shares { max_pixels }

part proofs/pushing

// Returns the weights that put the divider after part `index` exactly `distance` further on.
pub fn weights_after_push(
  line: Line,
  weights: [Weight],
  index: Size,
  distance: Int,
) -> List<Weight> {
  proved require weights.size == line.spans.size and can_push(line, index, distance)
  proved require distance != 0
  claim never panics
  claim result.size == weights.size
  claim is_pushed(
    line,
    index,
    distance,
    line_up(line.area, line.axis, result, line.least, line.most).spans,
  )

  // Some part must be above its minimum, or the divider couldn't move.
  prove line.spans.sum() > line.least.sum()
  spans = pushed(line, index, distance)
  updated = List.filled_by(spans.size, i => weight_for(line, weights, i, spans[i]))
  prove every i, span in spans { span == asked_for(updated[i], line.least[i], line.most[i]) }
  prove range_list(0, spans.size).sum(i => asked_for(updated[i], line.least[i], line.most[i]))
    == spans.sum()
  prove line_up(line.area, line.axis, updated, line.least, line.most).spans == spans

  updated
}

pub spec fn can_push(line: Line, index: Size, distance: Int) -> Bool {
  index < line.spans.size
    and line.spans[index] > 0
    and line.spans[index + 1..].sum() > 0
    and line.least[..index + 1].sum() <= line.spans[..index + 1].sum() + distance
    and line.least[index + 1..].sum() <= line.spans[index + 1..].sum() - distance
}

// The divider has gone the whole way, each part has the span that's due to it, and those that the
// push didn't reach begin where they did.
pub spec fn is_pushed(line: Line, index: Size, distance: Int, spans: [Span]) -> Bool {
  opaque
  index < spans.size
    and spans.size == line.spans.size
    and spans[..index + 1].sum() == line.spans[..index + 1].sum() + distance
    and (every part in 0..spans.size { spans[part] == span_after(line, index, distance, part) })
    and every part in 0..spans.size {
      if spans[part] > 0 and not is_reached(line, index, distance, part) {
        spans[..part].sum() == line.spans[..part].sum()
      }
    }
}

// The neighbor that the divider leaves gets all the room. On the other side, a part gives up what
// the nearer ones couldn't, as far as its minimum.
pub spec fn span_after(line: Line, index: Size, distance: Int, part: Size) -> Int {
  require index < line.spans.size and part < line.spans.size

  push = push_on(line, index, distance, part)
  if push < 0 and is_neighbor(line, index, part) { return line.spans[part] - push }
  max(line.spans[part] - max(push, 0), line.least[part])
}

// A part is only disturbed if it's next to the divider, or the nearer parts have no more to give.
pub spec fn is_reached(line: Line, index: Size, distance: Int, part: Size) -> Bool {
  require index < line.spans.size and part < line.spans.size

  is_neighbor(line, index, part) or push_on(line, index, distance, part) > 0
}

// How far the divider comes toward a part, less what the parts between them can spare.
pub spec fn push_on(line: Line, index: Size, distance: Int, part: Size) -> Int {
  require index < line.spans.size and part < line.spans.size

  if part > index {
    distance - line.spare(index + 1, part)
  } else {
    -distance - line.spare(part + 1, index + 1)
  }
}

pub spec fn is_neighbor(line: Line, index: Size, part: Size) -> Bool {
  require index < line.spans.size and part < line.spans.size

  part == index
    or (part > index and line.spans[part] > 0 and line.spans[index + 1..part].sum() == 0)
}

fn pushed(line: Line, index: Size, distance: Int) -> List<Span> {
  proved require can_push(line, index, distance)
  claim result.size == line.spans.size and result.sum() == line.spans.sum()
  claim every i, span in result {
    span >= line.least[i] and (span == 0) == (line.least[i] == 0)
  }

  claim is_pushed(line, index, distance, result)

  var spans = List<Span>(), start = 0
  for part in 0..line.spans.size {
    invariant spans.size == part and start == spans.sum()
    invariant every n in 0..=part { spans[..n].sum() == edge_of(line, index, distance, n) }

    end = edge_after(line, index, distance, part + 1)
    proof lies_between_edges(line, index, distance, part)
    spans.push(end - start)
    start = end
  }

  proof edges_are_right(line, index, distance, spans)
  spans
}

// Where the first `count` parts end after the push. That's where they ended before, unless it would
// leave too little room for the parts between there and the divider that's held.
fn edge_after(line: Line, index: Size, distance: Int, count: Size) -> Int {
  proved require can_push(line, index, distance) and count <= line.spans.size
  claim never panics
  claim result == edge_of(line, index, distance, count)

  proof spare_is_a_difference(line, min(count, index + 1), max(count, index + 1))
  proof sums_are_limited(line.spans)
  proof sums_are_limited(line.least[min(count, index + 1)..max(count, index + 1)])
  (was, held) = (line.spans[..count].sum(), line.spans[..index + 1].sum() + distance)
  if count <= index { return min(was, held - line.least[count..index + 1].sum()) }
  between = line.least[index + 1..count].sum()
  if between == 0 { held } else { max(was, held + between) }
}

// A part's new weight is its new size. But the size of one that has folded away, or that stays held
// at its minimum, says nothing of the share that it should have in a larger window. So its weight
// keeps its old proportion to the others.
fn weight_for(line: Line, weights: [Weight], index: Size, span: Span) -> Weight {
  proved require weights.size == line.spans.size and line.spans.sum() > line.least.sum()

  is_held = span == line.spans[index] and span == line.least[index]
  if not is_held { return span - gap }
  most = if span == 0 { max_pixels } else { span - gap }
  in_pixels(line, weights, weights[index]).clamp(1, most)
}

// What a weight is worth at the rate of the parts that are above their minimums.
fn in_pixels(line: Line, weights: [Weight], weight: Weight) -> Int {
  proved require weights.size == line.spans.size and line.spans.sum() > line.least.sum()
  claim never panics

  var pixels = 0, units = 0
  for i, span in line.spans {
    invariant 0 <= pixels <= line.spans[..i].sum() and 0 <= units <= max_pixels * pixels

    // Once a part has room to spare there's something to divide by.
    invariant units > 0 or line.spans[..i].sum() == line.least[..i].sum()

    if span > line.least[i] {
      pixels += span - gap
      units += weights[i]
    }
  }

  (weight * pixels + units / 2) / units
}
