// What moving a divider does to one row or column.
import ./geometry { gap }
import ./line {
  Line, Span, Weight, asked_for, line_up, max_stretch, most_is_limited,
  spare_and_slack_are_differences, sums_are_limited,
}
import ./shares { max_pixels }

part proofs/pushing

// Returns the weights that put the divider after part `index` exactly `distance` further on.
pub fn weights_after_push(
  line: Line,
  weights: [Weight],
  index: Size,
  distance: Int,
) -> List<Weight> {
  proved require weights.size == line.spans.size and can_push(line, index, distance)
  proved require distance != 0
  claim never panics
  claim result.size == weights.size
  claim is_pushed(
    line,
    index,
    distance,
    line_up(line.area, line.axis, line.direction, result, line.least, line.most).spans,
  )

  spans = pushed(line, index, distance)

  // The divider has moved, so some part has changed.
  prove spans != line.spans
  rate = rate_in(line, weights, spans)
  updated = List.filled_by(spans.size, i => weight_for(line, i, spans[i], rate.of(weights[i])))
  prove every i, span in spans { span == asked_for(updated[i], line.least[i], line.most[i]) }
  prove range_list(0, spans.size).sum(i => asked_for(updated[i], line.least[i], line.most[i]))
    == spans.sum()
  prove line_up(line.area, line.axis, line.direction, updated, line.least, line.most).spans == spans

  updated
}

pub spec fn can_push(line: Line, index: Size, distance: Int) -> Bool {
  index < line.spans.size
    and line.spans[index] > 0
    and line.spans[index + 1..].sum() > 0
    and line.least[..index + 1].sum()
      <= line.spans[..index + 1].sum() + distance
      <= line.most[..index + 1].sum()
    and line.least[index + 1..].sum()
      <= line.spans[index + 1..].sum() - distance
      <= line.most[index + 1..].sum()
}

// The divider has gone the whole way, each part has the span that's due to it, and those that the
// push didn't reach begin where they did.
pub spec fn is_pushed(line: Line, index: Size, distance: Int, spans: [Span]) -> Bool {
  opaque
  index < spans.size
    and spans.size == line.spans.size
    and spans[..index + 1].sum() == line.spans[..index + 1].sum() + distance
    and (every part in 0..spans.size { spans[part] == span_after(line, index, distance, part) })
    and every part in 0..spans.size {
      if spans[part] > 0 and not is_reached(line, index, distance, part) {
        spans[..part].sum() == line.spans[..part].sum()
      }
    }
}

// Ahead of the divider, a part gives up what the nearer ones couldn't, as far as its minimum.
// Behind it, a part takes what the nearer ones couldn't, as far as its maximum.
pub spec fn span_after(line: Line, index: Size, distance: Int, part: Size) -> Int {
  require index < line.spans.size and part < line.spans.size

  pull = pull_on(line, index, distance, part)
  if pull > 0 { return min(line.spans[part] + pull, line.most[part]) }
  max(line.spans[part] - max(push_on(line, index, distance, part), 0), line.least[part])
}

// A part is only disturbed if the nearer parts have no more to give, or can take no more.
pub spec fn is_reached(line: Line, index: Size, distance: Int, part: Size) -> Bool {
  require index < line.spans.size and part < line.spans.size

  push_on(line, index, distance, part) > 0 or pull_on(line, index, distance, part) > 0
}

// How far the divider comes toward a part, less what the parts between them can spare.
pub spec fn push_on(line: Line, index: Size, distance: Int, part: Size) -> Int {
  require index < line.spans.size and part < line.spans.size

  if part > index {
    distance - line.spare(index + 1, part)
  } else {
    -distance - line.spare(part + 1, index + 1)
  }
}

// How far the divider goes from a part, less what the parts between them can take.
pub spec fn pull_on(line: Line, index: Size, distance: Int, part: Size) -> Int {
  require index < line.spans.size and part < line.spans.size

  if part > index {
    -distance - line.slack(index + 1, part)
  } else {
    distance - line.slack(part + 1, index + 1)
  }
}

fn pushed(line: Line, index: Size, distance: Int) -> List<Span> {
  proved require can_push(line, index, distance)
  claim result.size == line.spans.size and result.sum() == line.spans.sum()
  claim every i, span in result {
    line.least[i] <= span <= line.most[i] and (span == 0) == (line.least[i] == 0)
  }

  claim is_pushed(line, index, distance, result)

  var spans = List<Span>(), start = 0
  for part in 0..line.spans.size {
    invariant spans.size == part and start == spans.sum()
    invariant every n in 0..=part { spans[..n].sum() == edge_of(line, index, distance, n) }

    end = edge_after(line, index, distance, part + 1)
    proof lies_between_edges(line, index, distance, part)
    spans.push(end - start)
    start = end
  }

  proof edges_are_right(line, index, distance, spans)
  spans
}

// Where the first `count` parts end after the push. That's where they ended before, unless it would
// leave too little room or too much for the parts between there and the divider that's held.
fn edge_after(line: Line, index: Size, distance: Int, count: Size) -> Int {
  proved require can_push(line, index, distance) and count <= line.spans.size
  claim never panics
  claim result == edge_of(line, index, distance, count)

  (from, to) = (min(count, index + 1), max(count, index + 1))
  proof spare_and_slack_are_differences(line, from, to)
  proof sums_are_limited(line.spans)
  proof sums_are_limited(line.least[from..to])
  proof most_is_limited(line, from, to)
  (was, held) = (line.spans[..count].sum(), line.spans[..index + 1].sum() + distance)
  (least, most) = (line.least[from..to].sum(), line.most[from..to].sum())
  prove 0 <= least <= most <= max_stretch * (max_pixels + gap) and 0 <= held <= max_pixels + gap
  if count <= index {
    was.clamp(held - most, held - least)
  } else {
    was.clamp(held + least, held + most)
  }
}

// A part's new weight is its new size. But the size of one that has folded away, or that stays held
// at its minimum or its maximum, says nothing of the share that it should have in another window.
// So it gets what its old weight is `worth`, as far as that leaves it held.
fn weight_for(line: Line, index: Size, span: Span, worth: Int) -> Weight {
  if span != line.spans[index] { return span - gap }
  lightest = if span == line.least[index] { 1 } else { span - gap }
  heaviest = if span == line.most[index] { max_pixels } else { span - gap }
  worth.clamp(lightest, heaviest)
}

// So many pixels went to so many units of weight.
data Rate { pixels: Int, units: Int }
  where 0 <= pixels <= max_pixels + gap and 0 < units <= max_pixels * pixels

fn Rate.of(self, weight: Weight) -> Int { (weight * @pixels + @units / 2) / @units }

// The rate of the parts that were between their limits. If none was, it's that of the ones which
// the push changes to `spans`, so that those keep their share of the weights between them.
fn rate_in(line: Line, weights: [Weight], spans: [Span]) -> Rate {
  proved require weights.size == line.spans.size and spans.size == line.spans.size
  proved require any i, span in line.spans { span > 0 and spans[i] != span }
  claim never panics

  is_free = List.filled_by(spans.size, i => line.least[i] < line.spans[i] < line.most[i])
  is_counted = if is_free.has(true) {
    is_free
  } else {
    List.filled_by(spans.size, i => line.spans[i] > 0 and spans[i] != line.spans[i])
  }

  var pixels = 0, units = 0
  for i, span in line.spans {
    invariant 0 <= pixels <= line.spans[..i].sum() and 0 <= units <= max_pixels * pixels

    // Once a part has been counted there's something to divide by.
    invariant units > 0 or every earlier in 0..i { not is_counted[earlier] }

    if is_counted[i] {
      pixels += span - gap
      units += weights[i]
    }
  }

  Rate { pixels, units }
}
