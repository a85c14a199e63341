// One row or column: where each of its parts and dividers goes.
import ./geometry { Area, Axis, Direction, gap, is_strip }
import ./shares { Pixels, Slot, max_pixels, share }

pub type Weight = Int where 1 <= it <= max_pixels

// A length along a line, with one divider after it, or 0 for a part that has folded away. Measured
// like that, parts just add up, to a line's length and one divider more.
pub type Span = Int where it == 0 or it > gap

// A part that shows spans at least a pixel and a divider, so its weight and the most that it may
// have are at most this many times that. Proofs use it to show that their sums can't overflow.
pub const max_stretch = (max_pixels + gap).ceil_div(1 + gap)

// `least` is the span that each part needs, `most` is all that it may have, and `spans` is what it
// has. They're in the order of the parts, which a row places in its `direction`.
pub type Line {
  pub readonly area: Area,
  pub readonly axis: Axis,
  pub readonly direction: Direction,
  pub readonly least: List<Span>,
  pub readonly most: List<Span>,
  pub readonly spans: List<Span>,
}
  claim @spans.size == @least.size and @spans.sum() == @area.length(@axis) + gap
  claim are_limits(@least, @most, @area.length(@axis))
  claim every i, span in @spans {
    @least[i] <= span <= @most[i] and (span == 0) == (@least[i] == 0)
  }

// No part may have more than the whole line, and one that has folded away may have nothing.
pub spec fn are_limits(least: [Span], most: [Span], length: Pixels) -> Bool {
  most.size == least.size and every i, span in most {
    least[i] <= span <= length + gap and (span == 0) == (least[i] == 0)
  }
}

// `back` and `forward` are how far it can go before every part on that side is at its minimum, or
// every part on the other side is at its maximum. Forward is down, or in its row's `direction`.
pub data Divider { axis: Axis, direction: Direction, area: Area, back: Pixels, forward: Pixels }

// The span that a part would have if its weight were its size in pixels.
pub spec fn asked_for(weight: Weight, least: Span, most: Span) -> Int {
  min(max(least, weight + gap), most)
}

// Weight for weight, a part that's above its minimum has no more than any that's under its most, to
// a pixel each way.
pub spec fn follows_weights(line: Line, weights: [Weight]) -> Bool {
  opaque
  weights.size == line.spans.size and every i, a in line.spans {
    every j, b in line.spans {
      if a > line.least[i] and b < line.most[j] {
        (a - gap - 1) * weights[j] <= (b - gap + 1) * weights[i]
      }
    }
  }
}

pub fn line_up(
  area: Area,
  axis: Axis,
  direction: Direction,
  weights: [Weight],
  least: [Span],
  most: [Span],
) -> Line {
  proved require weights.size == least.size and are_limits(least, most, area.length(axis))
  proved require least.sum() <= area.length(axis) + gap <= most.sum()
  claim never panics
  claim terminates
  claim result.area == area
    and result.axis == axis
    and result.direction == direction
    and result.least == least
    and result.most == most
  claim follows_weights(result, weights)

  // Weights that are sizes in pixels, and add up to the line's length, are laid out to the pixel.
  claim if range_list(0, least.size).sum(i => asked_for(weights[i], least[i], most[i]))
      == area.length(axis) + gap {
    every i, span in result.spans { span == asked_for(weights[i], least[i], most[i]) }
  }

  slots = List.filled_by(least.size, i => slot_for(weights[i], least[i], most[i]))
  room = area.length(axis) + gap - gap * least.count(span => span > 0)
  prove slots.sum(slot => slot.weight) <= max_stretch * least.sum()
  sizes = share(room, slots)
  prove every n in 0..=least.size {
    slots[..n].sum(slot => slot.limited(slot.weight)) + gap * least[..n].count(span => span > 0)
      == range_list(0, n).sum(i => asked_for(weights[i], least[i], most[i]))
  }

  prove slots[..least.size] == slots and least[..least.size] == least
  prove slots.sum(slot => slot.limited(slot.weight)) + gap * least.count(span => span > 0)
    == range_list(0, least.size).sum(i => asked_for(weights[i], least[i], most[i]))
  prove every i, slot in slots {
    span_for(slot.limited(slot.weight)) == asked_for(weights[i], least[i], most[i])
  }

  Line { area, axis, direction, least, most, spans: sizes.map(span_for) }
}

fn slot_for(weight: Weight, least: Span, most: Span) -> Slot {
  if least == 0 { return Slot { weight: 0, least: 0, most: 0 } }
  Slot { weight, least: least - gap, most: most - gap }
}

fn span_for(size: Pixels) -> Span {
  if size == 0 { 0 } else { size + gap }
}

// Each part begins where the earlier ones and their dividers end.
pub spec fn cell_in(line: Line, index: Size) -> Area? {
  if index >= line.spans.size or line.spans[index] == 0 { return none }
  prove line.spans[..index].sum() + line.spans[index] + line.spans[index + 1..].sum()
    == line.spans.sum()
  strip_of(line, line.spans[..index].sum(), line.spans[index] - gap)
}

// There's a divider after each part that shows, except the last of them.
pub spec fn divider_in(line: Line, index: Size) -> Divider? {
  opaque

  claim (result is not none)
    == (index < line.spans.size and line.spans[index] > 0 and line.spans[index + 1..].sum() > 0)
  claim if result is some(it) {
    it.axis == line.axis
      and it.direction == line.direction
      and is_strip(
        it.area,
        line.area,
        line.axis,
        line.direction,
        line.spans[..index + 1].sum() - gap,
        gap,
      )
  }

  if index >= line.spans.size or line.spans[index] == 0 { return none }
  if line.spans[index + 1..].sum() == 0 { return none }
  spare_and_slack_are_differences(line, 0, index + 1)
  spare_and_slack_are_differences(line, index + 1, line.spans.size)
  prove line.spans[..index + 1].sum() + line.spans[index + 1..].sum() == line.spans.sum()
  prove line.spans[index + 1..].sum() > gap
  Divider {
    axis: line.axis,
    direction: line.direction,
    area: strip_of(line, line.spans[..index + 1].sum() - gap, gap),
    back: min(line.spare(0, index + 1), line.slack(index + 1, line.spans.size)),
    forward: min(line.spare(index + 1, line.spans.size), line.slack(0, index + 1)),
  }
}

spec fn strip_of(line: Line, offset: Int, length: Int) -> Area {
  require 0 <= offset <= offset + length <= line.area.length(line.axis)

  Area { x, y, width, height } = line.area
  if line.axis == :down { return Area { x, y: y + offset, width, height: length } }
  from_left = if line.direction == :ltr { offset } else { width - offset - length }
  Area { x: x + from_left, y, width: length, height }
}

// Returns none for a part that has folded away.
pub fn Line.cell(self, index: Size) -> Area? {
  claim never panics
  claim terminates
  claim result == cell_in(self, index)

  span = try @spans.get(index)
  if span == 0 { return none }
  @area.strip(@axis, @direction, @spans[..index].sum(), span - gap)
}

// How far some of the parts are above their minimums, all together.
pub spec fn Line.spare(self, from: Int, to: Int) -> Int {
  range_list(from, to).sum(i => @spans[i] - @least[i])
}

// How far some of the parts are under the most that they may have, all together.
pub spec fn Line.slack(self, from: Int, to: Int) -> Int {
  range_list(from, to).sum(i => @most[i] - @spans[i])
}

pub fn Line.divider_after(self, index: Size) -> Divider? {
  claim never panics
  claim terminates
  claim result == divider_in(self, index)

  span = try @spans.get(index)
  end = @spans[..index + 1].sum()
  if span == 0 or end > @area.length(@axis) { return none }
  proof spare_and_slack_are_differences(self, 0, index + 1)
  proof spare_and_slack_are_differences(self, index + 1, @spans.size)
  proof sums_are_limited(@least)
  prove @spans[..index + 1].sum() + @spans[index + 1..].sum() == @spans.sum()
  prove @least[index + 1..].sum() <= @spans[index + 1..].sum()
  proof sums_are_limited(@spans[index + 1..])
  proof sums_are_limited(@least[index + 1..])
  proof most_is_limited(self, 0, index + 1)
  proof most_is_limited(self, index + 1, @spans.size)
  prove @area.strip(@axis, @direction, end - gap, gap) == strip_of(self, end - gap, gap)
  rest = @spans[index + 1..].sum()
  Divider {
    axis: @axis,
    direction: @direction,
    area: @area.strip(@axis, @direction, end - gap, gap),
    back: min(end - @least[..index + 1].sum(), @most[index + 1..].sum() - rest),
    forward: min(rest - @least[index + 1..].sum(), @most[..index + 1].sum() - end),
  }
}

// So adding up some spans can't overflow on the way, if their total doesn't.
pub proof fn sums_are_limited(spans: [Span]) {
  claim every n in 0..=spans.size { 0 <= spans[..n].sum() <= spans.sum() }
}

// The same goes for adding up the most that some parts may have.
pub proof fn most_is_limited(line: Line, from: Size, to: Size) {
  require from <= to <= line.spans.size
  claim every n in 0..=to - from {
    0 <= line.most[from..to][..n].sum() <= max_stretch * (max_pixels + gap)
  }

  prove every n in 0..=line.spans.size {
    line.most[..n].sum() <= max_stretch * line.spans[..n].sum()
  }
}

pub proof fn spare_and_slack_are_differences(line: Line, from: Size, to: Size) {
  require from <= to <= line.spans.size
  claim line.spare(from, to) == line.spans[from..to].sum() - line.least[from..to].sum()
  claim line.slack(from, to) == line.most[from..to].sum() - line.spans[from..to].sum()
  claim line.spare(from, to) >= 0 and line.slack(from, to) >= 0
  claim (line.spans[from..to].sum() == 0) == (line.least[from..to].sum() == 0)

  if from < to { spare_and_slack_are_differences(line, from, to - 1) }
}
