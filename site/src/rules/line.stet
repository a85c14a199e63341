// One row or column: where each of its parts and dividers goes.
import ./geometry { Area, Axis, gap }
import ./shares { Pixels, Slot, max_pixels, share }

pub type Weight = Int where 1 <= it <= max_pixels, "A weight is from 1 to 10,000."

// A length along a line, with one divider after it, or 0 for a part that has folded away. Measured
// like that, parts just add up, to a line's length and one divider more.
pub type Span = Int where it == 0 or it > gap

// `least` is the span that each part needs, and `spans` is what it has.
pub type Line {
  pub readonly area: Area,
  pub readonly axis: Axis,
  pub readonly least: List<Span>,
  pub readonly spans: List<Span>,
}
  claim @spans.size == @least.size and @spans.sum() == @area.length(@axis) + gap
  claim every i, span in @spans { span >= @least[i] and (span == 0) == (@least[i] == 0) }

// `back` and `forward` are how far it can go before every part on that side is at its minimum.
pub data Divider { axis: Axis, area: Area, back: Pixels, forward: Pixels }

// Whether each weight, read as a size in pixels, gives its part that span.
pub spec fn asks_for(weights: [Weight], least: [Span], spans: [Span]) -> Bool {
  weights.size == spans.size and least.size == spans.size and every i, span in spans {
    span == if least[i] == 0 { 0 } else { max(least[i], weights[i] + gap) }
  }
}

// Returns none if every part has folded, or the rest don't fit.
pub fn line_up(area: Area, axis: Axis, weights: [Weight], least: [Span]) -> Line? {
  claim (result is not none)
    == (weights.size == least.size and 0 < least.sum() <= area.length(axis) + gap)
  claim if result is some(line) {
    line.area == area and line.axis == axis and line.least == least
  }

  if weights.size != least.size or not 0 < least.sum() <= area.length(axis) + gap { return none }
  slots = List.filled_by(least.size, i => slot_for(weights[i], least[i]))
  room = area.length(axis) + gap - gap * least.count(span => span > 0)
  sizes = share(room, slots)
  Line { area, axis, least, spans: sizes.map(span_for) }
}

fn slot_for(weight: Weight, least: Span) -> Slot {
  if least == 0 { Slot { weight: 0, least: 0 } } else { Slot { weight, least: least - gap } }
}

fn span_for(size: Pixels) -> Span {
  if size == 0 { 0 } else { size + gap }
}

// Returns none for a part that has folded away.
pub fn Line.cell(self, index: Size) -> Area? {
  span = try @spans.get(index)
  if span == 0 { return none }
  @area.strip(@axis, @spans[..index].sum(), span - gap)
}

// How far some of the parts are above their minimums, all together.
pub spec fn Line.spare(self, from: Int, to: Int) -> Int {
  range_list(from, to).sum(i => @spans[i] - @least[i])
}

// There's a divider after each part that shows, except the last of them.
pub fn Line.divider_after(self, index: Size) -> Divider? {
  claim if result is some(it) {
    it.back == @spare(0, index + 1) and it.forward == @spare(index + 1, @spans.size)
  }

  span = try @spans.get(index)
  end = @spans[..index + 1].sum()
  if span == 0 or end > @area.length(@axis) { return none }
  Divider {
    axis: @axis,
    area: @area.strip(@axis, end - gap, gap),
    back: end - @least[..index + 1].sum(),
    forward: @spans[index + 1..].sum() - @least[index + 1..].sum(),
  }
}

// Weights that are sizes in pixels, and add up to the line's length, are laid out to the pixel.
pub proof fn lines_up_as_asked(
  area: Area,
  axis: Axis,
  weights: [Weight],
  least: [Span],
  spans: [Span],
) {
  require asks_for(weights, least, spans) and spans.sum() == area.length(axis) + gap
  claim if line_up(area, axis, weights, least) is some(line) { line.spans == spans }

  slots = List.filled_by(least.size, i => slot_for(weights[i], least[i]))
  prove every n in 0..=spans.size {
    slots[..n].sum(slot => max(slot.least, slot.weight)) + gap * least[..n].count(span => span > 0)
      == spans[..n].sum()
  }
}
