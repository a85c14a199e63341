// Each pane's story across all window widths: where it's folded, and how it stands to its limits.
import ./bands { Band }
import ./geometry { Extent }
import ./layout { lay_out }
import ./maximums { widest_width }
import ./reading { TextSize }
import ./report { Fullness }
import ./shares { Pixels }
import ./tree { Pane }
import ./workspace { Workspace }

// A stretch of window widths at which a pane shows. If it `is_tight`, it's no wider than its
// minimum.
pub data Bar { from: Pixels, to: Pixels, is_tight: Bool, fullness: Fullness = :under }

// Returns the bars from narrowest to widest, given the bands for this height.
pub fn bars_of(
  pane: Pane,
  space: Workspace,
  height: Pixels,
  bands: [Band],
  text_size: TextSize,
) -> List<Bar> {
  var bars = List<Bar>()
  for band in bands.reversed() {
    if not band.shown.has(pane.id) { continue }
    roomy_from = first_width_over(pane.min_width, pane, space, height, band, text_size)
    (full_from, over_from) = match widest_width(pane, text_size) {
      some(most) => (
        first_width_over(most - 1, pane, space, height, band, text_size),
        first_width_over(most, pane, space, height, band, text_size),
      )
      none => (band.to + 1, band.to + 1)
    }

    var from: Int = band.from
    for next in [roomy_from, full_from, over_from, band.to + 1].sorted() {
      if next == from { continue }
      fullness: Fullness = if from >= over_from {
        :over
      } else if from >= full_from {
        :full
      } else {
        :under
      }

      extend(edit bars, Bar { from, to: next - 1, is_tight: from < roomy_from, fullness })
      from = next
    }
  }

  bars
}

fn extend(edit bars: List<Bar>, bar: Bar) {
  if edit bars.last() is some(last)
      and last.to + 1 == bar.from
      and last.is_tight == bar.is_tight
      and last.fullness == bar.fullness {
    last.to = bar.to
  } else {
    bars.push(bar)
  }
}

// The first of a band's widths at which a pane has more than `limit`, or else the one after its
// last. Within a band, a pane never shrinks as the window grows, so this can search by halves.
fn first_width_over(
  limit: Int,
  pane: Pane,
  space: Workspace,
  height: Pixels,
  band: Band,
  text_size: TextSize,
) -> Int {
  // Most bands are the same from end to end, and a drag works this out at every move.
  if is_over(limit, pane, space, Extent { width: band.from, height }, text_size) {
    return band.from
  }

  if not is_over(limit, pane, space, Extent { width: band.to, height }, text_size) {
    return band.to + 1
  }

  var low = band.from + 1, high: Int = band.to
  while low < high {
    width = (low + high) / 2
    if is_over(limit, pane, space, Extent { width, height }, text_size) {
      high = width
    } else {
      low = width + 1
    }
  }

  low
}

fn is_over(limit: Int, pane: Pane, space: Workspace, window: Extent, text_size: TextSize) -> Bool {
  lay_out(space, window, :ltr, text_size).panes
    .any(it => it.pane.id == pane.id and it.area.width > limit)
}
