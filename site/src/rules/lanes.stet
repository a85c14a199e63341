// Each pane's story across all window widths: where it's folded, at its minimum, or wider.
import ./bands { Band }
import ./geometry { Extent }
import ./layout { lay_out }
import ./reading { TextSize }
import ./shares { Pixels }
import ./tree { Pane }
import ./workspace { Workspace }

// Window widths at which a pane shows. If it `is_tight`, it's no wider than its minimum.
pub data Run { from: Pixels, to: Pixels, is_tight: Bool }

// Returns the runs from narrowest to widest, given the bands for this height.
pub fn runs_of(
  pane: Pane,
  space: Workspace,
  height: Pixels,
  bands: [Band],
  size: TextSize,
) -> List<Run> {
  var runs = List<Run>()
  for band in bands.reversed() {
    if not band.shown.has(pane.id) { continue }
    roomy_from = first_roomy_width(pane, space, height, band, size)
    if roomy_from > band.from {
      extend(edit runs, Run { from: band.from, to: roomy_from - 1, is_tight: true })
    }

    if roomy_from <= band.to {
      extend(edit runs, Run { from: roomy_from, to: band.to, is_tight: false })
    }
  }

  runs
}

fn extend(edit runs: List<Run>, run: Run) {
  if edit runs.last() is some(last) and last.to + 1 == run.from and last.is_tight == run.is_tight {
    last.to = run.to
  } else {
    runs.push(run)
  }
}

// Within a band, a pane never shrinks as the window grows, so this can search by halves.
fn first_roomy_width(
  pane: Pane,
  space: Workspace,
  height: Pixels,
  band: Band,
  size: TextSize,
) -> Int {
  // Most bands are the same from end to end, and a drag works this out at every move.
  if is_roomy(pane, space, Extent { width: band.from, height }, size) { return band.from }
  if not is_roomy(pane, space, Extent { width: band.to, height }, size) { return band.to + 1 }

  var low = band.from + 1, high: Int = band.to
  while low < high {
    width = (low + high) / 2
    if is_roomy(pane, space, Extent { width, height }, size) {
      high = width
    } else {
      low = width + 1
    }
  }

  low
}

fn is_roomy(pane: Pane, space: Workspace, window: Extent, size: TextSize) -> Bool {
  lay_out(space, window, :ltr, size).panes
    .any(it => it.pane.id == pane.id and it.area.width > pane.min_width)
}
