// A workspace in a window, in either direction. The brief's rules about what's drawn are here, and
// those that compare the two directions are in directions.stet.
import ./arrangement {
  Arrangement, PlacedPane, fills, follows_lines, has_minimum, place, shown_panes,
}
import ./depiction { depicts, is_depicted }
import ./frame { Frame, frame_for }
import ./geometry { Direction, Extent }
import ./reading { TextSize }
import ./tree { Id, Pane, fits_in, folds_with_its_panes, panes_in, span_grows }
import ./workspace { Workspace, can_be_measured, folds_only_if_needed, ids_are_distinct, survivors }

pub spec fn ids_in(placed: Arrangement) -> [Id] { placed.panes.map(it => it.pane.id) }

pub fn lay_out(
  space: Workspace,
  window: Extent,
  direction: Direction,
  text_size: TextSize,
) -> Arrangement {
  spec shown = survivors(space.root, space.fold_order, window)
  spec frame = frame_for(space, window, direction, text_size)
  claim never panics except ["deep recursion"]
  claim terminates

  // Panes and dividers fill the window exactly.
  claim fills(result, window.area())

  // A pane is only missing if it wouldn't fit beside the ones that are drawn.
  claim every pane in panes_in(space.root) {
    ids_in(result).has(pane.id) or not fits_in(space.root, [pane.id] + ids_in(result), window)
  }

  // The folding order decides which those are.
  claim every id: Id { ids_in(result).has(id) == shown.has(id) }

  // Only a pane that has the window to itself is ever under its minimum.
  claim result.panes.size == 1 or every it in result.panes { has_minimum(it) }

  // They come in the order of the tree, and there's one divider fewer.
  claim result.panes.map(it => it.pane) == shown_panes(space.root, shown)
  claim result.dividers.size == result.panes.size - 1

  // Every row and column is shared out by its weights, within its parts' minimums and maximums,
  // and each row runs its own way or else the preview's.
  claim if result.panes.size > 1 { depicts(result, space.root, frame) }

  // The proofs in directions.stet and dragging.stet build on this, which says how it's worked out.
  claim if fits_in(space.root, shown, window) {
    follows_lines(result, space.root, frame)
  } else {
    result.panes.size == 1 and result.panes[0].area == window.area() and result.dividers.is_empty()
  }

  kept = space.shown_in(window)

  // The folding order names only panes that are in the tree, so each one that's kept gets drawn.
  prove every id in kept {
    any pane in panes_in(space.root) { pane.id == id }
  }

  prove every id in kept {
    any pane in shown_panes(space.root, kept) { pane.id == id }
  }

  proof folds_with_its_panes(space.root, :across, kept)
  proof folds_with_its_panes(space.root, :down, kept)
  proof can_be_measured(space, kept)
  placed = if space.root.fits(kept, window) {
    place(space.root, Frame { area: window.area(), shown: kept, text_size, direction })
  } else {
    // Not even the last pane fits, so it's squeezed into what there is.
    pane = space.pane(kept[0]) else panic("the folding order names only panes")
    proof ids_are_distinct(space)
    proof is_the_only_one(panes_in(space.root), pane, kept)
    Arrangement { panes: [PlacedPane { pane, area: window.area() }] }
  }

  proof is_depicted(placed, space.root, frame)
  proof only_needed_folds(space, window, ids_in(placed))
  placed
}

proof fn only_needed_folds(space: Workspace, window: Extent, drawn: [Id]) {
  spec shown = survivors(space.root, space.fold_order, window)

  require every id: Id { drawn.has(id) == shown.has(id) }

  claim every pane in panes_in(space.root) {
    drawn.has(pane.id) or not fits_in(space.root, [pane.id] + drawn, window)
  } by {
    folds_only_if_needed(space.root, space.fold_order, window)
    span_grows(space.root, :across, [pane.id] + shown, [pane.id] + drawn)
    span_grows(space.root, :down, [pane.id] + shown, [pane.id] + drawn)
  }
}

proof fn is_the_only_one(panes: [Pane], pane: Pane, shown: [Id]) {
  require panes.all_distinct(it => it.id) and panes.has(pane) and shown == [pane.id]
  claim panes.filter(it => shown.has(it.id)) == [pane]
}
