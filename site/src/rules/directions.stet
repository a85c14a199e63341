// What a preview's direction changes, and what it doesn't. It's all claims and proofs.
import ./arrangement {
  Arrangement, PlacedPane, Way, divider_at, follows_lines, has_path, is_lined_up, line_in, panes_at,
  panes_before, shown_panes,
}
import ./depiction { depicts }
import ./frame { Frame, frame_for }
import ./geometry { Area, Direction, Extent }
import ./layout { lay_out }
import ./line { Divider, Line, cell_in, divider_in }
import ./reading { TextSize }
import ./tree { Group, Id, Node, fits_in, folds_with_its_panes, panes_in }
import ./workspace { Workspace, ids_are_distinct, survivors }

part proofs/directions

// The two previews have the same panes and dividers, with the same sizes and tops. Unless some row
// always runs one way, each is the other's mirror image.
pub proof fn mirroring_keeps_sizes(space: Workspace, window: Extent, text_size: TextSize) {
  claim if lay_out(space, window, :ltr, text_size) returns ltr
      and lay_out(space, window, :rtl, text_size) returns rtl {
    is_counterpart(rtl, ltr, window, runs_with_preview(space.root))
  }

  shown = survivors(space.root, space.fold_order, window)
  is_mirrored = runs_with_preview(space.root)
  if lay_out(space, window, :ltr, text_size) returns ltr
      and lay_out(space, window, :rtl, text_size) returns rtl
      and fits_in(space.root, shown, window) {
    are_counterparts(rtl, ltr, space, window, text_size, is_mirrored)
  }
}

pub spec fn runs_with_preview(node: Node) -> Bool {
  :group(group) = node.part else return true
  (group.axis == :down or group.runs == :with_preview)
    and every child in group.children { runs_with_preview(child) }
}

pub spec fn has_same_size(a: Area, b: Area) -> Bool { a.width == b.width and a.height == b.height }

// They have the same size and top. If `is_mirrored`, one is also as far from the right edge as the
// other is from the left.
pub spec fn corresponds(a: Area, b: Area, window: Extent, is_mirrored: Bool) -> Bool {
  has_same_size(a, b) and a.y == b.y and if is_mirrored { window.width - (a.x + a.width) == b.x }
}

pub spec fn panes_correspond(
  a: [PlacedPane],
  b: [PlacedPane],
  window: Extent,
  is_mirrored: Bool,
) -> Bool {
  a.size == b.size and every i, it in a {
    it.pane == b[i].pane and corresponds(it.area, b[i].area, window, is_mirrored)
  }
}

pub spec fn dividers_correspond(a: Divider, b: Divider, window: Extent, is_mirrored: Bool) -> Bool {
  a.axis == b.axis
    and a.back == b.back
    and a.forward == b.forward
    and corresponds(a.area, b.area, window, is_mirrored)
}

pub spec fn is_counterpart(
  a: Arrangement,
  b: Arrangement,
  window: Extent,
  is_mirrored: Bool,
) -> Bool {
  panes_correspond(a.panes, b.panes, window, is_mirrored)
    and a.dividers.size == b.dividers.size
    and (every way: Way { has_path(a, way.path) == has_path(b, way.path) })
    and every it in a.dividers {
      every other in b.dividers {
        if it.path == other.path {
          dividers_correspond(it.divider, other.divider, window, is_mirrored)
        }
      }
    }
}

// This goes by where the panes are drawn, and not by how a row's line is worked out.
pub proof fn rows_keep_their_order(
  space: Workspace,
  window: Extent,
  direction: Direction,
  text_size: TextSize,
) {
  claim if lay_out(space, window, direction, text_size) returns placed and placed.panes.size > 1 {
    is_in_order(placed.panes, space.root, direction)
  }

  shown = survivors(space.root, space.fold_order, window)
  if lay_out(space, window, direction, text_size) returns placed {
    ids_are_distinct(space)
    prove shown_panes(space.root, shown).all_distinct(pane => pane.id)
    prove is_drawn_once(placed.panes, shown)
    if placed.panes.size > 1 {
      depiction_is_in_order(placed, space.root, frame_for(space, window, direction, text_size))
    }
  }
}

// In every row, each pane of an earlier part is wholly to one side of each pane of a later one.
pub spec fn is_in_order(panes: [PlacedPane], node: Node, preview: Direction) -> Bool {
  :group(group) = node.part else return true
  is_rightward = group.runs == :always_ltr or (group.runs == :with_preview and preview == :ltr)
  every j, later in group.children {
    is_in_order(panes, later, preview)
      and if group.axis == :across {
        every i in 0..j {
          if is_rightward {
            is_left_of(panes, group.children[i], later)
          } else {
            is_left_of(panes, later, group.children[i])
          }
        }
      }
  }
}

pub spec fn is_left_of(panes: [PlacedPane], left: Node, right: Node) -> Bool {
  every a in panes {
    every b in panes {
      if panes_in(left).has(a.pane) and panes_in(right).has(b.pane) {
        a.area.x + a.area.width < b.area.x
      }
    }
  }
}
