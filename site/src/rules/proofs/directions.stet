// Follows two previews down the tree together, and one preview down to its panes.
part of directions

// They differ at most in their places and directions.
pub spec fn are_alike(a: Frame, b: Frame) -> Bool {
  has_same_size(a.area, b.area) and a.shown == b.shown and a.text_size == b.text_size
}

// In areas of one size, a group's parts get the same spans in any direction.
pub proof fn lines_match(group: Group, a: Frame, b: Frame) {
  require are_alike(a, b)
  claim if line_in(group, a) is some(first) and line_in(group, b) is some(second) {
    has_same_shares(first, second)
  }
}

pub spec fn has_same_shares(a: Line, b: Line) -> Bool {
  a.axis == b.axis
    and has_same_size(a.area, b.area)
    and a.least == b.least
    and a.most == b.most
    and a.spans == b.spans
}

// They're the frames of one part, in the two previews of a window.
spec fn frames_correspond(rtl: Frame, ltr: Frame, window: Extent, is_mirrored: Bool) -> Bool {
  are_alike(rtl, ltr)
    and rtl.direction == :rtl
    and ltr.direction == :ltr
    and corresponds(rtl.area, ltr.area, window, is_mirrored)
}

spec fn lines_correspond(rtl: Line, ltr: Line, window: Extent, is_mirrored: Bool) -> Bool {
  has_same_shares(rtl, ltr)
    and corresponds(rtl.area, ltr.area, window, is_mirrored)
    and if is_mirrored { rtl.direction == :rtl and ltr.direction == :ltr }
}

proof fn parts_correspond(rtl: Line, ltr: Line, index: Size, window: Extent, is_mirrored: Bool) {
  require lines_correspond(rtl, ltr, window, is_mirrored)
  claim (cell_in(rtl, index) is none) == (cell_in(ltr, index) is none)
  claim if cell_in(rtl, index) is some(a) and cell_in(ltr, index) is some(b) {
    corresponds(a, b, window, is_mirrored)
  }

  claim (divider_in(rtl, index) is none) == (divider_in(ltr, index) is none)
  claim if divider_in(rtl, index) is some(a) and divider_in(ltr, index) is some(b) {
    dividers_correspond(a, b, window, is_mirrored)
  }
}

proof fn mirrors_panes(node: Node, rtl: Frame, ltr: Frame, window: Extent, is_mirrored: Bool) {
  require frames_correspond(rtl, ltr, window, is_mirrored)
  require if is_mirrored { runs_with_preview(node) }
  require is_lined_up(node, rtl) and is_lined_up(node, ltr)
  claim panes_correspond(panes_at(node, rtl), panes_at(node, ltr), window, is_mirrored)

  if node.part is :group(group) {
    // Both previews share the group out alike, so its parts correspond one by one.
    lines_match(group, rtl, ltr)
    if line_in(group, rtl) is some(a) and line_in(group, ltr) is some(b) {
      mirrors_parts(group.children, a, b, rtl, ltr, group.children.size, window, is_mirrored)
    }
  }
}

proof fn mirrors_parts(
  children: [Node],
  rtl_line: Line,
  ltr_line: Line,
  rtl: Frame,
  ltr: Frame,
  count: Size,
  window: Extent,
  is_mirrored: Bool,
) {
  require frames_correspond(rtl, ltr, window, is_mirrored)
  require lines_correspond(rtl_line, ltr_line, window, is_mirrored) and count <= children.size
  require if is_mirrored {
    every child in children { runs_with_preview(child) }
  }

  require every i, child in children {
    if cell_in(rtl_line, i) is some(a) and cell_in(ltr_line, i) is some(b) {
      is_lined_up(child, rtl.within(a)) and is_lined_up(child, ltr.within(b))
    }
  }

  claim panes_correspond(
    panes_before(children, rtl_line, rtl, count),
    panes_before(children, ltr_line, ltr, count),
    window,
    is_mirrored,
  )

  if count > 0 {
    mirrors_parts(children, rtl_line, ltr_line, rtl, ltr, count - 1, window, is_mirrored)
    if cell_in(rtl_line, count - 1) is some(a) and cell_in(ltr_line, count - 1) is some(b) {
      mirrors_panes(children[count - 1], rtl.within(a), ltr.within(b), window, is_mirrored)
    }
  }
}

proof fn mirrors_divider(
  node: Node,
  rtl: Frame,
  ltr: Frame,
  path: [Size],
  window: Extent,
  is_mirrored: Bool,
) {
  require frames_correspond(rtl, ltr, window, is_mirrored)
  require if is_mirrored { runs_with_preview(node) }
  require is_lined_up(node, rtl) and is_lined_up(node, ltr)
  claim (divider_at(node, rtl, path) is none) == (divider_at(node, ltr, path) is none)
  claim if divider_at(node, rtl, path) is some(a) and divider_at(node, ltr, path) is some(b) {
    dividers_correspond(a, b, window, is_mirrored)
  }

  if node.part is :group(group) and path.first() is some(index) {
    lines_match(group, rtl, ltr)
    if line_in(group, rtl) is some(a) and line_in(group, ltr) is some(b) {
      parts_correspond(a, b, index, window, is_mirrored)
      if path.size > 1 and cell_in(a, index) is some(a_cell) and cell_in(b, index) is some(b_cell) {
        mirrors_divider(
          group.children[index],
          rtl.within(a_cell),
          ltr.within(b_cell),
          path[1..],
          window,
          is_mirrored,
        )
      }
    }
  }
}

proof fn are_counterparts(
  rtl: Arrangement,
  ltr: Arrangement,
  space: Workspace,
  window: Extent,
  text_size: TextSize,
  is_mirrored: Bool,
) {
  spec rtl_frame = frame_for(space, window, :rtl, text_size)
  spec ltr_frame = frame_for(space, window, :ltr, text_size)

  require follows_lines(rtl, space.root, rtl_frame)
  require follows_lines(ltr, space.root, ltr_frame)
  require if is_mirrored { runs_with_preview(space.root) }

  claim is_counterpart(rtl, ltr, window, is_mirrored)

  mirrors_panes(space.root, rtl_frame, ltr_frame, window, is_mirrored)
  prove every way: Way { has_path(rtl, way.path) == has_path(ltr, way.path) } by {
    mirrors_divider(space.root, rtl_frame, ltr_frame, way.path, window, is_mirrored)
  }

  prove every it in rtl.dividers {
    every other in ltr.dividers {
      if it.path == other.path {
        dividers_correspond(it.divider, other.divider, window, is_mirrored)
      }
    }
  } by {
    mirrors_divider(space.root, rtl_frame, ltr_frame, it.path, window, is_mirrored)
  }
}

spec fn is_drawn_once(panes: [PlacedPane], shown: [Id]) -> Bool {
  every a in panes {
    shown.has(a.pane.id) and every b in panes { a.pane != b.pane or a == b }
  }
}

// A pane is drawn within the width of every part that it's in.
proof fn is_inside(it: PlacedPane, placed: Arrangement, node: Node, frame: Frame) {
  require is_drawn_once(placed.panes, frame.shown) and depicts(placed, node, frame)
  require placed.panes.has(it) and panes_in(node).has(it.pane)
  claim frame.area.x <= it.area.x and it.area.x + it.area.width <= frame.area.x + frame.area.width

  if node.part is :group(group) and line_in(group, frame) is some(line) {
    prove every i, child in group.children {
      if panes_in(child).has(it.pane) {
        frame.area.x <= it.area.x and it.area.x + it.area.width <= frame.area.x + frame.area.width
      }
    } by {
      folds_with_its_panes(child, group.axis, frame.shown)
      if panes_in(child).has(it.pane) and cell_in(line, i) is some(cell) {
        is_inside(it, placed, child, frame.within(cell))
      }
    }
  }
}

spec fn is_within(panes: [PlacedPane], part: Node, cell: Area?) -> Bool {
  every it in panes {
    if panes_in(part).has(it.pane) {
      cell is some(area)
        and area.x <= it.area.x
        and it.area.x + it.area.width <= area.x + area.width
    }
  }
}

proof fn cells_are_in_order(line: Line, first: Size, second: Size) {
  require line.axis == :across and first < second < line.spans.size
  claim if cell_in(line, first) is some(a) and cell_in(line, second) is some(b) {
    if line.direction == :ltr { a.x + a.width < b.x } else { b.x + b.width < a.x }
  }
}

proof fn depiction_is_in_order(placed: Arrangement, node: Node, frame: Frame) {
  require is_drawn_once(placed.panes, frame.shown) and depicts(placed, node, frame)
  claim is_in_order(placed.panes, node, frame.direction)

  if node.part is :group(group) and line_in(group, frame) is some(line) {
    prove every i, child in group.children { is_within(placed.panes, child, cell_in(line, i)) } by {
      folds_with_its_panes(child, group.axis, frame.shown)
      if cell_in(line, i) is some(cell) {
        prove every it in placed.panes {
          if panes_in(child).has(it.pane) {
            cell.x <= it.area.x and it.area.x + it.area.width <= cell.x + cell.width
          }
        } by {
          if panes_in(child).has(it.pane) { is_inside(it, placed, child, frame.within(cell)) }
        }
      }
    }

    prove every i, child in group.children {
      is_in_order(placed.panes, child, frame.direction)
    } by {
      if cell_in(line, i) is some(cell) {
        depiction_is_in_order(placed, child, frame.within(cell))
      } else {
        absent_is_in_order(placed.panes, child, frame.direction)
      }
    }

    if group.axis == :across {
      prove every j, later in group.children {
        every i in 0..j {
          if line.direction == :ltr {
            is_left_of(placed.panes, group.children[i], later)
          } else {
            is_left_of(placed.panes, later, group.children[i])
          }
        }
      } by {
        cells_are_in_order(line, i, j)
      }
    }
  }
}

// A part that has folded away has nothing to be out of order.
proof fn absent_is_in_order(panes: [PlacedPane], node: Node, direction: Direction) {
  require every it in panes { not panes_in(node).has(it.pane) }
  claim is_in_order(panes, node, direction)

  if node.part is :group(group) {
    prove every child in group.children { is_in_order(panes, child, direction) } by {
      absent_is_in_order(panes, child, direction)
    }
  }
}
