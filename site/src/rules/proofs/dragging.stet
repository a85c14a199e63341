// What stays the same when only the weights change, and why the new weights move the divider as far
// as it was dragged, in either preview.
part of dragging

proof fn is_like_itself(node: Node) {
  claim differ_in_weights(node, node)

  if node.part is :group(group) {
    prove every child in group.children { differ_in_weights(child, child) } by {
      is_like_itself(child)
    }
  }
}

proof fn weights_keep_spans(a: Node, b: Node, axis: Axis, shown: [Id]) {
  require differ_in_weights(a, b)
  claim span_of(a, axis, shown) == span_of(b, axis, shown)

  if a.part is :group(first) and b.part is :group(second) {
    prove every i, child in first.children {
      span_of(child, axis, shown) == span_of(second.children[i], axis, shown)
    } by {
      weights_keep_spans(child, second.children[i], axis, shown)
    }
  }
}

proof fn weights_keep_panes(a: Node, b: Node) {
  require differ_in_weights(a, b)
  claim panes_in(a) == panes_in(b)

  if a.part is :group(first) and b.part is :group(second) {
    prove every i, child in first.children { panes_in(child) == panes_in(second.children[i]) } by {
      weights_keep_panes(child, second.children[i])
    }

    flat_map_same(
      first.children,
      child => panes_in(child),
      second.children,
      child => panes_in(child),
    )
  }
}

proof fn weights_keep_maximums(a: Node, b: Node, shown: [Id], text_size: TextSize) {
  require differ_in_weights(a, b)
  claim maximum_of(a, shown, text_size) == maximum_of(b, shown, text_size)

  weights_keep_spans(a, b, :across, shown)
  if a.part is :group(first) and b.part is :group(second) {
    prove every i, child in first.children {
      maximum_of(child, shown, text_size) == maximum_of(second.children[i], shown, text_size)
    } by {
      weights_keep_maximums(child, second.children[i], shown, text_size)
    }
  }
}

proof fn weights_keep_stays(a: Node, b: Node, shown: [Id]) {
  require panes_in(a) == panes_in(b)
  claim stay_of(a, shown) == stay_of(b, shown)

  if shown.size > 0 { weights_keep_stays(a, b, shown[..shown.size - 1]) }
}

// Laid out in the same area, their parts have the same limits.
proof fn weights_keep_limits(a: Group, b: Group, frame: Frame) {
  require a.axis == b.axis and a.children.size == b.children.size
  require every i, child in a.children { differ_in_weights(child, b.children[i]) }
  claim if line_in(a, frame) is some(first) and line_in(b, frame) is some(second) {
    first.least == second.least and first.most == second.most
  }

  prove every i, child in a.children {
    span_of(child, a.axis, frame.shown) == span_of(b.children[i], a.axis, frame.shown)
      and span_of(child, :across, frame.shown) == span_of(b.children[i], :across, frame.shown)
      and maximum_of(child, frame.shown, frame.text_size)
        == maximum_of(b.children[i], frame.shown, frame.text_size)
      and stay_of(child, frame.shown) == stay_of(b.children[i], frame.shown)
  } by {
    weights_keep_spans(child, b.children[i], a.axis, frame.shown)
    weights_keep_spans(child, b.children[i], :across, frame.shown)
    weights_keep_maximums(child, b.children[i], frame.shown, frame.text_size)
    weights_keep_panes(child, b.children[i])
    weights_keep_stays(child, b.children[i], frame.shown)
  }

  prove a.children.map(child => maximum_of(child, frame.shown, frame.text_size))
    == b.children.map(child => maximum_of(child, frame.shown, frame.text_size))
  prove every i in 0..a.children.size {
    goes_first(a.children, i, frame.shown) == goes_first(b.children, i, frame.shown)
  }

  prove every i in 0..a.children.size {
    ceiling_of(a, frame.area.length(a.axis), frame.shown, frame.text_size, i)
      == ceiling_of(b, frame.area.length(a.axis), frame.shown, frame.text_size, i)
  }
}

// So a drag never folds a pane away or brings one back, in any window.
pub proof fn weights_fold_nothing(a: Node, b: Node, order: [Id], window: Extent) {
  require differ_in_weights(a, b)
  claim survivors(a, order, window) == survivors(b, order, window)

  if order.size > 1 {
    weights_fold_nothing(a, b, order[1..], window)

    // Whether the first pane fits depends only on these two spans.
    weights_keep_spans(a, b, :across, [order[0]] + survivors(b, order[1..], window))
    weights_keep_spans(a, b, :down, [order[0]] + survivors(b, order[1..], window))
  }
}

proof fn weights_lose_no_divider(
  a: Workspace,
  b: Workspace,
  window: Extent,
  direction: Direction,
  text_size: TextSize,
) {
  require differ_in_weights(a.root, b.root) and a.fold_order == b.fold_order
  claim if lay_out(a, window, direction, text_size) returns after
      and lay_out(b, window, direction, text_size) returns before {
    every way: Way {
      if has_path(before, way.path) { has_path(after, way.path) }
    }
  }

  frame = frame_for(b, window, direction, text_size)
  weights_fold_nothing(a.root, b.root, b.fold_order, window)
  weights_keep_spans(a.root, b.root, :across, frame.shown)
  weights_keep_spans(a.root, b.root, :down, frame.shown)
  if lay_out(a, window, direction, text_size) returns after
      and lay_out(b, window, direction, text_size) returns before {
    prove every way: Way {
      if has_path(before, way.path) { has_path(after, way.path) }
    } by {
      keeps_divider(a.root, frame, b.root, frame, way.path)
    }
  }
}

// Which dividers there are depends on which panes show, and not on their weights or their room.
proof fn keeps_divider(a: Node, a_frame: Frame, b: Node, b_frame: Frame, path: [Size]) {
  require differ_in_weights(a, b) and a_frame.shown == b_frame.shown
  claim if is_lined_up(a, a_frame) and divider_at(b, b_frame, path) is not none {
    divider_at(a, a_frame, path) is not none
  }

  if a.part is :group(first)
      and b.part is :group(second)
      and line_in(first, a_frame) is some(a_line)
      and line_in(second, b_frame) is some(b_line)
      and path.first() is some(index)
      and index < first.children.size {
    prove every i, child in first.children { a_line.least[i] == b_line.least[i] } by {
      weights_keep_spans(child, second.children[i], first.axis, a_frame.shown)
    }

    has_same_parts(a_line, b_line, index)
    if path.size > 1
        and cell_in(a_line, index) is some(a_cell)
        and cell_in(b_line, index) is some(b_cell) {
      keeps_divider(
        first.children[index],
        a_frame.within(a_cell),
        second.children[index],
        b_frame.within(b_cell),
        path[1..],
      )
    }
  }
}

proof fn has_same_parts(a: Line, b: Line, index: Size) {
  require a.least == b.least and index < a.spans.size
  claim (cell_in(a, index) is none) == (cell_in(b, index) is none)
  claim (divider_in(a, index) is none) == (divider_in(b, index) is none)

  spare_and_slack_are_differences(a, index + 1, a.spans.size)
  spare_and_slack_are_differences(b, index + 1, b.spans.size)
}

proof fn keeps_drawn_panes(
  was: Workspace,
  now: Workspace,
  window: Extent,
  direction: Direction,
  path: [Size],
  distance: Int,
  text_size: TextSize,
) {
  spec frame = frame_for(was, window, direction, text_size)

  require now.fold_order == was.fold_order and differ_in_weights(now.root, was.root)
  require keeps_other_weights(was.root, now.root, path)
  require if fits_in(was.root, frame.shown, window) {
    pushes_its_line(was.root, now.root, frame, path, distance)
  }

  claim if lay_out(was, window, direction, text_size) returns before
      and lay_out(now, window, direction, text_size) returns after {
    after.panes.map(it => it.pane) == before.panes.map(it => it.pane) and every it in after.panes {
      before.panes.has(it) or is_disturbed(it.pane, was.root, frame, path, distance)
    }
  }

  weights_fold_nothing(now.root, was.root, was.fold_order, window)
  weights_keep_panes(now.root, was.root)
  weights_keep_spans(now.root, was.root, :across, frame.shown)
  weights_keep_spans(now.root, was.root, :down, frame.shown)
  if lay_out(was, window, direction, text_size) returns first
      and lay_out(now, window, direction, text_size) returns second {
    prove every it in second.panes {
      first.panes.has(it) or is_disturbed(it.pane, was.root, frame, path, distance)
    } by {
      if fits_in(was.root, frame.shown, window) {
        keeps_pane(it, was.root, now.root, frame, path, distance)
      }
    }
  }
}

proof fn keeps_pane(
  it: PlacedPane,
  before: Node,
  after: Node,
  frame: Frame,
  path: [Size],
  distance: Int,
) {
  require differ_in_weights(after, before) and keeps_other_weights(before, after, path)
  require pushes_its_line(before, after, frame, path, distance)
  require panes_at(after, frame).has(it)

  spec is_kept =
    panes_at(before, frame).has(it) or is_disturbed(it.pane, before, frame, path, distance)
  claim is_kept

  if after != before
      and before.part is :group(was)
      and after.part is :group(now)
      and path.first() is some(index)
      and line_in(was, frame) is some(line)
      and line_in(now, frame) is some(changed) {
    weights_keep_limits(now, was, frame)
    is_in_a_part(it, now.children, changed, frame, now.children.size)
    prove every part, child in now.children {
      if cell_in(changed, part) is some(cell) and panes_at(child, frame.within(cell)).has(it) {
        is_kept
      }
    } by {
      has_each_part(was.children, line, frame, was.children.size, part)
      if cell_in(changed, part) is some(inner) and panes_at(child, frame.within(inner)).has(it) {
        if path.size > 1 {
          prove now.children.map(node => node.weight) == was.children.map(node => node.weight)
          prove changed == line
          if part == index {
            keeps_pane(it, was.children[part], child, frame.within(inner), path[1..], distance)
          }
        } else if divider_in(line, index) is some(divider) {
          step = step_of(divider, distance)
          prove now != was
          prove is_pushed(line, index, step, changed.spans)
          prove child.part == was.children[part].part
          prove panes_at(child, frame.within(inner))
            == panes_at(was.children[part], frame.within(inner))
          is_one_of_its_panes(it, was.children[part], frame.within(inner))
          keeps_cell(line, changed, index, step, part)
          prove if is_reached(line, index, step, part) {
            is_disturbed(it.pane, before, frame, path, distance)
          }
        }
      }
    }
  }
}

proof fn is_in_a_part(it: PlacedPane, children: [Node], line: Line, frame: Frame, count: Size) {
  require panes_before(children, line, frame, count).has(it)
  claim any part, child in children {
    cell_in(line, part) is some(cell) and panes_at(child, frame.within(cell)).has(it)
  }

  if panes_before(children, line, frame, count - 1).has(it) {
    is_in_a_part(it, children, line, frame, count - 1)
  }
}

proof fn is_one_of_its_panes(it: PlacedPane, node: Node, frame: Frame) {
  require panes_at(node, frame).has(it)
  claim panes_in(node).has(it.pane)

  if node.part is :group(group) and line_in(group, frame) is some(line) {
    is_in_a_part(it, group.children, line, frame, group.children.size)
    prove every part, child in group.children {
      if cell_in(line, part) is some(cell) and panes_at(child, frame.within(cell)).has(it) {
        panes_in(child).has(it.pane)
      }
    } by {
      if cell_in(line, part) is some(inner) and panes_at(child, frame.within(inner)).has(it) {
        is_one_of_its_panes(it, child, frame.within(inner))
      }
    }
  }
}

proof fn keeps_cell(line: Line, after: Line, index: Size, step: Int, part: Size) {
  require after.area == line.area
    and after.axis == line.axis
    and after.direction == line.direction
    and is_pushed(line, index, step, after.spans)
  require index < line.spans.size and part < line.spans.size and cell_in(after, part) is not none
  claim is_reached(line, index, step, part) or cell_in(after, part) == cell_in(line, part)
}

// A drag that's worked out from left to right is the same drag in the other preview.
proof fn drags_either_way(
  was: Workspace,
  now: Workspace,
  window: Extent,
  direction: Direction,
  path: [Size],
  distance: Int,
  text_size: TextSize,
) {
  spec frame = frame_for(was, window, direction, text_size)
  spec ltr = frame_for(was, window, :ltr, text_size)

  require now.fold_order == was.fold_order and differ_in_weights(now.root, was.root)
  require keeps_other_weights(was.root, now.root, path)
  require pushes_its_line(was.root, now.root, ltr, path, distance)

  claim if lay_out(was, window, :ltr, text_size) returns _
      and lay_out(now, window, :ltr, text_size) returns _
      and lay_out(was, window, direction, text_size) returns _
      and fits_in(was.root, frame.shown, window) {
    pushes_its_line(was.root, now.root, frame, path, distance)
      and has_moved(was.root, now.root, frame, path, distance)
  }

  weights_fold_nothing(now.root, was.root, was.fold_order, window)
  weights_keep_spans(now.root, was.root, :across, frame.shown)
  if lay_out(was, window, :ltr, text_size) returns first
      and lay_out(now, window, :ltr, text_size) returns second
      and lay_out(was, window, direction, text_size) returns other
      and fits_in(was.root, frame.shown, window) {
    prove follows_lines(first, was.root, ltr)
    prove follows_lines(second, now.root, ltr)
    prove follows_lines(other, was.root, frame)
    pushes_either_way(was.root, now.root, ltr, frame, path, distance)
    push_moves_divider(was.root, now.root, frame, path, distance)
  }
}

proof fn pushes_either_way(
  before: Node,
  after: Node,
  ltr: Frame,
  frame: Frame,
  path: [Size],
  distance: Int,
) {
  require differ_in_weights(after, before) and keeps_other_weights(before, after, path)
  require is_lined_up(before, ltr) and is_lined_up(after, ltr)
  require is_lined_up(before, frame) and are_alike(ltr, frame)
  require pushes_its_line(before, after, ltr, path, distance)
  claim pushes_its_line(before, after, frame, path, distance)

  if before.part is :group(was)
      and after.part is :group(now)
      and path.first() is some(index)
      and line_in(was, ltr) is some(plain)
      and line_in(now, ltr) is some(changed)
      and line_in(was, frame) is some(line) {
    lines_match(was, ltr, frame)
    if path.size == 1 {
      lines_match(now, ltr, frame)
      pushes_alike(plain, line, index, distance, changed.spans)
    } else if cell_in(plain, index) is some(plain_cell) and cell_in(line, index) is some(cell) {
      weights_keep_limits(now, was, ltr)
      prove now.children.map(node => node.weight) == was.children.map(node => node.weight)
      prove changed == plain
      pushes_either_way(
        was.children[index],
        now.children[index],
        ltr.within(plain_cell),
        frame.within(cell),
        path[1..],
        distance,
      )
    }
  }
}

proof fn pushes_alike(a: Line, b: Line, index: Size, distance: Int, spans: [Span]) {
  require has_same_shares(a, b)
  claim (divider_in(a, index) is none) == (divider_in(b, index) is none)
  claim if divider_in(a, index) is some(first) and divider_in(b, index) is some(second) {
    step = step_of(first, distance)
    step_of(second, distance) == step
      and if is_pushed(a, index, step, spans) { is_pushed(b, index, step, spans) }
  }
}

// The rows around a divider's own stay where they are, so it goes just as far as it pushes.
proof fn push_moves_divider(before: Node, after: Node, frame: Frame, path: [Size], distance: Int) {
  require differ_in_weights(after, before) and keeps_other_weights(before, after, path)
  require pushes_its_line(before, after, frame, path, distance)
  claim has_moved(before, after, frame, path, distance)

  if before.part is :group(was)
      and after.part is :group(now)
      and path.first() is some(index)
      and line_in(was, frame) is some(line)
      and line_in(now, frame) is some(changed) {
    weights_keep_limits(now, was, frame)
    if path.size > 1 {
      // No weight here has changed, so the part that holds the divider hasn't moved.
      prove now.children.map(node => node.weight) == was.children.map(node => node.weight)
      prove changed == line
      if cell_in(line, index) is some(cell) {
        push_moves_divider(
          was.children[index],
          now.children[index],
          frame.within(cell),
          path[1..],
          distance,
        )
      }
    } else if divider_in(line, index) is some(divider)
        and divider_in(changed, index) is some(moved_on) {
      prove changed.spans[..index + 1].sum()
        == line.spans[..index + 1].sum() + step_of(divider, distance)
      prove follows(divider, moved_on, distance)
    }
  }
}
