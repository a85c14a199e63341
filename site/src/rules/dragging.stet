// Turns a divider's drag into new weights.
import ./arrangement {
  PlacedPane, Way, divider_at, follows_lines, has_path, is_lined_up, line_in, line_of, panes_at,
  panes_before,
}
import ./ceilings { ceiling_of, goes_first, maximum_of, stay_of }
import ./depiction { has_each_part }
import ./directions { are_alike, has_same_shares, lines_match }
import ./frame { Frame, frame_for }
import ./geometry { Area, Axis, Direction, Extent }
import ./layout { lay_out }
import ./line { Divider, Line, Span, cell_in, divider_in, spare_and_slack_are_differences }
import ./pushing { is_pushed, is_reached, weights_after_push }
import ./reading { TextSize }
import ./tree { Group, Id, Node, Pane, fits_in, is_measurable, panes_in, span_of }
import ./workspace { Workspace, can_be_measured, survivors }

part proofs/dragging

// Moves the divider at `path`, as it's drawn in `window`, as near to `distance` pixels on as the
// minimums and maximums allow. That's downward, or the way that its row runs.
pub fn dragged(
  space: Workspace,
  window: Extent,
  path: [Size],
  distance: Int,
  text_size: TextSize,
) -> Workspace {
  spec frame = frame_for(space, window, :ltr, text_size)
  claim never panics except ["deep recursion"]
  claim terminates
  claim result.fold_order == space.fold_order and differ_in_weights(result.root, space.root)
  claim has_moved(space.root, result.root, frame, path, distance)
  claim keeps_other_weights(space.root, result.root, path)
  claim pushes_its_line(space.root, result.root, frame, path, distance)

  // No size depends on the preview's direction, so this works in just one.
  shown = space.shown_in(window)
  ltr = Frame { area: window.area(), shown, text_size, direction: :ltr }
  proof can_be_measured(space, shown)
  root = moved(space.root, ltr, path, distance)
  proof weights_keep_panes(root, space.root)
  proof push_moves_divider(space.root, root, frame, path, distance)
  Workspace { ..space, root }
}

// In either direction, the divider is still drawn, and as far along as the pointer went, unless
// every part on that side has reached its minimum, or every part on the other its maximum.
pub proof fn divider_follows_pointer(
  space: Workspace,
  window: Extent,
  direction: Direction,
  path: List<Size>,
  distance: Int,
  text_size: TextSize,
) {
  claim if dragged(space, window, path, distance, text_size) returns changed
      and lay_out(space, window, :ltr, text_size) returns _
      and lay_out(changed, window, :ltr, text_size) returns _
      and lay_out(space, window, direction, text_size) returns before
      and lay_out(changed, window, direction, text_size) returns after {
    every was in before.dividers {
      has_path(after, was.path) and every now in after.dividers {
        if was.path == path and now.path == path { follows(was.divider, now.divider, distance) }
      }
    }
  }

  if dragged(space, window, path, distance, text_size) returns changed {
    weights_fold_nothing(changed.root, space.root, space.fold_order, window)
    weights_lose_no_divider(changed, space, window, direction, text_size)
    drags_either_way(space, changed, window, direction, path, distance, text_size)
  }
}

// Every pane is drawn just as it was, unless it's in a part that the divider touches or pushes.
pub proof fn other_panes_stay_put(
  space: Workspace,
  window: Extent,
  direction: Direction,
  path: List<Size>,
  distance: Int,
  text_size: TextSize,
) {
  spec frame = frame_for(space, window, direction, text_size)
  claim if dragged(space, window, path, distance, text_size) returns changed
      and lay_out(space, window, :ltr, text_size) returns _
      and lay_out(changed, window, :ltr, text_size) returns _
      and lay_out(space, window, direction, text_size) returns before
      and lay_out(changed, window, direction, text_size) returns after {
    after.panes.map(it => it.pane) == before.panes.map(it => it.pane) and every it in after.panes {
      before.panes.has(it) or is_disturbed(it.pane, space.root, frame, path, distance)
    }
  }

  if dragged(space, window, path, distance, text_size) returns changed {
    drags_either_way(space, changed, window, direction, path, distance, text_size)
    if lay_out(space, window, :ltr, text_size) returns _
        and lay_out(changed, window, :ltr, text_size) returns _
        and lay_out(space, window, direction, text_size) returns _ {
      keeps_drawn_panes(space, changed, window, direction, path, distance, text_size)
    }
  }
}

// How far a divider goes when it's asked to go `distance`.
pub spec fn step_of(divider: Divider, distance: Int) -> Int {
  claim -divider.back <= result <= divider.forward

  min(max(distance, -divider.back), divider.forward)
}

pub spec fn follows(was: Divider, now: Divider, distance: Int) -> Bool {
  step = step_of(was, distance)
  now.area.width == was.area.width
    and now.area.height == was.area.height
    and match (was.axis, was.direction) {
      (:down, _) => now.area.x == was.area.x and now.area.y == was.area.y + step
      (:across, :ltr) => now.area.x == was.area.x + step and now.area.y == was.area.y
      (:across, :rtl) => now.area.x == was.area.x - step and now.area.y == was.area.y
    }
}

pub spec fn has_moved(
  before: Node,
  after: Node,
  frame: Frame,
  path: [Size],
  distance: Int,
) -> Bool {
  was = divider_at(before, frame, path) else return true
  now = divider_at(after, frame, path) else return true
  follows(was, now, distance)
}

// No weight has changed outside the row or column that the divider at `path` is in.
pub spec fn keeps_other_weights(before: Node, after: Node, path: [Size]) -> Bool {
  if after == before { return true }
  :group(was) = before.part else return false
  :group(now) = after.part else return false
  index = path.first() else return false
  after.weight == before.weight
    and now.children.size == was.children.size
    and every i, child in was.children {
      if path.size == 1 {
        now.children[i].part == child.part
      } else if i == index {
        keeps_other_weights(child, now.children[i], path[1..])
      } else {
        now.children[i] == child
      }
    }
}

// Follows the path down to the divider's own group, which is pushed. If there's no such divider,
// nothing changes.
pub spec fn pushes_its_line(
  before: Node,
  after: Node,
  frame: Frame,
  path: [Size],
  distance: Int,
) -> Bool {
  :group(was) = before.part else return after == before
  :group(now) = after.part else return false
  index = path.first() else return after == before
  line = line_in(was, frame) else return after == before
  if path.size == 1 { return pushes_group(was, now, frame, index, distance) }

  cell = cell_in(line, index) else return after == before
  index < was.children.size
    and index < now.children.size
    and pushes_its_line(
      was.children[index],
      now.children[index],
      frame.within(cell),
      path[1..],
      distance,
    )
}

// A drag that goes nowhere leaves the weights as they were written.
pub spec fn pushes_group(was: Group, now: Group, frame: Frame, index: Size, distance: Int) -> Bool {
  opaque
  line = line_in(was, frame) else return now == was
  divider = divider_in(line, index) else return now == was
  step = step_of(divider, distance)
  if step == 0 { return now == was }
  if line_in(now, frame) is some(after) { is_pushed(line, index, step, after.spans) } else { true }
}

// Whether a pane is in one of the parts of the divider's own row or column that its push reaches.
pub spec fn is_disturbed(
  pane: Pane,
  node: Node,
  frame: Frame,
  path: [Size],
  distance: Int,
) -> Bool {
  :group(group) = node.part else return false
  index = path.first() else return false
  line = line_in(group, frame) else return false
  if index >= group.children.size { return false }
  if path.size > 1 {
    cell = cell_in(line, index) else return false
    return is_disturbed(pane, group.children[index], frame.within(cell), path[1..], distance)
  }

  divider = divider_in(line, index) else return false
  step = step_of(divider, distance)
  any part, child in group.children {
    is_reached(line, index, step, part) and panes_in(child).has(pane)
  }
}

// Whether two trees are the same in everything but their weights.
pub spec fn differ_in_weights(a: Node, b: Node) -> Bool {
  :group(first) = a.part else return a.part == b.part
  :group(second) = b.part else return false
  first.id == second.id
    and first.axis == second.axis
    and first.runs == second.runs
    and first.children.size == second.children.size
    and every i, child in first.children { differ_in_weights(child, second.children[i]) }
}

fn moved(node: Node, frame: Frame, path: [Size], distance: Int) -> Node {
  proved require is_measurable(node, frame.shown)
  claim result.weight == node.weight and differ_in_weights(result, node)
  claim keeps_other_weights(node, result, path)
  claim pushes_its_line(node, result, frame, path, distance)

  proof is_like_itself(node)
  :group(group) = node.part else return node
  index = path.first() else return node
  line = line_of(group, frame) else return node
  if path.size == 1 {
    return Node { ..node, part: :group(reweighted(group, line, frame, index, distance)) }
  }

  cell = line.cell(index) else return node
  var changed = group
  changed.children[index] = moved(group.children[index], frame.within(cell), path[1..], distance)
  Node { ..node, part: :group(changed) }
}

fn reweighted(group: Group, line: Line, frame: Frame, index: Size, distance: Int) -> Group {
  proved require line_in(group, frame) == line
  claim result.id == group.id
    and result.axis == group.axis
    and result.runs == group.runs
    and result.children.size == group.children.size
  claim every i, child in result.children { child.part == group.children[i].part }
  claim pushes_group(group, result, frame, index, distance)

  divider = line.divider_after(index) else return group
  step = distance.clamp(-divider.back, divider.forward)
  if step == 0 { return group }
  weights = weights_after_push(line, group.children.map(child => child.weight), index, step)
  children = List.filled_by(weights.size, i => Node { ..group.children[i], weight: weights[i] })
  prove children.map(child => child.weight) == weights
  prove every i, child in children { differ_in_weights(child, group.children[i]) } by {
    is_like_itself(child)
  }

  proof weights_keep_limits(Group { ..group, children }, group, frame)
  prove if line_in(Group { ..group, children }, frame) is some(after) {
    after.least == line.least
      and after.most == line.most
      and after.area == line.area
      and after.axis == line.axis
      and is_pushed(line, index, step, after.spans)
  }

  Group { ..group, children }
}
