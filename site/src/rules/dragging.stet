// Turns a divider's drag into new weights.
import ./arrangement { Way, divider_at, has_path, is_lined_up, line_in, line_of }
import ./geometry { Area, Axis, Direction, Extent }
import ./layout { lay_out, left_to_right }
import ./line { Divider, Line, cell_in, divider_in, spare_is_a_difference }
import ./pushing { is_pushed, weights_after_push }
import ./tree { Group, Id, Node, fits_in, is_measurable, panes_in, span_of }
import ./workspace { Workspace, can_be_measured, survivors }

part proofs/dragging

// Moves the divider at `path`, as it's drawn in `window`, as near to `distance` pixels on as the
// minimums allow. That's downward, or in the direction of reading.
pub fn dragged(space: Workspace, window: Extent, path: [Size], distance: Int) -> Workspace {
  spec shown = survivors(space.root, space.fold_order, window)
  claim never panics except ["deep recursion"]
  claim terminates
  claim result.fold_order == space.fold_order and differ_in_weights(result.root, space.root)
  claim has_moved(space.root, result.root, window.area(), shown, path, distance)

  proof can_be_measured(space, shown)
  root = moved(space.root, window.area(), space.shown_in(window), path, distance)
  proof weights_keep_panes(root, space.root)
  Workspace { ..space, root }
}

// In either direction, the divider is still drawn, and as far along as the pointer went, unless
// every pane on that side has reached its minimum.
pub proof fn divider_follows_pointer(
  space: Workspace,
  window: Extent,
  direction: Direction,
  path: List<Size>,
  distance: Int,
) {
  claim if dragged(space, window, path, distance) returns changed
      and lay_out(space, window, direction) returns before
      and lay_out(changed, window, direction) returns after {
    every was in before.dividers {
      has_path(after, was.path) and every now in after.dividers {
        if was.path == path and now.path == path {
          follows(was.divider, now.divider, direction, distance)
        }
      }
    }
  }

  if dragged(space, window, path, distance) returns changed {
    weights_fold_nothing(changed.root, space.root, space.fold_order, window)
    weights_lose_no_divider(changed, space, window, direction)
  }
}

pub spec fn follows(was: Divider, now: Divider, direction: Direction, distance: Int) -> Bool {
  step = min(max(distance, -was.back), was.forward)
  now.area.width == was.area.width
    and now.area.height == was.area.height
    and match (was.axis, direction) {
      (:down, _) => now.area.x == was.area.x and now.area.y == was.area.y + step
      (:across, :ltr) => now.area.x == was.area.x + step and now.area.y == was.area.y
      (:across, :rtl) => now.area.x == was.area.x - step and now.area.y == was.area.y
    }
}

pub spec fn has_moved(
  before: Node,
  after: Node,
  area: Area,
  shown: [Id],
  path: [Size],
  distance: Int,
) -> Bool {
  was = divider_at(before, area, shown, path) else return true
  now = divider_at(after, area, shown, path) else return true
  follows(was, now, :ltr, distance)
}

// Whether two trees are the same in everything but their weights.
pub spec fn differ_in_weights(a: Node, b: Node) -> Bool {
  :group(first) = a.part else return a.part == b.part
  :group(second) = b.part else return false
  first.id == second.id
    and first.axis == second.axis
    and first.children.size == second.children.size
    and every i, child in first.children { differ_in_weights(child, second.children[i]) }
}

fn moved(node: Node, area: Area, shown: [Id], path: [Size], distance: Int) -> Node {
  proved require is_measurable(node, shown)
  claim result.weight == node.weight and differ_in_weights(result, node)
  claim has_moved(node, result, area, shown, path, distance)

  proof is_like_itself(node)
  :group(group) = node.part else return node
  index = path.first() else return node
  line = line_of(group, area, shown) else return node
  if path.size == 1 {
    return Node { ..node, part: :group(reweighted(group, line, area, shown, index, distance)) }
  }

  cell = line.cell(index) else return node
  var changed = group
  changed.children[index] = moved(group.children[index], cell, shown, path[1..], distance)
  proof weights_keep_spans(changed.children[index], group.children[index], group.axis, shown)
  Node { ..node, part: :group(changed) }
}

fn reweighted(
  group: Group,
  line: Line,
  area: Area,
  shown: [Id],
  index: Size,
  distance: Int,
) -> Group {
  proved require line_in(group, area, shown) == line
  claim result.id == group.id
    and result.axis == group.axis
    and result.children.size == group.children.size
  claim every i, child in result.children { child.part == group.children[i].part }
  claim if divider_in(line, index) is some(was)
      and line_in(result, area, shown) is some(after)
      and divider_in(after, index) is some(now) {
    follows(was, now, :ltr, distance)
  }

  divider = line.divider_after(index) else return group
  step = distance.clamp(-divider.back, divider.forward)
  if step == 0 { return group }
  weights = weights_after_push(line, group.children.map(child => child.weight), index, step)
  children = List.filled_by(weights.size, i => Node { ..group.children[i], weight: weights[i] })
  prove children.map(child => child.weight) == weights
  prove every i, child in children { span_of(child, group.axis, shown) == line.least[i] }
  prove if line_in(Group { ..group, children }, area, shown) is some(after) {
    after.least == line.least
      and after.area == line.area
      and after.axis == line.axis
      and is_pushed(line, index, step, after.spans)
  }

  prove if line_in(Group { ..group, children }, area, shown) is some(after)
      and divider_in(after, index) is some(now) {
    follows(divider, now, :ltr, step)
  } by {
    if line_in(Group { ..group, children }, area, shown) is some(it) {
      push_moves_divider(line, it, index, step)
    }
  }

  Group { ..group, children }
}
