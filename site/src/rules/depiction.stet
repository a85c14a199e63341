// What it means for an arrangement to be a true picture of a workspace. It's all claims and proofs.
import ./arrangement {
  Arrangement, PlacedPane, Way, divider_at, follows_lines, has_ceilings, is_lined_up, line_in,
  panes_at, panes_before,
}
import ./ceilings { ceiling_of, goes_first, maximum_of }
import ./geometry { Area, Direction, gap }
import ./line { Line, cell_in, divider_in, follows_weights }
import ./reading { TextSize }
import ./tree { Group, Id, Node, span_of }

// A pane is drawn in just the area that it's given. A group's area is divided among its parts, each
// of which is depicted in its own, and the dividers between them are drawn.
pub spec fn depicts(
  placed: Arrangement,
  node: Node,
  area: Area,
  shown: [Id],
  size: TextSize,
  direction: Direction,
) -> Bool {
  group = match node.part {
    :pane(pane) => return placed.panes.has(PlacedPane { pane, area })
    :group(group) => group
  }

  line = line_in(group, area, shown, size, direction) else return false
  divides(line, group, area, shown, size, direction) and every i, child in group.children {
    (if cell_in(line, i) is some(cell) { depicts(placed, child, cell, shown, size, direction) })
      and if divider_in(line, i) is some(divider) {
        any it in placed.dividers { it.divider == divider }
      }
  }
}

// The line runs the group's way through the whole area, by its parts' own limits and weights.
pub spec fn divides(
  line: Line,
  group: Group,
  area: Area,
  shown: [Id],
  size: TextSize,
  direction: Direction,
) -> Bool {
  opaque
  line.area == area
    and line.axis == group.axis
    and line.direction == (group.fixed_direction() else direction)
    and line.least == group.children.map(child => span_of(child, group.axis, shown))
    and has_ceilings(line, group, shown, size)
    and follows_weights(line, group.children.map(child => child.weight))
    and (group.axis == :down or keeps_maximums(line, group.children, shown, size))
}

// No part of a row is over its maximum while another is under its own or has none. If one is over,
// it's the one that would go first.
pub spec fn keeps_maximums(line: Line, parts: [Node], shown: [Id], size: TextSize) -> Bool {
  opaque
  parts.size == line.spans.size and every i, part in parts {
    if maximum_of(part, shown, size) is some(most) and line.spans[i] > most {
      goes_first(parts, i, shown)
        and every j, other in parts { j == i or maximum_of(other, shown, size) == line.spans[j] }
    }
  }
}

proof fn ceilings_keep_maximums(line: Line, group: Group, shown: [Id], size: TextSize) {
  require line.axis == :across and group.axis == :across and has_ceilings(line, group, shown, size)
  claim keeps_maximums(line, group.children, shown, size)

  prove every i, part in group.children {
    if maximum_of(part, shown, size) is some(most) and line.spans[i] > most {
      goes_first(group.children, i, shown) and every j, other in group.children {
        j == i or maximum_of(other, shown, size) == line.spans[j]
      }
    }
  } by {
    if maximum_of(part, shown, size) is some(limit) and line.spans[i] > limit {
      others_are_full(line, group, shown, size, i)
    }
  }
}

proof fn others_are_full(line: Line, group: Group, shown: [Id], size: TextSize, over: Size) {
  require line.axis == :across and group.axis == :across and has_ceilings(line, group, shown, size)
  require over < group.children.size and over < line.spans.size
  require maximum_of(group.children[over], shown, size) is some(most) and line.spans[over] > most
  claim goes_first(group.children, over, shown)
  claim every j, other in group.children {
    j == over or maximum_of(other, shown, size) == line.spans[j]
  }

  parts = group.children.map(child => maximum_of(child, shown, size))
  whole = line.area.width + gap
  prove line.most[over] == ceiling_of(group, line.area.width, shown, size, over)

  // A part's due is its maximum, and for the one that's over, what's left as well.
  left_over = whole - parts.sum(part => part else 0)
  dues =
    range_list(0, parts.size).map(j => (parts[j] else 0) + if j == over { left_over } else { 0 })
  prove every j, due in dues { line.spans[j] <= due }

  // No part has more than its due, and their dues add up to the whole row, so each has just that.
  prove dues.sum() == line.spans.sum()
}

// A line's parts come in order, in its direction. Between two neighbors there's a divider of 6
// pixels, and no more.
pub proof fn neighbors_share_a_divider(line: Line, first: Size, second: Size) {
  require first < second < line.spans.size
  require every between in first + 1..second { cell_in(line, between) is none }
  claim if cell_in(line, first) is some(a) and cell_in(line, second) is some(b) {
    (near, far) = if line.axis == :across and line.direction == :rtl { (b, a) } else { (a, b) }
    divider_in(line, first) is some(divider)
      and divider.axis == line.axis
      and divider.area.start(line.axis) == near.start(line.axis) + near.length(line.axis)
      and divider.area.length(line.axis) == 6
      and far.start(line.axis) == divider.area.start(line.axis) + 6
  }

  prove every between in first + 1..second { line.spans[between] == 0 }
}

pub proof fn is_depicted(
  placed: Arrangement,
  node: Node,
  area: Area,
  shown: [Id],
  size: TextSize,
  direction: Direction,
) {
  claim if follows_lines(placed, node, area, shown, size, direction) {
    depicts(placed, node, area, shown, size, direction)
  }

  if follows_lines(placed, node, area, shown, size, direction) {
    depicts_part(placed, node, area, shown, size, direction)
  }
}

proof fn depicts_part(
  placed: Arrangement,
  node: Node,
  area: Area,
  shown: [Id],
  size: TextSize,
  direction: Direction,
) {
  require is_lined_up(node, area, shown, size, direction)
  require every it in panes_at(node, area, shown, size, direction) { placed.panes.has(it) }
  require every way: Way {
    if divider_at(node, area, shown, size, direction, way.path) is some(divider) {
      any it in placed.dividers { it.divider == divider }
    }
  }

  claim depicts(placed, node, area, shown, size, direction)

  if node.part is :group(group) and line_in(group, area, shown, size, direction) is some(line) {
    if group.axis == :across { ceilings_keep_maximums(line, group, shown, size) }
    prove every i, child in group.children {
      if divider_in(line, i) is some(divider) {
        any it in placed.dividers { it.divider == divider }
      }
    } by {
      prove divider_at(node, area, shown, size, direction, [i]) == divider_in(line, i)
    }

    prove every i, child in group.children {
      if cell_in(line, i) is some(cell) { depicts(placed, child, cell, shown, size, direction) }
    } by {
      if cell_in(line, i) is some(inner) {
        prove every way: Way {
          if divider_at(child, inner, shown, size, direction, way.path) is some(divider) {
            any it in placed.dividers { it.divider == divider }
          }
        } by {
          longer = Way { path: [i] + way.path }
          prove way.path.size == 0
            or divider_at(node, area, shown, size, direction, longer.path)
              == divider_at(child, inner, shown, size, direction, way.path)
        }

        has_each_part(group.children, line, shown, size, direction, group.children.size, i)
        depicts_part(placed, child, inner, shown, size, direction)
      }
    }
  }
}

pub proof fn has_each_part(
  children: [Node],
  line: Line,
  shown: [Id],
  size: TextSize,
  direction: Direction,
  count: Size,
  index: Size,
) {
  require index < count <= children.size
  claim if cell_in(line, index) is some(cell) {
    every it in panes_at(children[index], cell, shown, size, direction) {
      panes_before(children, line, shown, size, direction, count).has(it)
    }
  }

  if index < count - 1 {
    has_each_part(children, line, shown, size, direction, count - 1, index)
  }
}
