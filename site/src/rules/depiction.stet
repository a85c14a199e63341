// What it means for an arrangement to be a true picture of a workspace. It's all claims and proofs.
import ./arrangement {
  Arrangement, PlacedPane, Way, divider_at, follows_lines, has_ceilings, is_lined_up, line_in,
  panes_at, panes_before,
}
import ./ceilings { ceiling_of, goes_first, maximum_of }
import ./frame { Frame }
import ./geometry { Area, Direction, gap }
import ./line { Line, cell_in, divider_in, follows_weights }
import ./reading { TextSize }
import ./tree { Group, Id, Node, span_of }

// A pane is drawn in just the area that it's given. A group's area is divided among its parts, each
// of which is depicted in its own, and the dividers between them are drawn.
pub spec fn depicts(placed: Arrangement, node: Node, frame: Frame) -> Bool {
  group = match node.part {
    :pane(pane) => return placed.panes.has(PlacedPane { pane, area: frame.area })
    :group(group) => group
  }

  line = line_in(group, frame) else return false
  divides(line, group, frame) and every i, child in group.children {
    (if cell_in(line, i) is some(cell) { depicts(placed, child, frame.within(cell)) })
      and if divider_in(line, i) is some(divider) {
        any it in placed.dividers { it.divider == divider }
      }
  }
}

// The line runs the group's way through the whole area, by its parts' own limits and weights.
pub spec fn divides(line: Line, group: Group, frame: Frame) -> Bool {
  opaque
  line.area == frame.area
    and line.axis == group.axis
    and line.direction == (group.fixed_direction() else frame.direction)
    and line.least == group.children.map(child => span_of(child, group.axis, frame.shown))
    and has_ceilings(line, group, frame.shown, frame.text_size)
    and follows_weights(line, group.children.map(child => child.weight))
    and (group.axis == :down or keeps_maximums(line, group.children, frame.shown, frame.text_size))
}

// No part of a row is over its maximum while another is under its own or has none. If one is over,
// it's the one that would go first.
pub spec fn keeps_maximums(line: Line, parts: [Node], shown: [Id], text_size: TextSize) -> Bool {
  opaque
  parts.size == line.spans.size and every i, part in parts {
    if maximum_of(part, shown, text_size) is some(most) and line.spans[i] > most {
      goes_first(parts, i, shown) and every j, other in parts {
        j == i or maximum_of(other, shown, text_size) == line.spans[j]
      }
    }
  }
}

proof fn ceilings_keep_maximums(line: Line, group: Group, shown: [Id], text_size: TextSize) {
  require line.axis == :across
    and group.axis == :across
    and has_ceilings(line, group, shown, text_size)
  claim keeps_maximums(line, group.children, shown, text_size)

  prove every i, part in group.children {
    if maximum_of(part, shown, text_size) is some(most) and line.spans[i] > most {
      goes_first(group.children, i, shown) and every j, other in group.children {
        j == i or maximum_of(other, shown, text_size) == line.spans[j]
      }
    }
  } by {
    if maximum_of(part, shown, text_size) is some(limit) and line.spans[i] > limit {
      others_are_full(line, group, shown, text_size, i)
    }
  }
}

proof fn others_are_full(line: Line, group: Group, shown: [Id], text_size: TextSize, over: Size) {
  require line.axis == :across
    and group.axis == :across
    and has_ceilings(line, group, shown, text_size)
  require over < group.children.size and over < line.spans.size
  require maximum_of(group.children[over], shown, text_size) is some(most)
    and line.spans[over] > most
  claim goes_first(group.children, over, shown)
  claim every j, other in group.children {
    j == over or maximum_of(other, shown, text_size) == line.spans[j]
  }

  parts = group.children.map(child => maximum_of(child, shown, text_size))
  whole = line.area.width + gap
  prove line.most[over] == ceiling_of(group, line.area.width, shown, text_size, over)

  // A part's due is its maximum, and for the one that's over, what's left as well.
  left_over = whole - parts.sum(part => part else 0)
  dues =
    range_list(0, parts.size).map(j => (parts[j] else 0) + if j == over { left_over } else { 0 })
  prove every j, due in dues { line.spans[j] <= due }

  // No part has more than its due, and their dues add up to the whole row, so each has just that.
  prove dues.sum() == line.spans.sum()
}

// A line's parts come in order, in its direction. Between two neighbors there's a divider of 6
// pixels, and no more.
pub proof fn neighbors_share_a_divider(line: Line, first: Size, second: Size) {
  require first < second < line.spans.size
  require every between in first + 1..second { cell_in(line, between) is none }
  claim if cell_in(line, first) is some(a) and cell_in(line, second) is some(b) {
    (near, far) = if line.axis == :across and line.direction == :rtl { (b, a) } else { (a, b) }
    divider_in(line, first) is some(divider)
      and divider.axis == line.axis
      and divider.area.start(line.axis) == near.start(line.axis) + near.length(line.axis)
      and divider.area.length(line.axis) == 6
      and far.start(line.axis) == divider.area.start(line.axis) + 6
  }

  prove every between in first + 1..second { line.spans[between] == 0 }
}

pub proof fn is_depicted(placed: Arrangement, node: Node, frame: Frame) {
  claim if follows_lines(placed, node, frame) { depicts(placed, node, frame) }

  if follows_lines(placed, node, frame) { depicts_part(placed, node, frame) }
}

proof fn depicts_part(placed: Arrangement, node: Node, frame: Frame) {
  require is_lined_up(node, frame)
  require every it in panes_at(node, frame) { placed.panes.has(it) }
  require every way: Way {
    if divider_at(node, frame, way.path) is some(divider) {
      any it in placed.dividers { it.divider == divider }
    }
  }

  claim depicts(placed, node, frame)

  if node.part is :group(group) and line_in(group, frame) is some(line) {
    if group.axis == :across {
      ceilings_keep_maximums(line, group, frame.shown, frame.text_size)
    }

    prove every i, child in group.children {
      if divider_in(line, i) is some(divider) {
        any it in placed.dividers { it.divider == divider }
      }
    } by {
      prove divider_at(node, frame, [i]) == divider_in(line, i)
    }

    prove every i, child in group.children {
      if cell_in(line, i) is some(cell) { depicts(placed, child, frame.within(cell)) }
    } by {
      if cell_in(line, i) is some(inner) {
        prove every way: Way {
          if divider_at(child, frame.within(inner), way.path) is some(divider) {
            any it in placed.dividers { it.divider == divider }
          }
        } by {
          longer = Way { path: [i] + way.path }
          prove way.path.size == 0
            or divider_at(node, frame, longer.path)
              == divider_at(child, frame.within(inner), way.path)
        }

        has_each_part(group.children, line, frame, group.children.size, i)
        depicts_part(placed, child, frame.within(inner))
      }
    }
  }
}

pub proof fn has_each_part(children: [Node], line: Line, frame: Frame, count: Size, index: Size) {
  require index < count <= children.size
  claim if cell_in(line, index) is some(cell) {
    every it in panes_at(children[index], frame.within(cell)) {
      panes_before(children, line, frame, count).has(it)
    }
  }

  if index < count - 1 { has_each_part(children, line, frame, count - 1, index) }
}
