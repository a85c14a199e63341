// What it means for an arrangement to be a true picture of a workspace. It's all claims and proofs.
import ./arrangement {
  Arrangement, PlacedPane, Way, divider_at, follows_lines, is_lined_up, line_in, panes_at,
  panes_before,
}
import ./geometry { Area }
import ./line { Line, cell_in, divider_in, follows_weights }
import ./tree { Group, Id, Node, span_of }

// A pane is drawn in just the area that it's given. A group's area is divided among its parts, each
// of which is depicted in its own, and the dividers between them are drawn.
pub spec fn depicts(placed: Arrangement, node: Node, area: Area, shown: [Id]) -> Bool {
  group = match node.part {
    :pane(pane) => return placed.panes.has(PlacedPane { pane, area })
    :group(group) => group
  }

  line = line_in(group, area, shown) else return false
  divides(line, group, area, shown) and every i, child in group.children {
    (if cell_in(line, i) is some(cell) { depicts(placed, child, cell, shown) })
      and if divider_in(line, i) is some(divider) {
        any it in placed.dividers { it.divider == divider }
      }
  }
}

// The line runs the group's way through the whole area, by its parts' own minimums and weights.
pub spec fn divides(line: Line, group: Group, area: Area, shown: [Id]) -> Bool {
  opaque
  line.area == area
    and line.axis == group.axis
    and line.least == group.children.map(child => span_of(child, group.axis, shown))
    and follows_weights(line, group.children.map(child => child.weight))
}

// A line's parts come in order. Between two neighbors there's a divider of 6 pixels, and no more.
pub proof fn neighbors_share_a_divider(line: Line, first: Size, second: Size) {
  require first < second < line.spans.size
  require every between in first + 1..second { cell_in(line, between) is none }
  claim if cell_in(line, first) is some(a) and cell_in(line, second) is some(b) {
    divider_in(line, first) is some(divider)
      and divider.axis == line.axis
      and divider.area.start(line.axis) == a.start(line.axis) + a.length(line.axis)
      and divider.area.length(line.axis) == 6
      and b.start(line.axis) == divider.area.start(line.axis) + 6
  }

  prove every between in first + 1..second { line.spans[between] == 0 }
}

pub proof fn is_depicted(placed: Arrangement, node: Node, area: Area, shown: [Id]) {
  claim if follows_lines(placed, node, area, shown) { depicts(placed, node, area, shown) }

  if follows_lines(placed, node, area, shown) { depicts_part(placed, node, area, shown) }
}

proof fn depicts_part(placed: Arrangement, node: Node, area: Area, shown: [Id]) {
  require is_lined_up(node, area, shown)
  require every it in panes_at(node, area, shown) { placed.panes.has(it) }
  require every way: Way {
    if divider_at(node, area, shown, way.path) is some(divider) {
      any it in placed.dividers { it.divider == divider }
    }
  }

  claim depicts(placed, node, area, shown)

  if node.part is :group(group) and line_in(group, area, shown) is some(line) {
    prove every i, child in group.children {
      if divider_in(line, i) is some(divider) {
        any it in placed.dividers { it.divider == divider }
      }
    } by {
      prove divider_at(node, area, shown, [i]) == divider_in(line, i)
    }

    prove every i, child in group.children {
      if cell_in(line, i) is some(cell) { depicts(placed, child, cell, shown) }
    } by {
      if cell_in(line, i) is some(inner) {
        prove every way: Way {
          if divider_at(child, inner, shown, way.path) is some(divider) {
            any it in placed.dividers { it.divider == divider }
          }
        } by {
          longer = Way { path: [i] + way.path }
          prove way.path.size == 0
            or divider_at(node, area, shown, longer.path)
              == divider_at(child, inner, shown, way.path)
        }

        has_each_part(group.children, line, shown, group.children.size, i)
        depicts_part(placed, child, inner, shown)
      }
    }
  }
}

pub proof fn has_each_part(children: [Node], line: Line, shown: [Id], count: Size, index: Size) {
  require index < count <= children.size
  claim if cell_in(line, index) is some(cell) {
    every it in panes_at(children[index], cell, shown) {
      panes_before(children, line, shown, count).has(it)
    }
  }

  if index < count - 1 { has_each_part(children, line, shown, count - 1, index) }
}
