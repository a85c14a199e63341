// What's true of an arrangement while a group's parts are added to it.
part of arrangement

spec fn fills_up_to(placed: Arrangement, line: Line, end: Int) -> Bool {
  every x: Int {
    every y: Int {
      along = match (line.axis, line.direction) {
        (:across, :ltr) => x - line.area.x
        (:across, :rtl) => line.area.x + line.area.width - 1 - x
        (:down, _) => y - line.area.y
      }

      layers(placed, x, y) == if covers(line.area, x, y) and along < end { 1 } else { 0 }
    }
  }
}

proof fn filters_each_child(children: [Node], shown: [Id]) {
  claim children.flat_map(child => shown_panes(child, shown))
    == children.flat_map(child => panes_in(child)).filter(pane => shown.has(pane.id))

  if children.size > 0 { filters_each_child(children[..children.size - 1], shown) }
}

spec fn has_dividers_of(
  after: Arrangement,
  before: Arrangement,
  inner: Arrangement,
  line: Line,
  index: Size,
) -> Bool {
  opaque
  own = divider_in(line, index)
  after.dividers.size
      == before.dividers.size + inner.dividers.size + (if own is none { 0 } else { 1 })
    and (every way: Way {
      if has_path(before, way.path)
          or (way.path == [index] and own is not none)
          or (way.path.size > 0 and way.path[0] == index and has_path(inner, way.path[1..])) {
        has_path(after, way.path)
      }
    })
    and every it in after.dividers {
      before.dividers.has(it)
        or (it.path == [index] and own == it.divider)
        or any other in inner.dividers {
          it.path == [index] + other.path and it.divider == other.divider
        }
    }
}

// `follows_lines`, for a group's first `count` parts.
spec fn follows_lines_up_to(
  placed: Arrangement,
  node: Node,
  area: Area,
  shown: [Id],
  size: TextSize,
  direction: Direction,
  count: Size,
) -> Bool {
  opaque
  :group(group) = node.part else return false
  line = line_in(group, area, shown, size, direction) else return false
  count <= group.children.size
    and count <= line.spans.size
    and (every i in 0..count {
      if cell_in(line, i) is some(cell) {
        is_lined_up(group.children[i], cell, shown, size, direction)
      }
    })
    and placed.panes == panes_before(group.children, line, shown, size, direction, count)
    and placed.panes.size - placed.dividers.size
      == (if line.spans[count..].sum() == 0 { 1 } else { 0 })
    and (every it in placed.dividers {
      divider_at(node, area, shown, size, direction, it.path) == it.divider
    })
    and every way: Way {
      if way.path.size > 0
          and way.path[0] < count
          and divider_at(node, area, shown, size, direction, way.path) is not none {
        has_path(placed, way.path)
      }
    }
}

proof fn follows_none(
  node: Node,
  group: Group,
  area: Area,
  shown: [Id],
  size: TextSize,
  direction: Direction,
  line: Line,
) {
  require node.part == :group(group) and line_in(group, area, shown, size, direction) == line
  claim follows_lines_up_to(Arrangement {}, node, area, shown, size, direction, 0)
}

proof fn follows_one_more(
  after: Arrangement,
  before: Arrangement,
  inner: Arrangement,
  node: Node,
  group: Group,
  area: Area,
  shown: [Id],
  size: TextSize,
  direction: Direction,
  line: Line,
  index: Size,
  cell: Area,
) {
  require node.part == :group(group) and line_in(group, area, shown, size, direction) == line
  require index < group.children.size and cell_in(line, index) == cell
  require follows_lines_up_to(before, node, area, shown, size, direction, index)
  require follows_lines(inner, group.children[index], cell, shown, size, direction)
  require after.panes == before.panes + inner.panes
    and has_dividers_of(after, before, inner, line, index)
  claim follows_lines_up_to(after, node, area, shown, size, direction, index + 1)

  prove line.spans[index..].sum() > 0
  prove after.panes.size - after.dividers.size
    == if line.spans[index + 1..].sum() == 0 { 1 } else { 0 }
  prove every it in inner.dividers {
    divider_at(node, area, shown, size, direction, [index] + it.path) == it.divider
  }

  prove every it in after.dividers {
    divider_at(node, area, shown, size, direction, it.path) == it.divider
  }
}

proof fn skips_a_folded_part(
  placed: Arrangement,
  node: Node,
  group: Group,
  area: Area,
  shown: [Id],
  size: TextSize,
  direction: Direction,
  line: Line,
  index: Size,
) {
  require node.part == :group(group) and line_in(group, area, shown, size, direction) == line
  require index < group.children.size and cell_in(line, index) is none
  require follows_lines_up_to(placed, node, area, shown, size, direction, index)
  claim follows_lines_up_to(placed, node, area, shown, size, direction, index + 1)
}

proof fn follows_all(
  placed: Arrangement,
  node: Node,
  group: Group,
  area: Area,
  shown: [Id],
  size: TextSize,
  direction: Direction,
  line: Line,
) {
  require node.part == :group(group) and line_in(group, area, shown, size, direction) == line
  require follows_lines_up_to(placed, node, area, shown, size, direction, group.children.size)
  claim follows_lines(placed, node, area, shown, size, direction)
}

proof fn part_has_room(
  node: Node,
  group: Group,
  area: Area,
  shown: [Id],
  size: TextSize,
  direction: Direction,
  line: Line,
  index: Size,
  cell: Area,
) {
  require node.part == :group(group) and line_in(group, area, shown, size, direction) == line
  require has_room(node, area, shown)
    and index < group.children.size
    and cell_in(line, index) == cell
  claim has_room(group.children[index], cell, shown)

  folds_with_its_panes(group.children[index], :across, shown)
  folds_with_its_panes(group.children[index], :down, shown)

  // Along the line, its own span holds it. Across the line, it's no broader than its group.
  other: Axis = if group.axis == :across { :down } else { :across }
  prove line.least[index] == span_of(group.children[index], group.axis, shown)
  prove cell.length(group.axis) + gap == line.spans[index]
  prove span_of(group.children[index], other, shown) <= span_of(node, other, shown)
}
