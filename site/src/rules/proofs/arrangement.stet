// What's true of an arrangement while a group's parts are added to it.
part of arrangement

spec fn fills_up_to(placed: Arrangement, line: Line, end: Int) -> Bool {
  every x: Int {
    every y: Int {
      along = match (line.axis, line.direction) {
        (:across, :ltr) => x - line.area.x
        (:across, :rtl) => line.area.x + line.area.width - 1 - x
        (:down, _) => y - line.area.y
      }

      layers(placed, x, y) == if covers(line.area, x, y) and along < end { 1 } else { 0 }
    }
  }
}

proof fn filters_each_child(children: [Node], shown: [Id]) {
  claim children.flat_map(child => shown_panes(child, shown))
    == children.flat_map(child => panes_in(child)).filter(pane => shown.has(pane.id))

  if children.size > 0 { filters_each_child(children[..children.size - 1], shown) }
}

spec fn has_dividers_of(
  after: Arrangement,
  before: Arrangement,
  inner: Arrangement,
  line: Line,
  index: Size,
) -> Bool {
  opaque
  own = divider_in(line, index)
  after.dividers.size
      == before.dividers.size + inner.dividers.size + (if own is none { 0 } else { 1 })
    and (every way: Way {
      if has_path(before, way.path)
          or (way.path == [index] and own is not none)
          or (way.path.size > 0 and way.path[0] == index and has_path(inner, way.path[1..])) {
        has_path(after, way.path)
      }
    })
    and every it in after.dividers {
      before.dividers.has(it)
        or (it.path == [index] and own == it.divider)
        or any other in inner.dividers {
          it.path == [index] + other.path and it.divider == other.divider
        }
    }
}

// A group that's being placed: its node, its frame, and the line that it has there.
spec data Lineup { node: Node, group: Group, frame: Frame, line: Line }

spec fn is_consistent(lineup: Lineup) -> Bool {
  lineup.node.part == :group(lineup.group) and line_in(lineup.group, lineup.frame) == lineup.line
}

// `follows_lines`, for a group's first `count` parts.
spec fn follows_lines_up_to(placed: Arrangement, lineup: Lineup, count: Size) -> Bool {
  opaque
  Lineup { node, group, frame, line } = lineup
  is_consistent(lineup)
    and count <= group.children.size
    and count <= line.spans.size
    and (every i in 0..count {
      if cell_in(line, i) is some(cell) { is_lined_up(group.children[i], frame.within(cell)) }
    })
    and placed.panes == panes_before(group.children, line, frame, count)
    and placed.panes.size - placed.dividers.size
      == (if line.spans[count..].sum() == 0 { 1 } else { 0 })
    and (every it in placed.dividers { divider_at(node, frame, it.path) == it.divider })
    and every way: Way {
      if way.path.size > 0
          and way.path[0] < count
          and divider_at(node, frame, way.path) is not none {
        has_path(placed, way.path)
      }
    }
}

proof fn follows_none(lineup: Lineup) {
  require is_consistent(lineup)
  claim follows_lines_up_to(Arrangement {}, lineup, 0)
}

proof fn follows_one_more(
  after: Arrangement,
  before: Arrangement,
  inner: Arrangement,
  lineup: Lineup,
  index: Size,
  cell: Area,
) {
  require index < lineup.group.children.size and cell_in(lineup.line, index) == cell
  require follows_lines_up_to(before, lineup, index)
  require follows_lines(inner, lineup.group.children[index], lineup.frame.within(cell))
  require after.panes == before.panes + inner.panes
    and has_dividers_of(after, before, inner, lineup.line, index)
  claim follows_lines_up_to(after, lineup, index + 1)

  prove after.panes.size - after.dividers.size
    == if lineup.line.spans[index + 1..].sum() == 0 { 1 } else { 0 }
  prove every it in inner.dividers {
    divider_at(lineup.node, lineup.frame, [index] + it.path) == it.divider
  }
}

proof fn skips_a_folded_part(placed: Arrangement, lineup: Lineup, index: Size) {
  require index < lineup.group.children.size and cell_in(lineup.line, index) is none
  require follows_lines_up_to(placed, lineup, index)
  claim follows_lines_up_to(placed, lineup, index + 1)
}

proof fn follows_all(placed: Arrangement, lineup: Lineup) {
  require follows_lines_up_to(placed, lineup, lineup.group.children.size)
  claim follows_lines(placed, lineup.node, lineup.frame)
}

proof fn part_has_room(lineup: Lineup, index: Size, cell: Area) {
  require is_consistent(lineup) and has_room(lineup.node, lineup.frame)
  require index < lineup.group.children.size and cell_in(lineup.line, index) == cell
  claim has_room(lineup.group.children[index], lineup.frame.within(cell))

  Lineup { node, group, frame, line } = lineup

  // A part that shows takes some room both ways.
  folds_with_its_panes(group.children[index], :across, frame.shown)
  folds_with_its_panes(group.children[index], :down, frame.shown)

  // Along the line, its own span holds it. Across the line, it's no broader than its group.
  other: Axis = if group.axis == :across { :down } else { :across }
  prove line.least[index] == span_of(group.children[index], group.axis, frame.shown)
  prove cell.length(group.axis) + gap == line.spans[index]
  prove span_of(group.children[index], other, frame.shown) <= span_of(node, other, frame.shown)
}
