// Where every pane and divider goes in a window.
import ./ceilings { ceiling_of, ceilings }
import ./frame { Frame }
import ./geometry { Area, Axis, Direction, covers, gap }
import ./line { Divider, Line, cell_in, divider_in, follows_weights, line_up, sums_are_limited }
import ./reading { TextSize }
import ./tree { Group, Id, Node, Pane, folds_with_its_panes, max_span, panes_in, span_of }

part proofs/arrangement

// The way down to a divider: a child's position in each group, ending with the child that it
// follows.
pub type Path = List<Size>

// A path for proofs, which has no limit on its length.
pub spec data Way { path: [Size] }

pub data PlacedPane { pane: Pane, area: Area }
pub data PlacedDivider { path: Path, divider: Divider }
pub data Arrangement { panes: List<PlacedPane> = [], dividers: List<PlacedDivider> = [] }

// How many panes and dividers are on one pixel.
pub spec fn layers(placed: Arrangement, x: Int, y: Int) -> Int {
  placed.panes.count(it => covers(it.area, x, y))
    + placed.dividers.count(it => covers(it.divider.area, x, y))
}

// There's no gap, no overlap and nothing outside.
pub spec fn fills(placed: Arrangement, area: Area) -> Bool {
  every x: Int {
    every y: Int {
      layers(placed, x, y) == if covers(area, x, y) { 1 } else { 0 }
    }
  }
}

pub spec fn shown_panes(node: Node, shown: [Id]) -> [Pane] {
  panes_in(node).filter(pane => shown.has(pane.id))
}

pub spec fn has_minimum(placed: PlacedPane) -> Bool {
  placed.area.width >= placed.pane.min_width and placed.area.height >= placed.pane.min_height
}

pub spec fn has_room(node: Node, frame: Frame) -> Bool {
  0 < span_of(node, :across, frame.shown) <= frame.area.width + gap
    and 0 < span_of(node, :down, frame.shown) <= frame.area.height + gap
}

// Returns none if every part has folded, or the rest don't fit.
pub fn line_of(group: Group, frame: Frame) -> Line? {
  proved require group.children.sum(child => span_of(child, group.axis, frame.shown)) <= max_span
  claim never panics except ["deep recursion"]
  claim terminates
  claim (result is not none)
    == (0
      < group.children.sum(child => span_of(child, group.axis, frame.shown))
      <= frame.area.length(group.axis) + gap)
  claim if result is some(line) {
    follows_weights(line, group.children.map(child => child.weight))
      and line.least == group.children.map(child => span_of(child, group.axis, frame.shown))
      and has_ceilings(line, group, frame.shown, frame.text_size)
      and line_up(
        frame.area,
        group.axis,
        group.direction_in(frame.direction),
        group.children.map(child => child.weight),
        line.least,
        line.most,
      ) == line
  }

  weights = group.children.map(child => child.weight)
  least = group.children.map(child => child.span(group.axis, frame.shown))
  length = frame.area.length(group.axis)
  proof sums_are_limited(least)
  if not 0 < least.sum() <= length + gap { return none }
  most = ceilings(group, least, length, frame.shown, frame.text_size)
  line_up(frame.area, group.axis, group.direction_in(frame.direction), weights, least, most)
}

// `line_of` for proofs, which may be about a tree of any size.
pub spec fn line_in(group: Group, frame: Frame) -> Line? {
  if group.children.sum(child => span_of(child, group.axis, frame.shown)) > max_span { return none }
  line_of(group, frame)
}

pub spec fn has_ceilings(line: Line, group: Group, shown: [Id], text_size: TextSize) -> Bool {
  opaque
  line.most.size == group.children.size and every i, most in line.most {
    most == ceiling_of(group, line.area.length(line.axis), shown, text_size, i)
  }
}

pub spec fn divider_at(node: Node, frame: Frame, path: [Size]) -> Divider? {
  :group(group) = node.part else return none
  index = try path.first()
  line = try line_in(group, frame)
  if path.size == 1 { return divider_in(line, index) }
  if index >= group.children.size { return none }
  divider_at(group.children[index], frame.within(try cell_in(line, index)), path[1..])
}

pub spec fn has_path(placed: Arrangement, path: [Size]) -> Bool {
  any it in placed.dividers { it.path == path }
}

// Every group that shows has its line, all the way down.
pub spec fn is_lined_up(node: Node, frame: Frame) -> Bool {
  :group(group) = node.part else return true
  line = line_in(group, frame) else return false
  every i, child in group.children {
    if cell_in(line, i) is some(cell) { is_lined_up(child, frame.within(cell)) }
  }
}

// The panes that following the lines down from `node` gives, each in its area.
pub spec fn panes_at(node: Node, frame: Frame) -> [PlacedPane] {
  match node.part {
    :pane(pane) => [PlacedPane { pane, area: frame.area }]
    :group(group) => {
      line = line_in(group, frame) else return []
      panes_before(group.children, line, frame, group.children.size)
    }
  }
}

pub spec fn panes_before(children: [Node], line: Line, frame: Frame, count: Size) -> [PlacedPane] {
  if count == 0 or count > children.size { return [] }
  earlier = panes_before(children, line, frame, count - 1)
  cell = cell_in(line, count - 1) else return earlier
  earlier + panes_at(children[count - 1], frame.within(cell))
}

// It has just the panes and dividers that the lines give.
pub spec fn follows_lines(placed: Arrangement, node: Node, frame: Frame) -> Bool {
  opaque
  is_lined_up(node, frame)
    and placed.panes == panes_at(node, frame)
    and placed.dividers.size == placed.panes.size - 1
    and (every it in placed.dividers { divider_at(node, frame, it.path) == it.divider })
    and every way: Way {
      divider_at(node, frame, way.path) is none or has_path(placed, way.path)
    }
}

pub fn place(node: Node, frame: Frame) -> Arrangement {
  proved require has_room(node, frame)
  claim never panics except ["deep recursion"]
  claim terminates
  claim fills(result, frame.area)
  claim result.panes.map(it => it.pane) == shown_panes(node, frame.shown)
  claim every it in result.panes { has_minimum(it) }
  claim follows_lines(result, node, frame)

  group = match node.part {
    :pane(pane) => return Arrangement { panes: [PlacedPane { pane, area: frame.area }] }
    :group(group) => group
  }

  line = line_of(group, frame) else panic("a group was given too little room")
  var placed = Arrangement {}
  spec lineup = Lineup { node, group, frame, line }
  proof follows_none(lineup)
  for index, child in group.children {
    invariant fills_up_to(placed, line, line.spans[..index].sum())
    invariant placed.panes.map(it => it.pane)
      == group.children[..index].flat_map(part => shown_panes(part, frame.shown))
    invariant every it in placed.panes { has_minimum(it) }
    invariant follows_lines_up_to(placed, lineup, index)

    proof folds_with_its_panes(child, :across, frame.shown)
    proof folds_with_its_panes(child, :down, frame.shown)

    if line.cell(index) is some(cell) {
      proof part_has_room(lineup, index, cell)
      spec before = placed
      inner = place(child, frame.within(cell))
      placed.add_part(line, index, cell, inner)
      proof follows_one_more(placed, before, inner, lineup, index, cell)
    } else {
      proof skips_a_folded_part(placed, lineup, index)
    }
  }

  proof follows_all(placed, lineup)
  proof filters_each_child(group.children, frame.shown)
  placed
}

// Adds what's inside one of a line's parts, and the divider after it.
fn Arrangement.add_part(edit self, line: Line, index: Size, cell: Area, inner: Arrangement) {
  proved require cell_in(line, index) == cell and fills(inner, cell)
  proved require fills_up_to(self, line, line.spans[..index].sum())
  claim fills_up_to(self, line, line.spans[..index + 1].sum())
  claim @panes == old @panes + inner.panes and has_dividers_of(self, old self, inner, line, index)

  @panes += inner.panes
  @dividers += inner.dividers.map(it => PlacedDivider { ..it, path: [index] + it.path })
  prove every x: Int {
    every y: Int {
      layers(self, x, y) == layers(old self, x, y) + layers(inner, x, y)
    }
  }

  prove fills_up_to(self, line, line.spans[..index + 1].sum() - gap)
  if line.divider_after(index) is some(divider) {
    spec before = self
    @dividers.push(PlacedDivider { path: [index], divider })

    // The divider covers the gap that the part left.
    prove every x: Int {
      every y: Int {
        layers(self, x, y) == layers(before, x, y) + if covers(divider.area, x, y) { 1 } else { 0 }
      }
    }

    prove fills_up_to(self, line, line.spans[..index + 1].sum())
  } else {
    // Only the last part has no divider, and it reaches the end of the line.
    spec rest = line.spans[index + 1..]
    prove line.spans[..index + 1].sum() + rest.sum() == line.spans.sum()
    prove every span in rest { span <= rest.sum() }
    prove every span in rest { span == 0 }
    prove line.spans[..index + 1].sum() - gap == line.area.length(line.axis)
  }
}
