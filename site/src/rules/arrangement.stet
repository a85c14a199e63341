// Where every pane and divider goes in a window.
import ./geometry { Area, covers, gap }
import ./line { Divider, Line, cell_in, divider_in, line_up }
import ./tree { Group, Id, Node, Pane, folds_with_its_panes, max_span, panes_in, span_of }

// The way down to a divider: a child's position in each group, ending with the child that it
// follows.
pub type Path = List<Size>

pub data PlacedPane { pane: Pane, area: Area }
pub data PlacedDivider { path: Path, divider: Divider }
pub data Arrangement { panes: List<PlacedPane> = [], dividers: List<PlacedDivider> = [] }

// How many panes and dividers are on one pixel.
pub spec fn layers(placed: Arrangement, x: Int, y: Int) -> Int {
  placed.panes.count(it => covers(it.area, x, y))
    + placed.dividers.count(it => covers(it.divider.area, x, y))
}

// There's no gap, no overlap and nothing outside.
pub spec fn fills(placed: Arrangement, area: Area) -> Bool {
  every x: Int {
    every y: Int {
      layers(placed, x, y) == if covers(area, x, y) { 1 } else { 0 }
    }
  }
}

// Nothing reaches further right than `edge`, even if it has no height.
pub spec fn ends_by(placed: Arrangement, edge: Int) -> Bool {
  (every it in placed.panes { it.area.x + it.area.width <= edge })
    and every it in placed.dividers { it.divider.area.x + it.divider.area.width <= edge }
}

pub spec fn shown_panes(node: Node, shown: [Id]) -> [Pane] {
  panes_in(node).filter(pane => shown.has(pane.id))
}

pub spec fn has_minimum(placed: PlacedPane) -> Bool {
  placed.area.width >= placed.pane.min_width and placed.area.height >= placed.pane.min_height
}

pub spec fn has_room(node: Node, area: Area, shown: [Id]) -> Bool {
  0 < span_of(node, :across, shown) <= area.width + gap
    and 0 < span_of(node, :down, shown) <= area.height + gap
}

pub fn line_of(group: Group, area: Area, shown: [Id]) -> Line? {
  proved require group.children.sum(child => span_of(child, group.axis, shown)) <= max_span
  claim never panics except ["deep recursion"]
  claim terminates
  claim (result is not none)
    == (0
      < group.children.sum(child => span_of(child, group.axis, shown))
      <= area.length(group.axis) + gap)
  claim if result is some(line) {
    line.least == group.children.map(child => span_of(child, group.axis, shown))
      and line_up(area, group.axis, group.children.map(child => child.weight), line.least) == line
  }

  weights = group.children.map(child => child.weight)
  least = group.children.map(child => child.span(group.axis, shown))
  line_up(area, group.axis, weights, least)
}

// The same for proofs, which may be about a tree of any size.
pub spec fn line_in(group: Group, area: Area, shown: [Id]) -> Line? {
  if group.children.sum(child => span_of(child, group.axis, shown)) > max_span { return none }
  line_of(group, area, shown)
}

pub spec fn divider_at(node: Node, area: Area, shown: [Id], path: [Size]) -> Divider? {
  :group(group) = node.part else return none
  index = try path.first()
  line = try line_in(group, area, shown)
  if path.size == 1 { return divider_in(line, index) }
  if index >= group.children.size { return none }
  divider_at(group.children[index], try cell_in(line, index), shown, path[1..])
}

pub spec fn has_path(placed: Arrangement, path: [Size]) -> Bool {
  any it in placed.dividers { it.path == path }
}

// Every group that shows has its line, all the way down.
pub spec fn is_lined_up(node: Node, area: Area, shown: [Id]) -> Bool {
  :group(group) = node.part else return true
  line = line_in(group, area, shown) else return false
  every i, child in group.children {
    if cell_in(line, i) is some(cell) { is_lined_up(child, cell, shown) }
  }
}

pub fn place(node: Node, area: Area, shown: [Id]) -> Arrangement {
  proved require has_room(node, area, shown)
  claim fills(result, area) and ends_by(result, area.x + area.width)
  claim result.panes.map(it => it.pane) == shown_panes(node, shown)
  claim every it in result.panes { has_minimum(it) }
  claim every it in result.dividers { divider_at(node, area, shown, it.path) == it.divider }
  claim is_lined_up(node, area, shown)
  claim every path: Path {
    divider_at(node, area, shown, path) is none or has_path(result, path)
  }

  group = match node.part {
    :pane(pane) => return Arrangement { panes: [PlacedPane { pane, area }] }
    :group(group) => group
  }

  line = line_of(group, area, shown) else panic("a group was given too little room")
  prove line_in(group, area, shown) == line
  var placed = Arrangement {}
  for index, child in group.children {
    invariant fills_up_to(placed, line, line.spans[..index].sum())
    invariant ends_by(placed, area.x + area.width)
    invariant placed.panes.map(it => it.pane)
      == group.children[..index].flat_map(part => shown_panes(part, shown))
    invariant every it in placed.panes { has_minimum(it) }
    invariant every it in placed.dividers { divider_at(node, area, shown, it.path) == it.divider }
    invariant every i in 0..index {
      if cell_in(line, i) is some(cell) { is_lined_up(group.children[i], cell, shown) }
    }

    invariant every path: Path {
      if path.size > 0 and path[0] < index and divider_at(node, area, shown, path) is not none {
        has_path(placed, path)
      }
    }

    proof folds_with_its_panes(child, :across, shown)
    proof folds_with_its_panes(child, :down, shown)

    if line.cell(index) is some(cell) {
      placed.add_part(line, index, cell, place(child, cell, shown))
    }
  }

  proof filters_each_child(group.children, shown)
  placed
}

// Adds what's inside one of a line's parts, and the divider after it.
fn Arrangement.add_part(edit self, line: Line, index: Size, cell: Area, inner: Arrangement) {
  proved require cell_in(line, index) == cell and fills(inner, cell)
  proved require fills_up_to(self, line, line.spans[..index].sum())
  claim fills_up_to(self, line, line.spans[..index + 1].sum())
  claim @panes == old @panes + inner.panes
  claim every path: Path {
    if has_path(old self, path)
        or (path == [index] and divider_in(line, index) is not none)
        or (path.size > 0 and path[0] == index and has_path(inner, path[1..])) {
      has_path(self, path)
    }
  }

  claim every it in @dividers {
    (old @dividers).has(it)
      or (it.path == [index] and divider_in(line, index) == it.divider)
      or any other in inner.dividers {
        it.path == [index] + other.path and it.divider == other.divider
      }
  }

  @panes += inner.panes
  @dividers += inner.dividers.map(it => PlacedDivider { ..it, path: [index] + it.path })
  prove every x: Int {
    every y: Int {
      layers(self, x, y) == layers(old self, x, y) + layers(inner, x, y)
    }
  }

  prove fills_up_to(self, line, line.spans[..index + 1].sum() - gap)
  if line.divider_after(index) is some(divider) {
    spec before = self
    @dividers.push(PlacedDivider { path: [index], divider })

    // The divider covers the gap that the part left.
    prove every x: Int {
      every y: Int {
        layers(self, x, y) == layers(before, x, y) + if covers(divider.area, x, y) { 1 } else { 0 }
      }
    }

    prove fills_up_to(self, line, line.spans[..index + 1].sum())
  } else {
    // Only the last part has no divider, and it reaches the end of the line.
    spec rest = line.spans[index + 1..]
    prove line.spans[..index + 1].sum() + rest.sum() == line.spans.sum()
    prove every span in rest { span <= rest.sum() }
    prove every span in rest { span == 0 }
    prove line.spans[..index + 1].sum() - gap == line.area.length(line.axis)
  }
}

spec fn fills_up_to(placed: Arrangement, line: Line, end: Int) -> Bool {
  every x: Int {
    every y: Int {
      along = if line.axis == :across { x - line.area.x } else { y - line.area.y }
      layers(placed, x, y) == if covers(line.area, x, y) and along < end { 1 } else { 0 }
    }
  }
}

proof fn filters_each_child(children: [Node], shown: [Id]) {
  claim children.flat_map(child => shown_panes(child, shown))
    == children.flat_map(child => panes_in(child)).filter(pane => shown.has(pane.id))

  if children.size > 0 { filters_each_child(children[..children.size - 1], shown) }
}
