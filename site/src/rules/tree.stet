// A workspace's panes, nested in rows and columns, and the least room that they need.
import json { Json }
import ./geometry { Axis, Direction, Extent, gap }
import ./line { Span, Weight, sums_are_limited }

pub const smallest_minimum = 40
pub const largest_minimum = 4000
pub const smallest_maximum = 40
pub const largest_maximum = 4000
pub const fewest_characters = 10
pub const most_characters = 200
pub const max_name_length = 40

pub type Id = Int where 0 <= it <= 999

pub type Minimum = Int where smallest_minimum <= it <= largest_minimum

pub type MaximumPixels = Int where smallest_maximum <= it <= largest_maximum
pub type MaximumCharacters = Int where fewest_characters <= it <= most_characters

// A maximum width, as it was given. Characters are those on a line of the pane's text.
pub type Maximum = pixels(MaximumPixels) | characters(MaximumCharacters)

// What a pane is filled with in a preview.
pub table Content | label: Str {
  persian         | "Persian text"
  english         | "English text"
  files           | "A file list"
  glossary        | "A glossary"
  notes           | "Notes"
}

pub data Pane {
  id: Id,
  name: Text,
  content: Content,
  min_width: Minimum,
  min_height: Minimum,
  max_width: Maximum? = none,
} where content is :persian | :english or max_width is not some(:characters(_))

// Which way a row orders its own parts.
pub table Runs | label: Str {
  with_preview | "With the preview"
  always_ltr   | "Always left to right"
  always_rtl   | "Always right to left"
}

// A column ignores `runs`, and only keeps it in case it's made a row again.
pub data Group { id: Id, axis: Axis, children: List<Node>, runs: Runs = :with_preview }
pub type Part = pane(Pane) | group(Group)

// The weight is a part's claim on its group's room, against its siblings' weights.
pub data Node { weight: Weight, part: Part }
pub Node is Json

pub fn Pane.least(self, axis: Axis) -> Minimum {
  if axis == :across { @min_width } else { @min_height }
}

// Returns none for a column, or for a row that runs with the preview.
pub fn Group.fixed_direction(self) -> Direction? {
  match (@axis, @runs) {
    (:down, _) | (_, :with_preview) => none
    (:across, :always_ltr) => :ltr
    (:across, :always_rtl) => :rtl
  }
}

// The way that its own parts go in a preview. The rows around it have no say.
pub fn Group.direction_in(self, preview: Direction) -> Direction { @fixed_direction() else preview }

pub fn Node.id(self) -> Id {
  match @part {
    :pane(pane) => pane.id
    :group(group) => group.id
  }
}

pub fn Node.find(self, id: Id) -> Node? {
  if @id() == id { return self }
  :group(group) = @part else return none
  group.children.filter_map(child => child.find(id)).first()
}

pub fn Node.parent_of(self, id: Id) -> Group? {
  :group(group) = @part else return none
  if group.children.any(child => child.id() == id) { return group }
  group.children.filter_map(child => child.parent_of(id)).first()
}

// Follows a child's position in each group.
pub fn Node.at(self, path: [Size]) -> Node? {
  index = path.first() else return self
  :group(group) = @part else return none
  (try group.children.get(index)).at(path[1..])
}

// A group has no name of its own, so it goes by its panes.
pub fn Node.title(self) -> Text { @panes().map(pane => pane.name).join(" + ") }

pub spec fn panes_in(node: Node) -> [Pane] {
  match node.part {
    :pane(pane) => [pane]
    :group(group) => group.children.flat_map(child => panes_in(child))
  }
}

// In reading order.
pub fn Node.panes(self) -> List<Pane> {
  claim result == panes_in(self)

  match @part {
    :pane(pane) => [pane]
    :group(group) => group.children.flat_map(child => child.panes())
  }
}

// The least room that a node takes along an axis when only the panes in `shown` are there. It
// counts one divider after the node, so that spans just add up, and it's 0 if the node has folded
// away.
pub spec fn span_of(node: Node, axis: Axis, shown: [Id]) -> Int {
  claim result == 0 or result >= smallest_minimum + gap

  match node.part {
    :pane(pane) if not shown.has(pane.id) => 0
    :pane(pane) => (if axis == :across { pane.min_width } else { pane.min_height }) + gap
    :group(group) if group.axis == axis => group.children.sum(child => span_of(child, axis, shown))
    :group(group) => largest(group.children.map(child => span_of(child, axis, shown)))
  }
}

spec fn largest(spans: [Int]) -> Int {
  claim result >= 0 and every span in spans { span <= result }
  claim result == 0 or any span in spans { span == result }

  last = spans.last() else return 0
  max(largest(spans[..spans.size - 1]), last)
}

// Far more than any workspace needs, and far too little to overflow.
pub const max_span = 1_000_000

pub spec fn is_measurable(node: Node, shown: [Id]) -> Bool {
  span_of(node, :across, shown) <= max_span and span_of(node, :down, shown) <= max_span
}

pub fn Node.span(self, axis: Axis, shown: [Id]) -> Span {
  proved require span_of(self, axis, shown) <= max_span
  claim never panics except ["deep recursion"]
  claim result == span_of(self, axis, shown)

  match @part {
    :pane(pane) => if shown.has(pane.id) { pane.least(axis) + gap } else { 0 }
    :group(group) => {
      spans = group.children.map(child => child.span(axis, shown))
      prove spans.sum() == group.children.sum(child => span_of(child, axis, shown))
      proof sums_are_limited(spans)
      if group.axis == axis { spans.sum() } else { spans.max() else 0 }
    }
  }
}

// Whether the minimums of the panes in `shown`, and the dividers between them, all fit.
pub spec fn fits_in(node: Node, shown: [Id], room: Extent) -> Bool {
  span_of(node, :across, shown) - gap <= room.width
    and span_of(node, :down, shown) - gap <= room.height
}

pub fn Node.fits(self, shown: [Id], room: Extent) -> Bool {
  proved require is_measurable(self, shown)
  claim result == fits_in(self, shown, room)

  @span(:across, shown) - gap <= room.width and @span(:down, shown) - gap <= room.height
}

pub proof fn span_is_limited(node: Node, axis: Axis, shown: [Id]) {
  claim span_of(node, axis, shown) <= panes_in(node).size * (largest_minimum + gap)

  if node.part is :group(group) {
    prove every child in group.children {
      span_of(child, axis, shown) <= panes_in(child).size * (largest_minimum + gap)
    } by {
      span_is_limited(child, axis, shown)
    }

    prove every n in 0..=group.children.size {
      group.children[..n].sum(child => span_of(child, axis, shown))
        <= group.children[..n].flat_map(child => panes_in(child)).size * (largest_minimum + gap)
    }
  }
}

// Showing more panes never takes less room.
pub proof fn span_grows(node: Node, axis: Axis, fewer: [Id], more: [Id]) {
  require every id in fewer { more.has(id) }
  claim span_of(node, axis, fewer) <= span_of(node, axis, more)

  if node.part is :group(group) {
    prove every child in group.children {
      span_of(child, axis, fewer) <= span_of(child, axis, more)
    } by {
      span_grows(child, axis, fewer, more)
    }
  }
}

// A node has folded away, along either axis, just when none of its panes shows.
pub proof fn folds_with_its_panes(node: Node, axis: Axis, shown: [Id]) {
  claim (span_of(node, axis, shown) > 0) == any pane in panes_in(node) { shown.has(pane.id) }

  if node.part is :group(group) {
    prove every child in group.children {
      (span_of(child, axis, shown) > 0) == any pane in panes_in(child) { shown.has(pane.id) }
    } by {
      folds_with_its_panes(child, axis, shown)
    }
  }
}
