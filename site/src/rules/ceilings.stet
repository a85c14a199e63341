// The most room that each part of a row may have. All of it is measured in spans, as in tree.stet.
import ./geometry { gap }
import ./line { Span, are_limits, max_stretch }
import ./maximums { widest_width }
import ./reading { TextSize }
import ./shares { Pixels }
import ./tree { Group, Id, Node, folds_with_its_panes, max_span, panes_in, span_of }

part proofs/ceilings

// A part's maximum width with one divider after it, if it has one. It's 0 once it has folded away.
pub spec fn maximum_of(node: Node, shown: [Id], text_size: TextSize) -> Int? {
  least = span_of(node, :across, shown)
  if least == 0 { return 0 }
  match node.part {
    :pane(pane) => (try widest_width(pane, text_size)) + gap
    :group(group) => {
      parts = group.children.map(child => maximum_of(child, shown, text_size))
      if group.axis == :across { total_of(parts) } else { max(try smallest_of(parts), least) }
    }
  }
}

// A row has no maximum if any of its parts has none.
pub spec fn total_of(parts: [Int?]) -> Int? {
  if any part in parts { part is none } { none } else { parts.sum(part => part else 0) }
}

// A column goes by the parts that show, and have a maximum.
pub spec fn smallest_of(parts: [Int?]) -> Int? {
  claim if result is some(it) { it > 0 and parts.has(it) }
  claim every part in parts {
    if part is some(most) and most > 0 { result is some(it) and it <= most }
  }

  last = parts.last() else return none
  earlier = smallest_of(parts[..parts.size - 1])
  if last is some(most) and most > 0 { min(most, earlier else most) } else { earlier }
}

fn maximum(node: Node, shown: [Id], text_size: TextSize) -> Span? {
  proved require span_of(node, :across, shown) <= max_span
  claim never panics except ["deep recursion"]
  claim result == maximum_of(node, shown, text_size)

  group = match node.part {
    :pane(pane) if not shown.has(pane.id) => return 0
    :pane(pane) => return (try widest_width(pane, text_size)) + gap
    :group(group) => group
  }

  parts = group.children.map(child => maximum(child, shown, text_size))
  proof parts_are_limited(group.children, parts, shown, text_size)
  if parts.all(part => part == 0) { return 0 }
  prove span_of(node, :across, shown) > 0
  if group.axis == :across {
    prove group.children.sum(child => span_of(child, :across, shown))
      == span_of(node, :across, shown)
    return if parts.has(none) { none } else { parts.sum(part => part else 0) }
  }

  smallest = try parts.filter_map(part => part).filter(most => most > 0).min()
  max(smallest, node.span(:across, shown))
}

// `shown` is in the folding order. This is how many of those panes have to leave, from the first
// on, before all of a part's have gone.
pub spec fn stay_of(node: Node, shown: [Id]) -> Int {
  last = shown.last() else return 0
  if any pane in panes_in(node) { pane.id == last } { return shown.size }
  stay_of(node, shown[..shown.size - 1])
}

fn stay(node: Node, shown: [Id]) -> Size {
  claim result == stay_of(node, shown) and (result > 0) == (span_of(node, :across, shown) > 0)

  proof folds_with_its_panes(node, :across, shown)
  panes = node.panes()
  (shown.find_last_where(id => panes.any(pane => pane.id == id)) else return 0) + 1
}

// Whether a part would be gone before any other that shows. Parts can only tie if their panes share
// an id, which a workspace rules out.
pub spec fn goes_first(parts: [Node], index: Size, shown: [Id]) -> Bool {
  index < parts.size and span_of(parts[index], :across, shown) > 0 and every i, other in parts {
    (own, others) = (stay_of(parts[index], shown), stay_of(other, shown))
    span_of(other, :across, shown) == 0 or own < others or (own == others and index <= i)
  }
}

fn first_to_go(parts: [Node], shown: [Id]) -> Size {
  proved require any part in parts { span_of(part, :across, shown) > 0 }
  claim never panics except ["deep recursion"]
  claim goes_first(parts, result, shown)

  stays = parts.map(part => stay(part, shown))
  shortest = stays.filter(it => it > 0).min() else panic("some part shows")
  stays.find(shortest) else panic("it's one of them")
}

// The most that a part may have of a line that's `length` long. That's its maximum, or else the
// whole line. But a row has to be filled, so if it's wider than its own maximum, the part that
// would go first takes all that's left.
pub spec fn ceiling_of(
  group: Group,
  length: Pixels,
  shown: [Id],
  text_size: TextSize,
  index: Size,
) -> Int {
  require index < group.children.size

  whole = length + gap
  if span_of(group.children[index], group.axis, shown) == 0 { return 0 }
  if group.axis == :down { return whole }
  most = maximum_of(group.children[index], shown, text_size) else return whole
  parts = group.children.map(child => maximum_of(child, shown, text_size))
  left_over = max(whole - (total_of(parts) else whole), 0)
  min(most, whole) + if goes_first(group.children, index, shown) { left_over } else { 0 }
}

// `least` is the span that each of the group's parts needs.
pub fn ceilings(
  group: Group,
  least: [Span],
  length: Pixels,
  shown: [Id],
  text_size: TextSize,
) -> List<Span> {
  proved require least == group.children.map(child => span_of(child, group.axis, shown))
  proved require 0 < least.sum() <= length + gap
  claim never panics except ["deep recursion"]
  claim terminates
  claim are_limits(least, result, length) and result.sum() >= length + gap
  claim every i, most in result { most == ceiling_of(group, length, shown, text_size, i) }

  whole = length + gap
  if group.axis == :down {
    return least.map(span => if span == 0 { 0 } else { whole })
  }

  parts = group.children.map(child => maximum(child, shown, text_size))
  proof parts_are_limited(group.children, parts, shown, text_size)
  var most: List<Span> = parts.map(part => min(part else whole, whole))
  proof leaves_the_same(least, parts, most, length)
  left_over = whole - most.sum()
  if left_over > 0 { most[first_to_go(group.children, shown)] += left_over }
  most
}
