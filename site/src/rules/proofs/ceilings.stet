// Bounds on the parts' maximums, and on their sums.
part of ceilings

// A maximum is at most 4,000, and a minimum at least 40.
spec fn is_limited(most: Int?, least: Int) -> Bool {
  if most is some(it) { least <= it <= 100 * least } else { least > 0 }
}

proof fn maximum_is_limited(node: Node, shown: [Id], text_size: TextSize) {
  claim is_limited(maximum_of(node, shown, text_size), span_of(node, :across, shown))

  if node.part is :group(group) {
    prove every child in group.children {
      is_limited(maximum_of(child, shown, text_size), span_of(child, :across, shown))
    } by {
      maximum_is_limited(child, shown, text_size)
    }
  }
}

proof fn parts_are_limited(children: [Node], parts: [Span?], shown: [Id], text_size: TextSize) {
  require parts.size == children.size
    and every i, child in children { parts[i] == maximum_of(child, shown, text_size) }
  claim every i, child in children { is_limited(parts[i], span_of(child, :across, shown)) } by {
    maximum_is_limited(child, shown, text_size)
  }

  claim every n in 0..=parts.size {
    0
      <= parts[..n].sum(part => part else 0)
      <= 100 * children.sum(child => span_of(child, :across, shown))
  }

  prove every n in 0..=parts.size {
    0
      <= parts[..n].sum(part => part else 0)
      <= 100 * children[..n].sum(child => span_of(child, :across, shown))
  }
}

// Cutting each maximum down to the whole line doesn't change what the row has left over.
proof fn leaves_the_same(least: [Span], parts: [Span?], most: [Span], length: Pixels) {
  spec whole = length + gap

  require parts.size == least.size and most.size == least.size
  require every i, part in parts {
    is_limited(part, least[i]) and most[i] == min(part else whole, whole)
  }

  claim every n in 0..=most.size { 0 <= most[..n].sum() <= max_stretch * least.sum() }
  claim min(most.sum(), whole) == min(total_of(parts) else whole, whole)

  prove every n in 0..=most.size { 0 <= most[..n].sum() <= max_stretch * least[..n].sum() }
}
