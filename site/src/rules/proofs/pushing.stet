// Why moving the edges of a line's parts gives each the span that's due to it.
part of pushing

// Where the first `count` parts end after a push, in terms of what they can spare and take.
spec fn edge_of(line: Line, index: Size, distance: Int, count: Size) -> Int {
  require index < line.spans.size and count <= line.spans.size

  was = line.spans[..count].sum()
  if count <= index {
    return was
      - max(-distance - line.spare(count, index + 1), 0)
      + max(distance - line.slack(count, index + 1), 0)
  }

  was
    + max(distance - line.spare(index + 1, count), 0)
    - max(-distance - line.slack(index + 1, count), 0)
}

proof fn lies_between_edges(line: Line, index: Size, distance: Int, part: Size) {
  require can_push(line, index, distance) and part < line.spans.size

  spec start = edge_of(line, index, distance, part)
  spec span = span_after(line, index, distance, part)
  claim edge_of(line, index, distance, part + 1) - start == span
  claim line.least[part] <= span <= line.most[part] and (span == 0) == (line.least[part] == 0)
  claim span == 0 or is_reached(line, index, distance, part) or start == line.spans[..part].sum()

  own = line.spans[part] - line.least[part]
  if part > index {
    // What reaches a part's far edge is what reached its near one, less what the part can spare.
    spare_and_slack_are_differences(line, index + 1, part)
    prove line.spare(index + 1, part + 1) == line.spare(index + 1, part) + own
  } else {
    // The same holds on the near side, counting back from the divider.
    prove line.spare(part, index + 1) == line.spare(part + 1, index + 1) + own
  }
}

proof fn edges_are_right(line: Line, index: Size, distance: Int, spans: [Span]) {
  require can_push(line, index, distance) and spans.size == line.spans.size
  require every n in 0..=spans.size { spans[..n].sum() == edge_of(line, index, distance, n) }
  require every i in 0..spans.size { spans[i] == span_after(line, index, distance, i) }
  claim spans.sum() == line.spans.sum() and is_pushed(line, index, distance, spans)
  claim every i, span in spans {
    line.least[i] <= span <= line.most[i] and (span == 0) == (line.least[i] == 0)
  }

  spare_and_slack_are_differences(line, index + 1, spans.size)
}
