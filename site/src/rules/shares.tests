fn slots_of(pairs: [(Pixels, Pixels)]) -> List<Slot> {
  pairs.map(((weight, least)) => Slot { weight, least })
}

test "room is shared by weight" {
  expect share(1200, slots_of([(1, 0), (2, 0), (3, 0)])) == [200, 400, 600]
}

test "each share is rounded to the nearest pixel" {
  // The exact shares are 876.27 and 257.73.
  expect share(1134, slots_of([(680, 0), (200, 0)])) == [876, 258]
}

test "odd pixels go to the first slots" {
  expect share(1001, slots_of([(5, 0), (5, 0), (5, 0)])) == [334, 334, 333]
}

test "holding one slot at its minimum can bring another down to its own" {
  expect share(900, slots_of([(1, 500), (1, 250), (1, 0)])) == [500, 250, 150]
}

test "holding one slot at its maximum can bring another up to its own" {
  slots = [100, 350, 900].map(most => Slot { weight: 1, least: 0, most })
  expect share(900, slots) == [100, 350, 450]
  expect share(1350, slots) == [100, 350, 900]
}

test "what a slot at its maximum leaves can lift another off its minimum" {
  slots = [Slot { weight: 8, least: 0, most: 300 }] + slots_of([(1, 200), (1, 0)])
  expect share(1000, slots) == [300, 350, 350]
}

test "a folded slot gets nothing" {
  expect share(7, slots_of([(0, 0), (1, 2), (0, 0)])) == [0, 7, 0]
}

test "the extremes of room and weight are shared exactly" {
  expect share(10_000, slots_of([(1, 0), (10_000, 0)])) == [1, 9999]
  expect share(0, slots_of([(1, 0)])) == [0]
}

test "more room never makes a slot smaller" (others: List<(u8, u8, u8?)>, extra: u8) {
  slots = [Slot { weight: 1, least: 0 }]
    + others[..min(others.size, 12)].map(((weight, least, more)) => {
      Slot { weight, least, most: more.map(it => Int(least) + it) else max_pixels }
    })

  room = slots.sum(slot => slot.least) + extra
  (before, after) = (share(room, slots), share(room + 1, slots))
  for i, size in before { expect size <= after[i] }
}
