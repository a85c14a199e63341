fn slots_of(pairs: [(Pixels, Pixels)]) -> List<Slot> {
  pairs.map(((weight, least)) => Slot { weight, least })
}

test "room is shared by weight" {
  expect share(1200, slots_of([(1, 0), (2, 0), (3, 0)])) == [200, 400, 600]
}

test "each share is rounded to the nearest pixel" {
  // The exact shares are 876.27 and 257.73.
  expect share(1134, slots_of([(680, 0), (200, 0)])) == [876, 258]
}

test "odd pixels go to the first slots" {
  expect share(1001, slots_of([(5, 0), (5, 0), (5, 0)])) == [334, 334, 333]
}

test "holding one slot at its minimum can bring another down to its own" {
  expect share(900, slots_of([(1, 500), (1, 250), (1, 0)])) == [500, 250, 150]
}

test "a folded slot gets nothing" {
  expect share(7, slots_of([(0, 0), (1, 2), (0, 0)])) == [0, 7, 0]
}

test "the extremes of room and weight are shared exactly" {
  expect share(10_000, slots_of([(1, 0), (10_000, 0)])) == [1, 9999]
  expect share(0, slots_of([(1, 0)])) == [0]
}

test "more room never makes a slot smaller" (pairs: List<(u8, u8)>, extra: u8) {
  slots = [Slot { weight: 1, least: 0 }]
    + pairs[..min(pairs.size, 12)].map(((weight, least)) => Slot { weight, least })
  room = slots.sum(slot => slot.least) + extra
  (before, after) = (share(room, slots), share(room + 1, slots))
  for i, size in before { expect size <= after[i] }
}
