// Shares out a length among things in a line, in whole pixels. It knows nothing of panes.

// No window is longer than this either way, so a weight can always be as large as a pane's size.
pub const max_pixels = 10_000

pub type Pixels = Int where 0 <= it <= max_pixels

// What one thing asks for. One that has folded away has no weight and no minimum.
pub data Slot { weight: Pixels, least: Pixels, most: Pixels = max_pixels } where least <= most

pub fn Slot.limited(self, size: Int) -> Pixels { size.clamp(@least, @most) }

// A level is how many pixels a unit of weight is worth, in steps so fine that one more adds at most
// half a pixel to any slot.
const steps_per_pixel = 2 * max_pixels
type Level = Int where 0 <= it <= max_level
const max_level = (max_pixels + 1) * steps_per_pixel

fn Slot.size_at(self, level: Level) -> Pixels {
  @limited((@weight * level + steps_per_pixel / 2) / steps_per_pixel)
}

// The limit on the weights rules out overflow, and allows the heaviest slot on every pixel.
pub spec fn can_share(room: Int, slots: [Slot]) -> Bool {
  slots.sum(slot => slot.least) <= room <= slots.sum(slot => utmost(slot))
    and slots.sum(slot => slot.weight) <= max_pixels * max_pixels
}

spec fn utmost(slot: Slot) -> Int {
  if slot.weight > 0 { slot.most } else { slot.least }
}

// Returns each slot's size. It's in proportion to the slot's weight, except that a slot which would
// get less than its minimum or more than its maximum is held there, and the others share the rest.
pub fn share(room: Pixels, slots: [Slot]) -> List<Pixels> {
  proved require can_share(room, slots)

  claim never panics
  claim result.size == slots.size
  claim result.sum() == room
  claim every i, slot in slots { slot.least <= result[i] <= slot.most }
  claim every i, slot in slots {
    if slot.weight == 0 { result[i] == slot.least }
  }

  // Weight for weight, a slot that's above its minimum has no more than any that's under its
  // maximum, to a pixel.
  claim every i, a in slots {
    every j, b in slots {
      if result[i] > a.least and result[j] < b.most {
        (result[i] - 1) * b.weight <= (result[j] + 1) * a.weight
      }
    }
  }

  // Weights that are given in pixels are kept exactly, which is how a drag sets sizes.
  claim if slots.sum(slot => slot.limited(slot.weight)) == room {
    every i, slot in slots { result[i] == slot.limited(slot.weight) }
  }

  level = highest_level(room, slots)
  sizes = fill_from(level, room, slots)
  proof is_proportional(level, slots, sizes)
  proof keeps_exact_weights(level, slots, sizes)
  sizes
}

spec fn total_at(level: Level, slots: [Slot]) -> Int { slots.sum(slot => slot.size_at(level)) }

fn highest_level(room: Pixels, slots: [Slot]) -> Level {
  proved require can_share(room, slots)
  claim result < max_level and total_at(result, slots) <= room <= total_at(result + 1, slots)

  var low: Level = 0, high: Level = (room + 1) * steps_per_pixel
  while high - low > 1 {
    // The room is always between the totals at the two ends.
    invariant low < high and total_at(low, slots) <= room <= total_at(high, slots)

    middle = (low + high) / 2
    proof total_is_limited(middle, slots)
    if slots.sum(slot => slot.size_at(middle)) <= room { low = middle } else { high = middle }
  }

  low
}

proof fn total_is_limited(level: Level, slots: [Slot]) {
  claim every n in 0..=slots.size {
    total_at(level, slots[..n])
      <= slots.sum(slot => slot.least) + (max_pixels + 1) * slots.sum(slot => slot.weight)
  }

  prove total_at(level, slots)
    <= slots.sum(slot => slot.least) + (max_pixels + 1) * slots.sum(slot => slot.weight)
}

spec fn is_at_level(level: Level, slots: [Slot], sizes: [Pixels]) -> Bool {
  level < max_level
    and sizes.size == slots.size
    and every i, slot in slots { slot.size_at(level) <= sizes[i] <= slot.size_at(level + 1) }
}

// The pixels that are left over at `level` go to the first slots that would grow at the next.
fn fill_from(level: Level, room: Pixels, slots: [Slot]) -> List<Pixels> {
  proved require level < max_level and total_at(level, slots) <= room <= total_at(level + 1, slots)
  claim result.sum() == room and is_at_level(level, slots, result)

  var spare = room - slots.sum(slot => slot.size_at(level)), sizes = List<Pixels>()
  for at, slot in slots {
    invariant spare >= 0 and sizes.sum() + spare + total_at(level, slots[at..]) == room
    invariant spare == 0 or sizes.sum() == total_at(level + 1, slots[..at])

    size = min(slot.size_at(level + 1), slot.size_at(level) + spare)
    spare -= size - slot.size_at(level)
    sizes.push(size)
  }

  sizes
}

proof fn is_proportional(level: Level, slots: [Slot], sizes: [Pixels]) {
  require is_at_level(level, slots, sizes)
  claim every i, a in slots {
    every j, b in slots {
      if sizes[i] > a.least and sizes[j] < b.most {
        (sizes[i] - 1) * b.weight <= (sizes[j] + 1) * a.weight
      }
    }
  } by {
    compares_two(level, a, b, sizes[i], sizes[j])
  }
}

proof fn compares_two(level: Level, a: Slot, b: Slot, size_a: Pixels, size_b: Pixels) {
  require level < max_level
  claim if a.least < size_a <= a.size_at(level + 1) and b.size_at(level) <= size_b < b.most {
    (size_a - 1) * b.weight <= (size_b + 1) * a.weight
  }

  if a.least < size_a <= a.size_at(level + 1) and b.size_at(level) <= size_b < b.most {
    // The first slot is at most a pixel over its exact share.
    prove (size_a - 1) * steps_per_pixel * b.weight <= a.weight * level * b.weight

    // The second is at most a pixel under.
    prove b.weight * level * a.weight <= (size_b + 1) * steps_per_pixel * a.weight
  }
}

proof fn keeps_exact_weights(level: Level, slots: [Slot], sizes: [Pixels]) {
  require is_at_level(level, slots, sizes)
  claim if slots.sum(slot => slot.limited(slot.weight)) == sizes.sum() {
    every i, slot in slots { sizes[i] == slot.limited(slot.weight) }
  }

  // At this level, a unit of weight is one pixel.
  prove every slot in slots { slot.size_at(steps_per_pixel) == slot.limited(slot.weight) }

  // Every size is on the same side of its weight, so if the totals agree, they all do.
  if level < steps_per_pixel {
    prove every i, slot in slots { sizes[i] <= slot.limited(slot.weight) }
  } else {
    prove every i, slot in slots { sizes[i] >= slot.limited(slot.weight) }
  }
}
