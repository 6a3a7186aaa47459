import random

fn landmarks_of(modulus: Modulus, order: Order, marks: Int) -> Landmarks? {
  Landmarks.of(modulus, order, Share { marks, stride: order.ceil_div(marks) })
}

test "a search finds any count, with whole tags or with a check" {
  order = (1 << 31) - 1
  ring = Ring(Modulus(31, 0x9))
  marks = each(3000, 20_000)
  built = landmarks_of(ring.modulus, order, marks) else panic("the stride is long")
  landmarks = Landmarks { ..built, is_tag_whole: each(true, false) }
  expect landmarks.bytes() <= marks * bytes_per_mark

  var rng = random.new(marks)
  edges = [0, 1, order - 1, built.spacing - 1, built.spacing, built.spacing + 1]
  for ticks in List.filled_by(100, _ => rng.below(order)) + edges {
    position = ring.after(u64(ticks))
    sought = Sought { ring, generator: 1, position }
    expect landmarks.logarithm(position, order, order / marks, sought) == ticks
  }
}

test "a match that isn't confirmed is passed over" {
  order = (1 << 31) - 1
  built = landmarks_of(Modulus(31, 0x9), order, 3000) else panic("the stride is long")
  ring = Ring(Modulus(31, 0x9))
  other = Sought { ring, generator: 1, position: 2 }
  expect Landmarks { ..built, is_tag_whole: false }.logarithm(1, order, order, other) is none
}

test "there's no table for a short stride, little room, or a stream with no landmarks" {
  expect landmarks_of(Modulus(23, 0x21), (1 << 23) - 1, 20_000) is none
  expect landmarks_of(Modulus(31, 0x9), (1 << 31) - 1, 1000) is none
  expect landmarks_of(Modulus(3, 0x3), (1 << 31) - 1, 3000) is none
}

test "the least share that landmarks are best for has room for them, even at 64 bits" {
  expect landmarks_of(Modulus(64, 0x1b), large_order, large_order / least_stride) is not none
}

test "the last entry that's let into a crowd is still found" {
  (order, ring) = ((1 << 31) - 1, Ring(Modulus(31, 0x9)))
  built = landmarks_of(ring.modulus, order, 3000) else panic("the stride is long")
  var slots = Slots { ..built.slots, entries: List.filled(1000, u64(0)) }
  for lead in 0..=most_probes {
    expect slots.insert(0x7fe, u64((1 << lead_bits) + lead)) == (lead < most_probes)
  }

  last = most_probes - 1
  sought = Sought { ring, generator: 1, position: ring.after(u64(last)) }
  crowded = Landmarks { ..built, slots, is_tag_whole: false }
  expect crowded.find(0x7fe, 0, order, sought, proof_only(0), proof_only(0)) == last
}
