import ./affine { Affine }
import ./plain
import ../test/support/samples { drops_a_bit }

fn orbit_of(pattern: Pattern, start: u64) -> Orbit {
  Orbit.follow(Affine.of(pattern), start) else panic("the start isn't stuck")
}

const patterns: List<Pattern> = [
  Pattern { width: 5, taps: 0x05, form: :galois, shift: :left, inverted: 0x02 },
  drops_a_bit,
]

test "every length and stride finds each of its ticks, and nothing else" {
  pattern = each(patterns)
  cycle = plain.cycle(pattern, 0x11) else panic("it's a cycle")
  orbit = orbit_of(pattern, 0x11)
  for length in 1..=cycle.size {
    for stride in 1..=length {
      share = Share { marks: length.ceil_div(stride), stride }
      stretch = Stretch(orbit, Ring(orbit.modulus), u64(length), share, 4096)
      for state in 0..=32 {
        found = stretch.ticks(
          u64(state),
          proof_only(pattern),
          proof_only(u64(length)),
          proof_only(u64(cycle.size)),
        )
        expect found == cycle[..length].find(u64(state)).map(at => u64(at))
      }

      expect stretch.state_after(u64(length - 1), pattern) == cycle[length - 1]
    }
  }
}

test "a Stretch that's short of room shrinks its filter, and still finds each tick" {
  (pattern, share) = (patterns[0], Share { marks: 20, stride: 1 })
  orbit = orbit_of(pattern, 0x11)
  most_bytes = orbit.bytes() + Ring(orbit.modulus).bytes() + 20 * 12 + each(4, 40)
  stretch = Stretch(orbit, Ring(orbit.modulus), 20, share, most_bytes)
  expect stretch.cost().bytes == most_bytes

  cycle = plain.cycle(pattern, 0x11) else panic("it's a cycle")
  for ticks, state in cycle {
    found = stretch.ticks(state, proof_only(pattern), proof_only(20), proof_only(u64(cycle.size)))
    expect found == if ticks < 20 { u64(ticks) } else { none }
  }
}

test "a share keeps to both limits, from the least cost up" (
  length: Length,
  work_limit: Size,
  spare: u32,
) {
  orbit = orbit_of(patterns[0], 0x11)
  ring = Ring(orbit.modulus)
  least = least_cost(orbit, ring, length, work_limit)
  expect share_for(orbit, ring, length, Cost { ..least, bytes: least.bytes - 1 }) is none
  if least.lookups > work_limit {
    expect share_for(orbit, ring, length, Cost { bytes: 1 << 56, lookups: least.lookups - 1 })
      is none
  }

  limits = Cost { ..least, bytes: least.bytes + spare }
  share = share_for(orbit, ring, length, limits) else panic("the least cost is enough")
  expect orbit.bytes() + ring.bytes() + 16 * share.marks <= limits.bytes
  expect share.stride <= limits.lookups
  expect i128(share.marks - 1) * share.stride < length <= i128(share.marks) * share.stride
}

test "spare room is spent until lookups are few, unless the work limit is lower" {
  orbit = orbit_of(patterns[0], 0x11)
  (lookups, stride) = each((1_000_000, 64), (10, 10), (1, 1))
  limits = Cost { bytes: 1 << 56, lookups }
  expect share_for(orbit, Ring(orbit.modulus), 1_000_000_000, limits)?.stride == stride
}
