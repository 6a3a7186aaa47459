import ./maximal
import ./plain
import ../test/support/samples { galois, six_bits }

test "each length finds its own states, and no other" {
  pattern = six_bits
  cycle = plain.cycle(pattern, 0) else panic("it's a cycle")
  for length in 1..=cycle.size {
    listing = Listing(pattern, 0, length)
    expect listing.cost() == cost_for(u64(length)) and listing.states == cycle[..length]
    for state in 0..=64 {
      expect listing.ticks(u64(state)) == cycle[..length].find(u64(state)).map(at => u64(at))
    }
  }
}

fn Listing.longest_chain(self) -> Int {
  var sizes = List.filled(@states.size, 0)
  for state in @states { sizes[bucket_of(state, sizes.size)] += 1 }
  sizes.max() else 0
}

// A sparse polynomial from a start of 1 has the most regular states.
test "chains are short, at every width" {
  width = each(2..=64)
  for (pattern, start) in [(galois(width), u64(1)), maximal.Drawn { width, seed: 1 }.counter()] {
    for length in [100, 5000, most_ticks] {
      expect Listing(pattern, start, min(length, (1 << min(width, 32)) - 1)).longest_chain() <= 16
    }
  }
}
