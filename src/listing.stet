// Every state of a short timer, with a hash table that finds its tick.
//
// A short timer may not keep its counter's faster tables, and has to be read about as fast without
// them. A Stretch with a mark on each tick takes the same room, but about five times as long.

import ./cost { Cost }
import ./pattern { Pattern }

// Two MiB is more than any of the faster tables take.
const most_ticks = 1 << 17

// A state, and two links.
const bytes_per_tick = 8 + 4 + 4

const golden_ratio: u64 = 0x9e37_79b9_7f4a_7c15

// One more than a tick, or 0 at the end of a chain.
type Link = u32

// The ticks whose states share a bucket are chained, from the latest back.
pub type Listing {
  states: List<u64>,
  latest: List<Link>,   // For each bucket.
  earlier: List<Link>,  // For each tick.
}

// Returns none if the timer is too long to list.
pub fn cost_for(length: u64) -> Cost? {
  if length > most_ticks { return none }
  Cost { bytes: Int(length) * bytes_per_tick, lookups: 1 }
}

pub fn Listing.new(pattern: Pattern, start: u64, length: Size) -> Listing {
  require 1 <= length <= most_ticks

  var states = List.filled(length, start)
  for tick in 1..length { states[tick] = pattern.step(states[tick - 1]) }

  var latest = List.filled(length, Link(0)), earlier = List.filled(length, Link(0))
  for tick, state in states {
    earlier[tick] = replace(edit latest[bucket_of(state, length)], Link(tick + 1))
  }

  Listing { states, latest, earlier }
}

pub fn Listing.cost(self) -> Cost { Cost { bytes: @states.size * bytes_per_tick, lookups: 1 } }

// Returns none if the reading isn't listed.
pub inline fn Listing.ticks(self, reading: u64) -> u64? {
  var link = @latest[bucket_of(reading, @latest.size)]
  while link != 0 {
    tick = Int(link) - 1
    if @states[tick] == reading { return u64(tick) }
    link = @earlier[tick]
  }

  none
}

pub fn Listing.state_after(self, ticks: u64) -> u64 { @states[Int(ticks)] }

inline fn bucket_of(state: u64, buckets: Size) -> Int {
  Int((state *% golden_ratio).mul_high(u64(buckets)))
}
