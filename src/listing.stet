// Every state of a short timer, with a hash table that finds its tick.
//
// A short timer may not keep its counter's faster tables, and has to be read about as fast without
// them. A Stretch with a mark on each tick takes the same room, but about five times as long.

import ./cost { Cost }
import ./pattern { Pattern }

// Two MiB is more than any of the faster tables take.
const most_ticks = 1 << 17

// A state, and two links.
const bytes_per_tick = 8 + 4 + 4

const golden_ratio: u64 = 0x9e37_79b9_7f4a_7c15

// One more than a tick, or 0 at the end of a chain.
type Link = u32

// The ticks whose states share a bucket are chained, from the latest back.
pub type Listing {
  states: List<u64>,
  latest: List<Link>,   // For each bucket.
  earlier: List<Link>,  // For each tick.
}
  claim @states.size >= 1 and @latest.size == @states.size and @earlier.size == @states.size
  claim every bucket, link in @latest { is_latest(@states, link, bucket, @states.size) }
  claim every tick, link in @earlier { is_latest(@states, link, bucket_at(@states, tick), tick) }

// Whether a link is to the last of a bucket's ticks before `end`.
spec fn is_latest(states: [u64], link: Link, bucket: Int, end: Int) -> Bool {
  link <= end
    and (link == 0 or bucket_at(states, link - 1) == bucket)
    and every tick in link..end { bucket_at(states, tick) != bucket }
}

spec fn bucket_at(states: [u64], tick: Int) -> Int {
  bucket_for(states.get(tick) else 0, states.size)
}

spec fn bucket_for(state: u64, buckets: Int) -> Int {
  opaque
  (state *% golden_ratio) * buckets / (1 << 64)
}

pub spec fn Listing.serves(self, pattern: Pattern, start: u64, length: Int) -> Bool {
  @states.size == length and every tick, state in @states { state == pattern.after(start, tick) }
}

// Returns none if the timer is too long to list.
pub fn cost_for(length: u64) -> Cost? {
  if length > most_ticks { return none }
  Cost { bytes: Int(length) * bytes_per_tick, lookups: 1 }
}

// The most ticks that can be listed in these bytes.
pub fn longest_within(bytes: Int) -> u64 { u64(min(bytes / bytes_per_tick, most_ticks)) }

pub fn Listing.new(pattern: Pattern, start: u64, length: Size) -> Listing {
  require 1 <= length <= most_ticks
  claim result.serves(pattern, start, length)

  var states = List.filled(length, start)
  for tick in 1..length {
    invariant states.size == length
      and every done in 0..tick { states[done] == pattern.after(start, done) }

    states[tick] = pattern.step(states[tick - 1])
  }

  var latest = List.filled(length, Link(0)), earlier = List.filled(length, Link(0))
  for tick, state in states {
    invariant every bucket, link in latest { is_latest(states, link, bucket, tick) }
    invariant every done in 0..tick {
      is_latest(states, earlier[done], bucket_at(states, done), done)
    }

    earlier[tick] = replace(edit latest[bucket_of(state, length)], Link(tick + 1))
  }

  Listing { states, latest, earlier }
}

pub fn Listing.cost(self) -> Cost { Cost { bytes: @states.size * bytes_per_tick, lookups: 1 } }

// Returns none if the reading isn't listed.
pub inline fn Listing.ticks(self, reading: u64) -> u64? {
  claim if result is some(ticks) { @states.get(ticks) == reading } else { not @states.has(reading) }
  claim never panics

  var link = @latest[bucket_of(reading, @latest.size)]
  while link != 0 {
    invariant link <= @states.size
      and (link == 0 or bucket_at(@states, link - 1) == bucket_for(reading, @states.size))
    invariant every later in link..@states.size { @states[later] != reading }
    decreases link

    tick = Int(link) - 1
    if @states[tick] == reading { return u64(tick) }
    link = @earlier[tick]
  }

  none
}

pub fn Listing.state_after(self, ticks: u64) -> u64 { @states[Int(ticks)] }

inline fn bucket_of(state: u64, buckets: Size) -> Int {
  proved require buckets >= 1
  claim result == bucket_for(state, buckets) and 0 <= result < buckets

  Int((state *% golden_ratio).mul_high(u64(buckets)))
}
