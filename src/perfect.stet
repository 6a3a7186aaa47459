// A perfect hash, which gives each of a fixed set of keys a slot of its own, without storing them.
//
// Keys are hashed into small buckets. Each bucket then tries seeds until all its keys land in free
// slots, as in PTHash. So finding a slot takes one read, and no branch.

import sorted

const golden_ratio: u32 = 0x9e37_79b1

// A bucket's entry has its size above its seed, which saves a list while it's built.
const seed_bits = 12
const largest_bucket = 15

// Buckets of this size or more are few, and all go first.
const large_bucket = 6

// A round seldom fails, and the next has different buckets.
const most_rounds = 32

pub type PerfectHash { multiplier: u32, pub readonly slots: u32, buckets: List<u16> }
  claim @slots >= 1 and 1 <= @buckets.size <= 0xffff_ffff

pub fn slots_for(keys: Size) -> Size { keys + keys / 8 + 8 }

pub fn bytes_for(keys: Size) -> Int { 2 * buckets_for(keys) }

fn buckets_for(keys: Size) -> Size { keys / 3 + 1 }

// Returns none if no round places every key, which is sure to happen if two are the same. The keys
// are used as scratch space, and are left scrambled.
pub fn PerfectHash.of(edit keys: [u32]) -> PerfectHash? {
  claim if result is some(found) {
    found.bytes() == bytes_for(keys.size) and found.slots == slots_for(keys.size)
  }

  slots = try u32.of(slots_for(keys.size))
  var hash = PerfectHash {
    multiplier: 1,
    slots,
    buckets: List.filled(buckets_for(keys.size), u16(0)),
  }

  var taken = List.filled(Int(hash.slots).ceil_div(64), u64(0))

  for _ in 0..most_rounds {
    hash.multiplier *%= golden_ratio
    for edit key in keys { key *%= golden_ratio }
    sorted.sort_unstable(edit keys, (a, b) => a < b)  // The vector sort allocates on some targets.
    if hash.choose_seeds(keys, edit taken) { return hash }

    hash.buckets.fill(0)
    taken.fill(0)
  }

  none
}

pub fn PerfectHash.bytes(self) -> Int { 2 * @buckets.size }

// For a key that wasn't in the set, this is any slot at all.
pub inline fn PerfectHash.slot(self, key: u32) -> u32 {
  claim result < @slots
  claim never panics

  scrambled = key *% @multiplier
  @seeded_slot(scrambled, @buckets[@bucket(scrambled)])
}

// `keys` are scrambled and sorted, so each bucket's are together. Returns false if some don't fit.
simd fn PerfectHash.choose_seeds(edit self, keys: [u32], edit taken: [u64]) -> Bool {
  for key in keys {
    edit entry = @buckets[@bucket(key)]
    if entry >> seed_bits == largest_bucket { return false }
    entry += 1 << seed_bits
  }

  // Larger buckets are harder to place, so they go while more slots are free.
  for turn in reverse 1..=large_bucket {
    var end = 0
    for bucket in 0..@buckets.size {
      size = Int(@buckets[bucket] >> seed_bits)
      end += size
      if min(size, large_bucket) != turn { continue }
      @buckets[bucket] = @place(keys[end - size..end], edit taken) else return false
    }
  }

  true
}

// Takes a slot for each of a bucket's keys, and returns the entry that leads to them.
inline fn PerfectHash.place(self, keys: [u32], edit taken: [u64]) -> u16? {
  for seed in 0..1 << seed_bits {
    entry = u16((keys.size << seed_bits) + seed)
    var clashes: u64 = 0
    for key in keys {
      slot = @seeded_slot(key, entry)
      clashes |= taken[slot / 64] >> (slot % 64)
    }

    if clashes & 1 != 0 { continue }

    // The bucket's keys may still clash with each other, and then flipping them again undoes this.
    if @flip_slots(keys, entry, edit taken) { return entry }
    _ = @flip_slots(keys, entry, edit taken)
  }

  none
}

// Returns whether each slot was free until it was flipped.
inline fn PerfectHash.flip_slots(self, keys: [u32], entry: u16, edit taken: [u64]) -> Bool {
  var clashes: u64 = 0
  for key in keys {
    slot = @seeded_slot(key, entry)
    clashes |= taken[slot / 64] >> (slot % 64)
    taken[slot / 64] ^= u64(1) << (slot % 64)
  }

  clashes & 1 == 0
}

inline fn PerfectHash.bucket(self, scrambled: u32) -> u32 { scaled(scrambled, u32(@buckets.size)) }

inline fn PerfectHash.seeded_slot(self, scrambled: u32, entry: u16) -> u32 {
  scaled((scrambled ^ entry) *% golden_ratio, @slots)
}

// Takes a hash to a number below `count`, by its high bits.
inline fn scaled(hash: u32, count: u32) -> u32 {
  claim result < max(count, 1)
  claim never panics

  u32((u64(hash) * count) >> 32)
}
