// A factor's table whose baby steps are doublings, for words that a doubling rotates.
//
// A word's least rotation is called its necklace. The table has one giant step for each necklace,
// so a search takes all the rotations side by side, and then makes a single lookup.

import masks
import ./array
import ./classes { Classes }
import ./perfect { PerfectHash }
import ./remainders { HalfWidth, Mersenne }

type ShiftCount = u32 where it < 32

// The shifts for each rotation. They repeat, if the word has fewer than 32 bits.
type Rotations { word: Mersenne, left: [ShiftCount; 32], right: [ShiftCount; 32] }

pub type NecklaceTable {
  rotations: Rotations,
  hash: PerfectHash,
  giant_steps: List<u32>,
  pub readonly modulus: ProofOnly<u32>,
}
  claim @giant_steps.size == @hash.slots and every step in @giant_steps { step < @modulus }

pub spec fn NecklaceTable.bits(self) -> HalfWidth { @rotations.word.bits }

pub fn bytes_for(classes: Classes) -> Int {
  count = classes.count()
  perfect.bytes_for(count) + 4 * perfect.slots_for(count)
}

// Given a class, `giant_step` returns a word of `bits` bits, and its logarithm by `modulus`.
// Returns none if no perfect hash is found.
pub simd fn NecklaceTable.of(
  classes: Classes,
  bits: HalfWidth,
  modulus: u32,
  giant_step: fn(u32) -> (u32, u32),
) -> NecklaceTable? {
  require modulus >= 1
  claim if result is some(built) {
    built.bytes() == bytes_for(classes) and built.bits() == bits and built.modulus == modulus
  }

  rotations = Rotations(bits)
  count = classes.count()
  var giant_steps = List.filled(perfect.slots_for(count), u32(0)), filled = 0

  // The list holds the necklaces until the hash is built, so there's no second copy of the table.
  classes.each(class => {
    giant_steps[filled] = rotations.least(giant_step(class).0).0
    filled += 1
  })

  hash = try PerfectHash.of(edit giant_steps[..count])
  classes.each(class => {
    (word, logarithm) = giant_step(class)
    (necklace, doublings) = rotations.least(word)
    giant_steps[hash.slot(necklace)] = u32((u64(logarithm) << doublings) % modulus)
  })

  // An unused slot may still hold a scrambled necklace.
  for slot in 0..giant_steps.size { giant_steps[slot] = min(giant_steps[slot], modulus - 1) }

  NecklaceTable { rotations, hash, giant_steps, modulus: proof_only(modulus) }
}

pub fn NecklaceTable.bytes(self) -> Int { @hash.bytes() + 4 * @giant_steps.size }

// The word has to be in one of the classes. This leaves it to the caller to take the remainder by
// the modulus.
pub inline fn NecklaceTable.logarithm(self, word: u32) -> u64 {
  claim result <= (@modulus - 1) * (1 << @bits())
  claim PerfectHash.slot.calls.size <= 1
  claim never panics

  (necklace, doublings) = @rotations.least(word)
  (step, shift) =
    (u64(@giant_steps[@hash.slot(necklace)]), max(0, @rotations.word.bits - doublings))
  proof shift_grows(step, shift, @bits())
  step << shift
}

proof fn shift_grows(number: u64, shift: Int, bits: HalfWidth) {
  require number <= 0xffff_ffff, 0 <= shift <= bits
  claim number << shift <= number * (1 << bits)
}

fn Rotations.new(bits: HalfWidth) -> Rotations {
  Rotations {
    word: Mersenne(bits),
    left: array.filled_by(k => u32(k % bits)),
    right: array.filled_by(k => u32((-k).floor_mod(bits))),
  }
}

// Returns a word's necklace, and how far it's rotated to the left to make that.
inline fn Rotations.least(self, word: u32) -> (u32, Int) {
  var rotated = [[u32(0); 16]; 2], least: u32 = 0xffff_ffff
  for row in 0..2 {
    for k in 0..16 {
      rotated[row][k] =
        ((word <<% @left[16 * row + k]) | (word >> @right[16 * row + k])) & @word.value
    }
  }

  for k in 0..16 { least = min(least, min(rotated[0][k], rotated[1][k])) }
  first = masks.bitmask_x16(k => rotated[0][k] == least)
  second = masks.bitmask_x16(k => rotated[1][k] == least)
  (least, (u32(first) | (u32(second) << 16)).trailing_zeros())
}
