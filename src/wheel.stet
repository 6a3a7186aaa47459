// Reads a longest cycle of an odd prime width up to 23.
//
// Such a period is prime, except at 11 and 23 bits, where it's 2 * width + 1 times a large factor.
// There an element is written round a wheel with that many spokes, so that a step in the small
// factor turns it by one. The average place of the set bits says how far it has turned, which is
// the answer for that factor. Turning it back leaves the large one, which has a table of necklaces.

import ./affine { Affine }
import ./array
import ./byte_map
import ./classes { Classes }
import ./cost { Cost }
import ./field { Field, x }
import ./matrix { Matrix }
import ./necklace { NecklaceTable }
import ./normal
import ./pattern { Width, all_bits }
import ./perfect { PerfectHash }
import ./period { Order }
import ./powers { Powers }
import ./remainders { HalfWidth, Mersenne }

// Room for a Wheel, apart from its lists.
const record_bytes = 9840

type Spokes = u8 where it < 48

pub type Wheel {
  width: HalfWidth,
  stuck: u32,
  turner: Turner,
  necklaces: NecklaceTable,
  pub readonly field: ProofOnly<Field>,
}
  claim @width == @field.width
    and @stuck == @field.stuck
    and @turner.whole_turn() <= @field.period()
  claim @necklaces.bits() == @width and @necklaces.modulus == @field.period()

type Turner {
  spokes: Spokes,
  ticks_per_spoke: u32,
  to_spokes: [[u64; 256]; 3],
  to_normal: [[u32; 256]; 3],  // From the first spokes, which fix the rest.
  reciprocals: [u32; 65],      // The inverse of each number of set bits, in 2^-32 of a turn.
}

spec fn Turner.whole_turn(self) -> Int { Int(0) + @spokes * @ticks_per_spoke }

// Returns none if this method doesn't suit the width.
pub fn cost_for(width: Width, orders: [Order]) -> Cost? {
  claim if result is some(cost) {
    orders.last() is some(large) and cost.bytes <= 10_000 + 6 * large
  }

  if width is not 3 | 5 | 7 | 11 | 13 | 17 | 19 | 23 { return none }
  cost_of(necklace.bytes_for(try large_classes(width, orders)))
}

pub fn Wheel.cost(self) -> Cost { cost_of(@necklaces.bytes()) }

fn cost_of(table_bytes: Int) -> Cost { Cost { bytes: record_bytes + table_bytes, lookups: 2 } }

fn large_classes(width: Width, orders: [Order]) -> Classes? {
  Classes.of(try u32.of(try orders.last()), orders, width)
}

// Returns none if no basis or no perfect hash is found.
pub fn Wheel.of(powers: Powers, orders: [Order]) -> Wheel? {
  proved require powers.field.width <= 23
  claim if result is some(wheel) { wheel.field == powers.field.value }
  claim if result is some(wheel) and cost_for(powers.field.width, orders) is some(planned) {
    wheel.cost() == planned
  }

  field = powers.field.value
  period = Mersenne(field.width)
  prove period.value == field.period() and field.stuck <= period.value
  turner = try Turner.of(field, if orders is [small, _] { u8(small) } else { none })
  necklaces = try NecklaceTable.of(
    try large_classes(field.width, orders),
    period.bits,
    period.value,
    ticks => {
      (word, turned) = turner.turn_to_zero(u32(powers.state_after(ticks)))
      (word, u32((u64(ticks) + u64(turned) * turner.ticks_per_spoke) % period.value))
    },
  )

  Wheel { width: field.width, stuck: u32(field.stuck), turner, necklaces, field: proof_only(field) }
}

// Returns none if the reading is off the cycle.
pub simd fn Wheel.ticks(self, reading: u64, period: u32) -> u64? {
  proved require period == @field.period()
  claim @field.is_in_range(reading, result)
  claim PerfectHash.slot.calls.size <= 1
  claim never panics

  if reading > period or reading == @stuck { return none }

  (word, turned) = @turner.turn_to_zero(u32(reading))

  // All ones is the element 1, which is in no class.
  logarithm = if word == period { 0 } else { @necklaces.logarithm(word) }
  rest_of_turn = u64(@turner.spokes - turned) * @turner.ticks_per_spoke
  prove period == (1 << @width) - 1 by { cases @width }
  prove rest_of_turn <= period and logarithm <= (period - 1) * (period + 1)
  u64(Mersenne { bits: @width, value: period }.reduce(logarithm + rest_of_turn))
}

// With no small factor, the spokes are the normal basis's bits, and they're never turned.
fn Turner.of(field: Field, small_factor: Spokes?) -> Turner? {
  claim if result is some(turner) { turner.whole_turn() <= field.period() }

  normal_basis = try normal.basis_of(field)
  var spokes = u8(field.width), ticks_per_spoke: u32 = 0, to_spokes = normal_basis
  var reciprocals = [u32(0); 65]
  if small_factor is some(order) {
    (spokes, ticks_per_spoke) = (order, u32(field.period() / order))
    to_spokes = traces(field, normal_basis, field.power(x, ticks_per_spoke), spokes)
    for count in 1..Int(spokes) { reciprocals[count] = try reciprocal(count, spokes) }
  }

  first_spokes = Matrix(field.width, at => to_spokes.apply(u64(1) << at) & all_bits(field.width))
  to_element = try first_spokes.inverse()
  spokes_map = Affine.of_function(field.width, state => to_spokes.apply(field.element(state)))
  normal_map = Affine.of_function(field.width, bits => normal_basis.apply(to_element.apply(bits)))
  Turner {
    spokes,
    ticks_per_spoke,
    to_spokes: array.filled_by(place => byte_map.row(spokes_map, place)),
    to_normal: array.filled_by(place => byte_map.narrow_row(normal_map, place)),
    reciprocals,
  }
}

// Spoke k is the trace of the element times step^k. Squaring the element moves spoke k to 2k, so it
// keeps an average place of 0.
fn traces(field: Field, normal_basis: Matrix, step: u64, spokes: Spokes) -> Matrix {
  Matrix(field.width, at => {
    var element = u64(1) << at, bits: u64 = 0
    for spoke in 0..Int(spokes) {
      bits |= u64(normal_basis.apply(element).count_ones() % 2) << spoke
      element = field.multiply(element, step)
    }

    bits
  })
}

fn reciprocal(count: Int, prime: Int) -> u32? {
  for inverse in 1..prime {
    if count * inverse % prime == 1 { return u32((inverse << 32).ceil_div(prime)) }
  }

  none
}

// Turns a state's wheel until the average place of its set bits is 0. Returns that element's bits
// in the normal basis, and the spokes that it was turned by.
inline fn Turner.turn_to_zero(self, state: u32) -> (u32, u8) {
  claim result.1 <= @spokes
  claim never panics

  var bits: u64 = 0, word: u32 = 0
  for place in 0..3 { bits ^= @to_spokes[place][u8.wrap(state >> (8 * place))] }

  // Whole turns wrap away.
  average = u8((u64(sum_of_places(bits) *% @reciprocals[bits.count_ones()]) * @spokes) >> 32)
  turned = (bits >> average) | (bits <<% (@spokes - average))
  for place in 0..3 { word ^= @to_normal[place][u8.wrap(turned >> (8 * place))] }
  (word, average)
}

// Each mask has the places whose numbers have a certain bit. A loop here is vectorized, and slower.
inline fn sum_of_places(bits: u64) -> u32 {
  u32(
    (bits & 0xaaaa_aaaa_aaaa).count_ones()
      + 2 * (bits & 0xcccc_cccc_cccc).count_ones()
      + 4 * (bits & 0xf0f0_f0f0_f0f0).count_ones()
      + 8 * (bits & 0xff00_ff00_ff00).count_ones()
      + 16 * (bits & 0x0000_ffff_0000).count_ones()
      + 32 * (bits >> 32).count_ones()
  )
}
