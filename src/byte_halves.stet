// Reads a longest cycle of an even width up to 16, whose elements are pairs of bytes.

import ./affine { Affine }
import ./array
import ./basis { Basis, Pair }
import ./byte_map
import ./byte_pairs { BytePairs, directions }
import ./cost { Cost }
import ./field { Field }
import ./pattern { Width }
import ./remainders

pub const fixed_cost = Cost { bytes: 3344, lookups: byte_pairs.lookups }

pub type ByteHalves {
  to_pair: [[u16; 256]; 2],
  pairs: BytePairs,
  stuck: u16,
  first_powers: [[u8; 2]; directions],  // The digits of x^0 to x^q.
  to_state: [[u16; 256]; 2],            // What each digit adds to a state, by its logarithm.
}

pub fn suits(width: Width) -> Bool { width % 2 == 0 and width <= 16 }

pub fn ByteHalves.of(field: Field) -> ByteHalves? {
  proved require suits(field.width)

  basis = try Basis.whole(field)
  pairs = BytePairs(basis)

  var first_powers = [[u8(0); 2]; directions], to_state = [[u16(0); 256]; 2]
  basis.each_power(pairs.circle, (ticks, pair) => {
    first_powers[ticks] = [u8(pair.low), u8(pair.high)]
  })

  for place in 0..2 {
    by_digit = byte_map.row(
      Affine.of_function(8, bits => {
        digit = u16(bits % (u64(1) << basis.digit_bits))
        pair = if place == 0 { Pair { low: digit, high: 0 } } else { Pair { low: 0, high: digit } }
        field.state(basis.element(pair)) ^ field.stuck
      }),
      0,
    )

    basis.each_digit((logarithm, digit) => { to_state[place][logarithm] = u16(by_digit[digit]) })
  }

  pairs_map = basis.of_states(field, 8)
  to_pair: [[u16; 256]; 2] = array.filled_by(place => {
    entries = byte_map.row(pairs_map, place)
    array.filled_by<u16, 256>(byte => u16(entries[byte]))
  })

  ByteHalves { to_pair, pairs, stuck: u16(field.stuck), first_powers, to_state }
}

// Returns none if the reading is off the cycle.
pub inline fn ByteHalves.ticks(self, reading: u64, period: u16) -> u64? {
  if reading > period { return none }
  digits = @to_pair[0][u8.wrap(reading)] ^ @to_pair[1][u8(reading >> 8)]
  if digits == 0 { return none }

  (direction, scale) = @pairs.split(u8.wrap(digits), u8(digits >> 8))
  u64(remainders.reduce_once(@pairs.logarithm(direction, scale), period))
}

// `ticks` has to be less than the period.
pub fn ByteHalves.state_after(self, ticks: u16) -> u64 {
  (scale, rest) = (ticks / @pairs.circle, ticks % @pairs.circle)
  var state = @stuck
  for place, digit in @first_powers[rest] {
    if digit == 0 { continue }
    logarithm = u64(@pairs.digit_logarithms[digit]) + scale
    state ^= @to_state[place][remainders.reduce_once(logarithm, @pairs.scales)]
  }

  state
}
