// Translates between a machine's states and positions in a ring.
//
// Take the change that each tick makes, as an XOR. If the machine is made of XOR and NOT gates,
// each change is the same linear function of the one before. So call the first change 1, the second
// x, and so on. The first that's an XOR of earlier ones gives the ring's modulus, and the state
// after k ticks is the start plus 1 + x + … + x^(k-1).

import cost
import ./ring { Modulus, Position }

const bytes_per_row = 16

// An XOR of changes, and which of them it's made from.
data Row { bits: u64, position: Position }

pub type Orbit {
  pub readonly start: u64,
  pub readonly modulus: Modulus,
  rows: List<Row>,  // Each row's lowest set bit is clear in all the other rows.
}
  claim @rows.size == @modulus.degree

// Follows a machine from `start`, or returns none if it stays there. `step` has to be affine.
pub fn Orbit.follow(start: u64, step: fn(u64) -> u64) -> Orbit? {
  var rows = [Row { bits: 0, position: 0 }; 64], degree = 0, state = start
  loop {
    decreases 64 - degree

    next = step(state)
    rest = eliminate(rows[..degree], state ^ next)
    if rest.bits == 0 {
      if degree == 0 { return none }
      return Orbit { start, modulus: Modulus(degree, rest.position), rows: copy rows[..degree] }
    }

    if degree == 64 { panic("65 words of 64 bits can't be independent") }
    added = Row { bits: rest.bits, position: rest.position | (u64(1) << degree) }
    for edit row in rows[..degree] {
      part = added.part_in(row.bits)
      row = Row { bits: row.bits ^ part.bits, position: row.position ^ part.position }
    }

    rows[degree] = added
    degree += 1
    state = next
  }
}

// Returns none if no XOR of changes leads to `state`, so that the machine can't reach it. A state
// that has a position may still be on another cycle.
pub fn Orbit.position(self, state: u64) -> Position? {
  claim cost.steps() <= 64

  rest = eliminate(@rows, state ^ @start)
  if rest.bits == 0 { rest.position } else { none }
}

// The inverse of `position`, given the same `step` that the orbit was made with.
pub fn Orbit.state(self, position: Position, step: fn(u64) -> u64) -> u64 {
  var sum = @start, state = @start
  for at in 0..position.bit_width() {
    next = step(state)
    sum ^= ((position >> at) & 1) * (state ^ next)
    state = next
  }

  sum
}

pub fn Orbit.bytes(self) -> Int { @rows.size * bytes_per_row }

// Gaussian elimination. Returns what's left of `bits`, and the position of what was taken out.
simd fn eliminate(rows: [Row], bits: u64) -> Row {
  claim cost.steps() <= rows.size

  var rest = bits, position: Position = 0
  for row in rows {
    part = row.part_in(bits)
    rest ^= part.bits
    position ^= part.position
  }

  Row { bits: rest, position }
}

// The row itself if `bits` has its lowest set bit, and otherwise zeros.
inline fn Row.part_in(self, bits: u64) -> Row {
  // A branch here would go each way half of the time.
  mask = 0 -% u64(Int(bits & @bits & (0 -% @bits) != 0))
  Row { bits: @bits & mask, position: @position & mask }
}
