// Translates between a machine's states and positions in a ring.
//
// Take the change that each tick makes, as an XOR. If the machine is made of XOR and NOT gates,
// each change is the same linear function of the one before. So call the first change 1, the second
// x, and so on. The first that's an XOR of earlier ones gives the ring's modulus, and the state
// after k ticks is the start plus 1 + x + … + x^(k-1).

import ./affine { Affine }
import ./math/xor { fits, low_bits, unit }
import ./pattern { Pattern }
import ./ring { Modulus, Position }

part proofs/orbit

const bytes_per_row = 16

// An XOR of changes, and which of them it's made from.
data Row { bits: u64, position: Position }

// A machine and its start, for the proofs.
data Track { machine: Affine, start: u64 }

pub type Orbit {
  pub readonly start: u64,
  pub readonly modulus: Modulus,
  rows: List<Row>,
  followed: ProofOnly<Affine>,
}
  claim @rows.size == @modulus.degree
  claim Track { machine: @followed, start: @start }.has_basis(@rows)
  claim Track { machine: @followed, start: @start }.closes_by(@modulus)

// Whether the modulus names the changes that make up the next one.
spec fn Track.closes_by(self, modulus: Modulus) -> Bool {
  @change(modulus.lower_terms()) == @machine.linear.value(@change(unit(modulus.degree - 1)))
}

spec fn Orbit.track(self) -> Track { Track { machine: @followed, start: @start } }

pub spec fn Orbit.machine(self) -> Affine { @followed }

pub spec fn Orbit.state_at(self, position: Position) -> u64 { @start ^ @track().change(position) }

pub spec fn Orbit.follows(self, pattern: Pattern) -> Bool {
  @followed.is_wired_as(pattern) and pattern.suits(@start)
}

// Follows a machine from `start`, or returns none if it stays there.
pub simd fn Orbit.follow(machine: Affine, start: u64) -> Orbit? {
  claim (result is none) == (machine.next(start) == start)
  claim if result is some(orbit) { orbit.start == start and orbit.machine() == machine }

  spec track = Track { machine, start }
  proof { track.changes_shift(0) }

  var rows = [Row { bits: 0, position: 0 }; 64], degree = 0, state = start
  loop {
    invariant 0 <= degree <= 64 and track.has_basis(rows[..degree])
    invariant if degree == 0 { state == start } else { machine.next(start) != start }
    invariant if degree < 64 { state ^ machine.next(state) == track.change(unit(degree)) }
    invariant if degree > 0 {
      state ^ machine.next(state) == machine.linear.value(track.change(unit(degree - 1)))
    }

    decreases 64 - degree

    next = machine.step(state)
    rest = eliminate(rows[..degree], state ^ next)
    proof track.takes_changes(rows[..degree], state ^ next)
    if rest.bits == 0 {
      if degree == 0 { return none }
      modulus = Modulus(degree, rest.position)
      prove state ^ next == taken(rows[..degree], state ^ next, degree).bits
      return Orbit { start, modulus, rows: copy rows[..degree], followed: proof_only(machine) }
    }

    if degree == 64 { panic("65 words of 64 bits can't be independent") }
    added = Row { bits: rest.bits, position: rest.position ^ (u64(1) << degree) }
    spec before = rows[..degree]
    add_row(edit rows[..degree + 1], added)
    proof {
      track.extends(before, rows[..degree + 1])
      track.next_change(degree, state)
    }

    degree += 1
    state = next
  }
}

// Puts a row in the last place, and clears its lowest set bit from the others.
inline fn add_row(edit rows: [Row], added: Row) {
  require rows.size > 0
  claim is_extended((old rows)[..rows.size - 1], added, rows)

  last = rows.size - 1
  for at in 0..last {
    part = added.part_in(rows[at].bits)
    rows[at] = Row { bits: rows[at].bits ^ part.bits, position: rows[at].position ^ part.position }
  }

  rows[last] = added
}

// Returns none if no XOR of changes leads to `state`, so that the machine can't reach it. A state
// that has a position may still be on another cycle.
pub fn Orbit.position(self, state: u64) -> Position? {
  claim if result is some(found) { @modulus.holds(found) and @state_at(found) == state }
  claim every position: Position {
    if @modulus.holds(position) and @state_at(position) == state { result == position }
  } by {
    @finds_state(state, position)
  }

  proof @track().takes_changes(@rows, state ^ @start)
  rest = eliminate(@rows, state ^ @start)
  if rest.bits == 0 { rest.position } else { none }
}

// Steps from the start to the reading. Returns none if it isn't among the first `length` ticks.
pub fn Orbit.step_to(self, reading: u64, length: u64, pattern: ProofOnly<Pattern>) -> u64? {
  proved require @follows(pattern)
  claim pattern.finds(@start, length, reading, result)
  claim never panics

  spec count = pattern.count_to(@start, reading, length)
  proof if count >= 0 {
    @follows_pattern(pattern, count)
    @modulus.ticks_on(count)
  }

  sought = try @position(reading)
  var position: Position = 0
  for ticks in 0..length {
    invariant position == @modulus.after(ticks) and (count < 0 or ticks <= count)

    // Each position is that of the pattern's state after as many ticks.
    proof {
      @follows_pattern(pattern, ticks)
      @modulus.ticks_on(ticks)
    }

    if position == sought { return ticks }
    position = @modulus.tick(position)
  }

  none
}

// The inverse of `position`.
pub fn Orbit.state(self, position: Position, pattern: Pattern) -> u64 {
  proved require @follows(pattern) and @modulus.holds(position)
  claim result == @state_at(position)

  var sum = @start, state = @start
  for at in 0..position.bit_width() {
    invariant state == pattern.after(@start, at) and sum == @state_at(low_bits(position, at))

    proof @takes_in_bit(pattern, position, at)

    next = pattern.step(state)

    sum ^= ((position >> at) & 1) * (state ^ next)

    state = next
  }

  prove low_bits(position, position.bit_width()) == position
  sum
}

pub fn Orbit.bytes(self) -> Int { @rows.size * bytes_per_row }

// Gaussian elimination. Returns what's left of `bits`, and the position of what was taken out.
simd fn eliminate(rows: [Row], bits: u64) -> Row {
  claim result.position == taken(rows, bits, rows.size).position
  claim result.bits == bits ^ taken(rows, bits, rows.size).bits

  var rest = bits, position: Position = 0
  for at, row in rows {
    invariant Row { bits: rest, position } == Row { bits, position: 0 }.plus(taken(rows, bits, at))

    part = row.part_in(bits)
    rest ^= part.bits
    position ^= part.position
  }

  Row { bits: rest, position }
}

// The row itself if `bits` has its lowest set bit, and otherwise zeros.
inline fn Row.part_in(self, bits: u64) -> Row {
  claim result == @part(bits)

  // A branch here would go each way half of the time.
  mask = 0 -% u64(Int(bits & @bits & (0 -% @bits) != 0))
  Row { bits: @bits & mask, position: @position & mask }
}
