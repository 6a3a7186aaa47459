part of orbit

// The XOR of the changes that a position names.
spec fn Track.change(self, position: Position) -> u64 {
  opaque
  xor.applied(position, bits => @machine.linear.value(bits), @start ^ @machine.next(@start))
}

proof fn Track.changes_add(self, a: Position, b: Position) {
  claim @change(a ^ b) == @change(a) ^ @change(b) and @change(0) == 0

  @machine.linear.is_linear()
  xor.applying_adds(a, b, bits => @machine.linear.value(bits), @start ^ @machine.next(@start))
}

proof fn Track.changes_shift(self, position: Position) {
  require fits(position, 63)
  claim @change(position <<% 1) == @machine.linear.value(@change(position))
  claim @change(1) == @start ^ @machine.next(@start)

  first = @start ^ @machine.next(@start)
  @machine.linear.is_linear()
  prove (position <<% 1) >> 1 == position and (position <<% 1) & 1 == 0
  xor.applying_unfolds(position <<% 1, bits => @machine.linear.value(bits), first)
  xor.applying_unfolds(1, bits => @machine.linear.value(bits), first)
}

// The change that the tick after `ticks` makes, given the state before that.
proof fn Track.next_change(self, ticks: Int, state: u64) {
  require 0 <= ticks < 64, state ^ @machine.next(state) == @change(unit(ticks))

  spec next = @machine.next(state)
  claim next ^ @machine.next(next) == @machine.linear.value(@change(unit(ticks)))
  claim if ticks < 63 {
    @machine.linear.value(@change(unit(ticks))) == @change(unit(ticks + 1))
  }

  @machine.linear.adds(state, next)
  if ticks < 63 {
    prove unit(ticks) <<% 1 == unit(ticks + 1)
    @changes_shift(unit(ticks))
  }
}

spec fn Row.pivot(self) -> u64 { @bits & (0 -% @bits) }

spec fn Row.plus(self, other: Row) -> Row {
  Row { bits: @bits ^ other.bits, position: @position ^ other.position }
}

spec fn Row.is_in(self, bits: u64) -> Bool {
  opaque
  bits & @pivot() != 0
}

spec fn Row.part(self, bits: u64) -> Row {
  if @is_in(bits) { self } else { Row { bits: 0, position: 0 } }
}

proof fn Row.pivot_is_one_bit(self, a: u64, b: u64) {
  claim @is_in(a ^ b) == (@is_in(a) != @is_in(b)) and not @is_in(0)
  claim @is_in(@bits) == (@bits != 0)
}

proof fn Row.parts_add(self, a: u64, b: u64) {
  claim @part(a ^ b).position == @part(a).position ^ @part(b).position

  // One bit decides whether the row is taken, and that bit of a sum is the sum of the two.
  @pivot_is_one_bit(a, b)
}

// What elimination takes out of `bits`, by the first `count` rows.
spec fn taken(rows: [Row], bits: u64, count: Int) -> Row {
  require 0 <= count <= rows.size

  if count == 0 { return Row { bits: 0, position: 0 } }
  taken(rows, bits, count - 1).plus(rows[count - 1].part(bits))
}

proof fn taking_adds(rows: [Row], a: u64, b: u64, count: Int) {
  require 0 <= count <= rows.size
  claim taken(rows, a ^ b, count).position
    == taken(rows, a, count).position ^ taken(rows, b, count).position

  if count == 0 { return }
  taking_adds(rows, a, b, count - 1)
  row = rows[count - 1]
  row.parts_add(a, b)

  // Without this step the search is long, and an importer's may not find the proof at all.
  xor.regroups(
    taken(rows, a, count - 1).position,
    row.part(a).position,
    taken(rows, b, count - 1).position,
    row.part(b).position,
  )
}

spec fn Track.has_row(self, row: Row, degree: Int) -> Bool {
  opaque
  fits(row.position, degree) and row.bits == @change(row.position)
}

proof fn Track.rows_add(self, a: Row, b: Row, degree: Int) {
  require @has_row(a, degree), @has_row(b, degree)
  claim @has_row(a.plus(b), degree)

  @changes_add(a.position, b.position)
  xor.sum_fits(a.position, b.position, degree)
}

// Each row's lowest set bit is set in it, and clear in all the other rows.
spec fn has_pivots(rows: [Row]) -> Bool {
  every i in 0..rows.size {
    every j in 0..rows.size { rows[i].is_in(rows[j].bits) == (i == j) }
  }
}

// Whether elimination by these rows finds the position of each of the first changes.
spec fn Track.has_basis(self, rows: [Row]) -> Bool {
  opaque
  rows.size <= 64
    and (every row in rows { @has_row(row, rows.size) })
    and has_pivots(rows)
    and every at in 0..rows.size {
      taken(rows, @change(unit(at)), rows.size).position == unit(at)
    }
}

proof fn Track.takes_a_row(self, rows: [Row], bits: u64, count: Int) {
  require 0 <= count <= rows.size, every row in rows { @has_row(row, rows.size) }
  claim @has_row(taken(rows, bits, count), rows.size)

  @changes_add(0, 0)
  if count == 0 { return }
  @takes_a_row(rows, bits, count - 1)
  if rows[count - 1].is_in(bits) {
    @rows_add(taken(rows, bits, count - 1), rows[count - 1], rows.size)
  }
}

proof fn Track.takes_changes(self, rows: [Row], bits: u64) {
  require @has_basis(rows)

  spec all = taken(rows, bits, rows.size)
  claim rows.size <= 64 and fits(all.position, rows.size) and all.bits == @change(all.position)

  @takes_a_row(rows, bits, rows.size)
}

proof fn Track.finds_position(self, rows: [Row], position: Position) {
  require @has_basis(rows), fits(position, rows.size)
  claim taken(rows, @change(position), rows.size).position == position

  prove every a: u64 {
    every b: u64 { @found(rows, a ^ b) == @found(rows, a) ^ @found(rows, b) }
  } by {
    @changes_add(a, b)
    taking_adds(rows, @change(a), @change(b), rows.size)
  }

  xor.agree(bits => @found(rows, bits), bits => bits, rows.size, position)
}

spec fn Track.found(self, rows: [Row], position: Position) -> Position {
  taken(rows, @change(position), rows.size).position
}

proof fn takes_each_pivot(rows: [Row], bits: u64, at: Int, count: Int) {
  require has_pivots(rows), 0 <= at < rows.size, 0 <= count <= rows.size
  claim rows[at].is_in(taken(rows, bits, count).bits) == (at < count and rows[at].is_in(bits))

  if count == 0 { return }
  takes_each_pivot(rows, bits, at, count - 1)
  rows[at].pivot_is_one_bit(taken(rows, bits, count - 1).bits, rows[count - 1].bits)
}

// Clearing a new pivot from a row leaves the row's own where it was.
proof fn Row.keeps_pivot(self, added: Row) {
  require not @is_in(added.bits)
  claim @plus(added.part(@bits)).pivot() == @pivot() by bits
}

spec fn is_extended(rows: [Row], added: Row, extended: [Row]) -> Bool {
  extended.size == rows.size + 1
    and extended[rows.size] == added
    and every at in 0..rows.size { extended[at] == rows[at].plus(added.part(rows[at].bits)) }
}

proof fn tests_as_before(rows: [Row], added: Row, extended: [Row], at: Int, bits: u64) {
  require is_extended(rows, added, extended), 0 <= at < rows.size, not rows[at].is_in(added.bits)
  claim extended[at].is_in(bits) == rows[at].is_in(bits)

  rows[at].keeps_pivot(added)
}

proof fn takes_as_before(rows: [Row], added: Row, extended: [Row], bits: u64, count: Int) {
  require is_extended(rows, added, extended), 0 <= count <= rows.size
  require every row in rows { not row.is_in(added.bits) }

  spec before = taken(rows, bits, count)
  claim taken(extended, bits, count).position == before.position ^ added.part(before.bits).position

  if count == 0 { return }
  takes_as_before(rows, added, extended, bits, count - 1)
  tests_as_before(rows, added, extended, count - 1, bits)
  added.pivot_is_one_bit(taken(rows, bits, count - 1).bits, rows[count - 1].bits)
  (earlier, row) = (taken(rows, bits, count - 1), rows[count - 1])
  prove before == if row.is_in(bits) { earlier.plus(row) } else { earlier }
  prove taken(extended, bits, count).position
    == taken(extended, bits, count - 1).position
      ^ if row.is_in(bits) { row.position ^ added.part(row.bits).position } else { 0 }
}

proof fn keeps_pivots(rows: [Row], added: Row, extended: [Row], i: Int, j: Int) {
  require has_pivots(rows), is_extended(rows, added, extended), added.bits != 0
  require every row in rows { not row.is_in(added.bits) }
  require 0 <= i <= rows.size, 0 <= j <= rows.size
  claim extended[i].is_in(extended[j].bits) == (i == j)

  if i < rows.size { tests_as_before(rows, added, extended, i, extended[j].bits) }
  if j < rows.size {
    if i < rows.size { rows[i].pivot_is_one_bit(rows[j].bits, added.bits) }
  }
}

proof fn Track.has_row_later(self, row: Row, degree: Int) {
  require @has_row(row, degree)
  claim @has_row(row, degree + 1)
}

// What's left of the next change is a new row.
spec fn Track.next_row(self, rows: [Row]) -> Row {
  change = @change(unit(rows.size))
  Row { bits: change, position: unit(rows.size) }.plus(taken(rows, change, rows.size))
}

proof fn Track.next_row_is_new(self, rows: [Row]) {
  require @has_basis(rows), rows.size < 64
  claim @has_row(@next_row(rows), rows.size + 1)
  claim every at in 0..rows.size { not rows[at].is_in(@next_row(rows).bits) } by {
    change = @change(unit(rows.size))
    takes_each_pivot(rows, change, at, rows.size)
    rows[at].pivot_is_one_bit(change, taken(rows, change, rows.size).bits)
  }

  change = @change(unit(rows.size))
  @takes_a_row(rows, change, rows.size)
  @has_row_later(taken(rows, change, rows.size), rows.size)
  @rows_add(
    Row { bits: change, position: unit(rows.size) },
    taken(rows, change, rows.size),
    rows.size + 1,
  )
}

proof fn Track.still_finds(self, rows: [Row], extended: [Row], at: Int) {
  require @has_basis(rows), rows.size < 64, 0 <= at <= rows.size
  require is_extended(rows, @next_row(rows), extended), @next_row(rows).bits != 0
  claim taken(extended, @change(unit(at)), extended.size).position == unit(at)

  (added, change) = (@next_row(rows), @change(unit(at)))
  @next_row_is_new(rows)
  @takes_changes(rows, change)
  takes_as_before(rows, added, extended, change, rows.size)
  before = taken(rows, change, rows.size)
  added.pivot_is_one_bit(change, before.bits)
  prove taken(extended, change, extended.size).position
    == before.position ^ added.part(before.bits).position ^ added.part(change).position
  if at < rows.size {
    prove before.position == unit(at) and before.bits == change
  } else {
    prove added.is_in(change) != added.is_in(before.bits)
  }
}

proof fn Track.extends(self, rows: [Row], extended: [Row]) {
  require @has_basis(rows), rows.size < 64
  require is_extended(rows, @next_row(rows), extended), @next_row(rows).bits != 0
  claim @has_basis(extended)

  added = @next_row(rows)
  @next_row_is_new(rows)
  prove every at in 0..rows.size { @has_row(extended[at], extended.size) } by {
    @has_row_later(rows[at], rows.size)
    @rows_add(rows[at], added, extended.size)
  }

  prove every i in 0..extended.size {
    every j in 0..extended.size { extended[i].is_in(extended[j].bits) == (i == j) }
  } by {
    keeps_pivots(rows, added, extended, i, j)
  }

  prove every at in 0..extended.size {
    taken(extended, @change(unit(at)), extended.size).position == unit(at)
  } by {
    @still_finds(rows, extended, at)
  }
}

// A tick of a position is a tick of the machine.
pub proof fn Orbit.ticks_with_machine(self, position: Position) {
  require @modulus.holds(position)
  claim @state_at(@modulus.next(position)) == @machine().next(@state_at(position))
  claim @state_at(0) == @start

  track = @track()
  top = unit(@modulus.degree - 1)
  low = xor.low_bits(position, @modulus.degree - 1)
  @modulus.splits_at_top(position)
  @modulus.shifts_plainly(low)
  @modulus.shifts_unit(@modulus.degree - 1)
  @modulus.shifting_adds(low, top)
  track.changes_shift(low)
  track.changes_add(low, top)
  track.changes_add(low <<% 1, @modulus.lower_terms())
  track.machine.linear.adds(track.change(low), track.change(top))
  prove track.change(@modulus.shifted(position))
    == track.machine.linear.value(track.change(position))
  track.changes_add(@modulus.shifted(position), 1)
  track.machine.linear.adds(@start, track.change(position))
}

proof fn Orbit.finds_state(self, state: u64, position: Position) {
  spec all = taken(@rows, state ^ @start, @rows.size)
  claim if @modulus.holds(position) and @state_at(position) == state {
    all.position == position and all.bits == state ^ @start
  }

  if not @modulus.holds(position) or @state_at(position) != state { return }
  @track().finds_position(@rows, position)
  @track().takes_changes(@rows, state ^ @start)
}

pub proof fn Orbit.is_one_to_one(self, a: Position, b: Position) {
  require @modulus.holds(a), @modulus.holds(b)
  claim (@state_at(a) == @state_at(b)) == (a == b)

  @track().finds_position(@rows, a)
  @track().finds_position(@rows, b)
}

pub proof fn Orbit.follows_pattern(self, pattern: Pattern, ticks: Int) {
  require @follows(pattern), ticks >= 0
  claim @state_at(@modulus.after(ticks)) == pattern.after(@start, ticks)

  @ticks_with_machine(0)
  if ticks == 0 { return }
  @follows_pattern(pattern, ticks - 1)
  @modulus.ticks_on(ticks - 1)
  @ticks_with_machine(@modulus.after(ticks - 1))
  pattern.stays_within(@start, ticks - 1)
}

// Until the ring's degree, each tick adds one new change.
proof fn Orbit.first_changes(self, pattern: Pattern, ticks: Int) {
  require @follows(pattern), 0 <= ticks < @modulus.degree
  claim @modulus.after(ticks + 1) == @modulus.after(ticks) ^ unit(ticks)
  claim pattern.after(@start, ticks) ^ pattern.after(@start, ticks + 1)
    == @track().change(unit(ticks))

  @modulus.first_ticks(ticks)
  @follows_pattern(pattern, ticks)
  @follows_pattern(pattern, ticks + 1)
  @track().changes_add(@modulus.after(ticks), unit(ticks))
}

proof fn Orbit.takes_in_bit(self, pattern: Pattern, position: Position, at: Int) {
  require @follows(pattern), 0 <= at < @modulus.degree

  spec change = pattern.after(@start, at) ^ pattern.after(@start, at + 1)
  claim @state_at(low_bits(position, at + 1))
    == @state_at(low_bits(position, at)) ^ u64(((position >> at) & 1) * change)

  @first_changes(pattern, at)
  @track().changes_add(low_bits(position, at), unit(at))
  if (position >> at) & 1 == 1 {
    prove @track().change(low_bits(position, at + 1))
      == @track().change(low_bits(position, at)) ^ change
  } else {
    prove (position >> at) & 1 == 0 and low_bits(position, at + 1) == low_bits(position, at)
  }
}
