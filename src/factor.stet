// Takes discrete logarithms in one of a period's short cycles, by baby steps and giant steps.
//
// The multiples of a position are themselves the states of an affine machine, so they have an
// orbit. In that orbit's terms, adding the position is a single tick. So the table holds the giant
// steps, and a search takes the baby steps, each of which is a shift and two XORs.

import ./affine { Affine }
import ./effort
import ./landmarks { Landmarks, Slots, Sought, extra_blocks, most_probes }
import ./marks { Marks, bytes_per_mark }
import ./math/xor { unit }
import ./matrix { Matrix }
import ./orbit { Orbit }
import ./period { Order }
import ./plan { Share, Stride }
import ./ring { Modulus, Position, Ring }
import ./stream { Stream }

part proofs/factor

// Room for a Factor's own fields, apart from what its lists hold.
const record_bytes = 160

// The multiples of `generator`, which come back to 0 after `order` of them.
pub type Cycle {
  pub readonly order: Order,
  pub readonly generator: Position,
  pub readonly modulus: ProofOnly<Modulus>,  // That of the generator's ring.
  orbit: Orbit,
}
  claim @modulus.holds(@generator) and @modulus.multiple(@generator, @order) == 0
  claim @orbit.start == 0 and adds_generator(@modulus, @orbit.machine(), @generator)

pub fn Cycle.new(ring: Ring, generator: Position, order: Order) -> Cycle {
  proved require ring.modulus.holds(generator) and ring.modulus.multiple(generator, order) == 0
  claim result.order == order and result.generator == generator and result.modulus == ring.modulus

  var columns = [u64(0); 64]
  for at in 0..ring.modulus.degree {
    columns[at] = ring.add(ring.modulus.term(at), generator) ^ generator
  }

  linear = Matrix(ring.modulus.degree, at => columns[at])
  machine = Affine { linear, offset: generator }
  proof adds_by_columns(ring.modulus, machine, generator)
  orbit = Orbit.follow(machine, 0) else panic("a generator isn't 0")
  Cycle { order, generator, modulus: proof_only(ring.modulus), orbit }
}

// Whether the marks go all the way round the cycle, at every `stride`th tick.
spec fn Cycle.is_marked_by(self, marks: Marks, stride: Int) -> Bool {
  opaque
  marks.size() * stride >= @order
    and stride < 1 << 61
    and (marks.size() - 1) * stride < 1 << 62
    and every number, position in marks.positions {
      position == @orbit.modulus.after(number * stride)
    }
}

// A quick test that every multiple of the generator passes.
pub fn Cycle.may_hold(self, position: Position) -> Bool {
  spec count = @modulus.count_of(@generator, position, @order)
  claim count < 0 or result

  proof if count >= 0 { @ticks_are_multiples(count) }
  @orbit.position(position) is not none
}

// What its Factor will take, apart from the marks.
pub fn Cycle.bytes(self) -> Int { record_bytes + @orbit.bytes() }

pub type Factor { pub readonly cycle: Cycle, pub readonly stride: Stride, giant_steps: GiantSteps }
  claim match @giant_steps {
    :marks(marks) => @cycle.is_marked_by(marks, @stride)
    :landmarks(landmarks) =>
      landmarks.stream.modulus == @cycle.orbit.modulus and landmarks.serves(@cycle.order, @stride)
  }

type GiantSteps = marks(Marks) | landmarks(Box<Landmarks>)

pub fn Factor.new(take cycle: Cycle, share: Share) -> Factor {
  proved require share.covers(cycle.order)
  claim result.stride == share.stride and result.cycle == old cycle
  claim result.bytes() <= (old cycle).bytes() + share.marks * bytes_per_mark

  proof cycle.comes_back()
  if Landmarks.of(cycle.orbit.modulus, cycle.order, share) is some(landmarks) {
    return Factor { cycle, stride: share.stride, giant_steps: :landmarks(Box.of(landmarks)) }
  }

  marks = Marks.spaced(Ring(cycle.orbit.modulus), 0, share, words: share.marks)
  Factor { cycle, stride: share.stride, giant_steps: :marks(marks) }
}

pub fn Factor.bytes(self) -> Int {
  match @giant_steps {
    :marks(marks) => @cycle.bytes() + marks.bytes()
    :landmarks(landmarks) => @cycle.bytes() + landmarks.bytes()
  }
}

// The most that a logarithm takes one at a time, with a lookup for each.
pub spec fn Factor.baby_steps(self) -> Int {
  if @giant_steps is :marks(_) { @stride } else { 0 }
}

// The effort of a logarithm, with the arithmetic that brings a reading into the cycle.
pub fn Factor.effort(self, ring: Ring) -> i128 {
  claim @baby_steps() <= result <= effort.most_per_lookup * @stride

  effort.of_arithmetic(ring.modulus.degree) + match @giant_steps {
    :marks(marks) => marks.effort(@stride)
    :landmarks(_) => effort.of_scan(@stride)
  }
}

// Returns which multiple of the generator `position` is, or none if it isn't one.
pub fn Factor.logarithm(self, ring: Ring, position: Position) -> Int? {
  spec count = ring.modulus.count_of(@cycle.generator, position, @cycle.order)
  proved require ring.modulus == @cycle.modulus
  claim if result is some(multiple) {
    0 <= multiple < @cycle.order and ring.modulus.multiple(@cycle.generator, multiple) == position
  }

  claim count < 0 or result is not none
  claim Marks.find.calls.size + Slots.first_slot.calls.size <= @stride
  claim Marks.find.calls.size <= @baby_steps()
  claim Sought.confirms.calls.size <= most_probes * @stride
  claim Slots.next_slot.calls.size <= most_probes * @stride
  claim Stream.block.calls.size <= @stride + extra_blocks

  proof if count >= 0 { @cycle.ticks_are_multiples(count) }
  start = try @cycle.orbit.position(position)
  multiple = try match @giant_steps {
    :marks(marks) => @walk_to_mark(marks, start, proof_only(count))
    :landmarks(landmarks) => {
      sought = Sought { ring, generator: @cycle.generator, position }
      landmarks.logarithm(start, @cycle.order, @stride, sought)
    }
  }

  proof @cycle.ticks_are_multiples(multiple)
  multiple
}

// For the proof, `count` is the answer, or -1 if there's none.
fn Factor.walk_to_mark(self, marks: Marks, start: Position, count: ProofOnly<Int>) -> Int? {
  proved require @cycle.is_marked_by(marks, @stride) and @cycle.orbit.modulus.holds(start)
  proved require count < 0 or count < @cycle.order and start == @cycle.orbit.modulus.after(count)
  claim if result is some(ticks) {
    0 <= ticks < @cycle.order and start == @cycle.orbit.modulus.after(ticks)
  }

  claim count < 0 or result is not none
  claim Marks.find.calls.size <= @stride

  proof @cycle.comes_back()
  proof if count >= 0 { @cycle.meets_a_mark(marks, @stride, count) }
  modulus = @cycle.orbit.modulus
  (giant_steps, baby_steps) = try marks.walk(modulus, start, @stride)
  proof modulus.goes_back(start, baby_steps, giant_steps * @stride, @cycle.order)
  (Int(giant_steps) * @stride - baby_steps).floor_mod(@cycle.order)
}
