// Takes discrete logarithms in one of a period's short cycles, by baby steps and giant steps.
//
// The multiples of a position are themselves the states of an affine machine, so they have an
// orbit. In that orbit's terms, adding the position is a single tick. So the table holds the giant
// steps, and a search takes the baby steps, each of which is a shift and two XORs.

import cost
import ./affine { Affine }
import ./landmarks { Landmarks, Slots, Sought, most_probes }
import ./marks { Marks, bytes_per_mark }
import ./matrix { Matrix }
import ./orbit { Orbit }
import ./period { Order }
import ./plan { Share, Stride }
import ./ring { Position, Ring, multiplying_steps }

// Room for a Factor's own fields, apart from what its lists hold.
const record_bytes = 160

const max_cached_marks = 1 << 19
const scout_lead = 32

// The multiples of `generator`, which come back to 0 after `order` of them.
pub type Cycle { pub readonly order: Order, generator: Position, orbit: Orbit }

pub fn Cycle.new(ring: Ring, generator: Position, order: Order) -> Cycle {
  claim result.order == order

  linear = Matrix(ring.modulus.degree, at => ring.add(u64(1) << at, generator) ^ generator)
  orbit = Orbit.follow(Affine { linear, offset: generator }, 0) else panic("a generator isn't 0")

  Cycle { order, generator, orbit }
}

// What its Factor will take, apart from the marks.
pub fn Cycle.bytes(self) -> Int { record_bytes + @orbit.bytes() }

pub type Factor { pub readonly cycle: Cycle, pub readonly stride: Stride, giant_steps: GiantSteps }
  claim if @giant_steps is :landmarks(landmarks) { landmarks.serves(@cycle.order, @stride) }

type GiantSteps = marks(Marks) | landmarks(Box<Landmarks>)

pub fn Factor.new(ring: Ring, take cycle: Cycle, share: Share) -> Factor {
  proved require share.marks * share.stride >= cycle.order
  claim result.stride == share.stride
  claim result.bytes() <= (old cycle).bytes() + share.marks * bytes_per_mark

  if Landmarks.of(cycle.orbit.modulus, cycle.order, share) is some(landmarks) {
    return Factor { cycle, stride: share.stride, giant_steps: :landmarks(Box.of(landmarks)) }
  }

  giant_step = ring.times(cycle.generator, u64(share.stride))
  var next: Position = 0
  marks = Marks(share.marks, () => {
    position = replace(edit next, ring.add(next, giant_step))
    cycle.orbit.position(position) else panic("a generator's multiples are in its orbit")
  })

  Factor { cycle, stride: share.stride, giant_steps: :marks(marks) }
}

pub fn Factor.bytes(self) -> Int {
  match @giant_steps {
    :marks(marks) => @cycle.bytes() + marks.size() * bytes_per_mark
    :landmarks(landmarks) => @cycle.bytes() + landmarks.bytes()
  }
}

// Returns which multiple of the generator `position` is, or none if it isn't one.
pub fn Factor.logarithm(self, ring: Ring, position: Position) -> Int? {
  claim if result is some(multiple) { 0 <= multiple < @cycle.order }
  claim Marks.find.calls.size + Slots.first_slot.calls.size <= @stride
  claim Sought.confirms.calls.size <= most_probes * @stride
  claim if succeeds {
    cost.steps() <= 200 * @stride + 1900 + multiplying_steps * Sought.confirms.calls.size
  }

  start = try @cycle.orbit.position(position)
  match @giant_steps {
    :marks(marks) => @walk_to_mark(marks, start)
    :landmarks(landmarks) => {
      sought = Sought { ring, generator: @cycle.generator, position }
      landmarks.logarithm(start, @cycle.order, @stride, sought)
    }
  }
}

fn Factor.walk_to_mark(self, marks: Marks, start: Position) -> Int? {
  claim Marks.find.calls.size <= @stride
  claim cost.steps() <= 71 * @stride + scout_lead

  modulus = @cycle.orbit.modulus
  var walker = start

  // A scout runs ahead and prefetches. That only pays if the filter is too large for the cache.
  has_scout = marks.size() > max_cached_marks
  var scout = walker
  if has_scout {
    for _ in 0..scout_lead { scout = modulus.tick(scout) }
  }

  for baby_steps in 0..@stride {
    if has_scout {
      marks.prefetch(scout)
      scout = modulus.tick(scout)
    }

    if marks.find(walker) is some(giant_steps) {
      return (Int(giant_steps) * @stride - baby_steps).floor_mod(@cycle.order)
    }

    walker = modulus.tick(walker)
  }

  none
}
