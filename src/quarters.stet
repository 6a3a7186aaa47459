// Reads a longest cycle of 36 bits or more, if 4 divides its width.
//
// The period is Q^2 - 1. The logarithm of an element's norm is its remainder by Q - 1. The rest,
// Q + 1, is a small factor times a large one:
// - A sparse exponent takes the small factor out, and a table of necklaces then gives the remainder
//   by the large one, apart from its sign.
// - Stepping that far forward, or else back, leaves a multiple of the large factor. The small
//   factor's table says which multiple, and so which way was right.

import ./basis { Pair }
import ./circle { Circle, Point, SparseExponent }
import ./classes { Classes }
import ./cost { Cost }
import ./field { Field, x }
import ./necklace { NecklaceTable }
import ./pairs { Pairs, logarithm_lookups }
import ./pattern { Width }
import ./perfect { PerfectHash }
import ./period { Order }
import ./remainders
import ./powers { Powers }

// Room for a Quarters, apart from its lists.
const record_bytes = 720

// Five logarithms of pairs, a necklace, and the small factor in both directions.
const lookups = 5 * logarithm_lookups + 1 + 2

pub type Quarters { steps: Steps, necklaces: NecklaceTable, multiples: Multiples }
  claim @steps.large_factor <= @steps.circle.size() and @multiples.limit <= @steps.circle.size()

pub spec fn Quarters.field(self) -> Field { @steps.circle.field() }

// A reading as b times a point, with b's logarithm, the point's norm, and its power's trace.
data Parts { scale: u64, point: Point, norm: Pair, power_trace: Pair }

// The circle's point for each count of steps up to half the large factor, as a product of two.
type Steps {
  circle: Circle,
  large_factor: u32 where it >= 1,
  near_bits: Int where 1 <= it <= 16,
  near: List<Point>,
  far: List<Point>,
}
  claim @near.size == 1 << @near_bits and @far.size == ((@large_factor / 2) >> @near_bits) + 1
  claim every point in @near { @circle.holds(point) }
  claim every point in @far { @circle.holds(point) }

// Each multiple of the large factor, by the key of the point one tick later. Its own key would be
// shared with its opposite.
type Multiples { hash: PerfectHash, by_slot: List<Multiple>, limit: ProofOnly<Int> }
  claim @by_slot.size == @hash.slots and every held in @by_slot { held.ticks < @limit }

data Multiple { key: u32, ticks: u32 }

// Q + 1 as two factors. The small one divides the exponent, and the large one shares nothing with
// it.
pub type Factoring {
  pub readonly width: Width,
  exponent: SparseExponent,
  small: u32 where it >= 1,
  large: u32 where it >= 1,
  classes: Classes,
}
  claim @width >= 36 and @width % 4 == 0 and @small * @large <= (1 << (@width / 2)) + 1
  claim @classes.factor() <= @large

// Chooses the factoring with the smallest tables, or returns none if this method doesn't suit.
pub fn Factoring.of(width: Width, orders: [Order]) -> Factoring? {
  if width % 4 != 0 or width < 36 { return none }

  circle_size = (1 << (width / 2)) + 1
  circle_orders = orders.filter(order => circle_size % order == 0)
  var best: Factoring? = none, least_bytes = Int.max_value()
  for second in 1..width {
    for third in second..width {
      exponent = SparseExponent { second, third: if third == second { none } else { third } }
      var small = 1
      for order in circle_orders {
        if exponent.value() % u64(order) == 0 { small *= order }
      }

      if small == 1 { continue }

      // Counting the classes exactly would take too long for each exponent.
      large = circle_size / small
      rough_bytes = 5 * large / width + 10 * small + circle.bytes_for(width, exponent)
      if rough_bytes >= least_bytes or exponent.value().gcd(u64(large)) != 1 { continue }

      classes = Classes.of(u32(large), orders, width) else continue
      best = Factoring { width, exponent, small: u32(small), large: u32(large), classes }
      least_bytes = rough_bytes
    }
  }

  best
}

pub fn Factoring.cost(self) -> Cost {
  claim result.bytes <= 1 << 39

  (near_bits, far_count) = step_counts(@large)
  cost_of(
    circle.bytes_for(@width, @exponent)
      + necklace.bytes_for(@classes)
      + 8 * ((1 << near_bits) + far_count)
      + perfect.bytes_for(@small)
      + 8 * perfect.slots_for(@small)
  )
}

pub fn Quarters.cost(self) -> Cost {
  cost_of(
    @steps.circle.bytes()
      + @necklaces.bytes()
      + 8 * (@steps.near.size + @steps.far.size)
      + @multiples.hash.bytes()
      + 8 * @multiples.by_slot.size
  )
}

fn cost_of(list_bytes: Int) -> Cost { Cost { bytes: record_bytes + list_bytes, lookups } }

// Returns none if no basis or no perfect hash is found.
pub fn Quarters.of(powers: Powers, factoring: Factoring) -> Quarters? {
  require factoring.width == powers.field.width
  claim if result is some(quarters) {
    quarters.field() == powers.field.value and quarters.cost() == factoring.cost()
  }

  field = powers.field.value
  var steps = Steps(try Circle.of(field, factoring.exponent), factoring.large)

  // At first a step is the exponent, which gives each class's key for one logarithm.
  steps.fill(field, 1, field.power(x, factoring.exponent.value()))
  necklaces = try NecklaceTable.of(factoring.classes, field.width / 2, factoring.large, class => {
    (steps.key_after(class), class)
  })

  steps.fill(field, x, x)
  multiples = try Multiples.of(steps.circle, powers, factoring)
  proof steps.circle.has_size()
  Quarters { steps, necklaces, multiples }
}

// Returns none if the reading is off the cycle.
pub simd fn Quarters.ticks(self, reading: u64, period: u64) -> u64? {
  proved require period == @field().period()
  claim @field().is_in_range(reading, result)
  claim Pairs.logarithm.calls.size <= 5 and PerfectHash.slot.calls.size <= 3
  claim never panics

  if reading > period { return none }

  (a, b) = @steps.circle.split(reading)
  if b.is_zero() {
    if a.is_zero() { return none }
    return @joined(0, @steps.circle.pairs.logarithm(a), period)
  }

  parts = Parts(@steps.circle, a, b)
  @finish(parts, @distance(parts), period)
}

// Two readings take their stages in turn, since each stage mostly waits for its own lookups.
// Returns none if either is off the cycle or has no point, which is rare.
pub simd fn Quarters.ticks_between(self, earlier: u64, later: u64, period: u64) -> u64? {
  proved require period == @field().period()
  claim if result is some(ticks) {
    ticks < period and @field().is_on_cycle(earlier) and @field().is_on_cycle(later)
  }

  claim Pairs.logarithm.calls.size <= 10 and PerfectHash.slot.calls.size <= 6
  claim never panics

  (first, second) = (@steps.circle.split(earlier), @steps.circle.split(later))
  if earlier > period or later > period or first.1.is_zero() or second.1.is_zero() { return none }

  (from, to) = (Parts(@steps.circle, first.0, first.1), Parts(@steps.circle, second.0, second.1))
  (from_distance, to_distance) = (@distance(from), @distance(to))
  from_ticks = @finish(from, from_distance, period)
  remainders.subtract(@finish(to, to_distance, period), from_ticks, period)
}

inline fn Parts.new(circle: Circle, a: Pair, b: Pair) -> Parts {
  proved require circle.pairs.holds(a) and circle.pairs.holds(b)
  claim result.fit(circle)
  claim Pairs.logarithm.calls.size <= 2
  claim never panics

  scale = circle.pairs.logarithm(b)
  ratio = circle.pairs.divide(a, b, scale)
  (norm, power_trace) = circle.norm_and_power_trace(ratio)
  Parts { scale, point: Point { ratio, key: circle.key_by_norm(norm) }, norm, power_trace }
}

spec fn Parts.fit(self, circle: Circle) -> Bool {
  @scale < circle.pairs.logarithm_limit()
    and circle.holds(@point)
    and circle.pairs.holds(@norm)
    and circle.pairs.holds(@power_trace)
}

// How far a point's ticks are from the nearest multiple of the large factor.
inline fn Quarters.distance(self, parts: Parts) -> u32 {
  proved require parts.fit(@steps.circle)
  claim result <= @steps.large_factor / 2
  claim Pairs.logarithm.calls.size <= 1 and PerfectHash.slot.calls.size <= 1
  claim never panics

  if parts.power_trace.is_zero() { return 0 }
  key = @steps.circle.power_key(parts.power_trace, parts.point.key)
  either_way = u32(@necklaces.logarithm(key) % @steps.large_factor)
  min(either_way, @steps.large_factor - either_way)
}

inline fn Quarters.finish(self, parts: Parts, distance: u32, period: u64) -> u64 {
  proved require parts.fit(@steps.circle)
    and distance <= @steps.large_factor / 2
    and period == @field().period()
  claim result < period
  claim Pairs.logarithm.calls.size <= 2 and PerfectHash.slot.calls.size <= 2
  claim never panics

  order = u64(@steps.circle.pairs.order.value)
  by_circle = @remainder(parts.point, parts.norm, distance, order + 2)

  // The Chinese remainder theorem. Q + 1 is 2 modulo Q - 1, so the difference is halved.
  difference = 3 * order - parts.point.key - by_circle
  prove (difference & 1) * order <= order
  @joined(by_circle, parts.scale + (difference + (difference & 1) * order) / 2, period)
}

inline fn Quarters.joined(self, by_circle: u64, circles: u64, period: u64) -> u64 {
  proved require by_circle < @steps.circle.size() and period == @field().period()
  proved require circles
    <= @steps.circle.pairs.logarithm_limit() + 2 * @steps.circle.pairs.order.value
  claim result < period
  claim never panics

  order = @steps.circle.pairs.order
  remainders.add(by_circle, (u64(order.value) + 2) * order.reduce(circles), period)
}

// A point's remainder by Q + 1.
inline fn Quarters.remainder(
  self,
  point: Point,
  norm: Pair,
  distance: u32,
  circle_size: u64,
) -> u64 {
  proved require @steps.circle.holds(point) and @steps.circle.pairs.holds(norm)
  proved require distance <= @steps.large_factor / 2 and circle_size == @steps.circle.size()
  claim result < circle_size
  claim Pairs.logarithm.calls.size <= 2 and PerfectHash.slot.calls.size <= 2
  claim never panics

  // These are the traces after distance + 1 more ticks, of the point's opposite and of the point.
  circle = @steps.circle
  (near, far) = @steps.points(distance)
  (to_near, to_far) =
    (circle.pairs.add(point.ratio, near.ratio), circle.pairs.add(point.ratio, far.ratio))
  of_opposite = circle.pairs.add(norm, circle.pairs.multiply(to_near, to_far))
  of_point = circle.pairs.add(of_opposite, circle.product_trace(near, far))

  keys = u64(point.key) + near.key + far.key
  key = circle.product_key(of_point, keys)
  ahead = @multiples.get(key)
  behind = @multiples.get(circle.product_key(of_opposite, keys))

  if_ahead = remainders.subtract(ahead.ticks, distance, circle_size)
  if_behind = remainders.subtract(distance, behind.ticks, circle_size)
  either((ahead.key == key) & (not of_point.is_zero()), if_ahead, if_behind)
}

// A branch here would go each way half of the time.
inline fn either(is_first: Bool, first: u64, second: u64) -> u64 {
  claim result == if is_first { first } else { second }
  claim never panics

  mask = 0 -% u64(Int(is_first))
  (first & mask) | (second & ~mask)
}

// Returns the bits of a count that choose its near point, and the number of far points.
fn step_counts(large_factor: u32) -> (Int, Size) {
  near_bits = max(1, large_factor.bit_width() / 2)
  (near_bits, Int((large_factor / 2) >> near_bits) + 1)
}

fn Steps.new(take circle: Circle, large_factor: u32) -> Steps {
  (near_bits, far_count) = step_counts(large_factor)
  blank = Point { ratio: Pair.of_bits(0), key: 0 }
  Steps {
    circle,
    large_factor,
    near_bits,
    near: List.filled(1 << near_bits, blank),
    far: List.filled(far_count, blank),
  }
}

// Makes the product for a count k be first * step^k. The near points are a step ahead and the far
// ones a step behind, since a remainder of 0 has no point.
simd fn Steps.fill(edit self, field: Field, first: u64, step: u64) {
  claim @circle == old @circle
    and @large_factor == old @large_factor
    and @near_bits == old @near_bits

  var element = first
  for at in 0..@near.size {
    element = field.multiply(element, step)
    @near[at] = @circle.point(field.state(element))
  }

  far_step = field.power(step, u64(@near.size))
  element = field.power(step, field.period() - 1)
  for at in 0..@far.size {
    @far[at] = @circle.point(field.state(element))
    element = field.multiply(element, far_step)
  }
}

inline fn Steps.points(self, count: u32) -> (Point, Point) {
  proved require count <= @large_factor / 2
  claim @circle.holds(result.0) and @circle.holds(result.1)
  claim never panics

  (@near[count & (@near.size - 1)], @far[count >> @near_bits])
}

// Opposite counts share a key.
fn Steps.key_after(self, count: u32) -> u32 {
  require count <= @large_factor

  (near, far) = @points(min(count, @large_factor - count))
  @circle.product_key(@circle.product_trace(near, far), u64(near.key) + far.key)
}

fn Multiples.of(circle: Circle, powers: Powers, factoring: Factoring) -> Multiples? {
  claim if result is some(multiples) {
    multiples.limit == factoring.small * factoring.large
      and multiples.hash.bytes() == perfect.bytes_for(factoring.small)
      and multiples.by_slot.size == perfect.slots_for(factoring.small)
  }

  var keys =
    List.filled_by(factoring.small, at => multiple(circle, powers, factoring.large * u32(at)).key)
  hash = try PerfectHash.of(edit keys)

  // No key is all ones, so an unused slot matches none.
  var by_slot = List.filled(hash.slots, Multiple { key: 0xffff_ffff, ticks: 0 })
  for at in 0..Int(factoring.small) {
    entry = multiple(circle, powers, factoring.large * u32(at))
    by_slot[hash.slot(entry.key)] = entry
  }

  Multiples { hash, by_slot, limit: proof_only(Int(0) + factoring.small * factoring.large) }
}

fn multiple(circle: Circle, powers: Powers, ticks: u32) -> Multiple {
  point = circle.point(powers.state_after(u64(ticks) + 1))
  Multiple { key: point.key % circle.pairs.order.value, ticks }
}

inline fn Multiples.get(self, key: u32) -> Multiple { @by_slot[@hash.slot(key)] }
