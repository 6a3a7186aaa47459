// Reads a longest cycle of 36 bits or more, if 4 divides its width.
//
// The period is Q^2 - 1. The logarithm of an element's norm is its remainder by Q - 1. The rest,
// Q + 1, is a small factor times a large one:
// - A sparse exponent takes the small factor out, and a table of necklaces then gives the remainder
//   by the large one, apart from its sign.
// - Stepping that far forward, or else back, leaves a multiple of the large factor. The small
//   factor's table says which multiple, and so which way was right.

import ./basis { Pair }
import ./circle { Circle, Point, SparseExponent }
import ./classes { Classes }
import ./cost { Cost }
import ./field { Field, x }
import ./necklace { NecklaceTable }
import ./pairs { logarithm_lookups }
import ./pattern { Width }
import ./perfect { PerfectHash }
import ./period { Order }
import ./remainders
import ./powers { Powers }

// Room for a Quarters, apart from its lists.
const record_bytes = 720

// Five logarithms of pairs, a necklace, and the small factor in both directions.
const lookups = 5 * logarithm_lookups + 1 + 2

pub type Quarters {
  circle: Circle,
  large_factor: u32,
  necklaces: NecklaceTable,
  steps: Steps,
  multiples: Multiples,
}

// A reading as b times a point, with b's logarithm, the point's norm, and its power's trace.
data Parts { scale: u64, point: Point, norm: Pair, power_trace: Pair }

// The point for each count of steps up to half the large factor, as a product of two.
type Steps { near_bits: Int where 1 <= it <= 16, near: List<Point>, far: List<Point> }

// Each multiple of the large factor, by the key of the point one tick later. Its own key would be
// shared with its opposite.
type Multiples { hash: PerfectHash, by_slot: List<Multiple> }

data Multiple { key: u32, ticks: u32 }

// Q + 1 as two factors. The small one divides the exponent, and the large one shares nothing with
// it.
pub type Factoring {
  pub readonly width: Width,
  exponent: SparseExponent,
  small: u32,
  large: u32,
  classes: Classes,
}

// Chooses the factoring with the smallest tables, or returns none if this method doesn't suit.
pub fn Factoring.of(width: Width, orders: [Order]) -> Factoring? {
  if width % 4 != 0 or width < 36 { return none }

  circle_size = (1 << (width / 2)) + 1
  circle_orders = orders.filter(order => circle_size % order == 0)
  var best: Factoring? = none, least_bytes = Int.max_value()
  for second in 1..width {
    for third in second..width {
      exponent = SparseExponent { second, third: if third == second { none } else { third } }
      var small = 1
      for order in circle_orders {
        if exponent.value() % u64(order) == 0 { small *= order }
      }

      if small == 1 { continue }

      // Counting the classes exactly would take too long for each exponent.
      large = circle_size / small
      rough_bytes = 5 * large / width + 10 * small + circle.bytes_for(width, exponent)
      if rough_bytes >= least_bytes or exponent.value().gcd(u64(large)) != 1 { continue }

      classes = Classes.of(u32(large), orders, width) else continue
      best = Factoring { width, exponent, small: u32(small), large: u32(large), classes }
      least_bytes = rough_bytes
    }
  }

  best
}

pub fn Factoring.cost(self) -> Cost {
  (near_bits, far_count) = step_counts(@large)
  cost_of(
    circle.bytes_for(@width, @exponent)
      + necklace.bytes_for(@classes)
      + 8 * ((1 << near_bits) + far_count)
      + perfect.bytes_for(@small)
      + 8 * perfect.slots_for(@small)
  )
}

pub fn Quarters.cost(self) -> Cost {
  cost_of(
    @circle.bytes()
      + @necklaces.bytes()
      + 8 * (@steps.near.size + @steps.far.size)
      + @multiples.hash.bytes()
      + 8 * @multiples.by_slot.size
  )
}

fn cost_of(list_bytes: Int) -> Cost { Cost { bytes: record_bytes + list_bytes, lookups } }

// Returns none if no basis or no perfect hash is found.
pub fn Quarters.of(powers: Powers, factoring: Factoring) -> Quarters? {
  require factoring.width == powers.field.width
  claim if result is some(quarters) { quarters.cost() == factoring.cost() }

  field = powers.field.value
  circle = try Circle.of(field, factoring.exponent)
  large_factor = factoring.large

  // At first a step is the exponent, which gives each class's key for one logarithm.
  var steps = Steps(large_factor)
  steps.fill(circle, field, 1, field.power(x, factoring.exponent.value()))
  necklaces = try NecklaceTable.of(factoring.classes, field.width / 2, large_factor, class => {
    (near, far) = steps.points(min(class, large_factor - class))
    (circle.product_key(near.trace_with(far), u64(near.key) + far.key), class)
  })

  steps.fill(circle, field, x, x)
  Quarters {
    large_factor,
    necklaces,
    steps,
    multiples: try Multiples.of(circle, powers, factoring),
    circle,
  }
}

// Returns none if the reading is off the cycle.
pub simd fn Quarters.ticks(self, reading: u64, period: u64) -> u64? {
  if reading > period { return none }

  (a, b) = @circle.split(reading)
  if b.is_zero() {
    if a.is_zero() { return none }
    return @joined(0, @circle.pairs.logarithm(a), period)
  }

  parts = @parts(a, b)
  @finish(parts, @distance(parts), period)
}

// Two readings take their stages in turn, since each stage mostly waits for its own lookups.
// Returns none if either is off the cycle or has no point, which is rare.
pub simd fn Quarters.ticks_between(self, earlier: u64, later: u64, period: u64) -> u64? {
  (first, second) = (@circle.split(earlier), @circle.split(later))
  if earlier > period or later > period or first.1.is_zero() or second.1.is_zero() { return none }

  (from, to) = (@parts(first.0, first.1), @parts(second.0, second.1))
  (from_distance, to_distance) = (@distance(from), @distance(to))
  from_ticks = @finish(from, from_distance, period)
  remainders.subtract(@finish(to, to_distance, period), from_ticks, period)
}

inline fn Quarters.parts(self, a: Pair, b: Pair) -> Parts {
  scale = @circle.pairs.logarithm(b)
  ratio = @circle.pairs.divide(a, b, scale)
  (norm, power_trace) = @circle.norm_and_power_trace(ratio)
  Parts { scale, point: Point { ratio, key: @circle.key_by_norm(norm) }, norm, power_trace }
}

// How far a point's ticks are from the nearest multiple of the large factor.
inline fn Quarters.distance(self, parts: Parts) -> u32 {
  if parts.power_trace.is_zero() { return 0 }
  key = @circle.power_key(parts.power_trace, parts.point.key)
  either_way = u32(@necklaces.logarithm(key) % @large_factor)
  min(either_way, @large_factor - either_way)
}

inline fn Quarters.finish(self, parts: Parts, distance: u32, period: u64) -> u64 {
  order = u64(@circle.pairs.order.value)
  by_circle = @remainder(parts.point, parts.norm, distance, order + 2)

  // The Chinese remainder theorem. Q + 1 is 2 modulo Q - 1, so the difference is halved.
  difference = 3 * order - parts.point.key - by_circle
  @joined(by_circle, parts.scale + (difference + (difference & 1) * order) / 2, period)
}

inline fn Quarters.joined(self, by_circle: u64, circles: u64, period: u64) -> u64 {
  order = @circle.pairs.order
  remainders.add(by_circle, (u64(order.value) + 2) * order.reduce(circles), period)
}

// A point's remainder by Q + 1.
inline fn Quarters.remainder(
  self,
  point: Point,
  norm: Pair,
  distance: u32,
  circle_size: u64,
) -> u64 {
  // These are the traces after distance + 1 more ticks, of the point's opposite and of the point.
  (near, far) = @steps.points(distance)
  of_opposite =
    norm.plus(@circle.pairs.multiply(point.ratio.plus(near.ratio), point.ratio.plus(far.ratio)))
  of_point = of_opposite.plus(near.trace_with(far))

  keys = u64(point.key) + near.key + far.key
  key = @circle.product_key(of_point, keys)
  ahead = @multiples.get(key)
  behind = @multiples.get(@circle.product_key(of_opposite, keys))

  // A branch here would go each way half of the time.
  ahead_mask = 0 -% u64(Int((ahead.key == key) & (not of_point.is_zero())))
  if_ahead = remainders.subtract(ahead.ticks, distance, circle_size)
  if_behind = remainders.subtract(distance, behind.ticks, circle_size)
  (if_ahead & ahead_mask) | (if_behind & ~ahead_mask)
}

// Returns the bits of a count that choose its near point, and the number of far points.
fn step_counts(large_factor: u32) -> (Int, Size) {
  near_bits = max(1, large_factor.bit_width() / 2)
  (near_bits, Int((large_factor / 2) >> near_bits) + 1)
}

fn Steps.new(large_factor: u32) -> Steps {
  (near_bits, far_count) = step_counts(large_factor)
  blank = Point { ratio: Pair.of_bits(0), key: 0 }
  Steps { near_bits, near: List.filled(1 << near_bits, blank), far: List.filled(far_count, blank) }
}

// Makes the product for a count k be first * step^k. The near points are a step ahead and the far
// ones a step behind, since a remainder of 0 has no point.
simd fn Steps.fill(edit self, circle: Circle, field: Field, first: u64, step: u64) {
  var element = first
  for edit point in @near {
    element = field.multiply(element, step)
    point = circle.point(field.state(element))
  }

  far_step = field.power(step, u64(@near.size))
  element = field.power(step, field.period() - 1)
  for edit point in @far {
    point = circle.point(field.state(element))
    element = field.multiply(element, far_step)
  }
}

inline fn Steps.points(self, count: u32) -> (Point, Point) {
  (@near[count & (@near.size - 1)], @far[count >> @near_bits])
}

fn Multiples.of(circle: Circle, powers: Powers, factoring: Factoring) -> Multiples? {
  var keys =
    List.filled_by(factoring.small, at => multiple(circle, powers, factoring.large * u32(at)).key)
  hash = try PerfectHash.of(edit keys)

  // No key is all ones, so an unused slot matches none.
  var by_slot = List.filled(hash.slots, Multiple { key: 0xffff_ffff, ticks: 0 })
  for at in 0..Int(factoring.small) {
    entry = multiple(circle, powers, factoring.large * u32(at))
    by_slot[hash.slot(entry.key)] = entry
  }

  Multiples { hash, by_slot }
}

fn multiple(circle: Circle, powers: Powers, ticks: u32) -> Multiple {
  point = circle.point(powers.state_after(u64(ticks) + 1))
  Multiple { key: circle.pairs.order.reduce(point.key), ticks }
}

inline fn Multiples.get(self, key: u32) -> Multiple { @by_slot[@hash.slot(key)] }
