// Shares out the room for tables among the factors of a period.

import ./landmarks
import ./period { Order }

// A factor's table marks every `stride`th position of its cycle, so a search meets a mark within
// `stride` lookups.
pub data Share { marks: MarkCount, stride: Stride }

// Whether the marks go all the way round a cycle, and not much further.
pub spec fn Share.covers(self, order: Int) -> Bool {
  @marks * @stride >= order and @stride <= order and @marks * @stride < 2 * order
}

pub type Stride = Int where it >= 1

// A table numbers its marks with 32 bits.
pub type MarkCount = Int where 1 <= it <= max_marks

pub const max_marks = 1 << 32

pub type Shortfall =
  | marks(Int)    // It takes this many marks to meet the work limit.
  | lookups(Int)  // It takes this many lookups even with unlimited room.

// A reading does other work that takes longer than this many lookups, so room isn't spent on going
// lower unless the work limit asks for that.
pub const few_lookups = 64

// For a given number of marks, lookups are fewest if each stride is in proportion to the square
// root of its order. A Scale is that proportion, in units of 2^-32. The largest gives each factor
// one mark.
type Scale = Int where 0 <= it

pub spec fn most_marks(orders: [Int]) -> Int { orders.sum(order => min(order, max_marks)) }

// Returns a share for each order.
pub fn divide(orders: [Order], room: Int, work_limit: Int) -> List<Share> fails Shortfall {
  claim if succeeds { result.size == orders.size }
  claim if succeeds { result.sum(part => part.marks) <= room }
  claim if succeeds { result.sum(part => part.marks) <= most_marks(orders) }

  claim if succeeds { result.sum(part => part.stride) <= work_limit }
  claim if succeeds {
    every at in 0..orders.size { result[at].covers(orders[at]) }
  }

  claim if fails :marks(marks) {
    room < marks <= orders.sum(order => order) and work_limit >= orders.size
  }

  claim if fails :lookups(lookups) {
    work_limit < lookups and (lookups - orders.size) * max_marks <= orders.sum(order => order)
  }

  fewest = lookups_at(orders, 0)
  if fewest > work_limit { fail :lookups(Int(fewest)) }

  smallest = furthest(0, Int.max_value(), scale => lookups_at(orders, scale) <= work_limit)
  needed = marks_at(orders, smallest)
  if needed > room { fail :marks(Int(needed)) }

  // Spare room shortens the strides, but not so far that a factor loses its landmarks.
  fastest = furthest(smallest, 0, scale => {
    marks_at(orders, scale) <= room
      and few_lookups <= lookups_at(orders, scale) <= work_limit
      and not orders.any(
        order => has_landmarks(order, smallest) and not has_landmarks(order, scale)
      )
  })

  shares(orders, fastest)
}

fn marks_at(orders: [Order], scale: Scale) -> i128 {
  orders.sum(order => i128(share(order, scale).marks))
}

fn lookups_at(orders: [Order], scale: Scale) -> i128 {
  orders.sum(order => i128(share(order, scale).stride))
}

fn has_landmarks(order: Order, scale: Scale) -> Bool {
  landmarks.are_best_for(order, share(order, scale))
}

fn shares(orders: [Order], scale: Scale) -> List<Share> { orders.map(order => share(order, scale)) }

fn share(order: Order, scale: Scale) -> Share {
  claim result.covers(order) and result.marks <= order
  claim scale > 0 or (result.stride - 1) * max_marks <= order

  wanted_stride = Int((i128(order.isqrt()) * scale) >> 32) + 1
  marks = min(order.ceil_div(wanted_stride), max_marks)
  Share { marks, stride: order.ceil_div(marks) }
}

// Bisects for the scale that's furthest from `from`, toward `to`, and passes the test.
fn furthest(from: Scale, to: Scale, passes: pure fn(Scale) -> Bool) -> Scale {
  if passes(to) { return to }

  var good = from, bad = to
  while (bad - good).abs() > 1 {
    invariant good == from or passes(good)
    decreases (bad - good).abs()

    middle = good + (bad - good) / 2
    if passes(middle) { good = middle } else { bad = middle }
  }

  good
}
