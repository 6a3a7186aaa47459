import ./period { Order }

type Orders = List<Order> where 1 <= it.size <= 3

const orders_of_64_bits: List<Order> = [3, 5, 17, 257, 641, 65537, 6_700_417]

fn total_marks(all: [Share]) -> Int { all.sum(part => part.marks) }

fn total_lookups(all: [Share]) -> Int { all.sum(part => part.stride) }

fn is_accepted(orders: [Order], room: Int, work_limit: Int) -> Bool {
  _ = divide(orders, room, work_limit) catch _ { return false }
  true
}

test "a plan keeps to both limits, or says exactly what it needs" (
  orders: Orders,
  room: u32,
  work_limit: u32,
) {
  all = divide(orders, room, work_limit) catch shortfall {
    match shortfall {
      :marks(needed) => {
        expect needed > room and is_accepted(orders, needed, work_limit)
        expect not is_accepted(orders, needed - 1, work_limit)
      }
      :lookups(needed) => {
        expect needed > work_limit and is_accepted(orders, Int.max_value(), needed)
        expect not is_accepted(orders, Int.max_value(), needed - 1)
      }
    }

    return
  }

  expect all.sum(part => part.marks) <= room and all.sum(part => part.stride) <= work_limit
  for at, part in all { expect i128(part.marks) * part.stride >= orders[at] }
}

test "a plan is within a mark and a lookup for each factor of any other split" (
  a: u16,
  b: u16,
  marks_a: u8,
  marks_b: u8,
) {
  orders = [Int(a) + 2, Int(b) + 2]
  marks = [Int(marks_a) + 1, Int(marks_b) + 1]
  lookups = orders[0].ceil_div(marks[0]) + orders[1].ceil_div(marks[1])
  expect is_accepted([orders[0], orders[1]], marks.sum() + 2, lookups + 2)
}

test "spare room is spent on speed, until lookups are few" {
  expect total_marks(divide(orders_of_64_bits, 1000, 1_000_000)) > 990

  roomy = divide(orders_of_64_bits[..6], 1 << 40, 1_000_000)
  expect total_lookups(roomy) == few_lookups and total_marks(roomy) < 1500
}

test "a large factor keeps a stride for landmarks, unless the work limit rules them out" {
  expect divide(orders_of_64_bits, 1 << 40, 1_000_000).last()?.stride == 512

  strict = divide(orders_of_64_bits, 1 << 40, 500)
  expect total_lookups(strict) == few_lookups and total_marks(strict) < 150_000
}

// The room that a refusal names, or none if no room would do.
fn least_room(orders: [Order], work_limit: Int) -> Int? {
  _ = divide(orders, 0, work_limit) catch shortfall {
    return if shortfall is :marks(needed) { needed } else { none }
  }

  panic("tables need some room")
}

test "spare room never costs a large factor its landmarks" (
  orders: Orders,
  work_limit: u32,
  spare: u32,
) {
  least = least_room(orders, work_limit) else return
  (tight, roomy) = (divide(orders, least, work_limit), divide(orders, least + spare, work_limit))
  for at, order in orders {
    expect roomy[at].stride <= tight[at].stride
    if order >= 1 << 22 and tight[at].stride >= 512 { expect roomy[at].stride >= 512 }
  }
}

test "a tight work limit gets whole tables" {
  expect divide([3, 5, 17], 25, 3).map(part => part.marks) == [3, 5, 17]
  expect divide([3, 5, 17], 24, 3) fails :marks(25)
  expect divide([3, 5, 17], 25, 2) fails :lookups(3)
}

test "one mark for each factor is the least room" {
  expect divide([3, 5, 17], 3, 25).map(part => part.stride) == [3, 5, 17]
  expect divide([3, 5, 17], 2, Int.max_value()) fails :marks(3)
  expect divide([(1 << 61) - 1], 1, Int.max_value()) == [Share { marks: 1, stride: (1 << 61) - 1 }]
}
