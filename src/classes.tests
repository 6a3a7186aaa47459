data Case { factor: u32, orders: List<Order>, width: Width }

const samples: List<Case> = [
  Case { factor: 7, orders: [7], width: 3 },
  Case { factor: 1025, orders: [3, 11, 25, 31, 41], width: 20 },
  Case { factor: 178_481, orders: [47, 178_481], width: 23 },
  Case { factor: 65_281, orders: [5, 7, 9, 13, 17, 97, 241, 257, 673], width: 48 },
]

test "each remainder but 0 is a doubling of just one that's visited" {
  tried = each(samples)
  classes = Classes.of(tried.factor, tried.orders, tried.width) else panic("it has a prime")
  var seen = List.filled(tried.factor, false), visited = 0
  classes.each(remainder => {
    expect not seen[remainder]
    var doubled = remainder
    for _ in 0..tried.width {
      seen[doubled] = true
      doubled = 2 * doubled % tried.factor
    }

    visited += 1
  })

  expect visited == classes.count() and not seen[0] and not seen[1..].has(false)
}

test "a factor whose primes all come round early has no classes" {
  expect Classes.of(3 * 25 * 31, [3, 11, 25, 31, 41], 20) is none
}
