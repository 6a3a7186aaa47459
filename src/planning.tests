// Faster tables that fit the limits are only passed over if a check fails as they're built. If the
// search is then refused, naming their size would have the caller ask again for what just failed.
test "a refusal never names an allowance that the caller already gave" {
  limits = Cost { bytes: 4096, lookups: 4 }
  search_refusal: Refusal = :allowance_too_small(6912)
  faster_cost = Cost { bytes: each(4000, 4096), lookups: 4 }
  expect lowered(search_refusal, faster_cost, limits) == search_refusal
}
