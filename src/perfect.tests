fn expect_own_slots(keys: [u32]) {
  var scratch = copy keys
  hash = PerfectHash.of(edit scratch) else panic("the keys differ")
  slots = keys.map(key => hash.slot(key))
  expect Set.of(slots).size == keys.size and slots.all(slot => slot < hash.slots)
  expect hash.bytes() == bytes_for(keys.size)
}

test "each key gets a slot of its own" (drawn: List<u32>) { expect_own_slots(Set.of(drawn).keys()) }

test "keys that are evenly spaced get slots too" {
  spacing = u32(each(1, 3, 4096, 65_537))
  expect_own_slots(List.filled_by(each(0, 1, 100, 20_000), at => u32(at) * spacing))
}

test "a round whose keys share a bucket is tried again" {
  inverse: u32 = 0x0e8b_2f51
  expect inverse *% golden_ratio == 1
  expect_own_slots(List.filled_by(100, at => u32(at) *% inverse))
}

test "keys that repeat get no hash" {
  var keys: List<u32> = [5, 9, 5]
  expect PerfectHash.of(edit keys) is none
}
