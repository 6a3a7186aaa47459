// Makes an array from a function of each index.
pub fn filled_by<T: Plain + Copy, n>(item: fn(Int) -> T) -> [T; n] {
  require n > 0

  var items = [item(0); n]
  for at in 1..n { items[at] = item(at) }
  items
}
