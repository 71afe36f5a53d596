// The positions of the items that pass a test, in order. It's given each position and its item.
pub fn passing<T: Any>(items: [T], test: fn(Int, T) -> Bool) -> List<Int> {
  var found = List<Int>()
  for i, item in items {
    if test(i, item) { found.push(i) }
  }

  found
}

expect passing([5, 0, 7, 9], (i, item) => item > 0 and i < 3) == [0, 2]
