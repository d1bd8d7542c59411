// Moving a row in a list. The page does this too, to show a move while it's being saved.

// Puts the row that has `id` in front of the one that has `before`, or last if that's none. Returns
// none if either isn't there.
pub fn moved<T: Owned + Copy, K: Owned + Equal>(
  rows: [T],
  id: K,
  before: K?,
  id_of: fn(T) -> K,
) -> List<T>? {
  var list: List<T> = rows
  row = list.remove(try rows.find_where(it => id_of(it) == id))
  place = if before is some(next) {
    try list.find_where(it => id_of(it) == next)
  } else {
    list.size
  }

  list.insert(place, row)
  list
}

expect moved([1, 2, 3], 3, 1, n => n) == [3, 1, 2]
expect moved([1, 2, 3], 1, 3, n => n) == [2, 1, 3]
expect moved([1, 2, 3], 1, none, n => n) == [2, 3, 1]
expect moved([1, 2, 3], 1, 4, n => n) is none
