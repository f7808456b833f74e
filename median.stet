// Finds the median of a few measures of lag, without allocating.

import sorted

const most_items = 64

// `measure` is given each item and its index, and returns none to leave the item out.
pub fn median<T: Copy>(items: [T], measure: fn(Int, T) -> F64?) -> F64? {
  require items.size <= most_items

  var values = [0.0; most_items], count = 0
  for i, item in items {
    values[count] = measure(i, item) else continue
    count += 1
  }

  if count == 0 { return none }

  // Pauses only add lag, so the lower of two middle values is the safer one.
  middle = (count - 1) / 2
  sorted.select_nth(edit values[..count], middle, (a, b) => a < b)
  values[middle]
}
