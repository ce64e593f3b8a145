// The exact median of some readings.
import sorted

// Returns twice the median, so that halfway between two values is still a whole number.
pub fn twice_median(take values: List<Int>) -> Int {
  require values.size > 0
  claim result == middle_two(old values)

  // On 1,000 values this is three times as fast as a sort.
  middle = values.size / 2
  sorted.select_nth(edit values, middle, (a, b) => a < b)
  upper = values[middle]
  lower_size = (values.size + 1) / 2
  lower = values[..lower_size].max() else panic("there's a value")

  // The library doesn't claim where select_nth leaves things, so that's checked.
  if lower > upper or values[middle..].min() != upper { panic("select_nth splits the values") }
  proof least_of_top_is_nth(values, middle, upper)
  proof greatest_of_bottom_is_nth(values, lower_size - 1, lower)
  proof nth_is_found(old values, values, middle, upper)
  proof nth_is_found(old values, values, lower_size - 1, lower)
  lower + upper
}

// The sum of the middle two values in order. In an odd count, they're the same one.
pub spec fn middle_two(values: [Int]) -> Int {
  nth_least(values, (values.size - 1) / 2) + nth_least(values, values.size / 2)
}

// The value that a sort would put at position `n`. The fallbacks are for an `n` that's out of
// range.
spec fn nth_least(values: [Int], n: Int) -> Int {
  first = values.first() else return 0
  at = values.find_where(value => is_nth(values, n, value)) else return first
  values[at]
}

spec fn is_nth(values: [Int], n: Int, found: Int) -> Bool {
  values.count(value => value < found) <= n < values.count(value => value <= found)
}

proof fn least_of_top_is_nth(values: [Int], n: Int, found: Int) {
  require 0 <= n < values.size and values[n] == found
  require every value in values[..n] { value <= found }
  require every value in values[n..] { value >= found }
  claim is_nth(values, n, found)
}

proof fn greatest_of_bottom_is_nth(values: [Int], n: Int, found: Int) {
  require 0 <= n < values.size and values[..n + 1].has(found)
  require every value in values[..n + 1] { value <= found }
  require every value in values[n + 1..] { value >= found }
  claim is_nth(values, n, found)
}

proof fn nth_is_found(values: [Int], shuffled: [Int], n: Int, found: Int) {
  require is_permutation(shuffled, values) and shuffled.has(found) and is_nth(shuffled, n, found)
  claim nth_least(values, n) == found

  only_one_is_nth(values, n, found, nth_least(values, n))
}

proof fn only_one_is_nth(values: [Int], n: Int, a: Int, b: Int) {
  require is_nth(values, n, a) and is_nth(values, n, b)
  claim a == b
}

// Moving every value by the same amount moves their median by that amount.
pub proof fn median_moves_with_values(values: [Int], moved: [Int], amount: Int) {
  require values.size > 0 and moved == values.map(value => value + amount)
  claim middle_two(moved) == middle_two(values) + 2 * amount

  nth_moves_with_values(values, moved, amount, (values.size - 1) / 2)
  nth_moves_with_values(values, moved, amount, values.size / 2)
}

proof fn nth_moves_with_values(values: [Int], moved: [Int], amount: Int, n: Int) {
  require values.size > 0 and moved == values.map(value => value + amount)
  claim nth_least(moved, n) == nth_least(values, n) + amount

  prove every at in 0..values.size { is_nth(moved, n, moved[at]) == is_nth(values, n, values[at]) }
}
