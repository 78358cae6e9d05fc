// What claims say about a list of indexes.

// Whether each is an index of a list that has `limit` items.
pub spec fn are_below(numbers: [Int], limit: Int) -> Bool {
  every n in numbers { 0 <= n < limit }
}
