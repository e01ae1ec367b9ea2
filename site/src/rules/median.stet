// Fewer than half of the values are below it, and at most half are above it.
pub spec fn is_median(middle: Int, values: [Int]) -> Bool {
  2 * values.count(value => value < middle) < values.size
    and 2 * values.count(value => value > middle) <= values.size
}

// Returns the middle value. Of two in the middle it takes the lower, so that one ordinary cycle and
// one doubled cycle don't average out to something that hides the doubling.
pub fn median(values: [Int]) -> Int? {
  claim (result is none) == values.is_empty()
  claim if result is some(middle) { values.has(middle) }
  claim if result is some(middle) { is_median(middle, values) }

  if values.is_empty() { return none }
  values.sorted()[(values.size - 1) / 2]
}

expect median([31, 26, 28]) == 28
expect median([56, 28]) == 28
