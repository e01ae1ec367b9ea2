// Returns the middle value. Of two in the middle it takes the lower, so that one ordinary cycle and
// one doubled cycle don't average out to something that hides the doubling.
pub fn median(values: [Int]) -> Int? {
  claim (result is none) == values.is_empty()
  claim if result is some(middle) { values.has(middle) }

  if values.is_empty() { return none }
  values.sorted()[(values.size - 1) / 2]
}

expect median([31, 26, 28]) == 28
expect median([56, 28]) == 28
