// Lemmas for the first guess at the usual length, and for why the search from it ends.
part of cycles

proof fn rank_in_sorted(lengths: [Int], at: Int, limit: Int) {
  require lengths.is_sorted() and 0 <= at < lengths.size and lengths[at] <= limit
  claim lengths.count(length => length <= limit) > at
  claim lengths.count(length => length < lengths[at]) <= at
}

spec fn count_up_to(limit: Int, cycles: [Cycle]) -> Int {
  cycles.count(cycle => length_of(cycle) <= limit)
}

// Whether the guess that follows `guess` is above `floor`.
spec fn leads_above(floor: Int, guess: Int, cycles: [Cycle], answers: Answers) -> Bool {
  recent = latest(6, counted_by(cycles, answers, guess))
  if recent.is_empty() { floor < 28 } else { 2 * count_up_to(floor, recent) < recent.size }
}

proof fn counts_split_at(floor: Int, middle: Int, cycles: [Cycle]) {
  spec lengths = cycles.map(length_of)
  claim if middle > floor {
    count_up_to(floor, cycles) <= lengths.count(length => length < middle)
  } else {
    count_up_to(floor, cycles) + lengths.count(length => length > middle) >= cycles.size
  }
}

proof fn median_is_above(floor: Int, middle: Int, cycles: [Cycle]) {
  claim if is_median(middle, cycles.map(length_of)) {
    (middle > floor) == (2 * count_up_to(floor, cycles) < cycles.size)
  }

  counts_split_at(floor, middle, cycles)
}

proof fn latest_ends_with_newest(limit: Int, count: Size, older: [Cycle], newest: Cycle) {
  require count > 0
  claim count_up_to(limit, latest(count, older + [newest]))
    == count_up_to(limit, latest(count - 1, older)) + Int(length_of(newest) <= limit)
}

// A higher guess only lets in cycles that are longer than the lower one, and they push others out.
proof fn raising_adds_no_short_cycle(
  low: Int,
  high: Int,
  more: Size,
  fewer: Size,
  cycles: [Cycle],
  answers: Answers,
) {
  require low <= high and fewer <= more
  claim count_up_to(low, latest(fewer, counted_by(cycles, answers, high)))
    <= count_up_to(low, latest(more, counted_by(cycles, answers, low)))

  if fewer > 0 and cycles.last() is some(newest) {
    older = cycles[..cycles.size - 1]
    latest_ends_with_newest(low, more, counted_by(older, answers, low), newest)
    latest_ends_with_newest(low, fewer, counted_by(older, answers, high), newest)
    raising_adds_no_short_cycle(
      low,
      high,
      more - Int(counts_by(newest, answers, low)),
      fewer - Int(counts_by(newest, answers, high)),
      older,
      answers,
    )
  }
}

proof fn raising_counts_no_fewer(low: Int, high: Int, cycles: [Cycle], answers: Answers) {
  require low <= high
  claim counted_by(cycles, answers, low).size <= counted_by(cycles, answers, high).size
}

// Once a guess has been raised, no higher one leads back to it, or below it.
proof fn raised_guess_is_a_floor(floor: Int, guess: Int, cycles: [Cycle], answers: Answers) {
  require floor <= guess
  claim if leads_above(floor, floor, cycles, answers) { leads_above(floor, guess, cycles, answers) }

  raising_adds_no_short_cycle(floor, guess, 6, 6, cycles, answers)
  raising_counts_no_fewer(floor, guess, cycles, answers)
}
