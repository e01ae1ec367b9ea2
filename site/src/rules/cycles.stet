// Measures the cycles, and decides which of them a prediction may learn from.
import ./days { Span }
import ./median { is_median, median }
import ./pauses {
  Pauses, are_in_one_stretch, starts_afresh_between, has_paused_day, is_before_fresh_start,
  is_paused_on, starts_afresh_after,
}

part proofs/cycles

// Most adults' cycles are about this long. These stand in until the diary has cycles of its own.
pub const typical_shortest = 21
pub const typical_length = 28
pub const typical_longest = 35

// A cycle that's shorter than this is more likely to be bleeding between periods.
pub const shortest_plausible = 15

// How many of the latest cycles the usual length and the predictions go by.
pub const recent_count = 6

// In about a year of cycles, this many short ones are odd months, and any more are a pattern.
const year_count = 12
const odd_count = 2

// The time from the first day of one period up to the first day of the next.
pub data Cycle { start: Int, next_start: Int }

pub fn Cycle.length(self) -> Int { @next_start - @start }

pub fn Cycle.is_paused(self, pauses: Pauses) -> Bool {
  claim result == was_paused(self, pauses)

  has_paused_day(Span { first: @start, last: @next_start - 1 }, pauses)
}

// What the diary's owner has said about a cycle.
pub type Answer = missed_entry | one_off | real

// An answer belongs to both of a cycle's dates, so it can't carry over to one that she hasn't seen.
pub type Answers = Map<Cycle, Answer>

// Only a cycle that's `counted` goes into a prediction.
pub type Standing =
  | counted
  | queried
  | too_short
  | missed_entry
  | one_off
  | paused
  | before_fresh_start

pub fn cycles_between(periods: [Span]) -> List<Cycle> {
  claim result.size == max(periods.size - 1, 0)
  claim every i, cycle in result {
    cycle.start == periods[i].first and cycle.next_start == periods[i + 1].first
  }

  List.filled_by(max(periods.size - 1, 0), i => Cycle {
    start: periods[i].first,
    next_start: periods[i + 1].first,
  })
}

// Returns the cycles of the latest stretch that have no paused day. Only these may go into the
// usual length and the next window.
pub fn current_cycles(cycles: [Cycle], pauses: Pauses) -> List<Cycle> {
  claim result == still_current(cycles, pauses)

  cycles.filter(
    cycle => not cycle.is_paused(pauses) and not is_before_fresh_start(cycle.start, pauses)
  )
}

// Returns the cycles that have no paused day, from the stretch that `day` is in.
pub fn cycles_around(day: Int, cycles: [Cycle], pauses: Pauses) -> List<Cycle> {
  claim result == cycles.filter(
    cycle => not was_paused(cycle, pauses) and not starts_afresh_between(day, cycle.start, pauses)
  )

  cycles.filter(
    cycle => not cycle.is_paused(pauses) and are_in_one_stretch(day, cycle.start, pauses)
  )
}

// "About twice" begins at 1.7 times, which is what two rather short cycles add up to. It has no
// upper end, since several periods in a row may have gone unlogged.
fn looks_doubled(length: Int, usual: Int) -> Bool { 10 * length >= 17 * usual }

pub fn standing_of(cycle: Cycle, answers: Answers, usual: Int) -> Standing {
  spec is_unanswered = not answers.has(cycle)
  spec is_long = 100 * cycle.length() >= 170 * usual
  claim (result == :queried) == (is_unanswered and is_long)
  claim (result == :counted)
    == (answers.get(cycle) == :real or (is_unanswered and not is_long and cycle.length() >= 15))

  claim (result == :missed_entry) == (answers.get(cycle) == :missed_entry)
  claim (result == :one_off) == (answers.get(cycle) == :one_off)

  match answers.get(cycle) {
    some(:missed_entry) => :missed_entry
    some(:one_off) => :one_off
    some(:real) => :counted
    none if looks_doubled(cycle.length(), usual) => :queried
    none if cycle.length() < shortest_plausible => :too_short
    none => :counted
  }
}

// How a cycle stands on Calendar and in Cycles, where `usual` is that of the latest stretch.
pub fn current_standing(cycle: Cycle, answers: Answers, pauses: Pauses, usual: Int) -> Standing {
  claim (result == :paused) == was_paused(cycle, pauses)
  claim (result == :before_fresh_start)
    == (not was_paused(cycle, pauses) and starts_afresh_after(cycle.start, pauses))

  claim result is :paused | :before_fresh_start or result == standing_of(cycle, answers, usual)

  if cycle.is_paused(pauses) { return :paused }
  if is_before_fresh_start(cycle.start, pauses) { return :before_fresh_start }
  standing_of(cycle, answers, usual)
}

// These are the README's words, for claims to use. They have their own numbers and call none of the
// code, so that one slip can't change both.
pub spec fn length_of(cycle: Cycle) -> Int { cycle.next_start - cycle.start }

pub spec fn was_paused(cycle: Cycle, pauses: Pauses) -> Bool {
  any day in cycle.start..cycle.next_start { is_paused_on(day, pauses) }
}

pub spec fn still_current(cycles: [Cycle], pauses: Pauses) -> [Cycle] {
  cycles.filter(
    cycle => not was_paused(cycle, pauses) and not starts_afresh_after(cycle.start, pauses)
  )
}

spec fn is_left_in(cycle: Cycle, answers: Answers) -> Bool {
  if answers.has(cycle) { answers[cycle] == :real } else { length_of(cycle) >= 15 }
}

spec fn counts_by(cycle: Cycle, answers: Answers, usual: Int) -> Bool {
  if answers.has(cycle) { return answers[cycle] == :real }
  length_of(cycle) >= 15 and 100 * length_of(cycle) < 170 * usual
}

pub spec fn counted_by(cycles: [Cycle], answers: Answers, usual: Int) -> [Cycle] {
  cycles.filter(cycle => counts_by(cycle, answers, usual))
}

pub spec fn latest(count: Size, cycles: [Cycle]) -> [Cycle] {
  cycles[max(cycles.size - count, 0)..]
}

// Returns the latest of the cycles that count, oldest first.
pub fn recent_counted(cycles: [Cycle], answers: Answers, usual: Int) -> List<Cycle> {
  claim result == latest(6, counted_by(cycles, answers, usual))

  cycles
    .filter(cycle => standing_of(cycle, answers, usual) == :counted)
    .last_items(recent_count)
    .list()
}

pub spec fn is_median_length(length: Int, cycles: [Cycle]) -> Bool {
  if cycles.is_empty() { length == 28 } else { is_median(length, cycles.map(length_of)) }
}

pub fn median_length(cycles: [Cycle]) -> Int {
  claim is_median_length(result, cycles)

  median(cycles.map(cycle => cycle.length())) else typical_length
}

// Starting short is what stops several doubled cycles from vouching for each other. But once there
// are enough cycles to tell, the guess passes over the odd months, or they'd get the rest queried.
fn first_guess(cycles: [Cycle], answers: Answers) -> Int {
  spec listed = latest(12, counted_by(cycles, answers, 28)).map(length_of)
  claim if cycles.count(cycle => is_left_in(cycle, answers)) <= 6 or listed.is_empty() {
    result == 21
  } else {
    result >= 21 and listed.count(length => length <= result) >= min(listed.size, 3)
  }

  claim result == 21 or (listed.has(result) and listed.count(length => length < result) < 3)

  standings = cycles.map(cycle => standing_of(cycle, answers, typical_length))
  if standings.count(it => it is :counted | :queried) <= recent_count { return typical_shortest }

  credible = cycles.filter(cycle => standing_of(cycle, answers, typical_length) == :counted)
  lengths = credible.last_items(year_count).map(cycle => cycle.length()).sorted()
  ordinary = lengths.first_items(odd_count + 1).last() else return typical_shortest
  prove identical(credible, counted_by(cycles, answers, 28))
  prove is_permutation(lengths, listed)
  proof rank_in_sorted(lengths, min(lengths.size, 3) - 1, max(ordinary, 21))
  max(ordinary, typical_shortest)
}

// Whether every cycle that's longer than `limit` is about twice as long, and isn't confirmed.
spec fn has_gap_above(limit: Int, cycles: [Cycle], answers: Answers) -> Bool {
  every cycle in cycles {
    length_of(cycle) <= limit
      or (100 * length_of(cycle) >= 170 * limit and answers.get(cycle) != :real)
  }
}

spec fn stays_below_gaps(usual: Int, cycles: [Cycle], answers: Answers) -> Bool {
  every limit: Int {
    if limit >= 28 and has_gap_above(limit, cycles, answers) { usual <= limit }
  }
}

// The usual length is the median of the recent cycles that count, and which ones count depends on
// the usual length. So this refines a guess until the two agree. Several lengths may agree, and the
// first guess decides which is found.
//
// The loop ends because a guess that has been raised is never come back to: a higher guess only
// lets in cycles that are longer than the old one.
pub fn usual_length(cycles: [Cycle], answers: Answers) -> Int {
  claim result == median_length(recent_counted(cycles, answers, result))
  claim is_median_length(result, latest(6, counted_by(cycles, answers, result)))
  claim terminates

  // Doubled cycles of 48 days or more can't become usual by themselves, however many there are.
  claim stays_below_gaps(result, cycles, answers)

  var guess = first_guess(cycles, answers)

  // This is the last guess that was raised, and starts below every Int.
  spec var floor = Int.min_value() - 1
  loop {
    invariant stays_below_gaps(guess, cycles, answers)
    invariant floor < guess
    invariant floor < Int.min_value() or leads_above(floor, floor, cycles, answers)
    decreases (Int.max_value() - floor, guess - floor)

    recent = recent_counted(cycles, answers, guess)
    refined = median_length(recent)
    if refined == guess { return guess }
    proof {
      median_is_above(guess, refined, recent)
      median_is_above(floor, refined, recent)
      raised_guess_is_a_floor(floor, guess, cycles, answers)
    }

    spec floor = if refined > guess { guess } else { floor }
    guess = refined
  }
}

// Returns the median length of the periods that began these cycles. That leaves out the latest
// period, which may not be over.
pub fn usual_period(periods: [Span], recent: [Cycle]) -> Int? {
  spec theirs = periods.filter(period => any cycle in recent { cycle.start == period.first })
  claim (result is none) == theirs.is_empty()
  claim if result is some(usual) { is_median(usual, theirs.map(it => it.last - it.first + 1)) }

  their_periods = periods.filter(period => recent.any(cycle => cycle.start == period.first))
  median(their_periods.map(period => period.length()))
}
