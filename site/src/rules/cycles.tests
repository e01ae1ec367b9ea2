import random

fn laid_end_to_end(lengths: [Int]) -> List<Cycle> {
  List.filled_by(lengths.size, i => Cycle {
    start: lengths[..i].sum(),
    next_start: lengths[..=i].sum(),
  })
}

// The lengths of the cycles that have this standing, when nothing has been answered.
fn lengths_that_are(standing: Standing, lengths: [Int]) -> List<Int> {
  cycles = laid_end_to_end(lengths)
  usual = usual_length(cycles, Map())
  cycles.filter(cycle => standing_of(cycle, Map(), usual) == standing).map(cycle => cycle.length())
}

test "a cycle runs from one first day to the next" {
  periods = [Span { first: 1, last: 5 }, Span { first: 29, last: 31 }, Span { first: 60, last: 60 }]
  expect cycles_between(periods).map(cycle => cycle.length()) == [28, 31]
  expect cycles_between(periods[..1]).is_empty() and cycles_between([]).is_empty()
}

test "a cycle is queried from 1.7 times the usual length" {
  expect lengths_that_are(:queried, [30, 30, 30, 50, 51, 60, 90]) == [51, 60, 90]
}

test "a doubled cycle is queried even if it's the first or the only one" {
  expect lengths_that_are(:queried, [56]) == [56]
  expect lengths_that_are(:queried, [56, 28]) == [56]
  expect lengths_that_are(:queried, [44, 22, 22]) == [44]
}

test "doubled cycles don't vouch for each other" {
  expect lengths_that_are(:queried, [28, 56, 57, 55]) == [56, 57, 55]
  expect lengths_that_are(:queried, [22, 44, 44]) == [44, 44]
}

test "someone whose cycles are long has her own usual length" {
  expect lengths_that_are(:queried, [40, 50, 55, 60, 52, 104]) == [104]
}

test "one short cycle doesn't make the ordinary ones look doubled" {
  expect lengths_that_are(:queried, [16, 28, 29]) == []
  expect lengths_that_are(:too_short, [28, 14, 15, 28]) == [14]
}

fn usual_of(lengths: [Int]) -> Int { usual_length(laid_end_to_end(lengths), Map()) }

test "a short cycle is passed over only in a diary of seven that aren't left out" {
  expect usual_of([22, 44, 44, 44, 44, 44]) == 22
  expect usual_of([22, 44, 44, 44, 44, 44, 14]) == 22
  expect usual_of([19, 19, 38, 38, 38, 38, 38]) == 38

  cycles = laid_end_to_end([22, 44, 44, 44, 44, 44, 44])
  expect usual_length(cycles, Map()) == 44
  expect usual_length(cycles, Map.of(cycles[6..], it => (it, Answer.missed_entry))) == 22
}

test "three short cycles set the usual length only while they're among the latest twelve" {
  expect usual_of(List.filled(3, 21) + List.filled(9, 38)) == 21
  expect usual_of(List.filled(3, 21) + List.filled(10, 38)) == 38
}

test "several very short cycles don't get typical ones queried" {
  expect usual_of(List.filled(4, 15) + List.filled(6, 30)) == 30
}

test "twice the typical length stays queried, however often it comes" {
  lengths = List.filled(each(0..=8), 28) + List.filled(each(1..=20), 56)
  expect usual_of(lengths) == 28
}

test "the usual length follows the latest six cycles" {
  cycles = laid_end_to_end([25, 25, 25, 25, 25, 30, 31, 32, 33])
  expect usual_length(cycles, Map()) == 30
}

test "a long cycle sets the usual length only once it's confirmed" {
  cycles = laid_end_to_end([56])
  usual_after = Answer.all.map(answer => usual_length(cycles, Map.of(cycles, it => (it, answer))))
  expect usual_after == [28, 28, 56]
}

test "the search for the usual length settles" (history: List<(u8, Answer?)>) {
  cycles = laid_end_to_end(history.map(((extra, _)) => 8 + Int(extra)))
  var answers = Answers()
  for i, cycle in cycles {
    if history[i].1 is some(answer) { answers[cycle] = answer }
  }

  usual = usual_length(cycles, answers)
  expect usual == 28 or cycles.any(cycle => cycle.length() == usual)
}

test "a skipped period is queried wherever it falls, at any steady length" {
  (steady, position) = (each(21..=45), each(0..8))
  var lengths = List.filled_by(8, i => steady + i % 3 - 1)
  lengths[position] = 2 * steady
  expect lengths_that_are(:queried, lengths) == [2 * steady]
}

// A cycle without dates, so that others can be put before it.
data Logged { length: Int, is_confirmed: Bool = false }

fn queried_positions(history: [Logged]) -> List<Int> {
  cycles = laid_end_to_end(history.map(logged => logged.length))
  var answers = Answers()
  for i, logged in history {
    if logged.is_confirmed { answers[cycles[i]] = :real }
  }

  usual = usual_length(cycles, answers)
  List
    .filled_by(cycles.size, i => i)
    .filter(i => standing_of(cycles[i], answers, usual) == :queried)
}

type Spread = Int where 0 <= it <= 5

// Six or more cycles within five days of one another, with as many confirmed as it takes for all
// of them to count.
fn steady_history(shortest: Int, spreads: [Spread]) -> List<Logged> {
  var history = spreads.map(spread => Logged { length: shortest + spread })
  while queried_positions(history).first() is some(i) { history[i].is_confirmed = true }
  history
}

type Spreads = List<Spread> where 6 <= it.size <= 30
type Oddities = List<(u8, u8)> where 1 <= it.size <= 2

test "one or two short cycles get none of a steady diary queried, nor hide a doubled one" (
  spreads: Spreads,
  oddities: Oddities,
  gap_at: u8,
) {
  for shortest in 15..=60 {
    var history = steady_history(shortest, spreads)
    for (position, extra) in oddities {
      history.insert(position % (history.size + 1), Logged { length: 8 + extra % (shortest - 8) })
    }

    expect (shortest, queried_positions(history)) == (shortest, [])

    gap = gap_at % (history.size + 1)
    history.insert(gap, Logged { length: 2 * shortest + 10 })
    expect (shortest, queried_positions(history)) == (shortest, [gap])
  }
}

// The two steps that the README gives for working it out by hand.
fn usual_by_hand(history: [(Int, Answer?)]) -> Int {
  left = history.filter(((length, answer)) => answer == :real or (answer is none and length >= 15))
  var guess = 21
  if left.size > 6 {
    listed = left.filter(((length, answer)) => length < 48 or answer == :real).last_items(12)
    for length in listed.map(it => it.0).sorted().first_items(3) { guess = max(guess, length) }
  }

  loop {
    counting = left.filter(((length, answer)) => 10 * length < 17 * guess or answer == :real)
    lengths = counting.last_items(6).map(it => it.0).sorted()
    next = if lengths.is_empty() { 28 } else { lengths[(lengths.size - 1) / 2] }
    if next == guess { return guess }
    guess = next
  }
}

test "the usual length is the one that she'd work out by hand" (seed: u32) {
  var rng = random.new(seed)
  var history = List<(Int, Answer?)>()
  for _ in 0..30 {
    // Most cycles go unanswered.
    history.push((8 + rng.below(80), Answer.all.get(rng.below(16))))
    cycles = laid_end_to_end(history.map(it => it.0))
    var answers = Answers()
    for i, cycle in cycles {
      if history[i].1 is some(answer) { answers[cycle] = answer }
    }

    expect (history, usual_length(cycles, answers)) == (history, usual_by_hand(history))
  }
}
