import ../helpers { numbered, pause }
import ./cycles { Answer }
import ./pauses { Pause }

// The window after periods of four days that began on these days.
fn window_for(starts: [Int], answers: Answers = Map(), paused: [Pause] = []) -> (Int, Int)? {
  forecast =
    try predict(starts.map(first => Span { first, last: first + 3 }), answers, numbered(paused))
  (forecast.window.first, forecast.window.last)
}

test "there's no window until a period is logged, and the first is the typical range" {
  expect window_for([]) is none
  expect window_for([100]) == (121, 135)
}

test "the window spans the recent lengths, with a margin that narrows" {
  expect window_for([70, 100]) == (127, 133)
  expect window_for([43, 70, 100]) == (125, 132)
  expect window_for([15, 43, 70, 100]) == (126, 131)
}

test "a cycle stops mattering once six have come after it" {
  expect window_for([0, 40, 68, 96, 124, 152, 180]) == (207, 221)
  expect window_for([0, 40, 68, 96, 124, 152, 180, 208]) == (235, 237)
}

test "a doubled cycle widens the window only once she says that it was real" {
  starts = [0, 28, 56, 84, 140]
  doubled = [Cycle { start: 84, next_start: 140 }]
  expect window_for(starts) == (167, 169)

  answer = each(Answer.missed_entry, Answer.one_off, Answer.real)
  last = if answer == :real { 197 } else { 169 }
  expect window_for(starts, answers: Map.of(doubled, cycle => (cycle, answer))) == (167, last)
}

test "long bleeding trims the window, and then leaves none" {
  expect predict([Span { first: 0, last: 20 }], Map(), Map())?.window
    == Span { first: 28, last: 35 }
  expect predict([Span { first: 0, last: 28 }], Map(), Map()) is none
}

test "once a pause begins, there's no window until a period starts after it" {
  for since in [Pause { first: 110 }, pause(102, 102), pause(500, 600)] {
    expect window_for([70, 100], paused: [since]) is none
  }

  expect window_for([70, 100], paused: [pause(60, 69)]) == (127, 133)
}

test "a paused cycle is left out even if it's confirmed, and a fresh start leaves out the earlier" {
  starts = [0, 30, 70, 100]
  confirmed = Map.of_pairs([(Cycle { start: 30, next_start: 70 }, Answer.real)])
  day = each(31, 69)
  expect window_for(starts, answers: confirmed) == (129, 141)
  expect window_for(starts, answers: confirmed, paused: [pause(day, day)]) == (128, 132)
  expect window_for(starts, paused: [pause(day, day, :start_afresh)]) == (127, 133)
}
