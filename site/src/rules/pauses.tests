import ../helpers { numbered, pause }

// Today is day 30, and there's a pause over days 10 to 20.
fn refusal_to_add(wanted: Pause) -> Refusal? {
  refusal_of(numbered([pause(10, 20)]), none, wanted, 30)
}

test "a pause may last one day, end today or touch another" {
  for wanted in [pause(9, 9), pause(21, 30), Pause { first: 21 }, Pause { first: 30 }] {
    expect refusal_to_add(wanted) is none
  }
}

test "a refusal gives its reason" {
  expect refusal_to_add(Pause { first: 31 }) == Refusal.not_yet(31)
  expect refusal_to_add(pause(25, 31)) == Refusal.not_yet(31)
  expect refusal_to_add(pause(25, 24)) == Refusal.ends_too_soon
  for wanted in [pause(5, 10), pause(20, 25), pause(12, 13), pause(5, 25), Pause { first: 5 }] {
    expect refusal_to_add(wanted) == Refusal.shares_a_day(pause(10, 20))
  }
}

test "after the date goes back, a pause can be changed, but not given a new date that hasn't come" {
  was = pause(40, 50)
  known = numbered([was])
  for wanted in [pause(20, 50), pause(20, 25), pause(40, 50, :start_afresh), Pause { first: 40 }] {
    expect refusal_of(known, was, wanted, 30) is none
  }

  expect refusal_of(known, was, pause(41, 50), 30) == Refusal.not_yet(41)
  expect refusal_of(known, was, pause(40, 49), 30) == Refusal.not_yet(49)
}
