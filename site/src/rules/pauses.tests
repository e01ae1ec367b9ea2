import ../helpers { bleed, numbered, pause }
import ./diary { Diary }
import ./drawn_steps { Step, Steps, act, copy_answer, outlook_of }
import ./scorecard { score_all }

// Today is day 30, and there's a pause over days 10 to 20.
fn refusal_to_add(wanted: Pause) -> Refusal? {
  refusal_of(numbered([pause(10, 20)]), none, wanted, 30)
}

test "a pause may last one day, end today or touch another" {
  for wanted in [pause(9, 9), pause(21, 30), Pause { first: 21 }, Pause { first: 30 }] {
    expect refusal_to_add(wanted) is none
  }
}

test "a refusal gives its reason" {
  expect refusal_to_add(Pause { first: 31 }) == Refusal.not_yet(31)
  expect refusal_to_add(pause(25, 31)) == Refusal.not_yet(31)
  expect refusal_to_add(pause(25, 24)) == Refusal.ends_too_soon
  for wanted in [pause(5, 10), pause(20, 25), pause(12, 13), pause(5, 25), Pause { first: 5 }] {
    expect refusal_to_add(wanted) == Refusal.shares_a_day(pause(10, 20))
  }
}

test "after the date goes back, a pause can be changed, but not given a new date that hasn't come" {
  was = pause(40, 50)
  known = numbered([was])
  for wanted in [pause(20, 50), pause(20, 25), pause(40, 50, :start_afresh), Pause { first: 40 }] {
    expect refusal_of(known, was, wanted, 30) is none
  }

  expect refusal_of(known, was, pause(41, 50), 30) == Refusal.not_yet(41)
  expect refusal_of(known, was, pause(40, 49), 30) == Refusal.not_yet(49)
}

// Each action is for a day that's some way back.
fn take_step(edit kept: Diary, step: Step, today: Day) {
  act(edit kept, step.action, today - 3 - step.back % 40, today)
}

// Three periods come first, so that there's always a window for the steps to change.
fn with_history() -> Diary {
  var kept = Diary()
  for start in [0, 28, 58] { bleed(edit kept, start) }
  kept
}

test "removing her pauses gives what she'd have had without them" (steps: Steps) {
  var kept = with_history(), plain = with_history(), today = 70
  for step in steps {
    today += step.later % 30
    count = kept.journal.entries.size
    take_step(edit kept, step, today)
    if step.action is :bleed | :period | :flow(_) | :switch(_) | :cramps {
      take_step(edit plain, step, today)
    }

    copy_answer(kept, count, edit plain)
  }

  for _, gone in kept.facts().pauses { kept.remove_pause(gone, today) }
  expect kept.facts() == plain.facts() and kept.notes == plain.notes
  expect outlook_of(kept) == outlook_of(plain)
}

test "after a fresh start, the window and the symptoms are those of a new diary" (
  before: Steps,
  after: Steps,
) {
  var kept = with_history(), fresh = Diary(), today = 70
  for step in before {
    today += step.later % 30
    take_step(edit kept, step, today)
  }

  for _, running in kept.facts().pauses {
    if running.ending is none { kept.set_pause(running, pause(running.first, today), today) }
  }

  kept.set_symptom(today + 1, "Cramps", true)
  kept.set_pause(none, pause(today + 2, today + 8, :start_afresh), today + 8)
  today += 9
  for either in [0, 1] {
    edit diary = if either == 0 { kept } else { fresh }
    bleed(edit diary, today)
    var later = today + 90
    for step in after {
      if step.action is :answer(_) | :end_pause(_) | :remove_pause(_) { continue }
      later += step.later % 30
      take_step(edit diary, step, later)
    }
  }

  expect outlook_of(kept) == outlook_of(fresh)
}

test "each row has a window that was showing before its period, whatever she did to her pauses" (
  steps: Steps,
) {
  var kept = with_history(), today = 70
  var showing = Map<Int, Span?>()
  for step in steps {
    today += step.later % 30
    take_step(edit kept, step, today)
    showing[today] = outlook_of(kept).0?.window
  }

  for score in score_all(kept.journal) {
    given = score.prediction else continue
    expect given.as_of < score.cycle.next_start
    if given.as_of >= 70 { expect showing[given.as_of] == given.window }
  }
}
