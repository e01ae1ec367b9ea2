import ../helpers { pause }
import ./drawn_steps { Action, Steps, act, copy_answer, outlook_of, period_length }
import ./future_days { find_future_days }
import ./scorecard { score_all }

test "a day that hasn't come, or that's already so, adds no entry" {
  var kept = Diary()
  kept.set_flow(11, :heavy, 10)
  kept.set_flow(9, :dry, 10)
  expect kept == Diary()
}

test "only clear_future_day clears a day that hasn't come, and it clears no other" {
  var kept = Diary()
  for day in [10, 11] { kept.set_flow(day, :heavy, day) }
  before = kept
  kept.set_flow(11, :dry, 10)
  for day in [10, 12] { kept.clear_future_day(day, 10) }
  expect kept == before

  kept.clear_future_day(11, 10)
  expect kept.facts().flow_on(10) == :heavy and kept.facts().flow_on(11) == :dry
}

test "a day stays not a period while it has bleeding, and no longer" {
  var kept = Diary()
  for day in [10, 11] { kept.set_flow(day, :light, 11) }
  kept.set_non_period(10, true, 11)
  flow = each(Flow.all)
  kept.set_flow(10, flow, 11)
  expect kept.facts().flow_on(10) == flow

  kept.set_flow(10, :medium, 11)
  expect kept.facts().non_periods.has(10) == (flow is :light | :medium | :heavy)
  expect not kept.facts().non_periods.has(11)
}

test "the switch adds no entry on a day that has no bleeding, hasn't come or is already so" {
  var kept = Diary()
  for (day, flow) in [(8, Flow.spotting), (9, :light), (10, :light), (11, :light), (12, :light)] {
    kept.set_flow(day, flow, 12)
  }

  for day in [10, 12] { kept.set_non_period(day, true, 12) }
  before = kept
  for day in [7, 8, 10, 11] { kept.set_non_period(day, true, 10) }
  for day in [7, 8, 9, 12] { kept.set_non_period(day, false, 10) }
  expect kept == before
}

test "a day that's not a period is noticed if it hasn't come, and clearing it turns the switch off" {
  var kept = Diary()
  kept.mark(11, :light, true, 11)
  expect find_future_days(kept.facts(), 10)?.latest == 11
  kept.clear_future_day(11, 10)
  kept.set_flow(11, :light, 11)
  expect kept.facts().non_periods.is_empty()
}

test "a symptom keeps the spelling that it first had" {
  var kept = Diary()
  kept.set_symptom(1, "Nausea", true)
  for typed in [" nausea", "CRAMPS", "  ", "cramps"] { kept.set_symptom(2, typed, true) }
  expect kept.note_on(2).symptoms == ["Nausea", "Cramps"]
  expect kept.own_symptoms() == ["Nausea"]
}

test "a note that's deleted leaves no trace" {
  var kept = Diary()
  kept.set_text(1, "private")
  kept.set_symptom(1, "Nausea", true)
  kept.set_text(1, "")
  kept.set_symptom(1, "Nausea", false)
  expect kept == Diary()
}

test "a pause is added, changed and removed, and the day before still has it as it was" {
  var kept = Diary()
  kept.set_pause(none, pause(1, 3), 10)
  kept.set_pause(none, Pause { first: 5 }, 10)
  kept.set_pause(Pause { first: 5 }, pause(6, 11), 11)
  kept.remove_pause(pause(1, 3), 12)
  known = [9, 10, 11, 12].map(day => replay(kept.journal.logged_by(day)).pauses.values())
  expect known
    == [[], [pause(1, 3), Pause { first: 5 }], [pause(1, 3), pause(6, 11)], [pause(6, 11)]]
}

test "a pause that's refused, unchanged or already gone adds no entry" {
  var kept = Diary()
  kept.set_pause(none, pause(1, 3), 10)
  before = kept
  kept.set_pause(none, pause(3, 4), 10)
  kept.set_pause(pause(1, 3), pause(1, 3), 10)
  kept.set_pause(pause(1, 2), pause(7, 8), 10)
  kept.remove_pause(pause(1, 2), 10)
  expect kept == before
}

test "a cycle's answer is kept while it has a paused day, and can't be changed" {
  cycle = Cycle { start: 0, next_start: 56 }
  var kept = Diary()
  kept.set_answer(cycle, :real, 60)
  kept.set_pause(none, pause(55, 55), 60)
  kept.set_answer(cycle, each(none, some(Answer.one_off)), 60)
  expect kept.facts().answers.get(cycle) == :real

  kept.set_pause(pause(55, 55), pause(56, 56), 60)
  kept.set_answer(cycle, :one_off, 60)
  expect kept.facts().answers.get(cycle) == :one_off
}

// She begins with a period every four weeks. Each action is for one of the latest weeks, so it
// often meets an earlier one. A switch is always tried on a day that has bleeding.
fn schedule(steps: Steps) -> List<(Action, Day, Day)> {
  var planned = List<(Action, Day, Day)>(), today: Day = 84
  for start in [0, 28, 56, 84] { planned.push((:bleed, start, start)) }
  for step in steps {
    today += 7 * Int(step.later % 3)
    day: Day = today - 7 * Int(step.back % 10)
    if step.action == :switch(true) { planned.push((:bleed, day, today)) }
    planned.push((step.action, day, today))
  }

  planned
}

test "a day that's not a period gives the periods, window, symptoms and scores of a clear one" (
  steps: Steps,
) {
  var kept = Diary(), cleared = Diary(), switched = Set<Day>()
  for (action, day, today) in schedule(steps) {
    act(edit kept, action, day, today)
    match action {
      :switch(true) => _ = switched.add(day)
      :switch(false) | :flow(:dry | :spotting) => _ = switched.swap_remove(day)
      else => {}
    }

    if action is :bleed | :period | :flow(_) | :switch(_) {
      for marked in day..day + period_length {
        flow = if switched.has(marked) { Flow.dry } else { kept.facts().flow_on(marked) }
        cleared.set_flow(marked, flow, today)
      }
    } else {
      act(edit cleared, action, day, today)
    }

    expect kept.facts().non_periods == switched
      and kept.facts().periods() == cleared.facts().periods()
  }

  expect outlook_of(kept) == outlook_of(cleared)
  expect score_all(kept.journal).map(row => (row.cycle, row.prediction?.window, row.outcome))
    == score_all(cleared.journal).map(row => (row.cycle, row.prediction?.window, row.outcome))
}

test "turning her switches off gives what she'd have had without them" (steps: Steps) {
  var kept = Diary(), plain = Diary()
  for (action, day, today) in schedule(steps) {
    count = kept.journal.entries.size
    act(edit kept, action, day, today)
    if action is not :switch(_) | :answer(_) { act(edit plain, action, day, today) }
    copy_answer(kept, count, edit plain)
  }

  for day in kept.facts().non_periods { kept.set_non_period(day, false, 1000) }

  // A pause's number comes from the journal's length, and she never sees it.
  (now, expected) = (kept.facts(), plain.facts())
  expect Facts { ..now, pauses: Map() } == Facts { ..expected, pauses: Map() }
  expect now.pauses.values() == expected.pauses.values() and kept.notes == plain.notes
  expect outlook_of(kept) == outlook_of(plain)
}
