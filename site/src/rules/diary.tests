test "a day that hasn't come, or that's already so, adds no entry" {
  var kept = Diary()
  kept.set_flow(11, :heavy, 10)
  kept.set_flow(9, :dry, 10)
  expect kept == Diary()
}

test "only clear_future_day clears a day that hasn't come, and it clears no other" {
  var kept = Diary()
  for day in [10, 11] { kept.set_flow(day, :heavy, day) }
  before = kept
  kept.set_flow(11, :dry, 10)
  for day in [10, 12] { kept.clear_future_day(day, 10) }
  expect kept == before

  kept.clear_future_day(11, 10)
  expect kept.facts().flow_on(10) == :heavy and kept.facts().flow_on(11) == :dry
}

test "a symptom keeps the spelling that it first had" {
  var kept = Diary()
  kept.set_symptom(1, "Nausea", true)
  for typed in [" nausea", "CRAMPS", "  ", "cramps"] { kept.set_symptom(2, typed, true) }
  expect kept.note_on(2).symptoms == ["Nausea", "Cramps"]
  expect kept.own_symptoms() == ["Nausea"]
}

test "a note that's deleted leaves no trace" {
  var kept = Diary()
  kept.set_text(1, "private")
  kept.set_symptom(1, "Nausea", true)
  kept.set_text(1, "")
  kept.set_symptom(1, "Nausea", false)
  expect kept == Diary()
}
