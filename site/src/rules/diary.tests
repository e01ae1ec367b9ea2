test "a day that hasn't come, or that's already so, adds no entry" {
  var kept = Diary()
  kept.set_flow(11, :heavy, 10)
  kept.set_flow(9, :dry, 10)
  expect kept == Diary()
}

test "a symptom keeps the spelling that it first had" {
  var kept = Diary()
  kept.set_symptom(1, "Nausea", true)
  for typed in [" nausea", "CRAMPS", "  ", "cramps"] { kept.set_symptom(2, typed, true) }
  expect kept.note_on(2).symptoms == ["Nausea", "Cramps"]
  expect kept.own_symptoms() == ["Nausea"]
}

test "a note that's deleted leaves no trace" {
  var kept = Diary()
  kept.set_text(1, "private")
  kept.set_symptom(1, "Nausea", true)
  kept.set_text(1, "")
  kept.set_symptom(1, "Nausea", false)
  expect kept == Diary()
}
