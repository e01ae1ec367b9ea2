test "a correction wins, but the day before still has what was first logged" {
  var journal = Journal()
  journal.record(:flow(10, :heavy), 10)
  journal.record(:flow(10, :spotting), 12)
  flows = [9, 10, 11, 12].map(day => replay(journal.logged_by(day)).flow_on(10))
  expect flows == [:dry, :heavy, :heavy, :spotting]
}

test "an answer can be changed, and taken back" {
  cycle = Cycle { start: 0, next_start: 56 }
  var journal = Journal()
  journal.record(:answer(cycle, :real), 56)
  journal.record(:answer(cycle, :one_off), 56)
  expect replay(journal.entries).answers.get(cycle) == :one_off
  journal.record(:answer(cycle, none), 57)
  expect replay(journal.entries).answers.is_empty()
}

test "an entry made while the clock was far ahead doesn't hide the ones after it" {
  var journal = Journal()
  journal.record(:flow(10, :light), 9000)
  journal.record(:flow(11, :light), 11)
  expect replay(journal.logged_by(11)).flow_on(11) == :light
}

test "the days that haven't come include spotting, but not today or a day that was cleared" {
  var journal = Journal()
  for (day, flow) in [(30, Flow.spotting), (40, :heavy), (20, :light), (10, :light), (40, :dry)] {
    journal.record(:flow(day, flow), 40)
  }

  facts = replay(journal.entries)
  expect facts.future_days(10) == FutureDays { latest: 30, others: 1 }
  expect facts.future_days(30) is none
}
