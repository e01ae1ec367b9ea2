test "a correction wins, but the day before still has what was first logged" {
  var journal = Journal()
  journal.record(:flow(10, :heavy), 10)
  journal.record(:flow(10, :spotting), 12)
  flows = [9, 10, 11, 12].map(day => replay(journal.logged_by(day)).flow_on(10))
  expect flows == [:dry, :heavy, :heavy, :spotting]
}

test "an answer can be changed, and taken back" {
  cycle = Cycle { start: 0, next_start: 56 }
  var journal = Journal()
  journal.record(:answer(cycle, :real), 56)
  journal.record(:answer(cycle, :one_off), 56)
  expect replay(journal.entries).answers.get(cycle) == :one_off
  journal.record(:answer(cycle, none), 57)
  expect replay(journal.entries).answers.is_empty()
}

test "an entry made while the clock was far ahead doesn't hide the ones after it" {
  var journal = Journal()
  journal.record(:flow(10, :light), 9000)
  journal.record(:flow(11, :light), 11)
  expect replay(journal.logged_by(11)).flow_on(11) == :light
}

test "a day is not a period from the entry that says so until the next for that day" {
  var journal = Journal()
  journal.record(:flow(10, :light), 10)
  journal.record(:not_a_period(10, :light), 11)
  journal.record(:flow(30, :light), 30)
  journal.record(:flow(10, :light), 31)
  known = [10, 11, 30, 31].map(day => replay(journal.logged_by(day)))
  expect known.map(facts => facts.periods().map(period => period.first))
    == [[10], [], [30], [10, 30]]
  expect known.all(facts => facts.flow_on(10) == :light)
}
