import ./journal { Journal, replay }
import ./periods { Flow }

test "the days that haven't come include spotting, but not today or a day that was cleared" {
  var journal = Journal()
  for (day, flow) in [(30, Flow.spotting), (40, :heavy), (20, :light), (10, :light), (40, :dry)] {
    journal.record(:flow(day, flow), 40)
  }

  facts = replay(journal.entries)
  expect find_future_days(facts, 10) == FutureDays { latest: 30, others: 1 }
  expect find_future_days(facts, 30) is none
}
