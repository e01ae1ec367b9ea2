import ../helpers { numbered, pause }
import ./pauses { Pause }

fn grouped(
  marks: [(Day, Flow)],
  paused: [Pause] = [],
  non_periods: [Day] = [],
) -> List<(Int, Int)> {
  find_periods(Map.of(marks, mark => mark), Set.of(non_periods), numbered(paused))
    .map(period => (period.first, period.last))
}

test "days are grouped in whatever order they were logged" {
  expect grouped([]) == []
  expect grouped([(30, :light), (2, :heavy), (29, :medium), (1, :light)]) == [(1, 2), (29, 30)]
}

test "a gap of six days stays in the period, and one of seven ends it" {
  expect grouped([(1, :medium), (8, :light)]) == [(1, 8)]
  expect grouped([(1, :medium), (9, :light)]) == [(1, 1), (9, 9)]
}

test "spotting doesn't start, lengthen or join periods" {
  expect grouped([(1, :spotting), (2, :spotting), (3, :spotting)]) == []
  expect grouped([(1, :spotting), (2, :heavy), (3, :spotting)]) == [(2, 2)]
  expect grouped([(1, :light), (6, :spotting), (11, :light)]) == [(1, 1), (11, 11)]
}

test "the periods are the same with all the spotting taken out" (marks: List<(u8, Flow)>) {
  logged: List<(Day, Flow)> = marks.map(((day, flow)) => (Day(day % 64), flow))
  without = logged.map(((day, flow)) => (day, if flow == :spotting { Flow.dry } else { flow }))
  expect grouped(logged) == grouped(without)
}

test "bleeding on a paused day doesn't start, lengthen or join periods" {
  marks: List<(Day, Flow)> = [(1, :heavy), (2, :heavy), (7, :light), (12, :light)]
  expect grouped(marks) == [(1, 12)]
  expect grouped(marks, paused: [pause(1, 1)]) == [(2, 12)]
  expect grouped(marks, paused: [pause(2, 2)]) == [(1, 12)]
  expect grouped(marks, paused: [pause(7, 7)]) == [(1, 2), (12, 12)]
  expect grouped(marks, paused: [Pause { first: 2 }]) == [(1, 1)]
}

test "a day that's not a period doesn't start, lengthen or join periods" {
  marks: List<(Day, Flow)> = [(1, :heavy), (2, :heavy), (7, :light), (12, :light)]
  expect grouped(marks, non_periods: [1]) == [(2, 12)]
  expect grouped(marks, non_periods: [2]) == [(1, 12)]
  expect grouped(marks, non_periods: [7]) == [(1, 2), (12, 12)]
  expect grouped(marks, non_periods: [12]) == [(1, 7)]
  expect grouped(marks, paused: [pause(12, 12)], non_periods: [1, 2, 7]) == []
}
