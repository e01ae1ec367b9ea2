import ../helpers { numbered, pause }
import ./pauses { Sequel }

fn with_cramps_on(logged: [Day]) -> Diary {
  var kept = Diary()
  for day in logged { kept.set_symptom(day, "Cramps", true) }
  kept
}

fn periods_from(starts: [Int]) -> List<Span> {
  starts.map(first => Span { first, last: first + 4 })
}

test "a symptom counts from 14 days before a period up to its first day" {
  found = line_up(with_cramps_on([85, 86, 100, 101]), periods_from([100]), Map())
  expect found.map(it => it.counts) == [[1, 0, 0, 0, 0, 0, 0, 0, 0, 0, 0, 0, 0, 0, 1]]
  expect found[0].onset == 14 and not found[0].is_repeated()
}

test "cramps during one period aren't a sign of the next" {
  expect line_up(with_cramps_on([103, 104]), periods_from([100, 116]), Map()).is_empty()
  expect line_up(with_cramps_on([105]), periods_from([100, 116]), Map()).map(it => it.onset) == [11]
}

test "one stray early day doesn't move the usual onset" {
  found =
    line_up(with_cramps_on([88, 98, 126, 127, 154]), periods_from([100, 128, 156, 184]), Map())
  expect found.map(it => (it.onset, it.seen, it.counts[2])) == [(2, 3, 3)]
}

test "only the latest twelve periods are compared" {
  periods = periods_from(List.filled_by(13, i => 100 + 28 * i))
  expect line_up(with_cramps_on([99, 127]), periods, Map()).map(it => it.seen) == [1]
  expect line_up(with_cramps_on([99]), [], Map()).is_empty()
}

test "a paused day is ignored, and so is all that came before a fresh start" {
  sequel = each(Sequel.all)
  (periods, paused) = (periods_from([100, 128]), numbered([pause(122, 124, sequel)]))
  found = line_up(with_cramps_on([99, 121, 122, 124, 125]), periods, paused)
  leads = List.filled_by(15, lead => lead).filter(lead => found[0].counts[lead] > 0)
  expect (leads, current_run_ups(periods, paused).size)
    == if sequel == :carry_on { ([1, 3, 7], 2) } else { ([3], 1) }
}
