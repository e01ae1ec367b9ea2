import ../helpers { pause }
import ./cycles { Answer }
import ./days { Day }
import ./pauses { Pause }
import ./periods { Flow }

// A journal in which each of these days was marked as it came.
fn kept_promptly(starts: [Day]) -> Journal {
  var log = Journal()
  for start in starts { log.record(:flow(start, :medium), start) }
  log
}

fn outcomes(log: Journal) -> List<Outcome> { score_all(log).map(score => score.outcome) }

fn windows(log: Journal) -> List<(Int, Int)> {
  score_all(log).filter_map(score => score.prediction.map(it => (it.window.first, it.window.last)))
}

test "each start is compared with the window from the cycles before it" {
  log = kept_promptly([0, 28, 59, 83, 118])
  expect windows(log) == [(21, 35), (53, 59), (85, 92), (106, 115)]
  expect outcomes(log) == [:inside, :inside, :early(2), :late(3)]
  expect summarize(score_all(log))
    == Summary { scored: 4, inside: 2, average_width: 10.0, furthest_miss: 3 }
}

test "both ends of a window are inside it" {
  results = [20, 21, 35, 36].flat_map(start => outcomes(kept_promptly([0, start])))
  expect results == [:early(1), :inside, :inside, :late(1)]
}

test "periods that were filled in from memory earn no score" {
  var log = Journal()
  for start in [0, 28, 56] { log.record(:flow(start, :medium), 60) }
  expect outcomes(log) == [:no_window, :no_window]
  expect summarize(score_all(log)) is none

  log.record(:flow(84, :medium), 84)
  expect windows(log) == [(82, 86)]
}

test "what's logged on the day of a start is too late, and the day before is in time" {
  logged_on = each(127, 128)
  var log = kept_promptly([100])
  log.record(:flow(70, :medium), logged_on)
  log.record(:flow(128, :medium), 128)
  expect windows(log) == [if logged_on == 127 { (127, 133) } else { (121, 135) }]
}

test "a later answer doesn't widen an earlier window" {
  var log = kept_promptly([0, 28, 56, 112, 147])
  before = windows(log)
  log.record(:answer(Cycle { start: 56, next_start: 112 }, :real), 150)
  expect windows(log) == before and outcomes(log).last() == :late(5)
}

test "a doubled cycle is a miss unless a period went unlogged" {
  var log = kept_promptly([0, 28, 84])
  expect outcomes(log) == [:inside, :queried]

  answer = each(Answer.missed_entry, Answer.one_off, Answer.real)
  log.record(:answer(Cycle { start: 28, next_start: 84 }, answer), 85)
  expect outcomes(log)[1] == if answer == :missed_entry { Outcome.missed_entry } else { :late(25) }
}

test "a forgotten period that's filled in takes the window, which isn't scored twice" {
  var log = kept_promptly([0, 28, 84])
  log.record(:flow(56, :medium), 85)
  expect outcomes(log) == [:inside, :inside, :no_window]
}

test "a first day that's later changed to spotting keeps its window" {
  var log = kept_promptly([0, 28, 55, 56])
  log.record(:flow(55, :spotting), 56)
  expect windows(log) == [(21, 35), (53, 59)]
}

test "a day that was cleared before it came changes no row, before its date or after" {
  var log = kept_promptly([0, 28, 130])
  log.record(:flow(130, :dry), 40)
  for start in [56, 84, 112, 140] { log.record(:flow(start, :medium), start) }
  plain = kept_promptly([0, 28, 56, 84, 112, 140])
  expect windows(log) == windows(plain) and outcomes(log) == outcomes(plain)
}

// The first mark may have been real, and the clock behind for all that followed it.
test "a period that starts on a day that was cleared in advance still gets no hindsight" {
  var log = kept_promptly([0, 28, 84])
  log.record(:flow(84, :dry), 60)
  log.record(:flow(56, :medium), 60)
  log.record(:flow(84, :medium), 84)
  expect outcomes(log) == [:inside, :inside, :no_window]
}

// The cycles are of 47 and 50 days, and then three of 28, by which the second looks doubled.
fn shortened() -> Journal { kept_promptly([0, 47, 97, 125, 153, 181]) }

test "a cycle whose dates are corrected is judged afresh, and Undo brings its score back" {
  var log = shortened()
  corrected: Day = each(46, 96)
  log.record(:flow(corrected, :medium), 190)
  expect outcomes(log)[1] == :queried
  log.record(:flow(corrected, :dry), 190)
  expect outcomes(log)[1] == :inside
}

test "a score comes back when she takes back the answer that removed it" {
  var log = shortened()
  cycle = Cycle { start: 47, next_start: 97 }
  log.record(:answer(cycle, :missed_entry), 190)
  expect outcomes(log)[1] == :missed_entry
  log.record(:answer(cycle, none), 191)
  expect outcomes(log)[1] == :inside
}

test "a cycle can get its dates when a day in the week before it is cleared" {
  var log = kept_promptly([0, 7, 63])
  log.record(:flow(0, :dry), 64)
  expect outcomes(log) == [:queried]
}

test "every scored window is one that was really showing before the start" (
  steps: List<(u8, u8, Flow)>,
) {
  var log = Journal(), today = 100
  var showing = Map<Int, Span?>()
  for (days_later, days_back, flow) in steps.first_items(60) {
    today += days_later % 40
    log.record(:flow(today - days_back % 70, flow), today)
    showing[today] = forecast_from(log.entries)?.window
  }

  for score in score_all(log) {
    prediction = score.prediction else continue
    expect prediction.as_of < score.cycle.next_start
    expect showing[prediction.as_of] == prediction.window
  }
}

test "a row keeps its window while its periods stand, however the clock jumps" (
  steps: List<(u8, u8, Flow)>,
) {
  var log = kept_promptly([60, 88, 120, 150])
  var first_given = Map<(Span, Cycle), Prediction?>()
  for (clock, days_back, flow) in steps.first_items(20) {
    found = replay(log.entries).periods()
    for i, score in score_all(log) {
      expect first_given.get_or_insert((found[i], score.cycle), score.prediction)
        == score.prediction
    }

    log.record(:flow(Int(clock) - days_back % 70, flow), clock)
  }
}

test "a row keeps its window until the period before it is moved by a clear week" {
  shift = each(-12..13)
  was = List.filled_by(each(1, 4), i => 56 + i)
  now = List.filled_by(each(1, 4), i => 56 + shift + i)
  var log = kept_promptly([0, 28])
  for day in was + [91] { log.record(:flow(day, :medium), day) }
  given = score_all(log)[2]
  expect given.outcome == :late(5)

  for day in was { log.record(:flow(day, :dry), 100) }
  for day in now { log.record(:flow(day, :light), 100) }
  row = score_all(log)[2]
  if was.any(before => now.any(after => (after - before).abs() <= 7)) {
    // The corrected cycle is judged afresh, and may now look doubled.
    is_queried = standing_from(log.entries, row.cycle) == :queried
    expect row.prediction == given.prediction
    expect row.outcome == if is_queried { Outcome.queried } else { given.outcome }
  } else {
    expect row.outcome == :no_window
  }
}

// Some cycles of one length. Their periods are logged as they come, or all on the day of the last.
data Stretch { length: Int, count: Int, is_logged_late: Bool }
  where 8 <= length <= 100 and 1 <= count <= 6

type Stretches = List<Stretch> where it.size <= 5

test "later periods change a row only if its cycle was queried when it ended" (
  stretches: Stretches,
) {
  var log = kept_promptly([0]), start = 0
  var first_rows = List<Score>()
  for stretch in stretches {
    last_start = start + stretch.count * stretch.length
    for _ in 0..stretch.count {
      start += stretch.length
      log.record(:flow(start, :medium), if stretch.is_logged_late { last_start } else { start })
      rows = score_all(log)
      first_rows.push(rows[first_rows.size])

      usual = usual_length(rows.map(row => row.cycle), Map())
      for i, row in rows {
        if i == rows.size - 1 or first_rows[i].outcome == :queried {
          is_queried = standing_of(row.cycle, Map(), usual) == :queried
          expect row.outcome.is_scored() == (row.prediction is not none and not is_queried)
        } else {
          expect row == first_rows[i]
        }
      }
    }
  }
}

test "a cycle's first standing is the one that the page showed, however the days were edited" (
  steps: List<(u8, Flow)>,
) {
  var log = Journal()
  var first_shown = Map<Cycle, Standing>()
  for (position, flow) in steps.first_items(40) {
    // On so few days, a step often joins, splits or clears what's already there.
    log.record(:flow(7 * Int(position % 24), flow), 200)
    measured = cycles_between(replay(log.entries).periods())
    usual = usual_length(measured, Map())
    for cycle in measured {
      if not first_shown.has(cycle) { first_shown[cycle] = standing_of(cycle, Map(), usual) }
    }
  }

  for cycle, standing in first_shown { expect standing_when_logged(log.entries, cycle) == standing }
}

test "spotting that's logged along the way changes no window and no result" (
  steps: List<(u8, u8, Flow)>,
) {
  var plain = Journal(), spotted = Journal(), today = 100
  for (days_later, days_back, flow) in steps.first_items(40) {
    today += days_later % 40
    day: Day = today - days_back % 10
    spotted.record(:flow(day, flow), today)
    if flow != :spotting or replay(plain.entries).flow_on(day).is_bleeding {
      plain.record(:flow(day, flow), today)
    }
  }

  expect forecast_from(spotted.entries) == forecast_from(plain.entries)
  expect windows(spotted) == windows(plain) and outcomes(spotted) == outcomes(plain)
}

test "a paused row keeps its window, and gives that reason ahead of any other" {
  var log = kept_promptly([0, 28, 84, 140])
  log.record(:flow(-28, :medium), 140)
  log.record(:answer(Cycle { start: 28, next_start: 84 }, :missed_entry), 140)
  expect outcomes(log) == [:no_window, :inside, :missed_entry, :queried]

  before = windows(log)
  for day in [-1, 27, 83, 139] { log.record(:pause(day, pause(day, day)), 141) }
  expect outcomes(log) == [Outcome.paused; 4] and windows(log) == before
}

test "a pause that's entered on the day of a start is too late for its window" {
  logged_on = each(95, 96)
  var log = kept_promptly([0, 40, 68])
  log.record(:pause(0, pause(10, 20)), logged_on)
  log.record(:flow(96, :medium), 96)
  expect windows(log).last() == if logged_on == 95 { (93, 99) } else { (94, 110) }
}

test "a period that came during a pause gave no window, though she ends the pause before it later" {
  var log = kept_promptly([0, 28])
  log.record(:pause(0, Pause { first: 40 }), 40)
  for start in [100, 128] { log.record(:flow(start, :medium), start) }
  log.record(:pause(0, pause(40, 99)), 130)
  expect outcomes(log) == [:inside, :paused, :no_window]
}

test "a row is queried by its own stretch's usual length" {
  var log = kept_promptly([0, 28, 56, 112])
  log.record(:pause(0, pause(120, 130, :start_afresh)), 130)
  for start in [140, 180, 220, 260, 316] { log.record(:flow(start, :medium), start) }
  expect outcomes(log)
    == [:inside, :inside, :queried, :paused, :late(5), :inside, :inside, :late(15)]
}

test "a long cycle that was logged under a pause is queried once that's removed, and isn't a miss" {
  var log = kept_promptly([0, 28])
  log.record(:pause(0, pause(40, 290)), 290)
  if each(false, true) { log.record(:flow(280, :heavy), 290) }
  log.record(:flow(320, :medium), 320)
  log.record(:pause(0, none), 321)
  expect outcomes(log)[1] == :queried
}

test "saying that a day wasn't a period changes a window only if she says so in time" {
  logged_on = each(95, 96)
  var log = kept_promptly([0, 28, 48, 68])
  log.record(:not_a_period(48, :medium), logged_on)
  log.record(:flow(96, :medium), 96)
  expect windows(log).last() == if logged_on == 95 { (94, 110) } else { (87, 97) }
}

test "a day that's not a period has no row, and the next period is scored by the window before it" {
  var log = kept_promptly([0, 28, 41])
  log.record(:not_a_period(41, :medium), each(41, 50, 56))
  log.record(:flow(56, :medium), 56)
  expect windows(log) == [(21, 35), (53, 59)] and outcomes(log) == [:inside, :inside]
}

test "a doubled cycle that the switch makes is queried as it's logged, and isn't a miss" {
  var log = kept_promptly([0, 28, 56, 84])
  log.record(:not_a_period(56, :medium), 85)
  expect outcomes(log) == [:inside, :queried]
  log.record(:flow(56, :medium), 86)
  expect outcomes(log) == [:inside, :inside, :inside]
}
