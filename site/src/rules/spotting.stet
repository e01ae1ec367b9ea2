// Spotting changes no prediction. These claims compare a journal with one that also has a day of
// spotting, which may have been logged at any point and followed by anything.
part of scorecard

// Whether `spotted` is `plain` with one more entry at `at`, which marks spotting on a day that had
// no bleeding. Turning a day of bleeding into spotting is a correction, and may well move a period.
spec fn adds_spotting(plain: [Entry], spotted: [Entry], at: Int) -> Bool {
  adds_a_flow(plain, spotted, at)
    and spotted[at].change is :flow(day, :spotting)
    and not bled_on(plain[..at], day)
}

pub proof fn spotting_leaves_the_window(plain: [Entry], spotted: [Entry], at: Int) {
  require adds_spotting(plain, spotted, at)
  require forecast_from(plain) returns _ and forecast_from(spotted) returns _
  claim forecast_from(spotted) == forecast_from(plain)

  unfold forecast_from
  same_periods_and_answers(plain, spotted, at)
}

// This is false only if the device's clock has gone back since that day was last edited.
spec fn is_dated_in_order(entry: Entry, earlier: [Entry]) -> Bool {
  every other in earlier {
    if entry.change is :flow(day, _) and other.change is :flow(same, _) and same == day {
      other.logged_on <= entry.logged_on
    }
  }
}

// This is false only if the code panics, or runs out of memory.
spec fn can_be_scored(log: Journal) -> Bool {
  score_all(log) returns _ and can_be_grouped(log.entries) and every score in score_all(log) {
    can_be_predicted(log, score.cycle.next_start) and can_be_judged(log.entries, score.cycle)
  }
}

spec fn can_be_predicted(log: Journal, start: Int) -> Bool {
  log.before_marking(start) returns _ and every day: Int {
    forecast_from(made_by(log.before_marking(start).entries, day)) returns _
  }
}

spec fn can_be_judged(entries: [Entry], cycle: Cycle) -> Bool {
  standing_when_logged(entries, cycle) returns _
    and every count in 0..=entries.size { standing_from(entries[..count], cycle) returns _ }
}

// A row's `as_of` may move to the day that the spotting was logged, but nothing else does.
pub proof fn spotting_leaves_the_scores(plain: Journal, spotted: Journal, at: Int) {
  require adds_spotting(plain.entries, spotted.entries, at)
  require is_dated_in_order(spotted.entries[at], plain.entries[..at])
  require has_none_in_advance(plain.entries) and has_none_in_advance(spotted.entries)
  require can_be_scored(plain) and can_be_scored(spotted)

  claim score_all(spotted).size == score_all(plain).size
  claim every i, expected in score_all(plain) {
    score_all(spotted).get(i) is some(score) and have_same_result(score, expected)
  }

  same_periods_and_answers(plain.entries, spotted.entries, at)
  found = replay(plain.entries).periods()
  scores = score_all(spotted)
  prove scores.size == score_all(plain).size
  prove every i, expected in score_all(plain) { have_same_result(scores[i], expected) } by {
    prove scores[i].cycle == expected.cycle
    start = expected.cycle.next_start
    same_earlier_windows(plain, spotted, at, start)
    same_last_window(
      plain.before_marking(start).entries,
      spotted.before_marking(start).entries,
      expected.prediction,
      scores[i].prediction,
      found[i],
      start,
    )
    same_standings(plain.entries, spotted.entries, at, expected.cycle)
  }
}

spec fn have_same_result(a: Score, b: Score) -> Bool {
  a.cycle == b.cycle and a.prediction?.window == b.prediction?.window and a.outcome == b.outcome
}
