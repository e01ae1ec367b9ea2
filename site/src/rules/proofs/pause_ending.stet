// A lemma for the last day that a pause's own buttons suggest.
part of pause_ending

// If the device's date has gone back, a period may go on past today. It still has a day among the
// last seven, since a clear week would have ended it.
proof fn period_has_no_clear_week(facts: Facts, pauses: Pauses, first: Int, last: Int, today: Day) {
  require first <= today and has_period_day(facts, pauses, first, first)
  require has_period_day(facts, pauses, max(first, today - 6), last)
  require every later: Int {
    later <= first or not starts_period(facts.flows, facts.non_periods, pauses, later)
  }

  claim has_period_day(facts, pauses, max(first, today - 6), today)
  decreases max(last - today, 0)

  if last > today {
    period_has_no_clear_week(facts, pauses, first, last - 1, today)
  }
}
