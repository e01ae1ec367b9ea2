// Lemmas for why spotting changes no prediction.
part of scorecard

proof fn same_bleeding(plain: [Entry], spotted: [Entry], at: Int) {
  require adds_spotting(plain, spotted, at)
  claim every day: Int { bled_on(plain, day) == bled_on(spotted, day) }
  claim every day: Int { is_non_period(plain, day) == is_non_period(spotted, day) }
  claim every number: Int { last_pause(plain, number) == last_pause(spotted, number) }

  if at < plain.size {
    same_bleeding(plain[..plain.size - 1], spotted[..plain.size], at)
  }
}

proof fn same_periods_and_answers(plain: [Entry], spotted: [Entry], at: Int) {
  require adds_spotting(plain, spotted, at)
  require can_be_grouped(plain) and can_be_grouped(spotted)

  spec a = replay(plain)
  spec b = replay(spotted)
  claim identical(a.answers, b.answers) and identical(a.pauses, b.pauses)
  claim identical(a.periods(), b.periods())

  flow_leaves_answers_and_pauses(plain, spotted, at)
  same_bleeding(plain, spotted, at)
  same_days_give_same_periods(plain, spotted)
}

proof fn cutoff_keeps_flow(entries: [Entry], day: Int, cutoff: Int) {
  require every entry in entries {
    if entry.change is :flow(marked, _) and marked == day { entry.logged_on <= cutoff }
  }

  claim is_non_period(entries, day)
    or last_flow(made_by(entries, cutoff), day) == last_flow(entries, day)

  if entries.size > 0 { cutoff_keeps_flow(entries[..entries.size - 1], day, cutoff) }
}

// By the end of any day, the spotting either hadn't been logged, or was the only difference.
proof fn cutoff_keeps_spotting(plain: [Entry], spotted: [Entry], at: Int, cutoff: Int) {
  require adds_spotting(plain, spotted, at) and is_dated_in_order(spotted[at], plain[..at])
  claim if cutoff < spotted[at].logged_on {
    identical(made_by(plain, cutoff), made_by(spotted, cutoff))
  } else {
    adds_spotting(
      made_by(plain, cutoff),
      made_by(spotted, cutoff),
      made_by(plain[..at], cutoff).size,
    )
  }

  prove identical(spotted, plain[..at] + [spotted[at]] + plain[at..])

  if spotted[at].change is :flow(day, _) and spotted[at].logged_on <= cutoff {
    cutoff_keeps_flow(plain[..at], day, cutoff)
  }
}

// Every real list does. The prover can work out that a lemma needs this, but that takes it a
// minute.
spec fn fits_in_a_list(entries: [Entry]) -> Bool { entries.size <= 1 << 48 }

proof fn same_windows(plain: [Entry], spotted: [Entry], at: Int) {
  require fits_in_a_list(plain) and fits_in_a_list(spotted)
  require adds_spotting(plain, spotted, at) and is_dated_in_order(spotted[at], plain[..at])
  require every day: Int { forecast_from(made_by(plain, day)) returns _ }
  require every day: Int { forecast_from(made_by(spotted, day)) returns _ }
  claim every day: Int {
    forecast_from(made_by(plain, day)) == forecast_from(made_by(spotted, day))
  } by {
    cutoff_keeps_spotting(plain, spotted, at, day)
    if spotted[at].logged_on <= day {
      spotting_leaves_the_window(
        made_by(plain, day),
        made_by(spotted, day),
        made_by(plain[..at], day).size,
      )
    }
  }
}

// When a period was first marked, the spotting either hadn't been logged, or was the only
// difference.
proof fn same_earlier_windows(plain: Journal, spotted: Journal, at: Int, start: Int) {
  require adds_spotting(plain.entries, spotted.entries, at)
  require is_dated_in_order(spotted.entries[at], plain.entries[..at])
  require can_be_predicted(plain, start) and can_be_predicted(spotted, start)

  spec a = plain.before_marking(start).entries
  spec b = spotted.before_marking(start).entries
  claim every day: Int {
    forecast_from(made_by(a, day)) == forecast_from(made_by(b, day))
  }

  if not identical(a, b) { same_windows(a, b, at) }
}

proof fn same_last_window(
  plain: [Entry],
  spotted: [Entry],
  a: Prediction?,
  b: Prediction?,
  previous: Span,
  start: Int,
) {
  require fits_in_a_list(plain) and fits_in_a_list(spotted)
  require has_none_in_advance(plain) and has_none_in_advance(spotted)
  require every day: Int {
    window_on(plain, day, previous) == window_on(spotted, day, previous)
  }

  require is_last_given(a, plain, previous, start) and is_last_given(b, spotted, previous, start)
  require if a is some(given) { given.as_of < start }
  require if b is some(given) { given.as_of < start }
  claim a?.window == b?.window
}

proof fn same_standing(plain: [Entry], spotted: [Entry], at: Int, cycle: Cycle) {
  require adds_spotting(plain, spotted, at)
  require standing_from(plain, cycle) returns _ and standing_from(spotted, cycle) returns _
  claim standing_from(plain, cycle) == standing_from(spotted, cycle)

  unfold standing_from
  same_periods_and_answers(plain, spotted, at)
}

// The same entry logs a cycle, though it's one further along if the spotting came before it.
proof fn same_logging_entry(plain: [Entry], spotted: [Entry], at: Int, cycle: Cycle) {
  require adds_spotting(plain, spotted, at)
  claim if when_logged(plain, cycle) is some(count) {
    when_logged(spotted, cycle) == count + Int(count > at)
  } else {
    when_logged(spotted, cycle) is none
  }

  same_bleeding(plain, spotted, at)
  prove every day: Int { starts_on(plain, day) == starts_on(spotted, day) }
  if at < plain.size {
    same_logging_entry(plain[..plain.size - 1], spotted[..plain.size], at, cycle)
  }
}

proof fn same_standings(plain: [Entry], spotted: [Entry], at: Int, cycle: Cycle) {
  require adds_spotting(plain, spotted, at)
  require can_be_judged(plain, cycle) and can_be_judged(spotted, cycle)
  claim standing_from(plain, cycle) == standing_from(spotted, cycle)
  claim standing_when_logged(plain, cycle) == standing_when_logged(spotted, cycle)

  // The cycle stands the same now, and stood the same after the entry that logged it.
  same_standing(plain[..plain.size], spotted[..spotted.size], at, cycle)
  same_logging_entry(plain, spotted, at, cycle)
  if when_logged(plain, cycle) is some(count) {
    if count > at {
      same_standing(plain[..count], spotted[..count + 1], at, cycle)
    }
  }
}
