// Lemmas for why the scorecard's two searches may skip the entries that they do.
part of scorecard

proof fn earlier_cutoff_decides(entries: [Entry], earlier: Int, later: Int) {
  require earlier <= later
  claim identical(made_by(made_by(entries, later), earlier), made_by(entries, earlier))

  if entries.size > 0 {
    earlier_cutoff_decides(entries[..entries.size - 1], earlier, later)
  }
}

proof fn bleeding_has_an_entry(entries: [Entry], day: Int) {
  require last_flow(entries, day).is_bleeding
  claim any entry in entries { entry.change is :flow(marked, _) and marked == day }
}

spec fn last_logging_day(entries: [Entry]) -> Int {
  require entries.size > 0
  claim every entry in entries { entry.logged_on <= result }
  claim any entry in entries { entry.logged_on == result }

  newest = entries[entries.size - 1].logged_on
  if entries.size == 1 { return newest }
  max(last_logging_day(entries[..entries.size - 1]), newest)
}

// A window only appears on a day when something is logged, and never before the period it follows.
proof fn window_dates_from_an_entry(entries: [Entry], day: Int, cutoff: Int, previous: Span) {
  require day <= cutoff and has_none_in_advance(entries)
  require window_on(entries, day, previous) is not none
  claim any entry in made_by(entries, cutoff) {
    previous.first <= entry.logged_on <= day
      and window_on(made_by(entries, cutoff), entry.logged_on, previous) is not none
      and every between in entry.logged_on..=day {
        identical(made_by(entries, between), made_by(entries, day))
      }
  }

  known = made_by(entries, day)
  if forecast_from(known) is some(shown) {
    bleeding_has_an_entry(known, shown.after.last)
    logged_on = last_logging_day(known)
    prove previous.first <= logged_on <= day
    prove every between in logged_on..=day { identical(made_by(entries, between), known) } by {
      filter_all(known, entry => entry.logged_on <= between)
      earlier_cutoff_decides(entries, between, day)
    }

    earlier_cutoff_decides(entries, logged_on, cutoff)
    prove identical(made_by(entries, logged_on), known)
    prove any entry in made_by(entries, cutoff) { entry.logged_on == logged_on }
  }
}
