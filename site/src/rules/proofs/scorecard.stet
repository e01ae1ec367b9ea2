// Lemmas for the scorecard. Most are about why its two searches may skip the entries that they do.
part of scorecard

proof fn earlier_cutoff_decides(entries: [Entry], earlier: Int, later: Int) {
  require earlier <= later
  claim identical(made_by(made_by(entries, later), earlier), made_by(entries, earlier))

  if entries.size > 0 {
    earlier_cutoff_decides(entries[..entries.size - 1], earlier, later)
  }
}

spec fn last_logging_day(entries: [Entry]) -> Int {
  require entries.size > 0
  claim every entry in entries { entry.logged_on <= result }
  claim any entry in entries { entry.logged_on == result }

  newest = entries[entries.size - 1].logged_on
  if entries.size == 1 { return newest }
  max(last_logging_day(entries[..entries.size - 1]), newest)
}

// A window only appears on a day when something is logged, and at most a week before the period
// that it follows now starts.
proof fn window_dates_from_an_entry(entries: [Entry], day: Int, cutoff: Int, previous: Span) {
  require day <= cutoff and has_none_in_advance(entries)
  require window_on(entries, day, previous) is not none
  claim any entry in made_by(entries, cutoff) {
    previous.first - 7 <= entry.logged_on <= day
      and window_on(made_by(entries, cutoff), entry.logged_on, previous) is not none
      and every between in entry.logged_on..=day {
        identical(made_by(entries, between), made_by(entries, day))
      }
  }

  known = made_by(entries, day)
  if forecast_from(known) is some(shown) {
    bleeding_has_an_entry(known, shown.after.last)
    logged_on = last_logging_day(known)
    prove every between in logged_on..=day { identical(made_by(entries, between), known) } by {
      filter_all(known, entry => entry.logged_on <= between)
      earlier_cutoff_decides(entries, between, day)
    }

    earlier_cutoff_decides(entries, logged_on, cutoff)
  }
}

proof fn needs_its_last_day(entries: [Entry], cycle: Cycle) {
  claim if when_logged(entries, cycle) is not none {
    any entry in entries { entry.change is :flow(day, _) and day == cycle.next_start }
  }
}

proof fn other_entries_add_no_cycle(entries: [Entry], cycle: Cycle) {
  require entries.size > 0
  claim if has_cycle(entries, cycle) and not has_cycle(entries[..entries.size - 1], cycle) {
    newest = entries[entries.size - 1].change
    newest is :pause(_, _)
      or (newest is :flow(day, _) | :not_a_period(day, _)
        and cycle.start - 7 <= day <= cycle.next_start)
  }
}

proof fn logging_lasts(entries: [Entry], count: Int, cycle: Cycle) {
  require 0 <= count <= entries.size
  claim if when_logged(entries[..count], cycle) is some(first) {
    when_logged(entries, cycle) == first
  }

  if count < entries.size { logging_lasts(entries[..entries.size - 1], count, cycle) }
}

spec fn width_of(score: Score) -> Int? {
  window = try score.prediction?.window
  window.last - window.first + 1
}

proof fn widths_add_up(scores: [Score]) {
  spec scored = scores.filter(score => missed_by(score) is not none)
  claim scored.filter_map(width_of).sum() == scores.sum(scored_width)
  claim if every score in scores { score.prediction is not none or missed_by(score) is none } {
    scored.filter_map(width_of).size == scored.size
  }

  if scores.size > 0 { widths_add_up(scores[..scores.size - 1]) }
}
