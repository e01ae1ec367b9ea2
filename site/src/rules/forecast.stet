// Predicts the days on which the next period is likely to start.
import ./cycles {
  Answers, Cycle, counted_by, current_cycles, cycles_between, latest, length_of, median_length,
  recent_counted, still_current, usual_length, was_paused,
}
import ./days { Span }
import ./journal { Entry, last_flow, replay }
import ./pauses { Pauses, is_paused_on, pause_since, starts_afresh_after }
import ./periods { clear_days }

// `after` is the latest period, and `basis` has the cycles that the window was worked out from.
pub data Forecast { after: Span, window: Span, basis: List<Cycle> }

// A few cycles understate how much they vary, so the fewer there are, the more days are added.
pub table margin(cycle_count: Int) -> Int {
  1    => 3
  2    => 2
  else => 1
}

// The page's rule for the window, with its numbers written out so that a slip in the code's shows.
spec fn is_likely_start(day: Int, period: Span, basis: [Cycle]) -> Bool {
  day > period.last + 7 and is_likely_length(day - period.first, basis)
}

spec fn is_likely_length(length: Int, basis: [Cycle]) -> Bool {
  if basis.is_empty() { return 21 <= length <= 35 }
  spare = max(4 - basis.size, 1)
  (any cycle in basis { length_of(cycle) - spare <= length })
    and any cycle in basis { length <= length_of(cycle) + spare }
}

// Returns the shortest and the longest that the next cycle is likely to be.
fn likely_lengths(basis: [Cycle]) -> (Int, Int) {
  claim every cycle in basis { result.0 < cycle.length() < result.1 }
  claim result.0 < result.1

  lengths = basis.map(cycle => cycle.length())
  (some(shortest), some(longest)) =
    (lengths.min(), lengths.max()) else return (cycles.typical_shortest, cycles.typical_longest)

  (shortest - margin(basis.size), longest + margin(basis.size))
}

// Returns none if the bleeding has gone on so long that no period could start on any likely day.
fn window_after(period: Span, basis: [Cycle]) -> Span? {
  claim if result is some(window) { period.last + clear_days < window.first <= window.last }
  claim every day: Int {
    (result?.has(day) == true) == is_likely_start(day, period, basis)
  }

  (shortest, longest) = likely_lengths(basis)
  first = max(period.first + shortest, period.last + clear_days + 1)
  last = period.first + longest
  if first > last { return none }
  Span { first, last }
}

pub fn predict(periods: [Span], answers: Answers, pauses: Pauses) -> Forecast? {
  // Once a pause begins, there's no window until a period starts after it.
  spec is_waiting = periods.last() is some(period)
    and any day: Int { day >= period.first and is_paused_on(day, pauses) }

  claim if is_waiting { result is none }

  // Otherwise every likely day is in the window, and no other is. So there's a window if any day is
  // likely.
  claim if periods.last() is some(period) and not is_waiting {
    measured = still_current(cycles_between(periods), pauses)
    recent = latest(6, counted_by(measured, answers, usual_length(measured, answers)))
    (every day: Int {
      (result?.window.has(day) == true) == is_likely_start(day, period, recent)
    }) and if result is some(forecast) { forecast.basis == recent }
  }

  // The window depends on nothing but the latest period and the cycles in its basis.
  claim if result is some(forecast) {
    periods.last() == forecast.after
      and window_after(forecast.after, forecast.basis) == forecast.window
  }

  // No cycle is in the basis while it's being queried, or once she has left it out.
  claim if result is some(forecast) {
    usual = usual_length(current_cycles(cycles_between(periods), pauses), answers)
    every cycle in forecast.basis { cycles.standing_of(cycle, answers, usual) == :counted }
  }

  // The harm to rule out is that a forgotten entry silently pushes the window weeks late.
  claim if result is some(forecast) {
    every cycle in forecast.basis {
      cycle.length() < 2 * median_length(forecast.basis) or answers.get(cycle) == :real
    }
  }

  // Another is that a pregnancy, or the cycles that she has put behind her, shape the window.
  claim if result is some(forecast) {
    every cycle in forecast.basis {
      not was_paused(cycle, pauses) and not starts_afresh_after(cycle.start, pauses)
    }
  }

  after = try periods.last()
  if pause_since(after.first, pauses) is not none { return none }
  measured = current_cycles(cycles_between(periods), pauses)
  basis = recent_counted(measured, answers, usual_length(measured, answers))
  Forecast { after, window: try window_after(after, basis), basis }
}

// Returns what the page predicts when it has just these entries.
pub fn forecast_from(entries: [Entry]) -> Forecast? {
  claim result
    == predict(replay(entries).periods(), replay(entries).answers, replay(entries).pauses)
  claim if result is some(shown) { last_flow(entries, shown.after.last).is_bleeding }

  facts = replay(entries)
  predict(facts.periods(), facts.answers, facts.pauses)
}

pub proof fn order_of_pauses_is_ignored(periods: [Span], answers: Answers, a: Pauses, b: Pauses) {
  require every number: Int { a.get(number) == b.get(number) }
  require predict(periods, answers, a) returns _ and predict(periods, answers, b) returns _
  claim predict(periods, answers, a) == predict(periods, answers, b)

  unfold predict
  prove every day: Int { is_paused_on(day, a) == is_paused_on(day, b) }
  prove every day: Int { starts_afresh_after(day, a) == starts_afresh_after(day, b) }
  if not periods.is_empty() {
    prove identical(
      still_current(cycles_between(periods), a),
      still_current(cycles_between(periods), b),
    )
  }
}
