// Groups the days of bleeding into periods.
import ./days { Day, Span }
import ./pauses { Pauses, is_paused, is_paused_on }

// Bleeding starts a new period only after this many days without any.
pub const clear_days = 7

pub table Flow | label: Str | is_bleeding: Bool {
  dry          | "None"     | false
  spotting     | "Spotting" | false
  light        | "Light"    | true
  medium       | "Medium"   | true
  heavy        | "Heavy"    | true
}

pub type Bleeding = Flow where it.is_bleeding, "must be light, medium or heavy"

pub type Flows = Map<Day, Flow>

// The days of bleeding that she has said are not a period.
pub type NonPeriods = Set<Day>

pub spec fn is_bleeding_on(flows: Flows, day: Int) -> Bool {
  any logged, flow in flows { logged == day and flow is :light | :medium | :heavy }
}

pub spec fn is_passed_over(day: Int, non_periods: NonPeriods, pauses: Pauses) -> Bool {
  non_periods.has(day) or is_paused_on(day, pauses)
}

pub spec fn starts_period(flows: Flows, non_periods: NonPeriods, pauses: Pauses, day: Int) -> Bool {
  is_bleeding_on(flows, day)
    and not is_passed_over(day, non_periods, pauses)
    and every other, flow in flows {
      not (flow.is_bleeding and day - clear_days <= other < day)
        or is_passed_over(other, non_periods, pauses)
    }
}

// Returns the periods, oldest first, each from its first day of bleeding to its last. A day that's
// paused, or not a period, counts as one with no bleeding.
pub fn find_periods(flows: Flows, non_periods: NonPeriods, pauses: Pauses) -> List<Span> {
  // A period starts on just those days of bleeding that follow a clear week.
  claim every period in result { starts_period(flows, non_periods, pauses, period.first) }
  claim every day, _ in flows {
    if starts_period(flows, non_periods, pauses, day) {
      any period in result { period.first == day }
    }
  }

  // Every day of bleeding is in a period, and no day is in two.
  claim every day, flow in flows {
    if flow.is_bleeding and not is_passed_over(day, non_periods, pauses) {
      any period in result { period.has(day) }
    }
  }

  claim are_apart(result)
  claim every period in result { is_bleeding_on(flows, period.last) }

  // Spotting never starts a period, or makes one last longer.
  claim every day, flow in flows {
    if flow == :spotting {
      every period in result { period.first != day and period.last != day }
    }
  }

  // Nor does bleeding on a paused day.
  claim every period in result {
    not is_paused_on(period.first, pauses) and not is_paused_on(period.last, pauses)
  }

  // Nor does a day that she has said is not a period.
  claim every period in result {
    not non_periods.has(period.first) and not non_periods.has(period.last)
  }

  days = bleeding_days(flows, non_periods, pauses)
  periods = group(days)
  prove every day, _ in flows {
    if starts_period(flows, non_periods, pauses, day) {
      every other in days { not (day - clear_days <= other < day) }
    }
  }

  periods
}

pub spec fn are_apart(periods: [Span]) -> Bool {
  every later in 0..periods.size {
    periods[later].first <= periods[later].last
      and every earlier in 0..later { periods[earlier].last + clear_days < periods[later].first }
  }
}

fn bleeding_days(flows: Flows, non_periods: NonPeriods, pauses: Pauses) -> List<Day> {
  claim every day in result {
    flows.get(day) is some(flow)
      and flow.is_bleeding
      and not is_passed_over(day, non_periods, pauses)
  }

  claim every day, flow in flows {
    if flow.is_bleeding and not is_passed_over(day, non_periods, pauses) { result.has(day) }
  }

  claim result.is_sorted()

  flows.keys()
    .filter(
      day => flows[day].is_bleeding and not non_periods.has(day) and not is_paused(day, pauses)
    )
    .sorted()
}

fn group(days: [Day]) -> List<Span> {
  proved require days.is_sorted()
  claim are_apart(result)
  claim every period in result {
    any day in days { day == period.first }
  }

  claim every period in result {
    any day in days { day == period.last }
  }

  // Each of a period's days but the first has another in the week before it.
  claim every period in result {
    every day in days {
      if period.first < day <= period.last {
        any other in days { day - clear_days <= other < day }
      }
    }
  }

  claim every day in days {
    any period in result { period.has(day) }
  }

  var periods = List<Span>()
  for day in days {
    if edit periods.last() is some(latest) and day - latest.last <= clear_days {
      latest.last = day
    } else {
      periods.push(Span { first: day, last: day })
    }
  }

  periods
}
