// Which last day "End the pause" suggests. A day's button and the pause's own each have a rule.
import ./days { Day, Span }
import ./journal { Facts }
import ./pauses { Pause, Pauses, apart_from }
import ./periods { NonPeriods, find_periods, is_bleeding_on, is_passed_over, starts_period }

part proofs/pause_ending

// Bleeding is recent if it has a day among this many, of which today is the last.
const recent_days = 7

// `latest_began` is the first day of her latest bleeding, if that's the reason for the suggestion.
pub data Suggestion { last: Day, latest_began: Day? = none }

// For the button in a day's panel, or in a tap's message. It lets the bleeding on `day` start a
// period when it began. If that day is itself not a period, it may have begun on any that had some.
pub fn suggest_for_day_button(facts: Facts, pause: Pause, day: Day) -> Suggestion {
  passed_over = if facts.non_periods.has(day) { NonPeriods() } else { facts.non_periods }
  runs = find_periods(facts.flows, passed_over, Map())
  began = runs.last_where(it => it.has(day))?.first else day
  Suggestion { last: max(began - 1, pause.first) }
}

// For the buttons at the top and under Pauses, where she hasn't picked out any bleeding.
pub fn suggest_for_pause_button(facts: Facts, pause: Pause, today: Day) -> Suggestion {
  claim every began: Int {
    if ends_pause(began, facts, pause, today) {
      result.last == began - 1 and result.latest_began == began
    }
  }

  claim if result.latest_began is some(began) {
    ends_pause(began, facts, pause, today)
  } else {
    result.last == today
  }

  // So a pause that has begun is never given a day that would be refused.
  claim min(pause.first, today) <= result.last <= today

  others = apart_from(pause, facts.pauses)
  latest = find_periods(facts.flows, facts.non_periods, others).last()
    else return Suggestion { last: today }

  is_recent = latest.overlaps(Span { first: today - recent_days + 1, last: today })
  if not is_recent or latest.first <= pause.first { return Suggestion { last: today } }
  proof period_has_no_clear_week(facts, others, latest.first, latest.last, today)
  Suggestion { last: latest.first - 1, latest_began: latest.first }
}

// Whether her latest bleeding, as it would be grouped without `pause`, began on this day, after the
// pause's first, and has a day among the last seven. This has its own number for those, so that a
// slip in the code's shows.
spec fn ends_pause(began: Int, facts: Facts, pause: Pause, today: Day) -> Bool {
  others = apart_from(pause, facts.pauses)
  began > pause.first
    and starts_period(facts.flows, facts.non_periods, others, began)
    and (every later: Int {
      later <= began or not starts_period(facts.flows, facts.non_periods, others, later)
    })
    and has_period_day(facts, others, max(began, today - 6), today)
}

spec fn has_period_day(facts: Facts, pauses: Pauses, from: Int, to: Int) -> Bool {
  any day in from..=to {
    is_bleeding_on(facts.flows, day) and not is_passed_over(day, facts.non_periods, pauses)
  }
}
