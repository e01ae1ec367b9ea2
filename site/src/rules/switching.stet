// What the switch "Not a period" does while it's on, and that it leaves no trace once it's off.
import ./days { Day }
import ./forecast { forecast_from }
import ./journal {
  Entry, adds_a_flow, flow_leaves_answers_and_pauses, is_non_period, is_without_switch, replay,
  switch_leaves_answers_and_pauses, switch_leaves_the_days,
}
import ./meaning { can_be_grouped, same_days_give_same_periods }

// While it's on, she has the periods and the next window that she'd get by clearing the day.
pub proof fn non_period_counts_as_clear(entries: [Entry], cleared: [Entry], day: Day) {
  require is_non_period(entries, day) and adds_a_flow(entries, cleared, entries.size)
  require cleared[entries.size].change == :flow(day, :dry)
  require can_be_grouped(entries) and can_be_grouped(cleared)
  require forecast_from(entries) returns _ and forecast_from(cleared) returns _

  claim identical(replay(entries).periods(), replay(cleared).periods())
  claim forecast_from(entries) == forecast_from(cleared)

  flow_leaves_answers_and_pauses(entries, cleared, entries.size)
  same_days_give_same_periods(entries, cleared)
  unfold forecast_from
}

// `plain` is the journal as it would be if this day's switch had never been turned on.
pub proof fn switch_leaves_no_trace(entries: [Entry], plain: [Entry], day: Day) {
  require is_without_switch(entries, plain, day) and not is_non_period(entries, day)
  require can_be_grouped(entries) and can_be_grouped(plain)
  require forecast_from(entries) returns _ and forecast_from(plain) returns _

  spec a = replay(entries)
  spec b = replay(plain)
  claim every other: Day {
    a.flow_on(other) == b.flow_on(other) and a.non_periods.has(other) == b.non_periods.has(other)
  }

  claim identical(a.answers, b.answers) and identical(a.pauses, b.pauses)
  claim identical(a.periods(), b.periods())
  claim forecast_from(entries) == forecast_from(plain)

  switch_leaves_the_days(entries, plain, day)
  switch_leaves_answers_and_pauses(entries, plain, day)
  same_days_give_same_periods(entries, plain)
  unfold forecast_from
}
