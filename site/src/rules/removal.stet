// A pause loses nothing. This compares a journal that has had one removed with the same journal
// as it would be if that pause had never been entered, changed or removed.
import ./days { Day }
import ./forecast { forecast_from, order_of_pauses_is_ignored }
import ./journal {
  Entry, last_pause, pause_leaves_the_answers, pause_leaves_the_days, replay, without_pause,
}
import ./meaning { can_be_grouped, paused_on, same_days_give_same_periods }

pub proof fn removed_pause_leaves_no_trace(entries: [Entry], plain: [Entry], number: Int) {
  require identical(plain, without_pause(entries, number)) and last_pause(entries, number) is none
  require can_be_grouped(entries) and can_be_grouped(plain)
  require forecast_from(entries) returns _ and forecast_from(plain) returns _

  spec a = replay(entries)
  spec b = replay(plain)
  claim every day: Day {
    a.flow_on(day) == b.flow_on(day) and a.non_periods.has(day) == b.non_periods.has(day)
  }

  claim every other: Int { a.pauses.get(other) == b.pauses.get(other) }
  claim identical(a.answers, b.answers) and identical(a.periods(), b.periods())
  claim forecast_from(entries) == forecast_from(plain)

  pause_leaves_the_days(entries, number)
  pause_leaves_the_answers(entries, plain, number)
  prove every day: Int { paused_on(entries, day) == paused_on(plain, day) }
  same_days_give_same_periods(entries, plain)
  unfold forecast_from
  order_of_pauses_is_ignored(a.periods(), a.answers, a.pauses, b.pauses)
}
