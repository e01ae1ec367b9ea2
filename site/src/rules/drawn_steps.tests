// What she may do in the tests that compare two diaries. Each of those chooses the days itself.
import ../helpers { pause }
import ./cycles { Answer, cycles_between }
import ./days { Day }
import ./diary { Diary }
import ./forecast { Forecast, predict }
import ./patterns { Pattern, line_up }
import ./pauses { Pause, Sequel }
import ./periods { Flow }

// To bleed marks one day, and a period marks `period_length` of them.
pub type Action =
  | bleed
  | period
  | flow(Flow)
  | switch(Bool)
  | cramps
  | answer(Answer)
  | begin_pause
  | end_pause(Sequel)
  | add_pause(more_days: u8, sequel: Sequel)
  | remove_pause(which: u8)

pub const period_length = 3

// `later` moves today on, and `back` says how long before it the action's day is.
pub data Step { later: u8, back: u8, action: Action }
pub type Steps = List<Step> where it.size <= 60

pub fn act(edit kept: Diary, action: Action, day: Day, today: Day) {
  facts = kept.facts()
  entered = facts.pauses.values()
  match action {
    :bleed => kept.set_flow(day, :light, today)
    :period => for bled in day..day + period_length { kept.set_flow(bled, :medium, today) }
    :flow(flow) => kept.set_flow(day, flow, today)
    :switch(is_on) => kept.set_non_period(day, is_on, today)
    :cramps => kept.set_symptom(day, "Cramps", true)
    :answer(answer) => for cycle in cycles_between(facts.periods()).last_items(1) {
      kept.set_answer(cycle, answer, today)
    }
    :begin_pause => kept.set_pause(none, Pause { first: day }, today)
    :end_pause(sequel) => if entered.max_by(it => it.first) is some(was) {
      kept.set_pause(was, pause(was.first, day, sequel), today)
    }
    :add_pause(more_days, sequel) =>
      kept.set_pause(none, pause(day - more_days % 40, day, sequel), today)
    :remove_pause(which) => if not entered.is_empty() {
      kept.remove_pause(entered[which % entered.size], today)
    }
  }
}

// Gives `plain` the answer that's at `position` in the journal of `kept`, if one is. The two may
// have different cycles, so the same action wouldn't give the same answer.
pub fn copy_answer(kept: Diary, position: Int, edit plain: Diary) {
  entry = kept.journal.entries.get(position) else return
  if entry.change is :answer(cycle, answer) { plain.set_answer(cycle, answer, entry.logged_on) }
}

pub fn outlook_of(kept: Diary) -> (Forecast?, List<Pattern>) {
  facts = kept.facts()
  (
    predict(facts.periods(), facts.answers, facts.pauses),
    line_up(kept, facts.periods(), facts.pauses),
  )
}
