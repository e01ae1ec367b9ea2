// Every change to the diary goes through this file, which dates it and withdraws any offer that it
// makes stale.
import ../rules/cycles { Answer, Cycle }
import ../rules/days { Day }
import ../rules/diary { Diary }
import ../rules/pauses { Pause, Refusal, number_of, refusal_of }
import ../rules/periods { Flow }
import ./clock
import ./damaged
import ./offers { withdraw_after }
import ./saved
import ./store

pub fn set_flow(day: Day, flow: Flow) {
  withdraw_after(:day_changed)
  today = clock.refresh()
  store.change(it => it.set_flow(day, flow, today))
}

pub fn set_non_period(day: Day, is_on: Bool) {
  withdraw_after(:day_changed)
  today = clock.refresh()
  store.change(it => it.set_non_period(day, is_on, today))
}

// Gives a day back its flow and its switch together.
pub fn put_back(day: Day, flow: Flow, is_non_period: Bool) {
  withdraw_after(:day_changed)
  today = clock.refresh()
  store.change(it => it.mark(day, flow, is_non_period, today))
}

pub fn clear_future_day(day: Day) {
  withdraw_after(:day_changed)
  today = clock.refresh()
  store.change(it => it.clear_future_day(day, today))
}

pub fn set_answer(cycle: Cycle, answer: Answer?) {
  withdraw_after(:answer_changed)
  today = clock.refresh()
  store.change(it => it.set_answer(cycle, answer, today))
}

pub fn set_pause(was: Pause?, wanted: Pause) -> Refusal? {
  today = clock.refresh()
  if refusal_of(store.facts.pauses, was, wanted, today) is some(refusal) { return refusal }
  withdraw_after(:pauses_changed)
  store.change(it => it.set_pause(was, wanted, today))
  none
}

// Returns false if another tab has changed or removed it.
pub fn remove_pause(pause: Pause) -> Bool {
  if number_of(pause, store.facts.pauses) is none { return false }
  withdraw_after(:pauses_changed)
  today = clock.refresh()
  store.change(it => it.remove_pause(pause, today))
  true
}

pub fn set_symptom(day: Day, name: Str, is_present: Bool) {
  store.change(it => it.set_symptom(day, name, is_present))
}

pub fn set_text(day: Day, text: Str) { store.change(it => it.set_text(day, text)) }

pub fn restore(backup: Diary) {
  withdraw_after(:diary_replaced)
  saved.replace_with(backup)
}

pub fn erase() {
  withdraw_after(:diary_replaced)
  saved.erase()
  damaged.look_again()
}
