// Every change to the diary goes through this file.
import locale
import widgets/toasts
import ../rules/cycles { Answer, Cycle }
import ../rules/days { Day, date_of }
import ../rules/diary { Diary }
import ../rules/pauses { Pause, Refusal, number_of, refusal_of }
import ../rules/periods { Flow }
import ./clock
import ./damaged
import ./saved
import ./store

// An Undo that's still on offer mustn't be applied to a diary that has since been replaced.
internal fn withdraw_undo() {
  mark_with_undo.stop()
  answer_with_undo.stop()
}

// This, `set_non_period` and `set_answer` withdraw an earlier Undo, which could take back the new
// choice too.
pub fn set_flow(day: Day, flow: Flow) {
  mark_with_undo.stop()
  record_flow(day, flow)
}

fn record_flow(day: Day, flow: Flow) {
  today = clock.refresh()
  store.change(it => it.set_flow(day, flow, today))
}

pub fn set_non_period(day: Day, is_on: Bool) {
  mark_with_undo.stop()
  today = clock.refresh()
  store.change(it => it.set_non_period(day, is_on, today))
}

// A tap on the calendar is easy to make by accident, so the latest one can be undone.
pub action mark_with_undo(day: Day, flow: Flow) {
  restart if running

  (before, was_non_period) = (store.facts.flow_on(day), store.facts.non_periods.has(day))
  record_flow(day, flow)
  date = locale.date(date_of(day), :month_and_day)
  news = if flow == :dry { "Cleared {date}" } else { "Marked bleeding on {date}" }
  wants_undo = await toasts.show_with_button(news, "Undo", duration: 6s)
  if not wants_undo { return }
  today = clock.refresh()
  store.change(it => it.mark(day, before, was_non_period, today))
}

// This has no Undo, and withdraws a tap's, which she might take for one.
pub fn clear_future_day(day: Day) {
  mark_with_undo.stop()
  today = clock.refresh()
  store.change(it => it.clear_future_day(day, today))
}

pub fn set_answer(cycle: Cycle, answer: Answer?) {
  answer_with_undo.stop()
  record_answer(cycle, answer)
}

fn record_answer(cycle: Cycle, answer: Answer?) {
  today = clock.refresh()
  store.change(it => it.set_answer(cycle, answer, today))
}

pub action answer_with_undo(cycle: Cycle, answer: Answer) {
  restart if running

  record_answer(cycle, answer)
  effect = if answer == :real { "now counts toward" } else { "is left out of" }
  news = "The {cycle.length()}-day cycle {effect} predictions"
  if await toasts.show_with_button(news, "Undo") { record_answer(cycle, none) }
}

// This and `remove_pause` withdraw an answer's Undo, since its cycle may now be paused or gone.
pub fn set_pause(was: Pause?, wanted: Pause) -> Refusal? {
  today = clock.refresh()
  if refusal_of(store.facts.pauses, was, wanted, today) is some(refusal) { return refusal }
  answer_with_undo.stop()
  store.change(it => it.set_pause(was, wanted, today))
  none
}

// Returns false if another tab has changed or removed it.
pub fn remove_pause(pause: Pause) -> Bool {
  if number_of(pause, store.facts.pauses) is none { return false }
  answer_with_undo.stop()
  today = clock.refresh()
  store.change(it => it.remove_pause(pause, today))
  true
}

pub fn set_symptom(day: Day, name: Str, is_present: Bool) {
  store.change(it => it.set_symptom(day, name, is_present))
}

pub fn set_text(day: Day, text: Str) { store.change(it => it.set_text(day, text)) }

pub fn restore(backup: Diary) {
  withdraw_undo()
  saved.replace_with(backup)
}

pub fn erase() {
  withdraw_undo()
  saved.erase()
  damaged.look_again()
}
