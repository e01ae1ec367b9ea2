// The diary that's on show, and what follows from it. Every change to it goes through this file.
import json
import locale
import storage
import widgets/toasts
import ../rules/cycles {
  Answer, Cycle, Standing, current_cycles, current_standing, cycles_between, usual_length,
}
import ../rules/days { Day, date_of }
import ../rules/diary { Diary }
import ../rules/forecast { predict }
import ../rules/future_days { find_future_days }
import ../rules/pauses { Pause, Refusal, number_of, pause_since, refusal_of }
import ../rules/periods { Flow }
import ../rules/sample { sample_diary }
import ./clock

const slot_key = "diary"

// The `:unsent` area is the one that outlasts a crash of the browser. Nothing is ever sent from it.
live saved = storage.slot(
  slot_key,
  Diary(),
  area: :unsent,
  shows_notice: false,
  on.outside_change: withdraw_undo(),
)

// The text of each saved diary that couldn't be read, even if she has begun another since.
pub var damaged = find_damaged()
live other_tabs = storage.watch(slot_key, on.outside_change: @damaged = find_damaged())

// While the sample is on show, changes go to it, and nothing is saved.
var sample: Diary? = none

pub live has_save_failed = @saved.has_failed
pub live is_unreadable = @saved.is_unreadable
pub live is_sample = @sample is not none
pub live shown = @sample else @saved.value
pub live facts = @shown.facts()
pub live future_days = find_future_days(@facts, clock.today)
pub live all_periods = @facts.periods()
pub live all_cycles = cycles_between(@all_periods)

// The cycles that the usual length and the window may go by: the latest stretch's, unless paused.
pub live eligible_cycles = current_cycles(@all_cycles, @facts.pauses)
pub live usual = usual_length(@eligible_cycles, @facts.answers)
pub live queried = @all_cycles.filter(cycle => standing(cycle) == :queried)
pub live forecast = predict(@all_periods, @facts.answers, @facts.pauses)

// The pause that's on, or the last one if no period has started since.
pub live latest_pause = pause_since(@all_periods.last()?.first else Int.min_value(), @facts.pauses)
pub live running_pause = @facts.pauses.values().first_where(pause => pause.ending is none)

// Returns the pause that's still on, if `day` is in it.
pub fn running_pause_on(day: Day) -> Pause? {
  pause = try @running_pause
  if pause.first <= day { pause } else { none }
}

pub fn standing(cycle: Cycle) -> Standing {
  current_standing(cycle, @facts.answers, @facts.pauses, @usual)
}

fn change(make_change: pure fn(edit Diary)) {
  if edit @sample is some(made_up) { make_change(edit made_up) } else { @saved.change(make_change) }
}

// An Undo that's still on offer mustn't be applied to a diary that has since been replaced.
fn withdraw_undo() {
  mark_with_undo.stop()
  answer_with_undo.stop()
}

pub fn show_sample(is_shown: Bool) {
  withdraw_undo()
  @sample = if is_shown { sample_diary(clock.refresh()) } else { none }
}

// This, `set_non_period` and `set_answer` withdraw an earlier Undo, which could take back the new
// choice too.
pub fn set_flow(day: Day, flow: Flow) {
  mark_with_undo.stop()
  record_flow(day, flow)
}

fn record_flow(day: Day, flow: Flow) {
  today = clock.refresh()
  change(it => it.set_flow(day, flow, today))
}

pub fn set_non_period(day: Day, is_on: Bool) {
  mark_with_undo.stop()
  today = clock.refresh()
  change(it => it.set_non_period(day, is_on, today))
}

// A tap on the calendar is easy to make by accident, so the latest one can be undone.
pub action mark_with_undo(day: Day, flow: Flow) {
  restart if running

  (before, was_non_period) = (@facts.flow_on(day), @facts.non_periods.has(day))
  record_flow(day, flow)
  date = locale.date(date_of(day), :month_and_day)
  news = if flow == :dry { "Cleared {date}" } else { "Marked bleeding on {date}" }
  wants_undo = await toasts.show_with_button(news, "Undo", duration: 6s)
  if not wants_undo { return }
  today = clock.refresh()
  change(it => it.mark(day, before, was_non_period, today))
}

// This has no Undo, and withdraws a tap's, which she might take for one.
pub fn clear_future_day(day: Day) {
  mark_with_undo.stop()
  today = clock.refresh()
  change(it => it.clear_future_day(day, today))
}

pub fn set_answer(cycle: Cycle, answer: Answer?) {
  answer_with_undo.stop()
  record_answer(cycle, answer)
}

fn record_answer(cycle: Cycle, answer: Answer?) {
  today = clock.refresh()
  change(it => it.set_answer(cycle, answer, today))
}

pub action answer_with_undo(cycle: Cycle, answer: Answer) {
  restart if running

  record_answer(cycle, answer)
  effect = if answer == :real { "now counts toward" } else { "is left out of" }
  news = "The {cycle.length()}-day cycle {effect} predictions"
  if await toasts.show_with_button(news, "Undo") { record_answer(cycle, none) }
}

// This and `remove_pause` withdraw an answer's Undo, since its cycle may now be paused or gone.
pub fn set_pause(was: Pause?, wanted: Pause) -> Refusal? {
  today = clock.refresh()
  if refusal_of(@facts.pauses, was, wanted, today) is some(refusal) { return refusal }
  answer_with_undo.stop()
  change(it => it.set_pause(was, wanted, today))
  none
}

// Returns false if another tab has changed or removed it.
pub fn remove_pause(pause: Pause) -> Bool {
  if number_of(pause, @facts.pauses) is none { return false }
  answer_with_undo.stop()
  today = clock.refresh()
  change(it => it.remove_pause(pause, today))
  true
}

pub fn set_symptom(day: Day, name: Str, is_present: Bool) {
  change(it => it.set_symptom(day, name, is_present))
}

pub fn set_text(day: Day, text: Str) { change(it => it.set_text(day, text)) }

// A slot sets aside copies of any text that it couldn't fully read, under keys that extend its own.
fn stored_keys() -> List<Text> {
  Storage.keys(:unsent).filter(key => key.cut('.').0 == slot_key)
}

fn find_damaged() -> List<Text> {
  var texts = stored_keys()
    .filter(key => key.starts_with("{slot_key}.unread"))
    .filter_map(key => Storage.get(:unsent, key))

  // The slot only sets a text aside as it saves over it.
  if Storage.get(:unsent, slot_key) is some(text) and json.try_decode<Diary>(text) is none {
    texts.push(text)
  }

  texts
}

pub fn saved_text() -> Text { Storage.get(:unsent, slot_key) else "" }

pub fn restore(backup: Diary) {
  withdraw_undo()
  @saved.set(backup)
}

pub fn erase() {
  withdraw_undo()
  @saved.set(Diary())
  for key in stored_keys() { _ = Storage.set(:unsent, key, none) }
  @damaged = find_damaged()
}
