// All that the page saves, and the changes that can be made to it.
import json { Json }
import unicode
import ./cycles { Answer, Cycle, was_paused }
import ./days { Day }
import ./journal { Entry, Facts, Journal, has_none_in_advance, replay }
import ./pauses { Pause, are_in_order, number_of, refusal_of, unused_number }
import ./periods { Flow }

pub const common_symptoms: List<Text> = [
  "Cramps", "Headache", "Bloating", "Tender breasts", "Low mood", "Tiredness", "Acne", "Backache",
]

pub data Note { symptoms: List<Text> = [], text: Text = "" }

// No prediction depends on the notes, so they stay out of the journal, and a deleted one is gone.
pub type Diary { pub readonly journal: Journal, pub readonly notes: Map<Day, Note> }
  // Only these add to the journal, so no other change can move a window or a score.
  claim every method except [
    mark,
    set_flow,
    set_non_period,
    clear_future_day,
    set_answer,
    set_pause,
    remove_pause,
  ] { identical(@journal, old @journal) }
  claim every method {
    if has_none_in_advance(old @journal.entries) { has_none_in_advance(@journal.entries) }
  }

pub Diary is Json

pub fn Diary.new(log: Journal = Journal()) -> Diary { Diary { journal: log, notes: Map() } }

spec fn Diary.last_flow(self, day: Day) -> Flow { journal.last_flow(@journal.entries, day) }

spec fn Diary.is_non_period(self, day: Day) -> Bool { journal.is_non_period(@journal.entries, day) }

spec fn Diary.last_answer(self, cycle: Cycle) -> Answer? {
  journal.last_answer(@journal.entries, cycle)
}

spec fn Diary.last_pause(self, number: Int) -> Pause? {
  journal.last_pause(@journal.entries, number)
}

pub fn Diary.facts(self) -> Facts {
  claim every day: Day { result.flow_on(day) == @last_flow(day) }
  claim every day: Day { result.non_periods.has(day) == @is_non_period(day) }
  claim every cycle: Cycle { result.answers.get(cycle) == @last_answer(cycle) }
  claim every number: Int { result.pauses.get(number) == @last_pause(number) }

  replay(@journal.entries)
}

spec fn have_same_past(a: Diary, b: Diary, today: Day) -> Bool {
  every day: Int {
    if day < today { a.journal.logged_by(day) == b.journal.logged_by(day) }
  }
}

spec fn adds_just(entry: Entry, before: Diary, after: Diary) -> Bool {
  after.journal.entries == before.journal.entries + [entry] and identical(after.notes, before.notes)
}

spec fn have_same_other_days(a: Diary, b: Diary, day: Day) -> Bool {
  every other: Day {
    other == day
      or (a.last_flow(other) == b.last_flow(other)
        and a.is_non_period(other) == b.is_non_period(other))
  }
}

// Whether the only change, if any, is an entry that gives `day` this flow.
spec fn marks_just(day: Day, flow: Flow, before: Diary, after: Diary, today: Day) -> Bool {
  identical(after, before)
    or adds_just(Entry { logged_on: today, change: :flow(day, flow) }, before, after)
    or (flow.is_bleeding
      and adds_just(Entry { logged_on: today, change: :not_a_period(day, flow) }, before, after))
}

// Gives a day its flow and its switch at once. Only bleeding can be not a period, and a day that
// hasn't come yet is left alone.
pub fn Diary.mark(edit self, day: Day, flow: Flow, is_non_period: Bool, today: Day) {
  claim have_same_past(self, old self, today)
  claim if day > today {
    identical(self, old self)
  } else {
    @last_flow(day) == flow
      and @is_non_period(day) == (is_non_period and flow is :light | :medium | :heavy)
  }

  claim have_same_other_days(self, old self, day) and marks_just(day, flow, old self, self, today)

  known = @facts()
  is_on = is_non_period and flow.is_bleeding
  if day > today or (known.flow_on(day) == flow and known.non_periods.has(day) == is_on) { return }
  @journal.record(if is_on { :not_a_period(day, flow) } else { :flow(day, flow) }, today)
}

// A day stays not a period for as long as it has bleeding.
pub fn Diary.set_flow(edit self, day: Day, flow: Flow, today: Day) {
  claim have_same_past(self, old self, today)
  claim if day > today {
    identical(self, old self)
  } else {
    @last_flow(day) == flow
      and @is_non_period(day)
        == ((old self).is_non_period(day) and flow is :light | :medium | :heavy)
  }

  claim have_same_other_days(self, old self, day) and marks_just(day, flow, old self, self, today)

  @mark(day, flow, @facts().non_periods.has(day), today)
}

pub fn Diary.set_non_period(edit self, day: Day, is_on: Bool, today: Day) {
  spec flow = (old self).last_flow(day)
  claim have_same_past(self, old self, today)
  claim if day > today {
    identical(self, old self)
  } else {
    @is_non_period(day) == (is_on and flow is :light | :medium | :heavy)
  }

  // The day keeps its flow, and every note, answer and pause stays too.
  claim @last_flow(day) == flow
  claim have_same_other_days(self, old self, day) and marks_just(day, flow, old self, self, today)

  @mark(day, @facts().flow_on(day), is_on, today)
}

// This is kept apart from `set_flow`, so that no tap or Undo can clear such a day without asking.
// A day that has come is left alone.
pub fn Diary.clear_future_day(edit self, day: Day, today: Day) {
  claim have_same_past(self, old self, today)
  claim if day > today { @last_flow(day) == :dry } else { identical(self, old self) }
  claim have_same_other_days(self, old self, day)
  claim identical(self, old self)
    or adds_just(Entry { logged_on: today, change: :flow(day, :dry) }, old self, self)

  if day <= today or @facts().flow_on(day) == :dry { return }
  @journal.record(:flow(day, :dry), today)
}

// A cycle with a paused day keeps the answer that it has.
pub fn Diary.set_answer(edit self, cycle: Cycle, answer: Answer?, today: Day) {
  claim have_same_past(self, old self, today)
  claim if was_paused(cycle, (old self).facts().pauses) {
    identical(self, old self)
  } else {
    @last_answer(cycle) == answer
  }

  claim every other: Cycle {
    other == cycle or @last_answer(other) == (old self).last_answer(other)
  }

  claim identical(self, old self)
    or adds_just(Entry { logged_on: today, change: :answer(cycle, answer) }, old self, self)

  known = @facts()
  if cycle.is_paused(known.pauses) or known.answers.get(cycle) == answer { return }
  @journal.record(:answer(cycle, answer), today)
}

// Whether the only change is an entry that turns the pause `was` into `now`.
spec fn swaps_pause(was: Pause?, now: Pause?, before: Diary, after: Diary, today: Day) -> Bool {
  after.journal.entries.last() is some(entry)
    and entry.logged_on == today
    and adds_just(entry, before, after)
    and entry.change is :pause(number, pause)
    and pause == now
    and before.last_pause(number) == was
}

// Puts `wanted` in the place of `was`, or adds it if that's none. One that's refused changes
// nothing.
pub fn Diary.set_pause(edit self, was: Pause?, wanted: Pause, today: Day) {
  claim have_same_past(self, old self, today)
  claim if was == wanted or refusal_of((old self).facts().pauses, was, wanted, today) is not none {
    identical(self, old self)
  } else {
    swaps_pause(was, wanted, old self, self, today)
  }

  claim if are_in_order((old self).facts().pauses) { are_in_order(@facts().pauses) }

  known = @facts().pauses
  if was == wanted or refusal_of(known, was, wanted, today) is not none { return }
  number = match was {
    some(pause) => number_of(pause, known) else panic("a pause that's gone is refused")
    none => unused_number(known, @journal.entries.size)
  }

  @journal.record(:pause(number, wanted), today)
}

pub fn Diary.remove_pause(edit self, pause: Pause, today: Day) {
  claim have_same_past(self, old self, today)
  claim if any number: Int { (old self).last_pause(number) == pause } {
    swaps_pause(pause, none, old self, self, today)
  } else {
    identical(self, old self)
  }

  number = number_of(pause, @facts().pauses) else return
  @journal.record(:pause(number, none), today)
}

pub fn Diary.note_on(self, day: Day) -> Note { @notes.get(day) else Note {} }

fn Diary.put_note(edit self, day: Day, note: Note) {
  if note == Note {} { _ = @notes.swap_remove(day) } else { @notes[day] = note }
}

spec fn have_same_other_notes(a: Diary, b: Diary, day: Day) -> Bool {
  every other: Day { other == day or a.notes.get(other) == b.notes.get(other) }
}

pub fn Diary.set_text(edit self, day: Day, text: Str) {
  claim have_same_other_notes(self, old self, day)
  claim @note_on(day).text == text and @note_on(day).symptoms == (old self).note_on(day).symptoms

  @put_note(day, Note { ..@note_on(day), text })
}

pub fn Diary.set_symptom(edit self, day: Day, typed: Str, is_present: Bool) {
  spec before = (old self).note_on(day)
  spec meant = (old self).usual_spelling(typed)
  claim have_same_other_notes(self, old self, day) and @note_on(day).text == before.text
  claim @note_on(day).symptoms.has(meant) == (is_present and not meant.is_empty())
  claim every other in before.symptoms { other == meant or @note_on(day).symptoms.has(other) }
  claim every other in @note_on(day).symptoms { other == meant or before.symptoms.has(other) }

  name = @usual_spelling(typed)
  var note = @note_on(day)
  note.symptoms.retain(other => other != name)
  if is_present and not name.is_empty() { note.symptoms.push(name) }
  @put_note(day, note)
}

// Returns the symptoms that she has named herself, in order.
pub fn Diary.own_symptoms(self) -> List<Text> {
  claim every _, note in @notes {
    every name in note.symptoms { common_symptoms.has(name) or result.has(name) }
  }

  var names = List<Text>()
  for _, note in @notes {
    for name in note.symptoms {
      if not common_symptoms.has(name) and not names.has(name) { names.push(name) }
    }
  }

  names.sorted()
}

// "nausea" and "Nausea " have to be one symptom, or neither would show a pattern.
fn Diary.usual_spelling(self, typed: Str) -> Text {
  known = common_symptoms + @own_symptoms()
  known.first_where(name => unicode.name_key(name) == unicode.name_key(typed))
    else unicode.trim(typed)
}
