// The diary that's on show, and what follows from it. Every change to it goes through this file.
import storage
import ../rules/days { Day }
import ../rules/diary { Diary }
import ../rules/forecast { predict }
import ../rules/periods { Flow, find_periods }
import ./clock

// The `:unsent` area is the one that outlasts a crash of the browser. Nothing is ever sent from it.
live saved = storage.slot("diary", Diary(), area: :unsent)

pub live shown = @saved.value
pub live facts = @shown.facts()
pub live all_periods = find_periods(@facts.flows)
pub live next = predict(@all_periods, @facts.answers)

pub fn set_flow(day: Day, flow: Flow) {
  today = clock.refresh()
  @saved.change(it => it.set_flow(day, flow, today))
}

pub fn set_symptom(day: Day, name: Str, is_present: Bool) {
  @saved.change(it => it.set_symptom(day, name, is_present))
}

pub fn set_text(day: Day, text: Str) { @saved.change(it => it.set_text(day, text)) }
