// A backup is the whole diary, including when each entry was made, so the scorecard survives a
// move.
import json
import ./diary { Diary }
import ./journal { Entry, has_none_in_advance, last_pause }
import ./pauses { Pauses, are_in_order, refusal_of }

pub fn write_backup(kept: Diary) -> Text { json.encode(kept) }

// Returns none for a file that isn't a backup, or that has what the page could never have logged.
pub fn read_backup(text: Str) -> Diary? {
  claim if result is some(kept) { has_none_in_advance(kept.journal.entries) }
  claim if result is some(kept) { are_in_order(kept.facts().pauses) }

  kept = try json.try_decode<Diary>(text)
  if kept.journal.entries.any(is_marked_in_advance) { return none }
  if pauses_allowed_by(kept.journal.entries) is none { return none }
  if kept.notes.any((_, note) => Set.of(note.symptoms).size < note.symptoms.size) { return none }
  kept
}

fn is_marked_in_advance(entry: Entry) -> Bool {
  match entry.change {
    :flow(day, flow) => flow != :dry and day > entry.logged_on
    :not_a_period(day, _) => day > entry.logged_on
    else => false
  }
}

// Returns the pauses that these entries leave, or none if the page would have refused one of them.
fn pauses_allowed_by(entries: [Entry]) -> Pauses? {
  claim if result is some(allowed) {
    are_in_order(allowed)
      and every number: Int { allowed.get(number) == last_pause(entries, number) }
  }

  var known = Pauses()
  for entry in entries {
    match entry.change {
      :pause(number, some(wanted)) => {
        if refusal_of(known, known.get(number), wanted, entry.logged_on) is not none { return none }
        known[number] = wanted
      }
      :pause(number, none) => _ = known.swap_remove(number)
      else => {}
    }
  }

  known
}
