// A backup is the whole diary, including when each entry was made, so the scorecard survives a
// move.
import json
import ./diary { Diary }
import ./journal { Entry, has_none_in_advance }

pub fn write_backup(kept: Diary) -> Text { json.encode(kept) }

// Returns none for a file that isn't a backup, or that has what the page could never have logged.
pub fn read_backup(text: Str) -> Diary? {
  claim if result is some(kept) { has_none_in_advance(kept.journal.entries) }

  kept = try json.try_decode<Diary>(text)
  if kept.journal.entries.any(is_marked_in_advance) { return none }
  if kept.notes.any((_, note) => Set.of(note.symptoms).size < note.symptoms.size) { return none }
  kept
}

fn is_marked_in_advance(entry: Entry) -> Bool {
  entry.change is :flow(day, flow) and flow != :dry and day > entry.logged_on
}
