// Saved diaries that couldn't be read, which she can download and may be able to repair.
import json
import storage
import ../rules/diary { Diary }
import ./saved { slot_key }

// Each stays here even if she has begun another since.
pub var texts = find_texts()
live other_tabs = storage.watch(slot_key, on.outside_change: look_again())

internal fn look_again() { @texts = find_texts() }

fn find_texts() -> List<Text> {
  var found = saved.stored_keys()
    .filter(key => key.starts_with("{slot_key}.unread"))
    .filter_map(key => Storage.get(:unsent, key))

  // The slot only sets a text aside as it saves over it.
  if saved.stored_text() is some(text) and json.try_decode<Diary>(text) is none { found.push(text) }

  found
}
