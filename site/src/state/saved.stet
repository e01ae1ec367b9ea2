// Her own diary, as the browser keeps it.
import storage
import ../rules/diary { Diary }
import ./offers

internal const slot_key = "diary"

// The `:unsent` area is the one that outlasts a crash of the browser. Nothing is ever sent from it.
live slot = storage.slot(
  slot_key,
  Diary(),
  area: :unsent,
  shows_notice: false,
  on.outside_change: offers.withdraw_after(:diary_replaced),
)

pub live diary = @slot.value
pub live has_failed = @slot.has_failed
pub live is_unreadable = @slot.is_unreadable

// What's stored in the diary's place, whether or not it can be read.
pub fn stored_text() -> Text? { Storage.get(:unsent, slot_key) }

// A slot sets aside copies of any text that it couldn't fully read, under keys that extend its own.
internal fn stored_keys() -> List<Text> {
  Storage.keys(:unsent).filter(key => key.cut('.').0 == slot_key)
}

internal fn change(make_change: pure fn(edit Diary)) { @slot.change(make_change) }

internal fn replace_with(other: Diary) { @slot.set(other) }

internal fn erase() {
  @slot.set(Diary())
  for key in stored_keys() { _ = Storage.set(:unsent, key, none) }
}
