import test_tabs { BrowserTab, TabStorageArea, css, open_tab }
import ../helpers {
  choose_backup, day, diary_with, hits, open_with, seven_periods, take_backup_to_phone,
}
import ../rules/backup
import ../rules/pauses { Pause }
import ../rules/periods { Flow }

with test_tabs

const starts = ["2026-12-15", "2027-01-12", "2027-02-10"]

fn erase_in(tab: BrowserTab) {
  tab.click("Your data")
  tab.click("Erase everything")
  tab.click("Erase it")
}

test "a backup carries the notes and the scorecard to another device" {
  laptop = open_with(diary_with(starts))
  laptop.type("Note", "Café at noon")
  phone = take_backup_to_phone(laptop)
  expect phone.has_text(
    css("dialog"),
    "The backup has 3 periods, 12 days of bleeding or spotting and 1 day of notes.",
  )
  phone.click("Replace my diary")
  phone.reload()
  expect phone.value("Note") == "Café at noon"
  expect hits(phone) == "2 of 2"
}

test "a wrong file, or a change of mind, leaves the diary alone" {
  tab = open_with(diary_with(starts))
  tab.click("Your data")
  choose_backup(tab, `{}`)
  expect tab.has_text(css(".toast"), "That file isn’t a backup")
  choose_backup(tab, backup.write_backup(Diary()))
  tab.click("Cancel")
  tab.click("Erase everything")
  tab.press("escape")
  expect tab.is_visible(
    "Your diary has 3 periods, 12 days of bleeding or spotting and 0 days of notes."
  )
}

test "erasing leaves nothing stored, nothing to undo and nothing in another tab" {
  tab = open_with(diary_with(starts))
  other = open_tab("/")
  other.click("Feb 14, 2027")
  tab.click("Feb 15, 2027")
  erase_in(tab)
  expect tab.stored_keys(:unsent).is_empty() and tab.stored_keys(:local).is_empty()
  expect not tab.is_visible("Undo") and not other.is_visible("Undo")
  expect other.is_visible("Begin with your last period")
}

test "a diary that can't be read is reported and kept, until it's erased" {
  tab = open_tab("/")
  tab.store(:unsent, "diary", "half a diar")
  tab.click("Download what’s there")
  expect tab.downloads()[0].text() == "half a diar"

  tab.click("Cramps")
  expect tab.stored(:unsent, "diary.unread") == "half a diar"
  erase_in(tab)
  expect tab.stored_keys(:unsent).is_empty()
}

test "a diary that can't be read can still be downloaded after her next tap" {
  tab = open_tab("/")
  tab.store(:unsent, "diary", "half a diar")
  tab.click("Cramps")
  tab.reload()
  tab.click("Your data")
  tab.click("Download damaged diary 1")
  expect tab.downloads()[0].text() == "half a diar"
}

test "she's warned before she erases a diary that can't be read" {
  tab = open_tab("/")
  tab.store(:unsent, "diary", "half a diar")
  tab.click("Your data")
  tab.click("Erase everything")
  expect tab.has_text(css("dialog"), "It also removes 1 diary that couldn’t be read.")
}

test "erasing leaves no copy of a diary that was unreadable twice" {
  tab = open_tab("/")
  for text in ["half a diar", "half of anoth"] {
    tab.store(:unsent, "diary", text)
    tab.click("Cramps")
  }

  erase_in(tab)
  expect tab.stored_keys(:unsent) == []
}

// What a crash, a hand or another version of the page may have left in place of the diary.
type Mishap = cut_short | unknown_case | unknown_field

fn text_after(mishap: Mishap, note: Str) -> Text {
  var kept = diary_with(starts)
  kept.set_text(0, note)
  text = backup.write_backup(kept)
  match mishap {
    :cut_short => text[..text.size - 1]
    :unknown_case => text.replace("medium", "moderate")
    :unknown_field => text.replace(`"notes":`, `"moods":[],"notes":`)
  }
}

test "erasing leaves nothing in the browser, whatever has happened to the diary" {
  tab = open_tab("/")
  for round in 0..each(1, 4) {
    for mishap in Mishap.all {
      tab.store(:unsent, "diary", text_after(mishap, "round {round}"))
      tab.click("Cramps")
    }
  }

  tab.set_storage_full(each(false, true))
  erase_in(tab)
  for area in TabStorageArea.all { expect tab.stored_keys(area) == [] }
}

test "every diary that couldn't be read is on offer until it's erased, whatever she does next" {
  set_time_limit(120s)
  (tab, other) = (open_tab("/"), open_tab("/"))
  damaged = [text_after(:cut_short, "first"), text_after(:unknown_case, "second")]
  for text in [text_after(:unknown_field, "readable"), damaged[0]] {
    tab.store(:unsent, "diary", text)
    tab.click("Cramps")
  }

  tab.store(:unsent, "diary", damaged[1])
  tab.set_storage_full(each(false, true))
  if each(false, true) { tab.click("Heavy") }
  if each(false, true) { tab.reload() }
  tab.click("Your data")
  if each(false, true) {
    choose_backup(tab, backup.write_backup(Diary()))
    tab.click("Replace my diary")
  }

  for label in tab.texts(css(".damaged button")) { tab.click(label) }
  expect tab.downloads().map(file => file.text()).sorted() == damaged.sorted()

  erase_in(other)
  for either in [tab, other] { expect either.count(css(".damaged button")) == 0 }
}

test "she's told if a change couldn't be saved" {
  tab = open_tab("/")
  tab.set_storage_full(true)
  tab.click("Heavy")
  expect tab.has_text(css(".banner"), "couldn’t be saved")
  tab.click("Your data")
  expect tab.is_visible(
    "Your diary has 1 period, 1 day of bleeding or spotting and 0 days of notes."
  )
}

test "her own diary is out of reach while the sample shows, and intact afterward" {
  tab = open_with(diary_with(starts))
  tab.click("Your data")
  tab.click("Explore a sample diary")
  tab.click("Your data")
  expect not tab.is_visible("Erase everything")
  tab.click("Back to my diary")
  expect tab.is_visible(
    "Your diary has 3 periods, 12 days of bleeding or spotting and 0 days of notes."
  )
}

test "bleeding that's all Not a period is counted before it's erased or replaced" {
  usual = seven_periods()
  var kept = copy usual
  for bled, _ in usual.facts().flows { kept.set_non_period(bled, true, day("2027-03-01")) }
  here = "0 periods, 28 days of bleeding or spotting and 0 days of notes"

  tab = open_with(kept)
  tab.click("Your data")
  expect tab.texts(css(".contents")) == ["Your diary has {here}."]
  tab.click("Erase everything")
  expect tab.has_text(css("dialog"), "This removes {here} from this browser")
  tab.click("Cancel")
  choose_backup(tab, backup.write_backup(usual))
  expect tab.has_text(
    css("dialog"),
    "The backup has 7 periods, 28 days of bleeding or spotting and 0 days of notes. It replaces the {here} that",
  )
}

test "a day of spotting is counted until it's cleared" {
  tab = open_tab("/")
  for (flow, expected) in [
    ("Spotting", "0 periods, 1 day of bleeding or spotting and 0 days of notes"),
    ("None", "0 periods and 0 days of notes"),
  ] {
    tab.click("Calendar")
    tab.click(flow)
    tab.click("Your data")
    expect tab.texts(css(".contents")) == ["Your diary has {expected}."]
  }
}

// A flow is given to one of a few days, so that they're often changed or cleared again.
type Marks = List<(u8, Flow, Bool)>

test "any diary is described with all its days of bleeding or spotting" (
  marks: Marks,
  is_paused: Bool,
) {
  var kept = Diary(), has_flow = [false; 12]
  if is_paused { kept.set_pause(none, Pause { first: 0 }, 0) }
  for (number, flow, is_non_period) in marks {
    kept.mark(number % 12, flow, is_non_period, 12)
    has_flow[number % 12] = flow != :dry
  }

  periods = kept.facts().periods().size.with_noun("period", "periods")
  marked = match has_flow.count(it => it) {
    0 => ""
    1 => ", 1 day of bleeding or spotting"
    count => ", {count} days of bleeding or spotting"
  }

  expect contents(kept)
    == "{periods}{marked}{if is_paused { ", 1 pause" } else { "" }} and 0 days of notes"
}
