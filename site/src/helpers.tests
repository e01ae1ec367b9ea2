// Shared by the page tests, whose clock starts on Monday, March 1, 2027.
import json
import test_tabs { BrowserTab, css, open_tab }
import time { Date }
import ./rules/days { Day, day_of }
import ./rules/diary { Diary }
import ./rules/pauses { Ending, Pause, Pauses, Sequel }

pub fn day(text: Str) -> Day {
  date = Date.parse(text) else panic("not a date")
  day_of(date) else panic("not a diary's date")
}

// A diary with a period of four days from each of these dates, each day logged as it came.
pub fn diary_with(starts: [Str]) -> Diary { diary_from(starts.map(start => Int(day(start)))) }

// The same, with cycles of these lengths, oldest first, up to a period from `latest`.
pub fn diary_of_cycles(lengths: [Int], latest: Str = "2027-02-10") -> Diary {
  diary_from(List.filled_by(lengths.size + 1, i => day(latest) - lengths[i..].sum()))
}

fn diary_from(starts: [Int]) -> Diary {
  var kept = Diary()
  for start in starts { bleed(edit kept, start) }
  kept
}

pub fn bleed(edit kept: Diary, start: Int, length: Int = 4) {
  for bled in start..start + length { kept.set_flow(bled, :medium, bled) }
}

pub fn pause(first: Day, last: Day, sequel: Sequel = :carry_on) -> Pause {
  Pause { first, ending: Ending { last, sequel } }
}

// They're 28 days apart, and the latest is from February 8.
pub fn seven_periods() -> Diary { diary_of_cycles([28; 6], latest: "2027-02-08") }

// These cycles, up to a period from August 10, and a pause that's been on since September 7.
pub fn paused_since_september(lengths: [Int] = [28; 6]) -> Diary {
  var kept = diary_of_cycles(lengths, latest: "2026-08-10")
  kept.set_pause(none, Pause { first: day("2026-09-07") }, day("2026-09-07"))
  kept
}

pub fn numbered(listed: [Pause]) -> Pauses { Map.of(listed, it => (Int(it.first), it)) }

pub fn open_with(kept: Diary, browser: Str = "tab") -> BrowserTab {
  tab = open_tab("/", browser: browser)
  reload_with(tab, kept)
  tab
}

pub fn reload_with(tab: BrowserTab, kept: Diary) {
  tab.store(:unsent, "diary", json.encode(kept))
  tab.reload()
}

// A day's label begins with its date, as in "Feb 8", and goes on to say what's on it.
pub fn day_button(date: Str) -> Text { css(".day[aria-label^='{date},']") }

pub fn last_day_field() -> Text { css("dialog label:nth-of-type(2) > [type=date]") }

pub fn choose_backup(tab: BrowserTab, text: Str) {
  tab.add_file("backup.json", "application/json", text.bytes)
  tab.type(css("input[type=file]"), "backup.json")
}

// Downloads a backup and chooses it in another browser, whose tab is left asking for a yes.
pub fn take_backup_to_phone(tab: BrowserTab) -> BrowserTab {
  tab.click("Your data")
  tab.click("Download a backup")
  phone = open_tab("/", browser: "phone")
  phone.click("Your data")
  choose_backup(phone, tab.downloads()[0].text())
  phone
}

pub fn restore_on_phone(tab: BrowserTab) -> BrowserTab {
  phone = take_backup_to_phone(tab)
  phone.click("Replace my diary")
  phone
}

pub fn read_on(tab: BrowserTab, screen: Str, selector: Str) -> List<Text> {
  tab.click(css("[role=tab]", text: screen))
  tab.texts(css(selector))
}

// The window or what stands in its place, with the cycle day and any query.
pub fn outlook(tab: BrowserTab) -> List<Text> {
  read_on(tab, "Calendar", ".dial .count, .outlook h2, .query h2")
}

pub fn standings(tab: BrowserTab) -> List<Text> { read_on(tab, "Cycles", ".badge") }

pub fn scores(tab: BrowserTab) -> List<Text> { read_on(tab, "Scorecard", "tbody tr") }

// The figures at the top of Cycles or Scorecard.
pub fn figures(tab: BrowserTab, screen: Str) -> List<Text> { read_on(tab, screen, ".stats dd") }

pub fn hits(tab: BrowserTab) -> Text { figures(tab, "Scorecard")[0] }

pub fn symptoms(tab: BrowserTab) -> List<Text> { read_on(tab, "Symptoms", "td:not(.drawing)") }

pub fn fill_in(tab: BrowserTab, first: Str, last: Str, sequel: Sequel? = none) {
  tab.type("First day", first)
  tab.type(last_day_field(), last)
  if sequel is some(chosen) { tab.click(css("dialog label", showing: chosen.label)) }
  tab.click("Save")
}

pub fn add_pause(tab: BrowserTab, first: Str, last: Str, sequel: Sequel? = none) {
  tab.click("Calendar")
  tab.click("Add a past pause")
  fill_in(tab, first, last, sequel: sequel)
}
