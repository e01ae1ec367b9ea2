import test_tabs { BrowserTab, css }
import ../helpers { bleed, day, diary_of_cycles, open_with, pause }
import ../rules/cycles { Cycle }
import ../rules/diary { Diary }
import ../rules/pauses { Pause, Sequel }

with test_tabs

// She gave birth in July 2026. If there's a sequel, she paused the diary at the time.
fn diary_with_a_birth(sequel: Sequel?) -> Diary {
  var kept = diary_of_cycles([28; 6], latest: "2025-10-05")
  begun = Pause { first: day("2025-11-02") }
  if sequel is not none { kept.set_pause(none, begun, day("2025-11-15")) }
  bleed(edit kept, day("2026-07-12"), length: 21)
  if sequel is some(chosen) {
    kept.set_pause(begun, pause(begun.first, day("2026-11-28"), chosen), day("2026-11-29"))
  }

  for start in ["2026-11-29", "2027-01-08", "2027-02-15"] { bleed(edit kept, day(start)) }
  for date in ["2025-09-04", "2025-10-02"] { kept.set_symptom(day(date), "Bloating", true) }
  for date in ["2026-11-25", "2027-01-06", "2027-02-13"] {
    kept.set_symptom(day(date), "Headache", true)
  }

  kept
}

fn read_on(tab: BrowserTab, screen: Str, selector: Str) -> List<Text> {
  tab.click(css("[role=tab]", text: screen))
  tab.texts(css(selector))
}

// The window or what stands in its place, with the cycle day and any query.
fn outlook(tab: BrowserTab) -> List<Text> {
  read_on(tab, "Calendar", ".dial .count, .outlook h2, .query h2")
}

fn standings(tab: BrowserTab) -> List<Text> { read_on(tab, "Cycles", ".badge") }

fn scores(tab: BrowserTab) -> List<Text> { read_on(tab, "Scorecard", "tbody tr") }

fn hits(tab: BrowserTab) -> Text { read_on(tab, "Scorecard", ".stats dd")[0] }

fn symptoms(tab: BrowserTab) -> List<Text> { read_on(tab, "Symptoms", "td:not(.drawing)") }

const carried_on_scores: List<Text> = [
  "Feb 15, 2027 Feb 4 – Feb 18 Jan 11 In the window",
  "Jan 8, 2027 Dec 26 – Dec 28 Dec 2 11 days after",
  "Nov 29, 2026 Nov 1 – Nov 3 Oct 8 Not scored: paused",
]

test "after she carries on, a birth starts no period, and her earlier cycles still count" {
  tab = open_with(diary_with_a_birth(Sequel.carry_on))
  expect outlook(tab) == ["15", "Mar 14 – Mar 28"]
  expect read_on(tab, "Cycles", "tbody tr")[..5] == [
    "Feb 15, 2027 – 4 days Latest period",
    "Jan 8, 2027 38 days 4 days Counts",
    "Nov 29, 2026 40 days 4 days Counts",
    "Oct 5, 2025 420 days 4 days Left out: paused",
    "Sep 7, 2025 28 days 4 days Counts",
  ]
  expect scores(tab)[..3] == carried_on_scores and hits(tab) == "7 of 8"
  expect symptoms(tab)
    == ["Bloating", "3 days before", "2 of 10", "Headache", "2 days before", "2 of 10"]
}

fn expect_a_fresh_start(tab: BrowserTab) {
  expect outlook(tab) == ["15", "Mar 23 – Mar 29"]
  expect standings(tab)[..4] == ["Latest period", "Counts", "Counts", "Left out: paused"]
  expect standings(tab)[4..] == List.filled(6, Text("Before a fresh start"))
  expect tab.texts(css(".stats dd")) == ["38 days", "38 to 40 days", "4 days"]
  expect symptoms(tab) == ["Headache", "2 days before", "2 of 3"]
}

test "after she starts afresh, only the scorecard goes back beyond the pause" {
  tab = open_with(diary_with_a_birth(Sequel.start_afresh))
  expect_a_fresh_start(tab)
  expect scores(tab)[..3] == [
    "Feb 15, 2027 Feb 14 – Feb 20 Jan 11 In the window",
    "Jan 8, 2027 Dec 20 – Jan 3 Dec 2 5 days after",
    carried_on_scores[2],
  ]
  expect hits(tab) == "7 of 8"
}

test "paused days are marked, and there's no cycle day from a pause until the next period" {
  var kept = diary_of_cycles([28], latest: "2027-02-01")
  bleed(edit kept, day("2027-02-25"), length: 1)
  kept.set_pause(none, pause(day("2027-02-10"), day("2027-02-12")), day("2027-03-01"))
  tab = open_with(kept)
  expect tab.texts(css(".day.paused .date")) == ["10", "11", "12"]
  expect tab.texts(css(".legend li")).last() == "Paused"

  tab.click("Add notes")
  places = ["Feb 9, 2027", "Feb 10, 2027, paused", "Feb 13, 2027", "Feb 26, 2027"].map(label => {
    tab.click(label)
    tab.texts(css("#day-panel hgroup p"))[0]
  })

  expect places == [
    "20 days ago · Cycle day 9",
    "19 days ago · Paused",
    "16 days ago",
    "3 days ago · Cycle day 2",
  ]
}

test "a paused cycle shows the answer that it had, which can't be changed" {
  var kept = diary_of_cycles([28, 35])
  today = day("2027-03-01")
  kept.set_answer(Cycle { start: day("2027-01-06"), next_start: day("2027-02-10") }, :real, today)
  kept.set_pause(none, pause(day("2027-02-09"), day("2027-02-09")), today)
  tab = open_with(kept)
  expect standings(tab) == ["Latest period", "Left out: paused", "Counts"]
  tab.click("Options for the cycle from Jan 6, 2027")
  expect tab.texts(css("[role=menu] [aria-checked=true]")) == ["It’s right: count it"]
  expect tab.texts(css("[role=menuitemradio]")).map(label => tab.is_disabled(label)) == [true; 4]
}
