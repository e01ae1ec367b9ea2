import test_tabs { BrowserTab, css, open_tab, wait }
import ../helpers {
  add_pause, bleed, day, day_button, diary_of_cycles, fill_in, hits, last_day_field, open_with,
  outlook, pause, paused_since_september, read_on, restore_on_phone, scores, seven_periods,
  standings, symptoms,
}
import ../rules/cycles { Cycle }
import ../rules/diary { Diary }
import ../rules/pauses { Pause, Sequel }

with test_tabs

// She gave birth in July 2026. If there's a sequel, she paused the diary at the time.
fn diary_with_a_birth(sequel: Sequel?) -> Diary {
  var kept = diary_of_cycles([28; 6], latest: "2025-10-05")
  begun = Pause { first: day("2025-11-02") }
  if sequel is not none { kept.set_pause(none, begun, day("2025-11-15")) }
  bleed(edit kept, day("2026-07-12"), length: 21)
  if sequel is some(chosen) {
    kept.set_pause(begun, pause(begun.first, day("2026-11-28"), chosen), day("2026-11-29"))
  }

  for start in ["2026-11-29", "2027-01-08", "2027-02-15"] { bleed(edit kept, day(start)) }
  for date in ["2025-09-04", "2025-10-02"] { kept.set_symptom(day(date), "Bloating", true) }
  for date in ["2026-11-25", "2027-01-06", "2027-02-13"] {
    kept.set_symptom(day(date), "Headache", true)
  }

  kept
}

const carried_on_scores: List<Text> = [
  "Feb 15, 2027 Feb 4 – Feb 18 Jan 11 In the window",
  "Jan 8, 2027 Dec 26 – Dec 28 Dec 2 11 days after",
  "Nov 29, 2026 Nov 1 – Nov 3 Oct 8 Not scored: paused",
]

test "after she carries on, a birth starts no period, and her earlier cycles still count" {
  tab = open_with(diary_with_a_birth(Sequel.carry_on))
  expect outlook(tab) == ["15", "Mar 14 – Mar 28"]
  expect read_on(tab, "Cycles", "tbody tr")[..5] == [
    "Feb 15, 2027 – 4 days Latest period",
    "Jan 8, 2027 38 days 4 days Counts",
    "Nov 29, 2026 40 days 4 days Counts",
    "Oct 5, 2025 420 days 4 days Left out: paused",
    "Sep 7, 2025 28 days 4 days Counts",
  ]
  expect scores(tab)[..3] == carried_on_scores and hits(tab) == "7 of 8"
  expect symptoms(tab)
    == ["Bloating", "3 days before", "2 of 10", "Headache", "2 days before", "2 of 10"]
}

fn expect_a_fresh_start(tab: BrowserTab) {
  expect outlook(tab) == ["15", "Mar 23 – Mar 29"]
  expect standings(tab)[..4] == ["Latest period", "Counts", "Counts", "Left out: paused"]
  expect standings(tab)[4..] == List.filled(6, Text("Before a fresh start"))
  expect tab.texts(css(".stats dd")) == ["38 days", "38 to 40 days", "4 days"]
  expect symptoms(tab) == ["Headache", "2 days before", "2 of 3"]
}

test "after she starts afresh, only the scorecard goes back beyond the pause" {
  tab = open_with(diary_with_a_birth(Sequel.start_afresh))
  expect_a_fresh_start(tab)
  expect scores(tab)[..3] == [
    "Feb 15, 2027 Feb 14 – Feb 20 Jan 11 In the window",
    "Jan 8, 2027 Dec 20 – Jan 3 Dec 2 5 days after",
    carried_on_scores[2],
  ]
  expect hits(tab) == "7 of 8"
}

test "paused days are marked, and there's no cycle day from a pause until the next period" {
  var kept = diary_of_cycles([28], latest: "2027-02-01")
  bleed(edit kept, day("2027-02-25"), length: 1)
  kept.set_pause(none, pause(day("2027-02-10"), day("2027-02-12")), day("2027-03-01"))
  tab = open_with(kept)
  expect tab.texts(css(".day.paused .date")) == ["10", "11", "12"]
  expect tab.texts(css(".legend li")).last() == "Paused"

  tab.click("Add notes")
  places = ["Feb 9, 2027", "Feb 10, 2027, paused", "Feb 13, 2027", "Feb 26, 2027"].map(label => {
    tab.click(label)
    tab.texts(css("#day-panel hgroup p"))[0]
  })

  expect places == [
    "20 days ago · Cycle day 9",
    "19 days ago · Paused",
    "16 days ago",
    "3 days ago · Cycle day 2",
  ]
}

test "a paused cycle shows the answer that it had, which can't be changed" {
  var kept = diary_of_cycles([28, 35])
  today = day("2027-03-01")
  kept.set_answer(Cycle { start: day("2027-01-06"), next_start: day("2027-02-10") }, :real, today)
  kept.set_pause(none, pause(day("2027-02-09"), day("2027-02-09")), today)
  tab = open_with(kept)
  expect standings(tab) == ["Latest period", "Left out: paused", "Counts"]
  tab.click("Options for the cycle from Jan 6, 2027")
  expect tab.texts(css("[role=menu] [aria-checked=true]")) == ["It’s right: count it"]
  expect tab.texts(css("[role=menuitemradio]")).map(label => tab.is_disabled(label)) == [true; 4]
}

fn listed(tab: BrowserTab) -> List<Text> { read_on(tab, "Calendar", ".pauses .dates") }

test "a pause from memory improves the next window but no earlier one, and can be removed" {
  tab = open_with(diary_with_a_birth(none))
  without = scores(tab)
  add_pause(tab, "2025-11-02", "2026-11-28", sequel: Sequel.start_afresh)
  expect_a_fresh_start(tab)
  expect scores(tab) == scores(open_with(diary_with_a_birth(Sequel.carry_on), browser: "phone"))
  expect scores(tab).size == 9

  tab.click("Calendar")
  tab.click("Remove the pause for Nov 2, 2025 to Nov 28, 2026")
  tab.click("Cancel")
  expect listed(tab) == ["Nov 2, 2025 to Nov 28, 2026 Start afresh"]
  tab.click("Remove the pause for Nov 2, 2025 to Nov 28, 2026")
  tab.click("Remove it")
  expect tab.is_focused("Begin a pause") and listed(tab) == []
  expect outlook(tab) == ["15", "Mar 14 – Mar 28", "Did you miss an entry?"]
  expect read_on(tab, "Cycles", "tbody tr")[3..5]
    == ["Jul 12, 2026 140 days 21 days Missed entry?", "Oct 5, 2025 280 days 4 days Missed entry?"]
  expect scores(tab) == without and without.size == 10
  expect symptoms(tab).last_items(3) == ["Headache", "2 days before", "3 of 11"]
}

test "a fresh start leaves no figures or queries, and changes no score" {
  tab = open_with(diary_of_cycles([28, 28, 28, 56, 28, 28, 28], latest: "2027-01-04"))
  before = scores(tab)
  add_pause(tab, "2027-01-20", "2027-02-20", sequel: Sequel.start_afresh)
  expect outlook(tab) == ["Waiting for a period"] and tab.count(css(".in-window")) == 0
  expect standings(tab)[1..] == List.filled(7, Text("Before a fresh start"))
  expect tab.count(css(".stats")) == 0
  expect scores(tab) == before and hits(tab) == "6 of 6"
  expect before[3] == "Oct 12, 2026 Sep 13 – Sep 15 Aug 20 Not scored: missed entry?"

  tab.click("Cycles")
  tab.click("Options for the cycle from Aug 17, 2026")
  tab.click("It’s right: count it")
  expect standings(tab)[4] == "Before a fresh start" and hits(tab) == "6 of 7"
}

table OneDay | date: Str    | row: Str                                      | heading: Str           | result: Str {
  before     | "2027-02-09" | "Jan 6, 2027 35 days 4 days Left out: paused" | "Mar 9 – Mar 11"       | "Not scored: paused"
  first      | "2027-02-10" | "Jan 6, 2027 36 days 4 days Left out: paused" | "Mar 10 – Mar 12"      | "Not scored: paused"
  during     | "2027-02-12" | "Jan 6, 2027 35 days 4 days Counts"           | "Waiting for a period" | "6 days after"
}

test "a pause of one day, before a period, on its first day or during it" {
  var kept = diary_of_cycles([28, 28, 28, 28, 28, 35])
  longer = Cycle { start: day("2027-01-06"), next_start: day("2027-02-10") }
  if each(false, true) { kept.set_answer(longer, :real, day("2027-02-20")) }
  tab = open_with(kept)
  when = each(OneDay.all)
  add_pause(tab, when.date, when.date)
  expect outlook(tab).last() == when.heading
  expect read_on(tab, "Cycles", "tbody tr")[1] == when.row
  expect read_on(tab, "Scorecard", ".badge")[0] == when.result
}

const shared_day = "Two pauses can’t share a day, and you have one for Nov 2, 2025 to Nov 28, 2026."

test "an impossible pause is refused with its reason, and changes nothing" {
  tab = open_with(diary_with_a_birth(Sequel.carry_on))
  before = tab.stored(:unsent, "diary")
  tab.click("Add a past pause")
  for (first, last, reason) in [
    ("2027-03-02", "", "Mar 2, 2027 hasn’t come yet."),
    ("2027-02-20", "2027-03-02", "Mar 2, 2027 hasn’t come yet."),
    ("2027-02-20", "2027-02-19", "The last day can’t be before the first."),
    ("2026-11-28", "2026-12-05", shared_day),
    ("2025-06-01", "", shared_day),
    ("", "2025-06-01", "Give the pause a first day."),
    ("1899-12-31", "1900-01-01", "A pause needs days that have come, from the year 1900 on."),
  ] {
    fill_in(tab, first, last)
    expect tab.texts(css("dialog [role=alert]")) == [reason]
    expect tab.stored(:unsent, "diary") == before
  }

  fill_in(tab, "2026-11-29", "2026-12-05")
  expect listed(tab) == ["Nov 29 to Dec 5, 2026 Carry on", "Nov 2, 2025 to Nov 28, 2026 Carry on"]
}

test "after the device's date goes back, a pause still counts, and can be changed or removed" {
  var kept = diary_of_cycles([28])
  kept.set_pause(none, Pause { first: day("2028-02-20") }, day("2028-02-20"))
  tab = open_with(kept)
  expect outlook(tab) == ["Paused since Feb 20, 2028"]
  if each(false, true) {
    tab.click("Change the pause for Feb 20, 2028 onward")
    fill_in(tab, "2027-02-20", "")
    expect outlook(tab) == ["Paused since Feb 20, 2027"]
  } else {
    tab.click("Remove the pause for Feb 20, 2028 onward")
    tab.click("Remove it")
    expect outlook(tab) == ["20", "Mar 7 – Mar 13"]
  }
}

test "two tabs can't begin two pauses, or change one that the other has changed" {
  (first, second) = (open_tab("/"), open_tab("/"))
  for tab in [first, second] { tab.click("Begin a pause") }
  for tab in [first, second] { tab.click("Save") }
  expect second.has_text(css("dialog"), "you have one for Mar 1, 2027 onward.")
  second.click("Cancel")

  removes = each(false, true)
  second.click("{if removes { "Remove" } else { "Change" }} the pause for Mar 1, 2027 onward")
  first.click(css("#begin-or-end"))
  first.click("Save")
  if removes { second.click("Remove it") } else { fill_in(second, "2027-02-01", "") }
  expect second.is_visible("That pause has since been changed or removed in another tab.")
  expect listed(first) == ["Mar 1, 2027 Carry on"]
}

test "a pause withdraws an answer's Undo, stays out of the sample, and is erased with the diary" {
  tab = open_with(diary_of_cycles([28, 56]))
  tab.click("It’s right: count it")
  expect tab.is_visible("Undo")
  add_pause(tab, "2027-01-20", "2027-01-21")
  expect not tab.is_visible("Undo")

  tab.click("Your data")
  tab.click("Explore a sample diary")
  add_pause(tab, "2027-02-20", "")
  expect listed(tab) == ["Feb 20, 2027 onward Still on"]
  tab.click("Back to my diary")
  expect listed(tab) == ["Jan 20 to Jan 21, 2027 Carry on"]

  tab.click("Your data")
  tab.click("Erase everything")
  expect tab.has_text(
    css("dialog"),
    "This removes 3 periods, 12 days of bleeding or spotting, 1 pause and 0 days of notes",
  )
  tab.click("Erase it")
  expect listed(tab) == [] and tab.stored_keys(:unsent).is_empty()
}

// Her latest period was in August. She begins a pause from September, and then marks February 26.
fn open_and_bleed_in_a_pause() -> BrowserTab {
  tab = open_with(diary_of_cycles([28; 6], latest: "2026-08-10"))
  tab.click("Begin a pause")
  fill_in(tab, "2026-09-07", "")
  tab.click("Feb 26, 2027, paused")
  tab
}

test "during a pause nothing is late, and bleeding is kept but starts no period" {
  tab = open_and_bleed_in_a_pause()
  expect outlook(tab) == ["Paused since Sep 7, 2026"] and tab.count(css(".timing, .in-window")) == 0
  expect tab.name_of(css(".flow-medium.day")) == "Feb 26, 2027, medium, paused"
  expect tab.texts(css("#day-panel hgroup p")) == ["3 days ago · Paused"]
  expect tab.count(css(".toast", showing: "starts no period")) == 1
  expect tab.count(css(".day.paused")) == 70 and tab.count(css(".in-period")) == 0

  expect standings(tab)[1..] == List.filled(6, Text("Counts"))
  expect tab.texts(css("tbody tr"))[0] == "Aug 10, 2026 – 4 days Latest period"
  expect scores(tab).size == 6 and hits(tab) == "6 of 6"
}

test "ending a pause before that bleeding makes it a period, which outlasts a reload and a backup" {
  tab = open_and_bleed_in_a_pause()
  tab.click(css(".toast button", text: "End the pause"))
  fill_in(tab, "2026-09-07", "2027-02-26")
  expect outlook(tab) == ["Waiting for a period"] and tab.count(css(".in-window")) == 0
  expect tab.texts(css(".starts-none"))
    == ["Bleeding on a paused day is kept, but it starts no period."]
  tab.click("Change the pause for Sep 7, 2026 to Feb 26, 2027")
  fill_in(tab, "2026-09-07", "2027-02-25")

  phone = restore_on_phone(tab)

  if each(false, true) { tab.reload() }
  for either in [tab, phone] {
    expect outlook(either) == ["4", "Mar 25 – Mar 27"]
    expect read_on(either, "Cycles", "tbody tr")[1]
      == "Aug 10, 2026 200 days 4 days Left out: paused"
    expect scores(either)[0] == "Feb 26, 2027 Sep 6 – Sep 8 Aug 13 Not scored: paused"
    expect hits(either) == "6 of 6"
  }
}

test "the day panel offers to end a pause too, on the day before that bleeding began" {
  tab = open_and_bleed_in_a_pause()
  wait(20s)
  tab.click("Today")
  expect tab.count(css(".starts-none")) == 0
  tab.click("Light")
  tab.click(css(".starts-none button"))
  tab.click("Save")
  expect listed(tab) == ["Sep 7, 2026 to Feb 25, 2027 Carry on"]
}

test "bleeding from before a pause isn't said to start no period" {
  tab = open_tab("/")
  tab.click("Begin a pause")
  tab.click("Save")
  tab.click("Feb 28, 2027")
  expect tab.is_visible("Marked bleeding on Feb 28") and not tab.screen().contains("no period")
}

test "on a small phone, a pause can be ended straight after a tap" {
  tab = open_and_bleed_in_a_pause()
  tab.resize(340, 640)
  tab.click(css(".outlook button"))
  expect tab.count(css(".toast")) == 0 and not tab.overflows_horizontally(css("dialog"))
  tab.click("Save")
  expect listed(tab) == ["Sep 7, 2026 to Feb 25, 2027 Carry on"]
  expect not tab.overflows_horizontally(css("html"))
}

const at_the_top = ".outlook button"
const under_pauses = "#begin-or-end"
const in_the_panel = ".starts-none button"

// Returns the last day that the button's form starts with, and leaves the form open.
fn suggested_by(tab: BrowserTab, button: Str) -> Text {
  tab.click(css(button))
  tab.value(last_day_field())
}

fn paused_with_bleeding(first: Str, length: Int) -> Diary {
  var kept = paused_since_september()
  bleed(edit kept, day(first), length: length)
  kept
}

test "whichever button ends a pause, the bleeding that ended it becomes a period" {
  tab = open_with(paused_with_bleeding("2027-02-27", 3))
  expect suggested_by(tab, each(at_the_top, under_pauses, in_the_panel)) == "2027-02-26"
  tab.click("Save")
  expect outlook(tab) == ["3", "Mar 26 – Mar 28"]
}

test "bleeding that stopped six days ago still ends a pause, and the form says why" {
  tab = open_with(paused_with_bleeding("2027-02-20", 4))
  expect suggested_by(tab, each(at_the_top, under_pauses)) == "2027-02-19"
  expect tab.has_text(css("dialog"), "Your latest bleeding began on Feb 20, 2027")
  tab.click("Save")
  expect outlook(tab) == ["10", "Mar 19 – Mar 21"]
}

type NoSign = a_week_ago | spotting | not_a_period | from_the_first_day

test "without recent bleeding that began after its first day, a pause ends today" {
  today = day("2027-03-01")
  var kept = paused_since_september()
  match each(NoSign.all) {
    :a_week_ago => bleed(edit kept, day("2027-02-19"))
    :spotting => kept.set_flow(today - 1, :spotting, today - 1)
    :not_a_period => kept.mark(today - 1, :medium, true, today - 1)
    :from_the_first_day => {
      kept = seven_periods()
      kept.set_pause(none, Pause { first: today - 2 }, today - 2)
      bleed(edit kept, today - 2, length: 3)
    }
  }

  tab = open_with(kept)
  for button in [at_the_top, under_pauses] {
    expect suggested_by(tab, button) == "2027-03-01"
    expect not tab.has_text(css("dialog"), "Your latest bleeding")
    tab.click("Cancel")
  }
}

test "the suggested last day is a guess that she can change" {
  tab = open_with(paused_with_bleeding("2027-02-27", 3))
  tab.click(css(at_the_top))
  fill_in(tab, "2026-09-07", "2027-03-01")
  expect outlook(tab) == ["Waiting for a period"]
}

test "the day panel ends a pause before its own bleeding, however long ago that was" {
  tab = open_with(paused_with_bleeding("2027-02-10", 4))
  tab.click(day_button("Feb 12"))
  for (button, last) in [
    (at_the_top, "2027-03-01"),
    (under_pauses, "2027-03-01"),
    (in_the_panel, "2027-02-09"),
  ] {
    expect suggested_by(tab, button) == last
    expect not tab.has_text(css("dialog"), "Your latest bleeding")
    tab.click(if button == in_the_panel { "Save" } else { "Cancel" })
  }

  expect outlook(tab) == ["20", "Mar 9 – Mar 11"]
}
