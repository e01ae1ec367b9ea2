import test_tabs { BrowserTab, css, open_tab }
import ../helpers {
  add_pause, bleed, choose_backup, day, diary_of_cycles, fill_in, open_with, outlook, read_on,
  restore_on_phone, seven_periods, standings, symptoms,
}
import ../rules/diary { Diary }
import ../rules/pauses { Pause }

with test_tabs

// Seven periods, 28 days apart, and then light bleeding on these dates.
fn diary_with_light(dates: [Str]) -> Diary {
  var kept = seven_periods()
  for date in dates { kept.set_flow(day(date), :light, day(date)) }
  kept
}

fn flip(tab: BrowserTab, label: Str) {
  tab.click("Calendar")
  tab.click("Add notes")
  tab.click(label)
  tab.click("Not a period")
}

fn latest_row(tab: BrowserTab) -> Text { read_on(tab, "Cycles", "tbody tr")[0] }

test "the switch puts the window back, outlasts a reload and a backup, and can be turned off" {
  tab = open_with(diary_with_light(["2027-02-21"]))
  expect outlook(tab) == ["9", "Mar 20 – Mar 22"]
  flip(tab, "Feb 21, 2027, light")
  expect tab.texts(css("#day-panel hgroup p")) == ["8 days ago · Cycle day 14"]

  phone = restore_on_phone(tab)

  if each(false, true) { tab.reload() }
  for either in [tab, phone] {
    expect outlook(either) == ["22", "Mar 7 – Mar 9"]
    expect either.texts(css(".day.flow-light:has(.non-period) .date")) == ["21"]
    expect either.texts(css(".legend li:has(.non-period)")) == ["Not a period"]
    expect standings(either)[1..] == List.filled(6, Text("Counts"))
    expect latest_row(either) == "Feb 8, 2027 – 4 days Latest period"

    flip(either, "Feb 21, 2027, light, not a period")
    expect outlook(either) == ["9", "Mar 20 – Mar 22"]
    expect either.count(css(".day .non-period")) == 0
  }
}

test "the switch is for one day alone" {
  tab = open_with(diary_with_light(["2027-02-21", "2027-02-22"]))
  flip(tab, "Feb 21, 2027, light")
  expect outlook(tab) == ["8", "Mar 21 – Mar 23"]
  expect latest_row(tab) == "Feb 22, 2027 – 1 day Latest period"
  flip(tab, "Feb 22, 2027, light")
  expect outlook(tab) == ["22", "Mar 7 – Mar 9"]
}

test "the switch shortens a period that the day made longer, and only bleeding has one" {
  tab = open_with(diary_with_light(["2027-02-16"]))
  expect latest_row(tab) == "Feb 8, 2027 – 9 days Latest period"
  flip(tab, "Feb 16, 2027, light")
  expect latest_row(tab) == "Feb 8, 2027 – 4 days Latest period"
  expect outlook(tab) == ["22", "Mar 7 – Mar 9"]

  tab.click("Feb 17, 2027")
  for (flow, switches) in [
    ("None", 0), ("Spotting", 0), ("Light", 1), ("Medium", 1), ("Heavy", 1),
  ] {
    tab.click(flow)
    expect tab.count(css("[role=switch]")) == switches
  }

  expect not tab.is_checked("Not a period")
}

test "the switch outlasts a change of flow and an undone tap, but not spotting or clearing" {
  tab = open_with(diary_with_light(["2027-02-21"]))
  flip(tab, "Feb 21, 2027, light")
  tab.click("Heavy")
  tab.click("Mark bleeding")
  tab.click("Feb 21, 2027, heavy, not a period")
  expect tab.name_of(css(".day.open")) == "Feb 21, 2027"
  tab.click("Undo")
  expect tab.name_of(css(".day.open")) == "Feb 21, 2027, heavy, not a period"
  expect tab.is_checked("Not a period") and outlook(tab) == ["22", "Mar 7 – Mar 9"]

  tab.click(each("Spotting", "None", "Feb 21, 2027, heavy, not a period"))
  tab.click("Light")
  expect not tab.is_checked("Not a period") and outlook(tab) == ["9", "Mar 20 – Mar 22"]
}

test "the switch withdraws the Undo of the tap that marked the day" {
  tab = open_tab("/")
  tab.click("Feb 21, 2027")
  expect tab.is_visible("Undo")
  tab.click("Not a period")
  expect not tab.is_visible("Undo")
}

test "the cycle around such a day counts, and so do the day's symptoms" {
  var kept = diary_of_cycles([28; 5], latest: "2027-01-27")
  kept.set_flow(day("2027-02-14"), :light, day("2027-02-14"))
  kept.set_non_period(day("2027-02-14"), true, day("2027-02-14"))
  bleed(edit kept, day("2027-02-24"))
  for date in ["2027-01-17", "2027-02-14"] { kept.set_symptom(day(date), "Headache", true) }

  tab = open_with(kept)
  expect outlook(tab) == ["6", "Mar 23 – Mar 25"]
  expect tab.is_visible("Feb 14, 2027, light, not a period, has notes")
  expect read_on(tab, "Cycles", "tbody tr")[1] == "Jan 27, 2027 28 days 4 days Counts"
  expect symptoms(tab) == ["Headache", "10 days before", "2 of 7"]
}

test "a paused day keeps its switch when the pause is changed or removed" {
  tab = open_with(diary_with_light(["2027-02-21"]))
  add_pause(tab, "2027-02-20", "2027-02-22")
  flip(tab, "Feb 21, 2027, light, paused")
  expect outlook(tab) == ["Waiting for a period"]
  expect tab.name_of(css(".day.open")) == "Feb 21, 2027, light, not a period, paused"

  if each(false, true) {
    tab.click("Remove the pause for Feb 20 to Feb 22, 2027")
    tab.click("Remove it")
  } else {
    tab.click("Change the pause for Feb 20 to Feb 22, 2027")
    fill_in(tab, "2026-01-20", "2026-01-22")
  }

  expect tab.is_checked("Not a period") and outlook(tab) == ["22", "Mar 7 – Mar 9"]
}

test "days that aren't a period don't bring forward the last day that's suggested for a pause" {
  var kept = Diary()
  kept.set_pause(none, Pause { first: day("2027-02-01") }, day("2027-02-01"))
  for date in ["2027-02-15", "2027-02-20"] { kept.mark(day(date), :light, true, day(date)) }
  bleed(edit kept, day("2027-02-25"), length: 2)

  tab = open_with(kept)
  (label, last) = each(
    ("Feb 26, 2027, medium, paused", "Feb 24"),
    ("Feb 20, 2027, light, not a period, paused", "Feb 14"),
  )
  tab.click(label)
  tab.click(css(".starts-none button"))
  tab.click("Save")
  expect tab.texts(css(".pauses .dates")) == ["Feb 1 to {last}, 2027 Carry on"]
}

test "the switch shows in another tab, stays out of the sample, and is erased with the diary" {
  (tab, other) = (open_tab("/"), open_tab("/"))
  tab.click("Light")
  other.click("Not a period")
  tab.click("Heavy")
  for either in [tab, other] {
    expect either.is_checked("Not a period")
      and either.is_visible("Mar 1, 2027, heavy, not a period")
  }

  before = tab.stored(:unsent, "diary")
  tab.click("Explore a sample diary")
  flip(tab, "Feb 8, 2027, light")
  expect tab.texts(css(".day:has(.non-period) .date")) == ["8"]
  tab.click("Back to my diary")
  expect tab.stored(:unsent, "diary") == before

  tab.click("Your data")
  tab.click("Erase everything")
  tab.click("Erase it")
  other.click("Light")
  expect not other.is_checked("Not a period")
}

test "a diary or a backup from before the switch opens with it off" {
  earlier =
    `{"journal":{"entries":[{"logged_on":20878,"change":{"flow":[20878,"light"]}}]},"notes":[]}`
  tab = open_tab("/")
  if each(false, true) {
    tab.store(:unsent, "diary", earlier)
    tab.reload()
  } else {
    tab.click("Your data")
    choose_backup(tab, earlier)
    tab.click("Replace my diary")
  }

  expect outlook(tab) == ["1", "Mar 22 – Apr 5"] and not tab.is_checked("Not a period")
}
