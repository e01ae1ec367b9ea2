import test_tabs { css, open_tab, wait }
import ../helpers { bleed, day, diary_with, open_with }
import ../rules/diary { Diary }

with test_tabs

test "an empty diary says how to begin, and the first window says that it's generic" {
  tab = open_tab("/")
  tab.click("Spotting")
  expect tab.is_visible("Begin with your last period")
  tab.click("Heavy")
  expect tab.texts(css(".outlook h2, .timing, .basis")) == [
    "Mar 22 – Apr 5",
    "In 21 to 35 days",
    "None of your cycles count yet, so this uses the typical 21 to 35 days.",
  ]
}

test "the window says which cycles it came from" {
  tab = open_with(diary_with(["2026-11-17", "2026-12-15", "2027-01-11", "2027-02-10"]))
  expect tab.texts(css(".dial .count, .outlook h2, .timing, .basis")) == [
    "20",
    "Mar 8 – Mar 13",
    "In 7 to 12 days",
    "From 3 recent cycles of 27 to 30 days, give or take 1 day.",
  ]
}

test "the dial puts today, the period and the window in their places" {
  // The ring has the 33 days from Feb 13 to Mar 17, so today is at the very bottom.
  tab = open_with(diary_with(["2027-01-15", "2027-02-13"]))
  expect tab.attribute(css(".dial .now"), "cy") == "84.0"
  expect tab.count(css(".dial .dot")) == 33 and tab.count(css(".dial .dot.past")) == 16
  expect tab.attribute(css(".dial .bled"), "d") == "M 16.7 -82.3 A 84 84 0 0 1 57.4 -61.4"
  expect tab.attribute(css(".dial .likely"), "d") == "M -81.0 -22.2 A 84 84 0 0 1 -16.7 -82.3"
}

test "the countdown ends on the window's first day" {
  tab = open_with(diary_with(["2027-02-09"]))
  expect tab.texts(css(".timing")) == ["In 1 to 15 days"]
  wait(24h)
  expect tab.texts(css(".timing")) == ["You’re in the window now"]
}

test "a window that has passed stays where it was" {
  tab = open_with(diary_with(["2027-01-25"]))
  expect tab.texts(css(".timing")) == ["You’re in the window now"]
  wait(24h)
  expect tab.is_visible("Next period was expected") and tab.is_visible("Feb 15 – Mar 1")
  expect tab.has_text(css(".timing"), "That ended 1 day ago.")
}

test "bleeding that runs into the window leaves none" {
  tab = open_with(diary_with(["2027-01-28", "2027-02-06", "2027-02-15", "2027-02-24"]))
  expect tab.is_visible("No window for now") and tab.count(css(".in-window")) == 0
}

test "long bleeding trims the window to one day, and a day more leaves none" {
  var kept = Diary()
  bleed(edit kept, day("2027-01-31"), length: 28)
  tab = open_with(kept)
  expect tab.texts(css(".window, .timing")) == ["Mar 7", "In 6 days"]
  tab.click("Feb 28, 2027")
  expect tab.texts(css(".outlook h2, .timing")) == ["No window for now"]
}

test "the dial has a dot for each day up to seventy, and then none" {
  (start, cycle_day, dots) = each(("2026-12-22", "70", 70), ("2026-12-21", "71", 0))
  tab = open_with(diary_with([start]))
  expect tab.texts(css(".dial .count")) == [cycle_day] and tab.count(css(".dial .dot")) == dots
}

test "the page still opens if the device's date has gone back" {
  tab = open_with(diary_with(["2027-03-02"]))
  expect tab.is_visible("Mar 23 – Apr 6") and tab.count(css(".dial")) == 0
}
