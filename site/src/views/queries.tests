import test_tabs { BrowserTab, css }
import ../helpers { diary_with, open_with }

with test_tabs

// The cycles are of 28, 29 and 57 days.
fn open_with_a_gap() -> BrowserTab {
  open_with(diary_with(["2026-10-19", "2026-11-16", "2026-12-15", "2027-02-10"]))
}

test "a doubled cycle moves the window only once it's confirmed" {
  tab = open_with_a_gap()
  expect tab.has_text(css(".query"), "Dec 15 to Feb 10, 2027 is 57 days, where 28 is usual.")
  expect tab.texts(css(".window")) == ["Mar 8 – Mar 13"]
  tab.click("It’s right: count it")
  expect tab.texts(css(".window")) == ["Mar 9 – Apr 9"] and tab.count(css(".query")) == 0
  tab.click("Undo")
  expect tab.texts(css(".window")) == ["Mar 8 – Mar 13"] and tab.count(css(".query")) == 1
}

test "a cycle that's left out isn't asked about again" {
  tab = open_with_a_gap()
  tab.click(each("I missed logging a period", "It was a one-off: leave it out"))
  tab.reload()
  expect tab.texts(css(".window")) == ["Mar 8 – Mar 13"] and tab.count(css(".query")) == 0
}

test "filling in the forgotten period settles the query, but spotting doesn't" {
  tab = open_with_a_gap()
  tab.click("Go to the gap to fill it in")
  expect tab.is_focused("Jan 12, 2027")
  tab.click("Spotting")
  expect tab.count(css(".query")) == 1
  tab.click("Medium")
  expect tab.texts(css(".window")) == ["Mar 9 – Mar 12"] and tab.count(css(".query")) == 0
}

test "a confirmed cycle is asked about again if its dates change" {
  tab = open_with_a_gap()
  tab.click("It’s right: count it")
  tab.click("Feb 9, 2027")
  expect tab.has_text(css(".query"), "is 56 days")
}

test "several queries are asked one at a time, newest first" {
  tab = open_with(diary_with(["2026-09-22", "2026-11-16", "2026-12-15", "2027-02-10"]))
  expect tab.is_visible("1 more to check after this one")
  tab.click("I missed logging a period")
  expect tab.has_text(css(".query"), "Sep 22 to Nov 16, 2026 is 55 days, where 29 is usual.")
}

test "a double click answers only one query" {
  tab = open_with(diary_with(["2026-09-22", "2026-11-16", "2026-12-15", "2027-02-10"]))
  tab.double_click("It was a one-off: leave it out")
  expect tab.has_text(css(".query"), "is 55 days")
}
