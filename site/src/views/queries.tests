import test_tabs { BrowserTab, css, wait }
import ../helpers { day, diary_of_cycles, diary_with, open_with, outlook }

with test_tabs

// The cycles are of 28, 29 and 57 days.
fn open_with_a_gap() -> BrowserTab {
  open_with(diary_with(["2026-10-19", "2026-11-16", "2026-12-15", "2027-02-10"]))
}

test "a doubled cycle moves the window only once it's confirmed" {
  tab = open_with_a_gap()
  expect tab.has_text(css(".query"), "Dec 15, 2026 to Feb 10, 2027 is 57 days, where 28 is usual.")
  expect tab.texts(css(".window")) == ["Mar 8 – Mar 13"]
  tab.click("It’s right: count it")
  expect tab.texts(css(".window")) == ["Mar 9 – Apr 9"] and tab.count(css(".query")) == 0
  tab.click("Undo")
  expect tab.texts(css(".window")) == ["Mar 8 – Mar 13"] and tab.count(css(".query")) == 1
}

test "an answer and a tap each have an Undo, and the answer's leaves the tap alone" {
  tab = open_with_a_gap()
  expect tab.has_text(css(".basis"), "A long cycle is queried below.")
  tab.click("It’s right: count it")
  expect tab.is_visible("The 57-day cycle now counts toward predictions")
  expect not tab.has_text(css(".basis"), "A long cycle is queried below.")
  tab.click("Feb 14, 2027")
  expect tab.count(css(".toast button", text: "Undo")) == 2

  tab.click(css(".toast:last-child button", text: "Undo"))  // The newest message is first.
  expect outlook(tab) == ["20", "Mar 8 – Mar 13", "Did you miss an entry?"]
  expect tab.is_visible("Feb 14, 2027, medium") and tab.is_visible("Marked bleeding on Feb 14")
  tab.click("Undo")
  expect tab.is_visible("Feb 14, 2027")
}

test "a tap's Undo is there after five seconds and gone after seven, and the day stays marked" {
  tab = open_with_a_gap()
  tab.click("Feb 14, 2027")
  wait(5s)
  expect tab.is_visible("Undo")
  wait(2s)
  expect not tab.is_visible("Undo") and tab.is_visible("Feb 14, 2027, medium")
}

test "she's told that a one-off is left out, and has ten seconds to undo it" {
  tab = open_with_a_gap()
  tab.click("It was a one-off: leave it out")
  wait(9s)
  expect tab.is_visible("The 57-day cycle is left out of predictions") and tab.is_visible("Undo")
  wait(2s)
  expect not tab.is_visible("Undo") and tab.count(css(".query")) == 0
}

test "a cycle that's left out isn't asked about again" {
  tab = open_with_a_gap()
  tab.click(each("I missed logging a period", "It was a one-off: leave it out"))
  tab.reload()
  expect tab.texts(css(".window")) == ["Mar 8 – Mar 13"] and tab.count(css(".query")) == 0
}

test "filling in the forgotten period settles the query, but spotting doesn't" {
  tab = open_with_a_gap()
  tab.click("Go to the gap to fill it in")
  expect tab.is_focused("Jan 12, 2027")
  tab.click("Spotting")
  expect tab.count(css(".query")) == 1
  tab.click("Medium")
  expect tab.texts(css(".window")) == ["Mar 9 – Mar 12"] and tab.count(css(".query")) == 0
}

test "a confirmed cycle is asked about again if its dates change" {
  tab = open_with_a_gap()
  tab.click("It’s right: count it")
  tab.click("Feb 9, 2027")
  expect tab.has_text(css(".query"), "is 56 days")
}

test "several queries are asked one at a time, newest first" {
  tab = open_with(diary_with(["2026-09-22", "2026-11-16", "2026-12-15", "2027-02-10"]))
  expect tab.is_visible("1 more to check after this one")
  tab.click("I missed logging a period")
  expect tab.has_text(css(".query"), "Sep 22 to Nov 16, 2026 is 55 days, where 29 is usual.")
}

test "a double click answers only one query" {
  tab = open_with(diary_with(["2026-09-22", "2026-11-16", "2026-12-15", "2027-02-10"]))
  tab.double_click("It was a one-off: leave it out")
  expect tab.has_text(css(".query"), "is 55 days")
}

const long_year: List<Int> = [38, 40, 37, 39, 38, 41, 38, 37, 40, 39, 38, 39]

// Returns the window, the usual length and how many cycles are queried.
fn read_verdict(tab: BrowserTab) -> (Text, Text?, Int) {
  window = tab.texts(css(".window"))[0]
  tab.click("Cycles")
  (window, tab.texts(css(".stats dd")).first(), tab.count(css(".badge", text: "Missed entry?")))
}

test "one short cycle doesn't overrule the year of long ones after it" {
  expect read_verdict(open_with(diary_of_cycles([21] + long_year)))
    == ("Mar 18 – Mar 23", "38 days", 0)
}

test "a light day that splits an old cycle doesn't overrule the rest" {
  var kept = diary_of_cycles(long_year)
  kept.set_flow(day("2025-11-22"), :light, day("2025-11-22"))
  expect read_verdict(open_with(kept)) == ("Mar 18 – Mar 23", "38 days", 0)
}

test "one short cycle doesn't overrule the six long ones before it" {
  tab = open_with(diary_of_cycles([45, 48, 50, 49, 48, 50, 28]))
  expect read_verdict(tab) == ("Mar 9 – Apr 2", "48 days", 0)
}

test "among long cycles and a short one, only a doubled one is queried" {
  tab = open_with(diary_of_cycles([21] + long_year + [77]))
  expect tab.has_text(css(".query"), "is 77 days, where 38 is usual.")
  expect read_verdict(tab) == ("Mar 18 – Mar 23", "38 days", 1)
  tab.click("Scorecard")
  expect tab.texts(css(".badge")).first() == "Not scored: missed entry?"
}

test "four doubled cycles in a row are all queried" {
  tab = open_with(diary_of_cycles(List.filled(8, 28) + [56, 57, 55, 56]))
  expect read_verdict(tab) == ("Mar 9 – Mar 11", "28 days", 4)
}

test "twice a short usual length is queried" {
  tab = open_with(diary_of_cycles(List.filled(6, 22) + [44]))
  expect read_verdict(tab) == ("Mar 3 – Mar 5", "22 days", 1)
}

test "a lone doubled cycle is queried, and leaves the typical window" {
  expect read_verdict(open_with(diary_of_cycles([56]))) == ("Mar 3 – Mar 17", none, 1)
}

test "a query says that it can lapse, as it does once her cycles lengthen" {
  tab = open_with(diary_of_cycles([28, 28, 28, 48]))
  expect tab.has_text(css(".query"), "until you say, unless your usual length grows.")
  expect read_verdict(open_with(diary_of_cycles([28, 28, 28, 48, 29, 29, 29, 29])))
    == ("Mar 9 – Mar 31", "29 days", 0)
}
