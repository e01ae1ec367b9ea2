import test_tabs { BrowserTab, css, open_tab }
import ../helpers {
  bleed, day, diary_with, figures, open_with, outlook, read_on, scores, seven_periods, standings,
}

with test_tabs

fn open_history() -> BrowserTab {
  var kept = diary_with(["2026-09-18", "2026-10-19", "2026-11-16", "2026-12-15", "2027-02-10"])
  kept.set_flow(day("2026-11-21"), :light, day("2026-11-21"))
  tab = open_with(kept)
  tab.click("Cycles")
  tab
}

test "there's nothing to measure in an empty diary" {
  tab = open_tab("/")
  tab.click("Cycles")
  expect tab.has_text(css(".empty"), "two periods")
}

test "a lone period has a row, which opens in the calendar but has nothing to answer" {
  tab = open_with(diary_with(["2027-02-10"]))
  tab.click("Cycles")
  expect tab.texts(css("tbody tr")) == ["Feb 10, 2027 – 4 days Latest period"]
  expect tab.has_text(css(".empty"), "two periods") and tab.count(css(".stats")) == 0
  tab.click("Options for the cycle from Feb 10, 2027")
  expect tab.texts(css("[role=menu] button")) == ["Show in the calendar"]
  tab.click("Show in the calendar")
  expect tab.name_of(css(".day.open")) == "Feb 10, 2027, medium"
}

test "every cycle is listed, but a queried one is left out of the figures" {
  tab = open_history()
  expect tab.texts(css("tbody tr")) == [
    "Feb 10, 2027 – 4 days Latest period",
    "Dec 15, 2026 57 days 4 days Missed entry?",
    "Nov 16, 2026 29 days 6 days Counts",
    "Oct 19, 2026 28 days 4 days Counts",
    "Sep 18, 2026 31 days 4 days Counts",
  ]
  expect figures(tab, "Cycles") == ["29 days", "28 to 31 days", "4 days"]
  expect tab.count(css(".bar span")) == 149 and tab.count(css(".bar .bled")) == 22
  expect tab.count(css(".bar.left-out span")) == 57
  expect tab.attribute(css("tbody tr:last-child .bar"), "style") == "width: 54%;"
}

test "the usual period leaves out the latest, which may not be over" {
  var kept = diary_with(["2027-02-01"])
  kept.set_flow(day("2027-03-01"), :light, day("2027-03-01"))
  tab = open_with(kept)
  expect figures(tab, "Cycles") == ["28 days", "28 days", "4 days"]
}

test "the figures come from the latest six cycles that count, and from their periods" {
  // Each pair is a cycle's length and its period's. The first is too old and the 57 is queried, and
  // either one would make the usual period 6 days. So would the latest, or the mean.
  history = [(33, 8), (26, 1), (28, 3), (57, 8), (29, 11), (30, 2), (27, 6), (31, 13), (0, 8)]
  var kept = diary_with([])
  for i, (_, bleeding) in history {
    bleed(edit kept, day("2027-02-10") - history[i..].sum(it => it.0), length: bleeding)
  }

  tab = open_with(kept)
  expect figures(tab, "Cycles") == ["28 days", "26 to 31 days", "3 days"]
}

test "any cycle can be left out, and put back" {
  tab = open_history()
  tab.click("Options for the cycle from Sep 18, 2026")
  tab.click("It was a one-off: leave it out")
  expect figures(tab, "Cycles") == ["28 days", "28 to 29 days", "4 days"]
  expect standings(tab).last() == "Left out: one-off"
  tab.click("Options for the cycle from Sep 18, 2026")
  tab.click("Let the diary judge it")
  expect standings(tab).last() == "Counts"
}

test "a very short cycle that she counts widens the next window, but not its own" {
  var kept = seven_periods()
  kept.set_flow(day("2027-02-21"), :light, day("2027-02-21"))
  tab = open_with(kept)
  expect outlook(tab) == ["9", "Mar 20 – Mar 22"]
  expect read_on(tab, "Cycles", "tbody tr")[1] == "Feb 8, 2027 13 days 4 days Left out: very short"

  tab.click("Options for the cycle from Feb 8, 2027")
  tab.click("It’s right: count it")
  expect figures(tab, "Cycles")[1] == "13 to 28 days"
  expect outlook(tab) == ["9", "Mar 5 – Mar 22"]
  expect scores(tab)[0] == "Feb 21, 2027 Mar 7 – Mar 9 Feb 11 14 days before"
}

test "a cycle can be opened in the calendar" {
  tab = open_history()
  tab.click("Options for the cycle from Oct 19, 2026")
  tab.click("Show in the calendar")
  expect tab.name_of(css(".day.open")) == "Oct 19, 2026, medium"
  expect tab.is_focused(css(".day.open"))
}
