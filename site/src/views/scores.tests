import test_tabs { BrowserTab, css, open_blank_tab, open_tab, wait }
import ../helpers { day, diary_of_cycles, diary_with, figures, hits, open_with, read_on, scores }
import ../rules/diary { Diary }

with test_tabs

// The cycles are of 28, 31, 24 and 35 days.
const starts = ["2026-10-15", "2026-11-12", "2026-12-13", "2027-01-06", "2027-02-10"]

test "each window is set beside its start, and added up" {
  tab = open_with(diary_with(starts))
  expect scores(tab) == [
    "Feb 10, 2027 Jan 29 – Feb 7 Jan 9 3 days after",
    "Jan 6, 2027 Jan 8 – Jan 15 Dec 16 2 days before",
    "Dec 13, 2026 Dec 7 – Dec 13 Nov 15 In the window",
    "Nov 12, 2026 Nov 5 – Nov 19 Oct 18 In the window",
  ]
  expect figures(tab, "Scorecard") == ["2 of 4", "10.0 days", "3 days"]

  // Of the drawing's 30 days the window takes 10, and the start is 7.5 past its middle.
  expect tab.attribute(css("tbody tr:first-child .band"), "style") == "width: 33%;"
  expect tab.attribute(css("tbody tr:first-child .start"), "style") == "left: 75%;"
}

test "an old cycle that's added today doesn't turn a miss into a hit" {
  tab = open_with(diary_with(starts))
  for _ in 0..6 { tab.click("Earlier weeks") }
  tab.click("Sep 7, 2026")
  expect tab.texts(css(".window")) == ["Mar 5 – Mar 21"]
  expect figures(tab, "Scorecard") == ["2 of 4", "10.0 days", "3 days"]
  expect scores(tab).last() == "Oct 15, 2026 – – Not scored: no window then"
}

test "the first score comes with a period that starts after its window was given" {
  tab = open_tab("/")
  tab.click("Feb 3, 2027")
  tab.click("Scorecard")
  expect tab.has_text(css(".empty"), "Nothing to score yet.")

  wait(24h)
  tab.click("Calendar")
  tab.click("Mar 2, 2027, likely start")
  expect scores(tab) == ["Mar 2, 2027 Feb 24 – Mar 10 Mar 1 In the window"]
  expect figures(tab, "Scorecard") == ["1 of 1", "15.0 days", "None"]
}

test "a queried cycle is neither a hit nor a miss" {
  tab = open_with(diary_with(["2026-11-16", "2026-12-15", "2027-02-10"]))
  expect read_on(tab, "Scorecard", ".badge") == ["Not scored: missed entry?", "In the window"]
  expect figures(tab, "Scorecard") == ["1 of 1", "15.0 days", "None"]
}

const long_then_short = [45, 48, 50, 49, 48, 50, 28, 28, 28, 28, 28, 28]

test "long cycles keep their scores after shorter ones have become usual" {
  tab = open_with(diary_of_cycles(long_then_short))
  expect tab.texts(css(".window")) == ["Mar 9 – Mar 11"]
  expect scores(tab)[6..] == [
    "Aug 26, 2026 Aug 20 – Aug 27 Jul 10 In the window",
    "Jul 7, 2026 Jul 3 – Jul 10 May 23 In the window",
    "May 20, 2026 May 15 – May 22 Apr 4 In the window",
    "Apr 1, 2026 Mar 25 – Apr 1 Feb 13 In the window",
    "Feb 10, 2026 Feb 4 – Feb 10 Dec 27 In the window",
    "Dec 24, 2025 Nov 30 – Dec 14 Nov 12 10 days after",
  ]
  expect hits(tab) == "10 of 12"
}

test "her answer that she missed an entry removes that one score" {
  tab = open_with(diary_of_cycles(long_then_short))
  var rows = scores(tab)
  tab.click("Cycles")
  tab.click("Options for the cycle from Feb 10, 2026")
  tab.click("I missed logging a period")
  rows[9] = "Apr 1, 2026 Mar 25 – Apr 1 Feb 13 Not scored: missed entry"
  expect scores(tab) == rows
  expect hits(tab) == "9 of 11"
}

test "an answer given after flying west into yesterday doesn't turn a miss into a hit" {
  home = open_with(diary_with(["2026-10-02", "2026-10-30", "2026-12-25", "2027-01-22"]))
  home.click("Heavy")

  away = open_blank_tab()
  away.set_time_zone("Pacific/Honolulu")
  away.visit("/")
  away.click("It’s right: count it")
  expect scores(away).first() == "Mar 1, 2027 Feb 17 – Feb 21 Jan 25 8 days after"
}

const first_days = [
  "2026-09-16", "2026-10-14", "2026-11-11", "2026-12-09", "2027-01-06", "2027-02-10",
]

// She marked only these days, each as it came. The calendar is left on Dec 6 to Feb 13.
fn open_with_days(dates: [Str]) -> BrowserTab {
  var kept = Diary()
  for date in dates { kept.set_flow(day(date), :medium, day(date)) }
  tab = open_with(kept)
  for _ in 0..2 { tab.click("Earlier weeks") }
  tab
}

fn move_period(tab: BrowserTab, from: Str, to: Str, marks_first: Bool = false) {
  tab.click("Calendar")
  if marks_first { tab.click(to) }
  tab.click("{from}, medium")
  tab.click("None")
  if not marks_first { tab.click(to) }
}

const february_miss = "Feb 10, 2027 Feb 2 – Feb 4 Jan 6 6 days after"

test "moving a one-day period by a day doesn't hide the next one's miss" {
  tab = open_with_days(first_days)
  to = each("Jan 5, 2027", "Jan 7, 2027")
  move_period(tab, "Jan 6, 2027", to, marks_first: each(false, true))
  expect scores(tab).first() == february_miss
  expect figures(tab, "Scorecard") == ["4 of 5", "6.6 days", "6 days"]
}

test "a period that's moved by a week is a miss itself, and the next one's stays" {
  tab = open_with_days(first_days)
  (to, outcome) = each(("Jan 13, 2027", "6 days after"), ("Dec 30, 2026", "6 days before"))
  move_period(tab, "Jan 6, 2027", to)
  expect scores(tab)[..2] == [february_miss, "{to} Jan 5 – Jan 7 Dec 9 {outcome}"]
  expect hits(tab) == "3 of 5"
}

test "a period that's moved further leaves the next one unscored, until it's put back" {
  tab = open_with_days(first_days)
  to = each("Jan 14, 2027", "Dec 29, 2026")
  move_period(tab, "Jan 6, 2027", to)
  expect scores(tab).first() == "Feb 10, 2027 – – Not scored: no window then"
  move_period(tab, to, "Jan 6, 2027")
  expect scores(tab).first() == february_miss
}

test "of two periods filled in from memory, only the first had a window" {
  tab = open_with_days(first_days[..4])
  tab.click("Feb 10, 2027")
  tab.click("Jan 6, 2027")
  expect scores(tab)[..2] == [
    "Feb 10, 2027 – – Not scored: no window then",
    "Jan 6, 2027 Jan 5 – Jan 7 Dec 9 In the window",
  ]
}
