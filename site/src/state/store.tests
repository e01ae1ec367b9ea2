import json
import test_tabs { wait }
import ../helpers { day, diary_with, open_with, standings }

test "a change to the past is dated today, even just after midnight" with test_tabs {
  tab = open_with(diary_with(["2026-11-16", "2026-12-15", "2027-02-10"]))

  // The page looks at the clock each minute, so starting late leaves its date stale at midnight.
  wait(40s)
  tab.reload()
  wait(15h - 30s)
  expect tab.is_disabled("Mar 2, 2027")

  tab.click(each("Feb 9, 2027", "It’s right: count it"))
  kept = json.decode<Diary>(tab.stored(:unsent, "diary") else "")
  expect kept.journal.entries.last()?.logged_on == day("2027-03-02")
}

test "an Undo just after midnight gets the new date, and not the tap's" with test_tabs {
  tab = open_with(diary_with(["2026-11-16", "2026-12-15", "2027-02-10"]))
  wait(15h - 3s)
  tab.click(each("Feb 9, 2027", "It’s right: count it"))
  wait(4s)
  tab.click("Undo")

  kept = json.decode<Diary>(tab.stored(:unsent, "diary") else "")
  expect kept.journal.entries.last_items(2).map(entry => entry.logged_on)
    == [day("2027-03-01"), day("2027-03-02")]
}

test "the switch is dated today just after midnight, and an Undo brings it back in one entry"
    with test_tabs {
  tab = open_with(diary_with(["2027-02-10"]))
  wait(40s)
  tab.reload()
  tab.click("Feb 10, 2027, medium")
  wait(15h - 30s)
  expect tab.is_disabled("Mar 2, 2027")
  for label in ["Not a period", "Feb 10, 2027, medium, not a period", "Undo"] { tab.click(label) }

  added = json.decode<Diary>(tab.stored(:unsent, "diary") else "").journal.entries[4..].list()
  first = day("2027-02-10")
  expect added.map(entry => entry.change)
    == [:not_a_period(first, :medium), :flow(first, :dry), :not_a_period(first, :medium)]
  expect added.all(entry => entry.logged_on == day("2027-03-02"))
}

test "Undo doesn't take back an answer that she gave afterward" with test_tabs {
  tab = open_with(diary_with(["2026-11-16", "2026-12-15", "2027-02-10"]))
  tab.click("It’s right: count it")
  tab.click("Cycles")
  tab.click("Options for the cycle from Dec 15, 2026")
  tab.click("It was a one-off: leave it out")
  if tab.is_visible("Undo") { tab.click("Undo") }
  expect standings(tab)[..2] == ["Latest period", "Left out: one-off"]
}

test "Undo is on offer until she changes the same thing another way" with test_tabs {
  tab = open_with(diary_with(["2026-11-16", "2026-12-15", "2027-02-10"]))
  (first, then) =
    (each("Feb 14, 2027", "It’s right: count it"), each("Spotting", "Cramps", "Cycles"))
  tab.click(first)
  tab.click(then)
  if then == "Cycles" {
    tab.click("Options for the cycle from Dec 15, 2026")
    tab.click("I missed logging a period")
  }

  is_replaced = (first, then) is ("Feb 14, 2027", "Spotting") | ("It’s right: count it", "Cycles")
  expect tab.is_visible("Undo") == not is_replaced
}
