import test_tabs { BrowserTab, css, open_blank_tab, open_tab, wait }
import ../helpers { diary_with, open_with, seven_periods }

with test_tabs

test "tapped days join into a period, shade a window and outlast a reload" {
  tab = open_tab("/")
  expect tab.count(css(".in-window")) == 0
  tab.click("Feb 10, 2027")
  tab.click("Feb 13, 2027")
  tab.reload()
  expect tab.texts(css(".flow-medium .date")) == ["10", "13"]
  expect tab.texts(css(".in-period .date")) == ["10", "11", "12", "13"]
  expect tab.name_of(css(".in-window.band-start")) == "Mar 3, 2027, likely start"
  expect tab.name_of(css(".in-window.band-end")) == "Mar 17, 2027, likely start"
}

test "the shaded days come from her own cycles" {
  tab = open_with(diary_with(["2026-11-17", "2026-12-15", "2027-01-11", "2027-02-10"]))
  expect tab.texts(css(".in-window .date")) == ["8", "9", "10", "11", "12", "13"]
}

test "a marked day is opened by one tap, and cleared only by a second" {
  tab = open_with(diary_with(["2027-02-10"]))
  expect tab.has_text(css(".mode p"), "To clear one, tap to open it, then tap again.")
  tab.click("Feb 10, 2027, medium")
  expect tab.name_of(css(".day.open")) == "Feb 10, 2027, medium"
  tab.click("Feb 10, 2027, medium")
  expect tab.texts(css(".in-period .date")) == ["11", "12", "13"]
}

test "her first tap on today doesn't clear what she logged earlier" {
  tab = open_tab("/")
  tab.click("Heavy")
  tab.reload()
  tab.click("Mar 1, 2027, heavy")
  expect tab.name_of(css(".day.open")) == "Mar 1, 2027, heavy"
}

type Arrival = reload | today_button | next_morning | from_cycles | from_sample

test "however a marked day came to be open, one tap keeps it and the next clears it" {
  tab = open_with(diary_with(["2027-02-05", "2027-02-27"]))
  tab.click("Feb 5, 2027, medium")
  match each(Arrival.all) {
    :reload => tab.reload()
    :today_button => tab.click("Today")
    :next_morning => {
      tab.hide()
      wait(24h)
      tab.show()
    }
    :from_cycles => {
      tab.click("Cycles")
      tab.click("Options for the cycle from Feb 5, 2027")
      tab.click("Show in the calendar")
    }
    :from_sample => {
      tab.click("Your data")
      tab.click("Explore a sample diary")
      tab.click("Feb 8, 2027, light")
      tab.click("Back to my diary")
    }
  }

  for marked in [1, 0] {
    tab.click(css(".day.open"))
    expect tab.count(css(".day.open.flow-medium")) == marked
  }
}

test "Enter clears a marked day that she has moved to with the arrows" {
  tab = open_with(diary_with(["2027-02-22"]))
  tab.press_in("Mar 1, 2027", "up")
  tab.press("enter")
  expect tab.is_focused("Feb 22, 2027")
}

test "tomorrow can't be marked until it comes" {
  tab = open_tab("/")
  expect tab.is_disabled("Mar 2, 2027")
  wait(16h)
  expect tab.is_enabled("Mar 2, 2027")
  expect tab.name_of(css(".day.open")) == "Mar 1, 2027"
}

test "a tab that's come back to on a later day opens that day" {
  tab = open_tab("/")
  tab.hide()
  wait(48h)
  tab.show()
  expect tab.name_of(css(".day.open")) == "Mar 3, 2027"
}

test "a tab that loaded in the background opens the day that she first looks at it" {
  tab = open_tab("/")
  tab.hide()
  tab.reload()
  wait(48h)
  tab.show()
  tab.click("Heavy")
  expect tab.name_of(css(".day.open")) == "Mar 3, 2027, heavy"
}

test "coming back opens today exactly when the date has changed since she opened a day" {
  tab = open_tab("/")
  wait(each(0h, 24h))
  tab.click("Feb 10, 2027")
  date_then = tab.name_of(css("[aria-current=date]"))

  wait(each(1m, 16h))
  tab.hide()
  wait(each(1m, 16h))
  tab.show()

  date_now = tab.name_of(css("[aria-current=date]"))
  expect tab.name_of(css(".day.open"))
    == if date_now == date_then { "Feb 10, 2027, medium" } else { date_now }
}

test "today and the week's first day are the reader's own" {
  tab = open_blank_tab()
  tab.set_time_zone("Pacific/Honolulu")
  tab.set_language("en-GB")
  tab.visit("/")
  expect tab.texts(css("[aria-current=date] .date")) == ["28"]
  expect tab.texts(css(".weekday")).first() == "Mon"
}

test "the weeks scroll, and Today brings them back" {
  tab = open_tab("/")
  tab.click("Earlier weeks")
  expect tab.texts(css(".calendar h2")) == ["Jan 3 – Mar 13, 2027"]
  tab.click("Today")
  expect tab.texts(css(".calendar h2")) == ["Jan 31 – Apr 10, 2027"]
}

test "Later weeks leaves today open, and the Page keys move four weeks without marking a day" {
  tab = open_with(seven_periods())
  before = tab.stored(:unsent, "diary")
  tab.click("Later weeks")
  expect tab.texts(css(".calendar h2")) == ["Feb 28 – May 8, 2027"]
  expect tab.name_of(css(".day.open")) == "Mar 1, 2027"

  for label in ["Today", "Add notes", "Feb 28, 2027"] { tab.click(label) }
  expect tab.texts(css("#day-panel hgroup p")) == ["Yesterday · Cycle day 21"]
  for (key, opened, weeks) in [
    ("pageup", "Jan 31, 2027", "Jan 31 – Apr 10, 2027"),
    ("pageup", "Jan 3, 2027", "Dec 6 – Feb 13, 2027"),
    ("pagedown", "Jan 31, 2027", "Dec 6 – Feb 13, 2027"),
    ("pagedown", "Feb 28, 2027", "Jan 31 – Apr 10, 2027"),
    ("pagedown", "Mar 1, 2027", "Jan 31 – Apr 10, 2027"),
  ] {
    tab.press(key)
    expect tab.name_of(css(".day.open")) == opened and tab.texts(css(".calendar h2")) == [weeks]
  }

  expect tab.stored(:unsent, "diary") == before
}

test "two tabs add to the same diary" {
  (first, second) = (open_tab("/"), open_tab("/"))
  first.click("Feb 10, 2027")
  second.click("Feb 11, 2027")
  first.click("Feb 12, 2027")
  for tab in [first, second] {
    expect tab.texts(css(".flow-medium .date")) == ["10", "11", "12"]
  }
}

test "Undo brings back the flow that a tap cleared, and undoes only the latest tap" {
  tab = open_tab("/")
  tab.click("Feb 9, 2027")
  tab.click("Feb 10, 2027")
  tab.click("Heavy")
  tab.click("Feb 10, 2027, heavy")
  expect tab.is_visible("Cleared Feb 10")
  tab.click("Undo")
  expect tab.is_visible("Feb 10, 2027, heavy") and tab.is_visible("Feb 9, 2027, medium")
  expect not tab.is_visible("Undo")
}

test "the arrows open days without marking them, and stop at today" {
  tab = open_tab("/")
  tab.press_in("Mar 1, 2027", "right")
  expect tab.is_focused("Mar 1, 2027")
  for _ in 0..5 { tab.press("up") }
  tab.press("left")
  expect tab.is_focused("Jan 24, 2027") and tab.count(css(".in-period")) == 0
  tab.press("enter")
  expect tab.is_focused("Jan 24, 2027, medium")
}

// This is measured from the top of the page, since a click may scroll the window.
fn top_of_days(tab: BrowserTab) -> F64 {
  tab.bounding_box(css(".weeks")).y - tab.bounding_box(css(".page")).y
}

test "the days stay put as the first window and a query appear" {
  tab = open_tab("/")
  tab.resize(each(360, 800, 1280), 900)
  before = top_of_days(tab)
  tab.click("Earlier weeks")
  tab.click("Feb 28, 2027")
  tab.click("Jan 3, 2027")
  expect tab.is_visible("Did you miss an entry?")
  expect top_of_days(tab) == before
}
