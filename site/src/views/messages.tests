import test_tabs { BoundingBox, BrowserTab, css, open_blank_tab, wait }
import ../helpers { day_button, paused_since_september, reload_with, seven_periods }
import ../rules/diary { Diary }

with test_tabs

// Opens the diary on a touch screen, on Friday, March 5.
fn open_on_phone(kept: Diary, width: Int, height: Int) -> BrowserTab {
  tab = open_blank_tab()
  tab.add_touch_screen()
  wait(96h)
  tab.resize(width, height)
  tab.visit("/")
  reload_with(tab, kept)
  expect tab.texts(css("[aria-current=date] .date")) == ["5"]
  tab
}

fn box_of(tab: BrowserTab, date: Str) -> BoundingBox { tab.bounding_box(day_button(date)) }

// Touches that part of the screen, whatever is there by now.
fn touch(tab: BrowserTab, box: BoundingBox) {
  page = tab.bounding_box(css("html"))
  tab.finger_down(css("html"), box.x + box.width / 2.0, box.y + box.height / 2.0 - page.y)
  tab.finger_up()
  wait(500ms)
}

// Scrolls until the top of that day is at `y` on the screen, or as near as the page allows.
fn scroll_day_to(tab: BrowserTab, date: Str, y: F64) {
  tab.scroll_by(css("html"), 0.0, box_of(tab, date).y - y)
}

fn is_in_view(box: BoundingBox, height: Int) -> Bool {
  box.y >= 0.0 and box.y + box.height <= F64(height)
}

table Phone     | width: Int | height: Int | week_at: F64? {
  unscrolled    | 390        | 780         | none
  small_bottom  | 360        | 640         | 595.0
  small_top     | 360        | 640         | 0.0
  square_bottom | 700        | 700         | 655.0
  square_top    | 700        | 700         | 0.0
}

test "three days that she taps in a row are all marked, and Undo clears just the last" {
  set_time_limit(120s)
  (phone, is_paused) = (each(Phone.all), each(false, true))
  dates = each(["Mar 3", "Mar 4", "Mar 5"], ["Mar 5", "Mar 4", "Mar 3"])
  kept = if is_paused { paused_since_september() } else { seven_periods() }
  tab = open_on_phone(kept, phone.width, phone.height)
  if phone.week_at is some(y) { scroll_day_to(tab, "Mar 3", y) }

  boxes = dates.map(date => box_of(tab, date))
  for box in boxes { touch(tab, box) }
  in_march = css(".day.flow-medium[aria-label^=Mar] .date")
  expect tab.texts(in_march) == ["3", "4", "5"]
  expect dates.map(date => box_of(tab, date)) == boxes
  if is_paused {
    expect is_in_view(tab.bounding_box(css(".toast button", text: "End the pause")), phone.height)
  } else {
    expect tab.texts(css(".window")) == ["Mar 25 – Apr 1"]
  }

  expect is_in_view(tab.bounding_box("Undo"), phone.height)
  touch(tab, tab.bounding_box("Undo"))
  expect tab.texts(in_march) == if dates[2] == "Mar 5" { ["3", "4"] } else { ["4", "5"] }
}

// A query can be answered in it, and marking a day also brings up the offer to end a pause.
fn diary_with_every_message() -> Diary { paused_since_september(lengths: [28, 28, 56]) }

// Expects every message to be in view, and none over that day's week or the two beside it.
fn expect_clear_of(tab: BrowserTab, date: Str, messages: Int, height: Int) {
  (tapped, weeks) = (box_of(tab, date), tab.bounding_box(css(".weeks")))
  nearby = BoundingBox { ..weeks, y: tapped.y - tapped.height, height: 3.0 * tapped.height }
  expect tab.count(css(".toast")) == messages
  for box in tab.bounding_boxes(css(".toasts, .toast")) {
    expect is_in_view(box, height) and not box.overlaps(nearby)
  }
}

// From the screen's top to its bottom, and closely around its middle, where there's least room.
fn places_for_a_week(height: Int) -> List<F64> {
  middle = height / 2 - 22
  [0, height / 4, middle - 3, middle + 3, height - 200, height - 45].map(y => F64(y))
}

// The widths are those on each side of where the page's layout changes.
const screens: List<(Int, Int)> = [
  (360, 640), (412, 915), (735, 640), (736, 640), (1087, 640), (1088, 640),
]

test "wherever she taps, by finger or key, no message covers that week or the two beside it" {
  set_time_limit(120s)
  (width, height) = each(screens)
  tab = open_on_phone(diary_with_every_message(), width, height)
  for y in places_for_a_week(height) {
    scroll_day_to(tab, "Mar 3", y)
    box = box_of(tab, "Mar 3")
    touch(tab, box)
    expect_clear_of(tab, "Mar 3", 2, height)
    wait(10s)

    tab.press("enter")
    expect tab.is_visible("Cleared Mar 3") and box_of(tab, "Mar 3") == box
    expect_clear_of(tab, "Mar 3", 1, height)
    wait(10s)
  }
}

test "the messages keep clear of the tapped week if she scrolls, even three at once" {
  set_time_limit(120s)
  (width, height) = each(screens)
  tab = open_on_phone(diary_with_every_message(), width, height)
  tab.click("It’s right: count it")
  scroll_day_to(tab, "Mar 3", 0.0)
  touch(tab, box_of(tab, "Mar 3"))
  for y in places_for_a_week(height) + [0.0] {
    scroll_day_to(tab, "Mar 3", y)
    wait(100ms)
    expect_clear_of(tab, "Mar 3", 3, height)
  }
}

test "in a wide window the messages stay at the bottom, even if it was narrow before" {
  tab = open_on_phone(Diary(), 390, 780)
  for (width, date, is_at_top) in [(390, "Mar 3", true), (1280, "Mar 4", false)] {
    tab.resize(width, 780)
    scroll_day_to(tab, date, 700.0)
    touch(tab, box_of(tab, date))
    expect (tab.bounding_box("Undo").y < 390.0) == is_at_top
  }
}
