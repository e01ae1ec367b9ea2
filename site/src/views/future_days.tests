import test_tabs { BrowserTab, css }
import ../helpers { day, diary_of_cycles, open_with }
import ../rules/diary { Diary }
import ../rules/periods { Flow }

with test_tabs

// Her window is Mar 9 – Mar 11, until she marks each of these days while her device has that date.
fn marked_ahead(marks: [(Str, Flow)]) -> Diary {
  var kept = diary_of_cycles([28; 6])
  for (date, flow) in marks { kept.set_flow(day(date), flow, day(date)) }
  kept
}

fn clear_in(tab: BrowserTab, date: Str) {
  tab.click("Clear {date}")
  tab.click("Clear it")
}

test "a day that a wrong clock marked can be cleared, and her window comes back" {
  tab = open_with(marked_ahead([("2028-02-20", :medium)]))
  expect tab.texts(css(".timing")) == ["In 383 to 385 days"]
  expect tab.has_text(css(".query"), "is 375 days")

  clear_in(tab, "Feb 20, 2028")
  expect tab.texts(css(".window")) == ["Mar 9 – Mar 11"] and tab.count(css(".query")) == 0
}
