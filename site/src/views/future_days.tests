import test_tabs { BrowserTab, css }
import ../helpers { day, diary_of_cycles, open_with }
import ../rules/backup { read_backup }
import ../rules/days { Day }
import ../rules/diary { Diary }
import ../rules/journal { Entry }
import ../rules/periods { Flow }
import ./words { full_date }

with test_tabs

// Her window is Mar 9 – Mar 11, until she marks each of these days while her device has that date.
fn marked_ahead(marks: [(Str, Flow)]) -> Diary {
  var kept = diary_of_cycles([28; 6])
  for (date, flow) in marks { kept.set_flow(day(date), flow, day(date)) }
  kept
}

fn clear_in(tab: BrowserTab, date: Str) {
  tab.click("Clear {date}")
  tab.click("Clear it")
}

fn saved_in(tab: BrowserTab) -> Diary {
  read_backup(tab.stored(:unsent, "diary") else "") else panic("her backup would be refused")
}

test "a day that a wrong clock marked can be cleared, and her window comes back" {
  tab = open_with(marked_ahead([("2028-02-20", :medium)]))
  expect tab.texts(css(".timing")) == ["In 383 to 385 days"]
  expect tab.has_text(css(".query"), "is 375 days")

  clear_in(tab, "Feb 20, 2028")
  expect tab.texts(css(".window")) == ["Mar 9 – Mar 11"] and tab.count(css(".query")) == 0
}

// With so few dates, one is often marked twice, or cleared while the clock is still wrong.
const clock_dates = ["2027-02-28", "2027-03-01", "2027-03-02", "2028-02-20", "2999-12-31"]

type Marks = List<(u8, Flow)> where it.size <= 6

test "whatever wrong clocks marked, she can clear each day that hasn't come, latest first" (
  drawn: Marks,
) {
  set_time_limit(120s)
  today = day("2027-03-01")
  kept = marked_ahead(drawn.map(((which, flow)) => (clock_dates[which % 5], flow)))
  ahead = clock_dates.map(day).filter(it => it > today and kept.facts().flow_on(it) != :dry)

  tab = open_with(kept)
  var expected = kept.journal.entries
  for marked in reverse ahead {
    expect tab.is_visible(css(".future-days"))
    clear_in(tab, full_date(marked))
    expected.push(Entry { logged_on: today, change: :flow(marked, :dry) })
    expect saved_in(tab).journal.entries == expected
  }

  expect not tab.is_visible(css(".future-days"))
}
