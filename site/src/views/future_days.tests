import test_tabs { BrowserTab, css, open_tab, wait }
import ../helpers { day, diary_of_cycles, hits, open_with, restore_on_phone, scores }
import ../rules/backup { read_backup }
import ../rules/diary { Diary }
import ../rules/journal { Entry }
import ../rules/periods { Flow }

with test_tabs

// Her window is Mar 9 – Mar 11, until she marks each of these days while her device has that date.
fn marked_ahead(marks: [(Str, Flow)]) -> Diary {
  var kept = diary_of_cycles([28; 6])
  for (date, flow) in marks { kept.set_flow(day(date), flow, day(date)) }
  kept
}

fn clear_in(tab: BrowserTab, date: Str) {
  tab.click("Clear {date}")
  tab.click("Clear it")
}

fn saved_in(tab: BrowserTab) -> Diary {
  read_backup(tab.stored(:unsent, "diary") else "") else panic("her backup would be refused")
}

test "a day that a wrong clock marked can be cleared, and her window comes back" {
  tab = open_with(marked_ahead([("2028-02-20", :medium)]))
  expect tab.texts(css(".timing")) == ["In 383 to 385 days"]
  expect tab.has_text(css(".query"), "Feb 10, 2027 to Feb 20, 2028 is 375 days")

  clear_in(tab, "Feb 20, 2028")
  expect tab.texts(css(".window")) == ["Mar 9 – Mar 11"] and tab.count(css(".query")) == 0
}

test "the notice shows whatever weeks are in view, and a no changes nothing" {
  kept = marked_ahead([("2028-02-20", :medium)])
  tab = open_with(kept)
  tab.click("Earlier weeks")
  expect tab.texts(css(".future-days span"))
    == ["Feb 20, 2028 is marked, but hasn’t come yet. Please check this device’s date."]

  tab.click("Clear Feb 20, 2028")
  expect tab.has_text(css("dialog"), "Clear Feb 20, 2028?")
  expect tab.has_text(css("dialog"), "This device says that today is Mar 1, 2027.")
  if each(true, false) { tab.click("Cancel") } else { tab.press("escape") }
  expect saved_in(tab) == kept and tab.is_visible(css(".future-days"))
}

test "a cleared day has no Undo, and stays clear after a reload and in a backup" {
  tab = open_with(marked_ahead([("2028-02-20", :medium)]))
  clear_in(tab, "Feb 20, 2028")
  expect not tab.is_visible("Undo")
  phone = restore_on_phone(tab)

  if each(false, true) { tab.reload() }
  for either in [tab, phone] {
    either.click("Calendar")
    expect either.texts(css(".window")) == ["Mar 9 – Mar 11"]
    expect either.count(css(".future-days, .query")) == 0
    expect scores(either).size == 6 and hits(either) == "6 of 6"
  }
}

test "clearing a day withdraws the Undo of an earlier tap" {
  tab = open_with(marked_ahead([("2028-02-20", :medium)]))
  tab.click("Feb 14, 2027")
  expect tab.is_visible("Undo")
  clear_in(tab, "Feb 20, 2028")
  expect not tab.is_visible("Undo")
}

test "her next period is scored as usual, and the cleared day is still clear when it comes" {
  tab = open_with(marked_ahead([("2028-02-20", :medium)]))
  clear_in(tab, "Feb 20, 2028")
  tab.close()

  wait(24h * 9)
  in_march = open_tab("/")
  in_march.click("Mar 10, 2027, likely start")
  expect in_march.texts(css(".window")) == ["Apr 6 – Apr 8"]
  expect scores(in_march).first() == "Mar 10, 2027 Mar 9 – Mar 11 Mar 1 In the window"
  in_march.close()

  wait(24h * 347)
  expect open_tab("/").name_of(css("[aria-current=date]")) == "Feb 20, 2028"
}

test "each yes clears only the latest day, and leaves its symptoms and note" {
  var kept = marked_ahead([("2028-02-20", :heavy), ("2028-02-21", :spotting)])
  kept.set_symptom(day("2028-02-20"), "Cramps", true)
  kept.set_text(day("2028-02-21"), "Nearly over")
  tab = open_with(kept)
  expect tab.has_text(
    css(".future-days"),
    "Feb 21, 2028 is marked, but hasn’t come yet. The same goes for 1 other day.",
  )

  clear_in(tab, "Feb 21, 2028")
  expect tab.has_text(css(".future-days"), "Feb 20, 2028 is marked, but hasn’t come yet. Please")
  clear_in(tab, "Feb 20, 2028")
  expect not tab.is_visible(css(".future-days")) and saved_in(tab).notes == kept.notes
}

test "after she flies west, the day counts, and the notice goes when the date catches up" {
  tab = open_with(marked_ahead([("2027-03-02", :medium)]))
  expect tab.has_text(css(".future-days"), "Mar 2, 2027 is marked")
  expect tab.texts(css(".window")) == ["Mar 21 – Mar 31"]
  wait(16h)
  expect not tab.is_visible(css(".future-days"))
  expect tab.name_of(css("[aria-current=date]")) == "Mar 2, 2027, medium"
}

test "a day that comes while she's being asked is kept, and she's told" {
  kept = marked_ahead([("2027-03-02", :medium)])
  tab = open_with(kept)

  // The page looks at the clock each minute, so starting late leaves its date stale at midnight.
  wait(40s)
  tab.reload()
  tab.click("Clear Mar 2, 2027")
  wait(15h - 30s)
  tab.click("Clear it")
  expect saved_in(tab) == kept
  expect tab.is_visible("Mar 2, 2027 has now come, so it wasn’t cleared.")
}

test "two tabs that ask about the same day clear only that one" {
  first = open_with(marked_ahead([("2028-02-20", :heavy), ("2028-02-21", :spotting)]))
  second = open_tab("/")
  for tab in [first, second] { tab.click("Clear Feb 21, 2028") }
  for tab in [first, second] { tab.click("Clear it") }
  for tab in [first, second] {
    expect tab.has_text(css(".future-days"), "Feb 20, 2028 is marked")
  }
}

table FutureDate | date: Str    | label: Str {
  tomorrow       | "2027-03-02" | "Mar 2, 2027"
  next_year      | "2028-02-20" | "Feb 20, 2028"
  last           | "2999-12-31" | "Dec 31, 2999"
}

test "whatever wrong clocks marked, she can clear each day that hasn't come, latest first" {
  set_time_limit(120s)
  var marks: List<(Str, Flow)> = [("2027-02-28", :spotting), ("2027-03-01", :medium)]
  for when in [FutureDate.next_year, :last, :tomorrow] {
    marks.push((when.date, :medium))
    marks.push((when.date, each(Flow.dry, Flow.spotting, Flow.light)))
  }

  kept = marked_ahead(marks)
  tab = open_with(kept)
  var expected = copy kept.journal.entries
  for when in reverse FutureDate.all {
    marked = day(when.date)
    if kept.facts().flow_on(marked) == :dry { continue }
    expect tab.is_visible(css(".future-days"))
    clear_in(tab, when.label)
    expected.push(Entry { logged_on: day("2027-03-01"), change: :flow(marked, :dry) })
    expect saved_in(tab).journal.entries == expected
  }

  expect not tab.is_visible(css(".future-days"))
}
