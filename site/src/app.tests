import test_tabs { css, open_tab, wait }
import ./helpers { bleed, day, diary_with, hits, open_with }

with test_tabs

test "the page says that it gives no contraceptive advice" {
  tab = open_tab("/")
  expect tab.has_text(css(".small-print"), "no contraceptive or medical advice")
}

test "the example in README.md runs as shown, on any day of the week" {
  days_later = each(0..7)
  tab = open_tab("/")
  wait(24h * days_later)
  tab.reload()
  today = day("2027-03-01") + days_later
  expect tab.is_visible(css("#day-{today - 28}")) and not tab.is_visible(css("#day-{today - 35}"))

  for bled in today - 28..today - 24 { tab.click(css("#day-{bled}")) }
  expect tab.texts(css(".dial .count, .timing")) == ["29", "You’re in the window now"]
  if days_later == 0 { expect tab.texts(css(".window")) == ["Feb 22 – Mar 8"] }

  tab.click(css("#day-{today}"))
  expect tab.texts(css(".timing, .basis"))
    == ["In 25 to 31 days", "From 1 recent cycle of 28 days, give or take 3 days."]
  expect tab.count(css(".in-window")) == 7
  if days_later == 0 { expect tab.texts(css(".window")) == ["Mar 26 – Apr 1"] }
}

test "nothing that's done in the sample reaches her own diary" {
  tab = open_tab("/")
  tab.click("Explore a sample diary")
  expect tab.texts(css(".dial .count, .window")) == ["25", "Mar 3 – Mar 11"]
  tab.click("It’s right: count it")
  tab.type("Note", "Only trying")
  tab.click("Feb 18, 2027")
  tab.click("Back to my diary")
  expect tab.is_visible("Begin with your last period") and tab.value("Note") == ""
  expect tab.stored(:unsent, "diary") is none and not tab.is_visible("Undo")
}

test "the diary opens without a network, and keeps what's logged there" {
  tab = open_with(diary_with(["2027-01-13"]))
  tab.set_network(:offline)
  tab.reload()
  tab.click("Feb 10, 2027, likely start")
  tab.reload()
  expect tab.texts(css(".window")) == ["Mar 7 – Mar 13"]
}

test "every screen fits a small phone, and none hints at fertile or safe days" {
  tab = open_tab("/")
  tab.resize(340, 700)
  tab.click("Explore a sample diary")
  for screen in Screen.all {
    tab.click(css("[role=tab]", text: screen.label))
    expect not tab.overflows_horizontally(css("html"))
    expect not ["fertil", "ovulat", "safe"].any(word => tab.screen().lower_ascii().contains(word))
  }
}

test "whatever has a tooltip can take the focus, on every screen" {
  tab = open_tab("/")
  tab.click("Explore a sample diary")
  for screen in Screen.all {
    tab.click(css("[role=tab]", text: screen.label))
    expect (screen, tab.count(css("[data-tip]:not(button):not([tabindex])"))) == (screen, 0)
  }
}

test "no field on any screen lets the browser send its text off to check the spelling" {
  tab = open_with(sample.sample_diary(day("2027-03-01")))
  for screen in Screen.all {
    tab.click(css("[role=tab]", text: screen.label))
    for field in ["textarea", "input:not([type=file])"] {
      expect (screen, tab.count(css("{field}:not([spellcheck=false])"))) == (screen, 0)
    }
  }
}

test "clicking about at random breaks nothing" {
  set_time_limit(120s)
  tab = open_with(sample.sample_diary(day("2027-03-01")))
  tab.run_random_steps(120)
}

test "thirty years of periods can still be added to and scored" {
  set_time_limit(120s)
  var kept = Diary()
  for cycles_ago in reverse 1..=390 {
    start = day("2027-03-01") - 28 * cycles_ago
    bleed(edit kept, start)
    for noted in start - 6..start { kept.set_text(noted, "A line or so about the day") }
  }

  tab = open_with(kept)
  tab.click("Heavy")
  expect hits(tab) == "390 of 390"
}
