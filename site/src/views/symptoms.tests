import test_tabs { css, open_tab, wait }
import ../helpers { day, diary_with, open_with }

with test_tabs

test "a symptom lines up only once a period follows it" {
  tab = open_tab("/")
  tab.click("Cramps")
  tab.click("Spotting")
  tab.click(css("[role=tab]", text: "Symptoms"))
  expect tab.has_text(css(".empty"), "Log symptoms as they come.")
  tab.click("Calendar")
  tab.click("Light")
  tab.click(css("[role=tab]", text: "Symptoms"))
  expect tab.texts(css("td:not(.drawing)")) == ["Cramps", "Too few to say", "1 of 1"]
}

test "symptoms are ordered by when they begin, with one-offs last" {
  var kept = diary_with(["2026-12-15", "2027-01-12", "2027-02-10"])
  for date in ["2026-12-14", "2027-01-11", "2027-02-10"] {
    kept.set_symptom(day(date), "Cramps", true)
  }

  for date in ["2027-01-07", "2027-01-08", "2027-02-05"] {
    kept.set_symptom(day(date), "Nausea", true)
  }

  kept.set_symptom(day("2027-02-01"), "Acne", true)

  tab = open_with(kept)
  tab.click(css("[role=tab]", text: "Symptoms"))
  expect tab.texts(css(".order strong")) == ["Nausea", "Cramps", "Period"]
  expect tab.texts(css(".order small")) == ["5 days before", "1 day before"]
  expect tab.texts(css("td:not(.drawing)")) == [
    "Nausea", "5 days before", "2 of 3", "Cramps", "1 day before", "3 of 3", "Acne",
    "Too few to say", "1 of 3",
  ]

  square = "tbody tr:first-child .strip > :nth-child(10)"
  expect tab.name_of(css(square)) == "5 days before: 2 of 3"
  expect tab.attribute(css("{square} .shade"), "style") == "opacity: 0.66;"
}

test "a square's count can be read with the keyboard" {
  var kept = diary_with(["2027-01-12", "2027-02-10"])
  kept.set_symptom(day("2027-02-09"), "Cramps", true)
  tab = open_with(kept)
  tab.click(css("[role=tab]", text: "Symptoms"))
  tab.press_in(css("th button", showing: "Periods"), "tab")
  tab.press("left")
  wait(1s)
  expect tab.texts(css("[role=tooltip]")) == ["1 day before: 1 of 2"]
  for _ in 0..20 { tab.press("left") }
  expect tab.is_focused(css(".strip > :first-child"))
  expect tab.count(css(".strip > [tabindex='0']")) == 1
}
