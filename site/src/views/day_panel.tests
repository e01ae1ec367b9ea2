import test_tabs { css, open_tab }
import ../helpers { diary_with, open_with }

with test_tabs

test "spotting leaves the cycle running, and light bleeding starts the next" {
  tab = open_with(diary_with(["2027-02-01"]))
  tab.click("Spotting")
  expect tab.texts(css("#day-panel hgroup p")) == ["Today · Cycle day 29"]
  expect tab.name_of(css(".day.open")) == "Mar 1, 2027, spotting, likely start"
  tab.click("Light")
  expect tab.texts(css("#day-panel hgroup p")) == ["Today · Cycle day 1"]
}

test "notes go on the day that was open, without marking it as bleeding" {
  tab = open_tab("/")
  tab.click("Add notes")
  tab.click("Feb 20, 2027")
  tab.click("Cramps")
  tab.click("Acne")
  tab.click("Acne")
  tab.type("Note", "Stayed in bed")
  tab.click("Feb 21, 2027")
  expect tab.value("Note") == "" and tab.texts(css("#day-panel [aria-pressed=true]")) == ["None"]

  tab.reload()
  tab.click("Add notes")
  tab.click("Feb 20, 2027, has notes")
  expect tab.value("Note") == "Stayed in bed"
  expect tab.texts(css("#day-panel [aria-pressed=true]")) == ["None", "Cramps"]
}

test "a symptom that's half entered stays with its own day" {
  tab = open_tab("/")
  tab.click("Add notes")
  tab.type("Other symptoms", "Nausea")
  tab.click("Feb 21, 2027")
  expect tab.count(css(".chip")) == 0
  tab.click("Mar 1, 2027, has notes")
  expect tab.count(css(".chip"), showing: "Nausea") == 1
  tab.click(css(".chip-remove"))
  expect tab.name_of(css(".day.open")) == "Mar 1, 2027"
}

test "typing a common symptom presses its button" {
  tab = open_tab("/")
  tab.type("Other symptoms", "headache")
  tab.press("enter")
  expect tab.texts(css(".symptoms [aria-pressed=true]")) == ["Headache"]
  expect tab.count(css(".chip")) == 0
}

test "her own symptoms are offered again on other days" {
  tab = open_tab("/")
  tab.type("Other symptoms", "Nausea,Dizziness,")
  tab.click("Feb 21, 2027")
  tab.type("Other symptoms", "nau")
  expect tab.texts(css("[role=option]")) == ["Nausea"]
  tab.click(css("[role=option]"))
  expect tab.count(css(".chip")) == 1 and tab.has_text(css(".chip"), "Nausea")
}

test "a symptom that she types isn't offered to the browser's spelling check" {
  expect open_tab("/").attribute("Other symptoms", "spellcheck") == "false"
}
