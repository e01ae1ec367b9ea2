import random
import test_tabs { BrowserTab, css, open_tab }
import ../helpers { day, day_button, diary_with, open_with, seven_periods, symptoms }
import ../rules/diary { Diary }

with test_tabs

test "spotting leaves the cycle running, and light bleeding starts the next" {
  tab = open_with(diary_with(["2027-02-01"]))
  tab.click("Spotting")
  expect tab.texts(css("#day-panel hgroup p")) == ["Today · Cycle day 29"]
  expect tab.name_of(css(".day.open")) == "Mar 1, 2027, spotting, likely start"
  tab.click("Light")
  expect tab.texts(css("#day-panel hgroup p")) == ["Today · Cycle day 1"]
}

test "notes go on the day that was open, without marking it as bleeding" {
  tab = open_tab("/")
  tab.click("Add notes")
  tab.click("Feb 20, 2027")
  tab.click("Cramps")
  tab.click("Acne")
  tab.click("Acne")
  tab.type("Note", "Stayed in bed")
  tab.click("Feb 21, 2027")
  expect tab.value("Note") == "" and tab.texts(css("#day-panel [aria-pressed=true]")) == ["None"]

  tab.reload()
  tab.click("Add notes")
  tab.click("Feb 20, 2027, has notes")
  expect tab.value("Note") == "Stayed in bed"
  expect tab.texts(css("#day-panel [aria-pressed=true]")) == ["None", "Cramps"]
}

test "a symptom that's half entered stays with its own day" {
  tab = open_tab("/")
  tab.click("Add notes")
  tab.type("Other symptoms", "Nausea")
  tab.click("Feb 21, 2027")
  expect tab.count(css(".chip")) == 0
  tab.click("Mar 1, 2027, has notes")
  expect tab.count(css(".chip"), showing: "Nausea") == 1
  tab.click(css(".chip-remove"))
  expect tab.name_of(css(".day.open")) == "Mar 1, 2027"
}

test "typing a common symptom presses its button" {
  tab = open_tab("/")
  tab.type("Other symptoms", "headache")
  tab.press("enter")
  expect tab.texts(css(".symptoms [aria-pressed=true]")) == ["Headache"]
  expect tab.count(css(".chip")) == 0
}

test "her own symptoms are offered again on other days" {
  tab = open_tab("/")
  tab.type("Other symptoms", "Nausea,Dizziness,")
  tab.click("Feb 21, 2027")
  tab.type("Other symptoms", "nau")
  expect tab.texts(css("[role=option]")) == ["Nausea"]
  tab.click(css("[role=option]"))
  expect tab.count(css(".chip")) == 1 and tab.has_text(css(".chip"), "Nausea")
}

const field = "Other symptoms"

fn open_day(tab: BrowserTab, date: Str) {
  tab.click("Add notes")
  tab.click(day_button(date))
}

fn enter_on(tab: BrowserTab, date: Str, typed: Str) {
  open_day(tab, date)
  tab.type(field, typed)
  tab.press("enter")
}

fn chips(tab: BrowserTab) -> List<Text> {
  tab.texts(css(".chip")).map(chip => chip.replace(" ×", ""))
}

fn chips_on(tab: BrowserTab, date: Str) -> List<Text> {
  open_day(tab, date)
  chips(tab)
}

fn open_with_two_pains(browser: Str = "tab") -> BrowserTab {
  tab = open_tab("/", browser: browser)
  enter_on(tab, "Feb 26", "Pain")
  enter_on(tab, "Feb 27", "Back pain")
  tab
}

test "Enter saves what she typed, though an earlier symptom contains it" {
  tab = open_with_two_pains()
  enter_on(tab, "Feb 28", "Pain")
  enter_on(tab, "Feb 24", "Bac")
  if each(false, true) { tab.reload() }
  expect chips_on(tab, "Feb 28") == ["Pain"] and chips_on(tab, "Feb 24") == ["Bac"]
}

test "Enter in the empty field saves nothing" {
  tab = open_with_two_pains()
  open_day(tab, "Feb 25")
  tab.click(field)
  tab.press("enter")
  tab.type(field, "a")
  tab.press("backspace")
  tab.press("enter")
  expect chips_on(tab, "Feb 25") == []
}

test "Enter saves a suggestion that she has moved to with the arrows" {
  tab = open_with_two_pains()
  open_day(tab, "Feb 23")
  tab.type(field, "Back")
  tab.press("down")
  tab.press("enter")
  expect chips_on(tab, "Feb 23") == ["Back pain"]
}

test "a chip that's corrected with Enter becomes what she typed" {
  tab = open_with_two_pains()
  enter_on(tab, "Feb 22", "Pian")
  tab.click(css(".chip", showing: "Pian"))
  expect tab.value(field) == "Pian"
  tab.type(field, "Pain")
  tab.press("enter")
  expect chips_on(tab, "Feb 22") == ["Pain"]
}

test "Enter does just what leaving the field does, while a chip is being corrected" {
  deleted = each(0, 1, 3)
  results = ["enter", "tab"].map(key => {
    tab = open_with_two_pains(browser: key)
    enter_on(tab, "Feb 22", "Pai")
    tab.press("backspace")
    for _ in 0..deleted { tab.press("backspace") }
    expect tab.value(field) == "Pai"[..3 - deleted]
    tab.press(key)
    chips_on(tab, "Feb 22")
  })

  expect results[0] == results[1]
}

test "Symptoms reports what she typed, and not an earlier symptom that contains it" {
  tab = open_with(seven_periods())
  enter_on(tab, "Feb 20", "Leg cramps")
  enter_on(tab, "Feb 7", "Cramps")
  tab.click("Earlier weeks")
  enter_on(tab, "Jan 10", "Cramps")
  expect symptoms(tab) == ["Cramps", "1 day before", "2 of 7"]
}

test "a semicolon splits what she types, and Symptoms joins two spellings of one" {
  tab = open_with(seven_periods())
  enter_on(tab, "Feb 8", "Nausea; dizzy")
  tab.click("Earlier weeks")
  enter_on(tab, "Jan 11", "NAUSEA")
  expect symptoms(tab)
    == ["Nausea", "On the first day", "2 of 7", "dizzy", "Too few to say", "1 of 7"]
}

// What she may do in the field. To point is to rest the pointer on a suggestion.
type Gesture = type_whole | type_part | type_and_delete | down | up | point | click | enter | leave

// Makes the gestures on a day with no symptoms, and expects after each that the day has just
// those that she has typed and entered, moved to and entered, or clicked.
fn expect_only_her_own(gestures: [Gesture]) {
  var kept = Diary()
  for name in ["Back pain", "Pain", "Painful hip"] {
    kept.set_symptom(day("2027-02-01"), name, true)
  }

  tab = open_with(kept)

  var meant = Set<Text>(), moved_to: Text? = none
  for gesture in gestures {
    tab.focus(field)
    typed = tab.value(field)
    offered = tab.texts(css("[role=option]"))
    var saved: Text = ""
    match gesture {
      :type_whole => tab.type(field, "Pain")
      :type_part => tab.type(field, "Pai")
      :type_and_delete => {
        tab.type(field, "a")
        tab.press("backspace")
      }
      :down | :up => tab.press(gesture.name)
      :point => tab.hover(css("[role=option]", text: offered.last() else continue))
      :click => {
        saved = offered.last() else continue
        tab.click(css("[role=option]", text: saved))
      }
      :enter => {
        saved = moved_to else typed
        tab.press("enter")
      }
      :leave => {
        saved = typed
        tab.press("tab")
      }
    }

    moved_to = match gesture {
      :down | :up => tab.texts(css("[role=option][aria-selected=true]")).first()
      :point => moved_to
      else => none
    }

    if not saved.is_empty() { _ = meant.add(saved) }
    expect Set.of(chips(tab)) == meant
  }
}

test "a symptom is saved only if she typed it or chose it" {
  set_time_limit(120s)
  var rng = random.new(each(0..12))
  expect_only_her_own(List.filled_by(10, _ => Gesture.all[rng.below(Gesture.all.size)]))
}

test "whatever she does between typing and Enter, it saves only what she typed or chose" {
  set_time_limit(120s)
  expect_only_her_own([:type_part, each(Gesture.all), :enter, :enter])
}

test "a suggestion that she has moved to stays chosen while the pointer passes over another" {
  expect_only_her_own([:type_whole, :down, :point, :enter])
}
