import ./cycles { Answer, Cycle }
import ./days { Day }
import ./pauses { Ending, Pause, Sequel }
import ./periods { Flow }
import ./sample { sample_diary }

test "a backup reads back as the same diary" {
  var kept = sample_diary(20_000)
  kept.set_answer(Cycle { start: 1, next_start: 57 }, :real, 20_000)
  kept.set_answer(Cycle { start: 1, next_start: 57 }, none, 20_001)
  expect read_backup(write_backup(kept)) == kept
}

test "a file that's damaged, impossible or of another kind is refused" {
  good = `{"journal":{"entries":[{"logged_on":9,"change":{"flow":[8,"light"]}}]},"notes":[[5,{"symptoms":["a"]}]]}`
  expect read_backup(good) is not none
  expect read_backup(good.replace("[8,", "[10,")) is none
  expect read_backup(good.replace(":9,", ":9999999,")) is none
  expect read_backup(good.replace(`"a"`, `"a","a"`)) is none
  expect read_backup(good[..50]) is none and read_backup(`{}`) is none
}

test "a backup may clear a day in advance, but not mark one" {
  flow = each(Flow.all)
  text = `{"journal":{"entries":[{"logged_on":9,"change":{"flow":[10,"FLOW"]}}]},"notes":[]}`
  expect (read_backup(text.replace("FLOW", flow.name)) is not none) == (flow == :dry)
}

test "in a backup, a day that's not a period has to have come, and to have bleeding" {
  (day, flow) = (each(9, 10), each(Flow.all))
  text =
    `{"journal":{"entries":[{"logged_on":9,"change":{"not_a_period":[DAY,"FLOW"]}}]},"notes":[]}`
  restored = read_backup(text.replace("DAY", "{day}").replace("FLOW", flow.name))
  expect (restored is not none) == (day == 9 and flow is :light | :medium | :heavy)
}

// A backup with a pause over days 1 to 5, and then another entry about a pause, both made on day 9.
fn backup_with(number: Int, first: Int, last: Int?) -> Text {
  ending = if last is some(day) {
    `{"last":DAY,"sequel":"carry_on"}`.replace("DAY", "{day}")
  } else {
    "null"
  }

  `{"journal":{"entries":[{"logged_on":9,"change":{"pause":[0,{"first":1,"ending":{"last":5,"sequel":"start_afresh"}}]}},{"logged_on":9,"change":{"pause":[NUMBER,{"first":FIRST,"ending":ENDING}]}}]},"notes":[]}`
    .replace("NUMBER", "{number}")
    .replace("FIRST", "{first}")
    .replace("ENDING", ending)
}

test "a backup is refused if a pause hasn't come, ends before it begins or shares a day" {
  for text in [backup_with(1, 6, 9), backup_with(1, 9, none), backup_with(0, 5, 7)] {
    expect read_backup(text) is not none
  }

  expect read_backup(backup_with(1, 10, none)) is none
    and read_backup(backup_with(1, 6, 10)) is none
  expect read_backup(backup_with(1, 7, 6)) is none
  expect read_backup(backup_with(1, 5, 7)) is none and read_backup(backup_with(1, 0, none)) is none
}

// With so few names and days, edits often meet.
table Typed | text: Str {
  common    | "Cramps"
  shouted   | " CRAMPS"
  own       | "Übel \"x\""
  blank     | " "
}

type Edit =
  | mark(Flow)
  | switch(Bool)
  | clear_future
  | answer(Answer?)
  | write(Text)
  | symptom(Typed, Bool)
  | pause(is_new: Bool, last: u8?, sequel: Sequel)
  | remove_pause

test "whatever she does, and however the clock jumps, her backup is accepted" (
  edits: List<(u8, u8, Edit)>,
) {
  var kept = Diary()
  for (chosen, clock, change) in edits.first_items(60) {
    (day, today) = (Day(chosen % 4), Day(clock % 6))
    match change {
      :mark(flow) => kept.set_flow(day, flow, today)
      :switch(is_on) => kept.set_non_period(day, is_on, today)
      :clear_future => kept.clear_future_day(day, today)
      :answer(answer) => kept.set_answer(Cycle { start: -56, next_start: day }, answer, today)
      :write(text) => kept.set_text(day, text)
      :symptom(typed, is_present) => kept.set_symptom(day, typed.text, is_present)
      :pause(is_new, last, sequel) => {
        was = if is_new { none } else { kept.facts().pauses.values().first() }
        ending = last.map(it => Ending { last: it % 6, sequel })
        kept.set_pause(was, Pause { first: day, ending }, today)
      }
      :remove_pause => for pause in kept.facts().pauses.values().last_items(1) {
        kept.remove_pause(pause, today)
      }
    }

    expect read_backup(write_backup(kept)) == kept
  }
}
