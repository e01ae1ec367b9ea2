import ./cycles { Answer, Cycle }
import ./days { Day }
import ./periods { Flow }
import ./sample { sample_diary }

test "a backup reads back as the same diary" {
  var kept = sample_diary(20_000)
  kept.set_answer(Cycle { start: 1, next_start: 57 }, :real, 20_000)
  kept.set_answer(Cycle { start: 1, next_start: 57 }, none, 20_001)
  expect read_backup(write_backup(kept)) == kept
}

test "a file that's damaged, impossible or of another kind is refused" {
  good = `{"journal":{"entries":[{"logged_on":9,"change":{"flow":[8,"light"]}}]},"notes":[[5,{"symptoms":["a"]}]]}`
  expect read_backup(good) is not none
  expect read_backup(good.replace("[8,", "[10,")) is none
  expect read_backup(good.replace(":9,", ":9999999,")) is none
  expect read_backup(good.replace(`"a"`, `"a","a"`)) is none
  expect read_backup(good[..50]) is none and read_backup(`{}`) is none
}

test "a backup may clear a day in advance, but not mark one" {
  flow = each(Flow.all)
  text = `{"journal":{"entries":[{"logged_on":9,"change":{"flow":[10,"FLOW"]}}]},"notes":[]}`
  expect (read_backup(text.replace("FLOW", flow.name)) is not none) == (flow == :dry)
}

// With so few names and days, edits often meet.
table Typed | text: Str {
  common    | "Cramps"
  shouted   | " CRAMPS"
  own       | "Übel \"x\""
  blank     | " "
}

type Edit = mark(Flow) | clear_future | answer(Answer?) | write(Text) | symptom(Typed, Bool)

test "whatever she does, and however the clock jumps, her backup is accepted" (
  edits: List<(u8, u8, Edit)>,
) {
  var kept = Diary()
  for (chosen, clock, change) in edits.first_items(60) {
    (day, today) = (Day(chosen % 4), Day(clock % 6))
    match change {
      :mark(flow) => kept.set_flow(day, flow, today)
      :clear_future => kept.clear_future_day(day, today)
      :answer(answer) => kept.set_answer(Cycle { start: -56, next_start: day }, answer, today)
      :write(text) => kept.set_text(day, text)
      :symptom(typed, is_present) => kept.set_symptom(day, typed.text, is_present)
    }

    expect read_backup(write_backup(kept)) == kept
  }
}
