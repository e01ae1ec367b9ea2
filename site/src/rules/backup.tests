import ./cycles { Cycle }
import ./sample { sample_diary }

test "a backup reads back as the same diary" {
  var kept = sample_diary(20_000)
  kept.set_answer(Cycle { start: 1, next_start: 57 }, :real, 20_000)
  kept.set_answer(Cycle { start: 1, next_start: 57 }, none, 20_001)
  expect read_backup(write_backup(kept)) == kept
}

test "a file that's damaged, impossible or of another kind is refused" {
  good = `{"journal":{"entries":[{"logged_on":9,"change":{"flow":[8,"light"]}}]},"notes":[[5,{"symptoms":["a"]}]]}`
  expect read_backup(good) is not none
  expect read_backup(good.replace("[8,", "[10,")) is none
  expect read_backup(good.replace(":9,", ":9999999,")) is none
  expect read_backup(good.replace(`"a"`, `"a","a"`)) is none
  expect read_backup(good[..50]) is none and read_backup(`{}`) is none
}
