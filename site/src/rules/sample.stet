// A made-up year that ends today, to show what the page does before someone has logged her own.
import ./days { Day }
import ./diary { Diary }
import ./journal { Journal }
import ./periods { Flow }

// The cycle of 57 days hides a period that wasn't logged. The last one hasn't ended yet.
const lengths = [29, 27, 30, 28, 33, 28, 29, 57, 27, 29, 30, 28]
const days_left = 4

const flows = [Flow.medium, :heavy, :medium, :light, :light]

// A symptom comes for `lasts` days from about `lead` days before a period, but skips some cycles.
table Habit | symptom: Str     | lead: Int | lasts: Int | skips_every: Int {
  tender    | "Tender breasts" | 7         | 4          | 6
  bloating  | "Bloating"       | 4         | 4          | 4
  mood      | "Low mood"       | 3         | 2          | 3
  headache  | "Headache"       | 2         | 1          | 2
  cramps    | "Cramps"         | 1         | 3          | 20
}

pub fn sample_diary(today: Day) -> Diary {
  var start = today + days_left - lengths.sum()
  var kept = Diary(log: journal_from(start))
  for number, length in lengths {
    start += length
    add_symptoms(edit kept, number, start, today)
  }

  kept.set_text(today, "Slept badly. A walk helped.")
  kept
}

// Each day is logged as it comes.
fn journal_from(first_start: Int) -> Journal {
  var log = Journal(), start = first_start
  for number, length in lengths {
    for offset, flow in flows[..4 + number % 2] {
      log.record(:flow(start + offset, flow), start + offset)
    }

    if number % 4 == 3 { log.record(:flow(start + 15, :spotting), start + 15) }
    start += length
  }

  log
}

fn add_symptoms(edit kept: Diary, number: Int, next_start: Int, today: Day) {
  for habit in Habit.all {
    if (number + 2) % habit.skips_every == 0 { continue }
    first = next_start - habit.lead + [0, -1, 0, 1][(number + Int(habit)) % 4]
    for day in first..min(first + habit.lasts, today + 1) {
      kept.set_symptom(day, habit.symptom, true)
    }
  }
}
