import ../helpers { bleed, pause }
import ./diary { Diary }
import ./periods { Flow }

test "bleeding in an earlier pause doesn't hide the period that ends this one" {
  var kept = Diary()
  running = Pause { first: 21 }
  for entered in [pause(10, 20), running] { kept.set_pause(none, entered, 21) }
  for start in [19, 25] { bleed(edit kept, start, length: 2) }
  expect suggest_for_pause_button(kept.facts(), running, 30)
    == Suggestion { last: 24, latest_began: 25 }
}

test "bleeding that hasn't come is still her latest, so today is suggested" {
  var kept = Diary()
  running = Pause { first: 10 }
  kept.set_pause(none, running, 10)
  for start in [28, 400] { bleed(edit kept, start, length: 2) }
  expect suggest_for_pause_button(kept.facts(), running, 30) == Suggestion { last: 30 }
}

test "ending a pause as suggested loses no period that's under way" (
  marks: List<(u8, Flow, Bool)>,
  paused_for: u8,
) {
  today: Day = 100
  running = Pause { first: today - paused_for % 40 }
  var never_paused = Diary()
  for (days_back, flow, is_non_period) in marks {
    never_paused.mark(today - days_back % 40, flow, is_non_period, today)
  }

  var kept = copy never_paused
  kept.set_pause(none, running, today)
  last = suggest_for_pause_button(kept.facts(), running, today).last
  kept.set_pause(running, pause(running.first, last), today)
  expect kept.facts().pauses.values() == [pause(running.first, last)]

  for period in never_paused.facts().periods() {
    if period.first > running.first and today - period.last < 7 {
      expect kept.facts().periods().last() == period
    }
  }
}
