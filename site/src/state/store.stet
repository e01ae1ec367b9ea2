// The diary that's on show, and what follows from it.
import ../rules/cycles {
  Cycle, Standing, current_cycles, current_standing, cycles_between, usual_length,
}
import ../rules/days { Day }
import ../rules/diary { Diary }
import ../rules/forecast { predict }
import ../rules/future_days { find_future_days }
import ../rules/pauses { Pause, pause_since }
import ../rules/sample { sample_diary }
import ./clock
import ./offers
import ./saved

// While the sample is on show, changes go to it, and nothing is saved.
var sample: Diary? = none

pub live is_sample = @sample is not none
pub live shown = @sample else saved.diary
pub live facts = @shown.facts()
pub live future_days = find_future_days(@facts, clock.today)
pub live all_periods = @facts.periods()
pub live all_cycles = cycles_between(@all_periods)

// The cycles that the usual length and the window may go by: the latest stretch's, unless paused.
pub live eligible_cycles = current_cycles(@all_cycles, @facts.pauses)
pub live usual = usual_length(@eligible_cycles, @facts.answers)
pub live queried = @all_cycles.filter(cycle => standing(cycle) == :queried)
pub live forecast = predict(@all_periods, @facts.answers, @facts.pauses)

// The pause that's on, or the last one if no period has started since.
pub live latest_pause = pause_since(@all_periods.last()?.first else Int.min_value(), @facts.pauses)
pub live running_pause = @facts.pauses.values().first_where(pause => pause.ending is none)

// Returns the pause that's still on, if `day` is in it.
pub fn running_pause_on(day: Day) -> Pause? {
  pause = try @running_pause
  if pause.first <= day { pause } else { none }
}

pub fn standing(cycle: Cycle) -> Standing {
  current_standing(cycle, @facts.answers, @facts.pauses, @usual)
}

internal fn change(make_change: pure fn(edit Diary)) {
  if edit @sample is some(made_up) { make_change(edit made_up) } else { saved.change(make_change) }
}

pub fn show_sample(is_shown: Bool) {
  offers.withdraw_after(:diary_replaced)
  @sample = if is_shown { sample_diary(clock.refresh()) } else { none }
}
