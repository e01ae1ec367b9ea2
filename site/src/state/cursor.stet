// Which screen and which day are open, and which weeks the calendar shows.
import locale
import ../rules/days { Day, Span, date_of }
import ./clock

// With today near the middle of ten weeks, the last period and the next window usually both show.
const weeks_before = 4
const weeks_shown = 10

pub table Screen | label: Str {
  calendar       | "Calendar"
  cycles         | "Cycles"
  symptoms       | "Symptoms"
  scorecard      | "Scorecard"
  your_data      | "Your data"
}

pub var screen = Screen.calendar
pub var open_day = clock.today
var opened_on = clock.today
var middle = clock.today

pub live days_shown = weeks_around(@middle)

fn weeks_around(day: Day) -> Span {
  days_into_week = (date_of(day).weekday() - locale.first_weekday()).floor_mod(7)
  first = day - days_into_week - 7 * weeks_before
  Span { first, last: first + 7 * weeks_shown - 1 }
}

pub fn show(wanted: Screen) { @screen = wanted }

// Opens a day, or today if that one hasn't come yet, and brings it into view.
pub fn open(wanted: Int) {
  @opened_on = clock.refresh()
  @open_day = Day.of(min(wanted, @opened_on)) else return
  if not @days_shown.has(@open_day) { @middle = @open_day }
  @screen = :calendar
}

pub fn scroll(weeks: Int) { @middle = Day.of(@middle + 7 * weeks) else return }

pub fn go_to_today() {
  @opened_on = clock.refresh()
  @open_day = @opened_on
  @middle = @open_day
}

// Someone who comes back to the tab on a later day means to log that day, and not the old one.
task catch_up {
  loop {
    await Window.wait_for(["visibilitychange"])
    if Window.is_visible() and clock.refresh() != @opened_on { go_to_today() }
  }
}
