// Today's date on this device, kept up to date while the page is open.
import locale
import ../rules/days { Day, day_of }

pub var today = read_date()

fn read_date() -> Day {
  date = locale.local_date(Clock.now()) else panic("the device's own time zone is unknown")
  day_of(date) else panic("the device's clock is centuries out")
}

// Timers stop while a device sleeps, so an entry takes its date from this and not from `today`.
pub fn refresh() -> Day {
  @today = read_date()
  @today
}

task follow_the_date {
  loop {
    await sleep(1m)
    _ = refresh()
  }
}
