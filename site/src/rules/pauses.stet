// Runs of days without ordinary cycles, as in a pregnancy or on the pill.
import ./days { Day }

pub table Sequel | label: Str {
  carry_on       | "Carry on"
  start_afresh   | "Start afresh"
}

pub data Ending { last: Day, sequel: Sequel }

// Both ends are paused. Until there's an ending, so is every later day.
pub data Pause { first: Day, ending: Ending? = none }

// A pause keeps its number when it's changed, so each entry about it replaces the one before.
pub type Pauses = Map<Int, Pause>

fn Pause.lasts_until(self, day: Int) -> Bool { day <= (@ending?.last else day) }

// Like the other spec functions here, this is in the README's words and calls none of the code.
pub spec fn covers(pause: Pause, day: Int) -> Bool {
  pause.first <= day and if pause.ending is some(ending) { day <= ending.last }
}

spec fn share_a_day(a: Pause, b: Pause) -> Bool {
  any day: Int { covers(a, day) and covers(b, day) }
}

// No pause ends before it begins, and no two share a day.
pub spec fn are_in_order(pauses: Pauses) -> Bool {
  every number, pause in pauses {
    covers(pause, pause.first) and every other_number, other in pauses {
      other_number == number or not share_a_day(pause, other)
    }
  }
}

// `gone` means that another tab has changed or removed the pause that she was changing.
pub type Refusal = gone | not_yet(Day) | ends_too_soon | shares_a_day(Pause)

// A date that she leaves alone is let through, since the device's date may have gone back.
spec fn gives_early(day: Day, was: Pause?, wanted: Pause, today: Day) -> Bool {
  day > today
    and ((day == wanted.first and was?.first != day)
      or (wanted.ending?.last == day and was?.ending?.last != day))
}

spec fn is_true_of(
  refusal: Refusal,
  pauses: Pauses,
  was: Pause?,
  wanted: Pause,
  today: Day,
) -> Bool {
  match refusal {
    :gone => was is not none and every _, pause in pauses { was != pause }
    :not_yet(day) => gives_early(day, was, wanted, today)
    :ends_too_soon => wanted.ending is some(ending) and ending.last < wanted.first
    :shares_a_day(other) => was != other
      and share_a_day(other, wanted)
      and any _, pause in pauses { pause == other }
  }
}

// Returns why `wanted` can't take the place of `was`, or be added if that's none.
pub fn refusal_of(pauses: Pauses, was: Pause?, wanted: Pause, today: Day) -> Refusal? {
  claim if result is some(refusal) {
    is_true_of(refusal, pauses, was, wanted, today)
  } else {
    every refusal: Refusal { not is_true_of(refusal, pauses, was, wanted, today) }
  }

  if was is some(pause) and number_of(pause, pauses) is none { return Refusal.gone }
  if wanted.first > today and was?.first != wanted.first { return Refusal.not_yet(wanted.first) }
  if wanted.ending?.last is some(last) {
    if last > today and was?.ending?.last != last { return Refusal.not_yet(last) }
    if last < wanted.first { return Refusal.ends_too_soon }
  }

  for _, other in pauses {
    both_begun = max(other.first, wanted.first)
    if was != other and other.lasts_until(both_begun) and wanted.lasts_until(both_begun) {
      return Refusal.shares_a_day(other)
    }
  }

  none
}

pub fn number_of(wanted: Pause, pauses: Pauses) -> Int? {
  claim if result is some(number) {
    pauses.get(number) == wanted
  } else {
    every _, pause in pauses { pause != wanted }
  }

  for number, pause in pauses {
    if pause == wanted { return number }
  }

  none
}

pub fn unused_number(pauses: Pauses, from: Int) -> Int {
  claim not pauses.has(result)

  var number = from
  while pauses.has(number) { number += 1 }
  number
}
