// Runs of days without ordinary cycles, as in a pregnancy or on the pill.
import ./days { Day, Span }

pub table Sequel | label: Str {
  carry_on       | "Carry on"
  start_afresh   | "Start afresh"
}

pub data Ending { last: Day, sequel: Sequel }

// Both ends are paused. Until there's an ending, so is every later day.
pub data Pause { first: Day, ending: Ending? = none }

// A pause keeps its number when it's changed, so each entry about it replaces the one before.
pub type Pauses = Map<Int, Pause>

fn Pause.lasts_until(self, day: Int) -> Bool { day <= (@ending?.last else day) }

// The spec functions here are in the README's words, and call none of the code.
pub spec fn covers(pause: Pause, day: Int) -> Bool {
  pause.first <= day and if pause.ending is some(ending) { day <= ending.last }
}

pub spec fn is_paused_on(day: Int, pauses: Pauses) -> Bool {
  any _, pause in pauses { covers(pause, day) }
}

pub spec fn starts_afresh_after(day: Int, pauses: Pauses) -> Bool {
  any _, pause in pauses {
    pause.ending is some(ending) and ending.sequel == :start_afresh and day <= ending.last
  }
}

pub spec fn starts_afresh_between(a: Int, b: Int, pauses: Pauses) -> Bool {
  any _, pause in pauses {
    pause.ending is some(ending)
      and ending.sequel == :start_afresh
      and min(a, b) <= ending.last < max(a, b)
  }
}

pub fn is_paused(day: Int, pauses: Pauses) -> Bool {
  claim result == is_paused_on(day, pauses)

  pauses.any((_, pause) => pause.first <= day and pause.lasts_until(day))
}

pub fn has_paused_day(span: Span, pauses: Pauses) -> Bool {
  claim result == any day in span.first..=span.last { is_paused_on(day, pauses) }

  for _, pause in pauses {
    both_begun = max(pause.first, span.first)
    if both_begun <= span.last and pause.lasts_until(both_begun) {
      prove is_paused_on(both_begun, pauses)
      return true
    }
  }

  false
}

pub fn is_before_fresh_start(day: Int, pauses: Pauses) -> Bool {
  claim result == starts_afresh_after(day, pauses)

  pauses.any((_, pause) => pause.ending?.sequel == :start_afresh and pause.lasts_until(day))
}

pub fn are_in_one_stretch(a: Int, b: Int, pauses: Pauses) -> Bool {
  claim result == not starts_afresh_between(a, b, pauses)

  pauses.all(
    (_, pause) => pause.ending?.sequel != :start_afresh
      or pause.lasts_until(a) == pause.lasts_until(b)
  )
}

// Returns the latest pause, unless it was over before `day`.
pub fn pause_since(day: Int, pauses: Pauses) -> Pause? {
  claim (result is none) == every later: Int { later < day or not is_paused_on(later, pauses) }
  claim if result is some(latest) {
    (any _, pause in pauses { pause == latest }) and every later: Int {
      if later >= max(day, latest.first) and are_in_order(pauses) {
        is_paused_on(later, pauses) == covers(latest, later)
      }
    }
  }

  since = pauses.values().filter(pause => pause.lasts_until(max(day, pause.first)))
  newest = try since.max_by(pause => pause.first)
  prove is_paused_on(max(day, newest.first), pauses)
  newest
}

// If two pauses share any day, they share the first day of one of them.
spec fn share_a_day(a: Pause, b: Pause) -> Bool {
  claim every day: Int { result or not (covers(a, day) and covers(b, day)) }

  (covers(a, a.first) and covers(b, a.first)) or (covers(a, b.first) and covers(b, b.first))
}

// No pause ends before it begins, and no two share a day.
pub spec fn are_in_order(pauses: Pauses) -> Bool {
  every number, pause in pauses {
    covers(pause, pause.first) and every other_number, other in pauses {
      other_number == number or not share_a_day(pause, other)
    }
  }
}

// `gone` means that another tab has changed or removed the pause that she was changing.
pub type Refusal = gone | not_yet(Day) | ends_too_soon | shares_a_day(Pause)

// A date that she leaves alone is let through, since the device's date may have gone back.
spec fn gives_early(day: Day, was: Pause?, wanted: Pause, today: Day) -> Bool {
  day > today
    and ((day == wanted.first and was?.first != day)
      or (wanted.ending?.last == day and was?.ending?.last != day))
}

spec fn is_true_of(
  refusal: Refusal,
  pauses: Pauses,
  was: Pause?,
  wanted: Pause,
  today: Day,
) -> Bool {
  match refusal {
    :gone => was is not none and every _, pause in pauses { was != pause }
    :not_yet(day) => gives_early(day, was, wanted, today)
    :ends_too_soon => wanted.ending is some(ending) and ending.last < wanted.first
    :shares_a_day(other) => was != other
      and share_a_day(other, wanted)
      and any _, pause in pauses { pause == other }
  }
}

// Returns why `wanted` can't take the place of `was`, or be added if that's none.
pub fn refusal_of(pauses: Pauses, was: Pause?, wanted: Pause, today: Day) -> Refusal? {
  claim if result is some(refusal) {
    is_true_of(refusal, pauses, was, wanted, today)
  } else {
    every refusal: Refusal { not is_true_of(refusal, pauses, was, wanted, today) }
  }

  // So a pause that isn't refused leaves them all in order.
  claim if result is none {
    covers(wanted, wanted.first)
      and every _, other in pauses { was == other or not share_a_day(other, wanted) }
  }

  if was is some(pause) and number_of(pause, pauses) is none { return Refusal.gone }
  if wanted.first > today and was?.first != wanted.first { return Refusal.not_yet(wanted.first) }
  if wanted.ending?.last is some(last) {
    if last > today and was?.ending?.last != last { return Refusal.not_yet(last) }
    if last < wanted.first { return Refusal.ends_too_soon }
  }

  for _, other in pauses {
    both_begun = max(other.first, wanted.first)
    if was != other and other.lasts_until(both_begun) and wanted.lasts_until(both_begun) {
      return Refusal.shares_a_day(other)
    }
  }

  none
}

pub fn number_of(wanted: Pause, pauses: Pauses) -> Int? {
  claim if result is some(number) {
    pauses.get(number) == wanted
  } else {
    every _, pause in pauses { pause != wanted }
  }

  for number, pause in pauses {
    if pause == wanted { return number }
  }

  none
}

pub fn apart_from(left_out: Pause, pauses: Pauses) -> Pauses {
  claim every number: Int {
    result.get(number) == if pauses.get(number) == left_out { none } else { pauses.get(number) }
  }

  pauses.filter((_, pause) => pause != left_out)
}

pub fn unused_number(pauses: Pauses, from: Int) -> Int {
  claim not pauses.has(result)

  var number = from
  while pauses.has(number) { number += 1 }
  number
}
