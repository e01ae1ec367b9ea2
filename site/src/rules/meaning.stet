// What a journal's entries say about a day or a cycle. These are the README's words, for claims to
// use. They have their own numbers and call none of the code, so that one slip can't change both.
import ./cycles { Cycle }
import ./days { Day, Span }
import ./journal { Entry, Facts, is_non_period, last_flow, last_pause, marks_bleeding, replay }
import ./pauses { covers, is_paused_on }
import ./periods { are_apart, is_passed_over }

part proofs/meaning

pub spec fn bled_on(entries: [Entry], day: Int) -> Bool {
  last_flow(entries, day) is :light | :medium | :heavy
}

pub spec fn paused_on(entries: [Entry], day: Int) -> Bool {
  any number: Int {
    last_pause(entries, number) is some(pause) and covers(pause, day)
  }
}

pub spec fn is_period_day(entries: [Entry], day: Int) -> Bool {
  bled_on(entries, day) and not is_non_period(entries, day) and not paused_on(entries, day)
}

pub spec fn starts_on(entries: [Entry], day: Int) -> Bool {
  is_period_day(entries, day) and every other in day - 7..day { not is_period_day(entries, other) }
}

pub spec fn has_cycle(entries: [Entry], cycle: Cycle) -> Bool {
  cycle.start < cycle.next_start
    and starts_on(entries, cycle.start)
    and starts_on(entries, cycle.next_start)
    and every day in cycle.start + 1..cycle.next_start { not starts_on(entries, day) }
}
