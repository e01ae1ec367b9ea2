// Everything that a prediction depends on is kept as a list of changes, each with the day on which
// it was made. A correction is a new entry, so it can't alter what was known before it.
import json { Json }
import ./cycles { Answer, Answers, Cycle }
import ./days { Day, Span }
import ./pauses { Pause, Pauses }
import ./periods { Bleeding, Flow, Flows, NonPeriods, find_periods }

part proofs/journal

// An answer of none takes back an earlier one, and a pause of none removes the one of that number.
// `flow` and `not_a_period` each give a day its flow, with its switch off or on. So an Undo brings
// back both in one entry, and the scorecard sees no moment between them when the day was a period.
pub type Change =
  | flow(Day, Flow)
  | answer(Cycle, Answer?)
  | pause(Int, Pause?)
  | not_a_period(Day, Bleeding)

pub data Entry { logged_on: Day, change: Change }

pub type Journal { pub readonly entries: List<Entry> }
pub Journal is Json

pub fn Journal.new() -> Journal { Journal { entries: [] } }

pub fn Journal.record(edit self, change: Change, today: Day) {
  claim @entries == old @entries + [Entry { logged_on: today, change }]

  // Nothing that's logged today changes what was known on any earlier day.
  claim every day: Int {
    if day < today { @logged_by(day) == (old self).logged_by(day) }
  }

  @entries.push(Entry { logged_on: today, change })
}

// The page never logs bleeding or spotting in advance, and refuses a backup that has any.
pub spec fn has_none_in_advance(entries: [Entry]) -> Bool {
  every entry in entries {
    not (entry.change is :flow(day, flow) and flow != :dry and day > entry.logged_on)
      and not (entry.change is :not_a_period(day, _) and day > entry.logged_on)
  }
}

pub spec fn made_by(entries: [Entry], day: Int) -> [Entry] {
  entries.filter(entry => entry.logged_on <= day)
}

// Returns the entries that had been made by the end of `day`.
pub fn Journal.logged_by(self, day: Int) -> List<Entry> {
  claim result == made_by(@entries, day)

  @entries.filter(entry => entry.logged_on <= day)
}

pub spec fn marks_bleeding(entry: Entry, day: Int) -> Bool {
  entry.change is :flow(marked, :light | :medium | :heavy) | :not_a_period(marked, _)
    and marked == day
}

// Returns the journal as it was just before `day` was first marked as bleeding, or all of it if
// that never happened. This goes by the entries' order, which holds even if the clock goes back.
pub fn Journal.before_marking(self, day: Int) -> Journal {
  claim result.entries.size <= @entries.size
    and identical(result.entries[..], @entries[..result.entries.size])

  claim every entry in result.entries { not marks_bleeding(entry, day) }
  claim if @entries.get(result.entries.size) is some(next) { marks_bleeding(next, day) }

  marked_at = @entries.find_where(entry => match entry.change {
    :flow(marked, flow) => marked == day and flow.is_bleeding
    :not_a_period(marked, _) => marked == day
    else => false
  })

  Journal { entries: @entries[..(marked_at else @entries.size)] }
}

// So unless the clock has gone back, that leaves out nothing that was logged on an earlier day.
pub proof fn steady_clock_loses_nothing(log: Journal, day: Day, earlier: Day) {
  require earlier < day and has_none_in_advance(log.entries)
  require every later, entry in log.entries {
    every i in 0..later { log.entries[i].logged_on <= entry.logged_on }
  }

  claim log.before_marking(day).logged_by(earlier) == log.logged_by(earlier)
}

// What some entries add up to.
pub data Facts {
  flows: Flows = Map(),
  non_periods: NonPeriods = Set(),
  answers: Answers = Map(),
  pauses: Pauses = Map(),
}

pub fn Facts.flow_on(self, day: Day) -> Flow { @flows.get(day) else :dry }

// Counts the days of bleeding or spotting, in a period or not.
pub fn Facts.marked_days(self) -> Int {
  claim (result > 0) == any day: Day { @flow_on(day) != :dry }

  @flows.count((_, flow) => flow != :dry)
}

pub fn Facts.periods(self) -> List<Span> { find_periods(@flows, @non_periods, @pauses) }

// A day has the flow that its latest entry gave it.
pub spec fn last_flow(entries: [Entry], day: Int) -> Flow {
  newest = entries.last() else return :dry
  if newest.change is :flow(marked, flow) and marked == day { return flow }
  if newest.change is :not_a_period(marked, flow) and marked == day { return flow }
  last_flow(entries[..entries.size - 1], day)
}

// That entry also says whether it's not a period.
pub spec fn is_non_period(entries: [Entry], day: Int) -> Bool {
  claim if result { last_flow(entries, day).is_bleeding }

  newest = entries.last() else return false
  if newest.change is :flow(marked, _) and marked == day { return false }
  if newest.change is :not_a_period(marked, _) and marked == day { return true }
  is_non_period(entries[..entries.size - 1], day)
}

pub spec fn last_answer(entries: [Entry], cycle: Cycle) -> Answer? {
  newest = try entries.last()
  if newest.change is :answer(answered, answer) and answered == cycle { return answer }
  last_answer(entries[..entries.size - 1], cycle)
}

pub spec fn last_pause(entries: [Entry], number: Int) -> Pause? {
  newest = try entries.last()
  if newest.change is :pause(changed, pause) and changed == number { return pause }
  last_pause(entries[..entries.size - 1], number)
}

pub fn replay(entries: [Entry]) -> Facts {
  claim every day: Day { result.flow_on(day) == last_flow(entries, day) }
  claim every day: Day { result.non_periods.has(day) == is_non_period(entries, day) }
  claim every cycle: Cycle { result.answers.get(cycle) == last_answer(entries, cycle) }
  claim every number: Int { result.pauses.get(number) == last_pause(entries, number) }

  var facts = Facts {}
  for entry in entries {
    match entry.change {
      :flow(day, flow) => {
        facts.flows[day] = flow
        _ = facts.non_periods.swap_remove(day)
      }
      :not_a_period(day, flow) => {
        facts.flows[day] = flow
        _ = facts.non_periods.add(day)
      }
      :answer(cycle, some(answer)) => facts.answers[cycle] = answer
      :answer(cycle, none) => _ = facts.answers.swap_remove(cycle)
      :pause(number, some(pause)) => facts.pauses[number] = pause
      :pause(number, none) => _ = facts.pauses.swap_remove(number)
    }
  }

  facts
}

// Whether `longer` is `entries` with a day's flow put in at the position `at`.
pub spec fn adds_a_flow(entries: [Entry], longer: [Entry], at: Int) -> Bool {
  0 <= at <= entries.size
    and longer.size == entries.size + 1
    and identical(longer[..at], entries[..at])
    and identical(longer[at + 1..], entries[at..])
    and longer[at].change is :flow(_, _)
}

// The entries that there would be if this pause had never been entered.
pub spec fn without_pause(entries: [Entry], number: Int) -> [Entry] {
  entries.filter(entry => not (entry.change is :pause(changed, _) and changed == number))
}

// Whether `plain` has the same entries, except that they give `day` its flow with the switch off.
pub spec fn is_without_switch(entries: [Entry], plain: [Entry], day: Day) -> Bool {
  plain.size == entries.size and every i, entry in entries {
    if entry.change is :not_a_period(marked, flow) and marked == day {
      plain[i].change == :flow(day, flow)
    } else {
      plain[i].change == entry.change
    }
  }
}
