// Lemmas for why the code finds the periods that a journal's entries say it has.
part of meaning

pub proof fn bleeding_has_an_entry(entries: [Entry], day: Int) {
  require last_flow(entries, day).is_bleeding
  claim any entry in entries { marks_bleeding(entry, day) }
}

// What `find_periods` claims, in terms of the entries that the flows came from.
pub spec fn are_periods_of(entries: [Entry], found: [Span]) -> Bool {
  are_apart(found)
    and (every period in found {
      starts_on(entries, period.first) and is_period_day(entries, period.last)
    })
    and (every day: Int {
      if starts_on(entries, day) {
        any period in found { period.first == day }
      }
    })
    and every day: Int {
      if is_period_day(entries, day) {
        any period in found { period.first <= day <= period.last }
      }
    }
}

pub proof fn periods_follow_the_entries(entries: [Entry], facts: Facts, found: [Span]) {
  require every day: Day { facts.flow_on(day) == last_flow(entries, day) }
  require every day: Day { facts.non_periods.has(day) == is_non_period(entries, day) }
  require every number: Int { facts.pauses.get(number) == last_pause(entries, number) }
  require facts.periods() returns _ and identical(facts.periods(), found)
  claim are_periods_of(entries, found)

  prove every day: Int { paused_on(entries, day) == is_paused_on(day, facts.pauses) }
  prove every day: Int {
    if bled_on(entries, day) { facts.flows.get(day) is some(flow) and flow.is_bleeding }
  }

  prove every day, flow in facts.flows {
    is_period_day(entries, day)
      == (flow.is_bleeding and not is_passed_over(day, facts.non_periods, facts.pauses))
  }
}

proof fn periods_are_unique(entries: [Entry], a: [Span], b: [Span]) {
  require are_periods_of(entries, a) and are_periods_of(entries, b)
  claim identical(a, b)

  same_members_sorted(a, b, (x, y) => x.first < y.first)
}

// This is false only if the code panics, or runs out of memory.
pub spec fn can_be_grouped(entries: [Entry]) -> Bool {
  replay(entries) returns _ and replay(entries).periods() returns _
}

pub proof fn same_days_give_same_periods(a: [Entry], b: [Entry]) {
  require can_be_grouped(a) and can_be_grouped(b)
  require every day: Int { is_period_day(a, day) == is_period_day(b, day) }
  claim identical(replay(a).periods(), replay(b).periods())

  periods_follow_the_entries(a, replay(a), replay(a).periods())
  periods_follow_the_entries(b, replay(b), replay(b).periods())
  prove every day: Int { starts_on(a, day) == starts_on(b, day) }
  periods_are_unique(a, replay(a).periods(), replay(b).periods())
}
