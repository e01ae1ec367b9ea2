// Lemmas for why spotting changes no prediction.
part of scorecard

proof fn same_bleeding(plain: [Entry], spotted: [Entry], at: Int) {
  require adds_spotting(plain, spotted, at)
  claim every day: Int { bled_on(plain, day) == bled_on(spotted, day) }

  if at < plain.size {
    same_bleeding(plain[..plain.size - 1], spotted[..plain.size], at)
  }
}

proof fn periods_are_unique(entries: [Entry], a: [Span], b: [Span]) {
  require are_periods_of(entries, a) and are_periods_of(entries, b)
  claim identical(a, b)

  prove every period in a { b.has(period) } by { period_is_shared(entries, a, b, period) }
  prove every period in b { a.has(period) } by { period_is_shared(entries, b, a, period) }

  same_members_sorted(a, b, (x, y) => x.first < y.first)
}

proof fn period_is_shared(entries: [Entry], a: [Span], b: [Span], period: Span) {
  require are_periods_of(entries, a) and are_periods_of(entries, b) and a.has(period)
  claim b.has(period)

  if b.first_where(it => it.first == period.first) is some(twin) {
    ends_no_later(entries, a, b, period, twin)
    ends_no_later(entries, b, a, twin, period)
  }
}

proof fn ends_no_later(entries: [Entry], a: [Span], b: [Span], period: Span, twin: Span) {
  require are_periods_of(entries, a) and are_periods_of(entries, b)
  require a.has(period) and b.has(twin) and period.first == twin.first
  claim period.last <= twin.last

  prove bled_on(entries, period.last)

  if b.first_where(it => it.first <= period.last <= it.last) is some(holder) {
    prove starts_on(entries, holder.first)
    prove any other in a { other.first == holder.first }
    prove holder.first <= period.first
  }
}

proof fn same_periods_and_answers(plain: [Entry], spotted: [Entry], at: Int) {
  require adds_spotting(plain, spotted, at)
  require can_be_grouped(plain) and can_be_grouped(spotted)

  spec a = replay(plain)
  spec b = replay(spotted)
  claim identical(a.answers, b.answers) and identical(find_periods(a.flows), find_periods(b.flows))

  flows_leave_the_answers(plain, spotted, at)
  same_bleeding(plain, spotted, at)
  periods_follow_the_entries(plain, a.flows, find_periods(a.flows))
  periods_follow_the_entries(spotted, b.flows, find_periods(b.flows))
  prove every day: Int { starts_on(plain, day) == starts_on(spotted, day) }
  periods_are_unique(plain, find_periods(a.flows), find_periods(b.flows))
}

spec fn can_be_grouped(entries: [Entry]) -> Bool {
  replay(entries) returns _ and find_periods(replay(entries).flows) returns _
}
