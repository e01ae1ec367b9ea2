// Lemmas for the journal, mostly for why an entry of one kind leaves the other kinds' facts alone.
part of journal

pub proof fn flow_leaves_answers_and_pauses(entries: [Entry], longer: [Entry], at: Int) {
  require adds_a_flow(entries, longer, at)
  require replay(entries) returns _ and replay(longer) returns _
  claim identical(replay(entries).answers, replay(longer).answers)
  claim identical(replay(entries).pauses, replay(longer).pauses)

  flow_leaves_them_after(longer.size, entries, longer, at)
}

proof fn flow_leaves_them_after(count: Size, entries: [Entry], longer: [Entry], at: Int) {
  require count <= longer.size and adds_a_flow(entries, longer, at)
  require replay(entries) returns _ and replay(longer) returns _

  spec a = replay.given(entries).after(if count > at { count - 1 } else { count }).facts
  spec b = replay.given(longer).after(count).facts
  claim identical(a.answers, b.answers) and identical(a.pauses, b.pauses)

  if count > 0 { flow_leaves_them_after(count - 1, entries, longer, at) }
}

pub proof fn pause_leaves_the_days(entries: [Entry], number: Int) {
  spec plain = without_pause(entries, number)
  claim every day: Int { last_flow(plain, day) == last_flow(entries, day) }
  claim every day: Int { is_non_period(plain, day) == is_non_period(entries, day) }
  claim every other: Int {
    last_pause(plain, other) == if other == number { none } else { last_pause(entries, other) }
  }

  if entries.size > 0 { pause_leaves_the_days(entries[..entries.size - 1], number) }
}

pub proof fn pause_leaves_the_answers(entries: [Entry], plain: [Entry], number: Int) {
  require identical(plain, without_pause(entries, number))
  require replay(entries) returns _ and replay(plain) returns _
  claim identical(replay(entries).answers, replay(plain).answers)

  same_answers_after(entries.size, entries, plain, number)
}

proof fn same_answers_after(count: Size, entries: [Entry], plain: [Entry], number: Int) {
  require count <= entries.size and identical(plain, without_pause(entries, number))
  require replay(entries) returns _ and replay(plain) returns _

  spec kept = without_pause(entries[..count], number).size
  claim kept <= plain.size
    and identical(
      replay.given(entries).after(count).facts.answers,
      replay.given(plain).after(kept).facts.answers,
    )

  prove identical(entries, entries[..count] + entries[count..])
  prove identical(
    plain,
    without_pause(entries[..count], number) + without_pause(entries[count..], number),
  )
  if count > 0 { same_answers_after(count - 1, entries, plain, number) }
}

pub proof fn switch_leaves_the_days(entries: [Entry], plain: [Entry], day: Day) {
  require is_without_switch(entries, plain, day)
  claim every other: Int { last_flow(plain, other) == last_flow(entries, other) }
  claim every other: Int {
    is_non_period(plain, other) == (other != day and is_non_period(entries, other))
  }

  claim every number: Int { last_pause(plain, number) == last_pause(entries, number) }

  if entries.size > 0 {
    switch_leaves_the_days(entries[..entries.size - 1], plain[..plain.size - 1], day)
  }
}

pub proof fn switch_leaves_answers_and_pauses(entries: [Entry], plain: [Entry], day: Day) {
  require is_without_switch(entries, plain, day)
  require replay(entries) returns _ and replay(plain) returns _
  claim identical(replay(entries).answers, replay(plain).answers)
  claim identical(replay(entries).pauses, replay(plain).pauses)

  switch_leaves_them_after(entries.size, entries, plain, day)
}

proof fn switch_leaves_them_after(count: Size, entries: [Entry], plain: [Entry], day: Day) {
  require count <= entries.size and is_without_switch(entries, plain, day)
  require replay(entries) returns _ and replay(plain) returns _

  spec a = replay.given(entries).after(count).facts
  spec b = replay.given(plain).after(count).facts
  claim identical(a.answers, b.answers) and identical(a.pauses, b.pauses)

  if count > 0 { switch_leaves_them_after(count - 1, entries, plain, day) }
}
