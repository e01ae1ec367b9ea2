// Lines up symptoms by how many days before a period they came.
import fields
import ./days { Day, Span }
import ./diary { Diary, common_symptoms }
import ./median { is_median, median }
import ./pauses { Pauses, is_before_fresh_start, is_paused, is_paused_on, starts_afresh_after }

part proofs/patterns

pub const longest_lead = 14
const periods_compared = 12

// - `counts[n]` is how many periods had the symptom n days before they started.
// - `seen` is how many had it on any of those days.
// - `onset` is the median of how many days before those periods it first came.
pub data Pattern { symptom: Text, counts: List<Int>, seen: Int, onset: Int }
pub Pattern is fields.Fields

// One sighting says nothing about what tends to happen.
pub fn Pattern.is_repeated(self) -> Bool { @seen >= 2 }

// Returns the days that led up to each recent period, including its first. They never reach back
// into the period before, whose cramps would pass for an early sign of this one.
fn run_ups(periods: [Span]) -> List<Span> {
  spec skipped = max(periods.size - 12, 0)
  claim result.size == periods.size - skipped
  claim every i in skipped..periods.size {
    start = periods[i].first
    first = if i == 0 { start - 14 } else { max(start - 14, periods[i - 1].last + 1) }
    result.get(i - skipped) is some(run_up) and run_up.first == first and run_up.last == start
  }

  var spans = List<Span>()
  for i in max(periods.size - periods_compared, 0)..periods.size {
    var first = periods[i].first - longest_lead
    if i > 0 { first = max(first, periods[i - 1].last + 1) }
    spans.push(Span { first, last: periods[i].first })
  }

  spans
}

// Returns the run-ups of just the periods that started in the latest stretch.
pub fn current_run_ups(periods: [Span], pauses: Pauses) -> List<Span> {
  claim result == run_ups(periods).filter(run_up => not starts_afresh_after(run_up.last, pauses))

  run_ups(periods).filter(run_up => not is_before_fresh_start(run_up.last, pauses))
}

spec fn is_ignored(day: Int, pauses: Pauses) -> Bool {
  is_paused_on(day, pauses) or starts_afresh_after(day, pauses)
}

spec fn is_noted(symptom: Str, day: Int, kept: Diary, pauses: Pauses) -> Bool {
  not is_ignored(day, pauses) and kept.notes.get(day) is some(note) and note.symptoms.has(symptom)
}

spec fn comes_at(lead: Int, symptom: Str, run_up: Span, kept: Diary, pauses: Pauses) -> Bool {
  0 <= lead <= run_up.last - run_up.first and is_noted(symptom, run_up.last - lead, kept, pauses)
}

// How many days before the period the symptom first came, if it did.
spec fn onset_in(run_up: Span, symptom: Str, kept: Diary, pauses: Pauses) -> Int? {
  claim if result is some(onset) { comes_at(onset, symptom, run_up, kept, pauses) }
  claim every day in run_up.first..run_up.last + 1 {
    if is_noted(symptom, day, kept, pauses) { result is some(onset) and run_up.last - day <= onset }
  }

  for day in run_up.first..run_up.last + 1 {
    if is_noted(symptom, day, kept, pauses) { return run_up.last - day }
  }

  none
}

spec fn onsets_of(symptom: Str, spans: [Span], kept: Diary, pauses: Pauses) -> [Int] {
  spans.filter_map(run_up => onset_in(run_up, symptom, kept, pauses))
}

spec fn is_true_to(kept: Diary, pauses: Pauses, spans: [Span], pattern: Pattern) -> Bool {
  onsets = onsets_of(pattern.symptom, spans, kept, pauses)
  pattern.seen == onsets.size
    and is_median(pattern.onset, onsets)
    and pattern.counts.size == 15
    and every lead, count in pattern.counts {
      count == spans.count(run_up => comes_at(lead, pattern.symptom, run_up, kept, pauses))
    }
}

// Returns how many days before the period the symptom was logged, for each time that it was.
fn leads_in(run_up: Span, symptom: Str, kept: Diary, pauses: Pauses) -> List<Int> {
  claim every lead in result { comes_at(lead, symptom, run_up, kept, pauses) }
  claim every day in run_up.first..=run_up.last {
    if is_noted(symptom, day, kept, pauses) {
      any lead in result { lead == run_up.last - day }
    }
  }

  var leads = List<Int>()
  for number in run_up.first..=run_up.last {
    day = Day.of(number) else continue
    if is_paused(day, pauses) or is_before_fresh_start(day, pauses) { continue }
    if kept.note_on(day).symptoms.has(symptom) { leads.push(run_up.last - day) }
  }

  leads
}

fn pattern_of(symptom: Str, spans: [Span], kept: Diary, pauses: Pauses) -> Pattern? {
  claim (result is none) == onsets_of(symptom, spans, kept, pauses).is_empty()
  claim if result is some(pattern) {
    pattern.symptom == symptom and is_true_to(kept, pauses, spans, pattern)
  }

  leads = spans.map(run_up => leads_in(run_up, symptom, kept, pauses))
  onsets = leads.filter_map(of_period => of_period.max())
  counts = List.filled_by(longest_lead + 1, lead => leads.count(of_period => of_period.has(lead)))
  proof onsets_agree(leads, spans, symptom, kept, pauses)
  prove every lead, count in counts {
    count == spans.count(run_up => comes_at(lead, symptom, run_up, kept, pauses))
  } by {
    counts_agree(lead, leads, spans, symptom, kept, pauses)
  }

  Pattern { symptom, counts, seen: onsets.size, onset: try median(onsets) }
}

spec fn may_precede(a: Pattern, b: Pattern) -> Bool {
  if (a.seen >= 2) != (b.seen >= 2) { return a.seen >= 2 }
  a.onset > b.onset or (a.onset == b.onset and a.seen >= b.seen)
}

// The symptom that tends to come first is first, and those that were seen only once are last.
pub fn line_up(kept: Diary, periods: [Span], pauses: Pauses) -> List<Pattern> {
  claim every i in 1..result.size { may_precede(result[i - 1], result[i]) }
  claim every pattern in result {
    is_true_to(kept, pauses, current_run_ups(periods, pauses), pattern)
  }

  // No symptom that came before a period is left out, unless its day is ignored.
  claim every day, note in kept.notes {
    if not is_ignored(day, pauses)
        and current_run_ups(periods, pauses).any(run_up => run_up.first <= day <= run_up.last) {
      every symptom in note.symptoms {
        any pattern in result { pattern.symptom == symptom }
      }
    }
  }

  spans = current_run_ups(periods, pauses)
  symptoms = common_symptoms + kept.own_symptoms()
  found = symptoms.filter_map(symptom => pattern_of(symptom, spans, kept, pauses))
  prove every symptom in symptoms {
    onsets_of(symptom, spans, kept, pauses).is_empty()
      or any pattern in found { pattern.symptom == symptom }
  }

  prove every day, note in kept.notes {
    every symptom in note.symptoms {
      if not is_ignored(day, pauses) and spans.any(run_up => run_up.first <= day <= run_up.last) {
        not onsets_of(symptom, spans, kept, pauses).is_empty()
      }
    }
  } by {
    sighting_gives_an_onset(symptom, day, spans, kept, pauses)
  }

  found.sorted_by(pattern => (not pattern.is_repeated(), -pattern.onset, -pattern.seen))
}
