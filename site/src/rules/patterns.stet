// Lines up symptoms by how many days before a period they came.
import fields
import ./days { Day, Span }
import ./diary { Diary, common_symptoms }
import ./median { median }

pub const longest_lead = 14
const periods_compared = 12

// - `counts[n]` is how many periods had the symptom n days before they started.
// - `seen` is how many had it on any of those days.
// - `onset` is the median of how many days before those periods it first came.
pub data Pattern { symptom: Text, counts: List<Int>, seen: Int, onset: Int }
pub Pattern is fields.Fields

// One sighting says nothing about what tends to happen.
pub fn Pattern.is_repeated(self) -> Bool { @seen >= 2 }

// Returns the days that led up to each recent period, including its first. They never reach back
// into the period before, whose cramps would pass for an early sign of this one.
pub fn run_ups(periods: [Span]) -> List<Span> {
  var spans = List<Span>()
  for i in max(periods.size - periods_compared, 0)..periods.size {
    var first = periods[i].first - longest_lead
    if i > 0 { first = max(first, periods[i - 1].last + 1) }
    spans.push(Span { first, last: periods[i].first })
  }

  spans
}

// Returns how many days before the period the symptom was logged, for each time that it was.
fn leads_in(run_up: Span, symptom: Str, kept: Diary) -> List<Int> {
  var leads = List<Int>()
  for number in run_up.first..=run_up.last {
    day = Day.of(number) else continue
    if kept.note_on(day).symptoms.has(symptom) { leads.push(run_up.last - day) }
  }

  leads
}

fn pattern_of(symptom: Str, spans: [Span], kept: Diary) -> Pattern? {
  leads = spans.map(run_up => leads_in(run_up, symptom, kept))
  onsets = leads.filter_map(of_period => of_period.max())
  counts = List.filled_by(longest_lead + 1, lead => leads.count(of_period => of_period.has(lead)))
  Pattern { symptom, counts, seen: onsets.size, onset: try median(onsets) }
}

// The symptom that tends to come first is first, and those that were seen only once are last.
pub fn line_up(kept: Diary, periods: [Span]) -> List<Pattern> {
  spans = run_ups(periods)
  symptoms = common_symptoms + kept.own_symptoms()
  found = symptoms.filter_map(symptom => pattern_of(symptom, spans, kept))
  found.sorted_by(pattern => (not pattern.is_repeated(), -pattern.onset, -pattern.seen))
}
