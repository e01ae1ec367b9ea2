// Compares the windows that the page gave with the days on which periods really started.
import ./cycles {
  Cycle, Standing, cycles_around, cycles_between, standing_of, usual_length, was_paused,
}
import ./days { Span }
import ./forecast { forecast_from }
import ./journal {
  Entry, Facts, Journal, adds_a_flow, flow_leaves_answers_and_pauses, has_none_in_advance,
  is_non_period, last_answer, last_flow, last_pause, made_by, marks_bleeding, replay,
}
import ./meaning {
  bled_on, bleeding_has_an_entry, can_be_grouped, has_cycle, periods_follow_the_entries,
  same_days_give_same_periods, starts_on,
}
import ./pauses { Pauses }
import ./periods { clear_days }

part spotting
part proofs/scorecard
part proofs/spotting

// A window as it stood at the end of the day `as_of`.
pub data Prediction { as_of: Int, window: Span }

pub type Outcome =
  | inside
  | early(days: Int)
  | late(days: Int)
  | no_window  // The period before this one hadn't been logged in time, or had left no window.
  | queried
  | missed_entry  // The window was for a period that was never logged.
  | paused

pub fn Outcome.is_scored(self) -> Bool { self is :inside | :early(_) | :late(_) }

pub data Score { cycle: Cycle, prediction: Prediction?, outcome: Outcome }

// She may have corrected a period since a window was given. It's still the same one if the two
// overlap, or have fewer than seven clear days between them.
spec fn is_same_period(then: Span, now: Span) -> Bool {
  max(then.first - now.last, now.first - then.last) - 1 < 7
}

// The window that the page showed at the end of `day`, if it was for the period after `previous`.
spec fn window_on(entries: [Entry], day: Int, previous: Span) -> Span? {
  shown = try forecast_from(made_by(entries, day))
  if not is_same_period(shown.after, previous) { return none }
  shown.window
}

// Returns the last window that these entries gave for the period after `previous`. That's usually
// the newest one, but not if a day was marked by mistake and only put right later.
fn last_prediction(known: [Entry], previous: Span) -> Prediction? {
  claim if result is some(prediction) {
    (any entry in known { entry.logged_on == prediction.as_of })
      and window_on(known, prediction.as_of, previous) == prediction.window
  }

  claim every entry in known {
    if entry.logged_on >= previous.first - 7
        and window_on(known, entry.logged_on, previous) is not none {
      result is some(prediction) and entry.logged_on <= prediction.as_of
    }
  }

  // The period may have been moved since, so it could have been logged before it now starts.
  nearby = Span { first: previous.first - clear_days, last: previous.last + clear_days }
  logging_days = known.map(entry => entry.logged_on).filter(day => day >= nearby.first).sorted()
  for as_of in reverse logging_days {
    shown = forecast_from(known.filter(entry => entry.logged_on <= as_of)) else continue
    if shown.after.overlaps(nearby) { return Prediction { as_of, window: shown.window } }
  }

  none
}

fn prediction_for(log: Journal, previous: Span, start: Int) -> Prediction? {
  claim if result is some(prediction) { was_made_before(log, prediction, start) }
  claim is_last_given(result, log.before_marking(start).entries, previous, start)

  earlier = log.before_marking(start)
  prediction = last_prediction(earlier.logged_by(start - 1), previous)
  proof if prediction is some(given) {
    earlier_cutoff_decides(earlier.entries, given.as_of, start - 1)
  }

  prove every day: Int {
    if day < start
        and has_none_in_advance(earlier.entries)
        and window_on(earlier.entries, day, previous) is not none {
      prediction is some(given)
        and (day <= given.as_of or window_on(earlier.entries, day, previous) == given.window)
    }
  } by {
    window_dates_from_an_entry(earlier.entries, day, start - 1, previous)
  }

  prediction
}

// There's a prediction if any day before `start` had a window. It was showing on its own day, and
// no other took its place.
spec fn is_last_given(
  prediction: Prediction?,
  entries: [Entry],
  previous: Span,
  start: Int,
) -> Bool {
  (if prediction is some(given) { window_on(entries, given.as_of, previous) == given.window })
    and every day: Int {
      if day < start
          and has_none_in_advance(entries)
          and window_on(entries, day, previous) is some(shown) {
        prediction is some(given) and (day <= given.as_of or shown == given.window)
      }
    }
}

spec fn was_made_before(log: Journal, prediction: Prediction, start: Int) -> Bool {
  prediction.as_of < start
    and forecast_from(log.before_marking(start).logged_by(prediction.as_of))?.window
      == prediction.window
}

// A period's window stays as it was, whatever is logged from the day that it starts. Once that day
// has been marked, that's so whatever the device's clock says.
pub proof fn hindsight_changes_nothing(
  before: Journal,
  after: Journal,
  added: List<Entry>,
  previous: Span,
  start: days.Day,
) {
  require after.entries == before.entries + added
  require bled_on(before.entries, start) or every entry in added { entry.logged_on >= start }

  claim prediction_for(after, previous, start) == prediction_for(before, previous, start)

  if bled_on(before.entries, start) { bleeding_has_an_entry(before.entries, start) }
  spec (shorter, longer) = (before.before_marking(start), after.before_marking(start))

  // If the day had been marked, both journals stop there. Otherwise the dates keep `added` out.
  if shorter.entries.size == before.entries.size {
    prove longer.entries == before.entries + added[..longer.entries.size - before.entries.size]
  }

  prove identical(longer.logged_by(start - 1), shorter.logged_by(start - 1))
}

// This overlooks the cycle's own paused days. So if she takes a pause off it, how it stood when it
// was logged still says whether it looked doubled then.
fn standing_in_stretch(cycle: Cycle, measured: [Cycle], facts: Facts) -> Standing {
  stretch = cycles_around(cycle.start, measured, facts.pauses)
  standing_of(cycle, facts.answers, usual_length(stretch, facts.answers))
}

// Returns none if these entries don't have the cycle.
fn standing_from(entries: [Entry], cycle: Cycle) -> Standing? {
  claim (result is not none) == has_cycle(entries, cycle)

  facts = replay(entries)
  found = facts.periods()
  measured = cycles_between(found)
  proof periods_follow_the_entries(entries, facts, found)
  if not measured.has(cycle) { return none }
  standing_in_stretch(cycle, measured, facts)
}

// A cycle's dates depend only on its own days, the clear week before them, the next start and the
// pauses.
fn bears_on(entry: Entry, cycle: Cycle) -> Bool {
  match entry.change {
    :flow(day, _) | :not_a_period(day, _) => cycle.start - clear_days <= day <= cycle.next_start
    :answer(_, _) => false
    :pause(_, _) => true
  }
}

// How many entries had been made when the cycle first had these dates.
spec fn when_logged(entries: [Entry], cycle: Cycle) -> Int? {
  claim if result is some(count) {
    0 < count <= entries.size and has_cycle(entries[..count], cycle)
  }

  if entries.is_empty() { return none }
  if when_logged(entries[..entries.size - 1], cycle) is some(count) { return count }
  if has_cycle(entries, cycle) { entries.size } else { none }
}

// Returns how the cycle stood after the entry that first gave it these dates, if any did. The end
// of that day would be too late, since later periods may have been filled in on the same one.
fn standing_when_logged(entries: [Entry], cycle: Cycle) -> Standing? {
  claim (result is none) == (when_logged(entries, cycle) is none)
  claim if when_logged(entries, cycle) is some(count) {
    result == standing_from(entries[..count], cycle)
  }

  proof needs_its_last_day(entries, cycle)
  earliest = try entries.find_where(it => it.change is :flow(day, _) and day == cycle.next_start)
  for i in earliest..entries.size {
    invariant when_logged(entries[..i], cycle) is none

    proof other_entries_add_no_cycle(entries[..=i], cycle)
    proof logging_lasts(entries, i + 1, cycle)
    if not bears_on(entries[i], cycle) { continue }
    if standing_from(entries[..=i], cycle) is some(standing) { return standing }
  }

  none
}

// Once a cycle has been logged, nothing that's logged after it changes how it stood then.
pub proof fn first_standing_lasts(before: [Entry], after: [Entry], cycle: Cycle) {
  require before.size <= after.size and identical(after[..before.size], before)
  require standing_when_logged(before, cycle) is not none

  claim standing_when_logged(after, cycle) == standing_when_logged(before, cycle)

  logging_lasts(after, before.size, cycle)
}

// Gives the first reason that there is to leave a cycle unscored, or else sets its end beside the
// window. `standing` is how the cycle stands now, in its own stretch.
fn judge(
  cycle: Cycle,
  prediction: Prediction?,
  standing: Standing,
  entries: [Entry],
  pauses: Pauses,
) -> Outcome {
  claim result.is_scored()
    == (prediction is not none
      and not was_paused(cycle, pauses)
      and standing != :missed_entry
      and not (standing == :queried and standing_when_logged(entries, cycle) == :queried))

  claim if prediction is some(given) { is_truthful(result, given.window, cycle.next_start) }

  if cycle.is_paused(pauses) { return :paused }
  window = prediction?.window else return :no_window
  if standing == :missed_entry { return :missed_entry }

  // A query that only hindsight raised doesn't take a score away.
  if standing == :queried and standing_when_logged(entries, cycle) == :queried { return :queried }

  start = cycle.next_start
  if start < window.first { return :early(window.first - start) }
  if start > window.last { return :late(start - window.last) }
  :inside
}

spec fn is_truthful(outcome: Outcome, window: Span, start: Int) -> Bool {
  match outcome {
    :inside => window.first <= start <= window.last
    :early(gap) => gap > 0 and start + gap == window.first
    :late(gap) => gap > 0 and start - gap == window.last
    else => true
  }
}

// Returns a score for each period but the first, oldest first.
pub fn score_all(log: Journal) -> List<Score> {
  claim terminates

  // No period is dropped, so a miss can't go unreported.
  claim result.map(score => score.cycle) == cycles_between(replay(log.entries).periods())
  claim every score in result {
    if score.prediction is some(prediction) {
      was_made_before(log, prediction, score.cycle.next_start)
        and is_truthful(score.outcome, prediction.window, score.cycle.next_start)
    } else {
      not score.outcome.is_scored()
    }
  }

  // Each row has the last window that was given for its period, if one ever was.
  claim every i, score in result {
    previous = replay(log.entries).periods().get(i)
    start = score.cycle.next_start
    previous is some(period)
      and is_last_given(score.prediction, log.before_marking(start).entries, period, start)
  }

  // A window goes unscored only if its cycle has a paused day, if she says that she missed an
  // entry, or if its cycle was queried when it was logged and still is.
  claim every score in result {
    now = standing_from(log.entries, score.cycle)
    is_in_doubt = now == :queried and standing_when_logged(log.entries, score.cycle) == :queried
    score.outcome.is_scored()
      == (score.prediction is not none
        and not was_paused(score.cycle, replay(log.entries).pauses)
        and now != :missed_entry
        and not is_in_doubt)
  }

  // A row that isn't scored gives the true reason, and a pause comes ahead of any other.
  claim every score in result {
    (score.outcome == :paused) == was_paused(score.cycle, replay(log.entries).pauses)
  }

  claim every score in result {
    if score.outcome != :paused {
      (score.outcome == :no_window) == (score.prediction is none)
        and (score.outcome == :missed_entry)
          == (score.prediction is not none
            and last_answer(log.entries, score.cycle) == :missed_entry)
    }
  }

  facts = replay(log.entries)
  found = facts.periods()
  measured = cycles_between(found)

  var scores = List<Score>()
  for i, cycle in measured {
    prediction = prediction_for(log, found[i], cycle.next_start)
    standing = standing_in_stretch(cycle, measured, facts)
    outcome = judge(cycle, prediction, standing, log.entries, facts.pauses)
    scores.push(Score { cycle, prediction, outcome })
  }

  scores
}

// A wide window is easy to hit, so its width is reported beside the hits.
pub data Summary { scored: Int, inside: Int, average_width: F64, furthest_miss: Int }

spec fn missed_by(score: Score) -> Int? {
  match score.outcome {
    :inside => 0
    :early(gap) | :late(gap) => gap
    else => none
  }
}

spec fn scored_width(score: Score) -> Int {
  window = score.prediction?.window else return 0
  if missed_by(score) is none { 0 } else { window.last - window.first + 1 }
}

// Returns none if nothing has been scored.
pub fn summarize(scores: [Score]) -> Summary? {
  spec hits = scores.count(score => score.outcome == :inside)
  spec missed = scores.count(score => score.outcome is :early(_) | :late(_))
  claim (result is none) == (hits + missed == 0)
  claim if result is some(summary) { summary.inside == hits and summary.scored == hits + missed }
  claim if result is some(summary) {
    (any score in scores { missed_by(score) == summary.furthest_miss }) and every score in scores {
      if missed_by(score) is some(gap) { gap <= summary.furthest_miss }
    }
  }

  // `score_all` claims that a row with no window isn't scored.
  claim if result is some(summary)
      and every score in scores { score.prediction is not none or missed_by(score) is none } {
    any total: Int {
      total == scores.sum(scored_width)
        and identical(summary.average_width, F64(total) / F64(summary.scored))
    }
  }

  scored = scores.filter(score => score.outcome.is_scored())
  misses = scored.map(score => match score.outcome {
    :early(gap) | :late(gap) => gap
    else => 0
  })

  furthest_miss = try misses.max()
  widths = scored.filter_map(score => score.prediction?.window.length())
  prove identical(scored, scores.filter(score => missed_by(score) is not none))
  prove widths == scored.filter_map(width_of)
  proof widths_add_up(scores)

  Summary {
    scored: scored.size,
    inside: scored.count(score => score.outcome == :inside),
    average_width: F64(widths.sum()) / F64(widths.size),
    furthest_miss,
  }
}
