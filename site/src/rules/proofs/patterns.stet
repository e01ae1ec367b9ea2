// Lemmas for the symptoms' figures.
part of patterns

proof fn onsets_agree(
  leads: [List<Int>],
  spans: [Span],
  symptom: Str,
  kept: Diary,
  pauses: Pauses,
) {
  require leads.size == spans.size
  require every i, run_up in spans { leads[i].max() == onset_in(run_up, symptom, kept, pauses) }
  claim leads.filter_map(of_period => of_period.max()) == onsets_of(symptom, spans, kept, pauses)

  if spans.size > 0 {
    onsets_agree(leads[..spans.size - 1], spans[..spans.size - 1], symptom, kept, pauses)
  }
}

proof fn counts_agree(
  lead: Int,
  leads: [List<Int>],
  spans: [Span],
  symptom: Str,
  kept: Diary,
  pauses: Pauses,
) {
  require leads.size == spans.size
  require every i, run_up in spans {
    leads[i].has(lead) == comes_at(lead, symptom, run_up, kept, pauses)
  }

  claim leads.count(of_period => of_period.has(lead))
    == spans.count(run_up => comes_at(lead, symptom, run_up, kept, pauses))

  if spans.size > 0 {
    counts_agree(lead, leads[..spans.size - 1], spans[..spans.size - 1], symptom, kept, pauses)
  }
}

proof fn sighting_gives_an_onset(
  symptom: Str,
  day: Int,
  spans: [Span],
  kept: Diary,
  pauses: Pauses,
) {
  claim if is_noted(symptom, day, kept, pauses)
      and spans.any(run_up => run_up.first <= day <= run_up.last) {
    not onsets_of(symptom, spans, kept, pauses).is_empty()
  }

  if spans.size > 0 {
    sighting_gives_an_onset(symptom, day, spans[..spans.size - 1], kept, pauses)
  }
}
