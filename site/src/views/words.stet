// How dates and lengths are written, all over the page.
import locale
import ../rules/days { Span, date_of }
import ../rules/pauses { Pause }

pub fn in_days(count: Int) -> Text { count.with_noun("day", "days") }

pub fn short_date(day: Int) -> Text { locale.date(date_of(day), :month_and_day) }

pub fn full_date(day: Int) -> Text { locale.date(date_of(day)) }

pub fn date_range(span: Span) -> Text {
  if span.first == span.last { return short_date(span.first) }
  "{short_date(span.first)} – {short_date(span.last)}"
}

// The first day has its own year only if that differs.
pub fn from_and_to(first: Int, last: Int) -> Text {
  is_one_year = date_of(first).year == date_of(last).year
  "{if is_one_year { short_date(first) } else { full_date(first) }} to {full_date(last)}"
}

pub fn pause_dates(pause: Pause) -> Text {
  ending = pause.ending else return "{full_date(pause.first)} onward"
  if ending.last == pause.first {
    full_date(pause.first)
  } else {
    from_and_to(pause.first, ending.last)
  }
}

pub fn range_of_days(fewest: Int, most: Int) -> Text {
  if fewest == most { in_days(most) } else { "{fewest} to {most} days" }
}
