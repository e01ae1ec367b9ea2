// The rules count in whole days, so that time zones and daylight saving can't change a length.
import time { Date }

// A day that a diary can hold, counted from January 1, 1970. It's in the years 1900 to 2999, so a
// window that's worked out from any such days still has a date.
pub type Day = Int where -25_567 <= it <= 376_199, "must be a day in the years 1900 to 2999"

pub fn day_of(date: Date) -> Day? { Day.of(date.day_number()) }

pub fn date_of(day: Int) -> Date { Date.from_day_number(day) }

// A run of days, with both ends included.
pub data Span { first: Int, last: Int }

pub fn Span.length(self) -> Int { @last - @first + 1 }

pub fn Span.has(self, day: Int) -> Bool { @first <= day <= @last }

pub fn Span.overlaps(self, other: Span) -> Bool { @first <= other.last and other.first <= @last }

expect "{date_of(-25_567)} to {date_of(376_199)}" == "1900-01-01 to 2999-12-31"
