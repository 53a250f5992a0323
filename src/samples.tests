// Helpers that the tests share.
import time
import ./minutes { Minute, Minutes, Span }

pub fn span(start: Minute, end: Minute) -> Span { Span { start, end } }

pub fn set(pairs: [(Minute, Minute)]) -> Minutes {
  Minutes.of(pairs.map(((start, end)) => span(start, end)))
}

// A time of day in January 2027, by the clock in India.
pub fn at(day: Int, hour: Int, minute: Int = 0) -> Minute {
  date = time.Date.of(2027, 1, day) else panic("that's a day in January")
  (date.day_number() * 24 + hour) * 60 + minute
}
