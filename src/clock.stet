// Converts between real times and whole minutes. India has one time zone, and no clock changes.
import time
import ./minutes { Minute, Span, first_minute, last_minute, minutes_per_day }

const india_offset = 330  // minutes east of UTC
pub const micros_per_minute = 60_000_000

// A time that's within the calendar.
pub type Instant = Moment
  where first_minute * micros_per_minute <= local_micros(it) <= last_minute * micros_per_minute,
    "must be from 0001-01-01 to 9999-12-30"

pub fn local_micros(moment: Moment) -> Int { moment.micros() + india_offset * micros_per_minute }

pub fn is_whole_minute(instant: Instant) -> Bool { local_micros(instant) % micros_per_minute == 0 }

fn rounded_down(instant: Instant) -> Minute { local_micros(instant).floor_div(micros_per_minute) }

fn rounded_up(instant: Instant) -> Minute { -(-local_micros(instant)).floor_div(micros_per_minute) }

// Whether the minute has any of the time from `start` up to `end`.
pub spec fn touches(start: Instant, end: Instant, minute: Int) -> Bool {
  max(local_micros(start), minute * micros_per_minute)
    < min(local_micros(end), (minute + 1) * micros_per_minute)
}

// Whether all of the minute is between `start` and `end`.
pub spec fn fills(start: Instant, end: Instant, minute: Int) -> Bool {
  local_micros(start) <= minute * micros_per_minute
    and (minute + 1) * micros_per_minute <= local_micros(end)
}

// Returns the minutes that have any of the time from `start` up to `end`. It's for a connection, a
// delivery or a suspension, so that rounding is in the rider's favor.
pub fn minutes_touched(start: Instant, end: Instant) -> Span? {
  claim every minute: Int {
    (result is some(span) and span.has(minute)) == touches(start, end, minute)
  }

  if start < end { Span { start: rounded_down(start), end: rounded_up(end) } } else { none }
}

// Returns the minutes that lie wholly between `start` and `end`. It's for a break, so that rounding
// is in the rider's favor.
pub fn minutes_filled(start: Instant, end: Instant) -> Span? {
  claim every minute: Int {
    (result is some(span) and span.has(minute)) == fills(start, end, minute)
  }

  first = rounded_up(start)
  after = rounded_down(end)
  if first < after { Span { start: first, end: after } } else { none }
}

// How long it is from `start` to `end`, rounded up. The ends aren't rounded first, so it's over a
// whole number of minutes just when the exact length is.
pub fn minutes_taken(start: Instant, end: Instant) -> Int {
  (end.micros() - start.micros()).ceil_div(micros_per_minute)
}

pub fn date(minute: Minute) -> time.Date {
  time.Date.from_day_number(minute.floor_div(minutes_per_day))
}

// As in 14:05.
pub fn time_text(minute: Minute) -> Text {
  since_midnight = minute.floor_mod(minutes_per_day)
  "{(since_midnight / 60).zero_pad(2)}:{(since_midnight % 60).zero_pad(2)}"
}

// As in 2027-01-05T14:05:00+05:30.
pub fn timestamp(minute: Minute) -> Text { "{date(minute)}T{time_text(minute)}:00+05:30" }

// The same, with the instant's seconds and any fraction of one.
pub fn exact_timestamp(instant: Instant) -> Text {
  time.Timestamp.of(instant).format_with_offset(india_offset)
}
