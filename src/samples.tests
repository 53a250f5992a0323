// Helpers that the tests share.
import time
import ./accounts { Change, Dates, Payment }
import ./ledger { Batch }
import ./minutes { Minute, Minutes, Span }
import ./tiers { Amount, Tier }

pub fn span(start: Minute, end: Minute) -> Span { Span { start, end } }

pub fn set(pairs: [(Minute, Minute)]) -> Minutes {
  Minutes.of(pairs.map(((start, end)) => span(start, end)))
}

// A time of day in January 2027, by the clock in India.
pub fn at(day: Int, hour: Int, minute: Int = 0) -> Minute {
  (january(day).day_number() * 24 + hour) * 60 + minute
}

pub fn bronze() -> Tier { Tier { name: "Bronze", guarantee: 300, min_minutes: 240 } }

pub fn silver() -> Tier {
  Tier { name: "Silver", guarantee: 550, min_minutes: 360, min_peak_minutes: 120 }
}

pub fn gold() -> Tier {
  Tier {
    name: "Gold",
    guarantee: 800,
    min_minutes: 480,
    min_peak_minutes: 240,
    min_booked_percent: 90,
  }
}

pub fn january(day: Int) -> time.Date {
  time.Date.of(2027, 1, day) else panic("that's a day in January")
}

pub fn dates(from: Int, to: Int) -> Dates { Dates { from: january(from), to: january(to) } }

// The second rider is overpaid both before and after, and has an id that could forge a line.
pub fn batch_four() -> Batch {
  Batch {
    number: 4,
    dates: dates(5, 6),
    total: 255,
    payments: [
      Payment {
        rider: "imran",
        pay: 255,
        overpaid_before: 45,
        overpaid: 0,
        days: [Change { date: january(6), top_up: 300, was: 0 }],
      },
      Payment {
        rider: "a\nb",
        pay: 0,
        overpaid_before: 0.01,
        overpaid: 180.01,
        days: [Change { date: january(5), top_up: 0, was: 180 }],
      },
    ],
  }
}
