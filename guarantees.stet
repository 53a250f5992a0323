// Works out delivery riders' guarantees and top-ups. This is what another project can import, and
// each name is described where it's declared, in src/.

pub module

import json
import ./src/accounts
import ./src/availability
import ./src/clock
import ./src/days
import ./src/guarantees as settling
import ./src/input
import ./src/ledger
import ./src/minutes
import ./src/shortfalls
import ./src/tiers

// Time
pub type Instant = clock.Instant
pub type Minute = minutes.Minute
pub type Span = minutes.Span
pub type Minutes = minutes.Minutes

// The company's terms
pub type Scheme = settling.Scheme
pub type Tier = tiers.Tier
pub type Rupees = tiers.Rupees
pub type Amount = tiers.Amount
pub type Threshold = tiers.Threshold
pub type Percent = tiers.Percent
pub type GapLimit = availability.GapLimit
pub type Allowance = availability.Allowance
pub type DayStart = days.DayStart

// The records
pub type Input = input.Input
pub type Rider = settling.Rider
pub type Delivery = settling.Delivery

// The results
pub type Statement = settling.Statement
pub type WorkingDay = days.WorkingDay
pub type Tally = tiers.Tally
pub type Missed = shortfalls.Missed
pub type Shortfall = shortfalls.Shortfall
pub type Needed = shortfalls.Needed
pub type Absence = shortfalls.Absence
pub type Reason = shortfalls.Reason

// The ledger, whose methods are `new`, `pay`, `batch`, `to_bytes` and `from_bytes`
pub type Ledger = ledger.Ledger
pub type Dates = accounts.Dates
pub type Batch = ledger.Batch
pub type Payment = accounts.Payment
pub type Change = accounts.Change
pub type Account = accounts.Account
pub type ToppedUp = accounts.ToppedUp

// The failures
pub type EarningsOverflow = settling.EarningsOverflow
pub type RecordsTooLong = input.RecordsTooLong
pub type LongRecord = input.LongRecord
pub type RecordKind = input.RecordKind
pub type LengthLimit = input.LengthLimit
pub type RepeatedRider = input.RepeatedRider
pub type DeliveriesRepeated = input.DeliveriesRepeated
pub type RepeatedDelivery = input.RepeatedDelivery
pub type MinutesShared = ledger.MinutesShared
pub type Overlap = accounts.Overlap
pub type GuaranteesLost = ledger.GuaranteesLost
pub type LostDay = accounts.LostDay
pub type TooLarge = ledger.TooLarge

// Returns a statement for each day on which the rider has a slot or a delivery, earliest first.
pub fn settle(scheme: Scheme, rider: Rider) -> List<Statement> fails EarningsOverflow {
  settling.settle(scheme, rider)
}

// Reads a scheme and its riders from the JSON that the command takes.
pub fn parse(source: [u8]) -> Input
    fails json.Error | RecordsTooLong | RepeatedRider | DeliveriesRepeated {
  input.parse(source)
}

// Returns the minutes that have any of this time. It's for every kind of record but a break.
pub fn minutes_touched(start: Instant, end: Instant) -> Span? { clock.minutes_touched(start, end) }

// Returns the minutes that lie wholly in this time. It's for a whole break, so if one was logged in
// several records, join them first.
pub fn minutes_filled(start: Instant, end: Instant) -> Span? { clock.minutes_filled(start, end) }

// As in 2027-01-05T14:05:00+05:30.
pub fn timestamp(minute: Minute) -> Text { clock.timestamp(minute) }
