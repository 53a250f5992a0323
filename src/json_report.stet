// Writes statements, batches and totals for a payroll system to read.
import json { Json }
import time
import ./accounts { Account, Change, Payment }
import ./clock
import ./guarantees { Statement }
import ./ledger { Batch }
import ./shortfalls { Absence, Reason, Shortfall }
import ./tiers { Amount }

// In these two, a none is left out, and a some(none) is written as null.
data DayRecord is Json {
  rider: Text,
  date: time.Date,
  booked_minutes: Int,
  qualifying_minutes: Int,
  peak_minutes: Int,
  tier: Text??,
  guarantee: Amount,
  earnings: Amount,
  top_up: Amount,
  deliveries_waived: Int?,
  higher_tiers: List<ShortfallRecord>,
}

data ShortfallRecord is Json {
  tier: Text,
  guarantee: Amount,
  minutes_short: Int??,
  peak_minutes_short: Int??,
  deliveries_short: Int?,
  absences: List<AbsenceRecord>,
}

data AbsenceRecord is Json { start: Text, end: Text, reason: Reason, is_peak: Bool }

// One rider's day, as one line of JSON that ends with a line break.
pub fn describe(rider_id: Str, statement: Statement) -> Text {
  // A reader of the line gets the statement's own amounts, counts and reasons.
  claim json.try_decode<DayRecord>(result) is some(record)
    and record.rider == rider_id
    and is_record_for(record, statement)
  claim result.bytes.last() == '\n' and not result.bytes[..result.size - 1].has('\n')

  tally = statement.tally()
  json.encode(DayRecord {
    rider: rider_id,
    date: statement.day.date,
    booked_minutes: tally.booked,
    qualifying_minutes: tally.qualifying,
    peak_minutes: tally.peak,
    tier: some(statement.tier?.name),
    guarantee: statement.guarantee(),
    earnings: statement.earnings,
    top_up: statement.top_up,
    deliveries_waived: unless_zero(statement.deliveries_waived()),
    higher_tiers: statement.higher_tiers.map(shortfall_record),
  }) + "\n"
}

spec fn is_record_for(record: DayRecord, statement: Statement) -> Bool {
  record.date == statement.day.date
    and record.booked_minutes == statement.booked.count()
    and record.qualifying_minutes == statement.qualifying.count()
    and record.peak_minutes == statement.qualifying_peak.count()
    and if statement.tier is some(tier) {
      record.tier == some(some(tier.name)) and record.guarantee == tier.guarantee
    } else {
      record.tier is some(none) and record.guarantee == 0
    }
    and record.earnings == statement.earnings
    and record.top_up == statement.top_up
    and (record.deliveries_waived else 0) == statement.deliveries_waived()
    and record.deliveries_waived != 0
    and record.higher_tiers.size == statement.higher_tiers.size
    and every i, shortfall in statement.higher_tiers {
      is_shortfall_record_for(record.higher_tiers[i], shortfall)
    }
}

spec fn is_shortfall_record_for(record: ShortfallRecord, shortfall: Shortfall) -> Bool {
  record.tier == shortfall.tier.name
    and record.guarantee == shortfall.tier.guarantee
    and record.minutes_short == some(shortfall.needed?.minutes)
    and record.peak_minutes_short == some(shortfall.needed?.peak_minutes)
    and (record.deliveries_short else 0) == shortfall.deliveries_short
    and record.deliveries_short != 0
    and record.absences.size == shortfall.absences.size
    and every i, absence in shortfall.absences {
      record.absences[i].reason == absence.reason and record.absences[i].is_peak == absence.is_peak
    }
}

fn shortfall_record(shortfall: Shortfall) -> ShortfallRecord {
  ShortfallRecord {
    tier: shortfall.tier.name,
    guarantee: shortfall.tier.guarantee,
    minutes_short: some(shortfall.needed?.minutes),
    peak_minutes_short: some(shortfall.needed?.peak_minutes),
    deliveries_short: unless_zero(shortfall.deliveries_short),
    absences: shortfall.absences.map(absence_record),
  }
}

fn unless_zero(count: Int) -> Int? {
  if count > 0 { count } else { none }
}

fn absence_record(absence: Absence) -> AbsenceRecord {
  AbsenceRecord {
    start: clock.timestamp(absence.span.start),
    end: clock.timestamp(absence.span.end),
    reason: absence.reason,
    is_peak: absence.is_peak,
  }
}

data PaymentRecord is Json {
  batch: Int,
  rider: Text,
  pay: Amount,
  overpaid_before: Amount,
  overpaid: Amount,
  days: List<Change>,
}

data HeadingRecord is Json { batch: Int, from: time.Date, to: time.Date, total: Amount }
data TotalsRecord is Json { rider: Text, top_ups: Amount, paid: Amount, overpaid: Amount }

// A line for each listed rider, so an empty batch has none.
pub fn describe_batch(batch: Batch) -> Text {
  batch.payments.map(payment => describe_payment(batch.number, payment)).join("")
}

fn describe_payment(batch: Int, payment: Payment) -> Text {
  claim json.try_decode<PaymentRecord>(result) is some(line)
    and (line.batch, line.rider, line.days) == (batch, payment.rider, payment.days)
    and line.pay == payment.pay
    and (line.overpaid_before, line.overpaid) == (payment.overpaid_before, payment.overpaid)

  json.encode(PaymentRecord {
    batch,
    rider: payment.rider,
    pay: payment.pay,
    overpaid_before: payment.overpaid_before,
    overpaid: payment.overpaid,
    days: payment.days,
  }) + "\n"
}

// One line for the whole batch, even an empty one.
pub fn describe_heading(batch: Batch) -> Text {
  claim json.try_decode<HeadingRecord>(result) is some(line)
    and (line.batch, line.total) == (batch.number, batch.total)
    and (line.from, line.to) == (batch.dates.from, batch.dates.to)

  json.encode(HeadingRecord {
    batch: batch.number,
    from: batch.dates.from,
    to: batch.dates.to,
    total: batch.total,
  }) + "\n"
}

pub fn describe_totals(rider_id: Str, account: Account) -> Text {
  claim json.try_decode<TotalsRecord>(result) is some(line)
    and line.rider == rider_id
    and (line.top_ups, line.paid) == (account.top_ups, account.paid)
    and line.paid.units == line.top_ups.units + line.overpaid.units

  json.encode(TotalsRecord {
    rider: rider_id,
    top_ups: account.top_ups,
    paid: account.paid,
    overpaid: account.overpaid(),
  }) + "\n"
}
