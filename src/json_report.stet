// Writes statements for a payroll system to read.
import json { Json }
import time
import ./clock
import ./guarantees { Statement }
import ./shortfalls { Absence, Reason, Shortfall }
import ./tiers { Amount }

data DayRecord {
  rider: Text,
  date: time.Date,
  booked_minutes: Int,
  qualifying_minutes: Int,
  peak_minutes: Int,
  tier: Text?,
  guarantee: Amount,
  earnings: Amount,
  top_up: Amount,
  higher_tiers: List<ShortfallRecord>,
}

DayRecord is Json { writes_null = true }

data ShortfallRecord is Json {
  tier: Text,
  guarantee: Amount,
  minutes_short: Int,
  peak_minutes_short: Int,
  absences: List<AbsenceRecord>,
}

data AbsenceRecord is Json { start: Text, end: Text, reason: Reason, is_peak: Bool }

// One rider's day, as one line of JSON that ends with a line break.
pub fn describe(rider_id: Str, statement: Statement) -> Text {
  tally = statement.tally()
  json.encode(DayRecord {
    rider: rider_id,
    date: statement.day.date,
    booked_minutes: tally.booked,
    qualifying_minutes: tally.qualifying,
    peak_minutes: tally.peak,
    tier: statement.tier?.name,
    guarantee: statement.guarantee(),
    earnings: statement.earnings,
    top_up: statement.top_up,
    higher_tiers: statement.higher_tiers.map(shortfall_record),
  }) + "\n"
}

fn shortfall_record(shortfall: Shortfall) -> ShortfallRecord {
  ShortfallRecord {
    tier: shortfall.tier.name,
    guarantee: shortfall.tier.guarantee,
    minutes_short: shortfall.minutes_short,
    peak_minutes_short: shortfall.peak_minutes_short,
    absences: shortfall.absences.map(absence_record),
  }
}

fn absence_record(absence: Absence) -> AbsenceRecord {
  AbsenceRecord {
    start: clock.timestamp(absence.span.start),
    end: clock.timestamp(absence.span.end),
    reason: absence.reason,
    is_peak: absence.is_peak,
  }
}
