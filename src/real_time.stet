// Proofs that rounding to minutes doesn't take time from a rider. They go from the times in the
// file, to the microsecond, to the statements.
// - They don't cover a signal loss that's only brief once a break is left out (see NOTES.md).
part of input

// Every instant of a delivery is in a minute that qualifies.
pub proof fn delivery_time_counts(file: File, record: RiderRecord, now: Instant) {
  require any it in record.deliveries { it.start <= now < it.end }

  claim if guarantees.settle(file.scheme(), record.rider()) returns statements {
    is_counted(statements, now)
  }

  prove guarantees.is_delivering(record.rider(), minute_of(now))
}

// So is every booked instant of a suspension.
pub proof fn suspended_time_counts(file: File, record: RiderRecord, now: Instant) {
  require any it in record.slots { it.start <= now < it.end }
  require any it in file.suspensions { it.start <= now < it.end }

  claim if guarantees.settle(file.scheme(), record.rider()) returns statements {
    is_counted(statements, now)
  }

  // The minute is both booked and suspended.
  prove covers(record.rider().slots, minute_of(now))
  prove file.scheme().suspensions.has(minute_of(now))
}

// So is every booked instant outside a break, from the start of one connection to the end of the
// next, if the signal was lost for no longer than the limit in between, unless its day's allowance
// is used up.
pub proof fn brief_loss_counts(
  file: File,
  record: RiderRecord,
  earlier: Logged,
  later: Logged,
  now: Instant,
) {
  require record.connections.has(earlier), earlier.start < earlier.end
  require record.connections.has(later), later.start < later.end
  require later.start.micros() - earlier.end.micros() <= file.forgiven_gap_minutes * 60_000_000
  require earlier.start <= now < later.end
  require any it in record.slots { it.start <= now < it.end }
  require not any it in record.breaks { it.start <= now < it.end }

  claim if guarantees.settle(file.scheme(), record.rider()) returns statements {
    any statement in statements {
      guarantees.counts_while_allowed(statement, minute_of(now), file.scheme())
    }
  }

  spec rider = record.rider()
  spec minute = minute_of(now)

  // Rounding leaves no more whole minutes between these two than the loss really lasted.
  spec last_seen = (clock.local_micros(earlier.end) - 1).floor_div(clock.micros_per_minute)
  spec back = minute_of(later.start)
  prove not is_logged(record.breaks, local_micros(now))
  guarantees.brief_loss_is_forgiven(file.scheme(), rider, last_seen, back, minute)
}

spec fn is_counted(statements: [guarantees.Statement], now: Instant) -> Bool {
  any statement in statements { statement.qualifying.has(minute_of(now)) }
}

spec fn minute_of(now: Instant) -> Int {
  clock.local_micros(now).floor_div(clock.micros_per_minute)
}
