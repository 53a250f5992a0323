// Turns a file's exact times into whole minutes, rounding in the rider's favor.
part of input

fn File.scheme(self) -> Scheme {
  claim is_scheme_for(result, self)

  Scheme {
    tiers: @tiers,
    peaks: Minutes.of(@peaks.map(peak => span_of(peak.start, peak.end))),
    suspensions: Minutes.of(@suspensions.filter_map(it => minutes_touched(it.start, it.end))),
    forgiven_gap: @forgiven_gap_minutes,
    forgiven_per_day: @forgiven_minutes_per_day,
    day_start: @day_starts_at.hour * 60 + @day_starts_at.minute,
  }
}

// A suspension has every minute that it touches. A peak is on whole minutes, so it isn't rounded.
spec fn is_scheme_for(scheme: Scheme, file: File) -> Bool {
  scheme.tiers == file.tiers
    and scheme.forgiven_gap == file.forgiven_gap_minutes
    and scheme.forgiven_per_day == file.forgiven_minutes_per_day
    and scheme.day_start == file.day_starts_at.hour * 60 + file.day_starts_at.minute
    and every minute: Int {
      scheme.peaks.has(minute) == any it in file.peaks { fills(it.start, it.end, minute) }
        and scheme.suspensions.has(minute)
          == any it in file.suspensions { touches(it.start, it.end, minute) }
    }
}

fn RiderRecord.rider(self) -> Rider {
  claim is_rider_for(result, self)

  Rider {
    slots: @slots.map(slot => span_of(slot.start, slot.end)),
    connections: @connections.filter_map(it => minutes_touched(it.start, it.end)),
    deliveries: @deliveries.map(it => Delivery { span: span_of(it.start, it.end), pay: it.pay }),
    breaks: minutes_filled_by(@breaks),
  }
}

// A connection or a delivery has every minute that it touches. A minute is in a break if all of it
// is, in however many records. A slot is on whole minutes, so it isn't rounded.
spec fn is_rider_for(rider: Rider, record: RiderRecord) -> Bool {
  rider.slots.size == record.slots.size
    and every i, slot in record.slots {
      every minute: Int {
        rider.slots[i].has(minute) == fills(slot.start, slot.end, minute)
      }
    }
    and rider.deliveries.size == record.deliveries.size
    and every i, delivery in record.deliveries {
      rider.deliveries[i].pay == delivery.pay and every minute: Int {
        rider.deliveries[i].span.has(minute) == touches(delivery.start, delivery.end, minute)
      }
    }
    and every minute: Int {
      covers(rider.connections, minute)
          == any it in record.connections { touches(it.start, it.end, minute) }
        and covers(rider.breaks, minute) == is_all_logged(record.breaks, minute)
    }
}

fn span_of(start: Instant, end: Instant) -> Span {
  require start < end

  minutes_touched(start, end) else panic("any length of time touches a minute")
}

// The records are joined before they're rounded, since several may fill a minute between them.
fn minutes_filled_by(records: [Logged]) -> List<Span> {
  claim every minute: Int { covers(result, minute) == is_all_logged(records, minute) }

  sorted = records.sorted_by(it => it.start)
  var runs = List<Logged>()
  for at, record in sorted {
    invariant every micro: Int { is_logged(runs, micro) == is_logged(sorted[..at], micro) }

    join_record(edit runs, record)
  }

  prove every minute: Int {
    is_all_logged(records, minute) == any run in runs { fills(run.start, run.end, minute) }
  } by {
    one_run_fills(runs, minute)
  }

  runs.filter_map(run => minutes_filled(run.start, run.end))
}

// Adds a record that starts no earlier than any of the runs, and joins it to the last if they meet.
// minutes.stet joins spans in the same way, but its Span can't hold these. They have seconds, and
// may take no time.
fn join_record(edit runs: List<Logged>, record: Logged) {
  proved require are_apart(runs), every run in runs { run.start <= record.start }
  claim are_apart(runs), every run in runs { run.start <= record.start }
  claim every micro: Int {
    is_logged(runs, micro)
      == (is_logged(old runs, micro)
        or local_micros(record.start) <= micro < local_micros(record.end))
  }

  if runs.last() is some(last) and record.start <= last.end {
    runs[runs.size - 1] = Logged { start: last.start, end: max(last.end, record.end) }
  } else {
    runs.push(record)
  }
}

// Whether any of the records has this microsecond, by the clock in India.
spec fn is_logged(records: [Logged], micro: Int) -> Bool {
  any it in records { local_micros(it.start) <= micro < local_micros(it.end) }
}

spec fn is_all_logged(records: [Logged], minute: Int) -> Bool {
  every micro in minute * micros_per_minute..(minute + 1) * micros_per_minute {
    is_logged(records, micro)
  }
}

spec fn are_apart(runs: [Logged]) -> Bool {
  every j in 0..runs.size {
    every i in 0..j { runs[i].end < runs[j].start }
  }
}

// No run has the microsecond at which another ends, so it takes a single run to fill a minute.
proof fn one_run_fills(runs: [Logged], minute: Int) {
  require are_apart(runs)
  claim is_all_logged(runs, minute) == any run in runs { fills(run.start, run.end, minute) }

  prove every run in runs { not is_logged(runs, local_micros(run.end)) }
}
