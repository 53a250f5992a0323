// Reads a scheme and its riders' records from JSON.
part long_records, real_time, repeated_ids

import json { Json }
import time
import ./availability { Allowance, GapLimit }
import ./clock {
  Instant, fills, is_whole_minute, local_micros, micros_per_minute, minutes_filled, minutes_touched,
  touches,
}
import ./guarantees { Delivery, Rider, Scheme, default_forgiven_gap, default_forgiven_per_day }
import ./minutes { Minutes, Span, covers }
import ./tiers { Amount, Tier }

// The riders are by id, in the order that they were listed.
pub data Input { scheme: Scheme, riders: Map<Text, Rider> }

// A list that decides most of the pay has no default, so that it can't be left out by mistake.
data File is Json {
  tiers: List<Tier>,
  peaks: List<Planned>,
  suspensions: List<Logged> = [],
  forgiven_gap_minutes: GapLimit = default_forgiven_gap,
  forgiven_minutes_per_day: Allowance = default_forgiven_per_day,
  longest_delivery_minutes: LengthLimit = 180,
  longest_slot_minutes: LengthLimit = 960,
  longest_connection_minutes: LengthLimit = 1440,
  longest_break_minutes: LengthLimit = 480,
  longest_peak_minutes: LengthLimit = 480,
  longest_suspension_minutes: LengthLimit = 1440,
  day_starts_at: DayStartTime = time.TimeOfDay { hour: 0, minute: 0, second: 0, ms: 0 },
  riders: List<RiderRecord>,
}

data RiderRecord is Json {
  id: Id,
  slots: List<Planned>,
  connections: List<Logged>,
  deliveries: List<DeliveryRecord>,
  breaks: List<Logged> = [],
}

type Id = Text where not it.is_blank(), "can't be blank"
type DayStartTime = time.TimeOfDay where it.second == 0 and it.ms == 0, "must be a whole minute"
type WholeMinute = Instant where is_whole_minute(it), "must be a whole minute"

data Planned is Json { start: WholeMinute, end: WholeMinute }
  where start < end, "must end after it starts"

// An app may log something that took no time, which covers no minutes.
data Logged is Json { start: Instant, end: Instant }
  where start <= end, "can't end before it starts"

data DeliveryRecord { start: Instant, end: Instant, pay: Amount, id: Id? }
  where start < end, "must end after it starts"

// A null is refused, as in any other field, so an export that lost its ids can't pass unnoticed.
DeliveryRecord is Json { null_is_none = false }

// An unknown field is refused, since a misspelled "suspensions" would cost riders their guarantees.
pub fn parse(source: [u8]) -> Input
    fails json.Error | RecordsTooLong | RepeatedRider | DeliveriesRepeated {
  // A file is accepted unless it's malformed, has a record of any kind that's over its limit, or
  // repeats a rider or a rider's delivery, and then nothing in it is lost or cut short. Every
  // record that's over its limit is named, and no other, and the same goes for repeated deliveries.
  claim if json.decode_strict<File>(source) returns file {
    if not has_possible_lengths(file) {
      fails RecordsTooLong(refusal) and are_all_long_records(refusal.records, file)
    } else if not has_distinct_riders(file.riders) {
      fails RepeatedRider
    } else if has_distinct_deliveries(file) {
      succeeds and is_input_for(result, file)
    } else {
      fails DeliveriesRepeated(refusal) and are_all_repeats(refusal.deliveries, file)
    }
  }

  claim if json.decode_strict<File>(source) fails { fails }

  file = json.decode_strict<File>(source)
  records = file.long_records()
  if not records.is_empty() { fail RecordsTooLong { records } }

  riders = file.riders_by_id()
  deliveries = file.repeated_deliveries()
  if not deliveries.is_empty() { fail DeliveriesRepeated { deliveries } }

  Input { scheme: file.scheme(), riders }
}

spec fn is_input_for(input: Input, file: File) -> Bool {
  is_scheme_for(input.scheme, file) and are_riders_for(input.riders, file.riders)
}

spec fn are_riders_for(riders: Map<Text, Rider>, records: [RiderRecord]) -> Bool {
  entries = riders.entry_list()
  entries.size == records.size and every i, record in records {
    entries[i].key == record.id and is_rider_for(entries[i].value, record)
  }
}

// A suspension has every minute that it touches. A peak is on whole minutes, so it isn't rounded.
spec fn is_scheme_for(scheme: Scheme, file: File) -> Bool {
  scheme.tiers == file.tiers
    and scheme.forgiven_gap == file.forgiven_gap_minutes
    and scheme.forgiven_per_day == file.forgiven_minutes_per_day
    and scheme.day_start == file.day_starts_at.hour * 60 + file.day_starts_at.minute
    and every minute: Int {
      scheme.peaks.has(minute) == any it in file.peaks { fills(it.start, it.end, minute) }
        and scheme.suspensions.has(minute)
          == any it in file.suspensions { touches(it.start, it.end, minute) }
    }
}

// A connection or a delivery has every minute that it touches. A minute is in a break if all of it
// is, in however many records. A slot is on whole minutes, so it isn't rounded.
spec fn is_rider_for(rider: Rider, record: RiderRecord) -> Bool {
  rider.slots.size == record.slots.size
    and every i, slot in record.slots {
      every minute: Int {
        rider.slots[i].has(minute) == fills(slot.start, slot.end, minute)
      }
    }
    and rider.deliveries.size == record.deliveries.size
    and every i, delivery in record.deliveries {
      rider.deliveries[i].pay == delivery.pay and every minute: Int {
        rider.deliveries[i].span.has(minute) == touches(delivery.start, delivery.end, minute)
      }
    }
    and every minute: Int {
      covers(rider.connections, minute)
          == any it in record.connections { touches(it.start, it.end, minute) }
        and covers(rider.breaks, minute) == is_all_logged(record.breaks, minute)
    }
}

// Whether any of the records has this microsecond, by the clock in India.
spec fn is_logged(records: [Logged], micro: Int) -> Bool {
  any it in records { local_micros(it.start) <= micro < local_micros(it.end) }
}

spec fn is_all_logged(records: [Logged], minute: Int) -> Bool {
  every micro in minute * micros_per_minute..(minute + 1) * micros_per_minute {
    is_logged(records, micro)
  }
}

fn File.scheme(self) -> Scheme {
  claim is_scheme_for(result, self)

  Scheme {
    tiers: @tiers,
    peaks: Minutes.of(@peaks.map(peak => span_of(peak.start, peak.end))),
    suspensions: Minutes.of(@suspensions.filter_map(it => minutes_touched(it.start, it.end))),
    forgiven_gap: @forgiven_gap_minutes,
    forgiven_per_day: @forgiven_minutes_per_day,
    day_start: @day_starts_at.hour * 60 + @day_starts_at.minute,
  }
}

fn RiderRecord.rider(self) -> Rider {
  claim is_rider_for(result, self)

  Rider {
    slots: @slots.map(slot => span_of(slot.start, slot.end)),
    connections: @connections.filter_map(it => minutes_touched(it.start, it.end)),
    deliveries: @deliveries.map(it => Delivery { span: span_of(it.start, it.end), pay: it.pay }),
    breaks: minutes_filled_by(@breaks),
  }
}

// The records are joined before they're rounded, since several may fill a minute between them.
fn minutes_filled_by(records: [Logged]) -> List<Span> {
  claim every minute: Int { covers(result, minute) == is_all_logged(records, minute) }

  sorted = records.sorted_by(it => it.start)
  var runs = List<Logged>()
  for at, record in sorted {
    invariant every micro: Int { is_logged(runs, micro) == is_logged(sorted[..at], micro) }

    add_run(edit runs, record)
  }

  prove every minute: Int {
    is_all_logged(records, minute) == any run in runs { fills(run.start, run.end, minute) }
  } by {
    one_run_fills(runs, minute)
  }

  runs.filter_map(run => minutes_filled(run.start, run.end))
}

spec fn are_apart(runs: [Logged]) -> Bool {
  every j in 0..runs.size {
    every i in 0..j { runs[i].end < runs[j].start }
  }
}

// Adds a record that starts no earlier than any of the runs, and joins it to the last if they meet.
fn add_run(edit runs: List<Logged>, record: Logged) {
  proved require are_apart(runs), every run in runs { run.start <= record.start }
  claim are_apart(runs), every run in runs { run.start <= record.start }
  claim every micro: Int {
    is_logged(runs, micro)
      == (is_logged(old runs, micro)
        or local_micros(record.start) <= micro < local_micros(record.end))
  }

  if runs.last() is some(last) and record.start <= last.end {
    runs[runs.size - 1] = Logged { start: last.start, end: max(last.end, record.end) }
  } else {
    runs.push(record)
  }
}

// No run has the microsecond at which another ends, so it takes a single run to fill a minute.
proof fn one_run_fills(runs: [Logged], minute: Int) {
  require are_apart(runs)
  claim is_all_logged(runs, minute) == any run in runs { fills(run.start, run.end, minute) }

  prove every run in runs { not is_logged(runs, local_micros(run.end)) }
}

fn span_of(start: Instant, end: Instant) -> Span {
  require start < end

  minutes_touched(start, end) else panic("any length of time touches a minute")
}
