// Reads a scheme and its riders' records from JSON.
part long_records, real_time, repeated_ids, rounding

import json { Json }
import time
import ./availability { Allowance, GapLimit }
import ./clock {
  Instant, fills, is_whole_minute, local_micros, micros_per_minute, minutes_filled, minutes_touched,
  touches,
}
import ./guarantees { Delivery, Rider, Scheme, default_forgiven_gap, default_forgiven_per_day }
import ./minutes { Minutes, Span, covers }
import ./tiers { Amount, Tier }

// The riders are by id, in the order that they were listed.
pub data Input { scheme: Scheme, riders: Map<Text, Rider> }

// A list that decides most of the pay has no default, so that it can't be left out by mistake.
data File is Json {
  tiers: List<Tier>,
  peaks: List<Planned>,
  suspensions: List<Logged> = [],
  forgiven_gap_minutes: GapLimit = default_forgiven_gap,
  forgiven_minutes_per_day: Allowance = default_forgiven_per_day,
  longest_delivery_minutes: LengthLimit = 180,
  longest_slot_minutes: LengthLimit = 960,
  longest_connection_minutes: LengthLimit = 1440,
  longest_break_minutes: LengthLimit = 480,
  longest_peak_minutes: LengthLimit = 480,
  longest_suspension_minutes: LengthLimit = 1440,
  day_starts_at: DayStartTime = time.TimeOfDay { hour: 0, minute: 0, second: 0, ms: 0 },
  riders: List<RiderRecord>,
}

data RiderRecord is Json {
  id: Id,
  slots: List<Planned>,
  connections: List<Logged>,
  deliveries: List<DeliveryRecord>,
  breaks: List<Logged> = [],
}

type Id = Text where not it.is_blank(), "can't be blank"
type DayStartTime = time.TimeOfDay where it.second == 0 and it.ms == 0, "must be a whole minute"
type WholeMinute = Instant where is_whole_minute(it), "must be a whole minute"

data Planned is Json { start: WholeMinute, end: WholeMinute }
  where start < end, "must end after it starts"

// An app may log something that took no time, which covers no minutes.
data Logged is Json { start: Instant, end: Instant }
  where start <= end, "can't end before it starts"

data DeliveryRecord { start: Instant, end: Instant, pay: Amount, id: Id? }
  where start < end, "must end after it starts"

// A null is refused, as in any other field, so an export that lost its ids can't pass unnoticed.
DeliveryRecord is Json { null_is_none = false }

// An unknown field is refused, since a misspelled "suspensions" would cost riders their guarantees.
pub fn parse(source: [u8]) -> Input
    fails json.Error | RecordsTooLong | RepeatedRider | DeliveriesRepeated {
  // A file is accepted unless it's malformed, has a record of any kind that's over its limit, or
  // repeats a rider or a rider's delivery, and then nothing in it is lost or cut short. Every
  // record that's over its limit is named, and no other, and the same goes for repeated deliveries.
  claim if json.decode_strict<File>(source) returns file {
    if not has_possible_lengths(file) {
      fails RecordsTooLong(refusal) and are_all_long_records(refusal.records, file)
    } else if not has_distinct_riders(file.riders) {
      fails RepeatedRider
    } else if has_distinct_deliveries(file) {
      succeeds and is_input_for(result, file)
    } else {
      fails DeliveriesRepeated(refusal) and are_all_repeats(refusal.deliveries, file)
    }
  }

  claim if json.decode_strict<File>(source) fails { fails }

  file = json.decode_strict<File>(source)
  records = file.long_records()
  if not records.is_empty() { fail RecordsTooLong { records } }

  riders = file.riders_by_id()
  deliveries = file.repeated_deliveries()
  if not deliveries.is_empty() { fail DeliveriesRepeated { deliveries } }

  Input { scheme: file.scheme(), riders }
}

spec fn is_input_for(input: Input, file: File) -> Bool {
  is_scheme_for(input.scheme, file) and are_riders_for(input.riders, file.riders)
}

spec fn are_riders_for(riders: Map<Text, Rider>, records: [RiderRecord]) -> Bool {
  entries = riders.entry_list()
  entries.size == records.size and every i, record in records {
    entries[i].key == record.id and is_rider_for(entries[i].value, record)
  }
}
