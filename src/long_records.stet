// Finds the records that last longer than their kind may, such as one that was left open.
part of input

// The longest that a record may last, in minutes.
pub type LengthLimit = Int where it >= 1
pub type RecordKind = slot | delivery | connection | break | peak | suspension

// A record that lasts longer than its kind may, which is `limit` minutes. A peak or a suspension
// has no rider.
pub data LongRecord { rider: Text?, kind: RecordKind, start: Instant, limit: LengthLimit }

LongRecord is Shown {
  fn text(self) -> Text {
    start = clock.exact_timestamp(@start)
    subject = if @rider is some(id) { "{json.quote(id)} has" } else { "there's" }
    "{subject} a {@kind.name} from {start} that's over {@limit} min"
  }
}

// It has all of a file's long records, so that they can be corrected at once.
pub data RecordsTooLong { records: List<LongRecord> }

RecordsTooLong is Shown {
  fn text(self) -> Text { @records.map(record => "{record}").join("; ") }
}

fn File.long_records(self) -> List<LongRecord> {
  claim result.is_empty() == has_possible_lengths(self)
  claim are_all_long_records(result, self)

  @long_records_of_scheme() + @riders.flat_map(rider => @long_records_of(rider))
}

fn File.long_records_of_scheme(self) -> List<LongRecord> {
  claim every record: LongRecord { result.has(record) == is_long_record_of_scheme(record, self) }

  @peaks.filter_map(it => if_too_long(none, :peak, it.start, it.end, @longest_peak_minutes))
    + @suspensions.filter_map(
      it => if_too_long(none, :suspension, it.start, it.end, @longest_suspension_minutes)
    )
}

fn File.long_records_of(self, rider: RiderRecord) -> List<LongRecord> {
  claim every record: LongRecord { result.has(record) == is_long_record_of(record, rider, self) }

  rider.slots.filter_map(
    it => if_too_long(rider.id, :slot, it.start, it.end, @longest_slot_minutes)
  )
    + rider.deliveries.filter_map(
      it => if_too_long(rider.id, :delivery, it.start, it.end, @longest_delivery_minutes)
    )
    + rider.connections.filter_map(
      it => if_too_long(rider.id, :connection, it.start, it.end, @longest_connection_minutes)
    )
    + rider.breaks.filter_map(
      it => if_too_long(rider.id, :break, it.start, it.end, @longest_break_minutes)
    )
}

fn if_too_long(
  rider: Str?,
  kind: RecordKind,
  start: Instant,
  end: Instant,
  limit: LengthLimit,
) -> LongRecord? {
  if clock.minutes_taken(start, end) > limit {
    LongRecord { rider, kind, start, limit }
  } else {
    none
  }
}

spec fn has_possible_lengths(file: File) -> Bool {
  every it in file.peaks { lasts_at_most(it.start, it.end, file.longest_peak_minutes) }
    and every it in file.suspensions {
      lasts_at_most(it.start, it.end, file.longest_suspension_minutes)
    }
    and every rider in file.riders {
      every it in rider.slots { lasts_at_most(it.start, it.end, file.longest_slot_minutes) }
        and every it in rider.deliveries {
          lasts_at_most(it.start, it.end, file.longest_delivery_minutes)
        }
        and every it in rider.connections {
          lasts_at_most(it.start, it.end, file.longest_connection_minutes)
        }
        and every it in rider.breaks { lasts_at_most(it.start, it.end, file.longest_break_minutes) }
    }
}

// Whether these are just the file's records that are over their limits.
spec fn are_all_long_records(records: [LongRecord], file: File) -> Bool {
  every record: LongRecord {
    records.has(record)
      == (is_long_record_of_scheme(record, file)
        or any rider in file.riders { is_long_record_of(record, rider, file) })
  }
}

spec fn is_long_record_of_scheme(record: LongRecord, file: File) -> Bool {
  record.rider is none and match record.kind {
    :peak => any it in file.peaks { is_over(record, it.start, it.end, file.longest_peak_minutes) }
    :suspension => any it in file.suspensions {
      is_over(record, it.start, it.end, file.longest_suspension_minutes)
    }
    :slot | :delivery | :connection | :break => false
  }
}

spec fn is_long_record_of(record: LongRecord, rider: RiderRecord, file: File) -> Bool {
  record.rider == rider.id and match record.kind {
    :slot => any it in rider.slots { is_over(record, it.start, it.end, file.longest_slot_minutes) }
    :delivery => any it in rider.deliveries {
      is_over(record, it.start, it.end, file.longest_delivery_minutes)
    }
    :connection => any it in rider.connections {
      is_over(record, it.start, it.end, file.longest_connection_minutes)
    }
    :break => any it in rider.breaks {
      is_over(record, it.start, it.end, file.longest_break_minutes)
    }
    :peak | :suspension => false
  }
}

// Whether these times are over the limit, and the record gives their start and that limit.
spec fn is_over(record: LongRecord, start: Instant, end: Instant, limit: Int) -> Bool {
  record.start == start and record.limit == limit and not lasts_at_most(start, end, limit)
}

spec fn lasts_at_most(start: Instant, end: Instant, minutes: Int) -> Bool {
  end.micros() - start.micros() <= minutes * 60_000_000
}
