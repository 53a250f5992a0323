// Reads a scheme and its riders' records from JSON.
import json { Json }
import time
import ./availability { GapLimit }
import ./clock { Instant, is_whole_minute, minutes_filled, minutes_touched }
import ./guarantees { Delivery, Rider, Scheme, default_forgiven_gap }
import ./minutes { Minutes, Span }
import ./tiers { Amount, Tier }

// The riders are by id, in the order that they were listed.
pub data Input { scheme: Scheme, riders: Map<Text, Rider> }

// Settling a rider twice would let the same minutes support two top-ups.
pub data RepeatedRider { id: Text }

RepeatedRider is Shown {
  fn text(self) -> Text { "the rider {json.quote(@id)} is listed twice" }
}

// A list that decides most of the pay has no default, so that it can't be left out by mistake.
data File is Json {
  tiers: List<Tier>,
  peaks: List<Planned>,
  suspensions: List<Logged> = [],
  forgiven_gap_minutes: GapLimit = default_forgiven_gap,
  day_starts_at: DayStartTime = time.TimeOfDay { hour: 0, minute: 0, second: 0, ms: 0 },
  riders: List<RiderRecord>,
}

data RiderRecord is Json {
  id: RiderId,
  slots: List<Planned>,
  connections: List<Logged>,
  deliveries: List<DeliveryRecord>,
  breaks: List<Logged> = [],
}

type RiderId = Text where not it.is_blank(), "can't be blank"
type DayStartTime = time.TimeOfDay where it.second == 0 and it.ms == 0, "must be a whole minute"
type WholeMinute = Instant where is_whole_minute(it), "must be a whole minute"

data Planned is Json { start: WholeMinute, end: WholeMinute }
  where start < end, "must end after it starts"

// An app may log something that took no time, which covers no minutes.
data Logged is Json { start: Instant, end: Instant }
  where start <= end, "can't end before it starts"

data DeliveryRecord is Json { start: Instant, end: Instant, pay: Amount }
  where start < end, "must end after it starts"

// An unknown field is refused, since a misspelled "suspensions" would cost riders their guarantees.
pub fn parse(source: [u8]) -> Input fails json.Error | RepeatedRider {
  file = json.decode_strict<File>(source)
  var riders = Map<Text, Rider>()
  for record in file.riders {
    if riders.has(record.id) { fail RepeatedRider { id: record.id } }
    riders[record.id] = record.rider()
  }

  Input { scheme: file.scheme(), riders }
}

fn File.scheme(self) -> Scheme {
  Scheme {
    tiers: @tiers,
    peaks: Minutes.of(@peaks.map(peak => span_of(peak.start, peak.end))),
    suspensions: Minutes.of(@suspensions.filter_map(it => minutes_touched(it.start, it.end))),
    forgiven_gap: @forgiven_gap_minutes,
    day_start: @day_starts_at.hour * 60 + @day_starts_at.minute,
  }
}

fn RiderRecord.rider(self) -> Rider {
  Rider {
    slots: @slots.map(slot => span_of(slot.start, slot.end)),
    connections: @connections.filter_map(it => minutes_touched(it.start, it.end)),
    deliveries: @deliveries.map(it => Delivery { span: span_of(it.start, it.end), pay: it.pay }),
    breaks: @breaks.filter_map(it => minutes_filled(it.start, it.end)),
  }
}

fn span_of(start: Instant, end: Instant) -> Span {
  require start < end

  minutes_touched(start, end) else panic("any length of time touches a minute")
}
