import ./sample_json { delivery_json, file_json, rider_json, span_json }

// A record's length is this many minutes, and a logged one's may be a microsecond more or less.
type Length = Int where 1 <= it <= 6
type Nudge = Int where -1 <= it <= 1

fn noon_plus(micros: Int) -> Text {
  "05T12:{(micros / 60_000_000).zero_pad(2)}:{(micros / 1_000_000 % 60).zero_pad(2)}"
    + if micros % 1_000_000 == 0 { "" } else { ".{(micros % 1_000_000).zero_pad(6)}" }
}

// Each record's minute and length.
type Plans = List<(Length, Length)>
type Logs = List<(Length, Length, Nudge)>

// These two return the records as JSON, and add to `named` what's said of each that's too long.
fn plans_json(records: Plans, limit: Int, subject: Str, edit named: List<Text>) -> List<Text> {
  var listed = List<Text>()
  for (minute, length) in records {
    start = minute * 60_000_000
    listed.push(span_json(noon_plus(start), noon_plus(start + length * 60_000_000)))
    if length > limit { named.push(too_long(subject, start, limit)) }
  }

  listed
}

fn logs_json(
  records: Logs,
  limit: Int,
  subject: Str,
  edit named: List<Text>,
  write: fn(Str, Str) -> Text = span_json,
) -> List<Text> {
  var listed = List<Text>()
  for (minute, length, nudge) in records {
    start = minute * 60_000_000 + 30_000_001
    listed.push(write(noon_plus(start), noon_plus(start + length * 60_000_000 + nudge)))
    if (length, nudge) > (limit, 0) { named.push(too_long(subject, start, limit)) }
  }

  listed
}

fn too_long(subject: Str, start: Int, limit: Int) -> Text {
  "{subject} from 2027-01-{noon_plus(start)}+05:30 that's over {limit} min"
}

test "a file is refused just when it has records that are too long, and each is named" (
  peaks: Plans,
  suspensions: Logs,
  riders: List<(Plans, Logs, Logs, Logs)>,
  limits: [Length; 6],
) {
  [peak, suspension, slot, delivery, connection, rest] = limits
  settings = """
    "longest_peak_minutes": {peak}, "longest_suspension_minutes": {suspension},
    "longest_slot_minutes": {slot}, "longest_delivery_minutes": {delivery},
    "longest_connection_minutes": {connection}, "longest_break_minutes": {rest}
    """
  var listed = List<Text>(), named = List<Text>()
  peaks_json = plans_json(peaks, peak, "there's a peak", edit named)
  suspensions_json = logs_json(suspensions, suspension, "there's a suspension", edit named)
  for id, (slots, deliveries, connections, breaks) in riders {
    has = "\"{id}\" has"
    slots_json = plans_json(slots, slot, "{has} a slot", edit named)
    deliveries_json = logs_json(
      deliveries,
      delivery,
      "{has} a delivery",
      edit named,
      (start, end) => { delivery_json(start, end, 1) },
    )

    connections_json = logs_json(connections, connection, "{has} a connection", edit named)
    breaks_json = logs_json(breaks, rest, "{has} a break", edit named)
    listed.push(rider_json("{id}", slots_json, connections_json, deliveries_json, breaks_json))
  }

  source = file_json(
    listed,
    tiers: [],
    peaks: peaks_json,
    suspensions: suspensions_json,
    settings: settings,
  )
  expect verdict_on(source) == if named.is_empty() { "accepted" } else { named.join("; ") }
}
