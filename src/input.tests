import ./samples { at, bronze, gold, set, span }

const every_field = `
  {
    "forgiven_gap_minutes": 3,
    "forgiven_minutes_per_day": 12,
    "longest_delivery_minutes": 19,
    "longest_slot_minutes": 240,
    "longest_connection_minutes": 232,
    "longest_break_minutes": 10,
    "longest_peak_minutes": 120,
    "longest_suspension_minutes": 60,
    "day_starts_at": "04:30",
    "tiers": [
      {"name": "Bronze", "guarantee": 300, "min_minutes": 240},
      {"name": "Gold", "guarantee": 800.00, "min_minutes": 480, "min_peak_minutes": 240, "min_booked_percent": 90, "min_deliveries": 7}
    ],
    "peaks": [{"start": "2027-01-05T12:00:00+05:30", "end": "2027-01-05T14:00:00+05:30"}],
    "suspensions": [{"start": "2027-01-05T10:30:30Z", "end": "2027-01-05T11:30:30Z"}],
    "riders": [{
      "id": "asha",
      "slots": [{"start": "2027-01-05T11:00:00+05:30", "end": "2027-01-05T15:00:00+05:30"}],
      "connections": [
        {"start": "2027-01-05T10:58:20+05:30", "end": "2027-01-05T14:50:10+05:30"},
        {"start": "2027-01-05T14:55:10+05:30", "end": "2027-01-05T14:55:10+05:30"}
      ],
      "deliveries": [{"start": "2027-01-05T12:01:30+05:30", "end": "2027-01-05T12:20:30+05:30", "pay": 42.5, "id": "A17"}],
      "breaks": [{"start": "2027-01-05T14:10:30+05:30", "end": "2027-01-05T14:20:30+05:30"}]
    }]
  }
  `

test "every field is read, and seconds are rounded in the rider's favor" {
  input = parse(every_field)
  expect input.scheme == Scheme {
    tiers: [bronze(), Tier { ..gold(), min_deliveries: 7 }],
    peaks: set([(at(5, 12), at(5, 14))]),
    suspensions: set([(at(5, 16), at(5, 17, 1))]),
    forgiven_gap: 3,
    forgiven_per_day: 12,
    day_start: 270,
  }

  expect input.riders.get("asha") == Rider {
    slots: [span(at(5, 11), at(5, 15))],
    connections: [span(at(5, 10, 58), at(5, 14, 51))],
    deliveries: [Delivery { span: span(at(5, 12, 1), at(5, 12, 21)), pay: 42.50 }],
    breaks: [span(at(5, 14, 11), at(5, 14, 20))],
  }
}

test "by default, five minutes are forgiven, up to 30 a day, and a day starts at midnight" {
  scheme = parse(`{"tiers": [], "peaks": [], "riders": []}`).scheme
  expect (scheme.forgiven_gap, scheme.forgiven_per_day, scheme.day_start) == (5, 30, 0)
}

fn verdict_on(source: Str) -> Text {
  _ = parse(source) catch e { return "{e}" }
  "accepted"
}

// The message for the sample with one change.
fn refusal(from: Str, to: Str) -> Text { verdict_on(every_field.replace(from, to)) }

test "a mistake is refused, with where it is" {
  expect refusal("42.5", "-1") == `"riders[0].deliveries[0].pay": must be at least 0`
  expect refusal("42.5", "42.505")
    == `"riders[0].deliveries[0].pay": must have at most 2 digits after the point`
  expect refusal("T11:00:00", "T11:00:01") == `"riders[0].slots[0].start": must be a whole minute`
  expect refusal("T11:00:00", "T15:00:00") == `"riders[0].slots[0]": must end after it starts`
  expect refusal("T11:00:00+05:30", "T11:00:00")
    == `"riders[0].slots[0].start": must be a date and time, such as 2026-01-02T03:04:05Z`
  expect refusal("T14:10:30", "T14:30:00") == `"riders[0].breaks[0]": can't end before it starts`
  expect refusal("T12:01:30", "T12:20:30") == `"riders[0].deliveries[0]": must end after it starts`
  expect refusal("2027-01-05T14:50", "9999-12-31T14:50")
    == `"riders[0].connections[0].end": must be from 0001-01-01 to 9999-12-30`
  expect refusal("2027-01-05T11:00", "0000-01-01T00:00")
    == `"riders[0].slots[0].start": must be from 0001-01-01 to 9999-12-30`
  expect refusal("suspensions", "suspension")
    == "line 16: suspension isn't allowed here. Did you mean suspensions?"
  expect refusal("04:30", "04:30:01") == `"day_starts_at": must be a whole minute`
  expect refusal(": 90", ": 101") == `"tiers[1].min_booked_percent": must be 0 to 100`
  expect refusal(": 7}", ": -1}") == `"tiers[1].min_deliveries": must be at least 0`
  expect refusal(": 7}", ": 2.5}") == `"tiers[1].min_deliveries": must be a whole number`
  expect refusal(": 3,", ": -1,") == `"forgiven_gap_minutes": must be at least 0`
  expect refusal(": 12,", ": -1,") == `"forgiven_minutes_per_day": must be at least 0`
  expect refusal(": 19,", ": 0,") == `"longest_delivery_minutes": must be at least 1`
  expect refusal(": 240,\n", ": 0,\n") == `"longest_slot_minutes": must be at least 1`
  expect refusal(": 232,", ": 0,") == `"longest_connection_minutes": must be at least 1`
  expect refusal(": 10,", ": 0,") == `"longest_break_minutes": must be at least 1`
  expect refusal(": 120,", ": 0,") == `"longest_peak_minutes": must be at least 1`
  expect refusal(": 60,", ": 0,") == `"longest_suspension_minutes": must be at least 1`
  expect refusal("asha", " ") == `"riders[0].id": can't be blank`
  expect refusal("A17", each("", " ")) == `"riders[0].deliveries[0].id": can't be blank`
  expect refusal(`"A17"`, "17").starts_with(`"riders[0].deliveries[0].id": must be`)
  expect refusal(`"A17"`, "null") == `"riders[0].deliveries[0].id": is null`
}

// This finds the times by their year, so it also covers any kind of record that's added later.
test "a mistyped year in any one time is refused" {
  pieces = every_field.split_text("2027-").list()
  slip = each(1..pieces.size)
  source = pieces[..slip].join("2027-") + each("2026-", "2028-") + pieces[slip..].join("2027-")
  expect parse(source) fails _
}

test "a limit may be as large as any number" {
  limit = each(19, 232, 10, 120, 60)
  expect refusal(": {limit},", ": {Int.max_value()},") == "accepted"
}
