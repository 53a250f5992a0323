// Writes input files for the tests, so that a test names only what's special about its own. An
// optional field that a test doesn't ask for is left out of the file.
import json
import ./samples { bronze, silver }
import ./tiers { Amount, Tier }

pub const tuesday: Str = embed "../examples/tuesday.json"

// `settings` is any other fields, as they're written in JSON.
pub fn file_json(
  riders: [Text],
  tiers: [Tier] = [bronze()],
  peaks: [Text] = [],
  suspensions: [Text] = [],
  settings: Str = "",
) -> Text {
  object([
    list_field("tiers", tiers.map(tier_json)),
    list_field("peaks", peaks),
    unless_empty("suspensions", suspensions),
    settings,
    list_field("riders", riders),
  ])
}

// By default, a rider is connected in just their slots.
pub fn rider_json(
  id: Str,
  slots: [Text] = [],
  connections: [Text]? = none,
  deliveries: [Text] = [],
  breaks: [Text] = [],
) -> Text {
  object([
    field("id", json.quote(id)),
    list_field("slots", slots),
    list_field("connections", connections else slots),
    list_field("deliveries", deliveries),
    unless_empty("breaks", breaks),
  ])
}

// Each end is a day of January 2027 and a time in India, as in "05T11:00:00".
pub fn span_json(start: Str, end: Str) -> Text {
  object([time_field("start", start), time_field("end", end)])
}

pub fn delivery_json(start: Str, end: Str, pay: Amount, id: Str? = none) -> Text {
  object([
    time_field("start", start),
    time_field("end", end),
    field("pay", "{pay}"),
    if id is some(text) { field("id", json.quote(text)) } else { "" },
  ])
}

// A span on the 5th, whose ends are like "11:00".
pub fn on_tuesday(start: Str, end: Str) -> Text { span_json("05T{start}:00", "05T{end}:00") }

// These four hours are just enough for Bronze.
pub fn lunch(day: Str = "05") -> Text { span_json("{day}T11:00:00", "{day}T15:00:00") }

pub fn both_meals() -> List<Text> { [lunch(), on_tuesday("18:00", "22:00")] }

pub fn meal_peaks() -> List<Text> { [on_tuesday("12:00", "14:00"), on_tuesday("19:00", "22:00")] }

// The first `count` of four deliveries, which are all within `both_meals`.
pub fn first_deliveries(count: Size) -> List<Text> {
  deliveries = [
    delivery_json("05T11:10:00", "05T11:30:00", 50),
    delivery_json("05T13:00:00", "05T13:30:00", 60),
    delivery_json("05T18:10:00", "05T18:40:00", 45.5),
    delivery_json("05T21:00:00", "05T21:20:00", 70),
  ]
  copy deliveries[..count]
}

// `both_meals` has the minutes for all of these, so the deliveries decide.
pub fn busy_tiers() -> List<Tier> {
  [
    bronze(),
    Tier { ..silver(), min_deliveries: 2 },
    Tier {
      name: "Gold",
      guarantee: 800,
      min_minutes: 450,
      min_peak_minutes: 280,
      min_deliveries: 4,
    },
  ]
}

// A whole file, whose delivery runs from Tuesday's slot into Wednesday's.
pub fn night_shift() -> Text {
  farah = rider_json(
    "farah",
    [span_json("05T20:30:00", "06T00:00:00"), span_json("06T00:00:00", "06T04:00:00"), lunch("04")],
    connections: [span_json("05T20:30:00", "06T04:00:00"), lunch("04")],
    deliveries: [delivery_json("05T23:50:00", "06T00:30:00", 60)],
  )
  file_json([farah])
}

fn tier_json(tier: Tier) -> Text {
  object([
    field("name", json.quote(tier.name)),
    field("guarantee", "{tier.guarantee}"),
    field("min_minutes", "{tier.min_minutes}"),
    unless_zero("min_peak_minutes", tier.min_peak_minutes),
    unless_zero("min_booked_percent", tier.min_booked_percent),
    unless_zero("min_deliveries", tier.min_deliveries),
  ])
}

// A field that's "" is left out.
fn object(fields: [Text]) -> Text { "\{" + fields.filter(it => it != "").join(", ") + "}" }

fn field(name: Str, value: Str) -> Text { "{json.quote(name)}: {value}" }

fn time_field(name: Str, time: Str) -> Text { field(name, json.quote("2027-01-{time}+05:30")) }

fn list_field(name: Str, items: [Text]) -> Text { field(name, "[{items.join(", ")}]") }

fn unless_empty(name: Str, items: [Text]) -> Text {
  if items.is_empty() { "" } else { list_field(name, items) }
}

fn unless_zero(name: Str, number: Int) -> Text {
  if number == 0 { "" } else { field(name, "{number}") }
}
