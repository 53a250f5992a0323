// Writes the model's worlds as input for the command, and reads its output as a payroll system
// would. It shares no code with the clock, the reader or the reports.
import json
import random
import time
import ./model { Cost, Kind, Outcome, Record, World }
import ./tiers { Amount }

// India is five and a half hours ahead of UTC.
fn in_utc(minute: Int, ms: Int) -> Text {
  time.format(Moment.from_ms((minute - 330) * 60_000 + ms))
}

fn minute_at(node: json.Node) -> Int {
  moment = time.parse(node.text()) else panic("that's a timestamp")
  expect moment.ms() % 60_000 == 0
  moment.ms() / 60_000 + 330
}

// Moves each end by less than a minute, so that only rounding in the rider's favor puts it back.
// Ends that move into the same minute mustn't meet there.
fn record_json(record: Record, alike: [Record], edit rng: random.Rng) -> Text {
  is_just_before_a_break =
    record.kind == :rest and alike.any(next => next.start == record.start + record.length + 1)
  is_just_after_a_break =
    record.kind == :rest and alike.any(last => record.start == last.start + last.length + 1)
  most = if record.length == 1 or is_just_before_a_break or is_just_after_a_break {
    29_999
  } else {
    59_999
  }

  inward = match record.kind {
    :slot | :peak => 0
    :connection | :delivery(_) | :suspension => 1
    :rest => -1
  }

  start = in_utc(record.start, inward * [0, 1, most / 2, most][rng.below(4)])
  end = in_utc(record.start + record.length, -inward * [0, 1, most / 2, most][rng.below(4)])
  pay = if record.kind is :delivery(rupees) { ",\"pay\":{rupees}" } else { "" }
  "\{\"start\":\"{start}\",\"end\":\"{end}\"{pay}}"
}

fn records_json(world: World, edit rng: random.Rng, is_wanted: fn(Kind) -> Bool) -> Text {
  wanted = world.records.filter(record => is_wanted(record.kind))
  "[" + wanted.map(record => record_json(record, wanted, edit rng)).join(",") + "]"
}

// The scheme is that of the first rider's world, and its limits allow the longest record. A break's
// ends are moved outward, so it may be up to two minutes longer.
pub fn input_for(riders: [(Text, World)], edit rng: random.Rng) -> Text {
  world = riders[0].1
  longest = riders.flat_map(((_, own)) => own.records.map(record => record.length)).max() else 1
  var tiers = List<Text>(), records = List<Text>()
  for index, terms in world.terms {
    tiers.push("""
      \{"name": "{index}", "guarantee": {terms.guarantee}, "min_minutes": {terms.minutes},
        "min_peak_minutes": {terms.peak}, "min_booked_percent": {terms.percent},
        "min_deliveries": {terms.deliveries}}
      """)
  }

  for (id, own) in riders {
    records.push("""
      \{"id": "{id}",
        "slots": {records_json(own, edit rng, kind => kind == :slot)},
        "connections": {records_json(own, edit rng, kind => kind == :connection)},
        "deliveries": {records_json(own, edit rng, kind => kind is :delivery(_))},
        "breaks": {records_json(own, edit rng, kind => kind == :rest)}}
      """)
  }

  """
    \{"tiers": [{tiers.join(",")}],
      "peaks": {records_json(world, edit rng, kind => kind == :peak)},
      "suspensions": {records_json(world, edit rng, kind => kind == :suspension)},
      "forgiven_gap_minutes": {world.gap},
      "forgiven_minutes_per_day": {world.allowance},
      "longest_slot_minutes": {longest}, "longest_delivery_minutes": {longest},
      "longest_peak_minutes": {longest}, "longest_suspension_minutes": {longest},
      "longest_connection_minutes": {longest}, "longest_break_minutes": {longest + 2},
      "day_starts_at": "{(world.day_start / 60).zero_pad(2)}:{(world.day_start % 60).zero_pad(2)}",
      "riders": [{records.join(",")}]}
    """
}

fn cost_at(node: json.Node) -> Cost {
  var minutes = List<(Int, Bool, Bool)>()
  for absence in node.at("absences").items() {
    reason = absence.at("reason").text()
    expect reason == "on_break" or reason == "offline"
    for minute in minute_at(absence.at("start"))..minute_at(absence.at("end")) {
      minutes.push((minute, reason == "on_break", absence.at("is_peak").bool()))
    }
  }

  Cost {
    tier: node.at("tier").text(),
    guarantee: node.at("guarantee").decode<Amount>(),
    minutes_short: node.at("minutes_short").opt_int(),
    peak_minutes_short: node.at("peak_minutes_short").opt_int(),
    deliveries_short: node.at("deliveries_short").opt_int(min: 1) else 0,
    minutes,
  }
}

pub fn expect_json_line(line: Str, id: Str, outcome: Outcome) {
  printed = json.parse(line)
  expect printed.at("rider").text() == id
  expect printed.at("date").text() == "{time.Date.from_day_number(outcome.day)}"
  expect printed.at("booked_minutes").int() == outcome.booked
  expect printed.at("qualifying_minutes").int() == outcome.qualifying.size
  expect printed.at("peak_minutes").int() == outcome.peak
  expect printed.at("tier").opt_text() == outcome.tier
  expect printed.at("guarantee").decode<Amount>() == outcome.guarantee
  expect printed.at("earnings").decode<Amount>() == outcome.earnings
  expect printed.at("top_up").decode<Amount>() == outcome.top_up
  expect (printed.at("deliveries_waived").opt_int(min: 1) else 0) == outcome.deliveries_waived
  expect printed.at("higher_tiers").list(f: cost_at) == outcome.costs
}

// The lines of a day's text that come before its higher tiers.
pub fn summary_of(id: Str, outcome: Outcome) -> List<Text> {
  date = time.Date.from_day_number(outcome.day)
  earned = if outcome.tier is some(name) { "{name} (₹{outcome.guarantee})" } else { "no guarantee" }
  counted = outcome.qualifying.size
  var lines: List<Text> = [
    "{id}, {date}: {earned}, earned ₹{outcome.earnings}, top-up ₹{outcome.top_up}",
    "  {outcome.booked} min booked, {counted} min qualified, {outcome.peak} of them at peak",
  ]
  match outcome.deliveries_waived {
    0 => {}
    1 => lines.push("  1 delivery waived for a suspension")
    else => lines.push("  {outcome.deliveries_waived} deliveries waived for a suspension")
  }

  lines
}
