// These tests run the real main on a simulated machine.
import random
import time
import server/scenarios { CommandResult, run_command, start_command }
import ./clock { time_text }
import ./model {
  Outcome, World, draw_busy_hour, draw_long_weekend, draw_min_deliveries, draw_poor_signal,
}
import ./payroll { expect_json_line, input_for, summary_of }
import ./sample_json {
  both_meals, busy_tiers, delivery_json, file_json, first_deliveries, lunch, meal_peaks, on_tuesday,
  rider_json, span_json,
}
import ./samples { bronze }
import ./tiers { Tier }

const tuesday: Str = embed "../examples/tuesday.json"

fn with_tool(scene: fn()) {
  scenarios.run(main, autostart: false, files: [("in", tuesday)], scene)
}

test "the example is settled, from a file or from standard input" with scenarios {
  expected = """
    asha, 2027-01-05: Gold (₹800.00), earned ₹425.50, top-up ₹374.50
      480 min booked, 500 min qualified, 300 of them at peak
    imran, 2027-01-05: Silver (₹550.00), earned ₹410.00, top-up ₹140.00
      480 min booked, 435 min qualified, 265 of them at peak
      Gold (₹800.00) needed 15 min more at peak. It was lost in:
        12:30 to 12:50, 20 min offline at peak
        20:00 to 20:15, 15 min on a break at peak
    meena, 2027-01-05: Bronze (₹300.00), earned ₹320.00, top-up ₹0.00
      240 min booked, 250 min qualified, 60 of them at peak
      Silver (₹550.00) was out of reach of the slots booked
      Gold (₹800.00) was out of reach of the slots booked

    """
  with_tool(() => {
    expect run_command("in") == CommandResult { stdout: expected }
    expect run_command("", input: tuesday) == CommandResult { stdout: expected }
  })
}

test "--json prints a line for each rider's day" with scenarios {
  imran = `{"rider":"imran","date":"2027-01-05","booked_minutes":480,"qualifying_minutes":435,`
    + `"peak_minutes":265,"tier":"Silver","guarantee":550.00,"earnings":410.00,"top_up":140.00,`
    + `"higher_tiers":[{"tier":"Gold","guarantee":800.00,"minutes_short":15,`
    + `"peak_minutes_short":15,"absences":[`
    + `{"start":"2027-01-05T12:30:00+05:30","end":"2027-01-05T12:50:00+05:30",`
    + `"reason":"offline","is_peak":true},`
    + `{"start":"2027-01-05T20:00:00+05:30","end":"2027-01-05T20:15:00+05:30",`
    + `"reason":"on_break","is_peak":true}]}]}`
  with_tool(() => {
    output = run_command("--json in").stdout
    expect output.lines().size == 3 and output.lines()[1] == imran
  })
}

test "a day that earned nothing says so" with scenarios {
  harder = tuesday.replace(`"min_minutes": 240`, `"min_minutes": 251`)
  with_tool(() => {
    expect run_command("", input: harder).stdout
      .contains("meena, 2027-01-05: no guarantee, earned ₹320.00, top-up ₹0.00\n")
    expect run_command("--json", input: harder).stdout
      .contains(`"tier":null,"guarantee":0.00,"earnings":320.00,"top_up":0.00,`)
  })
}

test "a day with nothing booked isn't said to be 0 minutes short of a tier" with scenarios {
  asha = rider_json("asha", deliveries: [delivery_json("05T08:00:00", "05T14:00:00", 10)])
  unbooked = file_json([asha], settings: `"longest_delivery_minutes": 360`)
  with_tool(() => {
    expect run_command("--json", input: unbooked).stdout
      .contains(`"minutes_short":null,"peak_minutes_short":null,"absences":[]`)
    expect run_command("", input: unbooked).stdout.contains("Bronze (₹300.00) was out of reach")
  })
}

test "two seconds of signal in every seven minutes don't earn a guarantee" with scenarios {
  blinks = List.filled_by(36, i => 11 * 60 + 7 * i).map(minute => {
    span_json("05T{time_text(minute - 1)}:59", "05T{time_text(minute)}:01")
  })

  source = file_json([rider_json("ravi", [lunch()], connections: blinks)])
  var expected = """
    ravi, 2027-01-05: no guarantee, earned ₹0.00, top-up ₹0.00
      240 min booked, 99 min qualified, 0 of them at peak
      Bronze (₹300.00) needed 141 min more. It was lost in:

    """
  for start in 11 * 60 + 43..14 * 60 + 59 by 7 {
    expected.add("    {time_text(start)} to {time_text(start + 5)}, 5 min offline\n")
  }

  expected.add("    14:59 to 15:00, 1 min offline\n")
  with_tool(() => {
    expect run_command("", input: source) == CommandResult { stdout: expected }
  })
}

// A minute that's only partly in a break is part of the loss.
test "only the minutes that a break fills are left out of a signal loss" with scenarios {
  (last_seen, qualified) = each(("12:59", 226), ("12:58", 220))
  imran = rider_json(
    "imran",
    [lunch()],
    connections: [on_tuesday("11:00", last_seen), on_tuesday("13:18", "15:00")],
    breaks: [span_json("05T13:00:30", "05T13:15:30")],
  )
  source = file_json([imran])
  with_tool(() => {
    expect run_command("", input: source).stdout.contains(" {qualified} min qualified")
  })
}

fn ending_a_year_late(span: Str) -> Text { span.replace(`"end": "2027`, `"end": "2028`) }

test "a delivery left open all night, and a slot with a mistyped year, are refused" with scenarios {
  left_open = delivery_json("05T21:20:00", "06T08:00:00", 40)
  source = file_json([
    rider_json("meena", [on_tuesday("21:00", "21:30")], deliveries: [left_open]),
    rider_json("naveen", [ending_a_year_late(lunch())], connections: [lunch()]),
  ])
  stderr = `guarantees: "meena" has a delivery from 2027-01-05T21:20:00+05:30 that's over 180 min; `
    + `"naveen" has a slot from 2027-01-05T11:00:00+05:30 that's over 960 min`
    + "\n"
  with_tool(() => {
    expect run_command(each("", "--json"), input: source) == CommandResult { exit_code: 1, stderr }
  })
}

test "a suspension with a mistyped year is refused, and pays nobody who never came" with scenarios {
  asha = rider_json("asha", [lunch("06"), lunch("07")], connections: [])
  source = file_json([asha], suspensions: [ending_a_year_late(on_tuesday("13:00", "15:00"))])
  stderr = "guarantees: there's a suspension from 2027-01-05T13:00:00+05:30 that's over 1440 min\n"
  with_tool(() => {
    expect run_command("", input: source) == CommandResult { exit_code: 1, stderr }
  })
}

test "a peak, a connection and a break that are a moment too long are named together"
    with scenarios {
  asha = rider_json("asha", connections: [span_json("04T15:00:00", "05T15:00:00.000001")], breaks: [
    span_json("05T15:00:30", "05T23:00:31"),
  ])
  source = file_json([asha], peaks: [on_tuesday("12:00", "20:01")])
  stderr = "guarantees: there's a peak from 2027-01-05T12:00:00+05:30 that's over 480 min; "
    + `"asha" has a connection from 2027-01-04T15:00:00+05:30 that's over 1440 min; `
    + `"asha" has a break from 2027-01-05T15:00:30+05:30 that's over 480 min`
    + "\n"
  with_tool(() => {
    expect run_command("", input: source) == CommandResult { exit_code: 1, stderr }
  })
}

test "exactly the longest slot and delivery are accepted, though rounding adds a minute"
    with scenarios {
  meena = rider_json(
    "meena",
    [on_tuesday("06:00", "22:00")],
    connections: [on_tuesday("06:00", "07:30")],
    deliveries: [delivery_json("05T07:30:30", "05T10:30:30", 120)],
  )
  source = file_json([meena])
  stdout = """
    meena, 2027-01-05: Bronze (₹300.00), earned ₹120.00, top-up ₹180.00
      960 min booked, 271 min qualified, 0 of them at peak

    """
  with_tool(() => {
    expect run_command("", input: source) == CommandResult { stdout }
  })
}

test "a delivery that's sent twice is refused, and doesn't cut the top-up" with scenarios {
  delivery = delivery_json("05T12:00:00", "05T12:20:00", 100, id: "A17")
  once = file_json([rider_json("asha", [lunch()], deliveries: [delivery])])
  twice = file_json([rider_json("asha", [lunch()], deliveries: [delivery, delivery])])
  with_tool(() => {
    expect run_command("", input: twice) == CommandResult {
      exit_code: 1,
      stderr: `guarantees: "asha" has more than one delivery with the id "A17"` + "\n",
    }

    expect run_command("", input: once).stdout.contains("earned ₹100.00, top-up ₹200.00\n")
  })
}

// The delivery runs from Tuesday's slot into Wednesday's.
fn night_shift() -> Text {
  farah = rider_json(
    "farah",
    [span_json("05T20:30:00", "06T00:00:00"), span_json("06T00:00:00", "06T04:00:00"), lunch("04")],
    connections: [span_json("05T20:30:00", "06T04:00:00"), lunch("04")],
    deliveries: [delivery_json("05T23:50:00", "06T00:30:00", 60)],
  )
  file_json([farah])
}

test "daily runs pay for a delivery that crosses midnight only once" with scenarios {
  first = """
    farah, 2027-01-05: no guarantee, earned ₹60.00, top-up ₹0.00
      210 min booked, 210 min qualified, 0 of them at peak
      Bronze (₹300.00) was out of reach of the slots booked

    """
  second = """
    farah, 2027-01-06: Bronze (₹300.00), earned ₹0.00, top-up ₹300.00
      240 min booked, 240 min qualified, 0 of them at peak

    """
  with_tool(() => {
    expect run_command("--from 2027-01-05 --to 2027-01-05", input: night_shift())
      == CommandResult { stdout: first }
    expect run_command("--from 2027-01-06 --to 2027-01-06", input: night_shift())
      == CommandResult { stdout: second }
  })
}

test "staying connected all day earns only the tiers whose deliveries were made" with scenarios {
  riders = [
    rider_json("asha", both_meals(), deliveries: first_deliveries(4)),
    rider_json("imran", both_meals(), deliveries: first_deliveries(3)),
    rider_json("meena", both_meals(), deliveries: first_deliveries(1)),
    rider_json("ravi", both_meals()),
  ]
  source = file_json(riders, busy_tiers(), meal_peaks())
  stdout = """
    asha, 2027-01-05: Gold (₹800.00), earned ₹225.50, top-up ₹574.50
      480 min booked, 480 min qualified, 300 of them at peak
    imran, 2027-01-05: Silver (₹550.00), earned ₹155.50, top-up ₹394.50
      480 min booked, 480 min qualified, 300 of them at peak
      Gold (₹800.00) needed 1 more delivery
    meena, 2027-01-05: Bronze (₹300.00), earned ₹50.00, top-up ₹250.00
      480 min booked, 480 min qualified, 300 of them at peak
      Silver (₹550.00) needed 1 more delivery
      Gold (₹800.00) needed 3 more deliveries
    ravi, 2027-01-05: Bronze (₹300.00), earned ₹0.00, top-up ₹300.00
      480 min booked, 480 min qualified, 300 of them at peak
      Silver (₹550.00) needed 2 more deliveries
      Gold (₹800.00) needed 4 more deliveries

    """
  with_tool(() => {
    expect run_command("", input: source) == CommandResult { stdout }
  })
}

test "every listed delivery counts toward a tier, on the day that gets its pay" with scenarios {
  asha = rider_json("asha", [lunch()], deliveries: [
    delivery_json("05T12:00:00", "05T12:30:00", 40),
    delivery_json("05T12:00:00", "05T12:30:00", 0),
    delivery_json("05T16:00:00", "05T16:20:00", 55),
  ])
  night = [span_json("05T21:00:00", "06T01:00:00"), span_json("06T01:00:00", "06T05:00:00")]
  meena = rider_json("meena", night, deliveries: [
    delivery_json("05T22:00:00", "05T22:30:00", 50),
    delivery_json("06T00:10:00", "06T00:30:00", 50),
    delivery_json("06T00:50:00", "06T01:10:00", 60),
    delivery_json("06T02:00:00", "06T02:20:00", 40),
    delivery_json("06T03:00:00", "06T03:20:00", 40),
  ])
  source = file_json([asha, meena], [Tier { ..bronze(), min_deliveries: 3 }])
  stdout = """
    asha, 2027-01-05: Bronze (₹300.00), earned ₹95.00, top-up ₹205.00
      240 min booked, 260 min qualified, 0 of them at peak
    meena, 2027-01-05: Bronze (₹300.00), earned ₹160.00, top-up ₹140.00
      240 min booked, 240 min qualified, 0 of them at peak
    meena, 2027-01-06: no guarantee, earned ₹80.00, top-up ₹0.00
      240 min booked, 240 min qualified, 0 of them at peak
      Bronze (₹300.00) needed 1 more delivery

    """
  with_tool(() => {
    expect run_command("", input: source) == CommandResult { stdout }
  })
}

fn short_in_each_way() -> Text {
  rest = on_tuesday("20:00", "20:35")
  left_early = [on_tuesday("11:00", "14:00"), on_tuesday("18:00", "21:30")]
  riders = [
    rider_json("asha", both_meals(), deliveries: first_deliveries(1), breaks: [rest]),
    rider_json("imran", both_meals(), deliveries: first_deliveries(4), breaks: [rest]),
    rider_json("meena", both_meals(), connections: left_early, deliveries: first_deliveries(3)),
    rider_json("ravi", [lunch()], deliveries: first_deliveries(1)),
    rider_json("kiran", deliveries: first_deliveries(1)),
  ]
  file_json(riders, busy_tiers(), meal_peaks())
}

test "a higher tier may have lacked deliveries, minutes or both, or been out of reach"
    with scenarios {
  stdout = """
    asha, 2027-01-05: Bronze (₹300.00), earned ₹50.00, top-up ₹250.00
      480 min booked, 445 min qualified, 265 of them at peak
      Silver (₹550.00) needed 1 more delivery
      Gold (₹800.00) needed 3 more deliveries and 15 min more at peak
    imran, 2027-01-05: Silver (₹550.00), earned ₹225.50, top-up ₹324.50
      480 min booked, 445 min qualified, 265 of them at peak
      Gold (₹800.00) needed 15 min more at peak. It was lost in:
        20:00 to 20:35, 35 min on a break at peak
    meena, 2027-01-05: Silver (₹550.00), earned ₹155.50, top-up ₹394.50
      480 min booked, 390 min qualified, 270 of them at peak
      Gold (₹800.00) needed 1 more delivery and 60 min more, 10 of them at peak
    ravi, 2027-01-05: Bronze (₹300.00), earned ₹50.00, top-up ₹250.00
      240 min booked, 240 min qualified, 120 of them at peak
      Silver (₹550.00) was out of reach of the slots booked
      Gold (₹800.00) was out of reach of the slots booked
    kiran, 2027-01-05: no guarantee, earned ₹50.00, top-up ₹0.00
      0 min booked, 20 min qualified, 0 of them at peak
      Bronze (₹300.00) was out of reach of the slots booked
      Silver (₹550.00) was out of reach of the slots booked
      Gold (₹800.00) was out of reach of the slots booked

    """
  with_tool(() => {
    expect run_command("", input: short_in_each_way()) == CommandResult { stdout }
  })
}

test "--json has deliveries_short for just the tiers that lacked deliveries" with scenarios {
  lines = [
    `{"rider":"asha","date":"2027-01-05","booked_minutes":480,"qualifying_minutes":445,`
      + `"peak_minutes":265,"tier":"Bronze","guarantee":300.00,"earnings":50.00,"top_up":250.00,`
      + `"higher_tiers":[`
      + `{"tier":"Silver","guarantee":550.00,"minutes_short":0,"peak_minutes_short":0,`
      + `"deliveries_short":1,"absences":[]},`
      + `{"tier":"Gold","guarantee":800.00,"minutes_short":5,"peak_minutes_short":15,`
      + `"deliveries_short":3,"absences":[]}]}`,
    `{"rider":"imran","date":"2027-01-05","booked_minutes":480,"qualifying_minutes":445,`
      + `"peak_minutes":265,"tier":"Silver","guarantee":550.00,"earnings":225.50,"top_up":324.50,`
      + `"higher_tiers":[`
      + `{"tier":"Gold","guarantee":800.00,"minutes_short":5,"peak_minutes_short":15,`
      + `"absences":[{"start":"2027-01-05T20:00:00+05:30","end":"2027-01-05T20:35:00+05:30",`
      + `"reason":"on_break","is_peak":true}]}]}`,
    `{"rider":"meena","date":"2027-01-05","booked_minutes":480,"qualifying_minutes":390,`
      + `"peak_minutes":270,"tier":"Silver","guarantee":550.00,"earnings":155.50,"top_up":394.50,`
      + `"higher_tiers":[`
      + `{"tier":"Gold","guarantee":800.00,"minutes_short":60,"peak_minutes_short":10,`
      + `"deliveries_short":1,"absences":[]}]}`,
    `{"rider":"ravi","date":"2027-01-05","booked_minutes":240,"qualifying_minutes":240,`
      + `"peak_minutes":120,"tier":"Bronze","guarantee":300.00,"earnings":50.00,"top_up":250.00,`
      + `"higher_tiers":[`
      + `{"tier":"Silver","guarantee":550.00,"minutes_short":120,"peak_minutes_short":0,`
      + `"deliveries_short":1,"absences":[]},`
      + `{"tier":"Gold","guarantee":800.00,"minutes_short":210,"peak_minutes_short":160,`
      + `"deliveries_short":3,"absences":[]}]}`,
    `{"rider":"kiran","date":"2027-01-05","booked_minutes":0,"qualifying_minutes":20,`
      + `"peak_minutes":0,"tier":null,"guarantee":0.00,"earnings":50.00,"top_up":0.00,`
      + `"higher_tiers":[`
      + `{"tier":"Bronze","guarantee":300.00,"minutes_short":null,"peak_minutes_short":null,`
      + `"absences":[]},`
      + `{"tier":"Silver","guarantee":550.00,"minutes_short":null,"peak_minutes_short":null,`
      + `"deliveries_short":1,"absences":[]},`
      + `{"tier":"Gold","guarantee":800.00,"minutes_short":null,"peak_minutes_short":null,`
      + `"deliveries_short":3,"absences":[]}]}`,
  ]
  with_tool(() => {
    expect run_command("--json", input: short_in_each_way())
      == CommandResult { stdout: lines.join("\n") + "\n" }
  })
}

// The peak, the suspension, and Asha's connection and break are each exactly as long as they may
// be.
test "a day says how many deliveries were waived for a suspension" with scenarios {
  asha = rider_json(
    "asha",
    [lunch()],
    connections: [span_json("04T15:00:00", "05T15:00:00")],
    deliveries: [
      delivery_json("05T12:00:00", "05T12:20:00", 40, id: "A17"),
      delivery_json("05T12:00:00", "05T12:20:00", 40, id: "A18"),
      delivery_json("05T13:00:00", "05T13:20:00", 50),
    ],
    breaks: [on_tuesday("15:00", "23:00")],
  )
  imran = rider_json("imran", [lunch("06")], connections: [])
  meena = rider_json("meena", [lunch("06")], deliveries: [
    delivery_json("06T11:00:00", "06T11:20:00", 30, id: "A17"),
    delivery_json("06T11:00:00", "06T11:20:00", 30, id: "B2"),
    delivery_json("06T11:20:00", "06T11:40:00", 45),
  ])
  source = file_json(
    [asha, imran, meena],
    [Tier { ..bronze(), min_deliveries: 4 }],
    peaks: [on_tuesday("12:00", "20:00")],
    suspensions: [span_json("06T11:00:00", "07T11:00:00")],
  )
  stdout = """
    asha, 2027-01-05: no guarantee, earned ₹130.00, top-up ₹0.00
      240 min booked, 240 min qualified, 180 of them at peak
      Bronze (₹300.00) needed 1 more delivery
    imran, 2027-01-06: Bronze (₹300.00), earned ₹0.00, top-up ₹300.00
      240 min booked, 240 min qualified, 0 of them at peak
      4 deliveries waived for a suspension
    meena, 2027-01-06: Bronze (₹300.00), earned ₹105.00, top-up ₹195.00
      240 min booked, 240 min qualified, 0 of them at peak
      1 delivery waived for a suspension

    """
  with_tool(() => {
    expect run_command("", input: source) == CommandResult { stdout }
  })
}

test "--json has deliveries_waived just after top_up, and only if any were" with scenarios {
  trips =
    ["11", "12", "13", "14"].map(hour => delivery_json("05T{hour}:00:00", "05T{hour}:20:00", 50))
  source = file_json(
    [rider_json("asha", [lunch()]), rider_json("imran", [lunch()], deliveries: trips)],
    [Tier { ..bronze(), min_deliveries: 4 }],
    suspensions: [span_json("05T10:00:00", "05T11:00:01")],
  )
  day = `"date":"2027-01-05","booked_minutes":240,"qualifying_minutes":240,"peak_minutes":0,`
    + `"tier":"Bronze","guarantee":300.00,`
  lines = [
    `{"rider":"asha",`
      + day
      + `"earnings":0.00,"top_up":300.00,"deliveries_waived":4,"higher_tiers":[]}`,
    `{"rider":"imran",` + day + `"earnings":200.00,"top_up":100.00,"higher_tiers":[]}`,
  ]
  with_tool(() => {
    expect run_command("--json", input: source) == CommandResult { stdout: lines.join("\n") + "\n" }
  })
}

test "a negative or fractional min_deliveries is invalid input" with scenarios {
  source = file_json([rider_json("asha", both_meals())], busy_tiers())
    .replace(`"min_deliveries": 2`, `"min_deliveries": ` + each("-1", "2.5"))
  with_tool(() => {
    refused = run_command("", input: source)
    expect (refused.exit_code, refused.stdout) == (1, "")
      and refused.stderr.contains("min_deliveries")
  })
}

test "a delivery that's entered late lifts a paid day to a higher tier" with scenarios {
  pay = "--ledger paid.ledger --pay --from 2027-01-05 --to 2027-01-05"
  meena =
    [1, 2].map(count => rider_json("meena", both_meals(), deliveries: first_deliveries(count)))
  early = file_json([meena[0]], busy_tiers(), meal_peaks())
  late = file_json([meena[1]], busy_tiers(), meal_peaks())
  first = """
    Batch 1, 2027-01-05 to 2027-01-05: ₹250.00 to pay
    meena: pay ₹250.00
      2027-01-05: top-up ₹250.00, was ₹0.00

    """
  second = """
    Batch 2, 2027-01-05 to 2027-01-05: ₹190.00 to pay
    meena: pay ₹190.00
      2027-01-05: top-up ₹440.00, was ₹250.00

    """
  with_tool(() => {
    expect run_command("{pay} --new", input: early) == CommandResult { stdout: first }
    expect run_command(pay, input: late) == CommandResult { stdout: second }
  })
}

test "dates with no statement print nothing" with scenarios {
  dates = each("--from 2027-01-07", "--to 2027-01-03", "--json --from 2027-01-07")
  with_tool(() => {
    expect run_command(dates, input: night_shift()) == CommandResult {}
  })
}

test "a bad date, or dates in the wrong order, are a wrong option" with scenarios {
  with_tool(() => {
    expect run_command("--from 2027-01-06 --to 2027-01-05", input: night_shift()) == CommandResult {
      exit_code: 2,
      stderr: "guarantees: --from is later than --to (see --help)\n",
    }

    option = each("--from", "--to")
    date = each("2027-02-29", "2027-1-5", "05-01-2027", "2027-01-05T00:00:00Z", "")
    refused = run_command("in {option} {date}")
    expect (refused.exit_code, refused.stdout) == (2, "") and refused.stderr.contains(option)
  })
}

test "a fault outside the chosen dates still refuses the file" with scenarios {
  too_long = tuesday.replace("06T01:10", "06T08:00")
  huge = tuesday.replace(": 170", ": 90000000000000000").replace(": 150", ": 90000000000000000")
  with_tool(() => {
    refused = run_command("--from 2027-02-01", input: each(too_long, huge))
    expect (refused.exit_code, refused.stdout) == (1, "") and refused.stderr.contains("meena")
  })
}

test "bad input prints no statement, even for the riders before it" with scenarios {
  twice = tuesday.replace("meena", "asha")
  huge = tuesday.replace(": 170", ": 90000000000000000").replace(": 150", ": 90000000000000000")
  with_tool(() => {
    expect run_command("", input: twice)
      == CommandResult { exit_code: 1, stderr: "guarantees: the rider \"asha\" is listed twice\n" }
    expect run_command("", input: huge) == CommandResult {
      exit_code: 1,
      stderr: "guarantees: meena: the pay for 2027-01-05 is too large to add up\n",
    }
  })
}

test "a missing file, and help" with scenarios {
  with_tool(() => {
    expect run_command("x")
      == CommandResult { exit_code: 2, stderr: "guarantees: \"x\": no such file or folder\n" }
    expect run_command("--help").stdout.contains("usage")
  })
}

test "a reader that goes away ends the tool with 141" with scenarios {
  with_tool(() => {
    process = start_command("in")
    process.close_output()
    expect process.wait_for_exit(1m) == 141
  })
}

// Changes one byte of the example, or cuts it short there.
test "damaged input is settled or refused, and never panics" (position: u16, new_byte: u8?) {
  var source = copy tuesday.bytes
  index = Int(position) % source.size
  if new_byte is some(byte) { source[index] = byte } else { source.truncate(index) }
  _ = report(source, none, none, text_report.describe) catch e { expect e is :invalid_input(_) }
}

// The second rider is the first with no signal at all, so that mixing them up would show.
fn expect_payroll_to_agree(world: World, edit rng: random.Rng) {
  offline = World { ..world, records: world.records.filter(record => record.kind != :connection) }
  riders: List<(Text, World)> = [("zoya", world), ("asha", offline)]
  days = riders.flat_map(((id, own)) => own.outcomes().map(outcome => (copy id, outcome)))
  source = input_for(riders, edit rng)

  as_json = run_command("--json", input: source)
  expect (as_json.exit_code, as_json.stderr, as_json.stdout.lines().size) == (0, "", days.size)
  for index, line in as_json.stdout.lines() { expect_json_line(line, days[index].0, days[index].1) }

  as_text = run_command("", input: source)
  expect (as_text.exit_code, as_text.stderr) == (0, "")
  summaries = as_text.stdout.lines().filter(
    line => not line.starts_with(" ") or line.contains("min booked") or line.contains("waived")
  )
  expect summaries.map(line => copy line)
    == days.flat_map(((id, outcome)) => summary_of(id, outcome))
  for (id, outcome) in days {
    expect as_text.stdout.contains(summary_of(id, outcome).join("\n"))
  }
}

test "what's printed for a file with odd seconds agrees with the model" with scenarios {
  with_tool(() => {
    var rng = random.new(4)
    for _ in 0..100 { expect_payroll_to_agree(draw_busy_hour(edit rng), edit rng) }
    for _ in 0..20 {
      expect_payroll_to_agree(draw_long_weekend(edit rng), edit rng)
      expect_payroll_to_agree(draw_poor_signal(edit rng), edit rng)
    }
  })
}

test "what's printed when tiers ask for deliveries agrees with the model" with scenarios {
  with_tool(() => {
    var rng = random.new(9)
    for _ in 0..100 {
      world = draw_busy_hour(edit rng)
      expect_payroll_to_agree(draw_min_deliveries(world, edit rng), edit rng)
    }
  })
}

fn date_option(name: Str, day: Int?) -> Text {
  if day is some(number) { " {name} {time.Date.from_day_number(number)}" } else { "" }
}

// Runs the command for these dates, and expects the model's statements for all of `history`.
fn expect_dates_to_agree(source: Str, history: [Outcome], from: Int?, to: Int?) {
  chosen = history.filter(it => (from else it.day) <= it.day <= (to else it.day))
  dates = date_option("--from", from) + date_option("--to", to)
  printed = run_command("--json{dates}", input: source)
  expect (printed.exit_code, printed.stderr, printed.stdout.lines().size) == (0, "", chosen.size)
  for index, line in printed.stdout.lines() { expect_json_line(line, "asha", chosen[index]) }
}

test "any choice of dates prints just their statements, unchanged" with scenarios {
  with_tool(() => {
    var rng = random.new(6)
    for _ in 0..20 {
      world = draw_long_weekend(edit rng)
      source = input_for([("asha", world)], edit rng)
      history = world.outcomes()
      from = history[0].day - 1 + rng.below(6)
      to = from + rng.below(3)
      expect_dates_to_agree(source, history, from, to)
      expect_dates_to_agree(source, history, from, none)
      expect_dates_to_agree(source, history, none, to)
    }
  })
}

// This is the daily run in README.md, which is for records that don't last over a day.
test "daily runs, each with the day on either side, add up to the whole history" with scenarios {
  with_tool(() => {
    var rng = random.new(7)
    for _ in 0..30 {
      drawn = draw_long_weekend(edit rng)
      world = World { ..drawn, records: drawn.records.filter(it => it.length <= 24 * 60) }
      history = world.outcomes()
      for day in history[0].day - 1..history[0].day + 6 {
        start = (day - 1) * 24 * 60 + world.day_start
        nearby =
          world.records.filter(it => it.start < start + 72 * 60 and it.start + it.length > start)
        source = input_for([("asha", World { ..world, records: nearby })], edit rng)
        expect_dates_to_agree(source, history, day, day)
      }
    }
  })
}
