// Tests of which input the command refuses, and what it says.
import server/scenarios { CommandResult, run_command }
import ./machine { with_machine }
import ./sample_json {
  both_meals, busy_tiers, delivery_json, file_json, lunch, on_tuesday, rider_json, span_json,
  tuesday,
}

fn ending_a_year_late(span: Str) -> Text { span.replace(`"end": "2027`, `"end": "2028`) }

test "a delivery left open all night, and a slot with a mistyped year, are refused" with scenarios {
  left_open = delivery_json("05T21:20:00", "06T08:00:00", 40)
  source = file_json([
    rider_json("meena", [on_tuesday("21:00", "21:30")], deliveries: [left_open]),
    rider_json("naveen", [ending_a_year_late(lunch())], connections: [lunch()]),
  ])
  stderr = `guarantees: "meena" has a delivery from 2027-01-05T21:20:00+05:30 that's over 180 min; `
    + `"naveen" has a slot from 2027-01-05T11:00:00+05:30 that's over 960 min`
    + "\n"
  with_machine(() => {
    expect run_command(each("", "--json"), input: source) == CommandResult { exit_code: 1, stderr }
  })
}

test "a suspension with a mistyped year is refused, and pays nobody who never came" with scenarios {
  asha = rider_json("asha", [lunch("06"), lunch("07")], connections: [])
  source = file_json([asha], suspensions: [ending_a_year_late(on_tuesday("13:00", "15:00"))])
  stderr = "guarantees: there's a suspension from 2027-01-05T13:00:00+05:30 that's over 1440 min\n"
  with_machine(() => {
    expect run_command("", input: source) == CommandResult { exit_code: 1, stderr }
  })
}

test "a peak, a connection and a break that are a moment too long are named together"
    with scenarios {
  asha = rider_json("asha", connections: [span_json("04T15:00:00", "05T15:00:00.000001")], breaks: [
    span_json("05T15:00:30", "05T23:00:31"),
  ])
  source = file_json([asha], peaks: [on_tuesday("12:00", "20:01")])
  stderr = "guarantees: there's a peak from 2027-01-05T12:00:00+05:30 that's over 480 min; "
    + `"asha" has a connection from 2027-01-04T15:00:00+05:30 that's over 1440 min; `
    + `"asha" has a break from 2027-01-05T15:00:30+05:30 that's over 480 min`
    + "\n"
  with_machine(() => {
    expect run_command("", input: source) == CommandResult { exit_code: 1, stderr }
  })
}

test "exactly the longest slot and delivery are accepted, though rounding adds a minute"
    with scenarios {
  meena = rider_json(
    "meena",
    [on_tuesday("06:00", "22:00")],
    connections: [on_tuesday("06:00", "07:30")],
    deliveries: [delivery_json("05T07:30:30", "05T10:30:30", 120)],
  )
  source = file_json([meena])
  stdout = """
    meena, 2027-01-05: Bronze (₹300.00), earned ₹120.00, top-up ₹180.00
      960 min booked, 271 min qualified, 0 of them at peak

    """
  with_machine(() => {
    expect run_command("", input: source) == CommandResult { stdout }
  })
}

test "a delivery that's sent twice is refused, and doesn't cut the top-up" with scenarios {
  delivery = delivery_json("05T12:00:00", "05T12:20:00", 100, id: "A17")
  once = file_json([rider_json("asha", [lunch()], deliveries: [delivery])])
  twice = file_json([rider_json("asha", [lunch()], deliveries: [delivery, delivery])])
  with_machine(() => {
    expect run_command("", input: twice) == CommandResult {
      exit_code: 1,
      stderr: `guarantees: "asha" has more than one delivery with the id "A17"` + "\n",
    }

    expect run_command("", input: once).stdout.contains("earned ₹100.00, top-up ₹200.00\n")
  })
}

test "a long record is reported ahead of a repeated rider who's listed before it" with scenarios {
  riders = [
    rider_json("asha", [lunch()]),
    rider_json("asha", [lunch("06")]),
    rider_json("meena", [lunch()], breaks: [span_json("05T12:00:00", "05T12:30:01")]),
  ]
  source = file_json(riders, settings: `"longest_break_minutes": 30`)
  stderr = "guarantees: \"meena\" has a break from 2027-01-05T12:00:00+05:30 that's over 30 min\n"
  with_machine(() => {
    expect run_command("", input: source) == CommandResult { exit_code: 1, stderr }
  })
}

test "a negative or fractional min_deliveries is invalid input" with scenarios {
  source = file_json([rider_json("asha", both_meals())], busy_tiers())
    .replace(`"min_deliveries": 2`, `"min_deliveries": ` + each("-1", "2.5"))
  with_machine(() => {
    refused = run_command("", input: source)
    expect (refused.exit_code, refused.stdout) == (1, "")
      and refused.stderr.contains("min_deliveries")
  })
}

test "a fault outside the chosen dates still refuses the file" with scenarios {
  too_long = tuesday.replace("06T01:10", "06T08:00")
  huge = tuesday.replace(": 170", ": 90000000000000000").replace(": 150", ": 90000000000000000")
  with_machine(() => {
    refused = run_command("--from 2027-02-01", input: each(too_long, huge))
    expect (refused.exit_code, refused.stdout) == (1, "") and refused.stderr.contains("meena")
  })
}

test "bad input prints no statement, even for the riders before it" with scenarios {
  twice = tuesday.replace("meena", "asha")
  huge = tuesday.replace(": 170", ": 90000000000000000").replace(": 150", ": 90000000000000000")
  with_machine(() => {
    expect run_command("", input: twice)
      == CommandResult { exit_code: 1, stderr: "guarantees: the rider \"asha\" is listed twice\n" }
    expect run_command("", input: huge) == CommandResult {
      exit_code: 1,
      stderr: "guarantees: meena: the pay for 2027-01-05 is too large to add up\n",
    }
  })
}
