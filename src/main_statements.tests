// Tests of what the command says about a day and its minutes.
import server/scenarios { CommandResult, run_command }
import ./clock { time_text }
import ./machine { with_machine }
import ./sample_json {
  delivery_json, file_json, lunch, night_shift, on_tuesday, rider_json, span_json, tuesday,
}
import ./samples { bronze }
import ./tiers { Tier }

test "a day that earned nothing says so" with scenarios {
  harder = tuesday.replace(`"min_minutes": 240`, `"min_minutes": 251`)
  with_machine(() => {
    expect run_command("", input: harder).stdout
      .contains("meena, 2027-01-05: no guarantee, earned ₹320.00, top-up ₹0.00\n")
    expect run_command("--json", input: harder).stdout
      .contains(`"tier":null,"guarantee":0.00,"earnings":320.00,"top_up":0.00,`)
  })
}

test "a day with nothing booked isn't said to be 0 minutes short of a tier" with scenarios {
  asha = rider_json("asha", deliveries: [delivery_json("05T08:00:00", "05T14:00:00", 10)])
  unbooked = file_json([asha], settings: `"longest_delivery_minutes": 360`)
  with_machine(() => {
    expect run_command("--json", input: unbooked).stdout
      .contains(`"minutes_short":null,"peak_minutes_short":null,"absences":[]`)
    expect run_command("", input: unbooked).stdout.contains("Bronze (₹300.00) was out of reach")
  })
}

test "two seconds of signal in every seven minutes don't earn a guarantee" with scenarios {
  blinks = List.filled_by(36, i => 11 * 60 + 7 * i).map(minute => {
    span_json("05T{time_text(minute - 1)}:59", "05T{time_text(minute)}:01")
  })

  source = file_json([rider_json("ravi", [lunch()], connections: blinks)])
  var expected = """
    ravi, 2027-01-05: no guarantee, earned ₹0.00, top-up ₹0.00
      240 min booked, 99 min qualified, 0 of them at peak
      Bronze (₹300.00) needed 141 min more. It was lost in:

    """
  for start in 11 * 60 + 43..14 * 60 + 59 by 7 {
    expected.add("    {time_text(start)} to {time_text(start + 5)}, 5 min offline\n")
  }

  expected.add("    14:59 to 15:00, 1 min offline\n")
  with_machine(() => {
    expect run_command("", input: source) == CommandResult { stdout: expected }
  })
}

// A minute that's only partly in a break is part of the loss.
test "only the minutes that a break fills are left out of a signal loss" with scenarios {
  (last_seen, qualified) = each(("12:59", 226), ("12:58", 220))
  imran = rider_json(
    "imran",
    [lunch()],
    connections: [on_tuesday("11:00", last_seen), on_tuesday("13:18", "15:00")],
    breaks: [span_json("05T13:00:30", "05T13:15:30")],
  )
  source = file_json([imran])
  with_machine(() => {
    expect run_command("", input: source).stdout.contains(" {qualified} min qualified")
  })
}

test "daily runs pay for a delivery that crosses midnight only once" with scenarios {
  first = """
    farah, 2027-01-05: no guarantee, earned ₹60.00, top-up ₹0.00
      210 min booked, 210 min qualified, 0 of them at peak
      Bronze (₹300.00) was out of reach of the slots booked

    """
  second = """
    farah, 2027-01-06: Bronze (₹300.00), earned ₹0.00, top-up ₹300.00
      240 min booked, 240 min qualified, 0 of them at peak

    """
  with_machine(() => {
    expect run_command("--from 2027-01-05 --to 2027-01-05", input: night_shift())
      == CommandResult { stdout: first }
    expect run_command("--from 2027-01-06 --to 2027-01-06", input: night_shift())
      == CommandResult { stdout: second }
  })
}

test "a later start of day keeps a night's two slots together" with scenarios {
  night = [span_json("05T22:00:00", "06T00:00:00"), span_json("06T00:00:00", "06T02:00:00")]
  asha = rider_json(
    "asha",
    night,
    connections: [`{"start": "2027-01-05T16:30:00Z", "end": "2027-01-05T20:30:00Z"}`],
    deliveries: [delivery_json("06T01:00:00", "06T01:20:00", 70)],
  )
  imran = rider_json("imran", night, connections: [
    span_json("05T22:00:00", "05T23:50:00"),
    span_json("06T00:10:00", "06T02:00:00"),
  ])
  source = file_json([asha, imran], settings: `"day_starts_at": "04:00"`)
  stdout = """
    asha, 2027-01-05: Bronze (₹300.00), earned ₹70.00, top-up ₹230.00
      240 min booked, 240 min qualified, 0 of them at peak
    imran, 2027-01-05: no guarantee, earned ₹0.00, top-up ₹0.00
      240 min booked, 220 min qualified, 0 of them at peak
      Bronze (₹300.00) needed 20 min more. It was lost in:
        23:50 to 2027-01-06 00:10, 20 min offline

    """
  with_machine(() => {
    expect run_command("", input: source) == CommandResult { stdout }
  })
}

// 90% of the booking is 216.9 minutes. Asha's loss is exactly the longest that's forgiven.
test "a share of the booking is rounded up, and a tie names the first tier" with scenarios {
  tiers = [
    Tier { name: "Steady", guarantee: 400, min_minutes: 200, min_booked_percent: 90 },
    Tier { name: "Lunch", guarantee: 300, min_minutes: 180 },
    Tier { ..bronze(), min_minutes: 200 },
  ]
  slot = on_tuesday("11:00", "15:01")
  asha = rider_json("asha", [slot], [on_tuesday("11:00", "12:00"), on_tuesday("12:10", "14:37")])
  imran = rider_json("imran", [slot], [on_tuesday("11:00", "12:00"), on_tuesday("12:11", "14:47")])
  source = file_json([asha, imran], tiers, settings: `"forgiven_gap_minutes": 10`)
  stdout = """
    asha, 2027-01-05: Steady (₹400.00), earned ₹0.00, top-up ₹400.00
      241 min booked, 217 min qualified, 0 of them at peak
    imran, 2027-01-05: Lunch (₹300.00), earned ₹0.00, top-up ₹300.00
      241 min booked, 216 min qualified, 0 of them at peak
      Steady (₹400.00) needed 1 min more. It was lost in:
        12:00 to 12:11, 11 min offline
        14:47 to 15:01, 14 min offline

    """
  with_machine(() => {
    expect run_command("", input: source) == CommandResult { stdout }
  })
}

test "coming late is forgiven only after a signal, and never coming only under suspension"
    with scenarios {
  late = on_tuesday("11:05", "15:00")
  riders = [
    rider_json("asha", [lunch()], connections: [late]),
    rider_json("imran", [lunch()], connections: [span_json("05T10:59:00", "05T10:59:01"), late]),
    rider_json("meena", [lunch("06"), lunch("07")], connections: []),
  ]
  source = file_json(
    riders,
    suspensions: [span_json("06T00:00:00", "08T00:00:00")],
    settings: `"longest_suspension_minutes": 2880`,
  )
  stdout = """
    asha, 2027-01-05: no guarantee, earned ₹0.00, top-up ₹0.00
      240 min booked, 235 min qualified, 0 of them at peak
      Bronze (₹300.00) needed 5 min more. It was lost in:
        11:00 to 11:05, 5 min offline
    imran, 2027-01-05: Bronze (₹300.00), earned ₹0.00, top-up ₹300.00
      240 min booked, 240 min qualified, 0 of them at peak
    meena, 2027-01-06: Bronze (₹300.00), earned ₹0.00, top-up ₹300.00
      240 min booked, 240 min qualified, 0 of them at peak
    meena, 2027-01-07: Bronze (₹300.00), earned ₹0.00, top-up ₹300.00
      240 min booked, 240 min qualified, 0 of them at peak

    """
  with_machine(() => {
    expect run_command("", input: source) == CommandResult { stdout }
  })
}
