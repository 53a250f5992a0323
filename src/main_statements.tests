// Tests of what the command says about a day and its minutes.
import server/scenarios { CommandResult, run_command }
import ./clock { time_text }
import ./machine { with_machine }
import ./sample_json {
  delivery_json, file_json, lunch, night_shift, on_tuesday, rider_json, span_json, tuesday,
}

test "a day that earned nothing says so" with scenarios {
  harder = tuesday.replace(`"min_minutes": 240`, `"min_minutes": 251`)
  with_machine(() => {
    expect run_command("", input: harder).stdout
      .contains("meena, 2027-01-05: no guarantee, earned ₹320.00, top-up ₹0.00\n")
    expect run_command("--json", input: harder).stdout
      .contains(`"tier":null,"guarantee":0.00,"earnings":320.00,"top_up":0.00,`)
  })
}

test "a day with nothing booked isn't said to be 0 minutes short of a tier" with scenarios {
  asha = rider_json("asha", deliveries: [delivery_json("05T08:00:00", "05T14:00:00", 10)])
  unbooked = file_json([asha], settings: `"longest_delivery_minutes": 360`)
  with_machine(() => {
    expect run_command("--json", input: unbooked).stdout
      .contains(`"minutes_short":null,"peak_minutes_short":null,"absences":[]`)
    expect run_command("", input: unbooked).stdout.contains("Bronze (₹300.00) was out of reach")
  })
}

test "two seconds of signal in every seven minutes don't earn a guarantee" with scenarios {
  blinks = List.filled_by(36, i => 11 * 60 + 7 * i).map(minute => {
    span_json("05T{time_text(minute - 1)}:59", "05T{time_text(minute)}:01")
  })

  source = file_json([rider_json("ravi", [lunch()], connections: blinks)])
  var expected = """
    ravi, 2027-01-05: no guarantee, earned ₹0.00, top-up ₹0.00
      240 min booked, 99 min qualified, 0 of them at peak
      Bronze (₹300.00) needed 141 min more. It was lost in:

    """
  for start in 11 * 60 + 43..14 * 60 + 59 by 7 {
    expected.add("    {time_text(start)} to {time_text(start + 5)}, 5 min offline\n")
  }

  expected.add("    14:59 to 15:00, 1 min offline\n")
  with_machine(() => {
    expect run_command("", input: source) == CommandResult { stdout: expected }
  })
}

// A minute that's only partly in a break is part of the loss.
test "only the minutes that a break fills are left out of a signal loss" with scenarios {
  (last_seen, qualified) = each(("12:59", 226), ("12:58", 220))
  imran = rider_json(
    "imran",
    [lunch()],
    connections: [on_tuesday("11:00", last_seen), on_tuesday("13:18", "15:00")],
    breaks: [span_json("05T13:00:30", "05T13:15:30")],
  )
  source = file_json([imran])
  with_machine(() => {
    expect run_command("", input: source).stdout.contains(" {qualified} min qualified")
  })
}

test "daily runs pay for a delivery that crosses midnight only once" with scenarios {
  first = """
    farah, 2027-01-05: no guarantee, earned ₹60.00, top-up ₹0.00
      210 min booked, 210 min qualified, 0 of them at peak
      Bronze (₹300.00) was out of reach of the slots booked

    """
  second = """
    farah, 2027-01-06: Bronze (₹300.00), earned ₹0.00, top-up ₹300.00
      240 min booked, 240 min qualified, 0 of them at peak

    """
  with_machine(() => {
    expect run_command("--from 2027-01-05 --to 2027-01-05", input: night_shift())
      == CommandResult { stdout: first }
    expect run_command("--from 2027-01-06 --to 2027-01-06", input: night_shift())
      == CommandResult { stdout: second }
  })
}
