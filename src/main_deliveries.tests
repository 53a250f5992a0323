// Tests of what the command prints when tiers ask for deliveries.
import server/scenarios { CommandResult, run_command }
import ./machine { with_machine }
import ./sample_json {
  both_meals, busy_tiers, delivery_json, file_json, first_deliveries, lunch, meal_peaks, on_tuesday,
  rider_json, span_json,
}
import ./samples { bronze }
import ./tiers { Tier }

fn short_in_each_way() -> Text {
  rest = on_tuesday("20:00", "20:35")
  left_early = [on_tuesday("11:00", "14:00"), on_tuesday("18:00", "21:30")]
  riders = [
    rider_json("asha", both_meals(), deliveries: first_deliveries(1), breaks: [rest]),
    rider_json("imran", both_meals(), deliveries: first_deliveries(4), breaks: [rest]),
    rider_json("meena", both_meals(), connections: left_early, deliveries: first_deliveries(3)),
    rider_json("ravi", [lunch()], deliveries: first_deliveries(1)),
    rider_json("kiran", deliveries: first_deliveries(1)),
  ]
  file_json(riders, busy_tiers(), meal_peaks())
}

test "staying connected all day earns only the tiers whose deliveries were made" with scenarios {
  riders = [
    rider_json("asha", both_meals(), deliveries: first_deliveries(4)),
    rider_json("imran", both_meals(), deliveries: first_deliveries(3)),
    rider_json("meena", both_meals(), deliveries: first_deliveries(1)),
    rider_json("ravi", both_meals()),
  ]
  source = file_json(riders, busy_tiers(), meal_peaks())
  stdout = """
    asha, 2027-01-05: Gold (₹800.00), earned ₹225.50, top-up ₹574.50
      480 min booked, 480 min qualified, 300 of them at peak
    imran, 2027-01-05: Silver (₹550.00), earned ₹155.50, top-up ₹394.50
      480 min booked, 480 min qualified, 300 of them at peak
      Gold (₹800.00) needed 1 more delivery
    meena, 2027-01-05: Bronze (₹300.00), earned ₹50.00, top-up ₹250.00
      480 min booked, 480 min qualified, 300 of them at peak
      Silver (₹550.00) needed 1 more delivery
      Gold (₹800.00) needed 3 more deliveries
    ravi, 2027-01-05: Bronze (₹300.00), earned ₹0.00, top-up ₹300.00
      480 min booked, 480 min qualified, 300 of them at peak
      Silver (₹550.00) needed 2 more deliveries
      Gold (₹800.00) needed 4 more deliveries

    """
  with_machine(() => {
    expect run_command("", input: source) == CommandResult { stdout }
  })
}

test "every listed delivery counts toward a tier, on the day that gets its pay" with scenarios {
  asha = rider_json("asha", [lunch()], deliveries: [
    delivery_json("05T12:00:00", "05T12:30:00", 40),
    delivery_json("05T12:00:00", "05T12:30:00", 0),
    delivery_json("05T16:00:00", "05T16:20:00", 55),
  ])
  night = [span_json("05T21:00:00", "06T01:00:00"), span_json("06T01:00:00", "06T05:00:00")]
  meena = rider_json("meena", night, deliveries: [
    delivery_json("05T22:00:00", "05T22:30:00", 50),
    delivery_json("06T00:10:00", "06T00:30:00", 50),
    delivery_json("06T00:50:00", "06T01:10:00", 60),
    delivery_json("06T02:00:00", "06T02:20:00", 40),
    delivery_json("06T03:00:00", "06T03:20:00", 40),
  ])
  source = file_json([asha, meena], [Tier { ..bronze(), min_deliveries: 3 }])
  stdout = """
    asha, 2027-01-05: Bronze (₹300.00), earned ₹95.00, top-up ₹205.00
      240 min booked, 260 min qualified, 0 of them at peak
    meena, 2027-01-05: Bronze (₹300.00), earned ₹160.00, top-up ₹140.00
      240 min booked, 240 min qualified, 0 of them at peak
    meena, 2027-01-06: no guarantee, earned ₹80.00, top-up ₹0.00
      240 min booked, 240 min qualified, 0 of them at peak
      Bronze (₹300.00) needed 1 more delivery

    """
  with_machine(() => {
    expect run_command("", input: source) == CommandResult { stdout }
  })
}

test "a higher tier may have lacked deliveries, minutes or both, or been out of reach"
    with scenarios {
  stdout = """
    asha, 2027-01-05: Bronze (₹300.00), earned ₹50.00, top-up ₹250.00
      480 min booked, 445 min qualified, 265 of them at peak
      Silver (₹550.00) needed 1 more delivery
      Gold (₹800.00) needed 3 more deliveries and 15 min more at peak
    imran, 2027-01-05: Silver (₹550.00), earned ₹225.50, top-up ₹324.50
      480 min booked, 445 min qualified, 265 of them at peak
      Gold (₹800.00) needed 15 min more at peak. It was lost in:
        20:00 to 20:35, 35 min on a break at peak
    meena, 2027-01-05: Silver (₹550.00), earned ₹155.50, top-up ₹394.50
      480 min booked, 390 min qualified, 270 of them at peak
      Gold (₹800.00) needed 1 more delivery and 60 min more, 10 of them at peak
    ravi, 2027-01-05: Bronze (₹300.00), earned ₹50.00, top-up ₹250.00
      240 min booked, 240 min qualified, 120 of them at peak
      Silver (₹550.00) was out of reach of the slots booked
      Gold (₹800.00) was out of reach of the slots booked
    kiran, 2027-01-05: no guarantee, earned ₹50.00, top-up ₹0.00
      0 min booked, 20 min qualified, 0 of them at peak
      Bronze (₹300.00) was out of reach of the slots booked
      Silver (₹550.00) was out of reach of the slots booked
      Gold (₹800.00) was out of reach of the slots booked

    """
  with_machine(() => {
    expect run_command("", input: short_in_each_way()) == CommandResult { stdout }
  })
}

test "--json has deliveries_short for just the tiers that lacked deliveries" with scenarios {
  lines = [
    `{"rider":"asha","date":"2027-01-05","booked_minutes":480,"qualifying_minutes":445,`
      + `"peak_minutes":265,"tier":"Bronze","guarantee":300.00,"earnings":50.00,"top_up":250.00,`
      + `"higher_tiers":[`
      + `{"tier":"Silver","guarantee":550.00,"minutes_short":0,"peak_minutes_short":0,`
      + `"deliveries_short":1,"absences":[]},`
      + `{"tier":"Gold","guarantee":800.00,"minutes_short":5,"peak_minutes_short":15,`
      + `"deliveries_short":3,"absences":[]}]}`,
    `{"rider":"imran","date":"2027-01-05","booked_minutes":480,"qualifying_minutes":445,`
      + `"peak_minutes":265,"tier":"Silver","guarantee":550.00,"earnings":225.50,"top_up":324.50,`
      + `"higher_tiers":[`
      + `{"tier":"Gold","guarantee":800.00,"minutes_short":5,"peak_minutes_short":15,`
      + `"absences":[{"start":"2027-01-05T20:00:00+05:30","end":"2027-01-05T20:35:00+05:30",`
      + `"reason":"on_break","is_peak":true}]}]}`,
    `{"rider":"meena","date":"2027-01-05","booked_minutes":480,"qualifying_minutes":390,`
      + `"peak_minutes":270,"tier":"Silver","guarantee":550.00,"earnings":155.50,"top_up":394.50,`
      + `"higher_tiers":[`
      + `{"tier":"Gold","guarantee":800.00,"minutes_short":60,"peak_minutes_short":10,`
      + `"deliveries_short":1,"absences":[]}]}`,
    `{"rider":"ravi","date":"2027-01-05","booked_minutes":240,"qualifying_minutes":240,`
      + `"peak_minutes":120,"tier":"Bronze","guarantee":300.00,"earnings":50.00,"top_up":250.00,`
      + `"higher_tiers":[`
      + `{"tier":"Silver","guarantee":550.00,"minutes_short":120,"peak_minutes_short":0,`
      + `"deliveries_short":1,"absences":[]},`
      + `{"tier":"Gold","guarantee":800.00,"minutes_short":210,"peak_minutes_short":160,`
      + `"deliveries_short":3,"absences":[]}]}`,
    `{"rider":"kiran","date":"2027-01-05","booked_minutes":0,"qualifying_minutes":20,`
      + `"peak_minutes":0,"tier":null,"guarantee":0.00,"earnings":50.00,"top_up":0.00,`
      + `"higher_tiers":[`
      + `{"tier":"Bronze","guarantee":300.00,"minutes_short":null,"peak_minutes_short":null,`
      + `"absences":[]},`
      + `{"tier":"Silver","guarantee":550.00,"minutes_short":null,"peak_minutes_short":null,`
      + `"deliveries_short":1,"absences":[]},`
      + `{"tier":"Gold","guarantee":800.00,"minutes_short":null,"peak_minutes_short":null,`
      + `"deliveries_short":3,"absences":[]}]}`,
  ]
  with_machine(() => {
    expect run_command("--json", input: short_in_each_way())
      == CommandResult { stdout: lines.join("\n") + "\n" }
  })
}

// The peak, the suspension, and Asha's connection and break are each exactly as long as they may
// be.
test "a day says how many deliveries were waived for a suspension" with scenarios {
  asha = rider_json(
    "asha",
    [lunch()],
    connections: [span_json("04T15:00:00", "05T15:00:00")],
    deliveries: [
      delivery_json("05T12:00:00", "05T12:20:00", 40, id: "A17"),
      delivery_json("05T12:00:00", "05T12:20:00", 40, id: "A18"),
      delivery_json("05T13:00:00", "05T13:20:00", 50),
    ],
    breaks: [on_tuesday("15:00", "23:00")],
  )
  imran = rider_json("imran", [lunch("06")], connections: [])
  meena = rider_json("meena", [lunch("06")], deliveries: [
    delivery_json("06T11:00:00", "06T11:20:00", 30, id: "A17"),
    delivery_json("06T11:00:00", "06T11:20:00", 30, id: "B2"),
    delivery_json("06T11:20:00", "06T11:40:00", 45),
  ])
  source = file_json(
    [asha, imran, meena],
    [Tier { ..bronze(), min_deliveries: 4 }],
    peaks: [on_tuesday("12:00", "20:00")],
    suspensions: [span_json("06T11:00:00", "07T11:00:00")],
  )
  stdout = """
    asha, 2027-01-05: no guarantee, earned ₹130.00, top-up ₹0.00
      240 min booked, 240 min qualified, 180 of them at peak
      Bronze (₹300.00) needed 1 more delivery
    imran, 2027-01-06: Bronze (₹300.00), earned ₹0.00, top-up ₹300.00
      240 min booked, 240 min qualified, 0 of them at peak
      4 deliveries waived for a suspension
    meena, 2027-01-06: Bronze (₹300.00), earned ₹105.00, top-up ₹195.00
      240 min booked, 240 min qualified, 0 of them at peak
      1 delivery waived for a suspension

    """
  with_machine(() => {
    expect run_command("", input: source) == CommandResult { stdout }
  })
}

test "--json has deliveries_waived just after top_up, and only if any were" with scenarios {
  trips =
    ["11", "12", "13", "14"].map(hour => delivery_json("05T{hour}:00:00", "05T{hour}:20:00", 50))
  source = file_json(
    [rider_json("asha", [lunch()]), rider_json("imran", [lunch()], deliveries: trips)],
    [Tier { ..bronze(), min_deliveries: 4 }],
    suspensions: [span_json("05T10:00:00", "05T11:00:01")],
  )
  day = `"date":"2027-01-05","booked_minutes":240,"qualifying_minutes":240,"peak_minutes":0,`
    + `"tier":"Bronze","guarantee":300.00,`
  lines = [
    `{"rider":"asha",`
      + day
      + `"earnings":0.00,"top_up":300.00,"deliveries_waived":4,"higher_tiers":[]}`,
    `{"rider":"imran",` + day + `"earnings":200.00,"top_up":100.00,"higher_tiers":[]}`,
  ]
  with_machine(() => {
    expect run_command("--json", input: source) == CommandResult { stdout: lines.join("\n") + "\n" }
  })
}
