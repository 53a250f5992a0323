import ./samples { at, bronze, gold, set, silver, span }
import ./shortfalls { Needed }

// Lunch is from 12:00 to 14:00 on the 5th, and dinner from 19:00 to 22:00.
fn usual_scheme() -> Scheme {
  Scheme {
    tiers: [bronze(), silver(), gold()],
    peaks: set([(at(5, 12), at(5, 14)), (at(5, 19), at(5, 22))]),
    suspensions: set([]),
  }
}

// Books eight hours on the 5th, and is connected throughout.
fn reliable_rider() -> Rider {
  slots: List<Span> = [span(at(5, 11), at(5, 15)), span(at(5, 18), at(5, 22))]
  Rider { slots, connections: slots }
}

fn only_statement(scheme: Scheme, rider: Rider) -> Statement {
  [statement] = settle(scheme, rider) else panic("expected one day")
  statement
}

fn delivery(start: Int, end: Int, pay: Amount) -> Delivery {
  Delivery { span: span(start, end), pay }
}

test "a full day is topped up to the highest guarantee" {
  deliveries: List<Delivery> = [
    delivery(at(5, 12), at(5, 13), 310.25),
    delivery(at(5, 12), at(5, 13), 40),
  ]
  statement = only_statement(usual_scheme(), Rider { ..reliable_rider(), deliveries })
  expect statement.tally() == Tally { booked: 480, qualifying: 480, peak: 300, deliveries: 2 }
  expect (statement.tier, statement.earnings, statement.top_up) == (gold(), 350.25, 449.75)
}

test "a rider who earned more than the guarantee gets no top-up" {
  rider = Rider { ..reliable_rider(), deliveries: [delivery(at(5, 12), at(5, 13), 800.01)] }
  statement = only_statement(usual_scheme(), rider)
  expect (statement.tier, statement.top_up) == (gold(), 0)
}

test "a delivery that runs past the slot makes up for a break" {
  rested = Rider { ..reliable_rider(), breaks: [span(at(5, 14), at(5, 14, 20))] }
  expect only_statement(usual_scheme(), rested).tier == silver()

  late = Rider { ..rested, deliveries: [delivery(at(5, 21, 50), at(5, 22, 20), 60)] }
  expect only_statement(usual_scheme(), late).tier == gold()
}

test "an evening that's rained off doesn't cost the guarantee" {
  went_home = Rider { ..reliable_rider(), connections: [span(at(5, 11), at(5, 15))] }
  expect only_statement(usual_scheme(), went_home).tier == bronze()

  rain = Scheme { ..usual_scheme(), suspensions: set([(at(5, 17), at(5, 23))]) }
  expect only_statement(rain, went_home).tier == gold()
}

test "deliveries that the rain stopped don't cost the guarantee" {
  dinner = delivery(at(5, 19), at(5, 22), 500)
  busy = Rider {
    ..reliable_rider(),
    connections: [span(at(5, 11), at(5, 19))],
    deliveries: [dinner],
  }

  expect only_statement(usual_scheme(), busy).tier == gold()

  rain = Scheme { ..usual_scheme(), suspensions: set([(at(5, 19), at(5, 22))]) }
  statement = only_statement(rain, Rider { ..busy, deliveries: [] })
  expect (statement.tier, statement.top_up) == (gold(), 800)
}

// Only Gold asks for deliveries.
fn busy_scheme(min_deliveries: Int, suspensions: [Span] = []) -> Scheme {
  tiers: List<Tier> = [silver(), Tier { ..gold(), min_deliveries }]
  Scheme { ..usual_scheme(), tiers, suspensions: Minutes.of(suspensions) }
}

test "deliveries that the rain stopped don't cost a tier that asks for them" {
  rain = span(at(5, 19), at(5, 19) + each(1, 180))
  batch = List.filled(4, Delivery { span: rain, pay: 40 })
  expect only_statement(busy_scheme(4), Rider { ..reliable_rider(), deliveries: batch }).top_up
    == 640
  expect only_statement(busy_scheme(4), reliable_rider()).top_up == 550
  expect only_statement(busy_scheme(4, [rain]), reliable_rider()).top_up == 800
}

test "rain outside a day's slots doesn't waive its deliveries" {
  slots = reliable_rider().slots + [span(at(6, 11), at(6, 15))]
  rain = each(span(at(5, 15), at(5, 18)), span(at(5, 22), at(6, 12)))
  tuesday = settle(busy_scheme(4, [rain]), Rider { slots, connections: slots })[0]
  expect tuesday.tier == silver() and tuesday.higher_tiers[0].deliveries_short == 4
}

test "on a day with rain in a slot, a higher tier is explained by its minutes alone" {
  rest = span(at(5, 14), at(5, 14, 20))
  scheme = busy_scheme(4, [span(at(5, 19), at(5, 20))])
  shortfall = only_statement(scheme, Rider { ..reliable_rider(), breaks: [rest] }).higher_tiers[0]
  expect shortfall.deliveries_short == 0 and shortfall.absences.map(it => it.span) == [rest]
}

test "rain at the end of a night's slot doesn't cost the delivery that follows it" {
  end = each(at(6, 0), at(6, 1))
  last = delivery(end - 30, end, 40)
  extra = delivery(end, end + 30, 40)
  slots: List<Span> = [span(end - 210, end)]
  rider = Rider { slots, connections: slots, deliveries: [last, extra] }
  expect only_statement(usual_scheme(), rider).tier == bronze()

  rain = Scheme { ..usual_scheme(), suspensions: Minutes.of([last.span]) }
  expect settle(rain, Rider { ..rider, deliveries: [extra] })
      .map(day => (day.qualifying.count(), day.guarantee()))
    == [(240, 300)]
}

test "a delivery that runs into the next day's slot counts once, and is paid once" {
  slots: List<Span> = [span(at(5, 20), at(6, 0)), span(at(6, 0, 10), at(6, 4, 10))]
  rider = Rider {
    slots,
    connections: slots,
    deliveries: [delivery(at(5, 23, 50), at(6, 0, 30), 70)],
  }

  expect settle(usual_scheme(), rider)
      .map(day => (day.qualifying.count(), day.earnings, day.top_up))
    == [(250, 70, 230), (240, 0, 300)]
}

test "each listed delivery counts, even if it's unpaid, batched or outside a slot" {
  deliveries: List<Delivery> = [
    delivery(at(5, 16), at(5, 16, 20), 55),
    delivery(at(5, 12), at(5, 12, 30), 0),
    delivery(at(5, 12), at(5, 12, 30), 0),
  ]
  expect only_statement(usual_scheme(), Rider { ..reliable_rider(), deliveries }).deliveries == 3
  expect only_statement(usual_scheme(), reliable_rider()).deliveries == 0
}

test "a delivery counts for the day that gets its pay, whatever the clock says" {
  rider = Rider {
    slots: [span(at(5, 21), at(6, 1)), span(at(6, 1), at(6, 5))],
    deliveries: [
      delivery(at(6, 0, 10), at(6, 0, 30), 50),
      delivery(at(6, 0, 59), at(6, 1, 10), 60),
      delivery(at(6, 1), at(6, 1, 10), 40),
    ],
  }

  expect settle(usual_scheme(), rider).map(day => (day.deliveries, day.earnings))
    == [(2, 110), (1, 40)]
}

test "a slot that's booked twice counts once" {
  slot = span(at(5, 8), at(5, 10))
  statement =
    only_statement(usual_scheme(), Rider { slots: [slot, slot], connections: [slot, slot] })
  expect statement.tally() == Tally { booked: 120, qualifying: 120, peak: 0 }
  expect statement.tier is none
}

test "deliveries on a day with no booking qualify, but earn no guarantee" {
  rider = Rider { slots: [], deliveries: [delivery(at(5, 8), at(5, 22), 10)] }
  statement = only_statement(usual_scheme(), rider)
  expect statement.qualifying.count() == 840
  expect statement.tier is none and statement.top_up == 0
}

test "pay that's too large to add up is refused" {
  huge = delivery(at(5, 12), at(5, 13), 90_000_000_000_000_000)
  expect settle(usual_scheme(), Rider {
    slots: [],
    deliveries: [huge, huge],
  }) fails EarningsOverflow { .. }
}

test "each higher tier is explained, smallest first" {
  rider = Rider {
    ..reliable_rider(),
    connections: [span(at(5, 11), at(5, 15)), span(at(5, 18), at(5, 19))],
  }

  statement =
    only_statement(Scheme { ..usual_scheme(), tiers: [gold(), bronze(), silver()] }, rider)
  dinner = shortfalls.Absence { span: span(at(5, 19), at(5, 22)), reason: :offline, is_peak: true }
  expect statement.higher_tiers == [
    Shortfall {
      tier: silver(),
      needed: Needed { minutes: 60, peak_minutes: 0 },
      was_in_reach: true,
      absences: [dinner],
    },
    Shortfall {
      tier: gold(),
      needed: Needed { minutes: 180, peak_minutes: 120 },
      was_in_reach: true,
      absences: [dinner],
    },
  ]
  expect only_statement(usual_scheme(), reliable_rider()).higher_tiers == []
}

test "reconnecting just after a break is forgiven, if the whole loss is brief" {
  scheme = Scheme {
    ..usual_scheme(),
    tiers: [Tier { ..bronze(), min_minutes: 225 }],
    peaks: set([]),
  }

  imran = Rider {
    slots: [span(at(5, 11), at(5, 15))],
    connections: [span(at(5, 11), at(5, 13)), span(at(5, 13, 17), at(5, 15))],
    breaks: [span(at(5, 13), at(5, 13, 15))],
  }

  expect summary(only_statement(scheme, imran))
    == (Tally { booked: 240, qualifying: 225, peak: 0 }, 300, [])

  // Three minutes on each side of the break are one loss of six.
  joseph = Rider {
    ..imran,
    connections: [span(at(5, 11), at(5, 12, 57)), span(at(5, 13, 18), at(5, 15))],
  }

  expect summary(only_statement(scheme, joseph))
    == (
      Tally { booked: 240, qualifying: 219, peak: 0 },
      0,
      [
        span(at(5, 12, 57), at(5, 13)),
        span(at(5, 13), at(5, 13, 15)),
        span(at(5, 13, 15), at(5, 13, 18)),
      ],
    )

  // A break is no signal, so this is still coming late.
  kiran = Rider {
    ..imran,
    connections: [span(at(5, 11, 17), at(5, 15))],
    breaks: [span(at(5, 11), at(5, 11, 15))],
  }

  expect summary(only_statement(scheme, kiran))
    == (
      Tally { booked: 240, qualifying: 223, peak: 0 },
      0,
      [span(at(5, 11), at(5, 11, 15)), span(at(5, 11, 15), at(5, 11, 17))],
    )
}

// Silver and Gold both need all of a two-hour lunch peak.
fn strict_scheme(forgiven_per_day: Allowance) -> Scheme {
  Scheme {
    tiers: [
      Tier { name: "Silver", guarantee: 550, min_minutes: 200, min_peak_minutes: 120 },
      Tier { name: "Gold", guarantee: 800, min_minutes: 240, min_peak_minutes: 120 },
    ],
    peaks: set([(at(5, 12), at(5, 14)), (at(6, 12), at(6, 14))]),
    suspensions: set([]),
    forgiven_per_day,
  }
}

fn summary(statement: Statement) -> (Tally, Amount, List<Span>) {
  listed = statement.higher_tiers.flat_map(higher => higher.absences.map(absence => absence.span))
  (statement.tally(), statement.top_up, listed)
}

test "each day has its own allowance, which a loss before the slot doesn't use" {
  rider = Rider {
    slots: [span(at(5, 11), at(5, 15)), span(at(6, 11), at(6, 15))],
    connections: [
      span(at(5, 10), at(5, 10, 30)),
      span(at(5, 10, 35), at(5, 11, 10)),
      span(at(5, 11, 15), at(5, 12, 10)),
      span(at(5, 12, 15), at(5, 15)),
      span(at(6, 11), at(6, 11, 10)),
      span(at(6, 11, 15), at(6, 15)),
    ],
    deliveries: [delivery(at(5, 13), at(5, 13, 30), 90)],
  }

  expect settle(strict_scheme(6), rider).map(summary) == [
    (
      Tally { booked: 240, qualifying: 236, peak: 120, deliveries: 1 },
      460,
      [span(at(5, 11, 11), at(5, 11, 15))],
    ),
    (Tally { booked: 240, qualifying: 240, peak: 120 }, 800, []),
  ]
}

test "rain that makes a long loss brief doesn't take the allowance from the peak" {
  rider = Rider {
    slots: [span(at(5, 11), at(5, 15))],
    connections: [
      span(at(5, 11), at(5, 11, 10)),
      span(at(5, 11, 30), at(5, 12, 10)),
      span(at(5, 12, 15), at(5, 15)),
    ],
  }

  expect only_statement(strict_scheme(5), rider).top_up == 550

  rain = Scheme { ..strict_scheme(5), suspensions: set([(at(5, 11, 14), at(5, 11, 26))]) }
  expect summary(only_statement(rain, rider))
    == (
      Tally { booked: 240, qualifying: 232, peak: 120, was_suspended: true },
      550,
      [span(at(5, 11, 10), at(5, 11, 14)), span(at(5, 11, 26), at(5, 11, 30))],
    )
}
