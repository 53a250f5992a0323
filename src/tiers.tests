import ./samples { bronze, gold, silver }

fn best_of(booked: Size, qualifying: Size, peak: Size) -> Tier? {
  best_earned([silver(), gold(), bronze()], Tally { booked, qualifying, peak })
}

test "a tier is earned at its thresholds, and lost a minute below either" {
  expect best_of(480, 480, 240) == gold()
  expect best_of(480, 479, 240) == silver()
  expect best_of(480, 480, 239) == silver()
  expect best_of(480, 480, 119) == bronze()
  expect best_of(480, 239, 239) is none
}

test "a tier needs its deliveries as well as its minutes" {
  busy = Tier { ..gold(), min_deliveries: 4 }
  day = Tally { booked: 480, qualifying: 480, peak: 240, deliveries: 4 }
  expect best_earned([silver(), busy], day) == busy
  expect best_earned([silver(), busy], Tally { ..day, deliveries: 3 }) == silver()
  expect best_earned([silver(), busy], Tally { ..day, qualifying: 479, deliveries: 9 }) == silver()
}

test "a share of the booking is rounded up to a whole minute" {
  expect best_of(600, 540, 240) == gold()
  expect best_of(601, 540, 240) == silver()
  expect gold().minutes_short(Tally { booked: 601, qualifying: 500, peak: 0 }) == 41
}

test "nothing is earned without a booking, or without tiers" {
  expect best_of(0, 480, 240) is none
  expect best_earned([], Tally { booked: 480, qualifying: 480, peak: 240 }) is none
}

test "a higher tier doesn't need the lower ones, and a tie goes to the first" {
  dinner = Tier { name: "Dinner", guarantee: 550, min_minutes: 0, min_peak_minutes: 180 }
  tiers = [bronze(), dinner, silver()]
  expect best_earned(tiers, Tally { booked: 180, qualifying: 180, peak: 180 }) == dinner
  expect best_earned(tiers, Tally { booked: 360, qualifying: 360, peak: 180 }) == dinner
}

test "the top-up is exact to the paisa, and never takes anything back" {
  expect top_up(550, 549.99) == 0.01
  expect top_up(550, 0) == 550
  expect top_up(550, 550) == 0
  expect top_up(550, 900) == 0
}
