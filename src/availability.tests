import ./samples { set, span }

// A rider who booked minutes 100 to 200, and did nothing.
fn absent() -> Activity {
  nothing = set([])
  Activity {
    booked: set([(100, 200)]),
    connected: nothing,
    delivering: nothing,
    on_break: nothing,
    suspended: nothing,
  }
}

// What qualifies if the allowance doesn't run out.
fn Activity.qualifying(self, limit: GapLimit) -> Minutes { @outright().union(@forgivable(limit)) }

test "being connected counts only in a slot" {
  activity = Activity { ..absent(), connected: set([(90, 210)]) }
  expect activity.qualifying(5).runs == [span(100, 200)]
}

test "a signal loss is forgiven up to the limit, and a longer one is lost whole" {
  activity = Activity { ..absent(), connected: set([(100, 120), (125, 150), (156, 200)]) }
  expect activity.qualifying(5).runs == [span(100, 150), span(156, 200)]
  expect activity.qualifying(6).runs == [span(100, 200)]
  expect activity.qualifying(0) == activity.connected
}

test "coming late or leaving early isn't a signal loss" {
  activity = Activity { ..absent(), connected: set([(101, 199)]) }
  expect activity.qualifying(5).runs == [span(101, 199)]
}

test "a signal loss across the edge of a slot is measured whole" {
  activity = Activity { ..absent(), connected: set([(90, 98), (102, 198), (205, 210)]) }
  expect activity.qualifying(5).runs == [span(100, 198)]
}

test "a delivery counts with no signal, in a break, and outside the slot" {
  delivering = set([(10, 20), (90, 110), (140, 150), (190, 230)])
  activity = Activity { ..absent(), delivering, on_break: set([(130, 160)]) }
  expect activity.qualifying(5) == delivering
}

test "a break doesn't count, even if it's connected or brief" {
  activity = Activity {
    ..absent(),
    connected: set([(100, 150), (153, 200)]),
    on_break: set([(110, 120), (150, 152)]),
  }

  expect activity.qualifying(5).runs == [span(100, 110), span(120, 150), span(152, 200)]
}

test "a signal loss is measured without the breaks in it, however many there are" {
  activity = Activity {
    ..absent(),
    connected: set([(100, 110), (160, 200)]),
    on_break: set([(105, 120), (122, 140), (141, 158)]),
  }

  expect activity.forgivable(5) == set([(120, 122), (140, 141), (158, 160)])
  expect activity.forgivable(4) == set([])
}

test "a signal during a break parts the losses on each side of it" {
  activity = Activity {
    ..absent(),
    connected: set([(100, 117), (125, 126), (138, 200)]),
    on_break: set([(120, 135)]),
  }

  expect activity.forgivable(3) == set([(117, 120), (135, 138)])
}

test "a suspension counts in a slot, whatever the rider did" {
  activity = Activity { ..absent(), suspended: set([(150, 250)]), on_break: set([(140, 160)]) }
  expect activity.qualifying(5).runs == [span(150, 200)]
}

test "reconnecting just after a delivery or a suspension is forgiven" {
  activity = Activity {
    ..absent(),
    connected: set([(100, 110), (133, 140), (185, 200)]),
    delivering: set([(110, 130)]),
    suspended: set([(142, 180)]),
  }

  expect activity.qualifying(5).runs == [span(100, 200)]
}

test "only booked minutes that wouldn't otherwise qualify need the allowance" {
  activity = Activity {
    ..absent(),
    connected: set([(90, 98), (102, 110), (115, 120), (125, 130), (135, 200)]),
    delivering: set([(110, 113)]),
    on_break: set([(120, 122)]),
    suspended: set([(131, 135)]),
  }

  expect activity.forgivable(5) == set([(100, 102), (113, 115), (122, 125), (130, 131)])
}

test "the allowance goes to the peak first, earliest first, and may cover part of a loss" {
  losses = set([(100, 105), (118, 123), (130, 135)])
  peaks = set([(120, 140)])
  expect forgive(losses, peaks, 0) == set([])
  expect forgive(losses, peaks, 4) == set([(120, 123), (130, 131)])
  expect forgive(losses, peaks, 14) == set([(100, 105), (118, 119), (120, 123), (130, 135)])
  expect forgive(losses, peaks, each(15, Int.max_value())) == losses
}
