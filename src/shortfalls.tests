import ./samples { gold, set, span }

// Gold needs 480 minutes, with 240 at peak. This day missed 20 at peak, and 30 others.
fn shortfall_with(qualifying: Size, peak: Size, min_deliveries: Threshold = 0) -> Shortfall {
  tier = Tier { ..gold(), min_deliveries }
  missed = Missed { peak: set([(100, 120)]), off_peak: set([(70, 100)]) }
  explain(tier, Tally { booked: qualifying + 50, qualifying, peak }, missed, set([(90, 105)]))
}

fn spans_blamed(qualifying: Size, peak: Size) -> List<Span> {
  shortfall_with(qualifying, peak).absences.map(absence => absence.span)
}

test "when the total is short, every absence is listed in order, with its reason" {
  expect shortfall_with(470, 240) == Shortfall {
    tier: gold(),
    needed: Needed { minutes: 10, peak_minutes: 0 },
    was_in_reach: true,
    absences: [
      Absence { span: span(70, 90), reason: :offline, is_peak: false },
      Absence { span: span(90, 100), reason: :on_break, is_peak: false },
      Absence { span: span(100, 105), reason: :on_break, is_peak: true },
      Absence { span: span(105, 120), reason: :offline, is_peak: true },
    ],
  }
}

test "off-peak absences aren't blamed if making up the peak would be enough" {
  expect spans_blamed(490, 230) == [span(100, 105), span(105, 120)]
  expect spans_blamed(470, 230) == [span(100, 105), span(105, 120)]
  expect spans_blamed(469, 230).size == 4
}

test "no minute is blamed for a tier that the booking couldn't reach" {
  expect spans_blamed(430, 220).size == 4
  expect spans_blamed(429, 220) == []
  expect spans_blamed(430, 219) == []
}

test "no minute is blamed for a tier that lacked deliveries, whether or not it was in reach" {
  (qualifying, was_in_reach) = each((480, true), (430, true), (429, false))
  expect shortfall_with(qualifying, 240, min_deliveries: 2) == Shortfall {
    tier: Tier { ..gold(), min_deliveries: 2 },
    needed: Needed { minutes: 480 - qualifying, peak_minutes: 0 },
    deliveries_short: 2,
    was_in_reach,
    absences: [],
  }
}
