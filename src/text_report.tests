import ./samples { at, gold, span }

fn late_night(minutes: Int, peak_minutes: Int) -> Text {
  absence = Absence { span: span(at(5, 23, 30), at(6, 0, 10)), reason: :offline, is_peak: true }
  shortfall = Shortfall {
    tier: gold(),
    needed: Needed { minutes, peak_minutes },
    absences: [absence],
  }

  describe_shortfall(shortfall, clock.date(at(5, 12)))
}

test "a time on another date shows that date" {
  expect late_night(30, 0) == """
      Gold (₹800.00) needed 30 min more. It was lost in:
        23:30 to 2027-01-06 00:10, 40 min offline at peak

    """
}

test "peak minutes that are needed aren't added to the total" {
  expect late_night(30, 10).contains("needed 30 min more, 10 of them at peak.")
  expect late_night(30, 30).contains("needed 30 min more at peak.")
  expect late_night(10, 30).contains("needed 30 min more at peak.")
}

test "a name can't forge a line" {
  expect not title(Tier { ..gold(), name: "a\nb" }).contains("\n")
}
