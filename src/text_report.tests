import ./samples { at, batch_four, gold, span }

fn late_night(minutes: Int, peak_minutes: Int) -> Text {
  absence = Absence { span: span(at(5, 23, 30), at(6, 0, 10)), reason: :offline, is_peak: true }
  shortfall = Shortfall {
    tier: gold(),
    needed: Needed { minutes, peak_minutes },
    was_in_reach: true,
    absences: [absence],
  }

  describe_shortfall(shortfall, clock.date(at(5, 12)))
}

test "a time on another date shows that date" {
  expect late_night(30, 0) == """
      Gold (₹800.00) needed 30 min more. It was lost in:
        23:30 to 2027-01-06 00:10, 40 min offline at peak

    """
}

test "peak minutes that are needed aren't added to the total" {
  expect late_night(30, 10).contains("needed 30 min more, 10 of them at peak.")
  expect late_night(30, 30).contains("needed 30 min more at peak.")
  expect late_night(10, 30).contains("needed 30 min more at peak.")
}

fn lacking(
  deliveries_short: Int,
  minutes: Int,
  peak_minutes: Int,
  was_in_reach: Bool = true,
) -> Text {
  needed = Needed { minutes, peak_minutes }
  shortfall = Shortfall { tier: gold(), needed, deliveries_short, was_in_reach, absences: [] }
  describe_shortfall(shortfall, clock.date(at(5, 12)))
}

test "a tier that lacked deliveries gets one line" {
  expect lacking(1, 0, 0) == "  Gold (₹800.00) needed 1 more delivery\n"
  expect lacking(1000, 0, 0) == "  Gold (₹800.00) needed 1000 more deliveries\n"
  expect lacking(2, 5, 0) == "  Gold (₹800.00) needed 2 more deliveries and 5 min more\n"
  expect lacking(3, 0, 15) == "  Gold (₹800.00) needed 3 more deliveries and 15 min more at peak\n"
  expect lacking(3, 0, 15, was_in_reach: false)
    == "  Gold (₹800.00) was out of reach of the slots booked\n"
}

test "a name can't forge a line" {
  expect not title(Tier { ..gold(), name: "a\nb" }).contains("\n")
}

test "a batch leaves out an overpaid amount that's zero" {
  expect describe_batch(batch_four()) == """
    Batch 4, 2027-01-05 to 2027-01-06: ₹255.00 to pay
    imran: pay ₹255.00
      overpaid before: ₹45.00
      2027-01-06: top-up ₹300.00, was ₹0.00
    {printf.replace_control_chars("a\nb")}: pay ₹0.00, overpaid ₹180.01
      overpaid before: ₹0.01
      2027-01-05: top-up ₹0.00, was ₹180.00

    """
}

test "a rider's totals are one line" {
  account = Account { days: Map(), top_ups: 155, paid: 200 }
  expect describe_totals("imran", account)
    == "imran: top-ups ₹155.00, paid ₹200.00, overpaid ₹45.00\n"
  expect describe_totals("a\nb", account).lines().size == 1
}
