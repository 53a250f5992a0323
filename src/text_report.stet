// Writes statements, batches and totals for people to read.
import printf
import time
import ./accounts { Account, Payment }
import ./clock
import ./guarantees { Statement }
import ./ledger { Batch }
import ./minutes { Minute }
import ./shortfalls { Absence, Needed, Shortfall }
import ./tiers { Amount, Tier }

// One rider's day, as lines that each end with a line break.
pub fn describe(rider_id: Str, statement: Statement) -> Text {
  // The amounts are the statement's own.
  claim result.contains("earned ₹{statement.earnings}, top-up ₹{statement.top_up}\n")

  tally = statement.tally()
  earned = if statement.tier is some(tier) { title(tier) } else { "no guarantee" }
  var text = "{printf.replace_control_chars(rider_id)}, {statement.day.date}: {earned}, "
  text.add("earned {rupees(statement.earnings)}, top-up {rupees(statement.top_up)}\n")
  text.add(
    "  {tally.booked} min booked, {tally.qualifying} min qualified, {tally.peak} of them at peak\n"
  )
  text.add(describe_waiver(statement.deliveries_waived()))
  for shortfall in statement.higher_tiers {
    text.add(describe_shortfall(shortfall, statement.day.date))
  }

  text
}

fn describe_waiver(count: Int) -> Text {
  match count {
    0 => ""
    1 => "  1 delivery waived for a suspension\n"
    else => "  {count} deliveries waived for a suspension\n"
  }
}

fn describe_shortfall(shortfall: Shortfall, today: time.Date) -> Text {
  name = title(shortfall.tier)
  if shortfall.needed is some(needed) and shortfall.was_in_reach {
    if shortfall.deliveries_short > 0 {
      return "  {name} needed {deliveries_needed(shortfall.deliveries_short, needed)}\n"
    }

    var text = "  {name} needed {minutes_needed(needed)}. It was lost in:\n"
    for absence in shortfall.absences { text.add("    {describe_absence(absence, today)}\n") }
    return text
  }

  "  {name} was out of reach of the slots booked\n"
}

// Any minutes that were needed too follow the deliveries.
fn deliveries_needed(count: Int, needed: Needed) -> Text {
  deliveries = if count == 1 { "1 more delivery" } else { "{count} more deliveries" }
  if needed.minutes == 0 and needed.peak_minutes == 0 { return deliveries }
  "{deliveries} and {minutes_needed(needed)}"
}

// Peak minutes count toward the total too, so the two shortfalls aren't added.
fn minutes_needed(needed: Needed) -> Text {
  total = needed.minutes
  peak = needed.peak_minutes
  if peak >= total { return "{peak} min more at peak" }
  if peak == 0 { "{total} min more" } else { "{total} min more, {peak} of them at peak" }
}

fn describe_absence(absence: Absence, today: time.Date) -> Text {
  span = absence.span
  reason = match absence.reason {
    :on_break => "on a break"
    :offline => "offline"
  }

  peak = if absence.is_peak { " at peak" } else { "" }
  "{time_on(today, span.start)} to {time_on(today, span.end)}, {span.size()} min {reason}{peak}"
}

// The date is shown only if it isn't the statement's own.
fn time_on(today: time.Date, minute: Minute) -> Text {
  date = clock.date(minute)
  if date == today { clock.time_text(minute) } else { "{date} {clock.time_text(minute)}" }
}

pub fn describe_batch(batch: Batch) -> Text {
  describe_heading(batch) + batch.payments.map(describe_payment).join("")
}

pub fn describe_heading(batch: Batch) -> Text {
  "Batch {batch.number}, {batch.dates.from} to {batch.dates.to}: {rupees(batch.total)} to pay\n"
}

fn describe_payment(payment: Payment) -> Text {
  var text = "{printf.replace_control_chars(payment.rider)}: pay {rupees(payment.pay)}"
  text.add(if payment.overpaid > 0 { ", overpaid {rupees(payment.overpaid)}\n" } else { "\n" })
  if payment.overpaid_before > 0 {
    text.add("  overpaid before: {rupees(payment.overpaid_before)}\n")
  }

  for day in payment.days {
    text.add("  {day.date}: top-up {rupees(day.top_up)}, was {rupees(day.was)}\n")
  }

  text
}

pub fn describe_totals(rider_id: Str, account: Account) -> Text {
  "{printf.replace_control_chars(rider_id)}: top-ups {rupees(account.top_ups)}, "
    + "paid {rupees(account.paid)}, overpaid {rupees(account.overpaid())}\n"
}

fn title(tier: Tier) -> Text {
  "{printf.replace_control_chars(tier.name)} ({rupees(tier.guarantee)})"
}

fn rupees(amount: Amount) -> Text { "₹{amount}" }
