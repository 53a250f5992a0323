// Turns a rider's records into a statement for each working day.
part day_rules, delivery_rules, forgiveness, making_up, statement_rules, suspensions

import time
import ./availability { Activity, Allowance, Availability, GapLimit, forgive, is_spent_before }
import ./days { DayStart, WorkingDay, is_whole_day }
import ./minutes { Minutes, Span, covers }
import ./shortfalls {
  Absence, Missed, Shortfall, blames_fairly, counts_deliveries_exactly, counts_exactly, explain,
  is_absent, is_labeled_truly, judges_reach_truly, would_earn,
}
import ./tiers { Amount, Tally, Tier, best_earned, earns, is_best, tiers_above, top_up }

pub const default_forgiven_gap = 5
pub const default_forgiven_per_day = 30

// The company's terms, which are the same for all the riders of one area.
pub data Scheme {
  tiers: List<Tier>,
  peaks: Minutes,
  suspensions: Minutes,
  forgiven_gap: GapLimit = default_forgiven_gap,
  forgiven_per_day: Allowance = default_forgiven_per_day,
  day_start: DayStart = 0,
}

pub data Delivery { span: Span, pay: Amount }

// One rider's records. The spans in each list may overlap, and be in any order.
pub data Rider {
  slots: List<Span>,
  connections: List<Span> = [],
  deliveries: List<Delivery> = [],
  breaks: List<Span> = [],
}

// What one working day earned.
pub data Statement {
  day: WorkingDay,
  booked: Minutes,
  qualifying: Minutes,
  qualifying_peak: Minutes,
  // The qualifying minutes that were in a brief signal loss, and used the day's allowance.
  forgiven: Minutes,
  missed: Missed,
  // Whether work was suspended in any booked minute, in which case no tier asks for deliveries.
  was_suspended: Bool,
  // How many deliveries the earnings are for.
  deliveries: Size,
  tier: Tier?,
  earnings: Amount,
  top_up: Amount,
  // Why each tier with a larger guarantee wasn't earned, smallest first.
  higher_tiers: List<Shortfall>,
}

pub fn Statement.tally(self) -> Tally {
  Tally {
    booked: @booked.count(),
    qualifying: @qualifying.count(),
    peak: @qualifying_peak.count(),
    deliveries: @deliveries,
    was_suspended: @was_suspended,
  }
}

// The guaranteed minimum, which is 0 if no tier was earned.
pub fn Statement.guarantee(self) -> Amount { @tier?.guarantee else 0 }

// How many of its tier's deliveries the day went without, which only a suspension allows.
pub fn Statement.deliveries_waived(self) -> Int {
  max((@tier?.min_deliveries else 0) - @deliveries, 0)
}

// A day's pay adds up to more than an Amount holds.
pub data EarningsOverflow { date: time.Date }

EarningsOverflow is Shown {
  fn text(self) -> Text { "the pay for {@date} is too large to add up" }
}

// Returns a statement for each day on which the rider has a slot or a delivery, earliest first.
pub fn settle(scheme: Scheme, rider: Rider) -> List<Statement> fails EarningsOverflow {
  // Only an absurd amount of pay is refused.
  claim if rider.deliveries.sum(delivery => delivery.pay.units) <= Int.max_value() { succeeds }

  // There's a statement for each working day, and it follows the rules.
  claim if succeeds {
    result.map(statement => statement.day) == working_days(scheme, rider)
      and every statement in result { is_settled_rightly(statement, scheme, rider) }
  }

  claim if succeeds {
    every statement in result { has_right_reasons(statement, scheme) }
  }

  // A rider is told just how many minutes they lacked, and truly why each one was missed.
  claim if succeeds {
    every statement in result {
      every shortfall in statement.higher_tiers {
        counts_exactly(shortfall, statement.tally())
          and every absence in shortfall.absences { has_right_labels(absence, scheme, rider) }
      }
    }
  }

  // Each statement is for one whole working day, and has that day's date.
  claim if succeeds {
    every statement in result {
      is_whole_day(statement.day, rider.slots, rider.delivering(), scheme.day_start)
    }
  }

  // Every minute of a delivery counts, and so does every booked minute of a suspension.
  claim if succeeds {
    every minute: Int {
      if is_delivering(rider, minute)
          or (covers(rider.slots, minute) and scheme.suspensions.has(minute)) {
        any statement in result { statement.qualifying.has(minute) }
      }
    }
  }

  // No minute supports two top-ups.
  claim if succeeds {
    every j in 0..result.size {
      every i in 0..j {
        every minute: Int {
          not (result[i].qualifying.has(minute) and result[j].qualifying.has(minute))
        }
      }
    }
  }

  available = Availability.of(activity_of(scheme, rider), scheme.forgiven_gap)
  working_days(scheme, rider).map(day => {
    delivered = deliveries_in(day.span, rider.deliveries)
      else fail EarningsOverflow { date: day.date }
    statement_for(day, scheme, available, delivered)
  })
}

fn statement_for(
  day: WorkingDay,
  scheme: Scheme,
  available: Availability,
  delivered: Delivered,
) -> Statement {
  proved require available.gap_limit == scheme.forgiven_gap
  claim result.day == day, result.deliveries == delivered.count, result.earnings == delivered.pay
  claim has_minutes_of(result, scheme, available.activity), has_right_waiver(result, scheme)
  claim has_right_reasons(result, scheme)
  claim is_best(result.tier, scheme.tiers, result.tally())
  claim result.top_up == top_up(result.guarantee(), delivered.pay)
  claim every shortfall in result.higher_tiers {
    counts_exactly(shortfall, result.tally()) and every absence in shortfall.absences {
      is_labeled_truly(absence, result.missed, available.activity.on_break)
    }
  }

  booked = available.activity.booked.inside(day.span)
  peaks = scheme.peaks.inside(day.span)
  forgiven = forgive(available.forgivable.inside(day.span), peaks, scheme.forgiven_per_day)
  qualifying = available.outright.inside(day.span).union(forgiven)
  qualifying_peak = qualifying.intersection(peaks)
  was_suspended = scheme.suspensions.inside(day.span).overlaps(booked)
  tally = Tally {
    booked: booked.count(),
    qualifying: qualifying.count(),
    peak: qualifying_peak.count(),
    deliveries: delivered.count,
    was_suspended,
  }

  tier = best_earned(scheme.tiers, tally)
  guarantee = tier?.guarantee else 0

  unqualified = booked.without(qualifying)
  missed = Missed { peak: unqualified.intersection(peaks), off_peak: unqualified.without(peaks) }
  on_break = available.activity.on_break.inside(day.span)
  higher_tiers =
    tiers_above(guarantee, scheme.tiers).map(higher => explain(higher, tally, missed, on_break))

  Statement {
    day,
    booked,
    qualifying,
    qualifying_peak,
    forgiven,
    missed,
    was_suspended,
    deliveries: delivered.count,
    tier,
    earnings: delivered.pay,
    top_up: top_up(guarantee, delivered.pay),
    higher_tiers,
  }
}

fn activity_of(scheme: Scheme, rider: Rider) -> Activity {
  claim every minute: Int {
    result.booked.has(minute) == covers(rider.slots, minute)
      and result.connected.has(minute) == covers(rider.connections, minute)
      and result.delivering.has(minute) == is_delivering(rider, minute)
      and result.on_break.has(minute) == covers(rider.breaks, minute)
      and result.suspended.has(minute) == scheme.suspensions.has(minute)
  }

  Activity {
    booked: Minutes.of(rider.slots),
    connected: Minutes.of(rider.connections),
    delivering: rider.delivering(),
    on_break: Minutes.of(rider.breaks),
    suspended: scheme.suspensions,
  }
}

fn Rider.delivering(self) -> Minutes {
  claim every minute: Int { result.has(minute) == is_delivering(self, minute) }

  Minutes.of(@deliveries.map(delivery => delivery.span))
}

fn working_days(scheme: Scheme, rider: Rider) -> List<WorkingDay> {
  days.split(rider.slots, rider.delivering(), scheme.day_start)
}

// How many deliveries start in a day, and what they pay.
data Delivered { count: Size, pay: Amount }

// Returns none if the pay is too large to add up.
fn deliveries_in(day: Span, deliveries: [Delivery]) -> Delivered? {
  claim if result is some(delivered) {
    delivered.count == deliveries_begun(day, deliveries)
      and delivered.pay.units == paise_earned(day, deliveries)
  } else {
    paise_earned(day, deliveries) > Int.max_value()
  }

  var count: Size = 0, pay: Amount = 0
  for delivery in deliveries {
    if day.has(delivery.span.start) {
      count += 1
      pay = try pay.checked_add(delivery.pay)
    }
  }

  Delivered { count, pay }
}
