// The rules that a statement follows, as `settle` claims. None of this runs.
part of guarantees

pub spec fn is_settled_rightly(statement: Statement, scheme: Scheme, rider: Rider) -> Bool {
  has_right_minutes(statement, scheme, rider)
    and has_right_waiver(statement, scheme)
    and has_right_delivery_count(statement, rider)
    and has_right_money(statement, scheme, rider)
}

pub spec fn has_right_minutes(statement: Statement, scheme: Scheme, rider: Rider) -> Bool {
  has_minutes_of(statement, scheme, activity_of(scheme, rider))
}

pub spec fn has_minutes_of(statement: Statement, scheme: Scheme, activity: Activity) -> Bool {
  has_right_forgiveness(statement, scheme, activity) and every minute: Int {
    is_today = statement.day.span.has(minute)
    statement.booked.has(minute) == (is_today and activity.booked.has(minute))
      and statement.qualifying.has(minute)
        == (statement.forgiven.has(minute) or (is_today and activity.qualifies_outright(minute)))
      and statement.qualifying_peak.has(minute)
        == (statement.qualifying.has(minute) and scheme.peaks.has(minute))
  }
}

// The day's forgivable minutes are forgiven in order of priority, until its allowance is spent.
pub spec fn has_right_forgiveness(
  statement: Statement,
  scheme: Scheme,
  activity: Activity,
) -> Bool {
  statement.forgiven.count() <= scheme.forgiven_per_day and every minute: Int {
    if statement.day.span.has(minute) and activity.is_forgivable(minute, scheme.forgiven_gap) {
      statement.forgiven.has(minute)
        or is_spent_before(minute, statement.forgiven, scheme.peaks, scheme.forgiven_per_day)
    } else {
      not statement.forgiven.has(minute)
    }
  }
}

// A tier's deliveries are waived just when a booked minute was suspended.
pub spec fn has_right_waiver(statement: Statement, scheme: Scheme) -> Bool {
  statement.was_suspended == any minute: Int {
    statement.booked.has(minute) and scheme.suspensions.has(minute)
  }
}

pub spec fn has_right_delivery_count(statement: Statement, rider: Rider) -> Bool {
  statement.deliveries == deliveries_begun(statement.day.span, rider.deliveries)
}

pub spec fn has_right_money(statement: Statement, scheme: Scheme, rider: Rider) -> Bool {
  is_best(statement.tier, scheme.tiers, statement.tally())
    and statement.earnings.units == paise_earned(statement.day.span, rider.deliveries)
    and if statement.tier is some(tier) and statement.earnings < tier.guarantee {
      statement.earnings + statement.top_up == tier.guarantee
    } else {
      statement.top_up == 0
    }
}

pub spec fn has_right_reasons(statement: Statement, scheme: Scheme) -> Bool {
  every minute: Int {
    is_missed = statement.booked.has(minute) and not statement.qualifying.has(minute)
    statement.missed.peak.has(minute) == (is_missed and scheme.peaks.has(minute))
      and statement.missed.off_peak.has(minute) == (is_missed and not scheme.peaks.has(minute))
  }
    and statement.higher_tiers.map(shortfall => shortfall.tier)
      == tiers_above(statement.guarantee(), scheme.tiers)
    and every shortfall in statement.higher_tiers {
      blames_fairly(shortfall, statement.tally(), statement.missed)
        and counts_deliveries_exactly(shortfall, statement.tally())
        and judges_reach_truly(shortfall, statement.tally(), statement.missed)
    }
}

pub spec fn has_right_labels(absence: Absence, scheme: Scheme, rider: Rider) -> Bool {
  every minute in absence.span.start..absence.span.end {
    absence.is_peak == scheme.peaks.has(minute)
      and (absence.reason == :on_break) == covers(rider.breaks, minute)
  }
}

pub spec fn paise_earned(day: Span, deliveries: [Delivery]) -> Int {
  deliveries.sum(delivery => if day.has(delivery.span.start) { delivery.pay.units } else { 0 })
}

pub spec fn deliveries_begun(span: Span, deliveries: [Delivery]) -> Int {
  deliveries.count(delivery => span.start <= delivery.span.start < span.end)
}

pub spec fn is_delivering(rider: Rider, minute: Int) -> Bool {
  any delivery in rider.deliveries { delivery.span.start <= minute < delivery.span.end }
}
