// Proofs that forgiving signal losses does no harm to the company or to a rider. The public ones
// are worded without the rule for which minutes are forgiven, so that they don't share its
// mistakes.
part of guarantees

// Of the minutes in which a rider wasn't connected, delivering or under suspension, no more than
// the allowance qualify on any day.
pub proof fn no_day_is_forgiven_too_much(scheme: Scheme, rider: Rider, unseen: Minutes) {
  require every minute: Int {
    if unseen.has(minute) {
      not covers(rider.connections, minute)
        and not is_delivering(rider, minute)
        and not scheme.suspensions.has(minute)
    }
  }

  claim if settle(scheme, rider) returns statements {
    every statement in statements {
      statement.qualifying.intersection(unseen).count() <= scheme.forgiven_per_day
    }
  }

  // Such a minute qualifies only by being forgiven.
  if settle(scheme, rider) returns statements {
    prove every statement in statements {
      statement.qualifying.intersection(unseen).count() <= statement.forgiven.count()
    } by {
      minutes.subset_is_no_larger(statement.qualifying.intersection(unseen), statement.forgiven)
    }
  }
}

// A booked minute outside a break counts if the rider is connected in it, or is connected on both
// sides of it with no more than the forgiven gap between, unless its day's allowance is used up.
// Minutes on a break are no part of the gap.
pub proof fn brief_loss_is_forgiven(
  scheme: Scheme,
  rider: Rider,
  last_seen: Int,
  back: Int,
  minute: Int,
) {
  require covers(rider.slots, minute), not covers(rider.breaks, minute)
  require covers(rider.connections, last_seen), covers(rider.connections, back)
  require range_list(last_seen + 1, back).count(it => not covers(rider.breaks, it))
    <= scheme.forgiven_gap
  require covers(rider.connections, minute) or last_seen < minute < back

  claim if settle(scheme, rider) returns statements {
    any statement in statements { counts_while_allowed(statement, minute, scheme) }
  }

  statements_are_for_work(scheme, rider)
  spec activity = activity_of(scheme, rider)

  // An offline minute is never on a break, so the loss is brief.
  prove activity.offline_between(last_seen, back) <= scheme.forgiven_gap
  prove activity.qualifies_outright(minute) or activity.is_forgivable(minute, scheme.forgiven_gap)
}

// Whether the minute qualifies on this day, or is booked on it and the whole allowance was used.
pub spec fn counts_while_allowed(statement: Statement, minute: Int, scheme: Scheme) -> Bool {
  statement.qualifying.has(minute)
    or (statement.booked.has(minute) and statement.forgiven.count() == scheme.forgiven_per_day)
}

// One day is settled twice, the second time with records that are no worse for the rider. Then the
// allowance may go to other minutes, but neither count falls, and each of the missed minutes in
// `peak` and `off_peak` that now qualifies outright adds to them.
proof fn better_records_count_no_less(
  scheme: Scheme,
  rider: Rider,
  before: Statement,
  new_scheme: Scheme,
  new_rider: Rider,
  after: Statement,
  peak: Minutes,
  off_peak: Minutes,
) {
  spec worse = activity_of(scheme, rider)
  spec better = activity_of(new_scheme, new_rider)

  require new_scheme == Scheme { ..scheme, suspensions: new_scheme.suspensions }
  require has_right_minutes(before, scheme, rider), has_right_minutes(after, new_scheme, new_rider)
  require after.day.span == before.day.span, better.is_no_worse_than(worse)
  require every minute: Int {
    if peak.has(minute) or off_peak.has(minute) {
      before.booked.has(minute)
        and not before.qualifying.has(minute)
        and better.qualifies_outright(minute)
        and peak.has(minute) == scheme.peaks.has(minute)
        and off_peak.has(minute) != scheme.peaks.has(minute)
    }
  }

  claim after.qualifying.count() >= before.qualifying.count() + peak.count() + off_peak.count()
  claim after.qualifying_peak.count() >= before.qualifying_peak.count() + peak.count()

  spec nothing = Minutes.of([])
  prove every minute: Int {
    if before.forgiven.has(minute) {
      after.qualifying.has(minute)
        or is_spent_before(minute, after.forgiven, new_scheme.peaks, scheme.forgiven_per_day)
    }
  } by {
    availability.forgivable_stays_so(worse, better, minute, scheme.forgiven_gap)
  }

  // If a minute is no longer forgiven, the whole allowance went to others.
  if every minute: Int {
    if before.forgiven.has(minute) { after.qualifying.has(minute) }
  } {
    minutes.parts_are_no_larger(before.qualifying, peak, off_peak, after.qualifying)
  } else {
    prove after.forgiven.count() >= before.forgiven.count()
    minutes.traded_parts_are_no_larger(
      before.qualifying, peak, off_peak, after.forgiven, before.forgiven, after.qualifying,
    )
  }

  // If it's a peak minute, those others are all at peak too.
  if every minute: Int {
    if before.qualifying_peak.has(minute) { after.qualifying.has(minute) }
  } {
    minutes.parts_are_no_larger(before.qualifying_peak, peak, nothing, after.qualifying_peak)
  } else {
    prove after.forgiven.count() >= before.forgiven.count()
    prove every minute: Int {
      if after.forgiven.has(minute) { new_scheme.peaks.has(minute) }
    }

    minutes.traded_parts_are_no_larger(
      before.qualifying_peak, peak, nothing, after.forgiven, before.forgiven, after.qualifying_peak,
    )
  }
}
