// Proofs that forgiving signal losses does no harm to the company or to a rider. They're worded
// without the rule for which minutes are forgiven, so that they don't share its mistakes.
part of guarantees

// Of the minutes in which a rider wasn't connected, delivering or under suspension, no more than
// the allowance qualify on any day.
pub proof fn no_day_is_forgiven_too_much(scheme: Scheme, rider: Rider, unseen: Minutes) {
  require every minute: Int {
    if unseen.has(minute) {
      not covers(rider.connections, minute)
        and not is_delivering(rider, minute)
        and not scheme.suspensions.has(minute)
    }
  }

  claim if settle(scheme, rider) returns statements {
    every statement in statements {
      statement.qualifying.intersection(unseen).count() <= scheme.forgiven_per_day
    }
  }
}

// A booked minute outside a break counts if the rider is connected in it, or is connected on both
// sides of it with no more than the forgiven gap between, unless its day's allowance is used up.
// Minutes on a break are no part of the gap.
pub proof fn brief_loss_is_forgiven(
  scheme: Scheme,
  rider: Rider,
  last_seen: Int,
  back: Int,
  minute: Int,
) {
  require covers(rider.slots, minute), not covers(rider.breaks, minute)
  require covers(rider.connections, last_seen), covers(rider.connections, back)
  require range_list(last_seen + 1, back).count(it => not covers(rider.breaks, it))
    <= scheme.forgiven_gap
  require covers(rider.connections, minute) or last_seen < minute < back

  claim if settle(scheme, rider) returns statements {
    any statement in statements { counts_while_allowed(statement, minute, scheme) }
  }

  statements_are_for_work(scheme, rider)
}

// Whether the minute qualifies on this day, or is booked on it and the whole allowance was used.
pub spec fn counts_while_allowed(statement: Statement, minute: Int, scheme: Scheme) -> Bool {
  statement.qualifying.has(minute)
    or (statement.booked.has(minute) and statement.forgiven.count() == scheme.forgiven_per_day)
}
