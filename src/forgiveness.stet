// Proofs that forgiving signal losses does no harm to the company or to a rider. They're worded
// without the rule for which minutes are forgiven, so that they don't share its mistakes.
part of guarantees

// Of the minutes in which a rider wasn't connected, delivering or under suspension, no more than
// the allowance qualify on any day.
pub proof fn no_day_is_forgiven_too_much(scheme: Scheme, rider: Rider, unseen: Minutes) {
  require every minute: Int {
    if unseen.has(minute) {
      not covers(rider.connections, minute)
        and not is_delivering(rider, minute)
        and not scheme.suspensions.has(minute)
    }
  }

  claim if settle(scheme, rider) returns statements {
    every statement in statements {
      statement.qualifying.intersection(unseen).count() <= scheme.forgiven_per_day
    }
  }
}
