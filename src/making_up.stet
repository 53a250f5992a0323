// Proofs that what a rider is told about a higher tier comes true when the day is settled again.
part of guarantees

// The minutes that are listed were booked, and didn't qualify.
pub proof fn listed_minutes_were_missed(scheme: Scheme, rider: Rider) {
  claim if settle(scheme, rider) returns statements {
    every statement in statements {
      every shortfall in statement.higher_tiers {
        every minute: Int {
          if is_absent(shortfall.absences, minute) {
            statement.booked.has(minute) and not statement.qualifying.has(minute)
          }
        }
      }
    }
  }
}

// A rider who made up the minutes that are listed for a tier would have earned it. If none are
// listed, they wouldn't have earned it, however long they'd been connected and whatever their
// breaks.
pub proof fn listed_minutes_earn_the_tier(scheme: Scheme, rider: Rider, retry: Rider) {
  require retry.slots == rider.slots, retry.deliveries == rider.deliveries

  claim if settle(scheme, rider) returns before {
    if settle(scheme, retry) returns after {
      after.size == before.size and every i in 0..before.size {
        after[i].day == before[i].day and every shortfall in before[i].higher_tiers {
          comes_true(shortfall, rider, retry, after[i])
        }
      }
    }
  }

  if settle(scheme, rider) returns before {
    if settle(scheme, retry) returns after {
      prove every i in 0..before.size {
        after[i].day == before[i].day and every shortfall in before[i].higher_tiers {
          comes_true(shortfall, rider, retry, after[i])
        }
      } by {
        prove every shortfall in before[i].higher_tiers {
          comes_true(shortfall, rider, retry, after[i])
        } by {
          shortfall_comes_true(scheme, rider, retry, before[i], after[i], shortfall)
        }
      }
    }
  }
}

pub spec fn comes_true(shortfall: Shortfall, rider: Rider, retry: Rider, after: Statement) -> Bool {
  is_earned = earns(shortfall.tier, after.tally())
  if shortfall.absences.size == 0 { return not is_earned }
  if not makes_up(shortfall.absences, rider, retry) { return true }
  is_earned and after.guarantee() >= shortfall.tier.guarantee
}

// Whether `retry` is connected and not on a break during the absences, and otherwise does the same.
pub spec fn makes_up(absences: [Absence], rider: Rider, retry: Rider) -> Bool {
  every minute: Int {
    covers(retry.connections, minute)
        == (covers(rider.connections, minute) or is_absent(absences, minute))
      and covers(retry.breaks, minute)
        == (covers(rider.breaks, minute) and not is_absent(absences, minute))
  }
}

proof fn shortfall_comes_true(
  scheme: Scheme,
  rider: Rider,
  retry: Rider,
  before: Statement,
  after: Statement,
  shortfall: Shortfall,
) {
  require retry.slots == rider.slots, retry.deliveries == rider.deliveries, after.day == before.day
  require is_settled_rightly(before, scheme, rider)
  require is_settled_rightly(after, scheme, retry)
  require has_right_reasons(before, scheme), before.higher_tiers.has(shortfall)
  claim comes_true(shortfall, rider, retry, after)

  spec tier = shortfall.tier
  spec missed = before.missed
  spec tally = before.tally()
  spec nothing = Minutes.of([])
  prove tiers_above(before.guarantee(), scheme.tiers).has(tier)
  prove not earns(tier, tally)
  prove blames_fairly(shortfall, tally, missed)
  minutes.subset_is_no_larger(before.booked, after.booked)
  minutes.subset_is_no_larger(after.booked, before.booked)
  if shortfall.absences.size == 0 {
    // The retry can gain no more than the missed minutes, and those weren't enough.
    minutes.cover_is_no_smaller(before.qualifying, missed.peak, missed.off_peak, after.qualifying)

    // Nor can it gain more at peak than it missed there.
    minutes.cover_is_no_smaller(before.qualifying_peak, missed.peak, nothing, after.qualifying_peak)
    prove not would_earn(tier, tally, missed.peak.count(), missed.off_peak.count())
  } else if makes_up(shortfall.absences, rider, retry) {
    // The listed minutes add to the total. They're the peak ones if those are enough, or else all.
    if would_earn(tier, tally, max(tier.min_peak_minutes - tally.peak, 0), 0) {
      better_records_count_no_less(
        scheme, rider, before, scheme, retry, after, missed.peak, nothing,
      )
    } else {
      better_records_count_no_less(
        scheme, rider, before, scheme, retry, after, missed.peak, missed.off_peak,
      )
    }
  }
}
