// The proofs that a company suspension never costs a rider a guarantee.
part of guarantees

// Takes a rider's records in two worlds, a dry one and a wet one that has more suspensions. The
// slots and deliveries are the same. While work is suspended, the rider may do anything in either
// world, such as stay online in the dry one and go home in the wet one. Every day's guarantee and
// top-up are at least as large in the wet one.
pub proof fn suspension_never_costs(dry: Scheme, wet: Scheme, stayed: Rider, left: Rider) {
  require differ_by_suspensions(dry, wet, stayed, left)

  claim if settle(dry, stayed) returns before {
    if settle(wet, left) returns after {
      after.size == before.size and every i in 0..before.size {
        after[i].day == before[i].day
          and after[i].guarantee() >= before[i].guarantee()
          and after[i].top_up >= before[i].top_up
      }
    }
  }

  if settle(dry, stayed) returns before {
    if settle(wet, left) returns after {
      prove every i in 0..before.size {
        after[i].day == before[i].day
          and after[i].guarantee() >= before[i].guarantee()
          and after[i].top_up >= before[i].top_up
      } by {
        guarantee_is_no_worse(dry, wet, stayed, left, before[i], after[i])
      }
    }
  }
}

pub spec fn differ_by_suspensions(dry: Scheme, wet: Scheme, stayed: Rider, left: Rider) -> Bool {
  wet == Scheme { ..dry, suspensions: wet.suspensions }
    and left.slots == stayed.slots
    and left.deliveries == stayed.deliveries
    and every minute: Int {
      wet.suspensions.has(minute)
        or (not dry.suspensions.has(minute)
          and covers(left.connections, minute) == covers(stayed.connections, minute)
          and covers(left.breaks, minute) == covers(stayed.breaks, minute))
    }
}

// Rain also stops deliveries. So here the two worlds may differ in those too, in any minute that's
// booked and suspended. Every day still has the same times, and keeps its guarantee.
pub proof fn lost_deliveries_never_cost(dry: Scheme, wet: Scheme, stayed: Rider, left: Rider) {
  require differ_by_suspensions(dry, wet, stayed, Rider { ..left, deliveries: stayed.deliveries })
  require deliver_alike_in_dry_time(wet, stayed, left), keeps_dry_orders(wet, stayed, left)

  claim if settle(dry, stayed) returns before {
    if settle(wet, left) returns after {
      after.size == before.size and every i in 0..before.size {
        after[i].day.span == before[i].day.span and after[i].guarantee() >= before[i].guarantee()
      }
    }
  }

  if settle(dry, stayed) returns before {
    if settle(wet, left) returns after {
      days.booked_deliveries_move_no_day(
        stayed.slots,
        stayed.delivering(),
        left.delivering(),
        dry.day_start,
      )
      prove every i in 0..before.size {
        after[i].day.span == before[i].day.span and after[i].guarantee() >= before[i].guarantee()
      } by {
        guarantee_is_no_worse(dry, wet, stayed, left, before[i], after[i])
      }
    }
  }
}

// Whether the deliveries differ only in minutes that are booked and suspended.
pub spec fn deliver_alike_in_dry_time(wet: Scheme, stayed: Rider, left: Rider) -> Bool {
  every minute: Int {
    (wet.suspensions.has(minute) and covers(stayed.slots, minute))
      or is_delivering(left, minute) == is_delivering(stayed, minute)
  }
}

// Whether as many deliveries begin in any span that has no booked minute under suspension. The same
// minutes can hold fewer orders, which only matters if a tier asks for deliveries.
pub spec fn keeps_dry_orders(wet: Scheme, stayed: Rider, left: Rider) -> Bool {
  every tier in wet.tiers { tier.min_deliveries == 0 } or every span: Span {
    deliveries_begun(span, left.deliveries) >= deliveries_begun(span, stayed.deliveries)
      or has_suspended_slot(span, wet, stayed)
  }
}

pub spec fn has_suspended_slot(span: Span, scheme: Scheme, rider: Rider) -> Bool {
  any minute in span.start..span.end {
    scheme.suspensions.has(minute) and covers(rider.slots, minute)
  }
}

// This is one day of either proof above. With the same deliveries, the top-up follows.
proof fn guarantee_is_no_worse(
  dry: Scheme,
  wet: Scheme,
  stayed: Rider,
  left: Rider,
  before: Statement,
  after: Statement,
) {
  require differ_by_suspensions(dry, wet, stayed, Rider { ..left, deliveries: stayed.deliveries })
  require deliver_alike_in_dry_time(wet, stayed, left), after.day.span == before.day.span
  require keeps_dry_orders(wet, stayed, left)
  require is_settled_rightly(before, dry, stayed)
  require is_settled_rightly(after, wet, left)
  claim after.guarantee() >= before.guarantee()

  prove after.was_suspended or not before.was_suspended
  prove after.was_suspended == has_suspended_slot(before.day.span, wet, stayed)

  minutes.subset_is_no_larger(before.booked, after.booked)
  spec nothing = Minutes.of([])
  better_records_count_no_less(dry, stayed, before, wet, left, after, nothing, nothing)
  tiers.better_day_earns_no_less(wet.tiers, before.tally(), after.tally(), before.tier, after.tier)
}
