// Proofs that asking for deliveries does no harm to the company or to a rider. They're worded
// without the rule for a tier's deliveries, so that they don't share its mistakes.
part of guarantees

// Each delivery is counted for some day, and for no second one, since the counts add up.
pub proof fn deliveries_are_counted_once(scheme: Scheme, rider: Rider) {
  claim if settle(scheme, rider) returns statements {
    statements.sum(statement => statement.deliveries) == rider.deliveries.size
      and every delivery in rider.deliveries { is_on_a_statement(statements, delivery.span.start) }
  }

  if settle(scheme, rider) returns statements {
    deliveries_are_on_statements(scheme, rider)
    days_add_up(statements, rider.deliveries, statement => statement.deliveries, _ => 1)
  }
}

// Nobody gets a tier without its deliveries, unless work was suspended in one of that day's slots.
pub proof fn idle_days_earn_no_busy_tier(scheme: Scheme, rider: Rider) {
  claim if settle(scheme, rider) returns statements {
    every statement in statements {
      if statement.tier is some(tier) {
        deliveries_begun(statement.day.span, rider.deliveries) >= tier.min_deliveries
          or has_suspended_slot(statement.day.span, scheme, rider)
      }
    }
  }
}

// The deliveries that are said to be waived are just those that the day's tier went without, and
// there was a suspension in one of its slots to waive them.
pub proof fn waivers_are_explained(scheme: Scheme, rider: Rider) {
  claim if settle(scheme, rider) returns statements {
    every statement in statements {
      made = deliveries_begun(statement.day.span, rider.deliveries)
      if statement.tier is some(tier) and made < tier.min_deliveries {
        made + statement.deliveries_waived() == tier.min_deliveries
          and has_suspended_slot(statement.day.span, scheme, rider)
      } else {
        statement.deliveries_waived() == 0
      }
    }
  }
}

// The deliveries that a rider is told they lacked would bring them to exactly the tier's number.
// They're never told so on a day with a suspension in a slot, and no absence is blamed as well.
pub proof fn deliveries_short_are_exact(scheme: Scheme, rider: Rider) {
  claim if settle(scheme, rider) returns statements {
    every statement in statements {
      made = deliveries_begun(statement.day.span, rider.deliveries)
      every shortfall in statement.higher_tiers {
        if shortfall.deliveries_short > 0 {
          made + shortfall.deliveries_short == shortfall.tier.min_deliveries
            and not has_suspended_slot(statement.day.span, scheme, rider)
            and shortfall.absences.size == 0
        }
      }
    }
  }
}

// A tier that asks for no deliveries is earned by its minutes alone.
pub proof fn minutes_earn_a_tier_without_deliveries(scheme: Scheme, rider: Rider, tier: Tier) {
  require scheme.tiers.has(tier), tier.min_deliveries == 0

  claim if settle(scheme, rider) returns statements {
    every statement in statements {
      tally = statement.tally()
      if tiers.has_minutes_for(tier, tally.booked, tally.qualifying, tally.peak) {
        statement.guarantee() >= tier.guarantee
      }
    }
  }
}
