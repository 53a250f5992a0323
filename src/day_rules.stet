// Proofs that splitting a rider's time into days does them no harm. They're worded without the rule
// for where a day ends, so that they don't share its mistakes.
part of guarantees

// No date is paid twice, since each statement's date is later than the one before.
pub proof fn dates_never_repeat(scheme: Scheme, rider: Rider) {
  claim if settle(scheme, rider) returns statements {
    every j in 0..statements.size {
      every i in 0..j {
        statements[i].day.date.day_number() < statements[j].day.date.day_number()
      }
    }
  }
}

// Every booked minute is on a statement, and every statement has a booked or a qualifying minute.
pub proof fn statements_are_for_work(scheme: Scheme, rider: Rider) {
  claim if settle(scheme, rider) returns statements {
    every minute: Int {
      covers(rider.slots, minute) == any statement in statements { statement.booked.has(minute) }
    }
      and every statement in statements {
        first = statement.day.span.start
        statement.booked.has(first) or statement.qualifying.has(first)
      }
  }
}

// A day only ends in the middle of a slot where an earlier slot that overlaps it ends. It only ends
// in the middle of a delivery where the next minute is booked.
pub proof fn work_is_kept_whole(scheme: Scheme, rider: Rider) {
  claim if settle(scheme, rider) returns statements {
    every statement in statements {
      end = statement.day.span.end
      every slot in rider.slots {
        if slot.start < end < slot.end {
          any earlier in rider.slots { earlier.start < slot.start and earlier.end == end }
        }
      }
        and every delivery in rider.deliveries {
          if delivery.span.start < end < delivery.span.end { covers(rider.slots, end) }
        }
    }
  }

  // Inside a later slot, only an earlier one can have kept the day open for its last minute.
  if settle(scheme, rider) returns statements {
    prove every statement in statements {
      due = days.due_to_end(statement.day.date, scheme.day_start)
      days.stays_open(statement.day.span.end - 1, due, rider.slots, rider.delivering())
    }
  }
}

// A statement only goes on for more than 24 hours while the rider is booked or delivering.
pub proof fn days_are_not_merged(scheme: Scheme, rider: Rider) {
  claim if settle(scheme, rider) returns statements {
    every statement in statements {
      every minute in statement.day.span.start + 24 * 60..statement.day.span.end {
        covers(rider.slots, minute) or is_delivering(rider, minute)
      }
    }
  }
}

// Each delivery's pay is counted once, so none is left out to make a top-up larger, or counted
// twice to make one smaller.
pub proof fn pay_is_counted_once(scheme: Scheme, rider: Rider) {
  claim if settle(scheme, rider) returns statements {
    statements.sum(statement => statement.earnings.units)
      == rider.deliveries.sum(delivery => delivery.pay.units)
  }

  if settle(scheme, rider) returns statements {
    deliveries_are_on_statements(scheme, rider)
    days_add_up(
      statements,
      rider.deliveries,
      statement => statement.earnings.units,
      delivery => delivery.pay.units,
    )
  }
}

proof fn deliveries_are_on_statements(scheme: Scheme, rider: Rider) {
  claim if settle(scheme, rider) returns statements {
    every delivery in rider.deliveries { is_on_a_statement(statements, delivery.span.start) }
  }

  prove every delivery in rider.deliveries { is_delivering(rider, delivery.span.start) }
}

spec fn is_on_a_statement(statements: [Statement], minute: Int) -> Bool {
  any statement in statements { statement.day.span.start <= minute < statement.day.span.end }
}

// If each day's total adds up a share for each delivery that starts in it, such as its pay, then no
// share is in two of the totals.
proof fn days_add_up(
  statements: [Statement],
  deliveries: [Delivery],
  total: fn(Statement) -> Int,
  share: fn(Delivery) -> Int,
) {
  decreases statements.size
  require every j in 0..statements.size {
    every i in 0..j { statements[i].day.span.end <= statements[j].day.span.start }
  }

  require every statement in statements {
    total(statement)
      == deliveries.sum(it => if statement.day.span.has(it.span.start) { share(it) } else { 0 })
  }

  claim statements.sum(total)
    == deliveries.sum(it => if is_on_a_statement(statements, it.span.start) {
      share(it)
    } else {
      0
    })

  if statements.size > 0 {
    days_add_up(statements[..statements.size - 1], deliveries, total, share)
  }
}
