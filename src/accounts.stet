// Keeps one rider's recorded top-ups, and works out what to pay when some of them change.
import time
import ./guarantees { Statement }
import ./minutes { Minutes, share_a_minute }
import ./tiers { Amount }

// The dates that a run is for, including both ends.
pub data Dates { from: time.Date, to: time.Date } where from.day_number() <= to.day_number()

pub fn Dates.has(self, date: time.Date) -> Bool {
  @from.day_number() <= date.day_number() <= @to.day_number()
}

// A day's top-up, and the qualifying minutes that support it.
pub data ToppedUp { top_up: Amount, minutes: Minutes }

// Only a day with a top-up is kept, so any other counts as ₹0 and holds no minutes.
pub type Days = Map<time.Date, ToppedUp>

// `top_ups` adds up the days, and `paid` is all that the rider's batches have paid.
pub data Account { days: Days, top_ups: Amount, paid: Amount } where top_ups <= paid

pub fn Account.new() -> Account { Account { days: Map(), top_ups: 0, paid: 0 } }

pub fn Account.overpaid(self) -> Amount { @paid - @top_ups }

// A day whose top-up isn't the one that was recorded.
pub data Change { date: time.Date, top_up: Amount, was: Amount }

// A rider's part of a batch. The days are earliest first.
pub data Payment {
  rider: Text,
  pay: Amount,
  overpaid_before: Amount,
  overpaid: Amount,
  days: List<Change>,
}

// Returns the chosen days that have a top-up.
pub fn topped_up(statements: [Statement], dates: Dates) -> Days {
  claim are_topped_up(result, statements, dates)

  var days: Days = Map()
  for at, statement in statements {
    invariant are_topped_up(days, statements[..at], dates)

    if dates.has(statement.day.date) and statement.top_up > 0 {
      days[statement.day.date] = ToppedUp {
        top_up: statement.top_up,
        minutes: statement.qualifying,
      }
    }
  }

  days
}

// Whether these are just the statements for the dates that have a top-up, with their minutes.
pub spec fn are_topped_up(days: Days, statements: [Statement], dates: Dates) -> Bool {
  every it in statements {
    if is_chosen(it.day.date, dates) and it.top_up > 0 { days.has(it.day.date) }
  }
    and every date, day in days {
      is_chosen(date, dates) and day.top_up > 0 and any it in statements {
        it.day.date == date and it.top_up == day.top_up and it.qualifying == day.minutes
      }
    }
}

pub spec fn is_chosen(date: time.Date, dates: Dates) -> Bool {
  dates.from.day_number() <= date.day_number() <= dates.to.day_number()
}

// Returns the chosen dates that have a guarantee, even if the earnings leave nothing to top up.
pub fn guaranteed_dates(statements: [Statement], dates: Dates) -> Set<time.Date> {
  claim every date: time.Date {
    result.has(date) == (is_chosen(date, dates) and has_guarantee(statements, date))
  }

  Set.of(statements.filter_map(it => {
    if dates.has(it.day.date) and it.guarantee() > 0 { it.day.date } else { none }
  }))
}

pub spec fn has_guarantee(statements: [Statement], date: time.Date) -> Bool {
  any it in statements {
    it.day.date == date and it.tier is some(tier) and tier.guarantee > 0
  }
}

// A chosen day that has a recorded top-up, and now has no guarantee at all.
pub data LostDay { rider: Text, date: time.Date }

// They're earliest first.
pub fn Account.lost_days(
  self,
  rider: Str,
  guaranteed: Set<time.Date>,
  dates: Dates,
) -> List<LostDay> {
  claim every it: LostDay {
    result.has(it)
      == (it.rider == rider
        and is_chosen(it.date, dates)
        and @days.has(it.date)
        and not guaranteed.has(it.date))
  }

  @days
    .filter_map((date, _) => {
      if dates.has(date) and not guaranteed.has(date) { LostDay { rider, date } } else { none }
    })
    .sorted_by(it => it.date)
}

// A chosen day that shares a minute with a recorded day outside the chosen dates.
pub data Overlap { rider: Text, chosen: time.Date, recorded: time.Date }

// Every recorded day is compared, since a long record or a new `day_starts_at` can move a minute
// further than the next date.
pub fn Account.overlaps(self, rider: Str, settled: Days, dates: Dates) -> List<Overlap> {
  claim every it: Overlap {
    result.has(it) == (it.rider == rider and is_overlap(it, settled, @days, dates))
  }

  claim if result.is_empty() { is_clear(settled, @days, dates) }

  var overlaps = List<Overlap>()
  for chosen, day in settled {
    invariant every it: Overlap {
      overlaps.has(it)
        == (it.rider == rider
          and not _rest.has(it.chosen)
          and is_overlap(it, settled, @days, dates))
    }

    overlaps.append(@overlaps_of(rider, chosen, day.minutes, dates))
  }

  overlaps.sorted_by(it => (it.chosen, it.recorded))
}

fn Account.overlaps_of(
  self,
  rider: Str,
  chosen: time.Date,
  minutes: Minutes,
  dates: Dates,
) -> List<Overlap> {
  claim every it: Overlap {
    result.has(it)
      == (it.rider == rider
        and it.chosen == chosen
        and is_taken(minutes, it.recorded, @days, dates))
  }

  claim if result.is_empty() {
    every date: time.Date { not is_taken(minutes, date, @days, dates) }
  }

  @days.filter_map((recorded, day) => {
    if not dates.has(recorded) and minutes.overlaps(day.minutes) {
      Overlap { rider, chosen, recorded }
    } else {
      none
    }
  })
}

// Whether one of the minutes supports the top-up on this date, and that isn't being replaced.
spec fn is_taken(minutes: Minutes, date: time.Date, days: Days, dates: Dates) -> Bool {
  not is_chosen(date, dates)
    and days.get(date) is some(day)
    and share_a_minute(minutes, day.minutes)
}

pub spec fn is_clear(settled: Days, days: Days, dates: Dates) -> Bool {
  every _, day in settled {
    every date: time.Date { not is_taken(day.minutes, date, days, dates) }
  }
}

pub spec fn is_overlap(it: Overlap, settled: Days, days: Days, dates: Dates) -> Bool {
  settled.get(it.chosen) is some(day) and is_taken(day.minutes, it.recorded, days, dates)
}

// Returns the account with `settled` in place of its days on these dates, and the payment that
// brings it up to date. Returns none if the top-ups are too large to add up.
pub fn Account.revised(self, rider: Str, settled: Days, dates: Dates) -> (Account, Payment)? {
  claim if result is some((account, payment)) {
    payment.rider == rider
      and is_replaced(account.days, @days, settled, dates)
      and are_changes(payment.days, @days, account.days)
      and adds_up(account)
      and account.paid.units == @paid.units + payment.pay.units
      and payment.overpaid_before.units == @paid.units - @top_ups.units
      and payment.overpaid.units == account.paid.units - account.top_ups.units
      and if adds_up(self) { is_fair(payment) }
  }

  var days = copy @days
  changes = replace_days(edit days, settled, dates)
  top_ups = try total_of(days)

  // Nothing is ever taken back, so whatever was paid beyond the top-ups is carried as overpaid.
  account = Account { days, top_ups, paid: max(@paid, top_ups) }
  payment = Payment {
    rider,
    pay: account.paid - @paid,
    overpaid_before: @overpaid(),
    overpaid: account.overpaid(),
    days: changes,
  }

  (account, payment)
}

// Whether `after` has the settled days on the chosen dates, and `before`'s on all the others.
pub spec fn is_replaced(after: Days, before: Days, settled: Days, dates: Dates) -> Bool {
  every date: time.Date {
    after.get(date) == if is_chosen(date, dates) { settled.get(date) } else { before.get(date) }
  }
}

pub spec fn paise_on(days: Days, date: time.Date) -> Int {
  if days.get(date) is some(day) { day.top_up.units } else { 0 }
}

pub spec fn paise_in(days: Days) -> Int { days.values().sum(day => day.top_up.units) }

pub spec fn adds_up(account: Account) -> Bool { account.top_ups.units == paise_in(account.days) }

pub spec fn difference(changes: [Change]) -> Int {
  changes.sum(it => it.top_up.units - it.was.units)
}

// Whether these are just the days whose top-ups differ, once each and earliest first.
pub spec fn are_changes(changes: [Change], before: Days, after: Days) -> Bool {
  every it in changes {
    it.was.units == paise_on(before, it.date)
      and it.top_up.units == paise_on(after, it.date)
      and it.top_up != it.was
  }
    and every date: time.Date {
      paise_on(before, date) == paise_on(after, date) or any it in changes { it.date == date }
    }
    and every j in 0..changes.size {
      every i in 0..j { changes[i].date.day_number() < changes[j].date.day_number() }
    }
}

// The rule for overpayments. What's owed is paid if it's positive, and otherwise carried.
pub spec fn is_fair(payment: Payment) -> Bool {
  owed = difference(payment.days) - payment.overpaid_before.units
  payment.pay.units == max(owed, 0) and payment.overpaid.units == max(-owed, 0)
}

// A day is replaced even if its amount is the same, since its minutes may have moved.
fn replace_days(edit days: Days, settled: Days, dates: Dates) -> List<Change> {
  claim is_replaced(days, old days, settled, dates), are_changes(result, old days, days)
  claim paise_in(days) == paise_in(old days) + difference(result)

  // A date may be here twice, and then there's nothing left to change the second time.
  touched = (days.keys() + settled.keys())
    .filter(date => dates.has(date))
    .sorted_by(date => date.day_number())
  prove every date: time.Date {
    touched.has(date) == (is_chosen(date, dates) and (days.has(date) or settled.has(date)))
  }

  var changes = List<Change>()
  for at, date in touched {
    invariant every other: time.Date {
      days.get(other)
        == if touched[..at].has(other) { settled.get(other) } else { (old days).get(other) }
    }

    invariant are_changes(changes, old days, days),
      every it in changes { touched[..at].has(it.date) }
    invariant paise_in(days) == paise_in(old days) + difference(changes)

    change = Change { date, top_up: top_up_on(settled, date), was: top_up_on(days, date) }
    if change.top_up != change.was { changes.push(change) }
    if settled.get(date) is some(day) { days[date] = day } else { _ = days.swap_remove(date) }
  }

  changes
}

fn top_up_on(days: Days, date: time.Date) -> Amount { days.get(date)?.top_up else 0 }

fn total_of(days: Days) -> Amount? {
  claim if result is some(total) {
    total.units == paise_in(days)
  } else {
    paise_in(days) > Int.max_value()
  }

  var total: Amount = 0
  for _, day in days { total = try total.checked_add(day.top_up) }
  total
}
