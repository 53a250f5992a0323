// Keeps one rider's recorded top-ups, and works out what to pay when some of them change.
import time
import ./guarantees { Statement }
import ./minutes { Minutes }
import ./tiers { Amount }

// The dates that a run is for, including both ends.
pub data Dates { from: time.Date, to: time.Date } where from.day_number() <= to.day_number()

pub fn Dates.has(self, date: time.Date) -> Bool {
  @from.day_number() <= date.day_number() <= @to.day_number()
}

// A day's top-up, and the qualifying minutes that support it.
pub data ToppedUp { top_up: Amount, minutes: Minutes }

// Only a day with a top-up is kept, so any other counts as ₹0 and holds no minutes.
pub type Days = Map<time.Date, ToppedUp>

// `top_ups` adds up the days, and `paid` is all that the rider's batches have paid.
pub data Account { days: Days, top_ups: Amount, paid: Amount } where top_ups <= paid

pub fn Account.new() -> Account { Account { days: Map(), top_ups: 0, paid: 0 } }

pub fn Account.overpaid(self) -> Amount { @paid - @top_ups }

// A day whose top-up isn't the one that was recorded.
pub data Change { date: time.Date, top_up: Amount, was: Amount }

// A rider's part of a batch. The days are earliest first.
pub data Payment {
  rider: Text,
  pay: Amount,
  overpaid_before: Amount,
  overpaid: Amount,
  days: List<Change>,
}

// Returns the chosen days that have a top-up.
pub fn topped_up(statements: [Statement], dates: Dates) -> Days {
  var days: Days = Map()
  for statement in statements {
    if dates.has(statement.day.date) and statement.top_up > 0 {
      days[statement.day.date] = ToppedUp {
        top_up: statement.top_up,
        minutes: statement.qualifying,
      }
    }
  }

  days
}

// A chosen day that shares a minute with a recorded day outside the chosen dates.
pub data Overlap { rider: Text, chosen: time.Date, recorded: time.Date }

// Every recorded day is compared, since a long record or a new `day_starts_at` can move a minute
// further than the next date.
pub fn Account.overlaps(self, rider: Str, settled: Days, dates: Dates) -> List<Overlap> {
  var overlaps = List<Overlap>()
  for chosen, day in settled {
    for recorded, other in @days {
      if not dates.has(recorded) and day.minutes.overlaps(other.minutes) {
        overlaps.push(Overlap { rider, chosen, recorded })
      }
    }
  }

  overlaps.sorted_by(it => (it.chosen, it.recorded))
}

// Returns the account with `settled` in place of its days on these dates, and the payment that
// brings it up to date. Returns none if the top-ups are too large to add up.
pub fn Account.revised(self, rider: Str, settled: Days, dates: Dates) -> (Account, Payment)? {
  var days = copy @days
  changes = replace_days(edit days, settled, dates)
  top_ups = try total_of(days)

  // Nothing is ever taken back, so whatever was paid beyond the top-ups is carried as overpaid.
  account = Account { days, top_ups, paid: max(@paid, top_ups) }
  payment = Payment {
    rider,
    pay: account.paid - @paid,
    overpaid_before: @overpaid(),
    overpaid: account.overpaid(),
    days: changes,
  }

  (account, payment)
}

// A day is replaced even if its amount is the same, since its minutes may have moved.
fn replace_days(edit days: Days, settled: Days, dates: Dates) -> List<Change> {
  // A date may be here twice, and then there's nothing left to change the second time.
  touched = (days.keys() + settled.keys()).filter(date => dates.has(date))
  var changes = List<Change>()
  for date in touched.sorted_by(date => date.day_number()) {
    change = Change { date, top_up: top_up_on(settled, date), was: top_up_on(days, date) }
    if change.top_up != change.was { changes.push(change) }
    if settled.get(date) is some(day) { days[date] = day } else { _ = days.swap_remove(date) }
  }

  changes
}

fn top_up_on(days: Days, date: time.Date) -> Amount { days.get(date)?.top_up else 0 }

fn total_of(days: Days) -> Amount? {
  var total: Amount = 0
  for _, day in days { total = try total.checked_add(day.top_up) }
  total
}
