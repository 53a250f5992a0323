// The rules that a ledger keeps, and proofs that its runs do riders no harm.
part of ledger

// What's true of a new ledger, and after any runs.
pub spec fn is_sound(ledger: Ledger) -> Bool {
  every id: Text {
    account = account_in(ledger.accounts, id)
    adds_up(account)
      and uses_minutes_once(account.days)
      and account.paid.units == ledger.batches.sum(batch => paise_to(id, batch.payments))
  }
}

spec fn account_in(accounts: Map<Text, Account>, id: Str) -> Account {
  accounts.get(id) else Account.new()
}

spec fn paise_to(id: Str, payments: [Payment]) -> Int {
  payments.filter(it => it.rider == id).sum(it => it.pay.units)
}

spec fn uses_minutes_once(days: Days) -> Bool {
  every date, day in days {
    every other_date, other in days {
      date == other_date or not share_a_minute(day.minutes, other.minutes)
    }
  }
}

spec fn are_settled(days: Days, dates: Dates) -> Bool {
  uses_minutes_once(days) and every date, day in days { is_chosen(date, dates) and day.top_up > 0 }
}

// The rule for one rider's part of a run. They have a payment just when a top-up changed.
spec fn is_revised(
  after: Account,
  before: Account,
  listed: Payment?,
  settled: Days,
  dates: Dates,
) -> Bool {
  is_replaced(after.days, before.days, settled, dates)
    and adds_up(after)
    and if listed is some(payment) {
      payment.days.size > 0
        and are_changes(payment.days, before.days, after.days)
        and is_fair(payment)
        and payment.overpaid_before.units == before.paid.units - before.top_ups.units
        and payment.overpaid.units == after.paid.units - after.top_ups.units
        and after.paid.units == before.paid.units + payment.pay.units
    } else {
      after.paid == before.paid
        and every date: time.Date { paise_on(after.days, date) == paise_on(before.days, date) }
    }
}

spec fn is_run_for(
  id: Str,
  after: Map<Text, Account>,
  before: Map<Text, Account>,
  payments: [Payment],
  given: Input,
  dates: Dates,
) -> Bool {
  rider = given.riders.get(id) else return is_left_alone(id, after, before, payments)
  settle_dates(given.scheme, rider, dates) returns settlement
    and is_paid(id, after, before, payments, settlement.topped_up, dates)
}

// The rider is listed once or not at all, and their account is revised to match.
spec fn is_paid(
  id: Str,
  after: Map<Text, Account>,
  before: Map<Text, Account>,
  payments: [Payment],
  settled: Days,
  dates: Dates,
) -> Bool {
  own = payments.filter(it => it.rider == id)
  own.size <= 1
    and is_revised(account_in(after, id), account_in(before, id), own.first(), settled, dates)
}

spec fn is_left_alone(
  id: Str,
  after: Map<Text, Account>,
  before: Map<Text, Account>,
  payments: [Payment],
) -> Bool {
  identical(after.get(id), before.get(id)) and payments.filter(it => it.rider == id).size == 0
}

proof fn minutes_stay_apart(after: Days, before: Days, settled: Days, dates: Dates) {
  require uses_minutes_once(settled), is_replaced(after, before, settled, dates)
  claim if uses_minutes_once(before) and is_clear(settled, before, dates) {
    uses_minutes_once(after)
  }
}

// No batch takes money from a rider, or pays them and leaves them overpaid.
pub proof fn batches_do_no_harm(ledger: Ledger, given: Input, dates: Dates, withdraw: Bool) {
  claim if is_sound(ledger) and ledger.pay(given, dates, withdraw) returns (after, _) {
    every id: Text {
      was = account_in(ledger.accounts, id)
      now = account_in(after.accounts, id)
      now.paid >= was.paid
        and (now.paid == was.paid or now.overpaid() == 0)
        and now.paid.units == paise_in(now.days) + now.overpaid().units
    }
  }
}

// Repeating a run lists nobody, and pays nothing.
pub proof fn a_repeat_pays_nothing(
  ledger: Ledger,
  given: Input,
  dates: Dates,
  withdraw: Bool,
  withdraw_again: Bool,
) {
  claim if is_sound(ledger)
      and ledger.pay(given, dates, withdraw) returns (after, _)
      and after.pay(given, dates, withdraw_again) returns (_, again) {
    again.payments.is_empty() and again.total == 0
  }

  if is_sound(ledger)
      and ledger.pay(given, dates, withdraw) returns (after, batch)
      and after.pay(given, dates, withdraw_again) returns (last, again)
      and again.payments.first() is some(payment) {
    spec id = payment.rider
    prove is_run_for(id, after.accounts, ledger.accounts, batch.payments, given, dates)
    prove is_run_for(id, last.accounts, after.accounts, again.payments, given, dates)
    prove again.payments.filter(it => it.rider == id).first() == payment
    prove every date: time.Date {
      paise_on(account_in(last.accounts, id).days, date)
        == paise_on(account_in(after.accounts, id).days, date)
    }

    prove payment.days.size > 0 and payment.days[0].was == payment.days[0].top_up
  }
}

// Unless it's withdrawn, a day that's been topped up never loses its whole guarantee. Its top-up
// only goes if the rider's own earnings now reach the guarantee. The claim may suppose that
// settling returns, since `pay` has done it.
pub proof fn guarantees_are_kept(
  ledger: Ledger,
  given: Input,
  dates: Dates,
  id: Text,
  date: time.Date,
) {
  require is_sound(ledger), paise_on(account_in(ledger.accounts, id).days, date) > 0

  claim if ledger.pay(given, dates, withdraw: false) returns (after, _) {
    paise_on(account_in(after.accounts, id).days, date) > 0
      or (given.riders.get(id) is some(rider)
        and if settle(given.scheme, rider) returns statements
            and settle_dates(given.scheme, rider, dates) returns _ {
              any it in statements { it.day.date == date and 0 < it.guarantee() <= it.earnings }
            })
  }

  if ledger.pay(given, dates, withdraw: false) returns (after, batch) {
    prove is_run_for(id, after.accounts, ledger.accounts, batch.payments, given, dates)
    prove not loses_guarantee(LostDay { rider: id, date }, given, ledger.accounts, dates)
  }
}
