// Works out what a run would do, before anything decides whether it may.
part of ledger

// The accounts as the run would leave them, what it would pay, and what stands in its way.
data Draft {
  accounts: Map<Text, Account>,
  payments: List<Payment> = [],
  clashes: Clashes = Clashes {},
}

// It finishes one rider before settling the next. Settling them all first would take up to half as
// much memory again, and change whose amount is reported as too large.
fn draft_run(take accounts: Map<Text, Account>, given: Input, dates: Dates) -> Draft
    fails TooLarge {
  spec before = old accounts

  claim if succeeds {
    every id: Text { is_drafted(id, result, before, given, dates) }
  }

  claim if succeeds {
    are_clashes_of(result.clashes, given, before, dates, _ => true)
  }

  var draft = Draft { accounts }
  for id, rider in given.riders {
    invariant every other: Text {
      if _rest.has(other) {
        is_left_alone(other, draft.accounts, before, draft.payments)
      } else {
        is_drafted(other, draft, before, given, dates)
      }
    }

    invariant are_clashes_of(draft.clashes, given, before, dates, other => not _rest.has(other))

    settlement = settle_dates(given.scheme, rider, dates) catch e { fail TooLarge.earnings(id, e) }
    draft.add(id, settlement, dates)
  }

  draft
}

// The clashes are with the account as it was, so they're found before it's revised.
fn Draft.add(edit self, id: Str, settlement: Settlement, dates: Dates) fails TooLarge {
  proved require are_settled(settlement.topped_up, dates)

  if @accounts.get(id) is some(account) { @clashes.add(id, account, settlement, dates) }
  if revise(edit @accounts, id, settlement.topped_up, dates) is some(payment) {
    @payments.push(payment)
  }
}

// What a rider's chosen dates come to now. A date may have a guarantee and no top-up.
data Settlement { topped_up: Days, guaranteed: Set<time.Date> }

fn settle_dates(scheme: Scheme, rider: Rider, dates: Dates) -> Settlement fails EarningsOverflow {
  claim if settle(scheme, rider) returns statements {
    succeeds and are_topped_up(result.topped_up, statements, dates) and every date: time.Date {
      result.guaranteed.has(date) == (is_chosen(date, dates) and has_guarantee(statements, date))
    }
  }

  claim if settle(scheme, rider) fails { fails }
  claim if succeeds { are_settled(result.topped_up, dates) }

  statements = settle(scheme, rider)
  Settlement {
    topped_up: topped_up(statements, dates),
    guaranteed: guaranteed_dates(statements, dates),
  }
}

// Brings one rider's account up to date. Returns none if no top-up changed.
fn revise(edit accounts: Map<Text, Account>, id: Str, settled: Days, dates: Dates) -> Payment?
    fails TooLarge {
  proved require are_settled(settled, dates)
  claim every other: Text {
    other == id or identical(accounts.get(other), (old accounts).get(other))
  }

  claim if succeeds and adds_up(account_in(old accounts, id)) {
    is_revised(account_in(accounts, id), account_in(old accounts, id), result, settled, dates)
  }

  claim if succeeds {
    days = account_in(old accounts, id).days
    if uses_minutes_once(days) and is_clear(settled, days, dates) {
      uses_minutes_once(account_in(accounts, id).days)
    }
  }

  claim if succeeds and result is some(payment) { payment.rider == id }

  account = accounts.get(id) else Account.new()
  (revised, payment) = account.revised(id, settled, dates) else fail TooLarge.top_ups(id)
  proof minutes_stay_apart(revised.days, account.days, settled, dates)
  is_listed = not payment.days.is_empty()
  if is_listed or accounts.has(id) { accounts[id] = revised }
  if is_listed { payment } else { none }
}

// Whether the draft has all of this rider's part of the run. If their account was sound, only an
// overlap leaves it using a minute twice.
spec fn is_drafted(
  id: Str,
  draft: Draft,
  before: Map<Text, Account>,
  given: Input,
  dates: Dates,
) -> Bool {
  was = account_in(before, id)
  if not (adds_up(was) and uses_minutes_once(was.days)) { return true }

  is_run_for(id, draft.accounts, before, draft.payments, given, dates)
    and (uses_minutes_once(account_in(draft.accounts, id).days) or draft.clashes.overlaps.size > 0)
}
