// Refuses a run that clashes with what's recorded, by sharing minutes or by losing a guarantee.
part of ledger

data Clashes { overlaps: List<Overlap> = [], lost_days: List<LostDay> = [] }

fn Clashes.add(edit self, id: Str, account: Account, settlement: Settlement, dates: Dates) {
  @overlaps.append(account.overlaps(id, settlement.topped_up, dates))
  @lost_days.append(account.lost_days(id, settlement.guaranteed, dates))
}

// Withdrawing lets a guarantee go, but nothing lets a minute support two top-ups.
fn Clashes.refuse_any(take self, withdraw: Bool) fails MinutesShared | GuaranteesLost {
  if not @overlaps.is_empty() { fail MinutesShared { overlaps: @overlaps } }
  if not withdraw and not @lost_days.is_empty() { fail GuaranteesLost { days: @lost_days } }
}

// It has all of a run's overlaps, so that the dates can be widened at once.
pub data MinutesShared { overlaps: List<Overlap> }

MinutesShared is Shown {
  fn text(self) -> Text {
    named = @overlaps.map(it => {
      "{json.quote(it.rider)} has minutes on {it.chosen} that support the top-up for {it.recorded}"
    })

    "{named.join("; ")}. Widen the dates to cover both, and widen the records too"
  }
}

spec fn is_overlap_in(
  it: Overlap,
  given: Input,
  accounts: Map<Text, Account>,
  dates: Dates,
) -> Bool {
  given.riders.get(it.rider) is some(rider)
    and settle_dates(given.scheme, rider, dates) returns settlement
    and is_overlap(it, settlement.topped_up, account_in(accounts, it.rider).days, dates)
}

// It has all the days that a run would take the whole guarantee from, in the input's order of
// riders.
pub data GuaranteesLost { days: List<LostDay> }

GuaranteesLost is Shown {
  fn text(self) -> Text {
    named = @days.map(it => "{json.quote(it.rider)} would lose the whole guarantee for {it.date}")
    "{named.join("; ")}. Check the dates, the records and the tiers"
  }
}

// Whether it's a chosen day with a recorded top-up, which now has no statement or a guarantee of
// ₹0.
spec fn loses_guarantee(
  it: LostDay,
  given: Input,
  accounts: Map<Text, Account>,
  dates: Dates,
) -> Bool {
  given.riders.get(it.rider) is some(rider)
    and is_chosen(it.date, dates)
    and account_in(accounts, it.rider).days.has(it.date)
    and settle(given.scheme, rider) returns statements
    and not has_guarantee(statements, it.date)
}

// Whether these are just the clashes of the riders who are done.
spec fn are_clashes_of(
  clashes: Clashes,
  given: Input,
  accounts: Map<Text, Account>,
  dates: Dates,
  is_done: fn(Str) -> Bool,
) -> Bool {
  every it: Overlap {
    clashes.overlaps.has(it) == (is_done(it.rider) and is_overlap_in(it, given, accounts, dates))
  }
    and every it: LostDay {
      clashes.lost_days.has(it)
        == (is_done(it.rider) and loses_guarantee(it, given, accounts, dates))
    }
}
