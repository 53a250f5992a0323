// Keeps what every rider has been paid, as numbered batches. It uses no files.
part ledger_rules

import bytes { Bytes }
import crc
import json
import time
import ./accounts {
  Account, Dates, Days, LostDay, Overlap, Payment, adds_up, are_changes, are_topped_up,
  guaranteed_dates, has_guarantee, is_chosen, is_clear, is_fair, is_overlap, is_replaced, paise_in,
  paise_on, topped_up,
}
import ./guarantees { EarningsOverflow, Rider, Scheme, settle }
import ./input { Input }
import ./minutes { share_a_minute }
import ./tiers { Amount }

// One run's payments, in the input's order. It lists only the riders with a changed top-up.
pub data Batch { number: Int, dates: Dates, total: Amount, payments: List<Payment> }

// There's an account for each rider that any batch listed, in the order first listed.
pub type Ledger { pub readonly accounts: Map<Text, Account>, pub readonly batches: List<Batch> }

Ledger is Bytes { is_saved = true }

pub fn Ledger.new() -> Ledger {
  claim is_sound(result)

  Ledger { accounts: Map(), batches: [] }
}

// The bytes end with a checksum of the rest, so that damage can't pass for other amounts.
pub fn Ledger.to_bytes(self) -> List<u8> {
  claim bytes.is_copy(Ledger.from_bytes(result), self)

  var saved = bytes.encode(self)
  saved.put_be32(crc.crc32(0, saved))
  saved
}

// Reads what `to_bytes` wrote. Returns none if it's damaged.
pub fn Ledger.from_bytes(saved: [u8]) -> Ledger? {
  end = saved.size - 4
  checksum = try saved.be32(end)
  if checksum == crc.crc32(0, saved[..end]) { bytes.try_decode<Ledger>(saved[..end]) } else { none }
}

// Batches are numbered from 1.
pub fn Ledger.batch(self, number: Int) -> read Batch? {
  claim result == if 1 <= number <= @batches.size { @batches[number - 1] } else { none }

  if number >= 1 { @batches.get(number - 1) } else { none }
}

// It has all of a run's overlaps, so that the dates can be widened at once.
pub data MinutesShared { overlaps: List<Overlap> }

MinutesShared is Shown {
  fn text(self) -> Text {
    named = @overlaps.map(it => {
      "{json.quote(it.rider)} has minutes on {it.chosen} that support the top-up for {it.recorded}"
    })

    "{named.join("; ")}. Widen the dates to cover both, and widen the records too"
  }
}

// It has all the days that a run would take the whole guarantee from, in the input's order of
// riders.
pub data GuaranteesLost { days: List<LostDay> }

GuaranteesLost is Shown {
  fn text(self) -> Text {
    named = @days.map(it => "{json.quote(it.rider)} would lose the whole guarantee for {it.date}")
    "{named.join("; ")}. Check the dates, the records and the tiers"
  }
}

// What adds up to more than an Amount holds.
pub type TooLarge = earnings(rider: Text, EarningsOverflow) | top_ups(rider: Text) | batch

TooLarge is Shown {
  fn text(self) -> Text {
    match self {
      :earnings(rider, overflow) => "{rider}: {overflow}"
      :top_ups(rider) => "the top-ups for {json.quote(rider)} are too large to add up"
      :batch => "the batch is too large to add up"
    }
  }
}

// Settles the input's riders for these dates. Returns the ledger with the batch that pays the
// difference added to it, and that batch. To preview a batch, keep the ledger that you had.
// Only `withdraw` lets a day that's been topped up lose its whole guarantee.
pub fn Ledger.pay(take self, given: Input, dates: Dates, withdraw: Bool = false) -> (Ledger, Batch)
    fails MinutesShared | GuaranteesLost | TooLarge {
  spec before = old self

  // The earlier batches stay as they were, and this one comes next.
  claim if succeeds {
    (after, batch) = result
    after.batches == before.batches + [batch]
      and batch.number == after.batches.size
      and batch.dates == dates
      and batch.total.units == batch.payments.sum(it => it.pay.units)
  }

  // Each rider in the input is brought up to date, and the others are left alone.
  claim if succeeds and is_sound(before) {
    (after, batch) = result
    every id: Text {
      is_run_for(id, after.accounts, before.accounts, batch.payments, given, dates)
    }
  }

  claim if succeeds and is_sound(before) { is_sound(result.0) }

  // A refusal names every overlap, and nothing else.
  claim if fails MinutesShared(refusal) {
    refusal.overlaps.size > 0 and every it: Overlap {
      refusal.overlaps.has(it) == is_overlap_in(it, given, before.accounts, dates)
    }
  }

  claim if succeeds or fails GuaranteesLost(_) {
    every it: Overlap { not is_overlap_in(it, given, before.accounts, dates) }
  }

  // Or it names every day that would lose its guarantee, and no other.
  claim if fails GuaranteesLost(refusal) {
    not withdraw and refusal.days.size > 0 and every it: LostDay {
      refusal.days.has(it) == loses_guarantee(it, given, before.accounts, dates)
    }
  }

  claim if succeeds and not withdraw {
    every it: LostDay { not loses_guarantee(it, given, before.accounts, dates) }
  }

  var accounts = take @accounts, batches = take @batches
  var payments = List<Payment>(), overlaps = List<Overlap>(), lost = List<LostDay>()
  for id, rider in given.riders {
    invariant every other: Text {
      if _rest.has(other) or not given.riders.has(other) {
        is_left_alone(other, accounts, before.accounts, payments)
      }
    }

    invariant every other, done in given.riders {
      _rest.has(other)
        or (settle_dates(given.scheme, done, dates) returns settlement
          and if is_sound(before) {
            is_paid(other, accounts, before.accounts, payments, settlement.topped_up, dates)
          })
    }

    invariant every it: Overlap {
      overlaps.has(it)
        == (not _rest.has(it.rider) and is_overlap_in(it, given, before.accounts, dates))
    }

    invariant every it: LostDay {
      lost.has(it)
        == (not _rest.has(it.rider) and loses_guarantee(it, given, before.accounts, dates))
    }

    invariant if is_sound(before) {
      every other: Text {
        account = account_in(accounts, other)
        adds_up(account)
          and account.paid.units
            == account_in(before.accounts, other).paid.units + paise_to(other, payments)
      }
    }

    invariant if is_sound(before) and overlaps.is_empty() {
      every other: Text { uses_minutes_once(account_in(accounts, other).days) }
    }

    settlement = settle_dates(given.scheme, rider, dates) catch e { fail TooLarge.earnings(id, e) }

    if accounts.get(id) is some(account) {
      overlaps.append(account.overlaps(id, settlement.topped_up, dates))
      lost.append(account.lost_days(id, settlement.guaranteed, dates))
    }

    if revise(edit accounts, id, settlement.topped_up, dates) is some(payment) {
      payments.push(payment)
    }
  }

  if not overlaps.is_empty() { fail MinutesShared { overlaps } }
  if not withdraw and not lost.is_empty() { fail GuaranteesLost { days: lost } }

  total = total_of(payments) else fail TooLarge.batch
  batch = Batch { number: batches.size + 1, dates, total, payments }
  batches.push(batch)
  (Ledger { accounts, batches }, batch)
}

// What a rider's chosen dates come to now. A date may have a guarantee and no top-up.
data Settlement { topped_up: Days, guaranteed: Set<time.Date> }

fn settle_dates(scheme: Scheme, rider: Rider, dates: Dates) -> Settlement fails EarningsOverflow {
  claim if settle(scheme, rider) returns statements {
    succeeds and are_topped_up(result.topped_up, statements, dates) and every date: time.Date {
      result.guaranteed.has(date) == (is_chosen(date, dates) and has_guarantee(statements, date))
    }
  }

  claim if settle(scheme, rider) fails { fails }
  claim if succeeds { are_settled(result.topped_up, dates) }

  statements = settle(scheme, rider)
  Settlement {
    topped_up: topped_up(statements, dates),
    guaranteed: guaranteed_dates(statements, dates),
  }
}

// Brings one rider's account up to date. Returns none if no top-up changed.
fn revise(edit accounts: Map<Text, Account>, id: Str, settled: Days, dates: Dates) -> Payment?
    fails TooLarge {
  proved require are_settled(settled, dates)
  claim every other: Text {
    other == id or identical(accounts.get(other), (old accounts).get(other))
  }

  claim if succeeds and adds_up(account_in(old accounts, id)) {
    is_revised(account_in(accounts, id), account_in(old accounts, id), result, settled, dates)
  }

  claim if succeeds {
    days = account_in(old accounts, id).days
    if uses_minutes_once(days) and is_clear(settled, days, dates) {
      uses_minutes_once(account_in(accounts, id).days)
    }
  }

  claim if succeeds and result is some(payment) { payment.rider == id }

  account = accounts.get(id) else Account.new()
  (revised, payment) = account.revised(id, settled, dates) else fail TooLarge.top_ups(id)
  proof minutes_stay_apart(revised.days, account.days, settled, dates)
  is_listed = not payment.days.is_empty()
  if is_listed or accounts.has(id) { accounts[id] = revised }
  if is_listed { payment } else { none }
}

fn total_of(payments: [Payment]) -> Amount? {
  claim if result is some(total) { total.units == payments.sum(it => it.pay.units) }

  var total: Amount = 0
  for payment in payments { total = try total.checked_add(payment.pay) }
  total
}
