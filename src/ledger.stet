// Keeps what every rider has been paid, as numbered batches. It uses no files.
part clashes, drafts, ledger_rules

import bytes { Bytes }
import crc
import json
import time
import ./accounts {
  Account, Dates, Days, LostDay, Overlap, Payment, adds_up, are_changes, are_topped_up,
  guaranteed_dates, has_guarantee, is_chosen, is_clear, is_fair, is_overlap, is_replaced, paise_in,
  paise_on, topped_up,
}
import ./guarantees { EarningsOverflow, Rider, Scheme, settle }
import ./input { Input }
import ./minutes { share_a_minute }
import ./tiers { Amount }

// One run's payments, in the input's order. It lists only the riders with a changed top-up.
pub data Batch { number: Int, dates: Dates, total: Amount, payments: List<Payment> }

// There's an account for each rider that any batch listed, in the order first listed.
pub type Ledger { pub readonly accounts: Map<Text, Account>, pub readonly batches: List<Batch> }

Ledger is Bytes { is_saved = true }

pub fn Ledger.new() -> Ledger {
  claim is_sound(result)

  Ledger { accounts: Map(), batches: [] }
}

// The bytes end with a checksum of the rest, so that damage can't pass for other amounts.
pub fn Ledger.to_bytes(self) -> List<u8> {
  claim bytes.is_copy(Ledger.from_bytes(result), self)

  var saved = bytes.encode(self)
  saved.put_be32(crc.crc32(0, saved))
  saved
}

// Reads what `to_bytes` wrote. Returns none if it's damaged.
pub fn Ledger.from_bytes(saved: [u8]) -> Ledger? {
  end = saved.size - 4
  checksum = try saved.be32(end)
  if checksum == crc.crc32(0, saved[..end]) { bytes.try_decode<Ledger>(saved[..end]) } else { none }
}

// Batches are numbered from 1.
pub fn Ledger.batch(self, number: Int) -> read Batch? {
  claim result == if 1 <= number <= @batches.size { @batches[number - 1] } else { none }

  if number >= 1 { @batches.get(number - 1) } else { none }
}

// What adds up to more than an Amount holds.
pub type TooLarge = earnings(rider: Text, EarningsOverflow) | top_ups(rider: Text) | batch

TooLarge is Shown {
  fn text(self) -> Text {
    match self {
      :earnings(rider, overflow) => "{rider}: {overflow}"
      :top_ups(rider) => "the top-ups for {json.quote(rider)} are too large to add up"
      :batch => "the batch is too large to add up"
    }
  }
}

// Settles the input's riders for these dates. Returns the ledger with the batch that pays the
// difference added to it, and that batch. To preview a batch, keep the ledger that you had.
// Only `withdraw` lets a day that's been topped up lose its whole guarantee.
pub fn Ledger.pay(take self, given: Input, dates: Dates, withdraw: Bool = false) -> (Ledger, Batch)
    fails MinutesShared | GuaranteesLost | TooLarge {
  spec before = old self

  // The earlier batches stay as they were, and this one comes next.
  claim if succeeds {
    (after, batch) = result
    after.batches == before.batches + [batch]
      and batch.number == after.batches.size
      and batch.dates == dates
      and batch.total.units == batch.payments.sum(it => it.pay.units)
  }

  // Each rider in the input is brought up to date, and the others are left alone.
  claim if succeeds and is_sound(before) {
    (after, batch) = result
    every id: Text {
      is_run_for(id, after.accounts, before.accounts, batch.payments, given, dates)
    }
  }

  claim if succeeds and is_sound(before) { is_sound(result.0) }

  // A refusal names every overlap, and nothing else.
  claim if fails MinutesShared(refusal) {
    refusal.overlaps.size > 0 and every it: Overlap {
      refusal.overlaps.has(it) == is_overlap_in(it, given, before.accounts, dates)
    }
  }

  claim if succeeds or fails GuaranteesLost(_) {
    every it: Overlap { not is_overlap_in(it, given, before.accounts, dates) }
  }

  // Or it names every day that would lose its guarantee, and no other.
  claim if fails GuaranteesLost(refusal) {
    not withdraw and refusal.days.size > 0 and every it: LostDay {
      refusal.days.has(it) == loses_guarantee(it, given, before.accounts, dates)
    }
  }

  claim if succeeds and not withdraw {
    every it: LostDay { not loses_guarantee(it, given, before.accounts, dates) }
  }

  var batches = take @batches
  Draft { accounts, payments, clashes } = draft_run(take @accounts, given, dates)
  clashes.refuse_any(withdraw)

  total = total_of(payments) else fail TooLarge.batch
  batch = Batch { number: batches.size + 1, dates, total, payments }
  batches.push(batch)
  (Ledger { accounts, batches }, batch)
}

fn total_of(payments: [Payment]) -> Amount? {
  claim if result is some(total) { total.units == payments.sum(it => it.pay.units) }

  var total: Amount = 0
  for payment in payments { total = try total.checked_add(payment.pay) }
  total
}
