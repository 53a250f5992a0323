// Keeps what every rider has been paid, as numbered batches. It uses no files.
import bytes { Bytes }
import crc
import json
import ./accounts { Account, Dates, Overlap, Payment, topped_up }
import ./guarantees { EarningsOverflow, settle }
import ./input { Input }
import ./tiers { Amount }

// One run's payments, in the input's order. It lists only the riders with a changed top-up.
pub data Batch { number: Int, dates: Dates, total: Amount, payments: List<Payment> }

// There's an account for each rider that any batch listed, in the order first listed.
pub type Ledger { pub readonly accounts: Map<Text, Account>, pub readonly batches: List<Batch> }

Ledger is Bytes { is_saved = true }

pub fn Ledger.new() -> Ledger { Ledger { accounts: Map(), batches: [] } }

// The bytes end with a checksum of the rest, so that damage can't pass for other amounts.
pub fn Ledger.to_bytes(self) -> List<u8> {
  var saved = bytes.encode(self)
  saved.put_be32(crc.crc32(0, saved))
  saved
}

// Reads what `to_bytes` wrote. Returns none if it's damaged.
pub fn Ledger.from_bytes(saved: [u8]) -> Ledger? {
  end = saved.size - 4
  checksum = try saved.be32(end)
  if checksum == crc.crc32(0, saved[..end]) { bytes.try_decode<Ledger>(saved[..end]) } else { none }
}

// Batches are numbered from 1.
pub fn Ledger.batch(self, number: Int) -> read Batch? {
  if number >= 1 { @batches.get(number - 1) } else { none }
}

// It has all of a run's overlaps, so that the dates can be widened at once.
pub data MinutesShared { overlaps: List<Overlap> }

MinutesShared is Shown {
  fn text(self) -> Text {
    named = @overlaps.map(it => {
      "{json.quote(it.rider)} has minutes on {it.chosen} that support the top-up for {it.recorded}"
    })

    "{named.join("; ")}. Widen the dates to cover both"
  }
}

// What adds up to more than an Amount holds.
pub type TooLarge = earnings(rider: Text, EarningsOverflow) | top_ups(rider: Text) | batch

TooLarge is Shown {
  fn text(self) -> Text {
    match self {
      :earnings(rider, overflow) => "{rider}: {overflow}"
      :top_ups(rider) => "the top-ups for {json.quote(rider)} are too large to add up"
      :batch => "the batch is too large to add up"
    }
  }
}

// Settles the input's riders for these dates. Returns the ledger with the batch that pays the
// difference added to it, and that batch. To preview a batch, keep the ledger that you had.
pub fn Ledger.pay(take self, given: Input, dates: Dates) -> (Ledger, Batch)
    fails MinutesShared | TooLarge {
  var accounts = take @accounts, batches = take @batches
  var payments = List<Payment>(), overlaps = List<Overlap>()
  for id, rider in given.riders {
    statements = settle(given.scheme, rider) catch e { fail TooLarge.earnings(id, e) }
    settled = topped_up(statements, dates)
    account = accounts.get(id) else Account.new()
    overlaps.append(account.overlaps(id, settled, dates))
    (revised, payment) = account.revised(id, settled, dates) else fail TooLarge.top_ups(id)

    is_listed = not payment.days.is_empty()
    if is_listed or accounts.has(id) { accounts[id] = revised }
    if is_listed { payments.push(payment) }
  }

  if not overlaps.is_empty() { fail MinutesShared { overlaps } }

  total = total_of(payments) else fail TooLarge.batch
  batch = Batch { number: batches.size + 1, dates, total, payments }
  batches.push(batch)
  (Ledger { accounts, batches }, batch)
}

fn total_of(payments: [Payment]) -> Amount? {
  var total: Amount = 0
  for payment in payments { total = try total.checked_add(payment.pay) }
  total
}
