import ./accounts { Change }
import ./guarantees { Delivery, Rider, Scheme }
import ./samples { at, bronze, dates, january, set, span }
import ./tiers { Tier }

// Earns Bronze on each of these days, by four hours from this hour.
fn rider(days: [Int], hour: Int = 11) -> Rider {
  slots = days.map(day => span(at(day, hour), at(day, hour + 4)))
  Rider { slots, connections: slots }
}

fn given(riders: [(Text, Rider)], guarantee: Amount = 300) -> Input {
  scheme = Scheme { tiers: [Tier { ..bronze(), guarantee }], peaks: set([]), suspensions: set([]) }
  Input { scheme, riders: Map.of_pairs(riders) }
}

fn Ledger.run(edit self, input: Input, from: Int, to: Int, withdraw: Bool = false) -> Batch {
  (after, batch) = @pay(input, dates(from, to), withdraw)
  self = after
  batch
}

test "a repeated run records an empty batch" {
  var ledger = Ledger()
  first = ledger.run(given([("imran", rider([5, 6]))]), 5, 5)
  second = ledger.run(given([("imran", rider([5, 6]))]), 5, 5)
  expect (first.number, first.total) == (1, 300)
  expect second == Batch { number: 2, dates: dates(5, 5), total: 0, payments: [] }
  expect ledger.batch(1) == first and ledger.batch(2) == second
  expect ledger.batch(each(0, 3, -1, Int.min_value())) is none
}

test "withdrawing takes a top-up with no statement now, and a rider who's left out keeps theirs" {
  var ledger = Ledger()
  _ = ledger.run(given([("imran", rider([5])), ("asha", rider([5]))]), 5, 5)
  expect ledger.run(given([("asha", rider([]))]), 5, 5, withdraw: true).payments == [
    Payment {
      rider: "asha",
      pay: 0,
      overpaid_before: 0,
      overpaid: 300,
      days: [Change { date: january(5), top_up: 0, was: 300 }],
    },
  ]
  expect ledger.accounts["imran"].top_ups == 300
}

fn lost(id: Str, day: Int) -> LostDay { LostDay { rider: id, date: january(day) } }

test "a refusal names each chosen day that would lose its guarantee, earliest first" {
  all_week: List<(Text, Rider)> = [("imran", rider([4, 5, 6, 7, 8])), ("asha", rider([5, 6]))]
  var ledger = Ledger()
  _ = ledger.run(given(all_week), 7, 8)
  _ = ledger.run(given(all_week), 4, 6)
  expect ledger.pay(
    given([("asha", rider([5])), ("imran", rider([6]))]),
    dates(5, 7),
  ) fails GuaranteesLost { days: [lost("asha", 6), lost("imran", 5), lost("imran", 7)] }

  // A tier that guarantees ₹0 is no better than none.
  expect ledger.pay(given(all_week, 0), dates(8, 9)) fails GuaranteesLost {
    days: [lost("imran", 8)],
  }
}

test "a guarantee that's only reduced, or that the earnings now reach, needs no withdrawing" {
  var ledger = Ledger()
  _ = ledger.run(given([("asha", rider([5]))]), 5, 5)
  expect ledger.run(given([("asha", rider([5]))], 0.01), 5, 5).payments[0].overpaid == 299.99

  busy = Rider {
    ..rider([5]),
    deliveries: [Delivery { span: span(at(5, 12), at(5, 13)), pay: 300 }],
  }

  expect ledger.run(given([("asha", busy)]), 5, 5).payments[0].overpaid == 300

  // The day has no top-up left to lose.
  expect ledger.run(given([("asha", rider([]))]), 5, 5).payments.is_empty()
}

test "accounts are in the order first listed, and not first seen" {
  var ledger = Ledger()
  riders: List<(Text, Rider)> = [("ravi", rider([])), ("meena", rider([6])), ("asha", rider([5]))]
  _ = ledger.run(given(riders), 5, 5)
  _ = ledger.run(given(riders), 6, 6)
  expect ledger.accounts.keys() == ["asha", "meena"]
}

test "amounts that are too large to add up are refused" {
  most: Amount = 90_000_000_000_000_000
  expect Ledger().pay(given([("a", rider([5, 6]))], most), dates(5, 6)) fails TooLarge.top_ups("a")
  expect Ledger()
    .pay(given([("a", rider([5])), ("b", rider([5]))], most), dates(5, 5)) fails TooLarge.batch

  // As without a ledger, it needn't be on a chosen date.
  trip = Delivery { span: span(at(4, 12), at(4, 13)), pay: most }
  expect Ledger().pay(
    given([("a", Rider { slots: [], deliveries: [trip, trip] })]),
    dates(5, 5),
  ) fails TooLarge.earnings("a", EarningsOverflow { date: january(4) })
}

// The day starts at this hour, so earlier work has the date before.
fn starting_at(hour: Int, input: Input) -> Input {
  Input { ..input, scheme: Scheme { ..input.scheme, day_start: hour * 60 } }
}

fn overlap(id: Str, chosen: Int, recorded: Int) -> Overlap {
  Overlap { rider: id, chosen: january(chosen), recorded: january(recorded) }
}

test "minutes that move to another day are refused, until the dates cover both" {
  early = given([("asha", rider([6], 1)), ("ravi", rider([6])), ("imran", rider([6], 2))])
  var ledger = Ledger()
  _ = ledger.run(early, 6, 6)
  expect ledger.pay(starting_at(5, early), dates(5, 5)) fails MinutesShared {
    overlaps: [overlap("asha", 5, 6), overlap("imran", 5, 6)],
  }

  widened = ledger.run(starting_at(5, early), 5, 6, withdraw: true)
  expect widened.total == 0 and widened.payments.map(it => it.days.size) == [2, 2]
}

test "the first rider with too large an amount is named, ahead of any other refusal" {
  most: Amount = 90_000_000_000_000_000
  trip = Delivery { span: span(at(4, 12), at(4, 13)), pay: most }
  earns_too_much: (Text, Rider) = ("a", Rider { slots: [], deliveries: [trip, trip] })
  is_owed_too_much: (Text, Rider) = ("b", rider([4, 5]))
  var ledger = Ledger()
  _ = ledger.run(given([("asha", rider([6], 1)), ("imran", rider([5]))]), 5, 6)

  // Asha's minutes would be shared, and Imran would lose his guarantee.
  others: List<(Text, Rider)> = [("asha", rider([6], 1)), ("imran", rider([]))]
  a_first = starting_at(5, given(others + [earns_too_much, is_owed_too_much], most))
  b_first = starting_at(5, given(others + [is_owed_too_much, earns_too_much], most))
  expect ledger.pay(a_first, dates(4, 5)) fails TooLarge.earnings("a", EarningsOverflow {
    date: january(4),
  })

  expect ledger.pay(b_first, dates(4, 5)) fails TooLarge.top_ups("b")
}

test "one minute is enough, whichever days it's on" {
  long = Rider { slots: [span(at(5, 11), at(8, 11, 1))], connections: [span(at(5, 11), at(9, 0))] }
  var ledger = Ledger()
  _ = ledger.run(given([("asha", rider([7, 8, 9]))]), 7, 9)
  expect ledger.pay(given([("asha", long)]), dates(5, 5)) fails MinutesShared {
    overlaps: [overlap("asha", 5, 7), overlap("asha", 5, 8)],
  }
}

test "a day with no top-up, or another rider's day, holds no minutes" {
  var ledger = Ledger()
  _ = ledger.run(given([("asha", rider([6], 1))]), 6, 6)
  expect ledger.run(starting_at(5, given([("ravi", rider([6], 1))])), 5, 5).total == 300
  expect ledger.run(starting_at(5, given([("asha", rider([6], 1))], 0)), 5, 5).total == 0

  _ = ledger.run(given([("asha", rider([6], 1))], 0), 6, 6, withdraw: true)
  expect ledger.run(starting_at(5, given([("asha", rider([6], 1))])), 5, 5).payments.size == 1
}

test "an empty batch still remembers where a day's minutes are now" {
  var ledger = Ledger()
  _ = ledger.run(given([("asha", rider([6], 1))]), 6, 6)
  expect ledger.run(given([("asha", rider([6], 20))]), 6, 6).payments.is_empty()
  expect ledger.run(starting_at(5, given([("asha", rider([6], 1))])), 5, 5).total == 300
  expect ledger.pay(
    starting_at(23, given([("asha", rider([6], 20))])),
    dates(5, 5),
  ) fails MinutesShared { overlaps: [overlap("asha", 5, 6)] }
}

fn corrected_ledger() -> Ledger {
  var ledger = Ledger()
  _ = ledger.run(given([("ravi", rider([5, 6])), ("asha", rider([6]))]), 5, 6)
  _ = ledger.run(given([("ravi", rider([6], 12))]), 5, 6, withdraw: true)
  ledger
}

test "a saved ledger reads back" {
  ledger = each(Ledger(), corrected_ledger())
  expect Ledger.from_bytes(ledger.to_bytes()) is some(back)
    and back == ledger
    and back.accounts.keys() == ledger.accounts.keys()
}

test "a ledger that's cut short, added to or changed in any bit is damaged" {
  saved = corrected_ledger().to_bytes()
  expect Ledger.from_bytes(concat([saved, "\n"])) is none
  for position in 0..saved.size {
    expect Ledger.from_bytes(saved[..position]) is none
    expect Ledger.from_bytes(List.filled(position, u8(0))) is none
    for bit in 0..8 {
      var changed = copy saved
      changed[position] ^= u8(1 << bit)
      expect Ledger.from_bytes(changed) is none
    }
  }
}
