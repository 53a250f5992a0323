#!/bin/sh
# Adds the library to a new project, as its users would, and calls it from there.
set -eu

library=$(cd "$(dirname "$0")/.." && pwd)
stet new payroll tool empty
cd payroll
stet add "$library" acme/guarantees
cp "$library/examples/tuesday.json" src/

cat > src/main.stet <<'END'
import time
import acme/guarantees { Dates, Delivery, Instant, Ledger, Minutes, Rider, Scheme, Tier }

const tuesday: Str = embed "tuesday.json"

fn at(time_of_day: Str) -> Instant {
  time.parse("2027-01-05T{time_of_day}+05:30") else panic("that's a timestamp")
}

fn main() {
  given = guarantees.parse(tuesday)
  for id, rider in given.riders {
    for statement in guarantees.settle(given.scheme, rider) {
      Console.print("{id} is owed {statement.top_up} for {statement.day.date}")
    }
  }

  // It refuses the same files as the command.
  _ = guarantees.parse(tuesday.replace("06T01:10", "06T08:00")) catch e {
    guarantees.RecordsTooLong(refused) = e else fail e
    for record in refused.records {
      Console.print("{record.rider else "the company"}'s {record.kind.name} is too long")
    }
  }

  _ = guarantees.parse(tuesday.replace(`"pay": 1`, `"id": "A17", "pay": 1`)) catch e {
    guarantees.DeliveriesRepeated(refused) = e else fail e
    for repeat in refused.deliveries { Console.print("{repeat.rider} repeats {repeat.id}") }
  }

  // A caller can also build the records without any JSON.
  slot = guarantees.minutes_touched(at("11:00:00"), at("15:00:00")) else panic("it takes time")
  trip = guarantees.minutes_touched(at("14:40:30"), at("15:04:30")) else panic("it takes time")
  rest = guarantees.minutes_filled(at("11:59:30"), at("12:20:30")) else panic("it fills a minute")
  scheme = Scheme {
    tiers: [Tier { name: "Bronze", guarantee: 300, min_minutes: 240 }],
    peaks: Minutes.of([]),
    suspensions: Minutes.of([]),
  }

  deliveries: List<Delivery> = [Delivery { span: trip, pay: 80 }]
  rider = Rider { slots: [slot], connections: [slot], deliveries, breaks: [rest] }
  statement = guarantees.settle(scheme, rider)[0]
  absence = statement.higher_tiers[0].absences[0].span
  Console.print("{statement.qualifying.count()} min, away at {guarantees.timestamp(absence.start)}")

  // A tier can ask for deliveries too.
  busy = Tier { name: "Busy", guarantee: 300, min_minutes: 200, min_deliveries: 3 }
  shortfall = guarantees.settle(Scheme { ..scheme, tiers: [busy] }, rider)[0].higher_tiers[0]
  Console.print("{statement.deliveries} delivery, {shortfall.deliveries_short} short")

  // It keeps a ledger with no files. Imran's tier turns out to guarantee less.
  day = statement.day.date
  (paid, first) = Ledger.new().pay(given, Dates { from: day, to: day })
  kept = Ledger.from_bytes(paid.to_bytes()) else panic("it isn't damaged")
  corrected = guarantees.parse(tuesday.replace(`"guarantee": 550`, `"guarantee": 505`))
  (after, second) = kept.pay(corrected, first.dates)
  Console.print("batches pay {first.total} and {second.total}")
  for id, account in after.accounts { Console.print("{id} is overpaid {account.overpaid()}") }

  // With no tiers, both would lose their guarantees, which the caller has to ask for.
  emptied = guarantees.Input { ..given, scheme: Scheme { ..given.scheme, tiers: [] } }
  _ = after.pay(emptied, first.dates) catch guarantees.GuaranteesLost(refused) {
    for lost in refused.days { Console.print("{lost.rider} would lose {lost.date}") }
  }

  (_, third) = after.pay(emptied, first.dates, withdraw: true)
  Console.print("withdrawing leaves {third.payments.map(it => it.overpaid)} overpaid")
}
END

cat > expected <<'END'
asha is owed 374.50 for 2027-01-05
imran is owed 140.00 for 2027-01-05
meena is owed 0.00 for 2027-01-05
meena's delivery is too long
asha repeats A17
meena repeats A17
225 min, away at 2027-01-05T12:00:00+05:30
1 delivery, 2 short
batches pay 514.50 and 0.00
asha is overpaid 0.00
imran is overpaid 45.00
asha would lose 2027-01-05
imran would lose 2027-01-05
withdrawing leaves [374.50, 140.00] overpaid
END
stet run src/main.stet > out
diff expected out
