# Rider peak hour guarantees

A grocery company promises its delivery riders minimum earnings for a day, if they stay available through the slots that they book. This is a library, with a small command, that works out what that promise comes to.

The guarantees come in *tiers*, such as ₹300 for four hours. For each rider's working day, the program rebuilds the time that qualifies, picks the best tier earned, and computes the *top-up* that brings the rider's earnings up to its guarantee. That's called *settling* the day, and its *statement* also lists the minutes that cost each higher tier. The program can keep a *ledger* of what's been paid, so that a corrected day pays only the difference.

## Settling a day and paying it
Run `stet build` in this folder, which writes the command to tmp/main. [examples/tuesday.json](examples/tuesday.json) has a company's tiers and three riders' records for one day. This settles it:

    $ tmp/main examples/tuesday.json
    asha, 2027-01-05: Gold (₹800.00), earned ₹425.50, top-up ₹374.50
      480 min booked, 500 min qualified, 300 of them at peak
    imran, 2027-01-05: Silver (₹550.00), earned ₹410.00, top-up ₹140.00
      480 min booked, 435 min qualified, 265 of them at peak
      Gold (₹800.00) needed 15 min more at peak. It was lost in:
        12:30 to 12:50, 20 min offline at peak
        20:00 to 20:15, 15 min on a break at peak
    meena, 2027-01-05: Bronze (₹300.00), earned ₹320.00, top-up ₹0.00
      240 min booked, 250 min qualified, 60 of them at peak
      Silver (₹550.00) was out of reach of the slots booked
      Gold (₹800.00) was out of reach of the slots booked

To pay the day, name a ledger and the dates. The command records a numbered *batch* of payments, and prints it for payroll to send. Only the first payment takes `--new`, which starts the ledger:

    $ tmp/main --ledger tmp/paid.ledger --new --pay --from 2027-01-05 --to 2027-01-05 examples/tuesday.json
    Batch 1, 2027-01-05 to 2027-01-05: ₹514.50 to pay
    asha: pay ₹374.50
      2027-01-05: top-up ₹374.50, was ₹0.00
    imran: pay ₹140.00
      2027-01-05: top-up ₹140.00, was ₹0.00

Before you pay real riders, read [The daily run](#the-daily-run). The last two sections say [what's proved](#whats-proved) and [what's only tested](#whats-only-tested).

## How a guarantee is earned
Every minute of a delivery qualifies, even outside a slot. Any other minute has to be booked. It then qualifies if the company had suspended work, even for a rider who never came. Otherwise the rider mustn't be on a break, and has to be either connected or in a brief signal loss that's forgiven.

By default, a signal loss is brief if it lasts no more than 5 minutes, and each day has an *allowance* of 30 forgiven minutes. The allowance goes only to booked minutes that wouldn't otherwise qualify, at peak first and then earliest first.

Time is counted in whole minutes, and seconds are rounded in the rider's favor. Even a second of a connection, a delivery or a suspension counts as all of that minute. A minute is in a break only if all of it is, in one record or several.

A tier asks for a number of qualifying minutes. It may also ask for minutes at a meal-time peak, for a share of the booking and for deliveries. [NOTES.md](NOTES.md) has the finer points, such as where a working day ends.

### Asking for deliveries
A day needs at least a tier's `min_deliveries` to earn it, along with its minutes. Each listed delivery counts as one, for the day that gets its pay, so one that's entered late may lift a day to a higher tier. A higher tier that lacked deliveries gets one line, with no absences under it:

    Silver (₹550.00) needed 1 more delivery
    Gold (₹800.00) needed 3 more deliveries and 15 min more at peak

With `--json`, such a tier has `deliveries_short`, and its `absences` are empty. The field is left out otherwise.

**`min_deliveries` is waived on a day with any booked minute under suspension,** since a suspension must never cost a guarantee, and nothing says how many deliveries it stopped. If the day's tier asks for more than were made, the difference is given just under the line of minutes:

    4 deliveries waived for a suspension

With `--json`, it's `deliveries_waived`, which is left out if there were none. In the library, it's a statement's `deliveries_waived()`.

## The daily run
To pay Tuesday, give its date as both `--from` and `--to`, as above. **The file needs every record that touches that working day or the working day on either side,** including the slots that were rained off. The days on each side decide where Tuesday begins and ends. Without them, a delivery that runs into the next day's slot counts toward both days. If a slot, a break or a run of deliveries lasts over a day, give it the day beyond that too.

Take care over three more things, since the program gives no warning of them:
- **A working day may not be the calendar day.** With `day_starts_at` of `"18:00"`, Tuesday's run needs the records from 18:00 on Monday to 18:00 on Thursday. Those for Monday to Wednesday by the calendar may give a wrong top-up.
- **After `day_starts_at` changes, pay the day before again,** or a shift may go unpaid. A change from `"00:00"` to `"06:00"` moves Wednesday's slot of 01:00 to 05:00 into Tuesday, so Wednesday's run doesn't pay for it.
- **List the peaks for every date.** On a date with none, a tier that needs them is called out of reach of the slots booked.

### Correcting a day
To correct a day, pay it again. Here one of Imran's deliveries turns out to have paid ₹45 more. Nothing is taken back, so that's carried as overpaid, and comes out of what he's next owed:

    $ sed 's/"pay": 190/"pay": 235/' examples/tuesday.json > tmp/corrected.json
    $ tmp/main --ledger tmp/paid.ledger --pay --from 2027-01-05 --to 2027-01-05 tmp/corrected.json
    Batch 2, 2027-01-05 to 2027-01-05: ₹0.00 to pay
    imran: pay ₹0.00, overpaid ₹45.00
      2027-01-05: top-up ₹95.00, was ₹140.00
    $ tmp/main --ledger tmp/paid.ledger --totals
    asha: top-ups ₹374.50, paid ₹374.50, overpaid ₹0.00
    imran: top-ups ₹95.00, paid ₹140.00, overpaid ₹45.00

**The input is taken as the whole truth about its riders on the chosen dates.** So never give it just the late records. Give it all of those riders' records, with the day on either side as above, and `--preview` first. Riders who aren't in the file, and other dates, are left alone.

A run is refused if a late record has moved minutes into a chosen day's top-up, and they already support one outside the chosen dates. The message names every such rider and both dates. Widen the dates to cover both, and widen the records too, with the day on either side.

If a rider in the file has a recorded top-up on a chosen date, and now has no statement for it or a guarantee of ₹0, `--pay` and `--preview` refuse the run, and name every such rider and date. If that's what you mean, add `--withdraw`, which goes only with those two. Those days' top-ups then become ₹0, and what was paid for them comes out of the riders' later top-ups. Shared minutes are checked first, and `--withdraw` doesn't lift that refusal.

**The check on a lost guarantee has a limit.** A correction is settled on its own file's tiers, peaks, suspensions and settings, and not on those that the day was first paid on. A guarantee that's only reduced isn't refused, so a slip can still take a day from Gold to Bronze. Nor is a top-up that falls to ₹0 because the earnings now reach the guarantee.

### Finding a batch again
**Pay each batch number once,** and keep track of the numbers that you've paid. A batch is recorded before it's printed, so a `--pay` that was killed, or that exits with 3 or 141, may have recorded one that nobody saw, and running it again would pay nothing. Find it in the list, print it as it was recorded, and pay from that:

    $ tmp/main --ledger tmp/paid.ledger --batches
    Batch 1, 2027-01-05 to 2027-01-05: ₹514.50 to pay
    Batch 2, 2027-01-05 to 2027-01-05: ₹0.00 to pay
    $ tmp/main --ledger tmp/paid.ledger --batch 1
    Batch 1, 2027-01-05 to 2027-01-05: ₹514.50 to pay
    asha: pay ₹374.50
      2027-01-05: top-up ₹374.50, was ₹0.00
    imran: pay ₹140.00
      2027-01-05: top-up ₹140.00, was ₹0.00

Don't guess the number, since an empty batch uses one, and so does anyone else's run.

### What could pay a day twice
- The ledger is one binary file with a checksum. Back it up, but only ever pay from the latest copy, since an older one would pay the later batches again. Nothing checks that it's the latest, and a hard link to a ledger becomes an older copy at the next `--pay`.
- Nothing checks that two riders' ids aren't the same person.
- Without a ledger, nothing is remembered between runs. A date that's chosen in two runs is printed in both, and nothing checks across them that a minute is counted only once.

## The input
The input is one JSON object, as in [examples/tuesday.json](examples/tuesday.json). A span is `{"start": …, "end": …}`, in RFC 3339 with an offset. Spans may overlap, and be in any order.

| Field | What it holds |
|-|-|
| `tiers` | Each tier has a `name`, a `guarantee` in rupees and `min_minutes`. It may also have `min_peak_minutes`, `min_deliveries`, and `min_booked_percent`, which asks for qualifying minutes as a share of those booked. Those three are whole numbers, and 0 by default. |
| `peaks` | These are the spans of the meal-time peaks, on every date. |
| `riders` | Each rider has an `id`, which may be listed only once, and spans for `slots`, `connections`, `deliveries` and optionally `breaks`. A delivery also has its `pay`, and may have an `id`. |

The other fields are optional:

| Field | Default | What it holds |
|-|-|-|
| `suspensions` | `[]` | These are the spans in which the company stopped work, for every rider in the file. |
| `day_starts_at` | `"00:00"` | A working day starts at this time in India. |
| `forgiven_gap_minutes` | 5 | This is the longest signal loss that's forgiven, not counting any break in it. |
| `forgiven_minutes_per_day` | 30 | This is the allowance for one rider's working day. It may be 0. |

Each kind of span has a longest length, which catches one that was left open or has a mistyped date. A file with a longer one is invalid, and the message names every such record by its kind, its start and any rider. These optional fields set the limits, which have to be at least 1:

| Field | Default |
|-|-|
| `longest_delivery_minutes` | 180 |
| `longest_break_minutes`, `longest_peak_minutes` | 480 |
| `longest_slot_minutes` | 960 |
| `longest_connection_minutes`, `longest_suspension_minutes` | 1440 |

A delivery's `id` is text that isn't blank, and is compared exactly. If one rider has two deliveries with the same id, the file is invalid, and the message names every such rider and id. Different riders may share one. **Deliveries without ids are still each believed,** so one that's sent twice is counted twice.

## The command
The command reads the file that it's given, or else standard input. Without a ledger, it prints statements. `--from` and `--to` keep only those dated within them, inclusive, and either may be left out. The whole file is still checked and used. If no statement is left, the run prints nothing and exits with 0.

`--ledger FILE` needs exactly one of these options. The first two need both dates, and the others take no input or dates.

| Option | What it does |
|-|-|
| `--pay` | It records the next batch for `--from` to `--to`, even an empty one, and then prints it. |
| `--preview` | It answers as `--pay` would, and records nothing. |
| `--batch N` | It prints that batch again. |
| `--batches` | It prints the heading line of every batch, empty ones too, in order. |
| `--totals` | It prints the top-ups, paid and overpaid of each rider that any batch listed. |

With `--json`, each statement is one line of JSON. A batch is a line for each listed rider, with `batch`, `rider`, `pay`, `overpaid_before`, `overpaid` and `days`, each of which has `date`, `top_up` and `was`. So an empty batch prints nothing. A line of `--batches` is like `{"batch":2,"from":"2027-01-05","to":"2027-01-05","total":0.00}`. A line of totals has `rider`, `top_ups`, `paid` and `overpaid`.

| Exit code | What it means |
|-|-|
| 1 | The input is invalid, or the run would share minutes or lose a paid day's whole guarantee. No statement or batch is printed. |
| 2 | An option or a date is wrong, the options don't go together, `--from` is later than `--to`, or a file can't be read. It also means an unknown batch, a damaged ledger, a missing one without `--new` or an existing one with it. |
| 3 | Output was lost, or the ledger couldn't be written. Its folder has to be writable too. |
| 141 | The output went to a pipe that was closed. |

### Speed
A week of 10,000 riders (245 MB) takes under a second and 450 MB of memory, or 530 MB with an id on every delivery. One rider's time grows with the square of their history, from 0.3 seconds for ten years to 40 for a hundred.

Each `--pay` reads and rewrites the whole ledger, so its cost grows with the ledger. With three months of 10,000 riders, and ten separate stretches of qualifying time in every day, the file is 110 MB, and a daily run takes about a second and 600 MB. With 80 stretches in every day, that's 750 MB, 8 seconds and 3 GB.

## The library
Add it to a project with `stet add DIR acme/guarantees`, using any scope in place of `acme`. [guarantees.stet](guarantees.stet) lists what it offers. `settle(scheme, rider)` returns a `Statement` for each working day. `minutes_touched` and `minutes_filled` turn real times into spans of minutes, or `parse` reads the JSON above, and refuses the same files as the command does when it reads them:

```stet
import io
import acme/guarantees

fn main() {
  given = guarantees.parse(io.read("tuesday.json"))
  for id, rider in given.riders {
    for statement in guarantees.settle(given.scheme, rider) {
      Console.print("{id} is owed {statement.top_up} for {statement.day.date}")
    }
  }
}
```

A `Ledger` does the same reckoning as `--ledger`, with no files. `pay` returns the new ledger and its batch, and to preview, keep the ledger that you had. It fails with `MinutesShared`, `GuaranteesLost` or `TooLarge` where the command exits with 1, and `pay(given, dates, withdraw: true)` is `--withdraw`. Store `to_bytes()` before you pay anyone, and read it with `Ledger.from_bytes`. It's up to you to keep two callers from paying from the same copy.

```stet
(ledger, batch) = guarantees.Ledger.new().pay(given, guarantees.Dates { from, to })
for payment in batch.payments { Console.print("pay {payment.rider} {payment.pay}") }
for id, account in ledger.accounts { Console.print("{id} is overpaid {account.overpaid()}") }
```

## What's proved
`stet prove --thorough` proves these for every input. What's said of statements holds for every call of `settle` that returns, and it refuses a rider only if their pay is too large to add up. What's said of a ledger holds for one that began as `Ledger.new()`, after any calls of `pay`.

### The four promises of [SPEC.md](SPEC.md)
1. **Time spent on a delivery always qualifies, even with no signal.** Every microsecond of a delivery is in a minute that qualifies on some day.
2. **A company suspension never costs a rider a guarantee.** Every booked microsecond of one is in a minute that qualifies. With the same slots and deliveries, adding a suspension never lowers a day's guarantee or top-up, whether or not the rider stays online through it. If it also stops deliveries, every day still keeps its guarantee, but that's proved only for deliveries that lie wholly in booked, suspended minutes. Losing any other can cost a guarantee, as when it would have run past the end of the slot.
3. **No minute supports two top-ups.** No minute qualifies on two of a rider's days in one run, or supports two of their top-ups in a ledger, whichever runs recorded them.
4. **Earnings plus the top-up reach the guarantee exactly when they fell short.** Otherwise the top-up is 0. A day's earnings are the pay of the deliveries that start in it, and each delivery is counted for exactly one day.

### The rest of a statement
- **Each statement is for one whole working day,** as [NOTES.md](NOTES.md) defines it. No date is repeated, and every booked minute is on a statement. A day lasts over 24 hours only while the rider is booked or delivering.
- **The qualifying minutes are exactly those of [the rule above](#how-a-guarantee-is-earned).** No day is forgiven more than its allowance. Until that's used up, every booked minute of a brief signal loss qualifies, unless it's in a break.
- **The tier is the best that the day earned.** No day gets one with fewer deliveries than it asks for, unless a booked minute was suspended, and then the deliveries waived are just those that it went without.
- **Every higher tier is explained truly.** It's marked as in reach just when the booking could have given it its minutes. Each listed minute was booked and didn't qualify, and is rightly called a break or offline, and at peak or not. Settling again, with the rider connected and off their break in those minutes, earns the tier. If none are listed, no connections or breaks would have earned it.
- **The listed minutes are the ones that mattered.** They're listed only for a tier that was in reach and lacked no deliveries. They're all the missed peak minutes, and the other missed minutes too if the day was more minutes short in all than at peak.
- **The minutes and deliveries short are exact.** That many more would meet the tier's conditions, and one fewer wouldn't. Less time online might have done, since a shorter signal loss may be forgiven. A day with no booking has no counts of minutes, since no number would do.

### Reading a file
These start from the values that Stet's JSON reader finds in the file.
- **A well-formed file is refused just when it should be,** which is when a record is over its longest length, a rider is listed twice, or two of a rider's deliveries have the same id. A refusal for long records or repeated deliveries holds all of them, and no others. An accepted file keeps every rider, tier and pay, and each setting that `settle` uses.
- **Seconds are rounded as described above.** Rounding takes no booked time outside a break from between two connections that are no further apart than `forgiven_gap_minutes`, unless that day's whole allowance was used. Leaving a break out of a loss is proved only in whole minutes, so a minute that's only partly in a break is part of the loss.

### The ledger
- **A run brings just its own riders and dates up to date,** with the top-ups and minutes that `settle` gives for its input. It adds one batch, with the next number, and leaves the earlier ones as they were.
- **A batch pays the differences,** less what the rider was overpaid, or else nothing, and the rest is carried. It lists a rider once if a top-up changed, with just the changed days, and otherwise not at all. Its total adds up its payments.
- **A rider has been paid exactly their recorded top-ups plus what they're overpaid.** No batch takes money from them, or pays them and leaves them overpaid.
- **Repeating the latest run pays nothing.** An older run may pay again, since it undoes any later corrections to its days.
- **A day with a recorded top-up keeps one,** unless the run withdraws, or the day still has a guarantee and the rider's earnings now reach it.
- **A refusal for shared minutes or a lost guarantee is true.** It holds every such rider and date, and no other.
- **A ledger reads back from its bytes as it was.**

### What the command prints and saves
- **Only `--pay` writes a file,** and it prints a batch only once the save has succeeded. A run withdraws just when it's given `--withdraw`.
- **Nothing is left out of a report or the list of batches.** Without a ledger, a run that succeeds prints each statement for the chosen dates once, in order, and nothing else. Invalid input prints none, and the dates have no say in what a statement says or in whether the input is refused. The list has a heading for each batch that it's given, once and in order.
- **The amounts that are printed are the ones worked out.** Each line of `--json` reads back with its own amounts, and a statement's has its own rider, date, tiers and counts too. A day's text has the statement's own earnings and top-up.

It's also proved that no sum or index in this project's code goes out of range.

## What's only tested
`stet test --thorough --scripts` runs the tests. They compare `settle`, and what the command prints for files with odd seconds, with a separate minute-by-minute model. A second model keeps a ledger while records come and go. The following rest on tests alone.
- **The input and the options are read rightly.** That covers the JSON fields' names and defaults, which files are malformed, India's offset from UTC, reading the options and their dates, and which file is read.
- **The output is worded and ordered rightly.** That covers the times of an absence, the rest of the text of statements, batches and totals, the messages and the exit codes. It also covers which of two tiers that pay the same is named, the order of higher tiers, absences and a ledger's riders, and that no absence or repeated id is listed twice.
- **Daily runs agree with one run of the whole history,** when each has the working day on either side.
- **A batch is recorded whole or not at all** through a kill, a power cut or a failing disk. A refused run records nothing, and two runs at once take turns.
- **A missing, existing or damaged ledger is refused** when it should be, and a run is refused as too large only when it is.
- **The proved parts are joined up rightly.** The command carries out the job that its options ask for, in their format. It saves the ledger that `pay` returned and prints all of its batch, and `--batches` lists the ledger that it read. The functions in [guarantees.stet](guarantees.stet) pass each call on to the proved ones.
