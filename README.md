# Rider peak hour guarantees

A library, with a small command, that works out delivery riders' guaranteed minimums. For each rider's working day, it rebuilds the qualifying time, picks the best tier earned, computes the top-up over actual earnings, and lists the minutes that cost each higher tier. It can keep a ledger of what's been paid, and pay only the difference.

## The command
    stet build
    tmp/main examples/tuesday.json

Among other riders, that prints:

    imran, 2027-01-05: Silver (₹550.00), earned ₹410.00, top-up ₹140.00
      480 min booked, 435 min qualified, 265 of them at peak
      Gold (₹800.00) needed 15 min more at peak. It was lost in:
        12:30 to 12:50, 20 min offline at peak
        20:00 to 20:15, 15 min on a break at peak

With no file, it reads standard input. With `--json`, it prints a line of JSON for each rider's day. It exits with 1 for invalid input, and then prints no statements, with 2 for a wrong option, a bad date, a `--from` that's later than `--to` or a file that can't be read, and with 3 if output was lost, or 141 if it went to a pipe that was closed.

The input is one JSON object, as in [examples/tuesday.json](examples/tuesday.json). A span is `{"start": …, "end": …}`, in RFC 3339 with an offset. Spans may overlap, and be in any order.

| Field | Holds |
|-|-|
| `tiers` | Each has a `name`, a `guarantee` in rupees and `min_minutes`. It may also have `min_peak_minutes`, `min_deliveries`, and `min_booked_percent`, which asks for qualifying minutes as a share of those booked. Those three are whole numbers, and 0 by default |
| `peaks` | The spans of the meal-time peaks |
| `suspensions` | Optional. The spans in which the company stopped work, for every rider in the file |
| `forgiven_gap_minutes` | Optional. The longest signal loss that's forgiven, not counting any break in it. It's 5 by default |
| `forgiven_minutes_per_day` | Optional. The allowance, which is the most minutes of brief signal loss that are forgiven on one rider's working day. It's 30 by default, and may be 0 |
| `longest_delivery_minutes`, `longest_slot_minutes` | Optional. They're 180 and 960 by default, and at least 1. A file with a longer delivery or slot is invalid, and the message names every such record by its rider, kind and start |
| `longest_connection_minutes`, `longest_break_minutes` | Optional. The same for a connection and a break. They're 1440 and 480 by default |
| `longest_suspension_minutes`, `longest_peak_minutes` | Optional. The same for a suspension and a peak, which are named by kind and start. They're 1440 and 480 by default |
| `day_starts_at` | Optional. When a working day starts in India, which is `"00:00"` by default |
| `riders` | Each has an `id`, and spans for `slots`, `connections`, `deliveries` and optionally `breaks`. A delivery also has its `pay`, and may have an `id` |

A delivery's `id` is text that isn't blank, and is compared exactly. If one rider has two deliveries with the same id, the file is invalid, and the message names every such rider and id. Different riders may share one. **Deliveries without ids are still each believed,** so one that's sent twice is counted twice.

### Asking for deliveries
A day needs at least a tier's `min_deliveries` to earn it, along with its minutes. Each listed delivery counts as one, for the day that gets its pay, so one that's entered late may lift a day to a higher tier. A higher tier that lacked deliveries gets one line, with no absences under it:

    Silver (₹550.00) needed 1 more delivery
    Gold (₹800.00) needed 3 more deliveries and 15 min more at peak

With `--json`, such a tier has `deliveries_short`, and its `absences` are empty. The field is left out otherwise.

**`min_deliveries` is waived on a day with any booked minute under suspension,** since a suspension must never cost a guarantee, and nothing says how many deliveries it stopped. If the day's tier asks for more than were made, the difference is given just under the line of minutes:

    4 deliveries waived for a suspension

With `--json`, it's `deliveries_waived`, which is left out if there were none. In the library, it's a statement's `deliveries_waived()`.

### A daily run
`--from` and `--to` print only the statements dated within them, inclusive, and either may be left out. The whole file is still checked and used. If no statement is left, the run prints nothing and exits with 0. To pay Tuesday, give it every record that touches Monday, Tuesday or Wednesday, including the slots that were rained off:

    tmp/main --json --from 2027-01-05 --to 2027-01-05 monday-to-wednesday.json

The days on each side decide where Tuesday begins and ends. Without them, a delivery that runs into the next day's slot counts toward both days. If a slot, a break or a run of deliveries lasts over a day, give it the day beyond that too.

Without a ledger, nothing is remembered between runs, so a date that's chosen in two runs is printed in both.

### The ledger
`--ledger FILE` keeps a record of what's been paid. It needs exactly one of these:

| Option | Does |
|-|-|
| `--pay` | Records the next batch for `--from` to `--to`, even an empty one, and then prints it in place of statements |
| `--preview` | Answers as `--pay` would, and records nothing |
| `--batch N` | Prints that batch again. It takes no input or dates |
| `--batches` | Prints the heading line of every batch, empty ones too, in order. It takes no input or dates |
| `--totals` | Prints the top-ups, paid and overpaid of each rider that any batch listed. It takes no input or dates |

**The input is taken as the whole truth about its riders on the chosen dates.** So never give it just the late records. Give it all of those riders' records, with the day on either side as above, and `--preview` first. Riders who aren't in the file, and other dates, are left alone.

If a rider in the file has a recorded top-up on a chosen date, and now has no statement for it or a guarantee of ₹0, `--pay` and `--preview` refuse the run, and name every such rider and date. If that's what you mean, add `--withdraw`, which goes only with those two. Those days' top-ups then become ₹0, and what was paid for them comes out of the riders' later top-ups.

**That check has a limit.** A correction is settled on its own file's tiers, peaks, suspensions and settings, and not on those that the day was first paid on. A guarantee that's only reduced isn't refused, so a slip can still take a day from Gold to Bronze. Nor is a top-up that falls to ₹0 because the earnings now reach the guarantee.

The first payment starts the ledger, with `--new`:

    $ tmp/main --ledger paid.ledger --new --pay --from 2027-01-05 --to 2027-01-05 examples/tuesday.json
    Batch 1, 2027-01-05 to 2027-01-05: ₹514.50 to pay
    asha: pay ₹374.50
      2027-01-05: top-up ₹374.50, was ₹0.00
    imran: pay ₹140.00
      2027-01-05: top-up ₹140.00, was ₹0.00

To correct a day, pay it again. Here one of Imran's deliveries turns out to have paid ₹45 more. Nothing is taken back, so that's carried as overpaid, and comes out of what he's next owed:

    $ sed 's/"pay": 190/"pay": 235/' examples/tuesday.json > corrected.json
    $ tmp/main --ledger paid.ledger --pay --from 2027-01-05 --to 2027-01-05 corrected.json
    Batch 2, 2027-01-05 to 2027-01-05: ₹0.00 to pay
    imran: pay ₹0.00, overpaid ₹45.00
      2027-01-05: top-up ₹95.00, was ₹140.00
    $ tmp/main --ledger paid.ledger --totals
    asha: top-ups ₹374.50, paid ₹374.50, overpaid ₹0.00
    imran: top-ups ₹95.00, paid ₹140.00, overpaid ₹45.00

A reprint is the batch as it was recorded:

    $ tmp/main --ledger paid.ledger --batch 1
    Batch 1, 2027-01-05 to 2027-01-05: ₹514.50 to pay
    asha: pay ₹374.50
      2027-01-05: top-up ₹374.50, was ₹0.00
    imran: pay ₹140.00
      2027-01-05: top-up ₹140.00, was ₹0.00

With `--json`, a batch is a line for each listed rider, with `batch`, `rider`, `pay`, `overpaid_before`, `overpaid` and `days`, each of which has `date`, `top_up` and `was`. So an empty batch prints nothing. A line of `--batches` is like `{"batch":2,"from":"2027-01-05","to":"2027-01-05","total":0.00}`. A line of totals has `rider`, `top_ups`, `paid` and `overpaid`.

- **Exit 1** also means that a paid day would lose its whole guarantee, as above. Or it means that a late record has moved minutes into a chosen day's top-up, which already support one outside the chosen dates. The message names every such rider and both dates. Widen the dates to cover both, and widen the records too, with the day on either side. That's checked first, and `--withdraw` doesn't lift it.
- **Exit 2** also means a missing ledger without `--new`, an existing one with it, a damaged one, an unknown batch or a wrong mix of options.
- **Exit 3** also means that the ledger couldn't be written. Its folder has to be writable too.

**Pay each batch number once,** and keep track of the numbers that you've paid. A batch is recorded before it's printed, so a `--pay` that was killed, or that exits with 3 or 141, may have recorded one that nobody saw, and running it again would pay nothing. Find lost batches from the list:

    $ tmp/main --ledger paid.ledger --batches
    Batch 1, 2027-01-05 to 2027-01-05: ₹514.50 to pay
    Batch 2, 2027-01-05 to 2027-01-05: ₹0.00 to pay

Print any that nobody has paid with `--batch N`, and pay from that. Don't guess the number, since an empty batch uses one, and so does anyone else's run.

The ledger is one binary file with a checksum. Back it up, but only ever pay from the latest copy, since an older one would pay the later batches again.

### Speed
A week of 10,000 riders (245 MB) takes under a second and 450 MB of memory, or 530 MB with an id on every delivery. One rider's time grows with the square of their history, from 0.3 seconds for ten years to 40 for a hundred.

Each `--pay` reads and rewrites the whole ledger, so its cost grows with the ledger. With three months of 10,000 riders, and ten separate stretches of qualifying time in every day, the file is 110 MB, and a daily run takes about a second and 600 MB. With 80 stretches in every day, that's 750 MB, 8 seconds and 3 GB.

## The library
Add it to a project with `stet add DIR acme/guarantees`, using any scope in place of `acme`. [guarantees.stet](guarantees.stet) lists what it offers. `settle(scheme, rider)` returns a `Statement` for each working day. `minutes_touched` and `minutes_filled` turn real times into spans of minutes, or `parse` reads the JSON above, and refuses the same files as the command does when it reads them:

```stet
import io
import acme/guarantees

fn main() {
  given = guarantees.parse(io.read("tuesday.json"))
  for id, rider in given.riders {
    for statement in guarantees.settle(given.scheme, rider) {
      Console.print("{id} is owed {statement.top_up} for {statement.day.date}")
    }
  }
}
```

A `Ledger` does the same reckoning as `--ledger`, with no files. `pay` returns the new ledger and its batch, and to preview, keep the ledger that you had. It fails with `MinutesShared`, `GuaranteesLost` or `TooLarge` where the command exits with 1, and `pay(given, dates, withdraw: true)` is `--withdraw`. Store `to_bytes()` before you pay anyone, and read it with `Ledger.from_bytes`. It's up to you to keep two callers from paying from the same copy.

```stet
(ledger, batch) = guarantees.Ledger.new().pay(given, guarantees.Dates { from, to })
for payment in batch.payments { Console.print("pay {payment.rider} {payment.pay}") }
for id, account in ledger.accounts { Console.print("{id} is overpaid {account.overpaid()}") }
```

## Which minutes qualify
Every minute of a delivery qualifies. Any other minute has to be booked, and then qualifies if work was suspended, or if the rider wasn't on a break and was connected, or in a brief signal loss that the day's allowance covers. [NOTES.md](NOTES.md) has the finer points.

## What's proved
These hold for every call of `settle` that returns. It refuses a rider only if their pay is too large to add up. Time is counted in whole minutes, so even a second of a connection, a delivery or a suspension counts as all of that minute.

**Days**
- Each statement is for one whole working day. It begins with a slot or a delivery, has the date of that minute, and ends just where [NOTES.md](NOTES.md) says. No date is repeated, and every booked minute is on a statement.
- A day only ends inside a slot where an earlier slot that overlaps it ends, and only ends inside a delivery if the next minute is booked. It only lasts over 24 hours while the rider is booked or delivering.

**Minutes**
- A day's qualifying minutes are exactly those of the rule above. Every minute of a delivery, and every booked minute of a suspension, qualifies on some day. So does every booked minute of a brief signal loss, unless it's in a break or that day's whole allowance was used. A loss is measured without the minutes on a break.
- Of a day's minutes with no connection, delivery or suspension at all, no more than the allowance qualify. The allowance goes only to booked minutes that wouldn't otherwise qualify, at peak first and then earliest first.
- No minute qualifies on two of a rider's days.

**Money**
- The tier is one that the day earned, and no tier that it earned pays more. No day gets a tier with fewer deliveries than it asks for, unless a booked minute was suspended. A tier that asks for none is earned by its minutes alone.
- The deliveries waived are just those that the day's tier asks for beyond the ones made, so there are some only on a day with a booked minute under suspension.
- Each delivery is counted for exactly one day, which is the one that gets its pay.
- A day's earnings are the pay of the deliveries that start in it, and the days' earnings add up to all the pay. If they fall short of the guarantee, the top-up brings them to exactly that. Otherwise it's 0.
- With the same slots and deliveries, adding a suspension never lowers a day's guarantee or top-up, whether or not the rider stays online through it.
- If the suspension also stops deliveries, every day still has the same times and keeps its guarantee, even one that asks for deliveries. That's proved only for deliveries that lie wholly in booked, suspended minutes. Losing any other can cost a guarantee, as when it would have run past the end of the slot.

**Higher tiers**
- Every tier with a larger guarantee is explained. It's marked as in reach just when the booking could have given it its minutes.
- Minutes are listed only for a tier that was in reach and lacked no deliveries. They're all the missed peak minutes. If the day was more minutes short in all than at peak, they're all the other missed minutes too.
- Each listed minute was booked and didn't qualify, and is rightly called a break or offline, and at peak or not.
- Settling again, with the rider connected and off their break in the listed minutes, earns the tier. If none are listed, no connections or breaks would have earned it with those slots and deliveries.
- The minutes short, in all and at peak, are exact. That many more qualifying minutes would meet the tier's conditions on minutes, and one fewer of either wouldn't. Less time online might have done, since a shorter signal loss may be forgiven. A day with no booking has no counts, since no number would do.
- The deliveries short are exact too. That many more would meet the tier's condition on deliveries, and one fewer wouldn't. A day with a booked minute under suspension is never short of any.

These hold for reading a file, from the values that Stet's JSON reader finds in it:
- A well-formed file is refused by `parse` just when it has a record of any kind that's over its limit, to the microsecond, lists a rider twice, or gives two of a rider's deliveries the same id. Otherwise every rider, tier and pay is kept, and so is each setting that `settle` uses.
- The refusal holds the kind, the start and any rider of every record that's over its limit, and of no other. A refusal for repeated deliveries holds every such rider and id, and no other.
- A connection, a delivery or a suspension has just the minutes that it touches, and a slot or a peak isn't rounded. A minute is in a break just when all of it is, in however many records.
- Rounding takes no time from a delivery, or from a suspension in a slot. Every microsecond of them is in a minute that qualifies.
- The same goes for booked time outside a break, between two connections that are no further apart than `forgiven_gap_minutes`, unless that day's whole allowance was used. Leaving a break out of a loss is proved in whole minutes, so a minute that's only partly in a break is part of the loss.

These hold for a ledger that began as `Ledger.new()`, after any calls of `pay`:
- For each rider in the input, the top-ups on the chosen dates, and the minutes that support them, become those that `settle` gives now, on that input's tiers, peaks and suspensions. Other riders and dates are left alone.
- A batch lists a rider once if a top-up changed, and otherwise not at all, with just the changed days, earliest first. They're paid the differences less what they were overpaid, or else nothing, and the rest is carried. The batch's total adds up its payments.
- What a rider's batches have paid is exactly their recorded top-ups plus what they're overpaid. No batch takes money from them, or pays them and leaves them overpaid.
- Repeating the latest run pays nothing. An older run may pay again, since it undoes any later corrections to its days.
- No minute supports two of a rider's recorded top-ups. A run is refused for sharing minutes only if it does, and the refusal holds every such rider and pair of dates, and no other.
- Without `withdraw`, a day that has a recorded top-up keeps one, unless it still has a guarantee and the rider's earnings now reach it.
- A run is refused for losing a guarantee only without `withdraw`, and only if it shares no minutes. The refusal holds every rider in the input and chosen date with a recorded top-up and now no guarantee, and no other.
- A run adds one batch, with the next number, and leaves the earlier ones as they were.
- A ledger reads back from its bytes as it was.

And these hold for the command:
- Only `--pay` writes a file, and it prints a batch only once the save has succeeded.
- It asks the ledger to withdraw just when it's given `--withdraw`.
- A batch's or a total's line of `--json` reads back with its own rider and amounts.
- The list of batches has a heading for each one that it's given, once and in order, and nothing else. A heading's line of `--json` reads back with that batch's number, dates and total.
- Without a ledger, a run that succeeds prints each rider's statements for the chosen dates once, in order, and nothing else. Invalid input prints none.
- Without a ledger, the dates have no say in what a statement says, or in whether the input is refused.
- A statement's line of `--json` reads back with its own rider, date, minute counts, tier, guarantee, earnings and top-up, and each higher tier's name, guarantee, counts and labels. It has `deliveries_waived` and `deliveries_short` just when they aren't 0.
- A day's text has the statement's own earnings and top-up.

It's also proved that no sum or index in this project's code goes out of range.

These are only tested:
- The JSON fields' names and defaults, which files are malformed, and that India is five and a half hours ahead of UTC.
- The times printed for an absence, and the rest of the text report, including the deliveries waived and what a higher tier needed.
- Which of two tiers that pay the same is named, the order of higher tiers and of absences, and that no absence or repeated id is listed twice.
- Reading the options and their dates, which file is read, the exit codes and the wording of messages.
- That daily runs, each with the working day on either side, print the same statements as one run of the whole history.
- That the command saves the ledger that `pay` returned and prints all of its batch, that `--batches` lists the ledger that it read, the text of batches, headings and totals, and the order of their riders.
- That a run is refused as too large only when it is, and that a missing, existing or damaged ledger is refused.
- That a batch is recorded whole or not at all through a kill, a power cut or a failing disk, that a refused run records nothing, and that two runs at once take turns.
- That the functions in [guarantees.stet](guarantees.stet) pass each call on to the proved ones.

The tests compare `settle` with a separate minute-by-minute model, in the hour around a midnight, with a signal that comes and goes, and over several days. They also write those records as files with odd seconds, and compare what the command prints with the model. A second model keeps a ledger while records come and go.

Without a ledger, nothing checks across runs that a day is paid or a minute is counted only once. Nothing checks that two ids aren't the same person, or that a ledger is the latest copy. A hard link to a ledger becomes an older copy at the next `--pay`.
