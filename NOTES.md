# Notes

## Open questions about the spec
None.

## Rules that must always hold
1. Every minute that I spend on a delivery counts, even with no signal, and even past the end of my slot.
2. A company suspension never costs me a guarantee. This has a limit: a suspension credits only booked minutes, so a delivery, or the end of one, that rain stops outside a slot isn't made up for.
3. No minute supports two top-ups. That goes for all of a ledger's top-ups, whichever runs recorded them. Without a ledger, across runs it relies on the daily run in README.md.
4. If my earnings fall short of my guarantee, the top-up brings them to exactly that amount. Otherwise there's no top-up.
5. I get the best guarantee that I earned, and none that I didn't.
6. A brief signal loss counts against me only once my day's allowance is used up, and no day is forgiven more than that.
7. What I'm told about a higher tier is true. The minutes that cost me it are ones that I booked and missed, and with them I'd have earned it. The deliveries that it needed would have met its condition on deliveries, and one fewer wouldn't.
8. Choosing dates never changes what a statement says.
9. After any runs, I've been paid exactly my recorded top-ups plus what I'm shown as overpaid.
10. No batch takes money from me, or pays me and leaves me overpaid. Repeating the latest run pays nothing, though repeating an older one undoes any later corrections to its days, and so may pay again.
11. A batch is recorded whole or not at all, even if the run is killed. It never changes afterwards, and is listed once, with its own dates and total.
12. A refused run records nothing, and two runs at once never both pay for a day.
13. Each of my deliveries is counted for exactly one working day, the one that it starts in. That day gets its whole pay, and counts it as one delivery, even if it pays ₹0, lies outside a slot or has the same times as another.
14. A day that has a recorded top-up never loses its whole guarantee unless payroll asks with `--withdraw`, even if the guarantee only moves to another date. Asking covers every rider and chosen date of that run, and changes nothing where it isn't needed.

## Other rules

### Days
- One guarantee covers one rider's working day, with all of that day's slots together.
- A working day runs for 24 hours from `day_starts_at`, by the clock in India. It stays open for a slot that started in it, and then for an unbroken run of deliveries, until they stop or another slot begins. That run may start in the minute that the slot ends.
- A minute that's booked twice counts once, for the earlier day. What's left of the later slot goes to the date on which that earlier day ends.
- A rider gets a statement for each day that has a slot or a delivery. `--from` and `--to` go by the statement's own date, even if its day runs into the next.

### Minutes
- A signal loss is measured in whole minutes, from one in which the rider is connected, delivering or under suspension to the next, booked or not. The minutes that a break fills are left out, and the rest, before and after the break, is one loss. A break is no signal, but a connection during one is. No part of a loss that's over the limit is forgiven.
- Coming late or leaving early is forgiven only as a brief signal loss, so it takes a signal outside the slot. By default, one at 10:59 forgives arriving at 11:05 for a slot that starts at 11:00.
- A day's allowance may run out partway through a loss. What's left over is offline, like any other absence.

### Tiers
- A tier doesn't need the ones below it. Of two earned tiers that pay the same, the first listed is named.
- A delivery's minutes outside a slot count toward the peak and the share of the booking too. That share is rounded up to a whole minute.
- A day with nothing booked earns no guarantee, whatever its deliveries. `--json` shows both of its counts of minutes short as null.
- The minutes short of a tier are given as two counts, in all and at peak, and a peak minute goes toward both. The absences that are listed may add up to more. Neither allows for a shorter absence being forgiven, or for a forgiven minute's allowance going to another.
- If the slots couldn't have given a higher tier its minutes, the text says only that it was out of reach, though `--json` still has any `deliveries_short`.

### The input
- Slots and peaks have to be on whole minutes. A slot, a peak or a delivery that takes no time is refused, and any other such span is ignored.
- Every kind of span is held to its longest length one record at a time, by its exact times, so a longer suspension can be given as several. Exactly the limit is accepted, and nothing is ever cut short. `settle` doesn't check the records that a library caller builds without `parse`.
- An unknown field is refused. Riders' ids are compared exactly as they're written.
- A delivery's `id` has to be unique in all of that rider's records in the file, whatever their dates, times and pay. A null is refused. Ids aren't compared between runs, and a `Delivery` that a library caller builds has none.
- A file with several kinds of fault is refused for one: first for being malformed, then for long records, then for a repeated rider, and then for repeated deliveries.

### The ledger
- A rider whose changes cancel out is still listed in the batch. One with no change isn't, even if they're overpaid.
- A day whose top-up falls to ₹0 is no longer recorded, even while the rider is still overpaid for it. So it gives up its minutes, and a later run that drops the day isn't refused, and takes nothing more.
- A run is refused as invalid input if a rider's recorded top-ups, or the batch's total, would be too large to add up.
- `--preview` with `--new` makes no file. A preview doesn't find out whether the ledger could be written.
- A refused run with `--new` starts no ledger. An empty file counts as an existing ledger, and a damaged one.
- The input is read first, so a malformed one is reported ahead of a fault in the ledger.
- A `--pay` waits for any other on the same ledger, and then pays only what's still owed.
