# Notes

## Open questions about the spec
None.

## Rules that must always hold
1. Every minute that I spend on a delivery counts, even with no signal, and even past the end of my slot.
2. A company suspension never costs me a guarantee.
3. No minute supports two top-ups. That goes for all of a ledger's top-ups, whichever runs recorded them. Without a ledger, across runs it relies on the daily run in README.md.
4. If my earnings fall short of my guarantee, the top-up brings them to exactly that amount. Otherwise there's no top-up.
5. I get the best guarantee that I earned, and none that I didn't.
6. A brief signal loss counts against me only once my day's allowance is used up, and no day is forgiven more than that.
7. The minutes that I'm told cost me a higher tier are ones that I booked and missed, and with them I'd have earned it.
8. Choosing dates never changes what a statement says.
9. After any runs, I've been paid exactly my recorded top-ups plus what I'm shown as overpaid.
10. No batch takes money from me, or pays me and leaves me overpaid, and repeating a run pays nothing.
11. A batch is recorded whole or not at all, even if the run is killed, and never changes afterwards.
12. A refused run records nothing, and two runs at once never both pay for a day.
13. Each of my deliveries is counted for exactly one day.
14. When I'm told how many more deliveries a tier needed, that many would have met its condition on deliveries, and one fewer wouldn't.
15. A tier that asks for no deliveries is earned and explained by its minutes alone.
16. A day that I've been topped up for never loses its whole guarantee unless payroll asks to withdraw it.
17. Every recorded batch is listed once, with its own dates and total.

## Other rules
- One guarantee covers one rider's working day, with all of that day's slots together.
- A delivery outside a slot counts, both its time and its pay. But a day with nothing booked earns no guarantee.
- A suspension credits booked minutes only, even for a rider who never came. So it doesn't make up for a delivery, or the end of one, that it stopped outside a slot.
- Breaks are unpaid. A tier allows for them by asking for less than the whole booking.
- A working day runs for 24 hours from `day_starts_at`, by the clock in India. It stays open for a slot that started in it, and then for an unbroken run of deliveries, until they stop or another slot begins. That run may start in the minute that the slot ends.
- A minute that's booked twice counts once, for the earlier day. What's left of the later slot goes to the date on which that earlier day ends.
- A delivery's whole pay goes to the day that it starts in. Each listed delivery is paid, even if two have the same times, since orders can be batched. Only a repeated `id` is refused.
- A delivery counts toward `min_deliveries` on the day that gets its pay. Each listed one counts as one, even if it pays ₹0, lies outside a slot or has the same times as another.
- On a day with a booked minute under suspension, no tier asks for deliveries, or is said to have lacked any. A suspension outside the rider's slots waives nothing.
- A higher tier that lacked deliveries has no absences listed, since making them up wouldn't have earned it. If the slots couldn't have given it its minutes, the text says only that it was out of reach, though `--json` still has `deliveries_short`.
- A rider gets a statement for each day that has a slot or a delivery. `--from` and `--to` go by the statement's own date, even if its day runs into the next.
- A signal loss is forgiven only if the rider is connected, delivering or under suspension on both sides of it. So coming late or leaving early isn't forgiven. A loss that's over the limit is lost whole.
- A break's minutes are left out when a signal loss is measured, and the rest, before and after the break, is one loss. A break is no signal, but a connection during one is.
- Only booked minutes that wouldn't otherwise qualify use a day's allowance. It goes to peak minutes first, earliest first, and then to the others, earliest first, so a loss may be forgiven in part. What's left over is offline, like any other absence.
- Seconds are rounded in the rider's favor. A connection, a delivery or a suspension has every minute that it touches, and breaks only those that they fill, in one record or several. A signal loss is measured in the whole minutes that are left, so a minute that's only partly in a break is part of the loss.
- Slots and peaks have to be on whole minutes. A slot, a peak or a delivery that takes no time is refused, and any other such span is ignored.
- Every kind of span is held to its longest length one record at a time, by its exact times, so a longer suspension can be given as several. Exactly the limit is accepted, and nothing is ever cut short. `settle` doesn't check the records that a library caller builds without `parse`.
- A delivery's minutes outside a slot count toward the peak and the share of the booking too. That share is rounded up to a whole minute.
- A tier doesn't need the ones below it. Of two earned tiers that pay the same, the first listed is named.
- The minutes listed for a higher tier are all those that could have made the difference by qualifying, so they may add up to more than the rider was short. Neither they nor the minutes short allow for a shorter absence being forgiven, or for a forgiven minute's allowance going to another, so less time online might have done.
- The minutes short of a tier are given as two counts, in all and at peak, and a peak minute goes toward both. On a day with nothing booked no number of minutes earns a tier, so there are no counts, and `--json` shows both as null.
- An unknown field, or a rider's id that's listed twice, is refused. Ids are compared exactly as they're written.
- A delivery's `id` has to be unique in all of that rider's records in the file, whatever their dates, times and pay. A null is refused. Ids aren't compared between runs, and a `Delivery` that a library caller builds has none.
- A file with several kinds of fault is refused for one: first for being malformed, then for long records, then for a repeated rider, and then for repeated deliveries.
- Settling one rider may take time that grows with the square of their history, which is fast enough for decades.
- A rider whose changes cancel out is still listed in the batch. One with no change isn't, even if they're overpaid.
- A day whose top-up falls to ₹0 gives up its minutes, even while the rider is still overpaid for it.
- A top-up that falls to ₹0 because the earnings now reach the guarantee needs no `--withdraw`. That day then has no recorded top-up, so a later run that drops it isn't refused, and takes nothing more.
- A guarantee that moves to another date needs `--withdraw` for the date that it left, even if the rider loses nothing in all.
- `--withdraw` covers every rider and chosen date of its run, and changes nothing where it isn't needed.
- A run is refused as invalid input if a rider's recorded top-ups, or the batch's total, would be too large to add up.
- `--preview` needs both dates too. With `--new` it makes no file, and it doesn't find out whether the ledger could be written.
- A refused run with `--new` starts no ledger. An empty file counts as an existing ledger, and a damaged one.
- A ledger that can't be read exits 2, like any other file. The input is read first, so a malformed one is reported ahead of a fault in the ledger.
- A `--pay` waits for any other on the same ledger, and then pays only what's still owed.
