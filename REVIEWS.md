# Reviews

## 2027-01-07, after `min_deliveries`
**No bug found.** The cases below follow README.md and NOTES.md, but could hurt a rider or the company.

### Tried
- A separate minute-by-minute model agreed with `--json` on 6,546 statements, with odd seconds, mixed offsets, tied tiers, overlapping slots, batched deliveries and four starts of day. So did daily runs, and 600 ledger runs with records coming and going, 24 of them refused for sharing minutes. The ticket's and the examples' cases print what they should.
- Odd amounts, counts, times, ids and options, repeated fields, two files joined, a file cut short, and the program's own output as input.
- A ledger that's cut short, doubled, behind a link, a pipe, a folder, or also the input or the output. Closed and full output, five `--pay` runs at once, and runs killed at nine moments.
- 10,000 riders: 160 days in one 1.5 GB file took 4 s, and a daily `--pay` on three months took 0.6 s. Refusals named all of 70,000 long slots and 10,000 overlaps.
- The library from a new project, with 200,000 tied slots and deliveries, and paying on after a refusal.

### For the owner to decide
The most costly come first. Unless it says otherwise, Bronze is ₹300 for 240 minutes, and the rider is booked and connected from 11:00 to 15:00.

1. **One second of suspension waives all of `min_deliveries`.** Bronze asks for 4 deliveries, and the rider makes none. With a suspension from 10:00 to 11:00:00 they get nothing. With one to 11:00:01 they get ₹300, and the statement doesn't say why. The ticket has no such exception, and this is the rider that it set out to stop, on any day with rain in a slot. It's the open question in NOTES.md.
2. **A correction is settled on the terms in today's file.** Pay a day ₹300, and then pay it again after adding `min_deliveries: 4` to Bronze. The rider is now overpaid ₹300, which comes out of later top-ups. Leaving out that day's `suspensions` does the same to a rider who was rained off. README.md's warning names only the riders' own records.
3. **A suspension can still cost a guarantee, through a delivery outside the slot.** With a 20-minute break and a delivery from 14:40 to 15:20, the top-up is ₹250. If rain from 14:30 to 16:00 stops that delivery, it's ₹0, and the break is blamed. That now goes for the count too: if Bronze asks for one delivery, and rain from 15:00 stops one at 15:10, the day "needed 1 more delivery". SPEC.md says never, but NOTES.md credits booked minutes only.
4. **The same day can be paid twice, with no warning.**
   - Pay `"asha "`, and then correct the id to `"asha"` and pay again. Each gets ₹300.
   - Give the ledger a second name with `ln` (a hard link), and pay one correction through each name. Both print a Batch 3 of ₹90, since the first `--pay` turns the other name into an older copy. A symbolic link is safe.
5. **A flickering app can still earn a guarantee.** Two seconds of signal across every other change of minute (11:00:59 to 11:01:01, 11:02:59 to 11:03:01 and so on) is four minutes online. It qualifies for all 240 and gets ₹300, even with an allowance of 0.
6. **Correcting one date can take a top-up that only moved.** Tuesday's slot of 00:00 to 04:00 is paid ₹300, and turns out to have begun at 23:00 on Monday. Paying Tuesday again shows ₹300 overpaid, and nothing says that Monday is now owed it.
7. **Any listed delivery is believed.** Four identical one-second deliveries at ₹0 meet `min_deliveries: 4`. A ₹100 delivery that's listed twice by mistake, as when daily exports are joined, takes ₹100 more off the top-up. `settle` doesn't check lengths either, so a library caller's delivery left open overnight earns Bronze on a 30-minute slot.
8. **A daily run needs working days, and README.md's recipe reads as calendar days.** With `day_starts_at` of 18:00, a slot from Wednesday 17:00 to Thursday 01:00 is Tuesday's. Records that touch Monday to Wednesday by the calendar leave out its ₹100 delivery at 00:10, and the top-up is ₹300 in place of ₹200. Random records showed no difference with days that start at 00:00, 04:00 or 06:00.
9. **How a night is booked decides its pay.** One slot from 22:00 to 02:00 earns Bronze. The same hours as two slots that meet at midnight earn nothing on either day. A later `day_starts_at` avoids it.
10. **The minutes short can overstate what was needed.** Offline from 12:00 to 12:06, the rider is told "needed 6 min more". Reconnecting one minute sooner would have earned it.

## 2027-01-07, a second look
**No bug found.** This review looked where the one above didn't, and its cases are numbered on from those.

### Tried
- The build from before `min_deliveries` printed the same 7,846 statements, as text and as JSON. A ledger that the two builds shared for 150 runs stayed the same, byte for byte, as the old build's own.
- The text report agreed with `--json`, line by line. Nothing changed when connections, breaks and suspensions were cut in pieces, repeated and shuffled, or when the dates were moved across a leap day, a new year, 1970, 2038 and 2100.
- A `--pay` with each of its file system calls failing in turn, in three ways (315 runs). The ledger was always the old one or the new, and no unrecorded batch was printed.
- A ledger that's replaced or removed during a run, zeroed, or has any one bit flipped. Dangling and looping links, odd file names, and pipes that stall.
- Amounts with exponents or in quotes, a byte-order mark, UTF-16, ids in Indian scripts or with line breaks, and both ends of the calendar.
- 10,000 riders with a year in the ledger: a day took 3 s, and paying the whole year again took 16 s. A daily run on a 2.5 GB ledger took 22 s and 9 GB of memory. A 5 GB report came out whole.

### For the owner to decide
The most costly come first. As above, Bronze is ₹300 for 240 minutes, and the slot is 11:00 to 15:00 unless it says otherwise.

11. **README.md's advice for a lost batch, "try `--batch` with the next number", can miss a payment or double it.**
    - With `--json`, pay Tuesday (batch 1), and repeat that run, which records batch 2 and prints nothing. Then pay Wednesday into a closed pipe. The next number that payroll knows of is 2. `--batch 2` prints nothing and exits with 0, and so does paying Wednesday again. The ₹300 is in batch 3, and counts as paid.
    - Two people pay Wednesday at once, and one run is killed before its turn. Its `--batch 2` prints the other run's ₹300, and README.md says to pay from that.
12. **Doing what "Widen the dates" says can erase rightly paid top-ups.** The message doesn't say that the file has to be widened too.
    - A rider works 20:00 to 00:00 on Sunday and Monday, with a ₹100 delivery from Monday 00:00 to 00:30 and a ₹50 one from Monday 23:50 to 00:30. The two days are paid ₹200 and ₹250. Then a worked slot of Tuesday 00:00 to 04:00 is entered.
    - Tuesday's run, on the records for Monday to Wednesday, is told to widen to Monday, and that run is told to widen to Sunday. The third succeeds, cuts Sunday to ₹0 and Monday to ₹150, and pays ₹0. With Sunday's slot in the file, the second run would have paid ₹300.
    - A mistyped year in `--from` likewise turns every top-up from before the file's days into an overpayment. Paying those dates again with all their records puts it right.
13. **A suspension, a connection or a break that's left open is believed, however long.** Only slots and deliveries have a limit. With 2028 for 2027 in a suspension's end, a rider who never came gets ₹300 for each later day booked, even if Bronze asks for 4 deliveries, and a suspension covers every rider in the file. The same slip in a connection earns every later slot its minutes. In a break, it costs a connected rider every later guarantee.
14. **Changing `day_starts_at` can leave a shift unpaid.** A slot on Wednesday from 01:00 to 05:00 earns ₹300 under either setting. Pay Tuesday with `"00:00"` and then Wednesday with `"06:00"`, and both batches are empty, since the shift has moved to Tuesday. Case 9 suggests that change, and nothing says to pay the day before again.
15. **A guarantee can be earned without coming to the slot.** A rider books 18:00 to 22:00, never connects, and delivers from 11:00 to 15:00 for ₹100. The top-up is ₹200, even with `min_booked_percent: 100`. Booking a single minute does as well. The owner has settled that deliveries outside a slot count, but no tier can then ask a rider to "stay available through the slots they book".
16. **A day with no peaks in the file is blamed on the rider's booking.** Bronze asks for 60 minutes at peak, and `peaks` has Tuesday's but not Wednesday's. Wednesday pays ₹0, with no warning, and says that Bronze "was out of reach of the slots booked".
17. **A delivery that starts just before a day's slot can give it minutes, but no pay or count.** With a slot from 00:00 to 04:00, a ₹100 delivery from 00:00 to 00:40 leaves a top-up of ₹200. Started a second sooner, it leaves ₹300, or ₹0 if Bronze asks for one delivery.
18. **Coming late or leaving early can be forgiven,** as NOTES.md's rule allows, though its next sentence says that it isn't. One second of signal at 10:59 forgives arriving at 11:05. So does a break that's logged from the end of yesterday's slot to 11:00.
