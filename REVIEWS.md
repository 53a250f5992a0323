# Reviews

## 2027-01-07, after `min_deliveries`
**No bug found.** The cases below follow README.md and NOTES.md, but could hurt a rider or the company.

### Tried
- A separate minute-by-minute model agreed with `--json` on 6,546 statements, with odd seconds, mixed offsets, tied tiers, overlapping slots, batched deliveries and four starts of day. So did daily runs, and 600 ledger runs with records coming and going, 24 of them refused for sharing minutes. The ticket's and the examples' cases print what they should.
- Odd amounts, counts, times, ids and options, repeated fields, two files joined, a file cut short, and the program's own output as input.
- A ledger that's cut short, doubled, behind a link, a pipe, a folder, or also the input or the output. Closed and full output, five `--pay` runs at once, and runs killed at nine moments.
- 10,000 riders: 160 days in one 1.5 GB file took 4 s, and a daily `--pay` on three months took 0.6 s. Refusals named all of 70,000 long slots and 10,000 overlaps.
- The library from a new project, with 200,000 tied slots and deliveries, and paying on after a refusal.

### For the owner to decide
The most costly come first. Unless it says otherwise, Bronze is ₹300 for 240 minutes, and the rider is booked and connected from 11:00 to 15:00.

1. **One second of suspension waives all of `min_deliveries`.** Bronze asks for 4 deliveries, and the rider makes none. With a suspension from 10:00 to 11:00:00 they get nothing. With one to 11:00:01 they get ₹300, and the statement doesn't say why. The ticket has no such exception, and this is the rider that it set out to stop, on any day with rain in a slot. It's the open question in NOTES.md.
2. **A correction is settled on the terms in today's file.** Pay a day ₹300, and then pay it again after adding `min_deliveries: 4` to Bronze. The rider is now overpaid ₹300, which comes out of later top-ups. Leaving out that day's `suspensions` does the same to a rider who was rained off. README.md's warning names only the riders' own records.
3. **A suspension can still cost a guarantee, through a delivery outside the slot.** With a 20-minute break and a delivery from 14:40 to 15:20, the top-up is ₹250. If rain from 14:30 to 16:00 stops that delivery, it's ₹0, and the break is blamed. That now goes for the count too: if Bronze asks for one delivery, and rain from 15:00 stops one at 15:10, the day "needed 1 more delivery". SPEC.md says never, but NOTES.md credits booked minutes only.
4. **The same day can be paid twice, with no warning.**
   - Pay `"asha "`, and then correct the id to `"asha"` and pay again. Each gets ₹300.
   - Give the ledger a second name with `ln` (a hard link), and pay one correction through each name. Both print a Batch 3 of ₹90, since the first `--pay` turns the other name into an older copy. A symbolic link is safe.
5. **A flickering app can still earn a guarantee.** Two seconds of signal across every other change of minute (11:00:59 to 11:01:01, 11:02:59 to 11:03:01 and so on) is four minutes online. It qualifies for all 240 and gets ₹300, even with an allowance of 0.
6. **Correcting one date can take a top-up that only moved.** Tuesday's slot of 00:00 to 04:00 is paid ₹300, and turns out to have begun at 23:00 on Monday. Paying Tuesday again shows ₹300 overpaid, and nothing says that Monday is now owed it.
7. **Any listed delivery is believed.** Four identical one-second deliveries at ₹0 meet `min_deliveries: 4`. A ₹100 delivery that's listed twice by mistake, as when daily exports are joined, takes ₹100 more off the top-up. `settle` doesn't check lengths either, so a library caller's delivery left open overnight earns Bronze on a 30-minute slot.
8. **A daily run needs working days, and README.md's recipe reads as calendar days.** With `day_starts_at` of 18:00, a slot from Wednesday 17:00 to Thursday 01:00 is Tuesday's. Records that touch Monday to Wednesday by the calendar leave out its ₹100 delivery at 00:10, and the top-up is ₹300 in place of ₹200. Random records showed no difference with days that start at 00:00, 04:00 or 06:00.
9. **How a night is booked decides its pay.** One slot from 22:00 to 02:00 earns Bronze. The same hours as two slots that meet at midnight earn nothing on either day. A later `day_starts_at` avoids it.
10. **The minutes short can overstate what was needed.** Offline from 12:00 to 12:06, the rider is told "needed 6 min more". Reconnecting one minute sooner would have earned it.
