# Notes

## Open questions about the spec
- **What does one guarantee cover?** The spec doesn't say. Here it's one rider's working day, with all of that day's slots together.
- **Does a delivery that touches no slot count?** "Always qualifies" is taken at its word, so its time counts, and so does its pay. But a day with nothing booked earns no guarantee.
- **Does a suspension help a rider who never came?** Yes. Nobody can tell whether they'd have come had it been dry, and a suspension must never cost a guarantee.
- **Should forgiven signal losses have a daily cap?** The spec gives none, so there's none. A rider whose app connects briefly every few minutes qualifies throughout.
- **Is any break time paid?** The spec gives no allowance, so a break doesn't qualify. A tier allows for breaks by asking for less than the whole booking.

## Rules that must always hold
1. Every minute that I spend on a delivery counts, even with no signal, and even past the end of my slot.
2. A company suspension never costs me a guarantee.
3. No minute supports two top-ups.
4. If my earnings fall short of my guarantee, the top-up brings them to exactly that amount. Otherwise there's no top-up.
5. I get the best guarantee that I earned, and none that I didn't.
6. A brief signal loss doesn't count against me.
7. The minutes that I'm told cost me a higher tier are ones that I booked and missed, and with them I'd have earned it.
