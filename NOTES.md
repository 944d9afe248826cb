# Notes

## Open questions
SPEC.md is a short brief, so these were decided without the owner.

1. **Is "the same rate per point" exact?** Yes, with no allowance for rounding. People whose promises
   form a loop therefore need exactly equal rates in whole cents, and are raised to the next rate
   that allows it, at the investors' cost. That adds under 4 cents a point to a payment if their
   points are in quarters, under $1 in hundredths, and under $10 in thousandths.
2. **Does a matching clause cover cash, or only what's earned?** Both. Someone who has consented to a
   deferral is still paid, per point, as much cash as the person they match.
3. **Who pays when a minimum or a clause is worth more than a share of the pool?** The investors.
   Nobody else's share shrinks.
4. **When are deferrals repaid?** At the end of a cycle, from whatever its profit leaves after its
   own payments, and before the investors get any. There's no interest, and they never lapse.
5. **Are minimums owed for a dark week?** Yes. No week may be left out, and each one owes them.

## Rules that must always hold
1. In every cycle, what we were paid, what was deferred and the investors' result add up to the
   profit or loss, to the cent.
2. If I was promised terms as good as yours, I get at least your rate per point, even when the
   promises form a loop.
3. A promise raises nobody by a cent more than it has to.
4. Every week, my whole minimum is paid or recorded as deferred. It's deferred only in a poor week,
   with my recorded consent, and within that consent's limit.
5. For each settled cycle I earn my points' share of the pool on its weeks taken together, or my
   minimums if they're more.
6. What I deferred stays owed until it's repaid, it's never repaid twice, and the investors get no
   cash from a settled cycle while any of it is owed.
