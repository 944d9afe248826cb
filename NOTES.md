# Notes

## Open questions
SPEC.md is a short brief, so these were decided without the owner.

1. **Is "the same rate per point" exact?** Yes, with no allowance for rounding. People whose promises
   form a loop therefore need exactly equal rates in whole cents, and are raised to the next rate
   that allows it, at the investors' cost. That adds under 4 cents a point to a payment if their
   points are in quarters, under $1 in hundredths, and under $10 in thousandths. So a loop
   of 3.333 and 6.667 points turns $300.03 a point into $310, where 3.33 and 6.67 would pay $301.
   The same goes for repayments. If those two are owed $100 and a cycle has one cent to spare, all
   $100 is repaid, and the investors put in $99.99. It costs most on minimums, which come every
   week. If three people with 33.333, 33.333 and 33.334 points match one another, minimums of $500
   become $666.66 or $666.68, and their consents to defer $300 each defer nothing. Entering 1 point
   each avoids that. The alternative is to let rates differ by a fraction of a cent.
2. **Does a matching clause cover cash, or only what's earned?** Both. Someone who has consented to a
   deferral is still paid, per point, as much cash as the person they match.
3. **Who pays when a minimum or a clause is worth more than a share of the pool?** The investors.
   Nobody else's share shrinks.
4. **When are deferrals repaid?** At the end of a cycle, from whatever its profit leaves after its
   own payments, and before the investors get any. There's no interest, and they never lapse.
5. **Are minimums owed for a dark week?** Yes. No week may be left out, and each one owes them.
6. **Can the terms change during a run,** as they often do once the investors have recouped? Not
   yet. One set of terms covers every week, so editing them restates the past. So does a consent
   that's entered late: weeks that were paid in full show as deferred, and are then repaid.
7. **Should an open cycle hold anything back from the investors?** It doesn't. Their figures, for
   the cycle and to date, include what will go to top-ups when it's settled. In examples/tides.json,
   cycle 3 shows them $24,187.50, and $18,849.98 if the show closes that week. The alternative is to
   leave an open cycle out of those figures, or to show a reserve.

## Rules that must always hold
1. In every cycle, what we were paid, what was deferred and the investors' result add up to the
   profit or loss, to the cent.
2. If I was promised terms as good as yours, I get at least your rate per point, even when the
   promises form a loop.
3. A promise raises no minimum or share by a cent more than it has to.
4. Every week, my whole minimum is paid or recorded as deferred. It's deferred only in a poor week,
   with my recorded consent, and within that consent's limit.
5. For each settled cycle I earn my points' share of the pool on its weeks taken together, or my
   minimums if they're more.
6. What I deferred stays owed until it's repaid, it's never repaid twice, and the investors get no
   cash from a settled cycle while any of it is owed.
7. As an investor, I put in no cash for a minimum that could have been deferred, or for a repayment,
   beyond the rounding in the first question above.
8. My statement shows my own figures, and the investors' statement agrees with it.
9. A valid show is never refused.

## Other rules
- The pool and each share are rounded down to the cent, and the odd cents stay with the investors.
- A cycle's loss isn't carried into the next cycle's pool.
- An open cycle pays only minimums. It has no pool, and repays nothing.
- Cycles are counted from the first week that's entered.
- When a deferral or a repayment is divided, an odd cent goes to whoever lost most by rounding, or to
  the first listed of several. If that leaves a promise short, the investors make up the difference.
- Repayments are matched on cash to date, and not cycle by cycle, since someone who deferred less
  has less to be repaid.
- Deferrals that are still owed when the show closes stay on its last statements.
- A consent can't start before the day that it's signed. Consents that overlap don't add up, and the
  highest limit applies. Of two with that limit, the first listed is cited.
- Two participants' names have to differ by more than case, the kind or number of spaces, invisible
  characters or how an accent was typed. Letters of different alphabets differ, even if they look
  alike. `matches` and `--participant` need the exact name, and nobody may match themselves.
- A name, a title or a consent's record is blank, and is refused, if it has only spaces and the
  characters that Unicode calls invisible, such as a zero-width space.
- A show is refused if it has an unknown or repeated field, a fraction of a cent, or matched
  minimums that come to over $1,000,000,000 a week.
- A participant's statement has no line for anyone else's pay, and its rate for each point is shown
  rounded down.
