# Notes

## Open questions
None.

## Rules that must always hold
1. In every cycle, what we were paid, what was deferred and the investors' result add up to the
   profit or loss, to the cent.
2. If I was promised terms as good as yours, I get at least your rate per point, even when the
   promises form a loop.
3. A promise raises no minimum or share by a cent more than it has to.
4. Every week, my whole minimum is paid or recorded as deferred. It's deferred only in a poor week,
   with my recorded consent, and within that consent's limit.
5. For each settled cycle I earn my points' share of the pool on its weeks taken together, cut to
   any weekly cap of mine times those weeks, or my minimums if they're more. Only a promise of mine
   under rule 2 takes me past that.
6. What I deferred stays owed until it's repaid, it's never repaid twice, and the investors get no
   cash from a settled cycle while any of it is owed.
7. As an investor, I put in no cash for a week's payment of a minimum that could have been deferred,
   or for a repayment, beyond what it takes to keep rates exact in whole cents. But a share of the
   pool is never deferred, whatever the consent. So I may have to fund a top-up, even one that makes
   good a deferred minimum.
8. My statement shows my own figures, and the investors' statement agrees with it.
9. A valid show is never refused.
10. As an investor, my "if settled now" figures are, to the cent, those that I get by marking the
    show closed. My cash to date less what's held is my cash to date if settled now.
11. Whenever rounding adds $1.00 or more to a week's minimums, or to a settled cycle's shares, the
    investors' statement says how much and for whom. What a clause itself is worth is never counted
    as rounding, and rounding on minimums is never counted again in the shares.
12. The terms step up right after the first week in which the investors could be paid their whole
    capitalization, with every creator paid in full and no deferral owed. It's never sooner, never
    later, and only once.
13. Entering another week of a running show never moves the week of recoupment, or changes a settled
    cycle's statements. Cycles before the one that recoups pay just what they would with no
    `recoupment`.
14. A cap takes nothing from anyone's minimums, or from a deferral that they're owed.
15. In any script, a figure shows under its own heading.

## Other rules
These are the ones that neither SPEC.md nor README.md gives.

### Pay
- The pool and each share are rounded down to the cent, and the odd cents stay with the investors.
- A cycle's loss isn't carried into the next cycle's pool.
- The investors pay when a minimum or a clause is worth more than a share of the pool. Nobody else's
  share shrinks.
- Minimums are owed for a dark week, so no week may be left out.
- Consents that overlap don't add up. Of two with the highest limit, the first listed is cited.
- Deferrals earn no interest, and never lapse.
- When a deferral or a repayment is divided, an odd cent goes to whoever lost most by rounding, or
  to the first listed of several. If that leaves a promise short, the investors pay the difference.
- Repayments are matched on cash to date, and not cycle by cycle, since someone who deferred less
  has less to be repaid.

### Rounding
- People whose promises form a loop need exactly equal rates in whole cents, and are raised to the
  next rate that allows it. That can leave a consent deferring nothing, or turn a spare cent into
  $100 of repayments. The investors bear the cost, and the show is still accepted.
- A person's *plain minimum* is their points times the best entered minimum per point among
  themselves and everyone they match, directly or through others, rounded up to the cent once. Their
  *plain share* comes from the shares after caps in the same way.
- Their rounding on minimums is their matched minimum less their plain minimum. Their rounding on
  shares is what they earn beyond the greater of their plain share and their matched minimums for
  the cycle.

### Statements
- The lines on rounding follow the investors' "Cycle" line, with minimums before shares, and name
  people in the order of the terms. An open cycle has no line for shares, though its "if settled
  now" figures count the cost.
- An open cycle has its "if settled now" figures even when nothing is held.
- "Weekly cap" comes right after "Weekly minimum". "Share after matching" follows "Share by points"
  and any "Share after cap", whenever a clause raises the row above it.
- A participant's rate for each point is shown rounded down.
- In the investors' table, a right-to-left name has U+200E and U+2068 before it, and U+2069 and
  U+200E after. Nothing else has direction marks.

### What's refused
- A show is refused if it has an unknown or repeated field, or a fraction of a cent.
- The limit on the minimums after recoupment applies even before the show recoups.
- A `recouped_minimum` with no `recoupment` is refused even if it's 0, and the first person who has
  one is named.
- A consent can't start before the day that it's signed.
- Two participants' names have to differ by more than case, the kind or number of spaces, invisible
  characters or how an accent was typed. Letters of different alphabets differ, even if they look
  alike. `matches` and `--participant` need the exact name.
- A name, a title or a consent's record is blank, and is refused, if it has only spaces and the
  characters that Unicode calls invisible, such as a zero-width space.
