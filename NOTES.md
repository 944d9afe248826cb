# Notes

## Open questions
None.

## Rules that must always hold
1. In every cycle, what we were paid, what was deferred and the investors' result add up to the
   profit or loss, to the cent.
2. If I was promised terms as good as yours, I get at least your rate per point, even when the
   promises form a loop.
3. A promise raises no minimum or share by a cent more than it has to.
4. Every week, my whole minimum is paid or recorded as deferred. It's deferred only in a poor week,
   with my recorded consent, and within that consent's limit.
5. For each settled cycle I earn my points' share of the pool on its weeks taken together, cut to
   any weekly cap of mine times those weeks, or my minimums if they're more. Only a promise of mine
   under rule 2 takes me past that.
6. What I deferred stays owed until it's repaid, it's never repaid twice, and the investors get no
   cash from a settled cycle while any of it is owed.
7. As an investor, I put in no cash for a week's payment of a minimum that could have been deferred,
   or for a repayment, beyond what it takes to keep rates exact in whole cents. But a share of the
   pool is never deferred, whatever the consent. So I may have to fund a top-up, even one that makes
   good a deferred minimum.
8. My statement shows my own figures, and the investors' statement agrees with it.
9. A valid show is never refused.
10. As an investor, my "if settled now" figures are, to the cent, those that I get by marking the
    show closed. My cash to date less what's held is my cash to date if settled now.
11. Whenever rounding adds $1.00 a week or more to the minimums, the investors' statement says how
    much and for whom. What a clause itself is worth is never counted as rounding.
12. The terms step up right after the first week in which the investors could be paid their whole
    capitalization, with every creator paid in full and no deferral owed. It's never sooner, never
    later, and only once.
13. Entering another week of a running show never moves the week of recoupment, or changes a settled
    cycle's statements. Cycles before the one that recoups pay just what they would with no
    `recoupment`.
14. Rules 1 to 11 hold before, at and after recoupment, each cycle under its own terms.
15. A cap takes nothing from anyone's minimums, or from a deferral that they're owed. All the rules
    above hold with caps, so every cycle still reconciles to the cent.
16. A show with no cap prints nothing about caps, and no figure of its statements depends on them.
17. Whenever rounding adds $1.00 or more to a settled cycle's shares, the investors' statement says
    how much and for whom. What a clause itself is worth, and rounding on minimums, are never
    counted in it.
18. In any script, a figure shows under its own heading. A show with no right-to-left text has no
    direction marks in its statements.

## Other rules
- "The same rate per point" is exact. People whose promises form a loop need equal rates in whole
  cents, and are raised to the next rate that allows it, at the investors' cost. That adds under 4
  cents a point to a payment if their points are in quarters, under $1 in hundredths, and under $10
  in thousandths. It goes for minimums, shares, a poor week's cash and repayments alike, so it can
  leave a consent deferring nothing, or turn a spare cent into $100 of repayments.
- A person's *plain minimum* is their points times the best entered minimum per point among
  themselves and everyone they match, directly or through others, rounded up to the cent once. Their
  *rounding* is their matched minimum less their plain minimum, so it leaves out that first part of
  a cent.
- When everyone's rounding under a cycle's terms comes to 1.00 or more, its investors' statement
  gives the total under its "Cycle" line, and names each person with any, in the order of the terms.
  The show is still accepted.
- A person's *plain share* is their points times the best share per point, after caps, among
  themselves and everyone they match, directly or through others, rounded up to the cent once. Their
  rounding on shares is what they earn beyond the greater of that and their matched minimums for the
  cycle.
- When that rounding comes to 1.00 or more in a settled cycle, its investors' statement gives the
  total after any line about minimums, and names each person with any, in the order of the terms. An
  open cycle has no such line, though its "if settled now" figures count the cost.
- A matching clause covers cash as well as what's earned. Someone who has consented to a deferral is
  still paid, per point, as much cash as the person they match.
- The investors pay when a minimum or a clause is worth more than a share of the pool. Nobody else's
  share shrinks.
- Shares are cut to their caps first, and matched afterward. So whoever matches a capped person is
  promised the rate that's left after the cap, and still keeps their own share by points.
- A matching clause outranks its holder's cap.
- A cap limits the whole top-up, including the part that would make good a deferral. The rest stays
  owed.
- A cap has no start date. It applies to every cycle, from the first.
- A cap may be lower than the minimum, or zero. Unused cap isn't carried forward, and repaid
  deferrals don't count against it. A short cycle has the cap for just its own weeks.
- What a cap cuts is never owed, and goes to no other share. It stays in the cycle's profit.
- The week of recoupment and the "if settled now" figures go by what's earned after caps.
- A capped person's statements all have "Weekly cap" right after "Weekly minimum". "Share after cap"
  follows "Share by points" only when it's less. "Share after matching" comes next, whenever a
  clause raises the row above it. The investors' statement has no line or row for caps.
- Deferrals are repaid at the end of a cycle, from whatever its profit leaves after its own
  payments, and before the investors get any. There's no interest, and they never lapse.
- Minimums are owed for a dark week. No week may be left out.
- The terms change only at recoupment, so editing them restates the past. So does a consent, a
  cap or a `recoupment` that's entered late, which the file can't tell from any other.
- The investors recoup in the first week after which their result to date, if the cycle were settled
  then, would be at least the capitalization. That week ends its cycle, which settles at once under
  the old terms, however short it is.
- Every later cycle has the new percent and minimums, whatever is lost later. They may be higher,
  lower or zero, and the minimums are matched afresh. Points, caps, clauses and consents don't
  change.
- From the cycle that recoups, the last line of everyone's heading gives the week of recoupment.
- With a `recoupment`, every investors' statement ends with the capitalization, and what's still to
  recoup or, from the cycle that recoups, the net profit. An open cycle's figure is if settled now.
- The pool and each share are rounded down to the cent, and the odd cents stay with the investors.
- A cycle's loss isn't carried into the next cycle's pool.
- An open cycle pays only minimums. It has no pool, and repays nothing.
- The investors' figures for an open cycle include what would go to top-ups and repayments. Their
  statement then gives that amount, and their result and cash to date if the show closed after its
  last entered week, even when nothing is held. Nothing held is paid, or owed, until the cycle
  settles.
- Cycles are counted from the first week that's entered, and afresh from the week after recoupment.
- When a deferral or a repayment is divided, an odd cent goes to whoever lost most by rounding, or to
  the first listed of several. If that leaves a promise short, the investors make up the difference.
- Repayments are matched on cash to date, and not cycle by cycle, since someone who deferred less
  has less to be repaid.
- Deferrals that are still owed when the show closes stay on its last statements. They remain the
  production's debt, to be settled outside this program. No cash is called back from the investors,
  whose result to date already counts that debt.
- A consent can't start before the day that it's signed. Consents that overlap don't add up, and the
  highest limit applies. Of two with that limit, the first listed is cited.
- Two participants' names have to differ by more than case, the kind or number of spaces, invisible
  characters or how an accent was typed. Letters of different alphabets differ, even if they look
  alike. `matches` and `--participant` need the exact name, and nobody may match themselves.
- A name, a title or a consent's record is blank, and is refused, if it has only spaces and the
  characters that Unicode calls invisible, such as a zero-width space.
- A show is refused if it has an unknown or repeated field, a fraction of a cent, or matched
  minimums that come to over $1,000,000,000 a week. That goes for the minimums after recoupment too,
  even before the show recoups.
- A `recouped_minimum` with no `recoupment` is refused, even one of 0, and the first person who has
  one is named.
- A participant's statement has no line for anyone else's pay, and its rate for each point is shown
  rounded down.
