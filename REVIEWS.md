# Reviews
The owner has since settled questions 1 to 9. NOTES.md and README.md have the answers.

## 2027-01-09, after caps
**No bug found.**

### What was tried
- 5,000 random shows through the built command, against a new model in exact fractions. They mixed
  loops, caps, consents, recoupment, closing and ties, with amounts from cents to the limit. The
  model refused the same 364, and agreed on earnings, cash, debts, the week of recoupment and the
  "if settled now" figures for the rest.
- Over 100 odd files and options: ways to write numbers, dates and names, nulls, repeated fields,
  other encodings, a file cut short or doubled, a link, a pipe and a closed output.
- The library from another project, with a show written to JSON and read back.
- Large shows. 30 people over 40 years with a consent for each week, and up to 500 people in loops
  and chains over 10 years, each took under 4 s. Time grows with the square of the number of cycles,
  but no real show would notice: 2,000 take 0.02 s, and 80,000 take 18 s.

### For the owner to decide
Each of these follows the rules as they're written, and could still cost someone money.

1. **A matching clause can undo its holder's whole cap.** Should it? This is the open question in
   NOTES.md. In Tides, give Cy a cap of 400. That allows 1,600.00 in cycle 2, but Cy matches Di, and
   earns 4,002.15, just as with no cap. The ticket says that a capped person earns no more than
   their cap or their minimums, and SPEC.md says that the promise holds.
2. **Rounding can pass a cap, and the investors aren't told.** Should their statement report it, as
   it does for minimums? A, B and C have 33.333, 33.333 and 33.334 points, match one another, and
   have no minimums and a cap of 1,000 each. With a 35% pool and four weeks of 50,000 profit, they
   earn 13,000.00 where their caps total 12,000.00. With four weeks of 25 profit, they're paid
   1,000.00 from a pool of 35.00. Neither statement has an "Exact matching" line.
3. **A cap can leave more of a minimum unpaid, even when it cuts no earnings.** Should it spare the
   part of a top-up that makes good a deferral? A has 9 points and B has 1. Each has a minimum of
   1,000, and consents to defer all of it. The pool is 50%, cycles are two weeks, the profits are 0,
   0, 0 and 4,000, and the show closes. A earns 4,000.00 in all, and is paid 2,307.69. With a cap of
   500, A earns the same but is paid 2,000.00, and the other 307.69 repays B. It's still owed to A,
   but the show has closed. The ticket's case 4 defers in the same way, with enough profit to repay.
4. **A cap that's entered late restates paid cycles, with no sign of it.** Should a cap have a start
   date? In Tides, give Ann a cap of 4,000 after cycle 2 is paid. Her "Paid to date" for it drops
   from 44,017.16 to 28,000.00, and nothing shows that she was overpaid. README.md warns of this,
   and of the same with a late consent or recoupment.

## 2027-01-09, a second look
**No bug found.** This review looked where the one above didn't, and its questions are all new.

### What was tried
- 3,000 random shows, entered a week at a time, with a ledger of what each run said to pay. The
  ledger always matched "Paid to date" and the investors' cash, and kept every promise. No settled
  statement changed, and each participant's agreed with the investors'.
- The same shows with the same terms written another way. Scaling the points, repeating a clause,
  adding an implied one, and splitting or shuffling consents changed no payment. Reordering the
  people changed no earnings, and moved a cent of cash in two shows.
- 60,000 randomly damaged copies of a show's file, checked against another JSON reader. None caused
  a panic, no invalid JSON was accepted, and the 2,509 that were accepted were read correctly.
- Names in other scripts, names that resemble a row or an option, repeated options, the longest
  cycle that can be entered, and a full disk.
- A caller of the library who edits the accounts, or edits a valid show to have a backdated consent,
  a line break in a name or negative receipts. Each is stopped.
- Chains where each person matches everyone after them. 200 people over 10 years took 4.3 s.
- Rounding that leaves a consent deferring nothing, or turns a spare cent into $100 of repayments.
  Both happen as NOTES.md says, and the owner has already accepted them.

### For the owner to decide
5. **A top-up can make the investors fund a deferred minimum.** Does rule 7 of NOTES.md allow that?
   A has 9 points and a minimum of 1,000, and consents to defer all of it. B has 1 point and a
   minimum of 5,000. The pool is 50%, and each of a cycle's four weeks makes 2,000. A defers
   4,000.00, but settlement pays 3,600.00 of that as a top-up, which takes the investors' cash from
   -12,000.00 to -15,600.00. README.md prescribes the top-up, since 3,600.00 is A's share. Rule 7
   says that investors put in no cash for a minimum that could have been deferred.
6. **A cap that cuts no full cycle can still cut pay, by way of recoupment.** Is that meant? A is
   the only participant, the pool is 50%, and the capitalization is 6,000. A cycle's four weeks make
   10,000, 0, 0 and 0. A earns 5,000.00, well within a cap of 2,000 a week. But with that cap the
   show recoups in the first week, so the cap isn't averaged, and A earns 2,000.00. That follows the
   ticket, but it undercuts README.md's advice to enter a cap "before the first cycle that it would
   cut is paid". A manager who checks the paid cycles finds none over the cap, and restates one.
7. **A week that's added after closing erases top-ups that were paid.** Should README.md warn of it,
   as it does for other late entries? Close Tides, and pay Ann her last top-up of 3,246.15. Then the
   run is extended by a week, with receipts of 180,000 and costs of 210,000. Her top-up becomes 0.00
   and "Paid to date" is 50,017.16, though she's had 53,263.31. Nothing shows the overpayment.
8. **A show can close owing deferrals, after the investors have had their cash.** Should the last
   cycle call on them? A is the only participant, with a minimum of 1,000 and a consent to defer it
   all. The pool is 35%, and cycles are four weeks. Four weeks make 100,000 each, four make 0, and
   the show closes. The investors' cash to date is 260,000.00, and A is still owed 4,000.00.
   NOTES.md says that the debt stays on the last statements, but not who pays it.
9. **A name that's written right to left reverses its row on the investors' statement.** Does the
   table need to guard against that? In Tides, rename Ann to "שרה לוי". The text is in the right
   order, but a viewer that follows Unicode's rules of direction (tried with FriBidi) shows her row
   backward. In cycle 2, the 4,208.65 that she's repaid appears under "Earned", and the 32,017.16
   that she earns appears under "Repaid". A name with a direction mark to prevent it is refused.
