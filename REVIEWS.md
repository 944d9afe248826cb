# Reviews

## 2027-01-09, after caps
**No bug found.**

### What was tried
- 5,000 random shows through the built command, against a new model in exact fractions. They mixed
  loops, caps, consents, recoupment, closing and ties, with amounts from cents to the limit. The
  model refused the same 364, and agreed on earnings, cash, debts, the week of recoupment and the
  "if settled now" figures for the rest.
- Over 100 odd files and options: ways to write numbers, dates and names, nulls, repeated fields,
  other encodings, a file cut short or doubled, a link, a pipe and a closed output.
- The library from another project, with a show written to JSON and read back.
- Large shows. 30 people over 40 years with a consent for each week, and up to 500 people in loops
  and chains over 10 years, each took under 4 s. Time grows with the square of the number of cycles,
  but no real show would notice: 2,000 take 0.02 s, and 80,000 take 18 s.

### For the owner to decide
Each of these follows the rules as they're written, and could still cost someone money.

1. **A matching clause can undo its holder's whole cap.** Should it? This is the open question in
   NOTES.md. In Tides, give Cy a cap of 400. That allows 1,600.00 in cycle 2, but Cy matches Di, and
   earns 4,002.15, just as with no cap. The ticket says that a capped person earns no more than
   their cap or their minimums, and SPEC.md says that the promise holds.
2. **Rounding can pass a cap, and the investors aren't told.** Should their statement report it, as
   it does for minimums? A, B and C have 33.333, 33.333 and 33.334 points, match one another, and
   have no minimums and a cap of 1,000 each. With a 35% pool and four weeks of 50,000 profit, they
   earn 13,000.00 where their caps total 12,000.00. With four weeks of 25 profit, they're paid
   1,000.00 from a pool of 35.00. Neither statement has an "Exact matching" line.
3. **A cap can leave more of a minimum unpaid, even when it cuts no earnings.** Should it spare the
   part of a top-up that makes good a deferral? A has 9 points and B has 1. Each has a minimum of
   1,000, and consents to defer all of it. The pool is 50%, cycles are two weeks, the profits are 0,
   0, 0 and 4,000, and the show closes. A earns 4,000.00 in all, and is paid 2,307.69. With a cap of
   500, A earns the same but is paid 2,000.00, and the other 307.69 repays B. It's still owed to A,
   but the show has closed. The ticket's case 4 defers in the same way, with enough profit to repay.
4. **A cap that's entered late restates paid cycles, with no sign of it.** Should a cap have a start
   date? In Tides, give Ann a cap of 4,000 after cycle 2 is paid. Her "Paid to date" for it drops
   from 44,017.16 to 28,000.00, and nothing shows that she was overpaid. README.md warns of this,
   and of the same with a late consent or recoupment.
