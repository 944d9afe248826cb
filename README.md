# Theater weekly royalty pool

This program shares a stage show's profit among its writers, directors and designers. The company
manager enters their contracts and each week's takings in one file. The program works out what to
pay, and writes a statement for each of these *participants* and for the investors. It's a command,
and also a library for other Stet projects.

A few terms come up throughout:
- The *pool* is the percent of the profit that the participants share. Each holds some *points*, and
  their *share* is in proportion to them, so 6 points of 10 get 60% of the pool.
- A *cycle* is a set number of weeks whose profits and losses are added together, so that good weeks
  are averaged against bad ones. It's *open* until it ends, and then it's *settled*.
- A *minimum* is what someone is due each week, however the show does. If their share of a settled
  cycle is more than its weeks paid them, they get the difference as a *top-up*.
- A *deferral* is a part of a minimum that's put off in a poor week, and owed until it's repaid. It
  needs that person's recorded *consent*.
- A *matching clause* promises one person at least another's rate per point.

## Running it
Build the command with `stet build`, which writes tmp/main. Then give it a show's file. This prints
one participant's statement for the second cycle of Tides, the example show:

    tmp/main examples/tides.json --cycle 2 --participant "Ann Okafor"

```text
================================================================================
Tides: statement for Ann Okafor
Cycle 2: 4 weeks to 2027-02-21, settled
Points: 6 of 9.75
Weekly minimum: 3,000.00

Week ending     Profit      Paid  Deferred
2027-01-31   43,900.75  3,000.00      0.00
2027-02-07   -8,200.00  1,500.00  1,500.00  by consent of 2026-12-15: winter deferral letter
2027-02-14   75,650.40  3,000.00      0.00
2027-02-21   37,300.00  3,000.00      0.00

Profit or loss    148,651.15
Pool at 35%        52,027.90
Share by points    32,017.16
Minimums           12,000.00
Earned             32,017.16
  for each point    5,336.19
  paid weekly      10,500.00
  top-up           21,517.16
  deferred              0.00

Owed from earlier cycles                4,208.65
Deferred                                    0.00
Repaid                                  4,208.65
Still owed                                  0.00
Due at settlement (top-up and repaid)  25,725.81
Paid to date                           44,017.16
```

Ann's 6 points earn her 32,017.16. The weeks paid her 10,500.00 of that, and her top-up is the rest.
She's also repaid what she deferred in the first cycle, so the manager now pays her 25,725.81.

With no options, the command prints everyone's statements for every cycle, and with `--investors` it
prints only theirs. It saves nothing, so add each new week to the file and run it again. Before you
change anything else in the file, read [Late entries](#late-entries).

It exits with 1 for a mistake in the file, with 2 for a wrong option, an unreadable file or a show
with no weeks yet, and with 3 if output was lost.

## The show's file
The file is JSON, like [examples/tides.json](examples/tides.json). Amounts are dollars and cents,
from 0 to 1,000,000,000. Fields in brackets can be left out.

| In | Fields |
|-|-|
| The show | `title`, `terms`, [`weeks`], [`is_closed`] |
| `terms` | `pool_percent`, `cycle_weeks`, `participants`, [`recoupment`] |
| `recoupment` | `capitalization` (at least 0.01), `pool_percent` after recoupment |
| A participant | `name`, `points` (0.001 to 1,000), [`weekly_minimum`] for the person and not each point, [`recouped_minimum`] to replace it after recoupment, [`weekly_cap`] to limit their share, [`matches`] with the names of those whose rate they're promised, [`consents`] |
| A consent | `from` and `through`, which cover the weeks that end on those dates or between them, `weekly_limit`, `signed`, and `record`, which says where it's written down |
| A week | `ending`, 7 days after the last one's, `receipts`, `running_costs` without these royalties |

## How it pays
1. **Each week,** everyone is due their minimum, raised to the rate per point of anyone they match.
   If the week's profit can't cover the minimums, the shortfall is deferred among those who
   consented, in proportion to what each may defer. The investors bear the rest. An open cycle pays
   nothing else.
2. **A cycle settles** every `cycle_weeks` weeks from the first one entered, or sooner if the show
   closes or the investors get their money back. The pool is `pool_percent` of the cycle's profit.
   It's shared by points, each share is cut to any cap on it, and then the shares are matched.
3. **Top-ups are paid,** and they make good what was deferred in that cycle. A share is never
   deferred, whatever the consent, so the investors fund any top-up that the profit doesn't cover.
4. **Profit that's left** repays deferrals, in proportion to what's owed, and then goes to the
   investors. Their *result* counts a deferral when it's made, and their *cash* when it's repaid.
5. **Deferrals still owed at closing** stay on the last statements. They remain the production's
   debt, to be settled outside this program. No cash is called back from the investors, whose result
   to date already counts that debt.

[NOTES.md](NOTES.md) has the finer rules.

## Recoupment
Contracts often raise the pool and the minimums once the investors have their money back, which is
called *recouping*. Add this to the terms, and the program finds the week:

    "recoupment": { "capitalization": 40000, "pool_percent": 40 }

The capitalization is what the investors put in, and the percent is the pool's after recoupment. If
someone's weekly minimum changes too, give them a `recouped_minimum`. The new percent and minimums
may be higher, lower or zero.

1. **The investors recoup** in the first week after which their result to date, if the cycle were
   settled then, would be at least the capitalization. So top-ups and deferrals come first.
2. **That week ends its cycle,** which settles at once under the old terms, however short it is.
3. **Full cycles are counted afresh** from the next week. They all have the new percent and
   minimums, whatever is lost later. Points, clauses and consents carry on, and the new minimums are
   matched afresh.

[examples/tides-recouped.json](examples/tides-recouped.json) is Tides with the line above, and a
`recouped_minimum` of 3,600 for Ann:

    tmp/main examples/tides-recouped.json --cycle 2 --investors

Its second cycle ends a week early, and still has a pool of 35%:

    Cycle 2: 3 weeks to 2027-02-14, settled
    Recouped in the week ending 2027-02-14
    ...
    Capitalization  40,000.00
    Net profit       6,078.98

From that cycle on, the last line of everyone's heading gives the week. "Net profit" is the
investors' result to date less the capitalization, and later losses can make it negative. Earlier
statements end with what's "Still to recoup" instead. For an open cycle, either row goes by their
result to date if settled now, and says so.

## Caps
Some contracts put a ceiling on a creator's royalty, however well the show does. Don't take the
excess off their top-up by hand, since the investors' statement would then be wrong. Give that
participant a cap, which is for the person and not each point:

    "weekly_cap": 4000

- **It's averaged over the cycle.** When a cycle settles, their share is cut to the cap times that
  cycle's weeks. Unused cap isn't carried forward.
- **It takes nothing from minimums or deferrals.** They still earn their minimums if those are more,
  so a cap may be under the minimum, or 0. Repaid deferrals don't count against it. But it limits
  the whole top-up, including the part that would make good a deferral, and the rest stays owed.
- **What's cut stays in the cycle's profit,** where it repays deferrals and then goes to the
  investors. It's never owed later, and the pool and everyone's share by points stay as they are.
- **It's the same before and after recoupment.** The week of recoupment and the "if settled now"
  figures go by what's earned after caps, so a cap can bring that week forward.
- **A matching clause outranks its holder's cap.** In Tides, Bo matches Ann. With a cap of 2,000,
  his share in cycle 2 is cut to 8,000.00, but he still earns her rate, which is 13,340.49. Capping
  Ann takes nothing from Bo's share by points, but his clause then promises only her capped rate.

[examples/tides-capped.json](examples/tides-capped.json) is Tides with that cap of 4,000 for Ann:

    tmp/main examples/tides-capped.json --cycle 2 --participant "Ann Okafor"

Each of her statements gives the cap, and "Share after cap" appears only when it cuts her share:

    Weekly cap: 4,000.00
    ...
    Share by points    32,017.16
    Share after cap    16,000.00
    Minimums           12,000.00
    Earned             16,000.00

The investors' statement has no line for caps. Their result for the cycle rises from 96,623.25 to
112,640.42.

## Late entries
Every run works out all the weeks afresh. The file can't tell when something was entered, or what
you've already paid. So a late entry, or any edit to the terms, can restate weeks that are paid, and
the statements won't show that anyone was overpaid.

- **Start a new consent later than the last week that you've paid.** If its `from` reaches back to a
  paid week, it can show that week as deferred, and make it fall due again.
- **Mark a show closed only once its last week is certain.** Closing settles the last cycle, however
  short it is. If you then add a week, that cycle's top-ups and repayments can shrink or vanish.
  Close Tides, pay Ann her top-up of 3,246.15, and add a week that loses 30,000. Her "Paid to date"
  then says 50,017.16, though with that week's minimum she's had 53,263.31.
- **Enter a recoupment from the start, or at least before the show recoups.** Entering it afterward
  restates the cycle that recouped and all the later ones, though earlier cycles pay what they did.
  Don't edit `pool_percent` in its place, since that restates every cycle.
- **Enter caps before anything is paid, or else compare the paid cycles' statements before and
  after.** A cap has no start date, so entering, changing or removing one restates every cycle. It
  isn't enough to check that no paid cycle is over the cap, since a cap can move the week of
  recoupment. Say that A is the only participant, the pool is 50%, the capitalization is 6,000, and
  a cycle's four weeks make 10,000, 0, 0 and 0. A earns 5,000.00, well within a cap of 2,000 a week.
  But with that cap the show recoups in the first week, which ends the cycle, and A earns 2,000.00.

## Reading the investors' statement
**Don't distribute the investors' cash while a cycle is open.** Their result and cash to date then
include money that may go to the creators. The statement adds what the cycle would come to if the
show closed after its last entered week. For Tides' third cycle, it says:

    Held for top-ups and repayments            5,337.52
    Investors' result to date if settled now  89,173.98
    Investors' cash to date if settled now    89,173.98

Nothing held is paid, or owed, until the cycle settles, and later weeks can move it either way.

**Exact matching can cost the investors more than a clause is worth.** Matched rates are exact, and
everyone is paid in whole cents, so an amount may be raised a long way. This *rounding* can pass a
cap, or the whole pool. If three people with 33.333, 33.333 and 33.334 points match one another,
minimums of 500 become 666.66 or 666.68, and the statement says so:

    Exact matching adds 499.98 a week to the minimums of: A, B, C

Give them no minimums and a cap of 1,000 each, with a pool of 35% and four weeks that make 50,000
each. They earn 13,000.00 on caps of 12,000.00, and it says:

    Exact matching adds 999.87 in this cycle to the shares of: A, B, C

Each line appears when its total is 1.00 or more, and names everyone who has any rounding. Simpler
points avoid the cost. With 1 point each, those three would be paid their minimums of 500.

**Copy a name from the show's file, and not from the investors' table.** That table wraps a name in
Hebrew, Arabic or another right-to-left script in invisible direction marks, which keep each figure
under its own heading. A name that holds those marks is refused.

## As a library
Add it to your own project with `stet add DIR theater/royalties`, where DIR is this folder.
[royalties.stet](royalties.stet) lists what you can use. `Accounts.of(show)` returns the accounts as
data, or fails with a `Problem`. `ParticipantStatement.of` and `InvestorsStatement.of` give one
statement's figures, and `participant_text` and `investors_text` write it out.

```stet
import time
import theater/royalties { Accounts, Participant, Show, Terms, Week }

fn main() {
  participants: List<Participant> = [
    Participant { name: "Ann", points: 6, weekly_minimum: 1500 },
    Participant { name: "Bo", points: 2, matches: ["Ann"] },
  ]
  ending = time.Date.of(2027, 1, 3) else panic("that's a date")
  accounts = Accounts.of(Show {
    title: "Tides",
    terms: Terms { pool_percent: 35, cycle_weeks: 4, participants },
    weeks: [Week { ending, receipts: 230_000, running_costs: 210_000 }],
  })

  Console.print("Bo is paid {accounts.cycles[0].lines[1].paid()}")  // 500.00
  Console.print(royalties.investors_text(accounts, 0))
}
```

| To find | Read |
|-|-|
| A cycle's percent and matched minimums | `accounts.agreement_for(cycle_index)` |
| When the show recoups | `accounts.recouping_cycle`, or `recouped` in a statement's `heading` |
| What's still to recoup, or the net profit | `InvestorsStatement.investment` |
| A cap, and the share that it leaves | `participant.weekly_cap`, and a `Line`'s `capped_share`, which is its `share` if nothing was cut |
| The "if settled now" figures | `InvestorsStatement.if_settled` |
| The two lines on rounding | `InvestorsStatement.rounding` and `share_rounding` |
| Each person's rounding, however small | An agreement's `plain_minimums` and `roundings()`, and `accounts.plain_shares(cycle_index)` and `share_roundings(cycle_index)` |

## What's proved
The proofs start from a `Show`, and stop at the figures that a statement is written from. They hold
for every show, with each cycle under its own terms. They cover the calls that return, so they don't
rule out an overflow.

**A valid show is accepted, and any other is refused.** A valid one has participants with different
names, clauses that each name another of them, and weeks that are 7 days apart. Its minimums can be
matched for at most $1,000,000,000 a week. With a recoupment, the new minimums meet that limit too,
and without one, nobody has a new minimum. Working out the accounts always comes to an end.

**The accounts add up.** Every week is in exactly one cycle. A cycle's payments, deferrals and
investors' result add up to its profit or loss, to the cent. So do its payments, repayments and
investors' cash.

**Matching clauses are kept,** even in a loop. That holds for each week's cash, and for what's
earned and paid, both for a cycle's own weeks and to date. A top-up or a repayment, taken alone, may
be at a lower rate. Matching raises no minimum, share, week's cash or repayment more than it must.

**Every minimum is paid or recorded as deferred.** A deferral cites that person's highest consent
for the week, and is within its limit. A week defers no more than its shortfall, which is what its
profit lacks to cover the minimums. It defers as much of that as consents and clauses allow, in
proportion to what each may defer, apart from rounding.

**A deferral stays owed until it's made good,** and nobody is paid more than they've earned. Only a
settled cycle repays, from the profit that its own payments leave, and in proportion to what's owed,
apart from rounding. It gives the investors no cash while any deferral is owed.

**In a settled cycle, each person earns the greater of their minimums and their share,** which is
cut to any cap and then matched. Only someone with a clause earns more than their capped share or
their minimums, and no more than it takes to keep the promises. Whatever the caps, everyone's
minimums and all that they were owed are paid or are still owed. What a cap cuts is never owed.

**A show recoups in the right week,** and its cycles end and change terms as
[Recoupment](#recoupment) says. At that settlement the investors' cash to date is at least the
capitalization, and no deferral is owed. Settling after any earlier week would have left them short,
or someone owed.

**A settled cycle stays as it is.** Entering more weeks of a running show, or closing it, changes
nothing in that cycle's accounts, its terms, or whether it's the one that recoups.

**Rounding adds only so much** to a cycle's shares, a poor week's cash or a cycle's repayments. Each
time, that's at most 4 cents for each point of those who have a clause, if everyone's points are in
quarters. It's $1 a point in hundredths, and $10 in thousandths. Each person's rounding on shares is
within that limit too, even where it gives back some of a cap's cut. The limit leaves out what
rounding adds to the weekly minimums, and the part of a consent that it leaves unusable.

**Rounding on minimums and on shares is reported** just when it comes to 1.00 or more, with its
total and the right names. Each person's is exactly as [NOTES.md](NOTES.md) defines it, so it's
never below zero, and never counts what a clause itself is worth. No other rounding is reported.

**Each statement has the right figures,** under its own cycle's terms.
- A participant's has their own figures and the whole cycle's, and never another person's. What's
  owed and what's been paid to date agree with their whole history, and what's due at settlement is
  their top-up and their repayment.
- The investors' has the same figures for each participant. It reconciles with the cycle's profit,
  and with the run's profit to date.
- It has "if settled now" figures just when the cycle is open. They are, to the cent, those that the
  same show gives once it's marked closed. Cash to date less what's held is cash to date if settled
  now.
- It has the capitalization just when the terms have a recoupment. What's still to recoup, or the
  net profit, is the exact difference between that and the investors' result to date, which for an
  open cycle is if settled now.
- A heading has the week of recoupment from the cycle that recoups onward, and never before.

Each claim is beside the code that it's about, or in [src/proofs](src/proofs).

## What's only tested
- The text of the statements is compared, line by line, with an independent model's, for over a
  thousand generated shows. That checks which figure goes beside which label, how it's written, the
  rate for each point and the rows of totals. Those shows have 1 to 7 people, odd points, any
  percent, amounts from cents to the limit, and consents that start and end on any day.
- The same shows check who gets an odd cent, which of two equal consents is cited, and that a new
  week changes no earlier payment of an open cycle.
- With a recoupment added, they check that cycles before the one that recoups pay just what they
  would without it, and that a new week leaves the text of a settled cycle's statements as it was.
- With caps added, they check that a cap that's never reached changes no figure. They also check
  that in a show with no recoupment, caps change no week's payments and raise nobody's earnings.
  With one, caps can do both, by bringing the new terms in sooner.
- A script checks that each figure shows under its own heading in any writing system, and that only
  right-to-left names get direction marks. It needs FriBidi, and is skipped without it.
- Other tests cover reading the file, which spellings count as blank or as the same name, the reason
  that's given for a refusal, and that the command prints the statements that were asked for.
- Tests also show that loops of clauses are settled quickly, whatever their points, and that the
  week of recoupment is found quickly, even in one cycle of 9,999 years.

## What's checked as it runs
Each amount, name and consent is checked against its limits as it's read or built. A total that
overflowed would stop the program, and not print a wrong figure. Tests find no overflow at the
largest profit, loss, repayment, open cycle, cap and step up in terms, over 9,999 years of weeks.
