# Theater weekly royalty pool

A library, and a small command, that share a stage show's profit among its creators by points. It
pays weekly minimums, honors matching clauses and caps, averages good and bad weeks over each cycle,
records deferrals, steps the terms up once the investors recoup, and writes statements for every
participant and the investors.

## Running it
Build it with `stet build`, which writes tmp/main. Then give it a show's file:

    tmp/main examples/tides.json                # everyone's statements, for every cycle
    tmp/main examples/tides.json --investors
    tmp/main examples/tides.json --cycle 1 --participant "Bo Lindqvist"

It exits with 1 for a mistake in the file, with 2 for a wrong option, an unreadable file or a show
with no weeks yet, and with 3 if output was lost. It saves nothing, so add each new week to the file
and run it again.

The file is JSON, like [examples/tides.json](examples/tides.json). Amounts are dollars and cents,
from 0 to 1,000,000,000. Fields in brackets can be left out.

| In | Fields |
|-|-|
| The show | `title`, `terms`, [`weeks`], [`is_closed`] |
| `terms` | `pool_percent`, `cycle_weeks`, `participants`, [`recoupment`] |
| `recoupment` | `capitalization` (at least 0.01), `pool_percent` after recoupment |
| A participant | `name`, `points` (0.001 to 1,000), [`weekly_minimum`] for the person and not each point, [`recouped_minimum`] to replace it after recoupment, [`weekly_cap`] to limit their share, [`matches`] with the names of those whose rate they're promised, [`consents`] |
| A consent | `from` and `through`, which cover the weeks that end on those dates or between them, `weekly_limit`, `signed`, and `record`, which says where it's written down |
| A week | `ending`, 7 days after the last one's, `receipts`, `running_costs` without these royalties |

**Take care with a late consent.** Every run works out all the weeks afresh, and the file can't tell
when a consent was entered. One that covers a week that you've already paid can show that week as
deferred, and make it fall due again. So a new consent's `from` should be later than the last week
already paid.

**Mark a show closed only once its last week is certain.** Closing settles the last cycle, however
short it is. If you then add a week, that cycle is worked out afresh, and the file can't tell that
you've paid it. Its top-ups and repayments can shrink or vanish from the statements, and nothing
shows that anyone was overpaid. Close Tides, pay Ann her top-up of 3,246.15, and add a week that
loses 30,000. Her "Paid to date" then says 50,017.16, though with that week's minimum she's had
53,263.31.

## How it pays
1. **Each week** everyone is due their minimum, raised to the rate per point of anyone they match.
   If the week's profit can't cover the minimums, the shortfall is deferred among those who
   consented, in proportion to what each may defer. The investors bear the rest.
2. **When a cycle is complete,** or the show recoups or closes, the pool is `pool_percent` of the
   cycle's net profit. It's shared by points, each share is cut to any cap, and then the shares are
   matched. Anyone whose share is more than their weekly payments gets a top-up, which also makes
   good what they deferred in that cycle. A share is never deferred, whatever the consent, so the
   investors fund any top-up that the profit doesn't cover.
3. **Profit that's left** repays deferrals, in proportion to what's owed, and then goes to the
   investors. Their *result* counts a deferral when it's made, and their *cash* when it's repaid.
4. **Deferrals still owed at closing** remain the production's debt, to be settled outside this
   program. No cash is called back from the investors, whose result to date already counts that
   debt.

[NOTES.md](NOTES.md) has the finer rules.

## Caps
Some contracts put a ceiling on a creator's royalty, however well the show does. Don't take the
excess off their top-up by hand, since the investors' statement would then be wrong. Give that
participant a cap, which is for the person and not each point:

    "weekly_cap": 4000

- **It's averaged over the cycle.** When a cycle settles, their share is cut to the cap times that
  cycle's weeks. Unused cap isn't carried forward.
- **It takes nothing from minimums or deferrals.** They still earn their minimums if those are more,
  so a cap may be under the minimum, or 0. Repaid deferrals don't count against it. But it limits
  the whole top-up, including the part that would make good a deferral, and the rest stays owed.
- **What's cut stays in the cycle's profit,** where it repays deferrals and then goes to the
  investors. It's never owed later, and the pool and everyone's share by points stay as they are.
- **It's the same before and after recoupment.** The week of recoupment and the "if settled now"
  figures go by what's earned after caps, so a cap can bring that week forward.

[examples/tides-capped.json](examples/tides-capped.json) is the Tides example with that cap for Ann:

    tmp/main examples/tides-capped.json --cycle 2 --participant "Ann Okafor"

Each of her statements gives the cap. "Share after cap" appears only when it cuts her share, as it
does in this cycle of four weeks:

    Weekly minimum: 3,000.00
    Weekly cap: 4,000.00
    ...
    Share by points    32,017.16
    Share after cap    16,000.00
    Minimums           12,000.00
    Earned             16,000.00

The investors' statement has no line for caps. Their result for the cycle is 112,640.42, where it
would have been 96,623.25.

**A matching clause outranks its holder's cap.** Shares are matched after they're cut, so a capped
person still gets the rate of anyone they match, even past their cap. Bo matches Ann. With a cap of
2,000 for him and none for her, his "Share after cap" in cycle 2 is 8,000.00, but his "Share after
matching" is 13,340.49, and he earns that. The rounding that keeps a loop's rates exact can pass a
cap too. The other way around, capping Ann takes nothing from Bo's share by points, but his clause
then promises him only her capped rate.

**Enter caps before anything is paid, or else compare the paid cycles' statements before and
after.** A cap has no start date, so entering, changing or removing one later restates every cycle,
even those that you've paid. The statements won't show that anyone was overpaid.

It isn't enough to check that no paid cycle is over the cap, since a cap can move the week of
recoupment. Say that A is the only participant, the pool is 50%, the capitalization is 6,000, and a
cycle's four weeks make 10,000, 0, 0 and 0. A earns 5,000.00, well within a cap of 2,000 a week. But
with that cap the show recoups in the first week, which ends the cycle, and A earns 2,000.00.

In the library, a `ParticipantStatement` has the cap in `participant.weekly_cap`. Every `Line` has
a `capped_share`, which is its `share` if nothing was cut.

## Recoupment
Contracts often raise the pool and the minimums once the investors have their money back, which is
called *recouping*. Don't edit `pool_percent` when that happens, since it would restate every cycle
that you've paid. Add this to the terms from the start, and the program finds the week:

    "recoupment": { "capitalization": 40000, "pool_percent": 40 }

The capitalization is what the investors put in, and the percent is the pool's after recoupment. If
someone's weekly minimum changes too, give them a `recouped_minimum`. The new percent and minimums
may be higher, lower or zero. A `recouped_minimum` with no `recoupment` is refused, and so are new
minimums that come to over $1,000,000,000 a week once they're matched, even before the show recoups.

1. **The investors recoup** in the first week after which their result to date, if the cycle were
   settled then, would be at least the capitalization. So the creators' top-ups and deferrals come
   first.
2. **That week ends its cycle,** which settles at once under the old terms, however short it is.
3. **Full cycles are counted afresh** from the next week. They all have the new percent and
   minimums, whatever is lost later. Points, caps, clauses and consents carry on, and the new
   minimums are matched afresh.

[examples/tides-recouped.json](examples/tides-recouped.json) is the Tides example with the line
above, and a `recouped_minimum` of 3,600 for Ann:

    tmp/main examples/tides-recouped.json --cycle 2 --investors

Its second cycle ends a week early, and still has a pool of 35%. From that cycle on, the last line
of everyone's heading gives the week, and the investors' statement ends with their net profit:

    Cycle 2: 3 weeks to 2027-02-14, settled
    Recouped in the week ending 2027-02-14
    ...
    Capitalization  40,000.00
    Net profit       6,078.98

"Net profit" is their result to date less the capitalization, and later losses can make it negative.
Before that cycle the row is "Still to recoup", the capitalization less their result to date, which
is 66,299.25 after cycle 1's loss. For an open cycle, either row goes by their result to date if
settled now, and says so. Cycle 3 has the new terms, so Ann's minimum is 3,600.00, and Bo's is
raised to 1,500.00 to match.

**Enter it before the show recoups.** Entering it afterward restates the cycle that recouped and all
the later ones, even if you've paid them. Earlier cycles pay what they did.

In the library, the week is `recouped` in either statement's `heading`, and the two rows are
`InvestorsStatement.investment`. `accounts.recouping_cycle` is the index of the cycle that recoups,
and `accounts.agreement_for(cycle_index)` has any cycle's percent and matched minimums.

## Reading the investors' statement
**While a cycle is open,** the investors' result and cash include money that may go to the creators,
so don't distribute their cash to date. The statement adds what the cycle would come to if the
show closed after its last entered week:

    Held for top-ups and repayments           32,622.67
    Investors' result to date if settled now  46,078.98
    Investors' cash to date if settled now    46,078.98

Nothing held is paid, or owed, until the cycle settles, and later weeks can move it either way. The
library has these figures in `InvestorsStatement.if_settled`.

**Matched rates are exact,** and everyone is paid in whole cents, so a minimum may be raised past
what its clause is worth. If three people with 33.333, 33.333 and 33.334 points match one another,
minimums of $500 become $666.66 or $666.68, and the investors' statement says so:

    Exact matching adds 499.98 a week to the minimums of: A, B, C

A person's *plain minimum* is their points times the best entered minimum per point among themselves
and everyone they match, directly or through others, rounded up to the cent once. Whatever their
matched minimum adds to that is *rounding*. The line gives the total, and names everyone who has
any. Under 1.00 a week there's no line. **Simpler points avoid the cost:** with 1 point each, those
three are paid $500. The library has the line's figures in `InvestorsStatement.rounding`, and each
person's, however small, in the `plain_minimums` and `roundings()` of
`accounts.agreement_for(cycle_index)`. Each cycle's line is for its own minimums.

**Shares are rounded up in the same way,** even past a cap or the whole pool. Give those three no
minimums and a cap of 1,000 each, with a pool of 35% and four weeks that make 50,000 each. They earn
13,000.00 on caps of 12,000.00, and the investors' statement says:

    Exact matching adds 999.87 in this cycle to the shares of: A, B, C

A person's *plain share* is their points times the best share per point, after caps, among
themselves and everyone they match, directly or through others, rounded up to the cent once. Their
rounding is what they earn beyond the greater of that and their matched minimums for the cycle. So
it counts neither what a clause itself is worth nor the rounding on minimums. The line appears when
a settled cycle's total is 1.00 or more, and names everyone who has any. The library has its figures
in `InvestorsStatement.share_rounding`, and each person's, however small, in
`accounts.plain_shares(cycle_index)` and `accounts.share_roundings(cycle_index)`.

**A name in Hebrew, Arabic or another right-to-left script** shows first in its row, with each
figure under its own heading. To keep it so, the table wraps that name in invisible direction marks:
U+200E and U+2068 before it, and U+2069 and U+200E after. They're no part of the name, which is
refused if it holds any, so copy a name from the show's file and not from that table.

## As a library
Add it to your own project with `stet add DIR theater/royalties`, where DIR is this folder.
[royalties.stet](royalties.stet) lists what you can use. `Accounts.of(show)` returns the accounts as
data, or fails with a `Problem`. `ParticipantStatement.of` and `InvestorsStatement.of` give one
statement's figures, and `participant_text` and `investors_text` write it out.

```stet
import time
import theater/royalties { Accounts, Participant, Show, Terms, Week }

fn main() {
  participants: List<Participant> = [
    Participant { name: "Ann", points: 6, weekly_minimum: 1500 },
    Participant { name: "Bo", points: 2, matches: ["Ann"] },
  ]
  ending = time.Date.of(2027, 1, 3) else panic("that's a date")
  accounts = Accounts.of(Show {
    title: "Tides",
    terms: Terms { pool_percent: 35, cycle_weeks: 4, participants },
    weeks: [Week { ending, receipts: 230_000, running_costs: 210_000 }],
  })

  Console.print("Bo is paid {accounts.cycles[0].lines[1].paid()}")  // 500.00
  Console.print(royalties.investors_text(accounts, 0))
}
```

## What's proved
A show is accepted if it has participants with different names, each promise names another of them,
its weeks are 7 days apart, and its minimums can be matched for at most $1,000,000,000 a week. With
a recoupment, the new minimums have to meet that limit too, and without one, nobody may have a new
minimum. Any other show is refused. Working out the accounts always comes to an end.

For any accounts that the library returns, with each cycle under its own terms:
- Every week is in exactly one cycle. A cycle's payments, deferrals and investors' result add up to
  its profit or loss, to the cent. So do its payments, repayments and investors' cash.
- Anyone promised another's terms gets at least that person's rate per point, loops included. That
  holds for each week's cash, for what's earned and paid for each cycle's own weeks, and for what's
  earned and paid to date. A top-up or a repayment, taken alone, may be at a lower rate.
- Matching raises a weekly minimum, a share, a week's cash or a repayment by no more than it must.
- Every weekly minimum is paid or recorded as deferred. Each deferral cites the highest of that
  person's consents for the week, and is within its limit.
- A week defers no more than the amount by which its profit falls short of the minimums. It defers
  as much of that as consents and promises allow, in proportion to what each person may defer, apart
  from rounding.
- In a settled cycle, each person earns the greater of their minimums and their share, which is cut
  to any cap and then matched.
- A deferral stays owed until it's made good, and nobody is paid more than they've earned. The
  investors get no cash from a settled cycle while any deferral is owed.
- Only a settled cycle repays. It repays from the profit that's left after its own payments, in
  proportion to what's owed, apart from rounding.

Of rounding, which the investors pay for, since matched rates are exact and cents are whole:
- It adds only so much to a cycle's shares, a poor week's cash or a cycle's repayments. Each time,
  that's at most 4 cents for each point of those who have a matching clause, if everyone's points
  are in quarters. It's $1 a point in hundredths, and $10 in thousandths. With no clauses it adds
  nothing. src/proofs/overpayment.stet has these claims.
- Each person's rounding on shares is within that limit too, even where it gives back some of a
  cap's cut. It's never more than they earn beyond their minimums.
- That limit leaves out two costs of rounding: what it adds to the weekly minimums, and the part of
  a consent that it leaves unusable. The investors' statement reports the rounding on minimums and
  on shares, and no other.
- What a clause itself is worth is never reported as rounding, and nobody's rounding is below zero.
  Each plain minimum is the least whole number of cents that gives that person their own entered
  rate, and that of everyone they match, directly or through others. Each plain share is the same
  for the shares after caps.

Of caps, before and after recoupment, in src/proofs/caps.stet:
- Someone with no matching clause earns exactly their share by points, cut to their cap times the
  cycle's weeks, or their minimums if those are more.
- Someone with a clause earns at least that, and no more than it takes to keep the promises. That
  can be more than their cap, and can undo the whole cut.
- Everyone's minimums, and all that they were owed, are paid or are still owed. A cap can leave more
  of a minimum owed, since a smaller top-up makes good less of that cycle's deferrals.
- What's cut is never owed. A cycle adds no more to what someone is owed than was deferred from
  their weekly minimums.

Of recoupment:
- A show recoups in the first week after which settling would take the investors' result to date to
  the capitalization. That week ends its cycle, which is settled. Every other cycle but the last is
  of full length.
- At that settlement their cash to date is at least the capitalization, and no deferral is owed.
  Settling after any earlier week would have left them short, or someone owed. src/proofs/recoupment.stet has
  these two claims.
- Cycles up to and including that one have the old percent and minimums, and all later ones have the
  new.
- Entering more weeks of a running show, or closing it, changes nothing in a settled cycle's
  accounts, its terms, or whether it's the one that recoups. src/proofs/history.stet has the comparison.

Of the figures that a statement is written from, in src/figures:
- A participant's statement has their own figures and the whole cycle's, and never another person's.
  What's owed and what's been paid to date agree with their whole history, and what's due at
  settlement is their top-up and their repayment.
- The investors' statement has the same figures for each participant. It reconciles with the cycle's
  profit, and with the run's profit to date.
- It has "if settled now" figures when the cycle is open, and only then. Those are, to the cent, the
  top-ups and repayments, result to date and cash to date that the same show gives once it's marked
  closed. Cash to date less what's held is cash to date if settled now. src/proofs/closing.stet has the
  comparison.
- It reports the rounding of minimums when that comes to $1.00 a week or more, and only then. It
  gives the total, and names exactly those who have any, in the order of the terms.
- It reports the rounding on shares in the same way, when that comes to $1.00 or more in a settled
  cycle, and only then. Each person's is what they earn beyond the greater of their plain share and
  their minimums.
- It has the capitalization when the terms have a recoupment, and only then. What's still to recoup,
  or the net profit, is the exact difference between that and the investors' result to date. An open
  cycle uses the result if settled now.
- On every statement, the percent, the minimum and the rounding are those of the cycle's own terms.
  The heading has the week of recoupment from the cycle that recoups onward, and never before.

The proofs start from a `Show` and stop at those figures. They cover the calls that return, so they
don't rule out an overflow.

## What's only tested
- The text of a statement: which figure goes beside which label, how it's written, the rate for each
  point and the rows of totals. Every line is compared with an independent model's, for over a
  thousand generated shows. Those have 1 to 7 people, odd points, any percent, amounts from cents to
  the limit, and consents that start and end on any day.
- That each figure shows under its own heading in any script, and that only right-to-left names get
  direction marks. test/direction.py lays the tables out with FriBidi, and is skipped without it.
- Who gets an odd cent, which of two equal consents is cited, and that a new week changes no earlier
  payment of an open cycle. The same shows check these.
- That cycles before the one that recoups pay just what they would with no `recoupment`, and that a
  new week leaves the text of a settled cycle's statements as it was. The same shows check these,
  each with a recoupment added.
- That a cap that's never reached changes no figure, and that in a show with no `recoupment`, caps
  change no week's payments and raise nobody's earnings. With one they can do both, by bringing the
  new terms in sooner. The same shows check these, with caps added, and the model checks their
  statements too.
- Reading the file, which spellings count as blank or as the same name, the reason that's given for
  a refusal, and that the command prints the statements that were asked for.
- That loops are settled quickly, whatever their points, and that the week of recoupment is found
  quickly, even in one cycle of 9,999 years.

## What's checked as it runs
- That each amount, name and consent is within its limits, as it's read or built.
- That totals don't overflow. One that did would stop the program, and not print a wrong figure.
  That's tested at the largest profit, loss, repayment, open cycle, cap and step up in terms, over
  9,999 years of weeks.
