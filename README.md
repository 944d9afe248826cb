# Theater weekly royalty pool

A library, and a small command, that share a stage show's profit among its creators by points. It
pays weekly minimums, honors matching clauses, averages good and bad weeks over each cycle, records
deferrals, and writes statements for every participant and the investors.

## Running it
Build it with `stet build`, which writes tmp/main. Then give it a show's file:

    tmp/main examples/tides.json                # everyone's statements, for every cycle
    tmp/main examples/tides.json --investors
    tmp/main examples/tides.json --cycle 1 --participant "Bo Lindqvist"

It exits with 1 for a mistake in the file, with 2 for a wrong option, an unreadable file or a show
with no weeks yet, and with 3 if output was lost. It saves nothing, so add each new week to the file
and run it again.

The file is JSON, like [examples/tides.json](examples/tides.json). Amounts are dollars and cents,
from 0 to 1,000,000,000. Fields in brackets can be left out.

| In | Fields |
|-|-|
| The show | `title`, `terms`, [`weeks`], [`is_closed`] |
| `terms` | `pool_percent`, `cycle_weeks`, `participants` |
| A participant | `name`, `points` (0.001 to 1,000), [`weekly_minimum`] for the person and not each point, [`matches`] with the names of those whose rate they're promised, [`consents`] |
| A consent | `from` and `through`, which cover the weeks that end on those dates or between them, `weekly_limit`, `signed`, and `record`, which says where it's written down |
| A week | `ending`, 7 days after the last one's, `receipts`, `running_costs` without these royalties |

## How it pays
1. **Each week** everyone is due their minimum, raised to the rate per point of anyone they match.
   If the week's profit can't cover the minimums, the shortfall is deferred among those who
   consented, in proportion to what each may defer. The investors bear the rest.
2. **When a cycle is complete,** or the show closes, the pool is `pool_percent` of the cycle's net
   profit. It's shared by points, and then the shares are matched. Anyone whose share is more than
   their weekly payments gets a top-up, which also makes good what they deferred in that cycle.
3. **Profit that's left** repays deferrals, in proportion to what's owed, and then goes to the
   investors. Their *result* counts a deferral when it's made, and their *cash* when it's repaid.

[NOTES.md](NOTES.md) has the finer rules, and the questions that are open.

## As a library
`Accounts.of(show)` returns every figure as data, or fails with a `Problem`. src/show.stet has the
types that go in, and src/cycle.stet has those that come out. From a file in src/:

```stet
import time
import ./accounts { Accounts }
import ./show { Participant, Show, Terms, Week }
import ./statements

fn main() {
  participants: List<Participant> = [
    Participant { name: "Ann", points: 6, weekly_minimum: 1500 },
    Participant { name: "Bo", points: 2, matches: ["Ann"] },
  ]
  ending = time.Date.of(2027, 1, 3) else panic("that's a date")
  accounts = Accounts.of(Show {
    title: "Tides",
    terms: Terms { pool_percent: 35, cycle_weeks: 4, participants },
    weeks: [Week { ending, receipts: 230_000, running_costs: 210_000 }],
  })

  Console.print("Bo is paid {accounts.cycles[0].lines[1].paid()}")  // 500.00
  Console.print(statements.for_investors(accounts, 0))
}
```

## What's proved
For any accounts that the library returns:
- Every week is in exactly one cycle. A cycle's payments, deferrals and investors' result add up to
  its profit or loss, to the cent. So do its payments, repayments and investors' cash.
- Anyone promised another's terms gets at least that person's rate per point, loops included. That
  holds for each week's cash, each cycle's earnings, the cash for a cycle's own weeks, and the
  earnings and cash to date with repayments.
- Matching raises a weekly minimum or a share by no more than it must, and resolving the promises
  always comes to an end.
- Every weekly minimum is paid or recorded as deferred. Each deferral cites that person's consent,
  is within its dates and limit, and a week defers no more than its profit falls short.
- In a settled cycle, each person earns the greater of their matched share and their minimums.
- A deferral stays owed until it's made good, and nobody is paid more than they've earned. The
  investors get no cash from a settled cycle while any deferral is owed.

## What's only tested
- That a poor week defers as much as it may, how deferrals and repayments are divided, that a
  repayment takes no more than it should from the investors, and that a new week changes no earlier
  payment. Generated shows check these, mostly against an independent model.
- Reading the file, which shows are accepted or refused, and the text of the statements.
- That totals don't overflow. This is checked as the program runs, and tested at the largest
  amounts over 9,999 years of weeks.
