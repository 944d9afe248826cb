// The cases that README.md warns a manager of. Each follows the rules, and can still surprise.
import ./show { Participant, Recoupment, Show, Week }
import ./testing/results { investors_figures }
import ./testing/samples { consent, simple_show, sunday, tides }

test "a week that's added after closing restates the last cycle, top-ups and all" {
  var show = Show { ..tides(), is_closed: true }
  closed = investors_figures(show, 2).standings[0]
  expect (closed.line.top_up, closed.paid_to_date) == (3246.15, 50_263.31)

  show.weeks.push(Week { ending: sunday(9), receipts: 180_000, running_costs: 210_000 })
  show.is_closed = each(true, false)
  extended = investors_figures(show, 2).standings[0]
  expect (extended.line.top_up, extended.paid_to_date) == (0, 50_017.16)
}

test "a cap that no full cycle is over can still cut pay, by moving recoupment" {
  var show =
    simple_show([Participant { name: "A", points: 1 }], [10_000, 0, 0, 0], pool_percent: 50)
  show.terms.recoupment = Recoupment { capitalization: 6000, pool_percent: 50 }
  expect investors_figures(show, 0).standings[0].line.earned == 5000

  show.terms.participants[0].weekly_cap = 2000
  expect investors_figures(show, 0).heading.recouped == sunday(0)
  expect investors_figures(show, 0).standings[0].line.earned == 2000
}

fn show_that_defers_a_minimum() -> Show {
  participants: List<Participant> = [
    Participant { name: "A", points: 9, weekly_minimum: 1000, consents: [consent(0, 3, 1000)] },
    Participant { name: "B", points: 1, weekly_minimum: 5000 },
  ]
  simple_show(participants, [2000, 2000, 2000, 2000], pool_percent: 50)
}

test "the investors fund a top-up, even one that makes good a deferred minimum" {
  figures = investors_figures(show_that_defers_a_minimum(), 0)
  expect (figures.standings[0].line.top_up, figures.standings[0].still_owed) == (3600, 400)
  expect figures.investors_cash == -15_600
}

test "a cap limits that top-up too, and the rest stays owed" {
  var show = show_that_defers_a_minimum()
  show.terms.participants[0].weekly_cap = 500
  standing = investors_figures(show, 0).standings[0]
  expect (standing.line.earned, standing.line.top_up, standing.still_owed) == (4000, 2000, 2000)
}

test "a debt at closing is in the investors' result, and calls back none of their cash" {
  show = simple_show(
    [Participant { name: "A", points: 1, weekly_minimum: 1000, consents: [consent(0, 7, 1000)] }],
    [100_000, 100_000, 100_000, 100_000, 0, 0, 0, 0],
    pool_percent: 50,
  )
  last = investors_figures(Show { ..show, is_closed: true }, 1)
  expect (last.standings[0].still_owed, last.investors_cash) == (4000, 0)
  expect (last.cash_to_date, last.result_to_date) == (200_000, 196_000)
}
