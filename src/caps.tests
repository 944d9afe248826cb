// Worked examples of what's earned under a weekly cap.
import ./accounts { Accounts }
import ./figures/investors { InvestorsStatement }
import ./show { Participant, Show }
import ./testing/results { earnings, investors_figures }
import ./testing/samples { consent, simple_show, sunday, tides_capped, tides_recouping }
import ./units { Amount, Usd }

test "a share is cut to the cap for the cycle's weeks, and the investors get what's cut" {
  accounts = Accounts.of(tides_capped([4000]))
  expect accounts.cycles[0] == Accounts.of(tides_capped([])).cycles[0]

  cycle = accounts.cycles[1]
  ann = cycle.lines[0]
  expect cycle.pool == 52_027.90
  expect (ann.share, ann.capped_share, ann.top_up) == (32_017.16, 16_000, 5500)
  expect cycle.repaid[0] == 4208.65
  expect cycle.lines.map(line => line.earned) == [16_000, 13_340.48, 4002.15, 2668.10]

  statement = InvestorsStatement.of(accounts, 1)
  expect statement.investors_result == 112_640.42
  expect (statement.result_to_date, statement.cash_to_date) == (86_341.17, 86_341.17)
}

test "an open cycle's figures if settled now go by the cap for the weeks so far" {
  show = tides_capped([4000])
  figures = investors_figures(show, 2).if_settled else panic("it's open")
  expect (figures.held, figures.result_to_date) == (3091.36, 107_437.31)

  ann = Accounts.of(Show { ..show, is_closed: true }).cycles[2].lines[0]
  expect (ann.share, ann.earned) == (6246.15, 4000)
}

test "a cap that just covers the share cuts nothing, and a cent less cuts a cent a week" {
  expect earnings(tides_capped([8004.29]))[1][0] == 32_017.16
  expect earnings(tides_capped([8004.28]))[1][0] == 32_017.12
}

test "a cap under the minimum leaves the minimums, and what's deferred of them" {
  cycle = Accounts.of(tides_capped([Amount(each(2000, 0))])).cycles[1]
  ann = cycle.lines[0]
  expect (ann.earned, ann.top_up, ann.deferred) == (12_000, 0, 1500)
  expect (cycle.repaid[0], cycle.closing[0].owed()) == (5708.65, 0)
  expect cycle.lines[1..].map(line => line.earned) == [13_340.48, 4002.15, 2668.10]
  expect cycle.investors_result == 116_640.42
}

test "a cap can bring recoupment forward, and still applies afterward" {
  expect investors_figures(tides_recouping(50_000), 1).heading.recouped == sunday(7)

  show = tides_recouping(50_000, caps: [4000])
  expect investors_figures(show, 1).heading.recouped == sunday(6)
  expect earnings(show)[1][0] == 12_000
  expect earnings(Show { ..show, is_closed: true })[2][0] == 8000
}

test "a promise takes its holder past their cap, to the other's rate and no further" {
  expect earnings(tides_capped([none, 2000]))[1][..2] == [32_017.16, 13_340.49]
  expect earnings(tides_capped([6000, 2000]))[1][..2] == [24_000, 10_000]
}

test "a holder's cap applies in full if it leaves them the other's rate" {
  expect earnings(tides_capped([4000, 2000]))[1][..2] == [16_000, 8000]
}

test "a loop is cut only as far as the best rate that any of its caps leaves" {
  expect earnings(tides_capped([none, none, 600]))[1][2..] == [4002.15, 2668.10]
  expect earnings(tides_capped([none, none, 600, 500]))[1][2..] == [3000, 2000]
  expect earnings(tides_capped([none, none, 600, 400]))[1][2..] == [2400, 1600]
}

// The whole profit is Ann's share, in cycles of two weeks. She may defer her minimum in the first.
fn capped_solo(profits: [Usd]) -> Accounts {
  ann = Participant {
    name: "Ann",
    points: 1,
    weekly_minimum: 100,
    weekly_cap: 500,
    consents: [consent(0, 1, 100)],
  }

  Accounts.of(simple_show([ann], profits, pool_percent: 100, cycle_weeks: 2))
}

test "the cap is averaged within a cycle, and neither unused cap nor a cut is carried forward" {
  cycles = capped_solo([900, 100, 200, 200, 5000, 5000, 300, 300]).cycles
  expect cycles.map(cycle => cycle.lines[0].earned) == [1000, 400, 1000, 600]
  expect cycles.all(cycle => cycle.closing[0].owed() == 0)
}

test "what's cut repays deferrals before the investors get any, on top of the cap" {
  part = capped_solo([0, 0, 575, 575]).cycles[1]
  expect (part.lines[0].paid(), part.repaid[0], part.investors_cash) == (1000, 150, 0)
  expect part.closing[0].owed() == 50

  whole = capped_solo([0, 0, 650, 650]).cycles[1]
  expect (whole.lines[0].paid(), whole.repaid[0], whole.investors_cash) == (1000, 200, 100)
}
