import ./accounts { Accounts }
import ./show { Show }
import ./testing/samples { simple_show, tides, tides_recouping }
import ./units { Amount }

test "the new minimums are matched afresh, and one that's left out stays as entered" {
  var show = tides_recouping(40_000)
  show.terms.participants[0].recouped_minimum = 3600
  show.terms.participants[3].recouped_minimum = 300
  expect Accounts.of(show).recouped_agreement?.minimums == [3600, 1500, 450, 300]

  // Bo and Cy fall back to their own minimums, and not to what matching had made of them.
  show.terms.participants[0].recouped_minimum = 0
  show.terms.participants[3].recouped_minimum = 0
  expect Accounts.of(show).recouped_agreement?.minimums == [0, 1000, 300, 200]
}

test "the new minimums may come to a billion a week and no more, even with no weeks yet" {
  var show = tides_recouping(40_000)
  show.weeks = []
  show.terms.participants = [
    Participant { name: "Ann", points: 1, recouped_minimum: 500_000_000 },
    Participant { name: "Bo", points: 1, matches: ["Ann"] },
  ]
  expect Accounts.of(show) succeeds

  show.terms.participants[0].recouped_minimum = 500_000_000.01
  expect Accounts.of(show) fails :recouped_minimums_too_large
}

test "a recouped minimum needs a recoupment, even if it's zero or changes nothing" {
  var show = tides()
  show.terms.participants[2].recouped_minimum = Amount(each(0, 300))
  expect Accounts.of(show) fails :no_recoupment("Cy Marsh")
}

fn week_counts(accounts: Accounts) -> List<Int> {
  accounts.cycles.map(cycle => cycle.payrolls.size)
}

test "the week that recoups ends its cycle, which settles under the old terms" {
  accounts = Accounts.of(tides_recouping(40_000))
  expect accounts.recouping_cycle == 1 and week_counts(accounts) == [4, 3, 2]

  cycle = accounts.cycles[1]
  expect cycle.is_settled and cycle.pool == 38_972.90
  expect cycle.lines.map(line => line.earned) == [23_983.32, 9993.05, 2997.93, 1998.62]
  expect cycle.repaid.sum() == 5962.25 and cycle.closing.all(balance => balance.owed() == 0)
  expect not accounts.cycles[2].is_settled
}

test "the next cycle has the new percent" {
  expect Accounts.of(Show { ..tides_recouping(40_000), is_closed: true }).cycles[2].pool == 26_520
}

test "exactly the capitalization is enough, and a cent more takes another week" {
  expect week_counts(Accounts.of(tides_recouping(46_078.98))) == [4, 3, 2]

  later = Accounts.of(tides_recouping(46_078.99))
  expect later.recouping_cycle == 1 and week_counts(later) == [4, 4, 1]
  expect later.cycles[..2] == Accounts.of(tides()).cycles[..2]
}

test "an open cycle's result doesn't count what settling it would pay out" {
  accounts = Accounts.of(tides_recouping(94_000))
  expect accounts.cycles.sum(cycle => cycle.investors_result) == 94_511.50
  expect accounts.recouping_cycle is none
}

// The pool is half of the profit, and then a quarter. The investors put in 1,000.
fn recouping_solo(profits: [Usd], cycle_weeks: Int) -> Accounts {
  ann = Participant { name: "Ann", points: 1 }
  var show = simple_show([ann], profits, pool_percent: 50, cycle_weeks: cycle_weeks)
  show.terms.recoupment = Recoupment { capitalization: 1000, pool_percent: 25 }
  Accounts.of(show)
}

test "a show recoups once, even if it loses it all in the next week and earns it again" {
  accounts = recouping_solo([2000, -9000, 0, 0, 90_000, 0, 10_000, 0], 3)
  expect accounts.recouping_cycle == 0 and week_counts(accounts) == [1, 3, 3, 1]
  expect accounts.cycles.map(cycle => cycle.pool) == [1000, 0, 25_000, 0]
}

// Settling the cycle afresh for each week would be far past a test's usual limit on its steps.
test "the week is found quickly in one cycle of twenty thousand" {
  expect week_counts(recouping_solo(List.filled(20_001, Usd(0.10)), Int.max_value())) == [20_000, 1]
}
