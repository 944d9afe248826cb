import ./show { Consent, Participant, Terms }
import ./testing/samples { consent, weeks_with }

// Ann's minimum is $250 a point, and Bo's is $100.
fn cycle_with(
  profits: [Usd],
  is_settled: Bool = true,
  bo_matches: List<Text> = [],
  ann_consents: List<Consent> = [],
) -> Cycle {
  participants: List<Participant> = [
    Participant { name: "Ann", points: 6, weekly_minimum: 1500, consents: ann_consents },
    Participant { name: "Bo", points: 4, weekly_minimum: 400, matches: bo_matches },
  ]
  agreement = Agreement.new(Terms { pool_percent: 40, cycle_weeks: 2, participants })
  account_for(agreement, [Balance {}, Balance {}], weeks_with(profits), is_settled)
}

test "minimums count toward a share of the pool" {
  cycle = cycle_with([30_000, 20_000])
  expect cycle.pool == 20_000
  expect cycle.lines.map(line => (line.paid_weekly, line.top_up)) == [(3000, 9000), (800, 7200)]
  expect cycle.investors_result == 30_000
}

test "a bad week is set against a good one" {
  expect cycle_with([80_000, -30_000]).lines == cycle_with([25_000, 25_000]).lines
}

test "the investors pay the minimums through a loss" {
  cycle = cycle_with([1000, -6000])
  expect cycle.lines.map(line => line.paid()) == [3000, 800]
  expect cycle.investors_result == -8800
}

test "one person's minimum doesn't shrink another's share" {
  cycle = cycle_with([5000, 5000])
  expect cycle.lines.map(line => line.earned) == [3000, 1600]
  expect cycle.investors_result == 5400
}

test "a promise lifts a share to the rate of another's minimum" {
  cycle = cycle_with([5000, 5000], bo_matches: ["Ann"])
  expect cycle.lines.map(line => line.earned) == [3000, 2000]
}

test "an open cycle pays only the minimums" {
  cycle = cycle_with([80_000], is_settled: false)
  expect cycle.pool == 0
  expect cycle.lines.map(line => line.paid()) == [1500, 400]
}

test "a deferral is a cost to the investors in the cycle that makes it" {
  cycle = cycle_with([1000, -6000], ann_consents: [consent(0, 1, 1200)])
  expect cycle.payrolls.map(payroll => payroll.payments[0].deferred) == [900, 1200]
  expect cycle.lines.map(line => (line.paid(), line.deferred)) == [(900, 2100), (800, 0)]
  expect cycle.investors_result == -8800
}

test "a share of the pool makes good what a poor week deferred" {
  in_full = cycle_with([0, 20_000], ann_consents: [consent(0, 1, 1500)]).lines[0]
  expect (in_full.paid_weekly, in_full.top_up, in_full.deferred) == (1500, 3300, 0)

  in_part = cycle_with([0, 10_000], ann_consents: [consent(0, 1, 1500)]).lines[0]
  expect (in_part.paid_weekly, in_part.top_up, in_part.deferred) == (1500, 900, 600)
}

test "a cycle that can afford it repays its own deferrals" {
  cycle = cycle_with([0, 5000], ann_consents: [consent(0, 1, 1500)])
  expect (cycle.lines[0].deferred, cycle.repaid[0], cycle.closing[0].owed()) == (1500, 1500, 0)
  expect (cycle.investors_result, cycle.investors_cash) == (1200, 1200)
}

test "a cycle with a cent left over repays a cent" {
  cycle = cycle_with([-1000, 3300.01], ann_consents: [consent(0, 1, 1500)])
  expect (cycle.repaid[0], cycle.closing[0].owed(), cycle.investors_cash) == (0.01, 1499.99, 0)
}

test "an open cycle repays nothing" {
  cycle = cycle_with([0, 5000], is_settled: false, ann_consents: [consent(0, 1, 1500)])
  expect cycle.closing[0] == Balance { earned: 3000, received: 1500 }
}
