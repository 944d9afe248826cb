import ./show { Consent, Participant }
import ./testing/results { earnings }
import ./testing/samples { consent, loop_of_thirds, simple_show, sunday }
import ./units { Usd }

fn show_with(profits: [Usd]) -> Show {
  ann = Participant { name: "Ann", points: 6, weekly_minimum: 1000 }
  simple_show([ann], profits, pool_percent: 40, cycle_weeks: 2)
}

test "a loss isn't carried into the next cycle's pool" {
  expect earnings(show_with([-50_000, 0, 10_000, 10_000])) == [[2000], [8000]]
}

test "a short last cycle is settled only when the show closes" {
  show = show_with([0, 0, 10_000])
  expect earnings(show) == [[2000], [1000]]
  expect earnings(Show { ..show, is_closed: true }) == [[2000], [4000]]
}

test "a show with no weeks has no cycles" { expect earnings(show_with([])) == [] }

test "a cycle may be longer than the run" {
  var show = show_with([10_000])
  show.terms.cycle_weeks = Int.max_value()
  expect earnings(show) == [[1000]]
}

test "a week that's out of order, repeated or missing is refused" {
  var show = show_with([0, 0, 0])
  wrong = sunday(each(0, 1, 3))
  show.weeks[2].ending = wrong
  expect Accounts.of(show) fails :week_out_of_step(wrong, sunday(1))
}

test "a deferral is carried until later profits repay it, ahead of the investors" {
  var show = show_with([0, 0, 1000, 1500, 10_000, 10_000])
  show.terms.participants[0].consents = [consent(0, 1, 1000)]
  cycles = Accounts.of(show).cycles
  expect cycles.map(cycle => cycle.closing[0].owed()) == [2000, 1500, 0]
  expect cycles.map(cycle => cycle.repaid[0]) == [0, 500, 1500]
  expect cycles.map(cycle => cycle.investors_result) == [-2000, 500, 12_000]
  expect cycles.map(cycle => cycle.investors_cash) == [0, 0, 10_500]
}

// NOTES.md's rule on rounding in a loop has this case, which is within the allowance in
// proofs/rounding_limit.stet.
test "a loop with odd points can turn a spare cent into $100 of repayments" {
  consents: List<Consent> = [consent(0, 0, 100)]
  participants: List<Participant> = [
    Participant { name: "Ann", points: 3.333, weekly_minimum: 33.33, matches: ["Bo"], consents },
    Participant { name: "Bo", points: 6.667, weekly_minimum: 66.67, matches: ["Ann"], consents },
  ]
  cycle = Accounts.of(simple_show(participants, [0, 100.01], cycle_weeks: 1)).cycles[1]
  expect cycle.repaid == [33.33, 66.67]
  expect cycle.investors_cash == -99.99
}

// That rule has this case too, where a consent defers nothing.
test "a loop of thirds raises $500 minimums by a third, and defers none of them" {
  var ring = loop_of_thirds(weekly_minimum: 500)
  for who, next in ["B", "C", "A"] {
    ring[who].matches = [next]
    ring[who].consents = [consent(0, 0, 300)]
  }

  cycle = Accounts.of(simple_show(ring, [0], cycle_weeks: 1)).cycles[0]
  expect cycle.lines.map(line => line.paid()) == [666.66, 666.66, 666.68]
  expect cycle.lines.map(line => line.deferred) == [0, 0, 0]
}

// 1,000 points won't divide by 12, so four people have an extra thousandth. This has to finish
// within a test's usual limit.
test "ten years are worked out quickly for twelve people who all match one another" {
  names: List<Text> = List.filled_by(12, i => "P{i}")
  participants = List.filled_by(12, i => Participant {
    name: names[i],
    points: if i < 8 { 83.333 } else { 83.334 },
    weekly_minimum: 1500,
    matches: names.filter(name => name != names[i]),
    consents: [consent(0, 519, 1500)],
  })

  cycle = Accounts.of(simple_show(participants, List.filled(520, Usd(100)))).cycles[129]
  expect cycle.payrolls[3].payments.map(payment => payment.paid)[7..9] == [833.33, 833.34]
}
