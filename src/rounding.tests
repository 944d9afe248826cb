// Worked examples of what the investors are told about rounding, on minimums and then on shares.
import ./accounts { Accounts }
import ./figures/investors { InvestorsStatement }
import ./show { Participant, Recoupment, Show }
import ./statements
import ./testing/results { earnings, figure, heading_of, investors_statement }
import ./testing/samples { agreement_of, loop_of_thirds, simple_show, tides, tides_capped }
import ./units { Amount, Usd }

test "a loop of thirds is rounded far past its plain minimums" {
  agreement = agreement_of(loop_of_thirds(weekly_minimum: 500))
  expect agreement.plain_minimums == [500, 500, 500.02]
  expect agreement.minimums == [666.66, 666.66, 666.68]
}

test "a loop's rounding reaches someone who matches it, and nobody else" {
  agreement = agreement_of([
    Participant { name: "A", points: 2.333, weekly_minimum: 2000, matches: ["B"] },
    Participant { name: "B", points: 2.334, weekly_minimum: 2000, matches: ["A"] },
    Participant { name: "C", points: 1, matches: ["A"] },
    Participant { name: "D", points: 1, weekly_minimum: 100 },
  ])
  expect agreement.roundings() == [6.38, 6.38, 2.73, 0]
}

test "a plain minimum is rounded once, however long the chain that leads to it" {
  agreement = agreement_of([
    Participant { name: "Ann", points: 1000, matches: ["Bo"] },
    Participant { name: "Bo", points: 0.001, matches: ["Cy"] },
    Participant { name: "Cy", points: 3, weekly_minimum: 100 },
  ])
  expect agreement.plain_minimums == [33_333.34, 0.04, 100]
  expect agreement.minimums == [40_000, 0.04, 100]
}

test "a cent more on a minimum can leave the pay as it was, with less of it rounding" {
  a = Participant { name: "A", points: 1, weekly_minimum: 500.50, matches: ["B"] }
  b = Participant { name: "B", points: 1.01, matches: ["A"] }
  before = agreement_of([a, b])
  after = agreement_of([Participant { ..a, weekly_minimum: 500.51 }, b])
  expect before.minimums == [501, 506.01] and after.minimums == before.minimums
  expect before.roundings() == [0.50, 0.50]
  expect after.roundings() == [0.49, 0.49]
}

// The line under "Cycle", which has to be the same for a settled cycle and an open one.
fn line_under_cycle(participants: List<Participant>) -> Text {
  accounts = Accounts.of(simple_show(participants, [0, 0, 0, 0, 0]))
  line = Text(statements.for_investors(accounts, 0).lines()[2])
  expect statements.for_investors(accounts, 1).lines()[2] == line
  line
}

test "the investors are told what a loop of thirds costs, which simpler points avoid" {
  thirds = loop_of_thirds(weekly_minimum: 500)
  expect line_under_cycle(thirds) == "Exact matching adds 499.98 a week to the minimums of: A, B, C"
  expect line_under_cycle(thirds.map(person => Participant { ..person, points: 1 })) == ""
}

test "everyone with any rounding is named, in the order of the terms" {
  participants: List<Participant> = [
    Participant { name: "A", points: 2.333, weekly_minimum: 2000, matches: ["B"] },
    Participant { name: "B", points: 2.334, weekly_minimum: 2000, matches: ["A"] },
    Participant { name: "C", points: 1, matches: ["A"] },
    Participant { name: "D", points: 1, weekly_minimum: 100 },
  ]
  expect line_under_cycle(participants)
    == "Exact matching adds 15.49 a week to the minimums of: A, B, C"
  expect line_under_cycle(participants.reversed())
    == "Exact matching adds 15.49 a week to the minimums of: C, B, A"
}

fn loop_of_two(weekly_minimum: Amount) -> List<Participant> {
  [
    Participant { name: "A", points: 1, weekly_minimum, matches: ["B"] },
    Participant { name: "B", points: 1.01, matches: ["A"] },
  ]
}

test "rounding of 1.00 has a line, and 0.98 has none" {
  expect line_under_cycle(loop_of_two(500.50))
    == "Exact matching adds 1.00 a week to the minimums of: A, B"
  expect line_under_cycle(loop_of_two(500.51)) == ""
}

test "rounding along a chain has a line too, written like other amounts" {
  expect line_under_cycle([
    Participant { name: "A", points: 1000, matches: ["B"] },
    Participant { name: "B", points: 0.001, matches: ["C"] },
    Participant { name: "C", points: 3, weekly_minimum: 100 },
  ]) == "Exact matching adds 6,666.66 a week to the minimums of: A"
}

test "what the example's clauses are worth isn't called rounding" {
  accounts = Accounts.of(tides())
  expect accounts.agreement.minimums == [3000, 1250, 337.50, 225]
  expect not statements.for_investors(accounts, each(0..3)).contains("Exact matching")
}

test "the line on exact matching is for its own cycle's minimums" {
  participants: List<Participant> = [
    Participant {
      name: "A",
      points: 1,
      weekly_minimum: 500,
      recouped_minimum: 500.50,
      matches: ["B"],
    },
    Participant { name: "B", points: 1.01, matches: ["A"] },
  ]
  var show = simple_show(participants, [10_000, 10_000])
  show.terms.recoupment = Recoupment { capitalization: 6000, pool_percent: 40 }

  expect heading_of(investors_statement(show, 0))[1..] == [
    "Cycle 1: 1 week to 2027-01-03, settled",
    "Exact matching adds 1.42 in this cycle to the shares of: A, B",
    "Recouped in the week ending 2027-01-03",
  ]
  expect heading_of(investors_statement(show, 1))[1..] == [
    "Cycle 2: 1 week to 2027-01-10, still open",
    "Exact matching adds 1.00 a week to the minimums of: A, B",
    "Recouped in the week ending 2027-01-03",
  ]
  expect Accounts.of(show).cycles[1].lines.map(line => line.paid()) == [501, 506.01]
}

// The rest of these tests are about shares.

fn thirds(profits: [Usd], weekly_minimum: Amount = 0, weekly_cap: Amount? = none) -> Show {
  simple_show(loop_of_thirds(weekly_minimum, weekly_cap), profits)
}

fn four_weeks(profit: Usd) -> List<Usd> { List.filled(4, profit) }

// The lines of the investors' first heading that come after "Cycle".
fn under_cycle(show: Show) -> List<Text> { heading_of(investors_statement(show, 0))[2..] }

test "the investors are told of rounding that passes the caps" {
  show = thirds(four_weeks(50_000), weekly_cap: 1000)
  expect earnings(show)[0] == [4333.29, 4333.29, 4333.42]
  expect under_cycle(show) == ["Exact matching adds 999.87 in this cycle to the shares of: A, B, C"]
}

fn thirds_and_two_more() -> Show {
  var show = thirds(four_weeks(50_000), weekly_cap: 1000)
  show.terms.participants.push(Participant { name: "D", points: 10, weekly_cap: 0, matches: ["A"] })
  show.terms.participants.push(Participant { name: "E", points: 10 })
  show
}

test "the line names someone who matches the loop, and leaves out what their clause is worth" {
  show = thirds_and_two_more()
  expect earnings(show)[0][3] == 1300
  expect under_cycle(show)
    == ["Exact matching adds 1,099.85 in this cycle to the shares of: A, B, C, D"]
}

test "the investors are told of rounding that passes the pool" {
  expect under_cycle(thirds(four_weeks(25)))
    == ["Exact matching adds 965.01 in this cycle to the shares of: A, B, C"]
}

test "an open cycle has no line until the show is closed" {
  show = thirds([25, 25, 25])
  expect under_cycle(show) == []
  expect under_cycle(Show { ..show, is_closed: true })
    == ["Exact matching adds 973.75 in this cycle to the shares of: A, B, C"]
}

test "shares that are under the minimums, or that come out exact, have no rounding" {
  expect under_cycle(thirds(four_weeks(each(25, 50_000)), weekly_minimum: 500))
    == ["Exact matching adds 499.98 a week to the minimums of: A, B, C"]
}

test "the line comes between those about minimums and recoupment" {
  var show = thirds(four_weeks(50_001), weekly_minimum: 500)
  show.terms.recoupment = Recoupment { capitalization: 120_000, pool_percent: 40 }
  expect investors_statement(show, 0).starts_with("""
    Tides: statement for the investors
    Cycle 1: 4 weeks to 2027-01-24, settled
    Exact matching adds 499.98 a week to the minimums of: A, B, C
    Exact matching adds 998.61 in this cycle to the shares of: A, B, C
    Recouped in the week ending 2027-01-24


    """)
}

test "rounding on shares goes by each cycle's own pool" {
  var show = simple_show(loop_of_thirds(), [10_000, 100], cycle_weeks: 1)
  show.terms.recoupment = Recoupment { capitalization: 6000, pool_percent: 40 }
  (index, rounding, net_profit) = each((0, "499.99", "0.00"), (1, "960.00", "-900.00"))
  statement = investors_statement(show, index)
  expect heading_of(statement)[2..] == [
    "Exact matching adds {rounding} in this cycle to the shares of: A, B, C",
    "Recouped in the week ending 2027-01-03",
  ]
  expect figure(statement, "Net profit") == net_profit
}

fn one_week_shared_whole(profit: Usd) -> Show {
  simple_show(loop_of_thirds(), [profit], pool_percent: 100, cycle_weeks: 1)
}

test "rounding of 1.00 on shares has a line, and 0.99 has none" {
  expect under_cycle(one_week_shared_whole(999))
    == ["Exact matching adds 1.00 in this cycle to the shares of: A, B, C"]
  expect under_cycle(one_week_shared_whole(999.01)) == []
}

test "what a clause gives back of a cap's cut isn't called rounding" {
  accounts = Accounts.of(tides_capped([none, none, 400]))
  cy = accounts.cycles[1].lines[2]
  expect (cy.capped_share, cy.earned) == (1600, 4002.15)
  expect not statements.for_investors(accounts, each(0..3)).contains("Exact matching")
}

test "no participant's statement has the line" {
  accounts = Accounts.of(thirds_and_two_more())
  expect not statements.for_participant(accounts, 0, each(0..5)).contains("Exact matching")
}

test "the line's figures are available as data, and so is each person's part" {
  accounts = Accounts.of(thirds_and_two_more())
  expect InvestorsStatement.of(accounts, 0).share_rounding
    == RoundingNotice { total: 1099.85, names: ["A", "B", "C", "D"] }
  expect accounts.plain_shares(0)[..4] == [4000, 4000, 4000.13, 1200.02]
  expect accounts.share_roundings(0) == [333.29, 333.29, 333.29, 99.98, 0]
  expect Accounts.of(thirds(four_weeks(25))).plain_shares(0) == [11.66, 11.66, 11.67]
}

test "rounding that's too small for a line is still in the data" {
  expect Accounts.of(one_week_shared_whole(999.01)).share_roundings(0).sum() == 0.99
  expect Accounts.of(tides_capped([none, none, 400])).share_roundings(1)[2] == 0.01
}

test "the example has a cent of rounding on shares, and none in a poor or an open cycle" {
  accounts = Accounts.of(tides())
  expect accounts.plain_shares(1) == [32_017.16, 13_340.49, 4002.14, 2668.10]
  expect accounts.share_roundings(1) == [0, 0, 0.01, 0]
  for index in [0, 2] {
    expect accounts.plain_shares(index) == [0, 0, 0, 0]
    expect accounts.share_roundings(index) == [0, 0, 0, 0]
  }
}
