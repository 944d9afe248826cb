// Compares the accounts with a slow model that hands out one cent at a time. The model is written
// from the rules in NOTES.md, and has to stay independent of the library's code.
import ./accounts { Accounts }
import ./samples { consent, weeks_with }
import ./show { Participant, Show, Terms }
import ./units { Amount, Percent, Points, Usd }

// The values are few and small, so that loops, ties and odd cents are common.
type Cents = Int where 0 <= it <= 60
type Profit = Int where -100 <= it <= 300
type Few = Int where 0 <= it <= 3
type WholePercent = Int where 0 <= it <= 100

table Stake | thousandths: Int {
  eighth    | 125
  half      | 500
  one       | 1000
  uneven    | 1300
  three     | 3000
}

data Waiver { first: Few, extra_weeks: Few, limit: Cents }
data Person { stake: Stake, minimum: Cents, peers: [Few; 2], waivers: [Waiver; 2] }

data Run {
  people: [Person; 4],
  percent: WholePercent,
  extra_cycle_weeks: Few,
  profits: List<Profit>,
  is_closed: Bool,
}

// A cycle's figures in cents. The lists of Ints are by participant.
data Figures {
  weekly_cash: List<List<Int>>,
  earned: List<Int>,
  paid: List<Int>,
  repaid: List<Int>,
  owed: List<Int>,
  investors_result: Int,
  investors_cash: Int,
}

fn matched(people: [Person], floors: [Int]) -> List<Int> {
  var cents = copy floors
  loop {
    behind = (List.filled_by(4, i => i)).find_where(
      i => people[i].peers.any(
        j => cents[i] * people[j].stake.thousandths < cents[j] * people[i].stake.thousandths
      )
    ) else return cents
    cents[behind] += 1
  }
}

// Each cent goes to whoever is furthest below their exact part, or to the first of several.
fn pro_rata(cents: Int, limits: [Int]) -> List<Int> {
  total = limits.sum()
  var parts = List.filled(4, 0)
  for _ in 0..min(cents, total) {
    gaps = List.filled_by(4, i => parts[i] * total - min(cents, total) * limits[i])
    parts[gaps.find_min_by(gap => gap) else panic("there are four people")] += 1
  }

  parts
}

fn plus(a: [Int], b: [Int]) -> List<Int> { List.filled_by(4, i => a[i] + b[i]) }
fn minus(a: [Int], b: [Int]) -> List<Int> { List.filled_by(4, i => a[i] - b[i]) }
fn greater(a: [Int], b: [Int]) -> List<Int> { List.filled_by(4, i => max(a[i], b[i])) }

fn cash_in_week(run: Run, minimums: [Int], week: Int) -> List<Int> {
  var floors = copy minimums
  for i, person in run.people {
    for waiver in person.waivers {
      if waiver.first <= week <= waiver.first + waiver.extra_weeks {
        floors[i] = min(floors[i], max(minimums[i] - waiver.limit, 0))
      }
    }
  }

  deferrable = minus(minimums, matched(run.people, floors))
  matched(run.people, minus(minimums, pro_rata(minimums.sum() - run.profits[week], deferrable)))
}

fn model(run: Run) -> List<Figures> {
  zeros = List.filled(4, 0)
  minimums = matched(run.people, run.people.map(person => Int(person.minimum)))
  total_points = run.people.sum(person => person.stake.thousandths)
  length = run.extra_cycle_weeks + 1

  var cycles = List<Figures>(), received = zeros, owed = zeros
  for first in 0..run.profits.size by length {
    count = min(length, run.profits.size - first)
    is_settled = count == length or run.is_closed
    profit = run.profits[first..first + count].sum(cents => Int(cents))
    pool = if is_settled and profit > 0 { profit * run.percent / 100 } else { 0 }
    shares =
      matched(run.people, run.people.map(person => pool * person.stake.thousandths / total_points))

    weekly_cash = List.filled_by(count, at => cash_in_week(run, minimums, first + at))
    earned = greater(shares, minimums.map(minimum => minimum * count))
    paid = greater(shares, List.filled_by(4, i => weekly_cash.sum(cash => cash[i])))
    received = plus(received, paid)
    owed = plus(owed, minus(earned, paid))

    surplus = if is_settled { profit - paid.sum() } else { 0 }
    repaid = minus(matched(run.people, plus(received, pro_rata(surplus, owed))), received)
    received = plus(received, repaid)
    owed = minus(owed, repaid)

    investors_result = profit - earned.sum()
    investors_cash = profit - paid.sum() - repaid.sum()
    cycles.push(Figures {
      weekly_cash,
      earned,
      paid,
      repaid,
      owed,
      investors_result,
      investors_cash,
    })
  }

  cycles
}

fn show_of(run: Run) -> Show {
  participants = List.filled_by(4, i => Participant {
    name: "P{i}",
    points: Points.units(run.people[i].stake.thousandths),
    weekly_minimum: Amount.units(run.people[i].minimum),
    matches: run.people[i].peers.filter(j => j != i).map(j => "P{j}"),
    consents: run.people[i].waivers.map(
      waiver => consent(waiver.first, waiver.first + waiver.extra_weeks, Amount.units(waiver.limit))
    ),
  })

  terms = Terms {
    pool_percent: Percent(run.percent),
    cycle_weeks: run.extra_cycle_weeks + 1,
    participants,
  }

  weeks = weeks_with(run.profits.map(cents => Usd.units(cents)))
  Show { title: "Tides", terms, weeks, is_closed: run.is_closed }
}

test "the accounts agree with the model" (run: Run) {
  actual = Accounts.of(show_of(run)).cycles.map(cycle => Figures {
    weekly_cash: cycle.payrolls.map(payroll => payroll.payments.map(payment => payment.paid.units)),
    earned: cycle.lines.map(line => line.earned.units),
    paid: cycle.lines.map(line => line.paid().units),
    repaid: cycle.repaid.map(amount => amount.units),
    owed: cycle.closing.map(balance => balance.owed().units),
    investors_result: cycle.investors_result.units,
    investors_cash: cycle.investors_cash.units,
  })

  expect actual == model(run)
}

test "entering another week changes no week's payments and no settled cycle" (
  run: Run,
  next: Profit,
) {
  before = Accounts.of(show_of(Run { ..run, is_closed: false })).cycles
  after = Accounts.of(show_of(Run { ..run, profits: run.profits + [next] })).cycles
  for i, cycle in before {
    expect after[i].payrolls[..cycle.payrolls.size] == cycle.payrolls
    if cycle.is_settled { expect after[i] == cycle }
  }
}
