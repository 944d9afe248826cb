// Compares the accounts with a slow model that finds each amount by trial. The model is written
// from the rules in README.md and NOTES.md, and has to stay independent of the library's code.
import sim
import time
import ./accounts { Accounts }
import ./figures/investors { InvestorsStatement }
import ./show { Consent, Participant, Recoupment, Show, Terms, Week }
import ./testing/often { expect_often }
import ./testing/samples { consent, cut_short, weeks_with }
import ./testing/varied { varied_show, varied_show_with_caps, varied_show_with_recoupment }
import ./units { Amount, Capitalization, Percent, Points, Usd }

// A cycle's figures in cents. The lists of Ints are by participant.
pub data ModelCycle {
  terms: Terms,
  recouped: time.Date?,
  weeks: List<Week>,
  is_settled: Bool,
  profit: Int,
  pool: Int,
  weekly_cash: List<List<Int>>,
  shares: List<Int>,
  capped_shares: List<Int>,
  matched_shares: List<Int>,
  earned: List<Int>,
  paid: List<Int>,
  repaid: List<Int>,
  owed: List<Int>,
  received: List<Int>,
  investors_result: Int,
  investors_cash: Int,
}

// Whether paying `who` this `offer` would leave them below the rate of someone they match.
fn is_behind(people: [Participant], cents: [Int], who: Int, offer: Int) -> Bool {
  for j, peer in people {
    if i128(offer) * peer.points.units < i128(cents[j]) * people[who].points.units {
      if people[who].matches.has(peer.name) { return true }
    }
  }

  false
}

// Raises whoever is behind, in steps that are never a cent too long, until nobody is.
fn matched(people: [Participant], floors: [Int]) -> List<Int> {
  var cents = copy floors
  loop {
    who = List.filled_by(people.size, i => i).find_where(i => is_behind(people, cents, i, cents[i]))
      else return cents

    var step = 1
    while is_behind(people, cents, who, cents[who] + 2 * step - 1) { step *= 2 }
    cents[who] += step
  }
}

// Everyone gets the whole cents of their exact part. Each cent that's left goes to whoever is
// furthest below that part, or to the first of several.
fn pro_rata(cents: Int, limits: [Int]) -> List<Int> {
  total = limits.sum()
  wanted = min(cents, total)
  if wanted <= 0 { return limits.map(_ => 0) }

  var parts = limits.map(limit => Int(i128(wanted) * limit / total))
  while parts.sum() < wanted {
    gaps = List.filled_by(parts.size, i => i128(parts[i]) * total - i128(wanted) * limits[i])
    parts[gaps.find_min_by(gap => gap) else panic("there's at least one person")] += 1
  }

  parts
}

fn plus(a: [Int], b: [Int]) -> List<Int> { List.filled_by(a.size, i => a[i] + b[i]) }
fn minus(a: [Int], b: [Int]) -> List<Int> { List.filled_by(a.size, i => a[i] - b[i]) }
fn greater(a: [Int], b: [Int]) -> List<Int> { List.filled_by(a.size, i => max(a[i], b[i])) }

pub fn profit_in(week: Week) -> Int { week.receipts.units - week.running_costs.units }

pub fn matched_minimums(people: [Participant]) -> List<Int> {
  matched(people, people.map(person => person.weekly_minimum.units))
}

// Everyone whom `person` matches, directly or through others, and `person` too.
fn circle_of(people: [Participant], person: Participant) -> List<Participant> {
  var circle: List<Participant> = [person]
  loop {
    next = people.first_where(
      other => not circle.has(other) and circle.any(member => member.matches.has(other.name))
    ) else return circle
    circle.push(next)
  }
}

// Each person's points at the best rate in their circle, rounded up once.
fn at_best_rates(people: [Participant], amounts: [Int]) -> List<Int> {
  people.map(person => {
    circle = circle_of(people, person)
    var cents = 0, points = 1  // The best rate so far.
    for j, other in people {
      if circle.has(other) and amounts[j] * points > cents * other.points.units {
        cents = amounts[j]
        points = other.points.units
      }
    }

    (person.points.units * cents).ceil_div(points)
  })
}

pub fn plain_minimums(people: [Participant]) -> List<Int> {
  at_best_rates(people, people.map(person => person.weekly_minimum.units))
}

fn plain_shares(cycle: ModelCycle) -> List<Int> {
  at_best_rates(cycle.terms.participants, cycle.capped_shares)
}

// What each person earns beyond the greater of their plain share and their matched minimums.
pub fn share_roundings(cycle: ModelCycle) -> List<Int> {
  minimums = matched_minimums(cycle.terms.participants).map(cents => cents * cycle.weeks.size)
  minus(cycle.earned, greater(plain_shares(cycle), minimums))
}

// The consent with the highest limit for this week, or the first listed of several.
pub fn consent_in_force(person: Participant, week: Week) -> Consent? {
  var best: Consent? = none
  for given in person.consents {
    if time.days_between(given.from, week.ending) < 0 { continue }
    if time.days_between(week.ending, given.through) < 0 { continue }
    if best is some(earlier) and earlier.weekly_limit >= given.weekly_limit { continue }
    best = given
  }

  best
}

fn cash_in_week(people: [Participant], minimums: [Int], week: Week) -> List<Int> {
  limits = people.map(person => consent_in_force(person, week)?.weekly_limit.units else 0)
  floors = minus(minimums, limits).map(cents => max(cents, 0))
  deferrable = minus(minimums, matched(people, floors))
  matched(people, minus(minimums, pro_rata(minimums.sum() - profit_in(week), deferrable)))
}

pub fn model_of(show: Show) -> List<ModelCycle> {
  var cycles = List<ModelCycle>(), weeks = List<Week>(), terms = show.terms
  for week in show.weeks {
    weeks.push(week)
    var settled = next_cycle(terms, cycles, weeks, true)
    result_to_date = cycles.sum(cycle => cycle.investors_result) + settled.investors_result
    if settled.recouped is none
        and show.terms.recoupment is some(recoupment)
        and result_to_date >= recoupment.capitalization.units {
      settled.recouped = week.ending
      terms.pool_percent = recoupment.pool_percent
      for edit person in terms.participants {
        if person.recouped_minimum is some(minimum) { person.weekly_minimum = minimum }
      }
    } else if weeks.size < terms.cycle_weeks {
      continue
    }

    cycles.push(settled)
    weeks.clear()
  }

  if weeks.size > 0 {
    cycles.push(next_cycle(terms, cycles, weeks, show.is_closed))
  }

  cycles
}

fn next_cycle(terms: Terms, earlier: [ModelCycle], weeks: [Week], is_settled: Bool) -> ModelCycle {
  people = terms.participants
  minimums = matched_minimums(people)
  total_points = people.sum(person => person.points.units)

  profit = weeks.sum(profit_in)
  percent = if is_settled and profit > 0 { terms.pool_percent.units } else { 0 }
  pool = Int(i128(profit) * percent / 1_000_000)
  shares = people.map(person => Int(i128(pool) * person.points.units / total_points))
  ceilings = people.map(person => person.weekly_cap.map(cap => weeks.sum(_ => cap.units)))
  capped_shares = List.filled_by(people.size, i => min(shares[i], ceilings[i] else shares[i]))
  matched_shares = matched(people, capped_shares)

  weekly_cash = weeks.map(week => cash_in_week(people, minimums, week))
  earned = greater(matched_shares, minimums.map(minimum => minimum * weeks.size))
  paid = greater(matched_shares, List.filled_by(people.size, i => weekly_cash.sum(cash => cash[i])))
  received = plus(earlier.last()?.received else people.map(_ => 0), paid)
  owed = plus(earlier.last()?.owed else people.map(_ => 0), minus(earned, paid))

  surplus = if is_settled { profit - paid.sum() } else { 0 }
  repaid = minus(matched(people, plus(received, pro_rata(surplus, owed))), received)

  ModelCycle {
    terms,
    recouped: earlier.last()?.recouped,
    weeks,
    is_settled,
    profit,
    pool,
    weekly_cash,
    shares,
    capped_shares,
    matched_shares,
    earned,
    paid,
    repaid,
    owed: minus(owed, repaid),
    received: plus(received, repaid),
    investors_result: profit - earned.sum(),
    investors_cash: profit - paid.sum() - repaid.sum(),
  }
}

fn expect_to_agree(show: Show) {
  accounts = Accounts.of(show)
  expect accounts.agreement.plain_minimums.map(minimum => minimum.units)
    == plain_minimums(show.terms.participants)

  actual = List.filled_by(accounts.cycles.size, index => {
    cycle = accounts.cycles[index]
    ModelCycle {
      terms: accounts.agreement_for(index).terms,
      recouped: InvestorsStatement.of(accounts, index).heading.recouped,
      weeks: cycle.payrolls.map(payroll => payroll.week),
      is_settled: cycle.is_settled,
      profit: cycle.profit.units,
      pool: cycle.pool.units,
      weekly_cash: cycle.payrolls.map(
        payroll => payroll.payments.map(payment => payment.paid.units)
      ),
      shares: cycle.lines.map(line => line.share.units),
      capped_shares: cycle.lines.map(line => line.capped_share.units),
      matched_shares: cycle.lines.map(line => line.matched_share.units),
      earned: cycle.lines.map(line => line.earned.units),
      paid: cycle.lines.map(line => line.paid().units),
      repaid: cycle.repaid.map(amount => amount.units),
      owed: cycle.closing.map(balance => balance.owed().units),
      received: cycle.closing.map(balance => balance.received.units),
      investors_result: cycle.investors_result.units,
      investors_cash: cycle.investors_cash.units,
    }
  })

  expect actual == model_of(show)
  for index, cycle in actual {
    expect accounts.plain_shares(index).map(share => share.units) == plain_shares(cycle)
    expect accounts.share_roundings(index).map(each => each.units) == share_roundings(cycle)
  }
}

// The values are few and small, so that loops, ties and odd cents are common.
type Cents = Int where 0 <= it <= 60
type Profit = Int where -100 <= it <= 300
type Few = Int where 0 <= it <= 3
type WholePercent = Int where 0 <= it <= 100

table Stake | thousandths: Int {
  eighth    | 125
  half      | 500
  one       | 1000
  uneven    | 1300
  three     | 3000
}

data Waiver { first: Few, extra_weeks: Few, limit: Cents }
data Person { stake: Stake, minimum: Cents, peers: [Few; 2], waivers: [Waiver; 2] }

data Run {
  people: [Person; 4],
  percent: WholePercent,
  extra_cycle_weeks: Few,
  profits: List<Profit>,
  is_closed: Bool,
}

fn show_of(run: Run) -> Show {
  participants = List.filled_by(4, i => Participant {
    name: "P{i}",
    points: Points.units(run.people[i].stake.thousandths),
    weekly_minimum: Amount.units(run.people[i].minimum),
    matches: run.people[i].peers.filter(j => j != i).map(j => "P{j}"),
    consents: run.people[i].waivers.map(
      waiver => consent(waiver.first, waiver.first + waiver.extra_weeks, Amount.units(waiver.limit))
    ),
  })

  terms = Terms {
    pool_percent: Percent(run.percent),
    cycle_weeks: run.extra_cycle_weeks + 1,
    participants,
  }

  weeks = weeks_with(run.profits.map(cents => Usd.units(cents)))
  Show { title: "Tides", terms, weeks, is_closed: run.is_closed }
}

test "the accounts agree with the model" (run: Run) { expect_to_agree(show_of(run)) }

data StepUp { extra_cents: Cents, percent: WholePercent, minimums: [Cents?; 4] }

test "they agree with a recoupment too" (run: Run, step: StepUp) {
  var show = show_of(run)
  show.terms.recoupment = Recoupment {
    capitalization: Capitalization.units(1 + step.extra_cents),
    pool_percent: Percent(step.percent),
  }

  for who, minimum in step.minimums {
    show.terms.participants[who].recouped_minimum = minimum.map(cents => Amount.units(cents))
  }

  expect_to_agree(show)
}

test "they agree with caps too" (run: Run, caps: [Cents?; 4]) {
  var show = show_of(run)
  for who, cap in caps {
    show.terms.participants[who].weekly_cap = cap.map(cents => Amount.units(cents))
  }

  expect_to_agree(show)
}

test "entering another week changes no week's payments and no settled cycle" (
  run: Run,
  next: Profit,
) {
  before = Accounts.of(show_of(Run { ..run, is_closed: false })).cycles
  after = Accounts.of(show_of(Run { ..run, profits: run.profits + [next] })).cycles
  for i, cycle in before {
    expect after[i].payrolls[..cycle.payrolls.size] == cycle.payrolls
    if cycle.is_settled { expect after[i] == cycle }
  }
}

test "varied shows agree with the model" (seed: u64) { expect_to_agree(varied_show(seed)) }

test "a thousand varied shows agree with the model" {
  for seed in 0..1000 { expect_to_agree(varied_show(u64(seed))) }
}

test "so do a thousand with a recoupment" {
  for seed in 0..1000 { expect_to_agree(varied_show_with_recoupment(u64(seed))) }
}

test "so do a thousand with caps" {
  for seed in 0..1000 { expect_to_agree(varied_show_with_caps(u64(seed))) }
}

test "cutting a varied show short changes no week's payments and no settled cycle" (seed: u64) {
  show = varied_show(seed)
  whole = Accounts.of(show).cycles
  so_far = cut_short(show, Sim.below(show.weeks.size + 1))
  for i, cycle in Accounts.of(so_far).cycles {
    expect whole[i].payrolls[..cycle.payrolls.size] == cycle.payrolls
    if cycle.is_settled { expect whole[i] == cycle }
  }
}

type DivisionCase =
  | full_repayment
  | part_repayment
  | raised_repayment
  | raised_share
  | part_deferral

test "varied shows often reach the cases where money is divided" {
  expect_often(DivisionCase.all, seed => {
    var reached = List<DivisionCase>()
    for cycle in Accounts.of(varied_show(seed)).cycles {
      if cycle.repaid.count(repaid => repaid > 0) > 1 {
        reached.push(if cycle.investors_cash > 0 { :full_repayment } else { :part_repayment })
        if cycle.investors_cash < 0 { reached.push(:raised_repayment) }
      }

      if cycle.lines.any(line => line.matched_share > line.share) { reached.push(:raised_share) }
      for payroll in cycle.payrolls {
        deferrals = payroll.payments.count(payment => payment.deferred > 0)
        if deferrals > 1
            and payroll.payments.sum(payment => payment.paid) == payroll.week.profit() {
          reached.push(:part_deferral)
        }
      }
    }

    reached
  })
}

type RecoupmentCase =
  | never_recoups
  | ends_a_cycle_early
  | ends_a_full_cycle
  | repays_as_it_recoups
  | repays_afterward
  | loses_afterward

test "those with a recoupment often reach the cases around it" {
  expect_often(RecoupmentCase.all, seed => {
    show = varied_show_with_recoupment(seed)
    accounts = Accounts.of(show)
    index = accounts.recouping_cycle else return [:never_recoups]

    cycle = accounts.cycles[index]
    later = accounts.cycles[index + 1..]
    is_short = cycle.payrolls.size < show.terms.cycle_weeks
    var reached = List<RecoupmentCase>()
    reached.push(if is_short { :ends_a_cycle_early } else { :ends_a_full_cycle })
    if cycle.repaid.sum() > 0 { reached.push(:repays_as_it_recoups) }
    if later.any(each => each.repaid.sum() > 0) { reached.push(:repays_afterward) }
    if later.sum(each => each.investors_result) < 0 { reached.push(:loses_afterward) }
    reached
  })
}

// What else happens to someone whose share is cut.
type CapCase =
  | earns_the_cap
  | earns_the_minimums
  | has_a_part_restored
  | defers
  | is_repaid
  | recoups
  | has_recouped

test "those with caps often reach the cases where a cap meets another rule" {
  expect_often(CapCase.all, seed => {
    accounts = Accounts.of(varied_show_with_caps(seed))
    var reached = List<CapCase>()
    for index, cycle in accounts.cycles {
      for who, line in cycle.lines {
        if line.capped_share == line.share { continue }
        if line.earned == line.capped_share { reached.push(:earns_the_cap) }
        if line.minimums > line.matched_share { reached.push(:earns_the_minimums) }
        if max(line.capped_share, line.minimums) < line.earned < line.share {
          reached.push(:has_a_part_restored)
        }

        if line.deferred > 0 { reached.push(:defers) }
        if cycle.repaid[who] > 0 { reached.push(:is_repaid) }
        if accounts.recouping_cycle is some(last) and index >= last {
          reached.push(if index == last { :recoups } else { :has_recouped })
        }
      }
    }

    reached
  })
}
