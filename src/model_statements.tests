// Compares every line of every statement with the model's figures. Spacing is left to the examples
// in statements.tests.
import ./accounts { Accounts }
import ./model {
  ModelCycle, consent_in_force, matched_minimums, model_of, plain_minimums, profit_in,
  share_roundings,
}
import ./show { Participant, Show }
import ./statements
import ./testing/often { expect_often }
import ./testing/varied {
  varied_show, varied_show_with_a_loop, varied_show_with_caps, varied_show_with_recoupment,
}

fn money(cents: Int) -> Text {
  sign = if cents < 0 { "-" } else { "" }
  "{sign}{(cents.abs() / 100).with_commas()}.{(cents.abs() % 100).zero_pad(2)}"
}

fn row(label: Str, cents: [Int]) -> Text { "{label} {cents.map(money).join(" ")}" }

// Writes a number of `places` decimal places, with no zeros after its point.
fn number(units: Int, places: Int) -> Text {
  one = 10.pow(places)
  var fraction = (units % one).zero_pad(places)
  while fraction.ends_with("0") { _ = fraction.pop() }
  if fraction.is_empty() { "{units / one}" } else { "{units / one}.{fraction}" }
}

// `cycles` is the run so far, and the statement is for the last of them.
fn heading(cycles: [ModelCycle], reader: Str) -> List<Text> {
  cycle = cycles[cycles.size - 1]
  count = cycle.weeks.size
  weeks = if count == 1 { "1 week" } else { "{count} weeks" }
  state = if cycle.is_settled { "settled" } else { "still open" }
  [
    "Tides: statement for {reader}",
    "Cycle {cycles.size}: {weeks} to {cycle.weeks[count - 1].ending}, {state}",
  ]
}

fn recouped_lines(cycle: ModelCycle) -> List<Text> {
  if cycle.recouped is some(ending) { ["Recouped in the week ending {ending}"] } else { [] }
}

fn participant_lines(cycles: [ModelCycle], who: Int) -> List<Text> {
  cycle = cycles[cycles.size - 1]
  people = cycle.terms.participants
  person = people[who]
  minimum = matched_minimums(people)[who]
  own_minimum = person.weekly_minimum.units

  var lines = heading(cycles, person.name)
  total_points = people.sum(other => other.points.units)
  lines.push("Points: {number(person.points.units, 3)} of {number(total_points, 3)}")
  if person.matches.size > 0 { lines.push("Matches: {person.matches.join(", ")}") }
  raise = if minimum == own_minimum { "" } else { ", raised by matching from {money(own_minimum)}" }
  lines.push("Weekly minimum: {money(minimum)}{raise}")
  if person.weekly_cap is some(cap) { lines.push("Weekly cap: {money(cap.units)}") }
  lines.append(recouped_lines(cycle))

  lines.push("Week ending Profit Paid Deferred")
  for at, week in cycle.weeks {
    cash = cycle.weekly_cash[at][who]
    var line = row("{week.ending}", [profit_in(week), cash, minimum - cash])
    if cash < minimum {
      consent = consent_in_force(person, week) else panic("the model defers only by consent")
      line.add(" by consent of {consent.signed}: {consent.record}")
    }

    lines.push(line)
  }

  lines.push(row("Profit or loss", [cycle.profit]))
  if cycle.is_settled {
    lines.push(row("Pool at {number(cycle.terms.pool_percent.units, 4)}%", [cycle.pool]))
    lines.push(row("Share by points", [cycle.shares[who]]))
    if person.weekly_cap is some(cap) and cap.units * cycle.weeks.size < cycle.shares[who] {
      lines.push(row("Share after cap", [cap.units * cycle.weeks.size]))
    }

    if cycle.matched_shares[who] != cycle.capped_shares[who] {
      lines.push(row("Share after matching", [cycle.matched_shares[who]]))
    }
  }

  earned = cycle.earned[who]
  paid_weekly = cycle.weekly_cash.sum(cash => cash[who])
  top_up = cycle.paid[who] - paid_weekly
  lines + [
    row("Minimums", [minimum * cycle.weeks.size]),
    row("Earned", [earned]),
    row("for each point", [earned * 1000 / person.points.units]),
    row("paid weekly", [paid_weekly]),
    row("top-up", [top_up]),
    row("deferred", [earned - cycle.paid[who]]),
    row("Owed from earlier cycles", [cycles.get(cycles.size - 2)?.owed[who] else 0]),
    row("Deferred", [earned - cycle.paid[who]]),
    row("Repaid", [cycle.repaid[who]]),
    row("Still owed", [cycle.owed[who]]),
    row("Due at settlement (top-up and repaid)", [top_up + cycle.repaid[who]]),
    row("Paid to date", [cycle.received[who]]),
  ]
}

fn with_totals(titles: Str, rows: [(Text, List<Int>)]) -> List<Text> {
  totals = List.filled_by(rows[0].1.size, column => rows.sum(((_, cents)) => cents[column]))
  [Text(titles)] + rows.map(((label, cents)) => row(label, cents)) + [row("Total", totals)]
}

fn investors_lines(show: Show, cycles: [ModelCycle]) -> List<Text> {
  cycle = cycles[cycles.size - 1]
  people = cycle.terms.participants
  minimums = matched_minimums(people).sum()

  weeks: List<(Text, List<Int>)> = List.filled_by(cycle.weeks.size, at => {
    week = cycle.weeks[at]
    cash = cycle.weekly_cash[at].sum()
    cents: List<Int> = [
      week.receipts.units,
      week.running_costs.units,
      profit_in(week),
      cash,
      minimums - cash,
    ]
    ("{week.ending}", cents)
  })

  royalties: List<(Text, List<Int>)> = List.filled_by(people.size, who => {
    (earned, paid) = (cycle.earned[who], cycle.paid[who])
    weekly = cycle.weekly_cash.sum(cash => cash[who])
    cents: List<Int> = [
      earned,
      weekly,
      paid - weekly,
      earned - paid,
      cycle.repaid[who],
      cycle.owed[who],
    ]
    (Text(people[who].name), cents)
  })

  deferred = cycle.earned.sum() - cycle.paid.sum()
  cash_to_date = cycles.sum(each => each.profit) - cycle.received.sum()
  heading(cycles, "the investors")
    + rounding_lines(people)
    + share_rounding_lines(cycle)
    + recouped_lines(cycle)
    + with_totals("Week ending Receipts Running costs Profit Minimums paid Deferred", weeks)
    + with_totals("Participant Earned Paid weekly Top-up Deferred Repaid Still owed", royalties)
    + [
      row("Profit or loss", [cycle.profit]),
      row("less royalties paid", [cycle.paid.sum()]),
      row("less royalties deferred", [deferred]),
      row("Investors' result", [cycle.investors_result]),
      row("plus royalties deferred", [deferred]),
      row("less deferrals repaid", [cycle.repaid.sum()]),
      row("Investors' cash", [cycle.investors_cash]),
      row("Investors' result to date", [cash_to_date - cycle.owed.sum()]),
      row("Investors' cash to date", [cash_to_date]),
    ]
    + (if cycle.is_settled { [] } else { if_settled_lines(show) })
    + capitalization_lines(show, cycles)
}

fn rounding_lines(people: [Participant]) -> List<Text> {
  (paid, plain) = (matched_minimums(people), plain_minimums(people))
  cents = paid.sum() - plain.sum()
  if cents < 100 { return [] }
  names = List
    .filled_by(people.size, who => who)
    .filter(who => paid[who] != plain[who])
    .map(who => Text(people[who].name))
  ["Exact matching adds {money(cents)} a week to the minimums of: {names.join(", ")}"]
}

fn share_rounding_lines(cycle: ModelCycle) -> List<Text> {
  cents = share_roundings(cycle)
  if not cycle.is_settled or cents.sum() < 100 { return [] }
  names = List
    .filled_by(cents.size, who => who)
    .filter(who => cents[who] != 0)
    .map(who => Text(cycle.terms.participants[who].name))
  ["Exact matching adds {money(cents.sum())} in this cycle to the shares of: {names.join(", ")}"]
}

// Only the last cycle can be open, so these come from the whole run, with the show marked closed.
fn if_settled_lines(show: Show) -> List<Text> {
  cycles = model_of(Show { ..show, is_closed: true })
  cycle = cycles[cycles.size - 1]
  top_ups = cycle.paid.sum() - cycle.weekly_cash.sum(cash => cash.sum())
  cash_to_date = cycles.sum(each => each.profit) - cycle.received.sum()
  [
    row("Held for top-ups and repayments", [top_ups + cycle.repaid.sum()]),
    row("Investors' result to date if settled now", [cash_to_date - cycle.owed.sum()]),
    row("Investors' cash to date if settled now", [cash_to_date]),
  ]
}

fn capitalization_lines(show: Show, cycles: [ModelCycle]) -> List<Text> {
  capitalization = show.terms.recoupment?.capitalization.units else return []
  cycle = cycles[cycles.size - 1]
  result_to_date =
    model_of(Show { ..show, is_closed: true })[..cycles.size].sum(each => each.investors_result)
  ending = if cycle.is_settled { "" } else { " if settled now" }
  [
    row("Capitalization", [capitalization]),
    if cycle.recouped is none {
      row("Still to recoup{ending}", [capitalization - result_to_date])
    } else {
      row("Net profit{ending}", [result_to_date - capitalization])
    },
  ]
}

fn without_spacing(statement: Str) -> List<Text> {
  statement.lines().filter(line => not line.is_empty()).map(line => line.words().list().join(" "))
}

fn expect_statements_to_agree(show: Show) {
  accounts = Accounts.of(show)
  cycles = model_of(show)
  for index in 0..cycles.size {
    for who in 0..show.terms.participants.size {
      expect without_spacing(statements.for_participant(accounts, index, who))
        == participant_lines(cycles[..index + 1], who)
    }

    expect without_spacing(statements.for_investors(accounts, index))
      == investors_lines(show, cycles[..index + 1])
  }
}

test "every statement has the model's figures" (seed: u64) {
  expect_statements_to_agree(varied_show(seed))
}

// These are the shows that model.tests knows to have repayments.
test "so do the statements of a thousand varied shows" {
  for seed in 0..1000 { expect_statements_to_agree(varied_show(u64(seed))) }
}

test "so do the statements of a thousand with a recoupment" {
  for seed in 0..1000 {
    expect_statements_to_agree(varied_show_with_recoupment(u64(seed)))
  }
}

test "so do the statements of a thousand with caps" {
  for seed in 0..1000 { expect_statements_to_agree(varied_show_with_caps(u64(seed))) }
}

test "so do the statements of a thousand with a loop" {
  for seed in 0..1000 {
    expect_statements_to_agree(varied_show_with_a_loop(u64(seed)))
  }
}

test "those shows often have rounding on each side of a dollar" {
  totals = List.filled_by(1000, seed => {
    people = varied_show(u64(seed)).terms.participants
    matched_minimums(people).sum() - plain_minimums(people).sum()
  })

  expect totals.count(cents => 0 < cents < 100) >= 10
  expect totals.count(cents => cents >= 100) >= 10
}

type ShareRoundingCase =
  | under_a_dollar
  | from_recoupment_on
  | on_minimums_too
  | a_part_of_a_raise
  | none_of_a_raise

test "those with a loop often have rounding on shares, and things that could be mistaken for it" {
  expect_often(ShareRoundingCase.all, seed => {
    var reached = List<ShareRoundingCase>()
    for cycle in model_of(varied_show_with_a_loop(seed)) {
      cents = share_roundings(cycle)
      if 0 < cents.sum() < 100 { reached.push(:under_a_dollar) }
      if cents.sum() < 100 { continue }

      if cycle.recouped is not none { reached.push(:from_recoupment_on) }
      if rounding_lines(cycle.terms.participants).size > 0 { reached.push(:on_minimums_too) }
      for who, rounding in cents {
        raise = cycle.matched_shares[who] - cycle.capped_shares[who]
        if 0 < rounding < raise - 100 { reached.push(:a_part_of_a_raise) }
        if rounding == 0 and raise > 0 { reached.push(:none_of_a_raise) }
      }
    }

    reached
  })
}
