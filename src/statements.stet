// Writes the accounts as plain-text statements, each of which covers one cycle.
import unicode
import ./accounts { Accounts }
import ./cycle { Cycle }
import ./units { Points, Usd }

// `who` is the participant's position in the terms. Their statement shows nobody else's pay.
pub fn for_participant(accounts: Accounts, cycle_index: Int, who: Int) -> Text {
  require 0 <= cycle_index < accounts.cycles.size
  require 0 <= who < accounts.agreement.terms.participants.size

  cycle = accounts.cycles[cycle_index]
  [
    heading(accounts, cycle_index, accounts.agreement.terms.participants[who].name)
      + participant_terms(accounts, who),
    participant_weeks(cycle, who),
    participant_earnings(accounts, cycle, who),
    participant_balance(cycle, who),
  ].join("\n")
}

fn participant_terms(accounts: Accounts, who: Int) -> Text {
  participants = accounts.agreement.terms.participants
  participant = participants[who]
  total_points = participants.sum(other => other.points)
  minimum = accounts.agreement.minimums[who]

  var text = "Points: {short(participant.points)} of {short(total_points)}\n"
  if not participant.matches.is_empty() { text.add("Matches: {participant.matches.join(", ")}\n") }
  text.add("Weekly minimum: {dollars(minimum)}")
  if minimum > participant.weekly_minimum {
    text.add(", raised by matching from {dollars(participant.weekly_minimum)}")
  }

  text + "\n"
}

fn participant_weeks(cycle: Cycle, who: Int) -> Text {
  var rows: List<List<Text>> = [["Week ending", "Profit", "Paid", "Deferred"]]
  for payroll in cycle.payrolls {
    payment = payroll.payments[who]
    var cells =
      row("{payroll.week.ending}", [payroll.week.profit(), payment.paid, payment.deferred])
    if payment.consent is some(consent) {
      cells.push("by consent of {consent.signed}: {consent.record}")
    }

    rows.push(cells)
  }

  unicode.format_table(rows, [:left, :right, :right, :right, :left])
}

fn participant_earnings(accounts: Accounts, cycle: Cycle, who: Int) -> Text {
  terms = accounts.agreement.terms
  line = cycle.lines[who]

  var rows: List<List<Text>> = [row("Profit or loss", [cycle.profit])]
  if cycle.is_settled {
    rows.push(row("Pool at {short(terms.pool_percent)}%", [cycle.pool]))
    rows.push(row("Share by points", [line.share]))
    if line.matched_share > line.share {
      rows.push(row("Share after matching", [line.matched_share]))
    }
  }

  table(
    rows + [
      row("Minimums", [line.minimums]),
      row("Earned", [line.earned]),
      ["  for each point", per_point(line.earned, terms.participants[who].points)],
      row("  paid weekly", [line.paid_weekly]),
      row("  top-up", [line.top_up]),
      row("  deferred", [line.deferred]),
    ]
  )
}

fn participant_balance(cycle: Cycle, who: Int) -> Text {
  line = cycle.lines[who]
  table([
    row("Owed from earlier cycles", [cycle.opening[who].owed()]),
    row("Deferred", [line.deferred]),
    row("Repaid", [cycle.repaid[who]]),
    row("Still owed", [cycle.closing[who].owed()]),
    row("Due at settlement (top-up and repaid)", [line.top_up + cycle.repaid[who]]),
    row("Paid to date", [cycle.closing[who].received]),
  ])
}

pub fn for_investors(accounts: Accounts, cycle_index: Int) -> Text {
  require 0 <= cycle_index < accounts.cycles.size

  cycle = accounts.cycles[cycle_index]
  [
    heading(accounts, cycle_index, "the investors"),
    operating_weeks(cycle),
    royalties(accounts, cycle),
    reconciliation(cycle),
    run_to_date(accounts.cycles[..cycle_index + 1]),
  ].join("\n")
}

fn operating_weeks(cycle: Cycle) -> Text {
  table_with_totals(
    ["Week ending", "Receipts", "Running costs", "Profit", "Minimums paid", "Deferred"],
    cycle.payrolls.map(payroll => Figures {
      label: "{payroll.week.ending}",
      amounts: [
        payroll.week.receipts,
        payroll.week.running_costs,
        payroll.week.profit(),
        payroll.payments.sum(payment => payment.paid),
        payroll.payments.sum(payment => payment.deferred),
      ],
    }),
  )
}

fn royalties(accounts: Accounts, cycle: Cycle) -> Text {
  table_with_totals(
    ["Participant", "Earned", "Paid weekly", "Top-up", "Deferred", "Repaid", "Still owed"],
    List.filled_by(cycle.lines.size, who => {
      line = cycle.lines[who]
      Figures {
        label: accounts.agreement.terms.participants[who].name,
        amounts: [
          line.earned,
          line.paid_weekly,
          line.top_up,
          line.deferred,
          cycle.repaid[who],
          cycle.closing[who].owed(),
        ],
      }
    }),
  )
}

// Each figure follows from the ones above it.
fn reconciliation(cycle: Cycle) -> Text {
  deferred = cycle.lines.sum(line => line.deferred)
  table([
    row("Profit or loss", [cycle.profit]),
    row("  less royalties paid", [cycle.lines.sum(line => line.paid())]),
    row("  less royalties deferred", [deferred]),
    row("Investors' result", [cycle.investors_result]),
    row("  plus royalties deferred", [deferred]),
    row("  less deferrals repaid", [cycle.repaid.sum()]),
    row("Investors' cash", [cycle.investors_cash]),
  ])
}

fn run_to_date(cycles: [Cycle]) -> Text {
  table([
    row("Investors' result to date", [cycles.sum(cycle => cycle.investors_result)]),
    row("Investors' cash to date", [cycles.sum(cycle => cycle.investors_cash)]),
  ])
}

fn heading(accounts: Accounts, cycle_index: Int, reader: Str) -> Text {
  cycle = accounts.cycles[cycle_index]
  last = cycle.payrolls.last() else panic("a cycle has at least one week")
  weeks = cycle.payrolls.size.with_noun("week", "weeks")
  state = if cycle.is_settled { "settled" } else { "still open" }
  "{accounts.title}: statement for {reader}\nCycle {cycle_index + 1}: {weeks} to {last.week.ending}, {state}\n"
}

data Figures { label: Text, amounts: List<Usd> }

fn table_with_totals(titles: List<Text>, body: [Figures]) -> Text {
  totals = List.filled_by(titles.size - 1, column => body.sum(figures => figures.amounts[column]))
  table(
    [titles] + body.map(figures => row(figures.label, figures.amounts)) + [row("Total", totals)]
  )
}

// Lines up a column of labels and the columns of figures after it.
fn table(rows: [List<Text>]) -> Text {
  columns = rows.map(cells => cells.size).max() else panic("a table has at least one row")
  unicode.format_table(rows, List.filled_by(columns, i => if i == 0 {
    unicode.Align.left
  } else {
    unicode.Align.right
  }))
}

fn row(label: Str, amounts: [Usd]) -> List<Text> {
  [Text(label)] + amounts.map(amount => dollars(amount))
}

fn dollars(amount: Usd) -> Text { amount.text().with_commas() }

fn short<D: Decimal>(number: D) -> Text { number.text().without_trailing_zeros() }

// This is rounded down. With under one point it's more than the amount, and may not fit in a Usd.
fn per_point(amount: Usd, points: Points) -> Text {
  cents = i128(amount.units) * 1000 / points.units
  "{cents / 100}.{Int(cents % 100).zero_pad(2)}".with_commas()
}
