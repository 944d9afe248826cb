// Writes the accounts as plain-text statements, each of which covers one cycle.
import unicode
import ./accounts { Accounts }
import ./cycle { Cycle }
import ./figures { Heading, PaidWeek, ParticipantStatement, Standing, heading_for }
import ./units { Points, Usd }

// `who` is the participant's position in the terms. Their statement shows nobody else's pay.
pub fn for_participant(accounts: Accounts, cycle_index: Int, who: Int) -> Text {
  require 0 <= cycle_index < accounts.cycles.size
  require 0 <= who < accounts.agreement.terms.participants.size

  participant_text(ParticipantStatement.of(accounts, cycle_index, who))
}

fn participant_text(statement: ParticipantStatement) -> Text {
  [
    heading(statement.heading, statement.standing.name) + participant_terms(statement),
    participant_weeks(statement.weeks),
    participant_earnings(statement),
    participant_balance(statement.standing),
  ].join("\n")
}

fn participant_terms(statement: ParticipantStatement) -> Text {
  participant = statement.participant
  var text = "Points: {short(participant.points)} of {short(statement.total_points)}\n"
  if not participant.matches.is_empty() { text.add("Matches: {participant.matches.join(", ")}\n") }
  text.add("Weekly minimum: {dollars(statement.matched_minimum)}")
  if statement.matched_minimum > participant.weekly_minimum {
    text.add(", raised by matching from {dollars(participant.weekly_minimum)}")
  }

  text + "\n"
}

fn participant_weeks(weeks: [PaidWeek]) -> Text {
  var rows: List<List<Text>> = [["Week ending", "Profit", "Paid", "Deferred"]]
  for week in weeks {
    var cells = row("{week.ending}", [week.profit, week.payment.paid, week.payment.deferred])
    if week.payment.consent is some(consent) {
      cells.push("by consent of {consent.signed}: {consent.record}")
    }

    rows.push(cells)
  }

  unicode.format_table(rows, [:left, :right, :right, :right, :left])
}

fn participant_earnings(statement: ParticipantStatement) -> Text {
  line = statement.standing.line

  var rows: List<List<Text>> = [row("Profit or loss", [statement.profit])]
  if statement.heading.is_settled {
    rows.push(row("Pool at {short(statement.pool_percent)}%", [statement.pool]))
    rows.push(row("Share by points", [line.share]))
    if line.matched_share > line.share {
      rows.push(row("Share after matching", [line.matched_share]))
    }
  }

  table(
    rows + [
      row("Minimums", [line.minimums]),
      row("Earned", [line.earned]),
      ["  for each point", per_point(line.earned, statement.participant.points)],
      row("  paid weekly", [line.paid_weekly]),
      row("  top-up", [line.top_up]),
      row("  deferred", [line.deferred]),
    ]
  )
}

fn participant_balance(standing: Standing) -> Text {
  table([
    row("Owed from earlier cycles", [standing.owed_before]),
    row("Deferred", [standing.line.deferred]),
    row("Repaid", [standing.repaid]),
    row("Still owed", [standing.still_owed]),
    row("Due at settlement (top-up and repaid)", [standing.due_at_settlement]),
    row("Paid to date", [standing.paid_to_date]),
  ])
}

pub fn for_investors(accounts: Accounts, cycle_index: Int) -> Text {
  require 0 <= cycle_index < accounts.cycles.size

  cycle = accounts.cycles[cycle_index]
  [
    heading(heading_for(accounts, cycle_index), "the investors"),
    operating_weeks(cycle),
    royalties(accounts, cycle),
    reconciliation(cycle),
    run_to_date(accounts.cycles[..cycle_index + 1]),
  ].join("\n")
}

fn operating_weeks(cycle: Cycle) -> Text {
  table_with_totals(
    ["Week ending", "Receipts", "Running costs", "Profit", "Minimums paid", "Deferred"],
    cycle.payrolls.map(payroll => Figures {
      label: "{payroll.week.ending}",
      amounts: [
        payroll.week.receipts,
        payroll.week.running_costs,
        payroll.week.profit(),
        payroll.payments.sum(payment => payment.paid),
        payroll.payments.sum(payment => payment.deferred),
      ],
    }),
  )
}

fn royalties(accounts: Accounts, cycle: Cycle) -> Text {
  table_with_totals(
    ["Participant", "Earned", "Paid weekly", "Top-up", "Deferred", "Repaid", "Still owed"],
    List.filled_by(cycle.lines.size, who => {
      line = cycle.lines[who]
      Figures {
        label: accounts.agreement.terms.participants[who].name,
        amounts: [
          line.earned,
          line.paid_weekly,
          line.top_up,
          line.deferred,
          cycle.repaid[who],
          cycle.closing[who].owed(),
        ],
      }
    }),
  )
}

// Each figure follows from the ones above it.
fn reconciliation(cycle: Cycle) -> Text {
  deferred = cycle.lines.sum(line => line.deferred)
  table([
    row("Profit or loss", [cycle.profit]),
    row("  less royalties paid", [cycle.lines.sum(line => line.paid())]),
    row("  less royalties deferred", [deferred]),
    row("Investors' result", [cycle.investors_result]),
    row("  plus royalties deferred", [deferred]),
    row("  less deferrals repaid", [cycle.repaid.sum()]),
    row("Investors' cash", [cycle.investors_cash]),
  ])
}

fn run_to_date(cycles: [Cycle]) -> Text {
  table([
    row("Investors' result to date", [cycles.sum(cycle => cycle.investors_result)]),
    row("Investors' cash to date", [cycles.sum(cycle => cycle.investors_cash)]),
  ])
}

fn heading(cycle: Heading, reader: Str) -> Text {
  weeks = cycle.week_count.with_noun("week", "weeks")
  state = if cycle.is_settled { "settled" } else { "still open" }
  "{cycle.title}: statement for {reader}\nCycle {cycle.cycle_number}: {weeks} to {cycle.last_ending}, {state}\n"
}

data Figures { label: Text, amounts: List<Usd> }

fn table_with_totals(titles: List<Text>, body: [Figures]) -> Text {
  totals = List.filled_by(titles.size - 1, column => body.sum(figures => figures.amounts[column]))
  table(
    [titles] + body.map(figures => row(figures.label, figures.amounts)) + [row("Total", totals)]
  )
}

// Lines up a column of labels and the columns of figures after it.
fn table(rows: [List<Text>]) -> Text {
  columns = rows.map(cells => cells.size).max() else panic("a table has at least one row")
  unicode.format_table(rows, List.filled_by(columns, i => if i == 0 {
    unicode.Align.left
  } else {
    unicode.Align.right
  }))
}

fn row(label: Str, amounts: [Usd]) -> List<Text> {
  [Text(label)] + amounts.map(amount => dollars(amount))
}

fn dollars(amount: Usd) -> Text { amount.text().with_commas() }

fn short<D: Decimal>(number: D) -> Text { number.text().without_trailing_zeros() }

// This is rounded down. With under one point it's more than the amount, and may not fit in a Usd.
fn per_point(amount: Usd, points: Points) -> Text {
  cents = i128(amount.units) * 1000 / points.units
  "{cents / 100}.{Int(cents % 100).zero_pad(2)}".with_commas()
}
