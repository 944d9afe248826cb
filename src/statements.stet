// Writes the accounts as plain-text statements, each of which covers one cycle.
import unicode
import ./accounts { Accounts }
import ./direction { has_right_to_left, isolated }
import ./figures/heading { Heading }
import ./figures/if_settled { IfSettled }
import ./figures/investment { Investment }
import ./figures/investors { InvestorsStatement, OperatingWeek }
import ./figures/participant { PaidWeek, ParticipantStatement }
import ./figures/standing { Standing }
import ./rounding { RoundingNotice }
import ./units { Points, Usd }

// `who` is the participant's position in the terms. Their statement shows nobody else's pay.
pub fn for_participant(accounts: Accounts, cycle_index: Int, who: Int) -> Text {
  require 0 <= cycle_index < accounts.cycles.size
  require 0 <= who < accounts.agreement.terms.participants.size

  participant_sections(ParticipantStatement.of(accounts, cycle_index, who)).join("\n")
}

fn participant_sections(statement: ParticipantStatement) -> List<Text> {
  [
    heading(statement.heading, statement.standing.name, participant_terms(statement)),
    participant_weeks(statement.weeks),
    participant_earnings(statement),
    participant_balance(statement.standing),
  ]
}

fn participant_terms(statement: ParticipantStatement) -> Text {
  participant = statement.participant
  var text = "Points: {short(participant.points)} of {short(statement.total_points)}\n"
  if not participant.matches.is_empty() { text.add("Matches: {participant.matches.join(", ")}\n") }
  text.add("Weekly minimum: {dollars(statement.matched_minimum)}")
  if statement.matched_minimum > participant.weekly_minimum {
    text.add(", raised by matching from {dollars(participant.weekly_minimum)}")
  }

  if participant.weekly_cap is some(cap) { text.add("\nWeekly cap: {dollars(cap)}") }
  text + "\n"
}

// This doesn't use `table`, which would right-align the last column, a consent. It needs none of
// that function's direction marks either. Each row starts with a date, and a consent's record comes
// after the figures and some English, so no script can move them.
fn participant_weeks(weeks: [PaidWeek]) -> Text {
  var rows: List<List<Text>> = [["Week ending", "Profit", "Paid", "Deferred"]]
  for week in weeks {
    var cells = row("{week.ending}", [week.profit, week.payment.paid, week.payment.deferred])
    if week.payment.consent is some(consent) {
      cells.push("by consent of {consent.signed}: {consent.record}")
    }

    rows.push(cells)
  }

  unicode.format_table(rows, [:left, :right, :right, :right, :left])
}

fn participant_earnings(statement: ParticipantStatement) -> Text {
  line = statement.standing.line

  var rows: List<List<Text>> = [row("Profit or loss", [statement.profit])]
  if statement.heading.is_settled {
    rows.push(row("Pool at {short(statement.pool_percent)}%", [statement.pool]))
    rows.push(row("Share by points", [line.share]))
    if line.capped_share < line.share { rows.push(row("Share after cap", [line.capped_share])) }
    if line.matched_share > line.capped_share {
      rows.push(row("Share after matching", [line.matched_share]))
    }
  }

  table(
    rows + [
      row("Minimums", [line.minimums]),
      row("Earned", [line.earned]),
      ["  for each point", per_point(line.earned, statement.participant.points)],
      row("  paid weekly", [line.paid_weekly]),
      row("  top-up", [line.top_up]),
      row("  deferred", [line.deferred]),
    ]
  )
}

fn participant_balance(standing: Standing) -> Text {
  table([
    row("Owed from earlier cycles", [standing.owed_before]),
    row("Deferred", [standing.line.deferred]),
    row("Repaid", [standing.repaid]),
    row("Still owed", [standing.still_owed]),
    row("Due at settlement (top-up and repaid)", [standing.due_at_settlement]),
    row("Paid to date", [standing.paid_to_date]),
  ])
}

pub fn for_investors(accounts: Accounts, cycle_index: Int) -> Text {
  require 0 <= cycle_index < accounts.cycles.size

  investors_sections(InvestorsStatement.of(accounts, cycle_index)).join("\n")
}

fn investors_sections(statement: InvestorsStatement) -> List<Text> {
  var sections: List<Text> = [
    heading(statement.heading, "the investors", rounding_lines(statement)),
    operating_weeks(statement.weeks),
    royalties(statement.standings),
    reconciliation(statement),
    run_to_date(statement),
  ]
  if statement.if_settled is some(figures) { sections.push(if_settled_now(figures)) }
  if statement.investment is some(investment) {
    sections.push(investment_rows(investment, statement.heading.is_settled))
  }

  sections
}

fn rounding_lines(statement: InvestorsStatement) -> Text {
  rounding_line(statement.rounding, "a week to the minimums")
    + rounding_line(statement.share_rounding, "in this cycle to the shares")
}

fn rounding_line(rounding: RoundingNotice?, what: Str) -> Text {
  notice = rounding else return ""
  "Exact matching adds {dollars(notice.total)} {what} of: {notice.names.join(", ")}\n"
}

fn operating_weeks(weeks: [OperatingWeek]) -> Text {
  table_with_totals(
    ["Week ending", "Receipts", "Running costs", "Profit", "Minimums paid", "Deferred"],
    weeks.map(each => AmountRow {
      label: "{each.week.ending}",
      amounts: [each.week.receipts, each.week.running_costs, each.profit, each.paid, each.deferred],
    }),
  )
}

fn royalties(standings: [Standing]) -> Text {
  table_with_totals(
    ["Participant", "Earned", "Paid weekly", "Top-up", "Deferred", "Repaid", "Still owed"],
    standings.map(standing => AmountRow {
      label: standing.name,
      amounts: [
        standing.line.earned,
        standing.line.paid_weekly,
        standing.line.top_up,
        standing.line.deferred,
        standing.repaid,
        standing.still_owed,
      ],
    }),
  )
}

// Each figure follows from the ones above it.
fn reconciliation(statement: InvestorsStatement) -> Text {
  table([
    row("Profit or loss", [statement.profit]),
    row("  less royalties paid", [statement.paid]),
    row("  less royalties deferred", [statement.deferred]),
    row("Investors' result", [statement.investors_result]),
    row("  plus royalties deferred", [statement.deferred]),
    row("  less deferrals repaid", [statement.repaid]),
    row("Investors' cash", [statement.investors_cash]),
  ])
}

fn run_to_date(statement: InvestorsStatement) -> Text {
  table([
    row("Investors' result to date", [statement.result_to_date]),
    row("Investors' cash to date", [statement.cash_to_date]),
  ])
}

fn if_settled_now(figures: IfSettled) -> Text {
  table([
    row("Held for top-ups and repayments", [figures.held]),
    row("Investors' result to date if settled now", [figures.result_to_date]),
    row("Investors' cash to date if settled now", [figures.cash_to_date]),
  ])
}

fn investment_rows(investment: Investment, is_settled: Bool) -> Text {
  condition = if is_settled { "" } else { " if settled now" }
  table([
    row("Capitalization", [investment.capitalization]),
    match investment.progress {
      :still_to_recoup(amount) => row("Still to recoup{condition}", [amount])
      :net_profit(amount) => row("Net profit{condition}", [amount])
    },
  ])
}

// `details` is the lines that only this reader's heading has.
fn heading(cycle: Heading, reader: Str, details: Str) -> Text {
  weeks = cycle.week_count.with_noun("week", "weeks")
  state = if cycle.is_settled { "settled" } else { "still open" }
  var text = "{cycle.title}: statement for {reader}\n"
  text.add("Cycle {cycle.cycle_number}: {weeks} to {cycle.last_ending}, {state}\n{details}")
  if cycle.recouped is some(ending) { text.add("Recouped in the week ending {ending}\n") }
  text
}

data AmountRow { label: Text, amounts: List<Usd> }

fn table_with_totals(titles: List<Text>, body: [AmountRow]) -> Text {
  totals = List.filled_by(titles.size - 1, column => body.sum(each => each.amounts[column]))
  table([titles] + body.map(each => row(each.label, each.amounts)) + [row("Total", totals)])
}

// Lines up a column of labels and the columns of figures after it.
fn table(rows: [List<Text>]) -> Text {
  columns = rows.map(cells => cells.size).max() else panic("a table has at least one row")
  text = unicode.format_table(rows, List.filled_by(columns, i => if i == 0 {
    unicode.Align.left
  } else {
    unicode.Align.right
  }))

  // This comes after the layout, since `format_table` lets no direction marks through.
  if not rows.any(cells => has_right_to_left(cells[0])) { return text }
  lines = text.lines()
  List.filled_by(rows.size, i => with_label_isolated(lines[i], rows[i][0]) + "\n").join("")
}

// A right-to-left label would otherwise show the figures after it in the opposite order.
fn with_label_isolated(line: Str, label: Str) -> Text {
  if not has_right_to_left(label) { return line }
  figures = line.strip_prefix(label) else panic("a row starts with its label")
  isolated(label) + figures
}

fn row(label: Str, amounts: [Usd]) -> List<Text> {
  [Text(label)] + amounts.map(amount => dollars(amount))
}

fn dollars(amount: Usd) -> Text { amount.text().with_commas() }

fn short<D: Decimal>(number: D) -> Text { number.text().without_trailing_zeros() }

// This is rounded down. With under one point it's more than the amount, and may not fit in a Usd.
fn per_point(amount: Usd, points: Points) -> Text {
  cents = i128(amount.units) * 1000 / points.units
  "{cents / 100}.{Int(cents % 100).zero_pad(2)}".with_commas()
}
