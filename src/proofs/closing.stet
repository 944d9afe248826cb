// Proves that an open cycle's "if settled now" figures are those of marking the show closed.
import ../accounts { Accounts }
import ../agreement { Agreement }
import ../cycle { Cycle }
import ../figures { IfSettled, InvestorsStatement, looks_ahead }
import ../promises { is_no_more }
import ../show { Show }
import ./history { runs_agree }

pub proof fn closing_gives_what_was_shown(
  show: Show,
  open: Accounts,
  closed: Accounts,
  index: Int,
  figures: IfSettled,
) {
  require Accounts.of(show) == open, Accounts.of(Show { ..show, is_closed: true }) == closed
  require 0 <= index < open.cycles.size, InvestorsStatement.of(open, index).if_settled == figures

  claim index < closed.cycles.size
    and if InvestorsStatement.of(closed, index) returns statement {
      agrees_with(figures, statement)
    }

  // Closing the show changes neither its terms nor its weeks, and settles only this cycle.
  runs_agree(show, Show { ..show, is_closed: true }, open, closed, index)

  cycle = closed.cycles[index]
  only_one_settlement(open, index, figures, cycle)
  if InvestorsStatement.of(closed, index) returns statement {
    statement_has_them(closed, index, figures, statement)
  }
}

spec fn agrees_with(figures: IfSettled, closed: InvestorsStatement) -> Bool {
  figures.held == closed.standings.sum(standing => standing.due_at_settlement)
    and figures.result_to_date == closed.result_to_date
    and figures.cash_to_date == closed.cash_to_date
}

proof fn only_one_settlement(accounts: Accounts, index: Int, figures: IfSettled, settled: Cycle) {
  require 0 <= index < accounts.cycles.size, looks_ahead(figures, accounts, index)

  spec open = accounts.cycles[index]

  require settled.comes_from(accounts.spec_agreement_for(index), open.opening, open.weeks(), true)

  claim figures.are_of(accounts.cycles[..index], settled)
}

proof fn statement_has_them(
  accounts: Accounts,
  index: Int,
  figures: IfSettled,
  statement: InvestorsStatement,
) {
  require 0 <= index < accounts.cycles.size, InvestorsStatement.of(accounts, index) == statement
  require figures.are_of(accounts.cycles[..index], accounts.cycles[index])
  claim agrees_with(figures, statement)

  cycle = accounts.cycles[index]
  prove every who, standing in statement.standings {
    standing.due_at_settlement == cycle.lines[who].top_up + cycle.repaid[who]
  }
}

// Settling changes no week's payments, so it takes just the top-ups and repayments from the
// investors.
pub proof fn settling_costs_what_is_held(accounts: Accounts, index: Int, settled: Cycle) {
  require 0 <= index < accounts.cycles.size

  spec open = accounts.cycles[index]
  spec held = settled.lines.sum(line => line.top_up) + settled.repaid.sum()

  require not open.is_settled, settled.weeks() == open.weeks(), settled.reconciles()
  require settled.pays_each_week_alone(accounts.spec_agreement_for(index)),
    settled.carries_deferrals()
  require settled.pays_what_is_earned(accounts.spec_agreement_for(index))

  claim held >= 0 and open.investors_cash - held == settled.investors_cash

  prove every i, payroll in settled.payrolls { payroll.week == open.payrolls[i].week }
  prove settled.payrolls == open.payrolls
  open_cycle_has_no_top_ups(accounts.spec_agreement_for(index), open)
  prove open.repaid.sum() == 0
  prove every i, line in settled.lines { line.paid_weekly == open.lines[i].paid_weekly }
  prove settled.lines.sum(line => line.top_up) >= 0
  prove settled.repaid.sum() >= 0
}

proof fn open_cycle_has_no_top_ups(agreement: Agreement, cycle: Cycle) {
  require not cycle.is_settled, cycle.shares_pool(agreement), cycle.pays_what_is_earned(agreement)
  claim every line in cycle.lines { line.top_up == 0 }

  // With no pool every share is nothing, and paying nothing keeps every promise.
  participants = agreement.terms.participants
  shares = cycle.lines.map(line => line.capped_share)
  prove cycle.pool == 0
  prove every line in cycle.lines { line.share == 0 }
  prove every line in cycle.lines { line.capped_share == 0 }
  is_no_more(participants, cycle.lines.map(line => line.matched_share), shares, shares)
  prove every i, line in cycle.lines { line.paid_weekly >= 0 } by {
    prove every payroll in cycle.payrolls { payroll.payments[i].paid >= 0 }
  }
}
