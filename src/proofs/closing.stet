// Proves that an open cycle's "if settled now" figures are those of marking the show closed.
import ../accounts { Accounts }
import ../cycle { Cycle }
import ../figures/if_settled { IfSettled, looks_ahead }
import ../figures/investors { InvestorsStatement }
import ../show { Show }
import ./history { runs_agree }

pub proof fn closing_gives_what_was_shown(
  show: Show,
  open: Accounts,
  closed: Accounts,
  index: Int,
  figures: IfSettled,
) {
  require Accounts.of(show) == open, Accounts.of(Show { ..show, is_closed: true }) == closed
  require 0 <= index < open.cycles.size, InvestorsStatement.of(open, index).if_settled == figures

  claim index < closed.cycles.size
    and if InvestorsStatement.of(closed, index) returns statement {
      agrees_with(figures, statement)
    }

  // Closing the show changes neither its terms nor its weeks, and settles only this cycle.
  runs_agree(show, Show { ..show, is_closed: true }, open, closed, index)

  cycle = closed.cycles[index]
  only_one_settlement(open, index, figures, cycle)
  if InvestorsStatement.of(closed, index) returns statement {
    statement_has_them(closed, index, figures, statement)
  }
}

spec fn agrees_with(figures: IfSettled, closed: InvestorsStatement) -> Bool {
  figures.held == closed.standings.sum(standing => standing.due_at_settlement)
    and figures.result_to_date == closed.result_to_date
    and figures.cash_to_date == closed.cash_to_date
}

proof fn only_one_settlement(accounts: Accounts, index: Int, figures: IfSettled, settled: Cycle) {
  require 0 <= index < accounts.cycles.size, looks_ahead(figures, accounts, index)

  spec open = accounts.cycles[index]

  require settled.comes_from(accounts.spec_agreement_for(index), open.opening, open.weeks(), true)

  claim figures.are_of(accounts.cycles[..index], settled)
}

proof fn statement_has_them(
  accounts: Accounts,
  index: Int,
  figures: IfSettled,
  statement: InvestorsStatement,
) {
  require 0 <= index < accounts.cycles.size, InvestorsStatement.of(accounts, index) == statement
  require figures.are_of(accounts.cycles[..index], accounts.cycles[index])
  claim agrees_with(figures, statement)

  cycle = accounts.cycles[index]
  prove every who, standing in statement.standings {
    standing.due_at_settlement == cycle.lines[who].top_up + cycle.repaid[who]
  }
}
