// Tells the investors what an open cycle would come to if it were settled now.
import ../accounts { Accounts }
import ../agreement { Agreement }
import ../cycle { Cycle, account_for }
import ../promises { is_no_more }
import ../units { Usd }

// What an open cycle would come to if the show closed after its last entered week.
pub data IfSettled {
  held: Usd,  // Everyone's top-ups and repayments. None of it is paid or owed yet.
  result_to_date: Usd,
  cash_to_date: Usd,
}

// Accounts for an open cycle again, just as closing the show would.
internal fn if_settled(accounts: Accounts, cycle_index: Int) -> IfSettled? {
  require 0 <= cycle_index < accounts.cycles.size
  claim looks_ahead(result, accounts, cycle_index)
  claim if result is some(figures) {
    cash_to_date = accounts.cycles[..cycle_index + 1].sum(each => each.investors_cash)
    figures.held >= 0 and cash_to_date - figures.held == figures.cash_to_date
  }

  open = accounts.cycles[cycle_index]
  if open.is_settled { return none }

  earlier = accounts.cycles[..cycle_index]
  weeks = open.payrolls.map(payroll => payroll.week)
  settled = account_for(accounts.agreement_for(cycle_index), open.opening, weeks, true)

  proof settling_costs_what_is_held(accounts, cycle_index, settled)
  prove accounts.cycles[..cycle_index + 1].sum(each => each.investors_cash)
    == earlier.sum(each => each.investors_cash) + open.investors_cash

  IfSettled {
    held: settled.lines.sum(line => line.top_up) + settled.repaid.sum(),
    result_to_date: earlier.sum(each => each.investors_result) + settled.investors_result,
    cash_to_date: earlier.sum(each => each.investors_cash) + settled.investors_cash,
  }
}

// Only an open cycle has these figures, and they're those of its weeks, settled.
// proofs/closing.stet goes on to compare them with a closed show's statement.
pub spec fn looks_ahead(shown: IfSettled?, accounts: Accounts, cycle_index: Int) -> Bool {
  opaque
  cycle = accounts.cycles[cycle_index]
  earlier = accounts.cycles[..cycle_index]
  figures = shown else return cycle.is_settled
  not cycle.is_settled and any settled: Cycle {
    settled.comes_from(accounts.spec_agreement_for(cycle_index), cycle.opening, cycle.weeks(), true)
      and figures.are_of(earlier, settled)
  }
}

pub spec fn IfSettled.are_of(self, earlier: [Cycle], settled: Cycle) -> Bool {
  @held == settled.lines.sum(line => line.top_up) + settled.repaid.sum()
    and @result_to_date == earlier.sum(each => each.investors_result) + settled.investors_result
    and @cash_to_date == earlier.sum(each => each.investors_cash) + settled.investors_cash
}

// Settling changes no week's payments, so it takes just the top-ups and repayments from the
// investors.
pub proof fn settling_costs_what_is_held(accounts: Accounts, index: Int, settled: Cycle) {
  require 0 <= index < accounts.cycles.size

  spec open = accounts.cycles[index]
  spec held = settled.lines.sum(line => line.top_up) + settled.repaid.sum()

  require not open.is_settled, settled.weeks() == open.weeks(), settled.reconciles()
  require settled.pays_each_week_alone(accounts.spec_agreement_for(index)),
    settled.carries_deferrals()
  require settled.pays_what_is_earned(accounts.spec_agreement_for(index))

  claim held >= 0 and open.investors_cash - held == settled.investors_cash

  prove every i, payroll in settled.payrolls { payroll.week == open.payrolls[i].week }
  prove settled.payrolls == open.payrolls
  open_cycle_has_no_top_ups(accounts.spec_agreement_for(index), open)
  prove open.repaid.sum() == 0
  prove every i, line in settled.lines { line.paid_weekly == open.lines[i].paid_weekly }
  prove settled.lines.sum(line => line.top_up) >= 0
  prove settled.repaid.sum() >= 0
}

proof fn open_cycle_has_no_top_ups(agreement: Agreement, cycle: Cycle) {
  require not cycle.is_settled, cycle.shares_pool(agreement), cycle.pays_what_is_earned(agreement)
  claim every line in cycle.lines { line.top_up == 0 }

  // With no pool every share is nothing, and paying nothing keeps every promise.
  participants = agreement.terms.participants
  shares = cycle.lines.map(line => line.capped_share)
  prove cycle.pool == 0
  prove every line in cycle.lines { line.share == 0 }
  prove every line in cycle.lines { line.capped_share == 0 }
  is_no_more(participants, cycle.lines.map(line => line.matched_share), shares, shares)
  prove every i, line in cycle.lines { line.paid_weekly >= 0 } by {
    prove every payroll in cycle.payrolls { payroll.payments[i].paid >= 0 }
  }
}
