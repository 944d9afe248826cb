// Picks out the figures of the investors' statement, so that what's proved of the accounts reaches
// it. statements.stet only puts them into words.
import ../accounts { Accounts }
import ../agreement { Agreement }
import ../cycle { Cycle }
import ../rounding { RoundingNotice }
import ../show { Week }
import ../units { Usd }
import ./heading { Heading, heading_for }
import ./if_settled { IfSettled, if_settled, looks_ahead }
import ./investment { Investment, investment }
import ./notices { notice_of_minimums, notice_of_shares, tells_of_minimums, tells_of_shares }
import ./standing { Standing, standings_of }

// `paid` and `deferred` are of everyone's minimums.
pub data OperatingWeek { week: Week, profit: Usd, paid: Usd, deferred: Usd }

pub data InvestorsStatement {
  heading: Heading,
  rounding: RoundingNotice?,        // On a week's minimums. There's none under $1.00.
  share_rounding: RoundingNotice?,  // On a settled cycle's shares. There's none under $1.00.
  weeks: List<OperatingWeek>,
  standings: List<Standing>,  // These are in the order of the participants.
  profit: Usd,
  paid: Usd,
  deferred: Usd,
  repaid: Usd,
  investors_result: Usd,
  investors_cash: Usd,
  result_to_date: Usd,
  cash_to_date: Usd,
  if_settled: IfSettled?,   // Only an open cycle has this.
  investment: Investment?,  // There's one if the terms have a recoupment.
}

pub fn InvestorsStatement.of(accounts: Accounts, cycle_index: Int) -> InvestorsStatement {
  require 0 <= cycle_index < accounts.cycles.size

  claim result.heading.is_for(accounts, cycle_index)
  claim result.has_weeks_of(accounts.cycles[cycle_index])
  claim result.standings.size == accounts.agreement.terms.participants.size
  claim every who, standing in result.standings { standing.belongs_to(accounts, cycle_index, who) }
  claim result.reconciles()
  claim tells_of_minimums(result.rounding, accounts.spec_agreement_for(cycle_index))
  claim tells_of_shares(result.share_rounding, accounts, cycle_index)
  claim result.reconciles_to_date(accounts.cycles[..cycle_index + 1])
  claim result.result_to_date
      == accounts.cycles[..cycle_index + 1].sum(each => each.investors_result)
    and result.cash_to_date == accounts.cycles[..cycle_index + 1].sum(each => each.investors_cash)
  claim looks_ahead(result.if_settled, accounts, cycle_index)
  claim if result.if_settled is some(figures) {
    figures.held >= 0 and result.cash_to_date - figures.held == figures.cash_to_date
  }

  claim result.tells_of_investment(accounts.agreement)

  cycle = accounts.cycles[cycle_index]
  so_far = accounts.cycles[..cycle_index + 1]
  heading = heading_for(accounts, cycle_index)
  result_to_date = so_far.sum(each => each.investors_result)
  outlook = if_settled(accounts, cycle_index)
  InvestorsStatement {
    heading,
    rounding: notice_of_minimums(accounts.agreement_for(cycle_index)),
    share_rounding: notice_of_shares(accounts, cycle_index),
    weeks: cycle.payrolls.map(payroll => OperatingWeek {
      week: payroll.week,
      profit: payroll.week.profit(),
      paid: payroll.payments.sum(payment => payment.paid),
      deferred: payroll.payments.sum(payment => payment.deferred),
    }),
    standings: standings_of(accounts, cycle_index),
    profit: cycle.profit,
    paid: cycle.lines.sum(line => line.paid()),
    deferred: cycle.lines.sum(line => line.deferred),
    repaid: cycle.repaid.sum(),
    investors_result: cycle.investors_result,
    investors_cash: cycle.investors_cash,
    result_to_date,
    cash_to_date: so_far.sum(each => each.investors_cash),
    if_settled: outlook,
    investment: investment(accounts, heading, outlook?.result_to_date else result_to_date),
  }
}

spec fn InvestorsStatement.has_weeks_of(self, cycle: Cycle) -> Bool {
  @weeks.size == cycle.payrolls.size and every i, payroll in cycle.payrolls {
    @weeks[i].week == payroll.week
      and @weeks[i].profit == payroll.week.receipts - payroll.week.running_costs
      and @weeks[i].paid == payroll.payments.sum(payment => payment.paid)
      and @weeks[i].deferred == payroll.payments.sum(payment => payment.deferred)
  }
}

// Each total is the sum of the rows that the statement shows, and the investors get the rest.
spec fn InvestorsStatement.reconciles(self) -> Bool {
  @profit == @weeks.sum(week => week.profit)
    and @paid == @standings.sum(standing => standing.line.paid_weekly + standing.line.top_up)
    and @deferred == @standings.sum(standing => standing.line.deferred)
    and @repaid == @standings.sum(standing => standing.repaid)
    and @investors_result == @profit - @paid - @deferred
    and @investors_cash == @profit - @paid - @repaid
}

// Every cent of the run's profit so far has been paid to someone, is owed to them, or is the
// investors'.
spec fn InvestorsStatement.reconciles_to_date(self, so_far: [Cycle]) -> Bool {
  profit = so_far.sum(cycle => cycle.profit)
  @cash_to_date + @standings.sum(standing => standing.paid_to_date) == profit
    and @result_to_date + @standings.sum(standing => standing.paid_to_date + standing.still_owed)
      == profit
}

// With a recoupment, the statement accounts for the whole gap between the capitalization and the
// result that it shows. It calls that a net profit just when its heading says the show has
// recouped.
spec fn InvestorsStatement.tells_of_investment(self, agreement: Agreement) -> Bool {
  recoupment = agreement.terms.recoupment else return @investment is none
  shown = @investment else return false
  result_to_date = if @if_settled is some(figures) {
    figures.result_to_date
  } else {
    @result_to_date
  }

  shown.capitalization == recoupment.capitalization and match shown.progress {
    :still_to_recoup(rest) =>
      @heading.recouped is none and result_to_date + rest == shown.capitalization
    :net_profit(profit) =>
      @heading.recouped is not none and shown.capitalization + profit == result_to_date
  }
}
