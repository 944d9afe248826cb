// Picks out the figures that each statement shows, so that what's proved of the accounts reaches
// the statements. statements.stet only puts these into words.
import time
import ./accounts { Accounts }
import ./agreement { Agreement }
import ./cycle { Cycle, account_for }
import ./lines { Line }
import ./payroll { Payment }
import ./proofs/closing { settling_costs_what_is_held }
import ./proofs/totals { opening_adds_up, owed_after, paid_in, run_adds_up }
import ./rounding { RoundingNotice, notice_of, tells_of }
import ./show { Participant, Week }
import ./units { Percent, PointTotal, Usd, minus }

pub data Heading {
  title: Text,
  cycle_number: Int,  // This counts from 1.
  week_count: Int,
  last_ending: time.Date,
  is_settled: Bool,
  recouped: time.Date?,  // The week of recoupment's ending, from the cycle that recoups onward.
}

// Where one participant stands at the end of a cycle.
pub data Standing {
  name: Text,
  line: Line,
  owed_before: Usd,
  repaid: Usd,
  still_owed: Usd,
  due_at_settlement: Usd,
  paid_to_date: Usd,
}

pub data PaidWeek { ending: time.Date, profit: Usd, payment: Payment }

// It holds nobody else's pay, so a statement that's written from it can't show any.
pub data ParticipantStatement {
  heading: Heading,
  participant: Participant,  // Their `weekly_minimum` is the one for this cycle.
  total_points: PointTotal,
  matched_minimum: Usd,
  weeks: List<PaidWeek>,
  profit: Usd,
  pool_percent: Percent,
  pool: Usd,
  standing: Standing,
}

// `who` is the participant's position in the terms.
pub fn ParticipantStatement.of(
  accounts: Accounts,
  cycle_index: Int,
  who: Int,
) -> ParticipantStatement {
  require 0 <= cycle_index < accounts.cycles.size
  require 0 <= who < accounts.agreement.terms.participants.size

  claim result.heading.is_for(accounts, cycle_index)
  claim result.has_terms_of(accounts.spec_agreement_for(cycle_index), who)
  claim result.has_weeks_of(accounts.cycles[cycle_index], who)
  claim result.standing.belongs_to(accounts, cycle_index, who)

  // The weeks' payments and what's due at settlement are all that they earned, less what's deferred
  // and plus what's repaid.
  claim result.weeks.sum(week => week.payment.paid) + result.standing.due_at_settlement
    == result.standing.line.earned + result.standing.owed_before - result.standing.still_owed

  agreement = accounts.agreement_for(cycle_index)
  terms = agreement.terms
  cycle = accounts.cycles[cycle_index]
  ParticipantStatement {
    heading: heading_for(accounts, cycle_index),
    participant: terms.participants[who],
    total_points: terms.participants.sum(participant => participant.points),
    matched_minimum: agreement.minimums[who],
    weeks: cycle.payrolls.map(payroll => PaidWeek {
      ending: payroll.week.ending,
      profit: payroll.week.profit(),
      payment: payroll.payments[who],
    }),
    profit: cycle.profit,
    pool_percent: terms.pool_percent,
    pool: cycle.pool,
    standing: standing_of(accounts, cycle_index, who),
  }
}

spec fn ParticipantStatement.has_terms_of(self, agreement: Agreement, who: Int) -> Bool {
  terms = agreement.terms
  @participant == terms.participants[who]
    and @total_points.units == terms.participants.sum(participant => participant.points.units)
    and @matched_minimum == agreement.minimums[who]
    and @pool_percent == terms.pool_percent
}

spec fn ParticipantStatement.has_weeks_of(self, cycle: Cycle, who: Int) -> Bool {
  @profit == cycle.profit
    and @pool == cycle.pool
    and @weeks.size == cycle.payrolls.size
    and every i, payroll in cycle.payrolls {
      @weeks[i].ending == payroll.week.ending
        and @weeks[i].profit == payroll.week.receipts - payroll.week.running_costs
        and @weeks[i].payment == payroll.payments[who]
    }
}

// `paid` and `deferred` are of everyone's minimums.
pub data OperatingWeek { week: Week, profit: Usd, paid: Usd, deferred: Usd }

// What an open cycle would come to if the show closed after its last entered week.
pub data IfSettled {
  held: Usd,  // Everyone's top-ups and repayments. None of it is paid or owed yet.
  result_to_date: Usd,
  cash_to_date: Usd,
}

// How the investors' result to date compares with what they put in. Later losses can make a net
// profit negative.
pub type Progress = still_to_recoup(Usd) | net_profit(Usd)

// For an open cycle, `progress` goes by their result to date if settled now.
pub data Investment { capitalization: Usd, progress: Progress }

pub data InvestorsStatement {
  heading: Heading,
  rounding: RoundingNotice?,        // On a week's minimums. There's none under $1.00.
  share_rounding: RoundingNotice?,  // On a settled cycle's shares. There's none under $1.00.
  weeks: List<OperatingWeek>,
  standings: List<Standing>,  // These are in the order of the participants.
  profit: Usd,
  paid: Usd,
  deferred: Usd,
  repaid: Usd,
  investors_result: Usd,
  investors_cash: Usd,
  result_to_date: Usd,
  cash_to_date: Usd,
  if_settled: IfSettled?,   // Only an open cycle has this.
  investment: Investment?,  // There's one if the terms have a recoupment.
}

pub fn InvestorsStatement.of(accounts: Accounts, cycle_index: Int) -> InvestorsStatement {
  require 0 <= cycle_index < accounts.cycles.size

  claim result.heading.is_for(accounts, cycle_index)
  claim result.has_weeks_of(accounts.cycles[cycle_index])
  claim result.standings.size == accounts.agreement.terms.participants.size
  claim every who, standing in result.standings { standing.belongs_to(accounts, cycle_index, who) }
  claim result.reconciles()
  claim tells_of_minimums(result.rounding, accounts.spec_agreement_for(cycle_index))
  claim tells_of_shares(result.share_rounding, accounts, cycle_index)
  claim result.reconciles_to_date(accounts.cycles[..cycle_index + 1])
  claim result.result_to_date
      == accounts.cycles[..cycle_index + 1].sum(each => each.investors_result)
    and result.cash_to_date == accounts.cycles[..cycle_index + 1].sum(each => each.investors_cash)
  claim looks_ahead(result.if_settled, accounts, cycle_index)
  claim if result.if_settled is some(figures) {
    figures.held >= 0 and result.cash_to_date - figures.held == figures.cash_to_date
  }

  claim result.tells_of_investment(accounts.agreement)

  cycle = accounts.cycles[cycle_index]
  so_far = accounts.cycles[..cycle_index + 1]
  heading = heading_for(accounts, cycle_index)
  result_to_date = so_far.sum(each => each.investors_result)
  outlook = if_settled(accounts, cycle_index)
  InvestorsStatement {
    heading,
    rounding: notice_of_minimums(accounts.agreement_for(cycle_index)),
    share_rounding: notice_of_shares(accounts, cycle_index),
    weeks: cycle.payrolls.map(payroll => OperatingWeek {
      week: payroll.week,
      profit: payroll.week.profit(),
      paid: payroll.payments.sum(payment => payment.paid),
      deferred: payroll.payments.sum(payment => payment.deferred),
    }),
    standings: standings_of(accounts, cycle_index),
    profit: cycle.profit,
    paid: cycle.lines.sum(line => line.paid()),
    deferred: cycle.lines.sum(line => line.deferred),
    repaid: cycle.repaid.sum(),
    investors_result: cycle.investors_result,
    investors_cash: cycle.investors_cash,
    result_to_date,
    cash_to_date: so_far.sum(each => each.investors_cash),
    if_settled: outlook,
    investment: investment(accounts, heading, outlook?.result_to_date else result_to_date),
  }
}

fn investment(accounts: Accounts, heading: Heading, result_to_date: Usd) -> Investment? {
  capitalization = try accounts.agreement.terms.recoupment?.capitalization
  Investment {
    capitalization,
    progress: if heading.recouped is none {
      :still_to_recoup(capitalization - result_to_date)
    } else {
      :net_profit(result_to_date - capitalization)
    },
  }
}

// With a recoupment, the statement accounts for the whole gap between the capitalization and the
// result that it shows. It calls that a net profit just when its heading says the show has
// recouped.
spec fn InvestorsStatement.tells_of_investment(self, agreement: Agreement) -> Bool {
  recoupment = agreement.terms.recoupment else return @investment is none
  shown = @investment else return false
  result_to_date = if @if_settled is some(figures) {
    figures.result_to_date
  } else {
    @result_to_date
  }

  shown.capitalization == recoupment.capitalization and match shown.progress {
    :still_to_recoup(rest) =>
      @heading.recouped is none and result_to_date + rest == shown.capitalization
    :net_profit(profit) =>
      @heading.recouped is not none and shown.capitalization + profit == result_to_date
  }
}

fn notice_of_minimums(agreement: Agreement) -> RoundingNotice? {
  claim tells_of_minimums(result, agreement)

  notice_of(agreement.terms.participants, agreement.roundings())
}

spec fn tells_of_minimums(shown: RoundingNotice?, agreement: Agreement) -> Bool {
  roundings = minus(agreement.minimums, agreement.plain_minimums)
  tells_of(shown, agreement.terms.participants, roundings)
}

fn notice_of_shares(accounts: Accounts, cycle_index: Int) -> RoundingNotice? {
  require 0 <= cycle_index < accounts.cycles.size
  claim tells_of_shares(result, accounts, cycle_index)

  // An open cycle has no pool, so its shares have no rounding. Working that out from the plain
  // shares would take time for each pair of participants.
  if not accounts.cycles[cycle_index].is_settled { return none }
  participants = accounts.agreement_for(cycle_index).terms.participants
  notice_of(participants, accounts.share_roundings(cycle_index))
}

spec fn tells_of_shares(shown: RoundingNotice?, accounts: Accounts, cycle_index: Int) -> Bool {
  opaque
  if not accounts.cycles[cycle_index].is_settled { return shown is none }
  participants = accounts.spec_agreement_for(cycle_index).terms.participants
  tells_of(shown, participants, accounts.share_roundings(cycle_index))
}

// Accounts for an open cycle again, just as closing the show would.
fn if_settled(accounts: Accounts, cycle_index: Int) -> IfSettled? {
  require 0 <= cycle_index < accounts.cycles.size
  claim looks_ahead(result, accounts, cycle_index)
  claim if result is some(figures) {
    cash_to_date = accounts.cycles[..cycle_index + 1].sum(each => each.investors_cash)
    figures.held >= 0 and cash_to_date - figures.held == figures.cash_to_date
  }

  open = accounts.cycles[cycle_index]
  if open.is_settled { return none }

  earlier = accounts.cycles[..cycle_index]
  weeks = open.payrolls.map(payroll => payroll.week)
  settled = account_for(accounts.agreement_for(cycle_index), open.opening, weeks, true)

  proof settling_costs_what_is_held(accounts, cycle_index, settled)
  prove accounts.cycles[..cycle_index + 1].sum(each => each.investors_cash)
    == earlier.sum(each => each.investors_cash) + open.investors_cash

  IfSettled {
    held: settled.lines.sum(line => line.top_up) + settled.repaid.sum(),
    result_to_date: earlier.sum(each => each.investors_result) + settled.investors_result,
    cash_to_date: earlier.sum(each => each.investors_cash) + settled.investors_cash,
  }
}

// Only an open cycle has these figures, and they're those of its weeks, settled.
// proofs/closing.stet goes on to compare them with a closed show's statement.
pub spec fn looks_ahead(shown: IfSettled?, accounts: Accounts, cycle_index: Int) -> Bool {
  opaque
  cycle = accounts.cycles[cycle_index]
  earlier = accounts.cycles[..cycle_index]
  figures = shown else return cycle.is_settled
  not cycle.is_settled and any settled: Cycle {
    settled.comes_from(accounts.spec_agreement_for(cycle_index), cycle.opening, cycle.weeks(), true)
      and figures.are_of(earlier, settled)
  }
}

pub spec fn IfSettled.are_of(self, earlier: [Cycle], settled: Cycle) -> Bool {
  @held == settled.lines.sum(line => line.top_up) + settled.repaid.sum()
    and @result_to_date == earlier.sum(each => each.investors_result) + settled.investors_result
    and @cash_to_date == earlier.sum(each => each.investors_cash) + settled.investors_cash
}

spec fn InvestorsStatement.has_weeks_of(self, cycle: Cycle) -> Bool {
  @weeks.size == cycle.payrolls.size and every i, payroll in cycle.payrolls {
    @weeks[i].week == payroll.week
      and @weeks[i].profit == payroll.week.receipts - payroll.week.running_costs
      and @weeks[i].paid == payroll.payments.sum(payment => payment.paid)
      and @weeks[i].deferred == payroll.payments.sum(payment => payment.deferred)
  }
}

// Each total is the sum of the rows that the statement shows, and the investors get the rest.
spec fn InvestorsStatement.reconciles(self) -> Bool {
  @profit == @weeks.sum(week => week.profit)
    and @paid == @standings.sum(standing => standing.line.paid_weekly + standing.line.top_up)
    and @deferred == @standings.sum(standing => standing.line.deferred)
    and @repaid == @standings.sum(standing => standing.repaid)
    and @investors_result == @profit - @paid - @deferred
    and @investors_cash == @profit - @paid - @repaid
}

// Every cent of the run's profit so far has been paid to someone, is owed to them, or is the
// investors'.
spec fn InvestorsStatement.reconciles_to_date(self, so_far: [Cycle]) -> Bool {
  profit = so_far.sum(cycle => cycle.profit)
  @cash_to_date + @standings.sum(standing => standing.paid_to_date) == profit
    and @result_to_date + @standings.sum(standing => standing.paid_to_date + standing.still_owed)
      == profit
}

fn heading_for(accounts: Accounts, cycle_index: Int) -> Heading {
  require 0 <= cycle_index < accounts.cycles.size
  claim result.is_for(accounts, cycle_index)

  cycle = accounts.cycles[cycle_index]
  Heading {
    title: accounts.title,
    cycle_number: cycle_index + 1,
    week_count: cycle.payrolls.size,
    last_ending: last_ending(cycle),
    is_settled: cycle.is_settled,
    recouped: if accounts.recouping_cycle is some(index) and index <= cycle_index {
      last_ending(accounts.cycles[index])
    } else {
      none
    },
  }
}

fn last_ending(cycle: Cycle) -> time.Date {
  cycle.payrolls.last()?.week.ending else panic("a cycle has at least one week")
}

spec fn Heading.is_for(self, accounts: Accounts, cycle_index: Int) -> Bool {
  cycle = accounts.cycles[cycle_index]
  @title == accounts.title
    and @cycle_number == cycle_index + 1
    and @week_count == cycle.payrolls.size
    and cycle.payrolls.last()?.week.ending == @last_ending
    and @is_settled == cycle.is_settled
    and if accounts.recouping_cycle is some(index) and cycle_index >= index {
      @recouped is not none and @recouped == accounts.cycles[index].payrolls.last()?.week.ending
    } else {
      @recouped is none
    }
}

// Everyone's, in the order of the participants.
fn standings_of(accounts: Accounts, cycle_index: Int) -> List<Standing> {
  require 0 <= cycle_index < accounts.cycles.size
  claim result.size == accounts.agreement.terms.participants.size
  claim every who, standing in result { standing.belongs_to(accounts, cycle_index, who) }

  // They add up to the cycle's own totals.
  spec cycle = accounts.cycles[cycle_index]
  claim result.sum(each => each.line.paid_weekly + each.line.top_up)
    == cycle.lines.sum(line => line.paid_weekly + line.top_up)
  claim result.sum(each => each.line.deferred) == cycle.lines.sum(line => line.deferred)
  claim result.sum(each => each.repaid) == cycle.repaid.sum()

  // With the investors' figures, they add up to the whole run's profit.
  spec so_far = accounts.cycles[..cycle_index + 1]
  spec profit = so_far.sum(each => each.profit)
  claim so_far.sum(each => each.investors_cash) + result.sum(each => each.paid_to_date) == profit
  claim so_far.sum(each => each.investors_result)
      + result.sum(each => each.paid_to_date + each.still_owed)
    == profit

  count = accounts.cycles[cycle_index].lines.size
  standings = List.filled_by(count, who => standing_of(accounts, cycle_index, who))

  proof run_adds_up(accounts, cycle_index, cycle)
  prove standings.map(standing => standing.line) == cycle.lines
  prove every who, standing in standings {
    standing.paid_to_date == cycle.closing[who].received
      and standing.still_owed == cycle.closing[who].earned - cycle.closing[who].received
  } by {
    opening_adds_up(accounts, cycle_index, who)
  }

  prove standings.sum(standing => standing.paid_to_date)
    == cycle.closing.sum(balance => balance.received)
  prove standings.sum(standing => standing.paid_to_date + standing.still_owed)
    == cycle.closing.sum(balance => balance.earned)

  standings
}

fn standing_of(accounts: Accounts, cycle_index: Int, who: Int) -> Standing {
  require 0 <= cycle_index < accounts.cycles.size
  require 0 <= who < accounts.agreement.terms.participants.size
  claim result.belongs_to(accounts, cycle_index, who)

  proof opening_adds_up(accounts, cycle_index, who)

  cycle = accounts.cycles[cycle_index]
  Standing {
    name: accounts.agreement.terms.participants[who].name,
    line: cycle.lines[who],
    owed_before: cycle.opening[who].owed(),
    repaid: cycle.repaid[who],
    still_owed: cycle.closing[who].owed(),
    due_at_settlement: cycle.lines[who].top_up + cycle.repaid[who],
    paid_to_date: cycle.closing[who].received,
  }
}

// Every figure is this participant's own. The balances are worked out here from their whole
// history, and not from the running totals that the code reads.
spec fn Standing.belongs_to(self, accounts: Accounts, cycle_index: Int, who: Int) -> Bool {
  cycle = accounts.cycles[cycle_index]
  earlier = accounts.cycles[..cycle_index]
  @name == accounts.agreement.terms.participants[who].name
    and @line == cycle.lines[who]
    and @repaid == cycle.repaid[who]
    and @owed_before == owed_after(earlier, who)
    and @still_owed == @owed_before + @line.deferred - @repaid
    and @still_owed >= 0
    and @due_at_settlement == @line.top_up + @repaid
    and @paid_to_date == paid_in(earlier, who) + @line.paid_weekly + @due_at_settlement
}
