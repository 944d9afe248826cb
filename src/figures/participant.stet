// Picks out the figures of a participant's statement, so that what's proved of the accounts reaches
// it. statements.stet only puts them into words.
import time
import ../accounts { Accounts }
import ../agreement { Agreement }
import ../cycle { Cycle }
import ../payroll { Payment }
import ../show { Participant }
import ../units { Percent, PointTotal, Usd }
import ./heading { Heading, heading_for }
import ./standing { Standing, standing_of }

pub data PaidWeek { ending: time.Date, profit: Usd, payment: Payment }

// It holds nobody else's pay, so a statement that's written from it can't show any.
pub data ParticipantStatement {
  heading: Heading,
  participant: Participant,  // Their `weekly_minimum` is the one for this cycle.
  total_points: PointTotal,
  matched_minimum: Usd,
  weeks: List<PaidWeek>,
  profit: Usd,
  pool_percent: Percent,
  pool: Usd,
  standing: Standing,
}

// `who` is the participant's position in the terms.
pub fn ParticipantStatement.of(
  accounts: Accounts,
  cycle_index: Int,
  who: Int,
) -> ParticipantStatement {
  require 0 <= cycle_index < accounts.cycles.size
  require 0 <= who < accounts.agreement.terms.participants.size

  claim result.heading.is_for(accounts, cycle_index)
  claim result.has_terms_of(accounts.spec_agreement_for(cycle_index), who)
  claim result.has_weeks_of(accounts.cycles[cycle_index], who)
  claim result.standing.belongs_to(accounts, cycle_index, who)

  // The weeks' payments and what's due at settlement are all that they earned, less what's deferred
  // and plus what's repaid.
  claim result.weeks.sum(week => week.payment.paid) + result.standing.due_at_settlement
    == result.standing.line.earned + result.standing.owed_before - result.standing.still_owed

  agreement = accounts.agreement_for(cycle_index)
  terms = agreement.terms
  cycle = accounts.cycles[cycle_index]
  ParticipantStatement {
    heading: heading_for(accounts, cycle_index),
    participant: terms.participants[who],
    total_points: terms.participants.sum(participant => participant.points),
    matched_minimum: agreement.minimums[who],
    weeks: cycle.payrolls.map(payroll => PaidWeek {
      ending: payroll.week.ending,
      profit: payroll.week.profit(),
      payment: payroll.payments[who],
    }),
    profit: cycle.profit,
    pool_percent: terms.pool_percent,
    pool: cycle.pool,
    standing: standing_of(accounts, cycle_index, who),
  }
}

spec fn ParticipantStatement.has_terms_of(self, agreement: Agreement, who: Int) -> Bool {
  terms = agreement.terms
  @participant == terms.participants[who]
    and @total_points.units == terms.participants.sum(participant => participant.points.units)
    and @matched_minimum == agreement.minimums[who]
    and @pool_percent == terms.pool_percent
}

spec fn ParticipantStatement.has_weeks_of(self, cycle: Cycle, who: Int) -> Bool {
  @profit == cycle.profit
    and @pool == cycle.pool
    and @weeks.size == cycle.payrolls.size
    and every i, payroll in cycle.payrolls {
      @weeks[i].ending == payroll.week.ending
        and @weeks[i].profit == payroll.week.receipts - payroll.week.running_costs
        and @weeks[i].payment == payroll.payments[who]
    }
}
