// Claims that the investors never pay more than they should. They don't say how money is divided,
// so they still have to hold if that rule changes. Each allows for rounding, which
// rounding_limit.stet defines, and which is nothing if nobody has a matching clause.
import ../accounts { Accounts }
import ../agreement { Agreement }
import ../balances { all_earned, all_received, is_repayment }
import ../matching { covers }
import ../payroll { Payroll, are_greatest_deferrals, shortfall_in }
import ../pool { are_shares, is_spread }
import ../promises { is_least_match, keeps_promises, sum_keeps_promises }
import ../recoupment { promises_carry_on }
import ../show { Participant, Week }
import ../units { Usd, minus, plus }
import ./rounding_limit {
  Fractions, allowance, are_payable, are_rounded, is_step, plain_is_raised_little, raise_is_small,
  spread_is_raised_little, total_allowance,
}

// A cycle repays no more than its profit leaves after its own payments.
pub proof fn repayments_come_from_profit(accounts: Accounts, index: Int, step: Int) {
  require 0 <= index < accounts.cycles.size,
    is_step(step, accounts.spec_agreement_for(index).terms.participants)

  spec cycle = accounts.cycles[index]
  spec participants = accounts.spec_agreement_for(index).terms.participants
  spec left = cycle.profit - cycle.lines.sum(line => line.paid_weekly + line.top_up)
  claim cycle.repaid.sum().units <= max(left.units, 0) + total_allowance(participants, step)

  earned = all_earned(cycle.closing)
  after = all_received(cycle.closing)
  before = minus(after, cycle.repaid)
  promises_carry_on(
    accounts.agreement,
    accounts.recouped_agreement,
    accounts.spec_agreement_for(index),
  )
  if index > 0 { prove cycle.opening == accounts.cycles[index - 1].closing }
  prove keeps_promises(participants, all_received(cycle.opening))
  sum_keeps_promises(
    participants,
    all_received(cycle.opening),
    cycle.lines.map(line => line.paid_weekly + line.top_up),
    before,
  )

  // Cash to date starts at zero or more, and a cycle's own payments only add to it.
  prove every i, line in cycle.lines { line.paid_weekly >= 0 } by {
    prove every payroll in cycle.payrolls { payroll.payments[i].paid >= 0 }
  }

  prove every i in 0..before.size { 0 <= before[i] <= after[i] }
  prove are_payable(before)
  repayment_is_small(
    accounts.spec_agreement_for(index),
    earned,
    before,
    after,
    cycle.spare_cash(),
    step,
  )
  prove after.sum() == before.sum() + cycle.repaid.sum()
}

proof fn repayment_is_small(
  agreement: Agreement,
  earned: [Usd],
  before: [Usd],
  after: [Usd],
  cash: Usd,
  step: Int,
) {
  spec participants = agreement.terms.participants

  require is_repayment(agreement, earned, before, after, cash),
    is_step(step, participants),
    cash >= 0
  require keeps_promises(participants, before), keeps_promises(participants, earned)
  require are_payable(before), are_payable(after)

  claim after.sum().units <= (before.sum() + cash).units + total_allowance(participants, step)

  owed = minus(earned, before)
  prove every parts: [Usd] {
    if is_spread(parts, cash, owed) and is_least_match(participants, after, plus(before, parts)) {
      after.sum().units <= (before.sum() + cash).units + total_allowance(participants, step)
    }
  } by {
    floors = plus(before, parts)
    spread_is_raised_little(participants, after, floors, before, earned, parts, cash, step)
    prove plus(before, parts).sum() == before.sum() + parts.sum()
  }
}

// A week's cash comes to no more than its profit, unless the consents and promises leave no cheaper
// way to pay. `other` is any way that they allow.
pub proof fn poor_weeks_cost_the_least(
  accounts: Accounts,
  index: Int,
  week: Int,
  other: [Usd],
  step: Int,
) {
  require 0 <= index < accounts.cycles.size, 0 <= week < accounts.cycles[index].payrolls.size

  spec payroll = accounts.cycles[index].payrolls[week]
  spec participants = accounts.spec_agreement_for(index).terms.participants

  require is_step(step, participants),
    is_allowed(other, payroll.week, accounts.spec_agreement_for(index))

  claim payroll.payments.sum(payment => payment.paid).units
    <= max(payroll.week.receipts - payroll.week.running_costs, other.sum()).units
      + total_allowance(participants, step)

  payroll_costs_the_least(accounts.spec_agreement_for(index), payroll, other, step)
}

// This cash keeps every promise, and leaves nobody more to defer than they've consented to.
spec fn is_allowed(cash: [Usd], week: Week, agreement: Agreement) -> Bool {
  participants = agreement.terms.participants
  are_payable(cash)
    and keeps_promises(participants, cash)
    and every i, participant in participants {
      agreement.minimums[i] - cash[i] <= participant.limit_for(week.ending)
    }
}

proof fn payroll_costs_the_least(agreement: Agreement, payroll: Payroll, other: [Usd], step: Int) {
  spec participants = agreement.terms.participants
  spec paid = payroll.payments.map(payment => payment.paid)
  spec most = max(payroll.week.receipts - payroll.week.running_costs, other.sum()).units
    + total_allowance(participants, step)

  require payroll.follows(agreement), payroll.defers_shortfall(agreement), are_payable(paid)
  require is_step(step, participants), is_allowed(other, payroll.week, agreement)

  claim paid.sum().units <= most

  unfold payroll.defers_shortfall(agreement)
  minimums = agreement.minimums
  limits = participants.map(participant => participant.limit_for(payroll.week.ending))
  shortfall = shortfall_in(payroll.week, agreement)
  prove every deferrable: [Usd] {
    every parts: [Usd] {
      if are_greatest_deferrals(deferrable, limits, agreement)
          and is_spread(parts, shortfall, deferrable)
          and is_least_match(participants, paid, minus(minimums, parts)) {
        paid.sum().units <= most
      }
    }
  } by {
    cheapest = minus(minimums, deferrable)
    consented = minus(minimums, limits).map(cash => max(cash, 0))
    prove covers(other, consented)
    prove covers(other, cheapest)
    prove minus(minimums, cheapest) == deferrable
    floors = minus(minimums, parts)
    prove every i in 0..floors.size { 0 <= cheapest[i] <= floors[i] <= paid[i] }
    prove are_payable(floors)
    spread_is_raised_little(participants, paid, floors, cheapest, minimums, parts, shortfall, step)
    prove cheapest.sum() <= other.sum()
    prove cheapest.sum() == minimums.sum() - deferrable.sum()
    prove floors.sum() == minimums.sum() - parts.sum()
  }
}

// Shares are already at one rate, so matching takes them past the pool only by rounding.
pub proof fn shares_stay_within_the_pool(accounts: Accounts, index: Int, step: Int) {
  require 0 <= index < accounts.cycles.size,
    is_step(step, accounts.spec_agreement_for(index).terms.participants)

  spec cycle = accounts.cycles[index]
  spec participants = accounts.spec_agreement_for(index).terms.participants
  claim cycle.lines.sum(line => line.matched_share).units
    <= cycle.pool.units + total_allowance(participants, step)

  shares = cycle.lines.map(line => line.share)
  matched = cycle.lines.map(line => line.matched_share)
  total = participants.sum(participant => participant.points.units)
  fractions = Fractions {
    numerators: participants.map(participant => cycle.pool.units * participant.points.units),
    scale: total,
  }

  prove total > 0
  prove are_shares(shares, cycle.pool, participants)
  prove are_rounded(participants, shares, fractions)
  raise_is_small(
    participants,
    matched,
    cycle.lines.map(line => line.capped_share),
    shares,
    fractions,
    step,
  )
  prove matched.sum().units <= shares.sum().units + total_allowance(participants, step)
  shares_fit(shares, cycle.pool, participants, total)
}

proof fn shares_fit(shares: [Usd], pool: Usd, participants: [Participant], total: Int) {
  require shares.size == participants.size
  require every i, participant in participants {
    shares[i].units * total <= pool.units * participant.points.units
  }

  claim shares.sum().units * total
    <= pool.units * participants.sum(participant => participant.points.units)

  if shares.size > 0 { shares_fit(shares[1..], pool, participants[1..], total) }
}

// Only rounding is reported as rounding on a share. A clause can be worth any amount, but this is
// within the allowance. And it's no part of the minimums, whose rounding has a line of its own.
pub proof fn share_rounding_is_only_rounding(accounts: Accounts, index: Int, who: Int, step: Int) {
  require 0 <= index < accounts.cycles.size

  spec participants = accounts.spec_agreement_for(index).terms.participants

  require 0 <= who < participants.size, is_step(step, participants)

  spec lines = accounts.cycles[index].lines
  claim if accounts.share_roundings(index) returns roundings {
    roundings[who].units <= allowance(participants[who], step)
      and roundings[who] <= lines[who].earned - lines[who].minimums
  }

  if accounts.plain_shares(index) returns plain {
    matched = lines.map(line => line.matched_share)
    plain_is_raised_little(participants, matched, lines.map(line => line.capped_share), plain, step)
  }
}
