// Claims that the investors never pay more than they should. They don't say how money is divided,
// so they still have to hold if that rule changes. Each allows for rounding, which rounding.stet
// defines, and which is nothing if nobody has a matching clause.
import ./accounts { Accounts }
import ./agreement { Agreement, is_least_match, keeps_promises, sum_keeps_promises }
import ./balances { all_earned, all_received, is_repayment }
import ./cycle { Cycle }
import ./pool { is_spread }
import ./rounding { are_payable, is_step, spread_is_raised_little, total_allowance }
import ./units { Usd, minus, plus }

// Repayments never come out of the investors' own pocket.
pub proof fn repayments_come_from_profit(accounts: Accounts, index: Int, step: Int) {
  require 0 <= index < accounts.cycles.size, is_step(step, accounts.agreement.terms.participants)

  spec cycle = accounts.cycles[index]
  spec participants = accounts.agreement.terms.participants
  spec left = cycle.profit - cycle.lines.sum(line => line.paid_weekly + line.top_up)
  claim cycle.repaid.sum().units <= max(left.units, 0) + total_allowance(participants, step)

  earned = all_earned(cycle.closing)
  after = all_received(cycle.closing)
  before = minus(after, cycle.repaid)
  if index > 0 { prove cycle.opening == accounts.cycles[index - 1].closing }
  prove keeps_promises(participants, all_received(cycle.opening))
  sum_keeps_promises(
    participants,
    all_received(cycle.opening),
    cycle.lines.map(line => line.paid_weekly + line.top_up),
    before,
  )
  repayment_is_small(accounts.agreement, earned, before, after, cycle.spare_cash(), step)
  prove after.sum() == before.sum() + cycle.repaid.sum()
}

proof fn repayment_is_small(
  agreement: Agreement,
  earned: [Usd],
  before: [Usd],
  after: [Usd],
  cash: Usd,
  step: Int,
) {
  spec participants = agreement.terms.participants

  require is_repayment(agreement, earned, before, after, cash),
    is_step(step, participants),
    cash >= 0
  require keeps_promises(participants, before), keeps_promises(participants, earned)
  require are_payable(before), are_payable(after)

  claim after.sum().units <= (before.sum() + cash).units + total_allowance(participants, step)

  unfold is_repayment(agreement, earned, before, after, cash)
  owed = minus(earned, before)
  prove every parts: [Usd] {
    if is_spread(parts, cash, owed) and is_least_match(participants, after, plus(before, parts)) {
      after.sum().units <= (before.sum() + cash).units + total_allowance(participants, step)
    }
  } by {
    floors = plus(before, parts)
    prove are_payable(floors)
    spread_is_raised_little(participants, after, floors, before, earned, parts, cash, step)
    prove plus(before, parts).sum() == before.sum() + parts.sum()
  }
}
