// What each participant carries from one cycle to the next, and how deferrals are repaid.
import ./agreement { Agreement }
import ./pool { is_spread, spread }
import ./promises { is_least_match, is_no_more, keeps_promises }
import ./units { Usd, minus, plus }

// All that a participant has earned so far, and all the cash that they've had.
pub data Balance { earned: Usd = 0, received: Usd = 0 }

// What's still deferred.
pub fn Balance.owed(self) -> Usd { @earned - @received }

// Over the whole run, nobody has been paid more than they've earned, and both keep the promises.
pub spec fn are_matched(balances: [Balance], agreement: Agreement) -> Bool {
  participants = agreement.terms.participants
  (every balance in balances { 0 <= balance.received <= balance.earned })
    and keeps_promises(participants, balances.map(balance => balance.earned))
    and keeps_promises(participants, balances.map(balance => balance.received))
}

// Cash to date goes from `before` to `after` by spreading `cash` in proportion to what's owed, and
// then by the least that the promises force.
pub spec fn is_repayment(
  agreement: Agreement,
  earned: [Usd],
  before: [Usd],
  after: [Usd],
  cash: Usd,
) -> Bool {
  opaque
  any parts: [Usd] {
    is_spread(parts, cash, minus(earned, before))
      and is_least_match(agreement.terms.participants, after, plus(before, parts))
  }
}

pub spec fn all_earned(balances: [Balance]) -> [Usd] { balances.map(balance => balance.earned) }
pub spec fn all_received(balances: [Balance]) -> [Usd] { balances.map(balance => balance.received) }

// Spreads `cash` over what's owed, and returns the new balances. Where an odd cent would leave
// someone's pay for the run behind that of a person they match, they get what it takes to catch up,
// on top of `cash`.
pub fn repay(agreement: Agreement, balances: [Balance], cash: Usd) -> List<Balance> {
  require cash >= 0
  proved require are_matched(balances, agreement)
  claim are_matched(result, agreement)
  claim every i, after in result {
    after.earned == balances[i].earned and after.received >= balances[i].received
  }

  claim is_repayment(
    agreement,
    all_earned(balances),
    all_received(balances),
    all_received(result),
    cash,
  )
  claim if cash == 0 { result == balances }
  claim (every after in result { after.received == after.earned })
    or result.sum(after => after.received) >= balances.sum(before => before.received) + cash

  owed = balances.map(balance => balance.owed())
  parts = spread(cash, owed)
  floors = List.filled_by(balances.size, i => balances[i].received + parts[i])
  received = agreement.raise(floors)

  // Repaying everything would keep the promises, and so would repaying nothing.
  spec participants = agreement.terms.participants
  proof is_no_more(participants, received, floors, balances.map(balance => balance.earned))
  if cash == 0 {
    proof is_no_more(participants, received, floors, balances.map(balance => balance.received))
  }

  repaid = List.filled_by(balances.size, i => Balance { ..balances[i], received: received[i] })
  prove minus(all_earned(balances), all_received(balances)) == owed
  prove plus(all_received(balances), parts) == floors
  prove all_received(repaid) == received
  prove floors.sum() == balances.sum(before => before.received) + parts.sum()
  prove repaid.sum(after => after.received) >= floors.sum()
  prove if cash >= owed.sum() { parts == owed }
  prove if cash >= owed.sum() {
    every after in repaid { after.received == after.earned }
  }

  proof unfold is_repayment(agreement, all_earned(balances), all_received(balances), received, cash)
  repaid
}
