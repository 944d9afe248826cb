// What each participant carries from one cycle to the next, and how deferrals are repaid.
import ./agreement { Agreement, is_no_more, keeps_promises }
import ./pool { spread }
import ./units { Usd }

// All that a participant has earned so far, and all the cash that they've had.
pub data Balance { earned: Usd = 0, received: Usd = 0 }

// What's still deferred.
pub fn Balance.owed(self) -> Usd { @earned - @received }

// Over the whole run, nobody has been paid more than they've earned, and both keep the promises.
pub spec fn are_matched(balances: [Balance], agreement: Agreement) -> Bool {
  participants = agreement.terms.participants
  (every balance in balances { 0 <= balance.received <= balance.earned })
    and keeps_promises(participants, balances.map(balance => balance.earned))
    and keeps_promises(participants, balances.map(balance => balance.received))
}

// Spreads `cash` over what's owed, and returns the new balances. Where an odd cent would leave
// someone's pay for the run behind that of a person they match, they get what it takes to catch up,
// on top of `cash`.
pub fn repay(agreement: Agreement, balances: [Balance], cash: Usd) -> List<Balance> {
  require cash >= 0
  proved require are_matched(balances, agreement)
  claim are_matched(result, agreement)
  claim every i, after in result {
    after.earned == balances[i].earned and after.received >= balances[i].received
  }

  claim if cash == 0 { result == balances }
  claim (every after in result { after.received == after.earned })
    or result.sum(after => after.received) >= balances.sum(before => before.received) + cash

  parts = spread(cash, balances.map(balance => balance.owed()))
  floors = List.filled_by(balances.size, i => balances[i].received + parts[i])
  received = agreement.raise(floors)

  // Repaying everything would keep the promises, and so would repaying nothing.
  spec participants = agreement.terms.participants
  proof is_no_more(participants, received, floors, balances.map(balance => balance.earned))
  if cash == 0 {
    proof is_no_more(participants, received, floors, balances.map(balance => balance.received))
  }

  List.filled_by(balances.size, i => Balance { ..balances[i], received: received[i] })
}
