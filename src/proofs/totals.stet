// Proves that the balances which cycles carry forward agree with the whole run's history.
import ../accounts { Accounts }
import ../cycle { Cycle }
import ../units { Usd }

// All that these cycles deferred for a participant, less all that they repaid.
pub spec fn owed_after(cycles: [Cycle], who: Int) -> Usd {
  cycles.sum(cycle => cycle.lines[who].deferred - cycle.repaid[who])
}

pub spec fn paid_in(cycles: [Cycle], who: Int) -> Usd {
  cycles.sum(cycle => cycle.lines[who].paid_weekly + cycle.lines[who].top_up + cycle.repaid[who])
}

pub proof fn opening_adds_up(accounts: Accounts, cycle_index: Int, who: Int) {
  require 0 <= cycle_index < accounts.cycles.size
  require 0 <= who < accounts.agreement.terms.participants.size

  spec opening = accounts.cycles[cycle_index].opening[who]
  claim opening.received == paid_in(accounts.cycles[..cycle_index], who)
  claim opening.earned - opening.received == owed_after(accounts.cycles[..cycle_index], who)

  if cycle_index > 0 { opening_adds_up(accounts, cycle_index - 1, who) }
}

// All the profit to date is the investors' or the participants', both in cash and as it's earned.
// `cycle` is the one at `index`, or any other that could have taken its place.
pub proof fn run_adds_up(accounts: Accounts, index: Int, cycle: Cycle) {
  require 0 <= index < accounts.cycles.size, cycle.opening == accounts.cycles[index].opening
  require cycle.reconciles(), cycle.carries_deferrals()
  require every line in cycle.lines {
    line.paid_weekly + line.top_up + line.deferred == line.earned
  }

  spec earlier = accounts.cycles[..index]
  spec profit = earlier.sum(each => each.profit) + cycle.profit
  spec cash = earlier.sum(each => each.investors_cash) + cycle.investors_cash
  spec outcome = earlier.sum(each => each.investors_result) + cycle.investors_result
  claim cash + cycle.closing.sum(balance => balance.received) == profit
  claim outcome + cycle.closing.sum(balance => balance.earned) == profit

  decreases index

  prove cycle.closing.sum(balance => balance.received)
    == cycle.opening.sum(balance => balance.received)
      + cycle.lines.sum(line => line.paid_weekly + line.top_up)
      + cycle.repaid.sum()
  prove cycle.closing.sum(balance => balance.earned)
    == cycle.opening.sum(balance => balance.earned)
      + cycle.lines.sum(line => line.paid_weekly + line.top_up + line.deferred)
  if index > 0 {
    run_adds_up(accounts, index - 1, accounts.cycles[index - 1])
    prove cycle.opening == accounts.cycles[index - 1].closing
  }
}
