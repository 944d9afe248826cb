// Claims that the terms step up neither too soon for the investors nor too late for the creators.
// They go by cash and by what's owed, and not by the result that the code compares.
import ../accounts { Accounts, ends_on_time, is_stepped_up }
import ../cycle { Cycle }
import ../recoupment { falls_short, is_settlement }
import ../units { Usd }
import ./totals { run_adds_up }

// Once `settled` follows these cycles, the investors have this much cash, and nobody is owed any.
spec fn pays_everyone(earlier: [Cycle], settled: Cycle, capitalization: Usd) -> Bool {
  settled.is_settled
    and earlier.sum(each => each.investors_cash) + settled.investors_cash >= capitalization
    and every balance in settled.closing { balance.received == balance.earned }
}

pub proof fn never_too_soon(accounts: Accounts, index: Size) {
  require accounts.recouping_cycle == index

  claim accounts.agreement.terms.recoupment is some(recoupment)
    and index < accounts.cycles.size
    and pays_everyone(accounts.cycles[..index], accounts.cycles[index], recoupment.capitalization)

  if accounts.agreement.terms.recoupment is some(recoupment) {
    cycle = accounts.cycles[index]
    target = recoupment.capitalization - accounts.cycles[..index].sum(each => each.investors_result)
    prove ends_on_time(cycle, accounts.agreement, target, true)
    cash_is_short(accounts, index, recoupment.capitalization)
    cash_leads_by_what_is_owed(accounts, index, cycle)

    // So this cycle gives the investors cash, which it does only once every deferral is repaid.
    cash_means_nothing_is_owed(cycle)
  }
}

// `settled` is what a cycle would have been if it had ended after `count` weeks, as `account_for`
// claims of it. Before the week of recoupment, or in a show that hasn't recouped, that never pays
// everyone.
pub proof fn never_too_late(accounts: Accounts, index: Size, count: Int, settled: Cycle) {
  require index < accounts.cycles.size, not is_stepped_up(accounts.recouping_cycle, index)

  spec cycle = accounts.cycles[index]

  require 0 < count <= cycle.payrolls.size
  require accounts.recouping_cycle != index or count < cycle.payrolls.size
  require is_settlement(settled, accounts.agreement, cycle.weeks()[..count])
  require settled.opening == cycle.opening, settled.carries_deferrals()

  claim if accounts.agreement.terms.recoupment is some(recoupment) {
    not pays_everyone(accounts.cycles[..index], settled, recoupment.capitalization)
  }

  if accounts.agreement.terms.recoupment is some(recoupment) {
    target = recoupment.capitalization - accounts.cycles[..index].sum(each => each.investors_result)
    prove falls_short(accounts.agreement, cycle.weeks()[..count], target)
    cash_leads_by_what_is_owed(accounts, index, settled)
  }
}

// Until they recoup, no settlement leaves the investors with their capitalization in cash.
proof fn cash_is_short(accounts: Accounts, index: Int, capitalization: Usd) {
  require 0 <= index < accounts.cycles.size, not is_stepped_up(accounts.recouping_cycle, index)
  require accounts.agreement.terms.recoupment is some(recoupment)
    and recoupment.capitalization == capitalization
  claim accounts.cycles[..index].sum(each => each.investors_cash) < capitalization

  if index > 0 {
    cash_is_short(accounts, index - 1, capitalization)
    last = accounts.cycles[index - 1]
    target = capitalization - accounts.cycles[..index - 1].sum(each => each.investors_result)
    prove ends_on_time(last, accounts.agreement, target, false)
    prove is_settlement(last, accounts.agreement, last.weeks())
    prove last.investors_result < target
    cash_leads_by_what_is_owed(accounts, index - 1, last)
    if last.investors_cash > 0 { cash_means_nothing_is_owed(last) }
  }
}

proof fn cash_means_nothing_is_owed(cycle: Cycle) {
  require cycle.is_settled, cycle.investors_cash > 0
  require cycle.reconciles(), cycle.carries_deferrals(), cycle.repays_first()
  claim every balance in cycle.closing { balance.received == balance.earned }
}

// `cycle` is the one at `index`, or any other that could have taken its place.
proof fn cash_leads_by_what_is_owed(accounts: Accounts, index: Int, cycle: Cycle) {
  require 0 <= index < accounts.cycles.size, cycle.opening == accounts.cycles[index].opening
  require cycle.reconciles(),
    cycle.carries_deferrals(),
    cycle.pays_what_is_earned(accounts.spec_agreement_for(index))

  spec earlier = accounts.cycles[..index]
  spec cash = earlier.sum(each => each.investors_cash) + cycle.investors_cash
  spec outcome = earlier.sum(each => each.investors_result) + cycle.investors_result
  claim cash >= outcome
  claim if (every balance in cycle.closing { balance.received == balance.earned }) {
    cash == outcome
  }

  run_adds_up(accounts, index, cycle)
  prove cash - outcome
    == cycle.closing.sum(balance => balance.earned) - cycle.closing.sum(balance => balance.received)
}
