// The library's entry point, which turns all that's been entered about a show into its accounts.
import time
import ./agreement { Agreement, are_affordable, are_well_named }
import ./balances { Balance, are_matched }
import ./cycle { Cycle, account_for }
import ./problem { Problem }
import ./recoupment { recouped_agreement_of, weeks_to_reach }
import ./show { Show, Week }
import ./units { Usd }

pub type Accounts {
  pub readonly title: Text,
  pub readonly agreement: Agreement,  // The terms as entered, which apply until recoupment.
  pub readonly recouped_agreement: Agreement?,  // There's one if the terms have a recoupment.
  pub readonly recouping_cycle: Size?,  // The index of the cycle whose last week recoups.
  pub readonly cycles: List<Cycle>,
}
  claim every cycle in @cycles { cycle.reconciles() }
  claim every i, cycle in @cycles { cycle.shares_pool(@agreement_for(i)) }
  claim every i, cycle in @cycles { cycle.pays_what_is_earned(@agreement_for(i)) }
  claim every i, cycle in @cycles { cycle.defers_shortfalls(@agreement_for(i)) }
  claim every i, cycle in @cycles { cycle.pays_each_week_alone(@agreement_for(i)) }
  claim every i, cycle in @cycles { cycle.is_matched(@agreement_for(i)) }
  claim every cycle in @cycles { cycle.carries_deferrals() and cycle.repays_first() }
  claim every i, cycle in @cycles { cycle.repays_spare_cash(@agreement_for(i)) }
  claim are_chained(@cycles)
  claim every i, cycle in @cycles {
    cycle.comes_from(@agreement_for(i), cycle.opening, cycle.weeks(), cycle.is_settled)
  }

pub fn Accounts.of(show: Show) -> Accounts fails Problem {
  claim succeeds == is_valid(show)
  claim terminates
  claim if succeeds {
    result.title == show.title and result.agreement.terms == show.terms
  }

  claim if succeeds { result.agreement == Agreement.new(show.terms) }

  // Every week is in exactly one cycle, and only the last cycle can be short or open.
  claim if succeeds { result.cycles.flat_map(cycle => cycle.weeks()) == show.weeks }
  claim if succeeds {
    every i, cycle in result.cycles { is_in_step(cycle, show, i == result.cycles.size - 1) }
  }

  claim if succeeds {
    are_cut_from(result.cycles, show)
      and show.weeks.size <= result.cycles.size * show.terms.cycle_weeks
  }

  agreement = Agreement.new(show.terms)
  recouped_agreement = recouped_agreement_of(agreement)
  check_weeks(show.weeks)

  var cycles = List<Cycle>(), start: Size = 0
  var balances = List.filled(agreement.minimums.size, Balance {})
  var result_to_date: Usd = 0, recouping_cycle: Size? = none
  while start < show.weeks.size {
    // `balances` is what the cycles so far have left, and it keeps the promises.
    invariant are_matched(balances, agreement)
      and are_chained(cycles)
      and comes_after(cycles, balances)
    invariant every i, done in cycles {
      is_in_step(done, show, i == cycles.size - 1 and start == show.weeks.size)
    }

    invariant are_cut_from(cycles, show)
      and start == min(cycles.size * show.terms.cycle_weeks, show.weeks.size)

    var weeks = show.weeks[start..].first_items(show.terms.cycle_weeks)
    var is_settled = weeks.size == show.terms.cycle_weeks or show.is_closed
    if recouping_cycle is none
        and show.terms.recoupment is some(recoupment)
        and weeks_to_reach(agreement, weeks, recoupment.capitalization - result_to_date)
          is some(count) {
      weeks = weeks[..count]
      is_settled = true
      recouping_cycle = cycles.size
    }

    current = in_force(agreement, recouped_agreement, recouping_cycle, cycles.size)
    cycle = account_for(current, balances, weeks, is_settled)
    balances = cycle.closing
    result_to_date += cycle.investors_result
    cycles.push(cycle)
    start += weeks.size
  }

  Accounts { title: show.title, agreement, recouped_agreement, recouping_cycle, cycles }
}

// The agreement that a cycle is paid under. The cycle that recoups still has the old one.
pub fn Accounts.agreement_for(self, cycle_index: Int) -> read Agreement {
  in_force(@agreement, @recouped_agreement, @recouping_cycle, cycle_index)
}

fn in_force(
  agreement: Agreement,
  recouped_agreement: Agreement?,
  recouping_cycle: Size?,
  cycle_index: Int,
) -> read Agreement {
  if recouping_cycle is some(index) and index < cycle_index and recouped_agreement is some(later) {
    return later
  }

  agreement
}

// All that a show has to meet, beyond what its types say.
spec fn is_valid(show: Show) -> Bool {
  participants = show.terms.participants
  are_well_named(participants) and are_affordable(participants) and are_consecutive(show.weeks)
}

spec fn are_consecutive(weeks: [Week]) -> Bool {
  every i in 1..weeks.size { time.days_between(weeks[i - 1].ending, weeks[i].ending) == 7 }
}

// The first cycle opens with nothing, and each other one with the balances that the last one left.
spec fn are_chained(cycles: [Cycle]) -> Bool {
  every i, cycle in cycles { comes_after(cycles[..i], cycle.opening) }
}

spec fn comes_after(cycles: [Cycle], balances: [Balance]) -> Bool {
  if cycles.last() is some(last) { return balances == last.closing }
  every balance in balances { balance.earned == 0 and balance.received == 0 }
}

// Each cycle's weeks follow from its number alone.
pub spec fn are_cut_from(cycles: [Cycle], show: Show) -> Bool {
  every i, cycle in cycles {
    start = i * show.terms.cycle_weeks
    start < show.weeks.size
      and cycle.weeks() == show.weeks[start..].first_items(show.terms.cycle_weeks)
  }
}

spec fn is_in_step(cycle: Cycle, show: Show, is_last: Bool) -> Bool {
  if cycle.payrolls.size == show.terms.cycle_weeks { return cycle.is_settled }
  is_last
    and 0 < cycle.payrolls.size < show.terms.cycle_weeks
    and cycle.is_settled == show.is_closed
}

// A week that's missing, repeated or out of order would be averaged with the wrong weeks.
fn check_weeks(weeks: [Week]) fails Problem {
  claim succeeds == are_consecutive(weeks)

  for i in 1..weeks.size {
    previous = weeks[i - 1].ending
    ending = weeks[i].ending
    if time.days_between(previous, ending) != 7 { fail :week_out_of_step(ending, previous) }
  }
}
