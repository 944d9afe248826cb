// The library's entry point, which turns all that's been entered about a show into its accounts.
import time
import ./agreement { Agreement }
import ./cycle { Cycle, account_for }
import ./problem { Problem }
import ./show { Show, Week }

pub type Accounts {
  pub readonly title: Text,
  pub readonly agreement: Agreement,
  pub readonly cycles: List<Cycle>,
}
  claim every cycle in @cycles { cycle.reconciles() }
  claim every cycle in @cycles { cycle.shares_pool(@agreement) }
  claim every cycle in @cycles { cycle.pays_what_is_earned(@agreement) }
  claim every cycle in @cycles { cycle.is_matched(@agreement) }

pub fn Accounts.of(show: Show) -> Accounts fails Problem {
  claim if succeeds { result.agreement.terms == show.terms }

  // Every week is in exactly one cycle, and only the last cycle can be short or open.
  claim if succeeds { result.cycles.flat_map(cycle => cycle.weeks()) == show.weeks }
  claim if succeeds {
    every i, cycle in result.cycles { is_in_step(cycle, show, i == result.cycles.size - 1) }
  }

  agreement = Agreement.new(show.terms)
  check_weeks(show.weeks)

  var cycles = List<Cycle>(), start: Size = 0
  while start < show.weeks.size {
    invariant cycles.flat_map(cycle => cycle.weeks()) == show.weeks[..start]
    invariant every i, cycle in cycles {
      is_in_step(cycle, show, i == cycles.size - 1 and start == show.weeks.size)
    }

    weeks = show.weeks[start..].first_items(show.terms.cycle_weeks)
    is_settled = weeks.size == show.terms.cycle_weeks or show.is_closed
    cycles.push(account_for(agreement, weeks, is_settled))
    start += weeks.size
  }

  Accounts { title: show.title, agreement, cycles }
}

spec fn is_in_step(cycle: Cycle, show: Show, is_last: Bool) -> Bool {
  if cycle.payrolls.size == show.terms.cycle_weeks { return cycle.is_settled }
  is_last
    and 0 < cycle.payrolls.size < show.terms.cycle_weeks
    and cycle.is_settled == show.is_closed
}

// A week that's missing, repeated or out of order would be averaged with the wrong weeks.
fn check_weeks(weeks: [Week]) fails Problem {
  claim succeeds
    == every i in 1..weeks.size { time.days_between(weeks[i - 1].ending, weeks[i].ending) == 7 }

  for i in 1..weeks.size {
    previous = weeks[i - 1].ending
    ending = weeks[i].ending
    if time.days_between(previous, ending) != 7 { fail :week_out_of_step(ending, previous) }
  }
}
