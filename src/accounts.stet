// The library's entry point, which turns all that's been entered about a show into its accounts.
import time
import ./agreement { Agreement, are_affordable, are_well_named }
import ./balances { Balance, are_matched }
import ./cycle { Cycle, account_for }
import ./matching { covers }
import ./problem { Problem }
import ./recoupment { can_step_up, falls_short, promises_carry_on, recouped_agreement_of, steps_up }
import ./rounding { are_plain, roundings_in }
import ./show { Show, Week }
import ./span { CycleEnd, Span, span_from }
import ./units { Usd }

pub type Accounts {
  pub readonly title: Text,
  pub readonly agreement: Agreement,  // The terms as entered, which apply until recoupment.
  pub readonly recouped_agreement: Agreement?,  // There's one if the terms have a recoupment.
  pub readonly recouping_cycle: Size?,  // The index of the cycle whose last week recoups.
  pub readonly cycles: List<Cycle>,
}
  claim every cycle in @cycles { cycle.reconciles() }
  claim every i, cycle in @cycles { cycle.shares_pool(@spec_agreement_for(i)) }
  claim every i, cycle in @cycles { cycle.pays_what_is_earned(@spec_agreement_for(i)) }
  claim every i, cycle in @cycles { cycle.defers_shortfalls(@spec_agreement_for(i)) }
  claim every i, cycle in @cycles { cycle.pays_each_week_alone(@spec_agreement_for(i)) }
  claim every i, cycle in @cycles { cycle.is_matched(@spec_agreement_for(i)) }

  // The promises hold as they were entered too, since recoupment changes no points or clauses. This
  // says so outright, as one cycle's closing balances open the next, whose terms may be new.
  claim every cycle in @cycles { cycle.is_matched(@agreement) }

  claim every cycle in @cycles { cycle.carries_deferrals() and cycle.repays_first() }
  claim every i, cycle in @cycles { cycle.repays_spare_cash(@spec_agreement_for(i)) }
  claim are_chained(@cycles)
  claim every i, cycle in @cycles { cycle.is_settled or i == @cycles.size - 1 }
  claim steps_up(@agreement, @recouped_agreement)
  claim recoup_on_time(@cycles, @agreement, @recouping_cycle)
  claim every i, cycle in @cycles {
    cycle.comes_from(@spec_agreement_for(i), cycle.opening, cycle.weeks(), cycle.is_settled)
  }

pub fn Accounts.of(show: Show) -> Accounts fails Problem {
  claim succeeds == is_valid(show)
  claim terminates
  claim if succeeds {
    result.title == show.title and result.agreement.terms == show.terms
  }

  claim if succeeds { result.agreement == Agreement.new(show.terms) }

  claim if succeeds {
    result.recouped_agreement == recouped_agreement_of(result.agreement)
  }

  // Every week is in exactly one cycle. Only the last can be open, and only that one and the one
  // that recoups can be short.
  claim if succeeds { result.cycles.flat_map(cycle => cycle.weeks()) == show.weeks }
  claim if succeeds { result.is_cut_from(show) }

  agreement = Agreement.new(show.terms)
  recouped_agreement = recouped_agreement_of(agreement)
  check_weeks(show.weeks)

  var run = Run { balances: List.filled(agreement.minimums.size, Balance {}) }
  while run.week_count < show.weeks.size {
    invariant run.is_carried_forward(agreement)
    invariant run.is_cut_from(show)
    invariant recoup_on_time(run.cycles, agreement, run.recouping_cycle)
    invariant run.keeps_rules(agreement, recouped_agreement)

    span = span_from(show, run.week_count, agreement, run.still_to_recoup(agreement))
    cycle = run.next_cycle(span, agreement, recouped_agreement)
    run.add(cycle, span.end)
  }

  Accounts {
    title: show.title,
    agreement,
    recouped_agreement,
    recouping_cycle: run.recouping_cycle,
    cycles: run.cycles,
  }
}

// The cycles so far, and what they carry into the next one.
type Run {
  cycles: List<Cycle> = [],
  recouping_cycle: Size? = none,
  week_count: Size = 0,
  balances: List<Balance>,
  result_to_date: Usd = 0,
}

fn Run.still_to_recoup(self, agreement: Agreement) -> Usd? {
  if @recouping_cycle is not none { return none }
  recoupment = try agreement.terms.recoupment
  recoupment.capitalization - @result_to_date
}

// Pays the span's weeks, under the terms that the run has come to.
fn Run.next_cycle(self, span: Span, agreement: Agreement, later: Agreement?) -> Cycle {
  proved require steps_up(agreement, later) and are_matched(@balances, agreement)
  claim keeps_rules(
    result,
    spec_agreement_for(agreement, later, @recouping_cycle, @cycles.size),
    agreement,
  )
  claim result.opening == @balances
    and result.weeks() == span.weeks
    and result.is_settled == span.end.is_settled
  claim if @still_to_recoup(agreement) is some(target) and span.is_on_time(agreement, target) {
    ends_on_time(result, agreement, target, span.end is :recoupment)
  }

  current = agreement_for(agreement, later, @recouping_cycle, @cycles.size)
  proof promises_carry_on(agreement, later, current)
  account_for(current, @balances, span.weeks, span.end.is_settled)
}

fn Run.add(edit self, take cycle: Cycle, end: CycleEnd) {
  if end is :recoupment { @recouping_cycle = @cycles.size }
  @week_count += cycle.payrolls.size
  @balances = cycle.closing
  @result_to_date += cycle.investors_result
  @cycles.push(cycle)
}

// The balances and the result are what the cycles so far have left, and keep the promises.
spec fn Run.is_carried_forward(self, agreement: Agreement) -> Bool {
  are_matched(@balances, agreement)
    and are_chained(@cycles)
    and comes_after(@cycles, @balances)
    and @result_to_date == @cycles.sum(cycle => cycle.investors_result)
}

spec fn Run.is_cut_from(self, show: Show) -> Bool {
  are_in_step(@cycles, show, @recouping_cycle, @week_count == show.weeks.size)
    and are_cut_from(@cycles, show)
    and @week_count == week_count(@cycles) <= show.weeks.size
}

// Recouping later on doesn't change which terms applied to a cycle that's done.
spec fn Run.keeps_rules(self, agreement: Agreement, later: Agreement?) -> Bool {
  every i, cycle in @cycles {
    keeps_rules(cycle, spec_agreement_for(agreement, later, @recouping_cycle, i), agreement)
  }
}

// The agreement that a cycle is paid under. The cycle that recoups still has the old one.
pub fn Accounts.agreement_for(self, cycle_index: Int) -> read Agreement {
  claim result == @spec_agreement_for(cycle_index)

  agreement_for(@agreement, @recouped_agreement, @recouping_cycle, cycle_index)
}

// The same, for accounts that are still being worked out.
fn agreement_for(
  agreement: Agreement,
  recouped_agreement: Agreement?,
  recouping_cycle: Size?,
  cycle_index: Int,
) -> read Agreement {
  claim result == spec_agreement_for(agreement, recouped_agreement, recouping_cycle, cycle_index)

  if recouping_cycle is some(index) and index < cycle_index and recouped_agreement is some(later) {
    return later
  }

  agreement
}

// The specification of `agreement_for`, which is what claims use. The new terms apply to every
// cycle after the one that recoups, and to no other.
internal spec fn Accounts.spec_agreement_for(self, cycle_index: Int) -> Agreement {
  spec_agreement_for(@agreement, @recouped_agreement, @recouping_cycle, cycle_index)
}

spec fn spec_agreement_for(
  first: Agreement,
  later: Agreement?,
  recouping: Size?,
  index: Int,
) -> Agreement {
  if is_stepped_up(recouping, index) { later else first } else { first }
}

pub spec fn is_stepped_up(recouping_cycle: Size?, index: Int) -> Bool {
  recouping_cycle is some(last) and index > last
}

// Other projects' claims know the specification by this name.
pub spec fn Accounts.governing(self, cycle_index: Int) -> Agreement {
  @spec_agreement_for(cycle_index)
}

// What the clauses themselves make each participant's share worth, after caps. Nobody is paid by
// it. An open cycle has no pool, so there it's 0.
pub fn Accounts.plain_shares(self, cycle_index: Int) -> List<Usd> {
  require 0 <= cycle_index < @cycles.size

  spec lines = @cycles[cycle_index].lines
  spec participants = @spec_agreement_for(cycle_index).terms.participants
  claim are_plain(participants, result, lines.map(line => line.capped_share))
  claim covers(lines.map(line => line.matched_share), result)

  capped_shares = @cycles[cycle_index].lines.map(line => line.capped_share)
  @agreement_for(cycle_index).plain_amounts(capped_shares)
}

// What it adds to each participant's earnings to keep the rates of shares exact in whole cents.
pub fn Accounts.share_roundings(self, cycle_index: Int) -> List<Usd> {
  require 0 <= cycle_index < @cycles.size
  claim result.size == @cycles[cycle_index].lines.size
  claim every who, line in @cycles[cycle_index].lines {
    result[who] >= 0
      and result[who] == line.earned - max(@plain_shares(cycle_index)[who], line.minimums)
  }

  // The matched minimums count as plain here, since their rounding is reported apart.
  lines = @cycles[cycle_index].lines
  plain_shares = @plain_shares(cycle_index)
  plain = List.filled_by(lines.size, who => max(plain_shares[who], lines[who].minimums))
  roundings_in(lines.map(line => line.earned), plain)
}

// All that a show has to meet, beyond what its types say.
spec fn is_valid(show: Show) -> Bool {
  participants = show.terms.participants
  are_well_named(participants)
    and are_affordable(participants)
    and can_step_up(show.terms)
    and are_consecutive(show.weeks)
}

spec fn are_consecutive(weeks: [Week]) -> Bool {
  every i in 1..weeks.size { time.days_between(weeks[i - 1].ending, weeks[i].ending) == 7 }
}

// The first cycle opens with nothing, and each other one with the balances that the last one left.
spec fn are_chained(cycles: [Cycle]) -> Bool {
  every i, cycle in cycles { comes_after(cycles[..i], cycle.opening) }
}

spec fn comes_after(cycles: [Cycle], balances: [Balance]) -> Bool {
  if cycles.last() is some(last) { return balances == last.closing }
  every balance in balances { balance.earned == 0 and balance.received == 0 }
}

// All that Accounts claims of a cycle taken alone, given its own agreement and the one as entered.
spec fn keeps_rules(cycle: Cycle, agreement: Agreement, entered: Agreement) -> Bool {
  opaque
  cycle.reconciles()
    and cycle.shares_pool(agreement)
    and cycle.pays_what_is_earned(agreement)
    and cycle.defers_shortfalls(agreement)
    and cycle.pays_each_week_alone(agreement)
    and cycle.is_matched(agreement)
    and cycle.is_matched(entered)
    and cycle.carries_deferrals()
    and cycle.repays_first()
    and cycle.repays_spare_cash(agreement)
    and cycle.comes_from(agreement, cycle.opening, cycle.weeks(), cycle.is_settled)
}

// Settling after the week that recoups takes the investors' result to date to the capitalization,
// and settling after any earlier week wouldn't have.
spec fn recoup_on_time(cycles: [Cycle], agreement: Agreement, recouping_cycle: Size?) -> Bool {
  recoupment = agreement.terms.recoupment else return recouping_cycle is none
  (recouping_cycle is none or (recouping_cycle else 0) < cycles.size) and every i, cycle in cycles {
    if not is_stepped_up(recouping_cycle, i) {
      target = recoupment.capitalization - cycles[..i].sum(each => each.investors_result)
      ends_on_time(cycle, agreement, target, recouping_cycle == i)
    }
  }
}

pub spec fn ends_on_time(cycle: Cycle, agreement: Agreement, target: Usd, recoups: Bool) -> Bool {
  opaque
  weeks = cycle.weeks()
  (every count in 1..weeks.size { falls_short(agreement, weeks[..count], target) })
    and if recoups {
      cycle.is_settled and cycle.investors_result >= target
    } else {
      falls_short(agreement, weeks, target)
    }
}

pub spec fn Accounts.is_cut_from(self, show: Show) -> Bool {
  are_cut_from(@cycles, show)
    and week_count(@cycles) == show.weeks.size
    and are_in_step(@cycles, show, @recouping_cycle, true)
}

pub spec fn week_count(cycles: [Cycle]) -> Int { cycles.sum(cycle => cycle.payrolls.size) }

// Each cycle starts where the earlier ones left off.
spec fn are_cut_from(cycles: [Cycle], show: Show) -> Bool {
  every i, cycle in cycles {
    start = week_count(cycles[..i])
    end = start + cycle.payrolls.size
    0 <= start and end <= show.weeks.size and cycle.weeks() == show.weeks[start..end]
  }
}

spec fn are_in_step(cycles: [Cycle], show: Show, recouping_cycle: Size?, are_all: Bool) -> Bool {
  every i, cycle in cycles {
    0 < cycle.payrolls.size <= show.terms.cycle_weeks
      and if cycle.payrolls.size == show.terms.cycle_weeks or recouping_cycle == i {
        cycle.is_settled
      } else {
        are_all and i == cycles.size - 1 and cycle.is_settled == show.is_closed
      }
  }
}

// A week that's missing, repeated or out of order would be averaged with the wrong weeks.
fn check_weeks(weeks: [Week]) fails Problem {
  claim succeeds == are_consecutive(weeks)

  for i in 1..weeks.size {
    previous = weeks[i - 1].ending
    ending = weeks[i].ending
    if time.days_between(previous, ending) != 7 { fail :week_out_of_step(ending, previous) }
  }
}
