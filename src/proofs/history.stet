// Proves that entering more weeks, or closing the show, rewrites nothing that's been settled.
import ../accounts { Accounts, ends_on_time, is_stepped_up, week_count }
import ../agreement { Agreement }
import ../cycle { Cycle }
import ../recoupment { is_settlement }
import ../show { Show }
import ../units { Usd }

// `later` is `show` with any number of weeks added, and may have closed since.
pub proof fn more_weeks_change_nothing_settled(
  show: Show,
  later: Show,
  before: Accounts,
  after: Accounts,
  index: Int,
) {
  require not show.is_closed, is_continued(show, later)
  require Accounts.of(show) == before, Accounts.of(later) == after
  require 0 <= index < before.cycles.size, before.cycles[index].is_settled

  claim index < after.cycles.size and before.cycles[..index + 1] == after.cycles[..index + 1]
  claim before.spec_agreement_for(index) == after.spec_agreement_for(index)
  claim (before.recouping_cycle == index) == (after.recouping_cycle == index)

  runs_agree(show, later, before, after, index)
  prove before.cycles[index] == after.cycles[index]
}

pub spec fn is_continued(show: Show, later: Show) -> Bool {
  later.terms == show.terms
    and show.weeks.size <= later.weeks.size
    and later.weeks[..show.weeks.size] == show.weeks
}

// Both runs come to this cycle in the same state. They end it alike too, unless it had room for
// weeks that only `later` has.
pub proof fn runs_agree(show: Show, later: Show, a: Accounts, b: Accounts, index: Int) {
  require is_continued(show, later), a.is_cut_from(show), b.is_cut_from(later)
  require a.agreement == b.agreement, a.recouped_agreement == b.recouped_agreement
  require 0 <= index < a.cycles.size

  claim start_alike(a, b, index)
  claim if is_complete(a, index, show) or show.weeks == later.weeks { end_alike(a, b, index) }

  if index > 0 {
    runs_agree(show, later, a, b, index - 1)
    same_cycle(a, b, index - 1)
  }

  prove week_count(a.cycles[..index]) < later.weeks.size
  cycle_ends_alike(show, later, a, b, index)
}

pub spec fn start_alike(a: Accounts, b: Accounts, index: Int) -> Bool {
  0 <= index < a.cycles.size
    and index < b.cycles.size
    and a.cycles[..index] == b.cycles[..index]
    and a.cycles[index].opening == b.cycles[index].opening
    and is_stepped_up(a.recouping_cycle, index) == is_stepped_up(b.recouping_cycle, index)
    and a.spec_agreement_for(index) == b.spec_agreement_for(index)
}

pub spec fn end_alike(a: Accounts, b: Accounts, index: Int) -> Bool {
  a.cycles[index].weeks() == b.cycles[index].weeks()
    and (a.recouping_cycle == index) == (b.recouping_cycle == index)
}

pub spec fn is_complete(accounts: Accounts, index: Int, show: Show) -> Bool {
  accounts.cycles[index].payrolls.size == show.terms.cycle_weeks
    or accounts.recouping_cycle == index
}

proof fn same_cycle(a: Accounts, b: Accounts, index: Int) {
  require start_alike(a, b, index), end_alike(a, b, index)
  require a.cycles[index].is_settled, b.cycles[index].is_settled
  claim a.cycles[index] == b.cycles[index]
}

proof fn cycle_ends_alike(show: Show, later: Show, a: Accounts, b: Accounts, index: Int) {
  require is_continued(show, later), a.is_cut_from(show), b.is_cut_from(later)
  require a.agreement == b.agreement, start_alike(a, b, index)
  claim if is_complete(a, index, show) or show.weeks == later.weeks { end_alike(a, b, index) }

  (ours, theirs) = (a.cycles[index], b.cycles[index])
  start = week_count(a.cycles[..index])
  prove ours.weeks() == later.weeks[start..start + ours.payrolls.size]
  prove theirs.weeks() == later.weeks[start..start + theirs.payrolls.size]

  // The later run stops short only at the last week that it has.
  prove is_complete(b, index, later) or start + theirs.payrolls.size == later.weeks.size

  if a.agreement.terms.recoupment is some(recoupment)
      and not is_stepped_up(a.recouping_cycle, index) {
    target = recoupment.capitalization - a.cycles[..index].sum(each => each.investors_result)
    prove ends_on_time(ours, a.agreement, target, a.recouping_cycle == index)
    prove ends_on_time(theirs, a.agreement, target, b.recouping_cycle == index)
    if a.recouping_cycle == index and ours.payrolls.size <= theirs.payrolls.size {
      stops_there_too(a.agreement, target, ours, theirs, b.recouping_cycle == index)
    }

    if b.recouping_cycle == index and theirs.payrolls.size <= ours.payrolls.size {
      stops_there_too(a.agreement, target, theirs, ours, a.recouping_cycle == index)
    }
  }
}

// A cycle that starts with all the weeks of one that recoups can't go on past them.
proof fn stops_there_too(
  agreement: Agreement,
  target: Usd,
  first: Cycle,
  other: Cycle,
  recoups: Bool,
) {
  require ends_on_time(first, agreement, target, true),
    ends_on_time(other, agreement, target, recoups)
  require 0 < first.payrolls.size <= other.payrolls.size
  require is_settlement(first, agreement, other.weeks()[..first.payrolls.size])
  claim recoups and other.payrolls.size == first.payrolls.size
}
