// Finds when the investors have their capitalization back, and the terms that apply from then on.
import ./agreement { Agreement, are_affordable, are_well_named }
import ./cycle { Cycle }
import ./earnings { Earnings }
import ./pool { is_part, pool_of }
import ./problem { Problem }
import ./promises { is_no_more, keeps_promises }
import ./show { Participant, Recoupment, Terms, Week }
import ./units { Usd }

// The agreement for the cycles after recoupment, if the terms have one.
pub fn recouped_agreement_of(agreement: Agreement) -> Agreement? fails Problem {
  proved require are_well_named(agreement.terms.participants)
  claim succeeds == can_step_up(agreement.terms)
  claim if succeeds { steps_up(agreement, result) }

  terms = agreement.terms
  recoupment = terms.recoupment else {
    if terms.participants.first_where(each => each.recouped_minimum is not none) is some(holder) {
      fail :no_recoupment(holder.name)
    }

    return none
  }

  // The names were accepted under the old terms, so only the minimums can be refused.
  Agreement.new(stepped_up(terms, recoupment)) catch _ { fail :recouped_minimums_too_large }
}

// New minimums need a recoupment, and have the same limit as the old ones.
pub spec fn can_step_up(terms: Terms) -> Bool {
  if terms.recoupment is none {
    every participant in terms.participants { participant.recouped_minimum is none }
  } else {
    are_affordable(terms.participants.map(with_new_minimum))
  }
}

// There's a later agreement just if there's a recoupment. Only its percent and minimums differ.
pub spec fn steps_up(agreement: Agreement, later: Agreement?) -> Bool {
  terms = agreement.terms
  recoupment = terms.recoupment else return later is none
  later is some(next)
    and next.terms.pool_percent == recoupment.pool_percent
    and next.terms.cycle_weeks == terms.cycle_weeks
    and next.terms.participants == terms.participants.map(with_new_minimum)
}

// Points and clauses don't change, so neither does what it takes to keep the promises.
pub proof fn promises_carry_on(agreement: Agreement, later: Agreement?, current: Agreement) {
  require steps_up(agreement, later), current == agreement or later == current
  claim current.terms.participants.size == agreement.terms.participants.size
  claim every amounts: [Usd] {
    keeps_promises(current.terms.participants, amounts)
      == keeps_promises(agreement.terms.participants, amounts)
  }
}

spec fn with_new_minimum(participant: Participant) -> Participant {
  minimum = participant.recouped_minimum else return participant
  Participant { ..participant, weekly_minimum: minimum }
}

fn stepped_up(terms: Terms, recoupment: Recoupment) -> Terms {
  claim result.participants == terms.participants.map(with_new_minimum)

  participants = terms.participants.map(participant => Participant {
    ..participant,
    weekly_minimum: participant.recouped_minimum else participant.weekly_minimum,
  })

  Terms { ..terms, pool_percent: recoupment.pool_percent, participants }
}

// It's a settled cycle of these weeks, in which everyone earns what the agreement gives them.
pub spec fn is_settlement(cycle: Cycle, agreement: Agreement, weeks: [Week]) -> Bool {
  cycle.is_settled
    and cycle.weeks() == weeks
    and cycle.reconciles()
    and cycle.shares_pool(agreement)
    and cycle.pays_what_is_earned(agreement)
}

pub spec fn falls_short(agreement: Agreement, weeks: [Week], target: Usd) -> Bool {
  opaque
  every cycle: Cycle {
    if is_settlement(cycle, agreement, weeks) { cycle.investors_result < target }
  }
}

pub spec fn reaches(agreement: Agreement, weeks: [Week], target: Usd) -> Bool {
  opaque
  every cycle: Cycle {
    if is_settlement(cycle, agreement, weeks) { cycle.investors_result >= target }
  }
}

// How many of a cycle's first weeks it takes for settling them to give the investors a result of
// `target` or more. A later week can lose that again, so each is tried in turn.
pub fn weeks_to_reach(agreement: Agreement, weeks: [Week], target: Usd) -> Size? {
  claim if result is some(count) {
    1 <= count <= weeks.size and reaches(agreement, weeks[..count], target)
  }

  claim every count in 1..(result else weeks.size + 1) {
    falls_short(agreement, weeks[..count], target)
  }

  var profit: Usd = 0
  for at, week in weeks {
    profit += week.profit()
    outcome = settled_result(agreement, profit, at + 1)
    proof outcome_decides(agreement, weeks[..at + 1], profit, outcome, target)
    if outcome >= target { return at + 1 }
  }

  none
}

// The investors' result from a settled cycle. It counts all that's earned, paid or not, so it needs
// no week's payments, and takes no longer for a long cycle than for a short one.
fn settled_result(agreement: Agreement, profit: Usd, week_count: Size) -> Usd {
  claim is_settled_result(result, agreement, profit, week_count)

  pool = pool_of(profit, agreement.terms.pool_percent)
  earnings = Earnings.of(agreement, pool, week_count)
  earned = earnings.total()

  prove every cycle: Cycle {
    if is_settlement(cycle, agreement, cycle.weeks())
        and cycle.profit == profit
        and cycle.payrolls.size == week_count {
      cycle.investors_result == profit - earned
    }
  } by {
    earnings_are_unique(cycle, agreement, pool, earnings, earned)
  }

  profit - earned
}

spec fn is_settled_result(
  outcome: Usd,
  agreement: Agreement,
  profit: Usd,
  week_count: Int,
) -> Bool {
  opaque
  every cycle: Cycle {
    if is_settlement(cycle, agreement, cycle.weeks())
        and cycle.profit == profit
        and cycle.payrolls.size == week_count {
      cycle.investors_result == outcome
    }
  }
}

proof fn outcome_decides(
  agreement: Agreement,
  weeks: [Week],
  profit: Usd,
  outcome: Usd,
  target: Usd,
) {
  require profit == weeks.sum(week => week.receipts - week.running_costs)
  require is_settled_result(outcome, agreement, profit, weeks.size)
  claim if outcome >= target {
    reaches(agreement, weeks, target)
  } else {
    falls_short(agreement, weeks, target)
  }
}

// The rules leave no choice of pool, or of shares at any stage.
proof fn earnings_are_unique(
  cycle: Cycle,
  agreement: Agreement,
  pool: Usd,
  earnings: Earnings,
  earned: Usd,
) {
  spec participants = agreement.terms.participants
  spec capped = earnings.capped_shares
  spec matched = earnings.matched_shares

  require is_settlement(cycle, agreement, cycle.weeks())
  require is_part(pool, max(cycle.profit, 0), agreement.terms.pool_percent.units, 1_000_000)
  require earnings.come_from(agreement, pool, cycle.payrolls.size)
  require earned.units == earnings.cents_of_first(matched.size)

  claim cycle.investors_result == cycle.profit - earned

  prove cycle.pool == pool
  prove every i, line in cycle.lines { line.share == earnings.shares[i] }
  prove every i, line in cycle.lines { line.capped_share == capped[i] }
  prove cycle.lines.map(line => line.capped_share) == capped

  // Each is the least match of the same shares, so neither is more than the other.
  theirs = cycle.lines.map(line => line.matched_share)
  is_no_more(participants, matched, capped, theirs)
  is_no_more(participants, theirs, capped, matched)
  prove every i, line in cycle.lines {
    (line.paid_weekly + line.top_up + line.deferred).units
      == max(matched[i].units, agreement.minimums[i].units * cycle.payrolls.size)
  }
}
