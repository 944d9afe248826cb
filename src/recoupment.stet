// Finds when the investors have their capitalization back, and the terms that apply from then on.
import ./agreement { Agreement, are_affordable }
import ./pool { pool_of, shares_of }
import ./problem { Problem }
import ./show { Participant, Recoupment, Terms, Week }
import ./units { Usd }

// The agreement for the cycles after recoupment, if the terms have one.
pub fn recouped_agreement_of(agreement: Agreement) -> Agreement? fails Problem {
  terms = agreement.terms
  recoupment = terms.recoupment else {
    if terms.participants.first_where(each => each.recouped_minimum is not none) is some(holder) {
      fail :no_recoupment(holder.name)
    }

    return none
  }

  // The names were accepted under the old terms, so only the minimums can be refused.
  Agreement.new(stepped_up(terms, recoupment)) catch _ { fail :recouped_minimums_too_large }
}

fn stepped_up(terms: Terms, recoupment: Recoupment) -> Terms {
  participants = terms.participants.map(participant => Participant {
    ..participant,
    weekly_minimum: participant.recouped_minimum else participant.weekly_minimum,
  })

  Terms { ..terms, pool_percent: recoupment.pool_percent, participants }
}

// How many of a cycle's first weeks it takes for settling them to give the investors a result of
// `target` or more. A later week can lose that again, so each is tried in turn.
pub fn weeks_to_reach(agreement: Agreement, weeks: [Week], target: Usd) -> Size? {
  var profit: Usd = 0
  for at, week in weeks {
    profit += week.profit()
    if settled_result(agreement, profit, at + 1) >= target { return at + 1 }
  }

  none
}

// The investors' result from a settled cycle. It counts all that's earned, paid or not, so it needs
// no week's payments, and takes no longer for a long cycle than for a short one.
fn settled_result(agreement: Agreement, profit: Usd, week_count: Size) -> Usd {
  pool = pool_of(profit, agreement.terms.pool_percent)
  matched_shares = agreement.raise(shares_of(pool, agreement.terms.participants))
  earned = List.filled_by(
    matched_shares.size,
    i => max(matched_shares[i], agreement.minimums[i] * week_count),
  )
  profit - earned.sum()
}
