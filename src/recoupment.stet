// The terms that apply once the investors have their capitalization back.
import ./agreement { Agreement, are_affordable }
import ./problem { Problem }
import ./show { Participant, Recoupment, Terms }

// The agreement for the cycles after recoupment, if the terms have one.
pub fn recouped_agreement_of(agreement: Agreement) -> Agreement? fails Problem {
  terms = agreement.terms
  recoupment = terms.recoupment else {
    if terms.participants.first_where(each => each.recouped_minimum is not none) is some(holder) {
      fail :no_recoupment(holder.name)
    }

    return none
  }

  // The names were accepted under the old terms, so only the minimums can be refused.
  Agreement.new(stepped_up(terms, recoupment)) catch _ { fail :recouped_minimums_too_large }
}

fn stepped_up(terms: Terms, recoupment: Recoupment) -> Terms {
  participants = terms.participants.map(participant => Participant {
    ..participant,
    weekly_minimum: participant.recouped_minimum else participant.weekly_minimum,
  })

  Terms { ..terms, pool_percent: recoupment.pool_percent, participants }
}
