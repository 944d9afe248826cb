// Pays one week's minimums, and defers what a poor week can't cover, as far as consents allow.
// It looks at no other week, so nothing that's entered later changes a week's payments.
import ./agreement { Agreement }
import ./pool { is_spread, spread }
import ./promises { is_least_match, keeps_promises }
import ./show { Consent, Participant, Week }
import ./units { Usd, minus }

// `consent` is the one that allows the deferral, if there is a deferral.
pub data Payment { paid: Usd, deferred: Usd, consent: Consent? }

// The payments are in the order of the participants.
pub data Payroll { week: Week, payments: List<Payment> }

pub spec fn Payroll.follows(self, agreement: Agreement) -> Bool {
  @pays_minimums(agreement)
    and @has_consent(agreement.terms.participants)
    and @defers_only_shortfall(agreement)
}

// Every minimum is paid or recorded as deferred, and the cash that's paid keeps every promise.
spec fn Payroll.pays_minimums(self, agreement: Agreement) -> Bool {
  keeps_promises(agreement.terms.participants, @payments.map(payment => payment.paid))
    and every i, payment in @payments {
      payment.paid >= 0
        and payment.deferred >= 0
        and payment.paid + payment.deferred == agreement.minimums[i]
    }
}

// Each deferral cites the highest consent that this participant gave for this week, and is within
// its limit. Nothing else cites one.
spec fn Payroll.has_consent(self, participants: [Participant]) -> Bool {
  @payments.size == participants.size and every i, payment in @payments {
    if payment.consent is some(consent) {
      participants[i].applies(consent, @week.ending)
        and consent.signed <= consent.from
        and 0 < payment.deferred <= consent.weekly_limit
    } else {
      payment.deferred == 0
    }
  }
}

// No more is deferred than the week's profit falls short of the minimums.
spec fn Payroll.defers_only_shortfall(self, agreement: Agreement) -> Bool {
  @payments.sum(payment => payment.deferred) <= shortfall_in(@week, agreement)
}

pub spec fn shortfall_in(week: Week, agreement: Agreement) -> Usd {
  max(agreement.minimums.sum() - (week.receipts - week.running_costs), 0)
}

// The shortfall is deferred as far as consents and promises allow, in proportion to what each
// person may defer. Only what a promise then forces is paid after all.
pub spec fn Payroll.defers_shortfall(self, agreement: Agreement) -> Bool {
  opaque
  limits = agreement.terms.participants.map(participant => participant.limit_for(@week.ending))
  paid = @payments.map(payment => payment.paid)
  any deferrable: [Usd] {
    are_greatest_deferrals(deferrable, limits, agreement) and any parts: [Usd] {
      is_spread(parts, shortfall_in(@week, agreement), deferrable)
        and is_least_match(agreement.terms.participants, paid, minus(agreement.minimums, parts))
    }
  }
}

// Nobody could defer more without passing their limit or their minimum, or breaking a promise.
pub spec fn are_greatest_deferrals(deferrals: [Usd], limits: [Usd], agreement: Agreement) -> Bool {
  minimums = agreement.minimums
  floors = minus(minimums, limits).map(cash => max(cash, 0))
  deferrals.size == minimums.size
    and is_least_match(agreement.terms.participants, minus(minimums, deferrals), floors)
}

pub fn pay_week(agreement: Agreement, week: Week) -> Payroll {
  claim result.week == week and result.follows(agreement)
  claim result.defers_shortfall(agreement)

  minimums = agreement.minimums
  consents = agreement.terms.participants.map(participant => participant.consent_for(week.ending))
  limits: List<Usd> = consents.map(consent => consent?.weekly_limit else 0)

  // A promise may hold someone above what they consented to, so the shortfall is spread over what
  // can really be deferred. Spreading rounds, so the promises are then applied once more.
  deferrable = deferrals_within(agreement, limits)
  shortfall = max(minimums.sum() - week.profit(), 0)
  parts = spread(shortfall, deferrable)
  deferrals = deferrals_within(agreement, parts)
  prove deferrals.sum() <= parts.sum() <= shortfall

  payments = List.filled_by(minimums.size, i => Payment {
    paid: minimums[i] - deferrals[i],
    deferred: deferrals[i],
    consent: if deferrals[i] > 0 { consents[i] } else { none },
  })

  prove payments.map(payment => payment.paid) == minus(minimums, deferrals)
  prove payments.sum(payment => payment.deferred) == deferrals.sum()
  prove limits
    == agreement.terms.participants.map(participant => participant.limit_for(week.ending))
  prove minus(minimums, parts).map(cash => max(cash, 0)) == minus(minimums, parts)
  payroll = Payroll { week, payments }
  proof unfold payroll.defers_shortfall(agreement)
  payroll
}

// The most that each participant can defer, up to their limit, while the cash keeps every promise.
fn deferrals_within(agreement: Agreement, limits: [Usd]) -> List<Usd> {
  require limits.size == agreement.minimums.size, every limit in limits { limit >= 0 }
  claim result.size == limits.size
  claim every i, deferral in result { 0 <= deferral <= min(limits[i], agreement.minimums[i]) }
  claim are_greatest_deferrals(result, limits, agreement)

  minimums = agreement.minimums
  floors = List.filled_by(minimums.size, i => max(minimums[i] - limits[i], 0))
  cash = agreement.raise(floors)
  deferrals = List.filled_by(minimums.size, i => minimums[i] - cash[i])
  prove floors == minus(minimums, limits).map(each => max(each, 0))
  deferrals
}
