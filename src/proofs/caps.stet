// Claims that a cap takes neither too much from a creator nor too little for the investors. They go
// by the caps as entered, before and after recoupment alike, and by what's earned.
import ../accounts { Accounts }
import ../cycle { Cycle }
import ../matching { covers }
import ../promises { is_no_more, keeps_promises }
import ../recoupment { promises_carry_on }
import ../show { Participant }
import ../units { Usd }

// The cents that rule 5 of NOTES.md gives someone before any promise of theirs is kept.
spec fn due(cycle: Cycle, participant: Participant, who: Int) -> Int {
  line = cycle.lines[who]
  cap = participant.weekly_cap else return max(line.share, line.minimums).units
  max(min(line.share.units, cap.units * cycle.payrolls.size), line.minimums.units)
}

// Whatever the caps, someone's minimums and all that they were owed are paid, or are still owed.
pub proof fn caps_take_nothing_owed(accounts: Accounts, index: Int, who: Int) {
  require 0 <= index < accounts.cycles.size, 0 <= who < accounts.agreement.terms.participants.size

  spec cycle = accounts.cycles[index]
  spec cash = cycle.lines[who].paid_weekly + cycle.lines[who].top_up + cycle.repaid[who]
  spec owed_before = cycle.opening[who].earned - cycle.opening[who].received
  spec still_owed = cycle.closing[who].earned - cycle.closing[who].received
  spec minimums = accounts.spec_agreement_for(index).minimums[who].units * cycle.payrolls.size
  claim (cash + still_owed).units >= owed_before.units + minimums

  // Nor is what's cut ever owed. Only a week's deferral is.
  claim still_owed <= owed_before + cycle.payrolls.sum(payroll => payroll.payments[who].deferred)
}

// Nobody earns less than they're due, and only someone with a clause earns more.
pub proof fn caps_are_exact(accounts: Accounts, index: Int, who: Int) {
  require 0 <= index < accounts.cycles.size, 0 <= who < accounts.agreement.terms.participants.size

  spec cycle = accounts.cycles[index]
  spec participant = accounts.agreement.terms.participants[who]
  claim cycle.lines[who].earned.units >= due(cycle, participant, who)
  claim if participant.matches.size == 0 {
    cycle.lines[who].earned.units == due(cycle, participant, who)
  }

  promises_carry_on(
    accounts.agreement,
    accounts.recouped_agreement,
    accounts.spec_agreement_for(index),
  )
  participants = accounts.spec_agreement_for(index).terms.participants
  prove participants[who].weekly_cap == participant.weekly_cap
  if participant.matches.size == 0 {
    capped = cycle.lines.map(line => line.capped_share)
    matched = cycle.lines.map(line => line.matched_share)
    other = range_list(0, matched.size).map(i => if i == who { capped[i] } else { matched[i] })
    prove keeps_promises(participants, other)
    is_no_more(participants, matched, capped, other)
  }
}

// A clause passes a cap only as far as it has to. `other` is any way to give everyone what they're
// due and keep the promises, so if one stays within someone's cap, the accounts do too.
pub proof fn caps_yield_only_to_promises(accounts: Accounts, index: Int, other: [Usd]) {
  require 0 <= index < accounts.cycles.size

  spec cycle = accounts.cycles[index]
  spec entered = accounts.agreement.terms.participants

  require keeps_promises(entered, other)
  require every who, participant in entered { other[who].units >= due(cycle, participant, who) }

  claim covers(other, cycle.lines.map(line => line.earned))

  promises_carry_on(
    accounts.agreement,
    accounts.recouped_agreement,
    accounts.spec_agreement_for(index),
  )
  participants = accounts.spec_agreement_for(index).terms.participants
  capped = cycle.lines.map(line => line.capped_share)
  prove every who, participant in entered { participants[who].weekly_cap == participant.weekly_cap }
  is_no_more(participants, cycle.lines.map(line => line.matched_share), capped, other)
}
