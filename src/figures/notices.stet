// Tells the investors of a cycle's rounding, which rounding.stet defines.
import ../accounts { Accounts }
import ../agreement { Agreement }
import ../rounding { RoundingNotice, notice_of, tells_of }
import ../units { minus }

internal fn notice_of_minimums(agreement: Agreement) -> RoundingNotice? {
  claim tells_of_minimums(result, agreement)

  notice_of(agreement.terms.participants, agreement.roundings())
}

internal fn notice_of_shares(accounts: Accounts, cycle_index: Int) -> RoundingNotice? {
  require 0 <= cycle_index < accounts.cycles.size
  claim tells_of_shares(result, accounts, cycle_index)

  // An open cycle has no pool, so its shares have no rounding. Working that out from the plain
  // shares would take time for each pair of participants.
  if not accounts.cycles[cycle_index].is_settled { return none }
  participants = accounts.agreement_for(cycle_index).terms.participants
  notice_of(participants, accounts.share_roundings(cycle_index))
}

internal spec fn tells_of_minimums(shown: RoundingNotice?, agreement: Agreement) -> Bool {
  roundings = minus(agreement.minimums, agreement.plain_minimums)
  tells_of(shown, agreement.terms.participants, roundings)
}

internal spec fn tells_of_shares(
  shown: RoundingNotice?,
  accounts: Accounts,
  cycle_index: Int,
) -> Bool {
  opaque
  if not accounts.cycles[cycle_index].is_settled { return shown is none }
  participants = accounts.spec_agreement_for(cycle_index).terms.participants
  tells_of(shown, participants, accounts.share_roundings(cycle_index))
}
