// Sets what each participant earns in a cycle against what its weeks paid them.
import ./agreement { Agreement }
import ./earnings { Earnings }
import ./payroll { Payroll }
import ./pool { are_capped, are_shares }
import ./promises {
  better_keeps_promises, is_least_match, keeps_promises, multiple_keeps_promises,
  sum_keeps_promises,
}
import ./units { Usd }

// One participant's part of a cycle.
pub data Line {
  share: Usd,          // Their part of the pool, by points alone.
  capped_share: Usd,   // That share, cut to their cap for all the weeks if that's less.
  matched_share: Usd,  // The capped share, raised where a promise requires it, even past the cap.
  minimums: Usd,       // Their matched weekly minimum, for all the weeks.
  earned: Usd,         // The greater of the matched share and the minimums.
  paid_weekly: Usd,
  top_up: Usd,    // This brings the weekly payments up to the matched share.
  deferred: Usd,  // What the weeks deferred and the top-up didn't make good.
}

// The cash that they get for this cycle's own weeks.
pub fn Line.paid(self) -> Usd { @paid_weekly + @top_up }

// Each participant earns the greater of their share of the pool, capped and then matched, and their
// minimums.
pub spec fn share_pool(lines: [Line], agreement: Agreement, pool: Usd, week_count: Int) -> Bool {
  participants = agreement.terms.participants
  shares = lines.map(line => line.share)
  capped_shares = lines.map(line => line.capped_share)
  are_shares(shares, pool, participants)
    and are_capped(capped_shares, shares, participants, week_count)
    and is_least_match(participants, lines.map(line => line.matched_share), capped_shares)
    and every i, line in lines {
      line.minimums.units == agreement.minimums[i].units * week_count
        and line.earned == max(line.matched_share, line.minimums)
    }
}

// All that's earned is paid, apart from what the weeks deferred, and a share of the pool is never
// deferred.
pub spec fn pay_what_is_earned(lines: [Line], agreement: Agreement, payrolls: [Payroll]) -> Bool {
  lines.size == agreement.minimums.size
    and (every payroll in payrolls { payroll.payments.size == lines.size })
    and every i, line in lines {
      line.paid_weekly + line.top_up + line.deferred == line.earned
        and line.paid_weekly == payrolls.sum(payroll => payroll.payments[i].paid)
        and line.top_up == max(line.matched_share - line.paid_weekly, 0)
        and 0 <= line.deferred <= payrolls.sum(payroll => payroll.payments[i].deferred)
    }
}

// The promises hold both for what's earned and for the cash that's paid.
pub spec fn are_lines_matched(lines: [Line], agreement: Agreement) -> Bool {
  participants = agreement.terms.participants
  keeps_promises(participants, lines.map(line => line.earned))
    and keeps_promises(participants, lines.map(line => line.paid_weekly + line.top_up))
}

pub fn lines_for(agreement: Agreement, payrolls: [Payroll], pool: Usd) -> List<Line> {
  require pool >= 0
  proved require every payroll in payrolls { payroll.follows(agreement) }
  claim share_pool(result, agreement, pool, payrolls.size)
  claim pay_what_is_earned(result, agreement, payrolls)
  claim are_lines_matched(result, agreement)

  paid_weekly = total_paid(agreement, payrolls)
  earnings = Earnings.of(agreement, pool, payrolls.size)
  matched_shares = earnings.matched_shares
  lines = List.filled_by(matched_shares.size, i => {
    earned = earnings.earned(i)
    paid = max(matched_shares[i], paid_weekly[i])
    Line {
      share: earnings.shares[i],
      capped_share: earnings.capped_shares[i],
      matched_share: matched_shares[i],
      minimums: earnings.minimums(i),
      earned,
      paid_weekly: paid_weekly[i],
      top_up: paid - paid_weekly[i],
      deferred: earned - paid,
    }
  })

  spec participants = agreement.terms.participants
  spec all_minimums = lines.map(line => line.minimums)
  proof multiple_keeps_promises(participants, agreement.minimums, payrolls.size, all_minimums)
  proof better_keeps_promises(
    participants,
    matched_shares,
    all_minimums,
    lines.map(line => line.earned),
  )
  proof better_keeps_promises(
    participants,
    matched_shares,
    paid_weekly,
    lines.map(line => line.paid_weekly + line.top_up),
  )

  lines
}

// What these weeks paid each participant.
fn total_paid(agreement: Agreement, payrolls: [Payroll]) -> List<Usd> {
  proved require every payroll in payrolls { payroll.follows(agreement) }
  claim keeps_promises(agreement.terms.participants, result)
  claim are_totals(result, agreement, payrolls)

  var totals = List.filled(agreement.minimums.size, Usd(0))
  for payroll in payrolls {
    next = List.filled_by(totals.size, i => totals[i] + payroll.payments[i].paid)
    proof sum_keeps_promises(
      agreement.terms.participants,
      totals,
      payroll.payments.map(payment => payment.paid),
      next,
    )
    totals = next
  }

  totals
}

spec fn are_totals(totals: [Usd], agreement: Agreement, payrolls: [Payroll]) -> Bool {
  totals.size == agreement.minimums.size
    and (every payroll in payrolls { payroll.payments.size == totals.size })
    and every i, total in totals {
      total == payrolls.sum(payroll => payroll.payments[i].paid)
        and 0 <= total.units <= agreement.minimums[i].units * payrolls.size
        and (total + payrolls.sum(payroll => payroll.payments[i].deferred)).units
          == agreement.minimums[i].units * payrolls.size
    }
}
