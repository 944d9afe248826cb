// Accounts for one cycle, whose good and bad weeks are taken together.
import ./agreement {
  Agreement, better_keeps_promises, is_least_match, keeps_promises, multiple_keeps_promises,
  sum_keeps_promises,
}
import ./payroll { Payroll, pay_week }
import ./pool { are_shares, is_part, pool_of, shares_of }
import ./show { Week }
import ./units { Usd }

// One participant's part of a cycle.
pub data Line {
  share: Usd,          // Their part of the pool, by points alone.
  matched_share: Usd,  // That share, raised where a promise requires it.
  minimums: Usd,       // Their matched weekly minimum, for all the weeks.
  earned: Usd,         // The greater of the matched share and the minimums.
  paid_weekly: Usd,
  top_up: Usd,    // This brings the weekly payments up to the matched share.
  deferred: Usd,  // What the weeks deferred and the top-up didn't make good.
}

// The cash that they get for this cycle's own weeks.
pub fn Line.paid(self) -> Usd { @paid_weekly + @top_up }

pub data Cycle {
  payrolls: List<Payroll>,  // There's one for each week.
  is_settled: Bool,  // Until it is, there's no pool, since a later week could wipe out the profit.
  profit: Usd,  // A loss is negative, here and in the investors' figures.
  pool: Usd,
  lines: List<Line>,  // These are in the order of the participants.
  investors_result: Usd,
}

pub spec fn Cycle.weeks(self) -> [Week] { @payrolls.map(payroll => payroll.week) }

pub spec fn Cycle.reconciles(self) -> Bool {
  @profit == @weeks().sum(week => week.receipts - week.running_costs)
    and @lines.sum(line => line.paid_weekly + line.top_up + line.deferred) + @investors_result
      == @profit
}

// Each participant earns the greater of their share of the pool and their minimums.
pub spec fn Cycle.shares_pool(self, agreement: Agreement) -> Bool {
  participants = agreement.terms.participants
  percent = if @is_settled { agreement.terms.pool_percent.units } else { 0 }
  shares = @lines.map(line => line.share)
  is_part(@pool, max(@profit, 0), percent, 1_000_000)
    and are_shares(shares, @pool, participants)
    and is_least_match(participants, @lines.map(line => line.matched_share), shares)
    and every i, line in @lines {
      line.minimums.units == agreement.minimums[i].units * @payrolls.size
        and line.earned == max(line.matched_share, line.minimums)
    }
}

// All that's earned is paid, apart from what the weeks deferred with consent, and a share of the
// pool is never deferred.
pub spec fn Cycle.pays_what_is_earned(self, agreement: Agreement) -> Bool {
  (every payroll in @payrolls { payroll.follows(agreement) })
    and @lines.size == agreement.minimums.size
    and every i, line in @lines {
      line.paid_weekly + line.top_up + line.deferred == line.earned
        and line.paid_weekly == @payrolls.sum(payroll => payroll.payments[i].paid)
        and line.top_up == max(line.matched_share - line.paid_weekly, 0)
        and 0 <= line.deferred <= @payrolls.sum(payroll => payroll.payments[i].deferred)
    }
}

// The promises hold both for what's earned and for the cash that's paid.
pub spec fn Cycle.is_matched(self, agreement: Agreement) -> Bool {
  participants = agreement.terms.participants
  keeps_promises(participants, @lines.map(line => line.earned))
    and keeps_promises(participants, @lines.map(line => line.paid_weekly + line.top_up))
}

pub fn account_for(agreement: Agreement, weeks: [Week], is_settled: Bool) -> Cycle {
  claim result.weeks() == weeks and result.is_settled == is_settled
  claim result.reconciles()
  claim result.shares_pool(agreement)
  claim result.pays_what_is_earned(agreement)
  claim result.is_matched(agreement)

  payrolls = weeks.map(week => pay_week(agreement, week))
  paid_weekly = total_paid(agreement, payrolls)

  profit = weeks.sum(week => week.profit())
  pool = if is_settled { pool_of(profit, agreement.terms.pool_percent) } else { 0 }
  shares = shares_of(pool, agreement.terms.participants)
  matched_shares = agreement.raise(shares)

  lines = List.filled_by(shares.size, i => {
    minimums = agreement.minimums[i] * weeks.size
    earned = max(matched_shares[i], minimums)
    paid = max(matched_shares[i], paid_weekly[i])
    Line {
      share: shares[i],
      matched_share: matched_shares[i],
      minimums,
      earned,
      paid_weekly: paid_weekly[i],
      top_up: paid - paid_weekly[i],
      deferred: earned - paid,
    }
  })

  spec participants = agreement.terms.participants
  spec all_minimums = lines.map(line => line.minimums)
  proof multiple_keeps_promises(participants, agreement.minimums, weeks.size, all_minimums)
  proof better_keeps_promises(
    participants,
    matched_shares,
    all_minimums,
    lines.map(line => line.earned),
  )
  proof better_keeps_promises(
    participants,
    matched_shares,
    paid_weekly,
    lines.map(line => line.paid_weekly + line.top_up),
  )

  investors_result = profit - lines.sum(line => line.earned)
  Cycle { payrolls, is_settled, profit, pool, lines, investors_result }
}

// What these weeks paid each participant.
fn total_paid(agreement: Agreement, payrolls: [Payroll]) -> List<Usd> {
  proved require every payroll in payrolls { payroll.follows(agreement) }
  claim keeps_promises(agreement.terms.participants, result)
  claim are_totals(result, agreement, payrolls)

  var totals = List.filled(agreement.minimums.size, Usd(0))
  for at, payroll in payrolls {
    invariant keeps_promises(agreement.terms.participants, totals)
    invariant are_totals(totals, agreement, payrolls[..at])

    next = List.filled_by(totals.size, i => totals[i] + payroll.payments[i].paid)
    proof sum_keeps_promises(
      agreement.terms.participants,
      totals,
      payroll.payments.map(payment => payment.paid),
      next,
    )
    totals = next
  }

  totals
}

spec fn are_totals(totals: [Usd], agreement: Agreement, payrolls: [Payroll]) -> Bool {
  totals.size == agreement.minimums.size
    and (every payroll in payrolls { payroll.payments.size == totals.size })
    and every i, total in totals {
      total == payrolls.sum(payroll => payroll.payments[i].paid)
        and 0 <= total.units <= agreement.minimums[i].units * payrolls.size
        and (total + payrolls.sum(payroll => payroll.payments[i].deferred)).units
          == agreement.minimums[i].units * payrolls.size
    }
}
