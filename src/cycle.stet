// Accounts for one cycle, whose good and bad weeks are taken together.
import ./agreement { Agreement }
import ./balances { Balance, all_earned, all_received, are_matched, is_repayment, repay }
import ./lines { Line, are_lines_matched, lines_for, pay_what_is_earned, share_pool }
import ./payroll { Payroll, pay_week }
import ./pool { is_part, pool_of }
import ./promises { sum_keeps_promises }
import ./show { Week }
import ./units { Usd, minus }

pub data Cycle {
  payrolls: List<Payroll>,  // There's one for each week.
  is_settled: Bool,  // Until it is, there's no pool, since a later week could wipe out the profit.
  profit: Usd,  // A loss is negative, here and in the investors' figures.
  pool: Usd,
  investors_result: Usd,  // The profit, less all that was earned, whether it's paid or deferred.
  investors_cash: Usd,    // The profit, less all the cash that was paid, including repayments.

  // These are in the order of the participants.
  lines: List<Line>,
  opening: List<Balance>,
  repaid: List<Usd>,
  closing: List<Balance>,
}

pub spec fn Cycle.weeks(self) -> [Week] { @payrolls.map(payroll => payroll.week) }

pub spec fn Cycle.reconciles(self) -> Bool {
  @profit == @weeks().sum(week => week.receipts - week.running_costs)
    and @lines.sum(line => line.paid_weekly + line.top_up + line.deferred) + @investors_result
      == @profit
    and @lines.sum(line => line.paid_weekly + line.top_up) + @repaid.sum() + @investors_cash
      == @profit
}

pub spec fn Cycle.shares_pool(self, agreement: Agreement) -> Bool {
  percent = if @is_settled { agreement.terms.pool_percent.units } else { 0 }
  is_part(@pool, max(@profit, 0), percent, 1_000_000)
    and share_pool(@lines, agreement, @pool, @payrolls.size)
}

pub spec fn Cycle.pays_what_is_earned(self, agreement: Agreement) -> Bool {
  (every payroll in @payrolls { payroll.follows(agreement) })
    and pay_what_is_earned(@lines, agreement, @payrolls)
}

pub spec fn Cycle.defers_shortfalls(self, agreement: Agreement) -> Bool {
  every payroll in @payrolls { payroll.defers_shortfall(agreement) }
}

// A week's payments depend on nothing but the terms and that week.
pub spec fn Cycle.pays_each_week_alone(self, agreement: Agreement) -> Bool {
  opaque
  every payroll in @payrolls { payroll == pay_week(agreement, payroll.week) }
}

pub spec fn Cycle.is_matched(self, agreement: Agreement) -> Bool {
  are_lines_matched(@lines, agreement) and are_matched(@closing, agreement)
}

// A deferral stays owed until it's repaid, and is repaid only once.
pub spec fn Cycle.carries_deferrals(self) -> Bool {
  @opening.size == @lines.size
    and @repaid.size == @lines.size
    and @closing.size == @lines.size
    and every i, line in @lines {
      @repaid[i] >= 0
        and @closing[i].received <= @closing[i].earned
        and @closing[i].earned == @opening[i].earned + line.earned
        and @closing[i].received
          == @opening[i].received + line.paid_weekly + line.top_up + @repaid[i]
    }
}

// Deferrals are repaid before the investors get cash, but only by a settled cycle that has some
// profit left after its own payments.
pub spec fn Cycle.repays_first(self) -> Bool {
  if @is_settled and @profit > @lines.sum(line => line.paid_weekly + line.top_up) {
    @investors_cash <= 0 or every balance in @closing { balance.received == balance.earned }
  } else {
    every repaid in @repaid { repaid == 0 }
  }
}

// What a settled cycle's profit leaves after its own payments.
pub spec fn Cycle.spare_cash(self) -> Usd {
  if @is_settled {
    max(@profit - @lines.sum(line => line.paid_weekly + line.top_up), 0)
  } else {
    0
  }
}

// Only that is repaid, in proportion to what's owed, apart from what a promise then forces.
pub spec fn Cycle.repays_spare_cash(self, agreement: Agreement) -> Bool {
  received = all_received(@closing)
  is_repayment(agreement, all_earned(@closing), minus(received, @repaid), received, @spare_cash())
}

// It's exactly what `account_for` makes of these, down to who gets an odd cent.
pub spec fn Cycle.comes_from(
  self,
  agreement: Agreement,
  opening: [Balance],
  weeks: [Week],
  is_settled: Bool,
) -> Bool {
  opaque
  are_matched(opening, agreement)
    and opening.size <= 1 << 48
    and weeks.size <= 1 << 48
    and self == account_for(agreement, opening, weeks, is_settled)
}

pub fn account_for(
  agreement: Agreement,
  opening: [Balance],
  weeks: [Week],
  is_settled: Bool,
) -> Cycle {
  proved require are_matched(opening, agreement)
  claim result.opening == opening and result.weeks() == weeks and result.is_settled == is_settled
  claim result.pays_each_week_alone(agreement)
  claim result.reconciles()
  claim result.shares_pool(agreement)
  claim result.pays_what_is_earned(agreement)
  claim result.defers_shortfalls(agreement)
  claim result.is_matched(agreement)
  claim result.carries_deferrals()
  claim result.repays_first()
  claim result.repays_spare_cash(agreement)

  payrolls = weeks.map(week => pay_week(agreement, week))
  profit = weeks.sum(week => week.profit())
  pool = if is_settled { pool_of(profit, agreement.terms.pool_percent) } else { 0 }
  lines = lines_for(agreement, payrolls, pool)

  surplus = profit - lines.sum(line => line.paid())
  before = balances_after(agreement, opening, lines)
  closing = repay(agreement, before, if is_settled { max(surplus, 0) } else { 0 })
  repaid = List.filled_by(before.size, i => closing[i].received - before[i].received)
  prove all_earned(closing) == all_earned(before)
  prove minus(all_received(closing), repaid) == all_received(before)

  investors_result = profit - lines.sum(line => line.earned)
  investors_cash = surplus - repaid.sum()
  Cycle {
    payrolls,
    is_settled,
    profit,
    pool,
    investors_result,
    investors_cash,
    lines,
    opening,
    repaid,
    closing,
  }
}

// The balances once a cycle's own weeks are paid, and before anything is repaid.
fn balances_after(agreement: Agreement, opening: [Balance], lines: [Line]) -> List<Balance> {
  proved require are_matched(opening, agreement) and are_lines_matched(lines, agreement)
  proved require every line in lines { 0 <= line.paid_weekly + line.top_up <= line.earned }

  claim are_matched(result, agreement)
  claim every i, balance in result {
    balance.received == opening[i].received + lines[i].paid_weekly + lines[i].top_up
      and balance.earned == opening[i].earned + lines[i].earned
  }

  balances = List.filled_by(lines.size, i => Balance {
    received: opening[i].received + lines[i].paid(),
    earned: opening[i].earned + lines[i].earned,
  })

  spec participants = agreement.terms.participants
  proof sum_keeps_promises(
    participants,
    opening.map(balance => balance.received),
    lines.map(line => line.paid_weekly + line.top_up),
    balances.map(balance => balance.received),
  )
  proof sum_keeps_promises(
    participants,
    opening.map(balance => balance.earned),
    lines.map(line => line.earned),
    balances.map(balance => balance.earned),
  )

  balances
}
