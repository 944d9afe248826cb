// Accounts for one cycle, whose good and bad weeks are taken together.
import ./agreement {
  Agreement, better_keeps_promises, is_least_match, keeps_promises, multiple_keeps_promises,
}
import ./pool { are_shares, is_part, pool_of, shares_of }
import ./show { Week }
import ./units { Usd }

// One participant's part of a cycle.
pub data Line {
  share: Usd,          // Their part of the pool, by points alone.
  matched_share: Usd,  // That share, raised where a promise requires it.
  minimums: Usd,       // Their matched weekly minimum, for all the weeks.
  earned: Usd,         // The greater of the matched share and the minimums.
  paid_weekly: Usd,
  top_up: Usd,  // This is paid when the cycle is settled.
}

// The cash that they get for this cycle's own weeks.
pub fn Line.paid(self) -> Usd { @paid_weekly + @top_up }

pub data Cycle {
  weeks: List<Week>,
  is_settled: Bool,  // Until it is, there's no pool, since a later week could wipe out the profit.
  profit: Usd,       // A loss is negative, here and in the investors' figures.
  pool: Usd,
  lines: List<Line>,  // These are in the order of the participants.
  investors_result: Usd,
}

pub spec fn Cycle.reconciles(self) -> Bool {
  @profit == @weeks.sum(week => week.receipts - week.running_costs)
    and @lines.sum(line => line.paid_weekly + line.top_up) + @investors_result == @profit
}

pub spec fn Cycle.follows(self, agreement: Agreement) -> Bool {
  participants = agreement.terms.participants
  shares = @lines.map(line => line.share)
  @lines.size == participants.size
    and (if @is_settled {
      is_part(@pool, max(@profit, 0), agreement.terms.pool_percent.units, 1_000_000)
    } else {
      @pool == 0
    })
    and are_shares(shares, @pool, participants)
    and is_least_match(participants, @lines.map(line => line.matched_share), shares)
    and every i, line in @lines {
      line.minimums.units == agreement.minimums[i].units * @weeks.size
        and line.earned == max(line.matched_share, line.minimums)
        and line.paid_weekly + line.top_up == line.earned
        and line.top_up >= 0
    }
}

pub fn account_for(agreement: Agreement, weeks: [Week], is_settled: Bool) -> Cycle {
  claim result.weeks == weeks and result.is_settled == is_settled
  claim result.reconciles()
  claim result.follows(agreement)
  claim keeps_promises(agreement.terms.participants, result.lines.map(line => line.earned))

  profit = weeks.sum(week => week.profit())
  pool = if is_settled { pool_of(profit, agreement.terms.pool_percent) } else { 0 }
  shares = shares_of(pool, agreement.terms.participants)
  matched_shares = agreement.raise(shares)

  lines = List.filled_by(shares.size, i => {
    minimums = agreement.minimums[i] * weeks.size
    earned = max(matched_shares[i], minimums)
    Line {
      share: shares[i],
      matched_share: matched_shares[i],
      minimums,
      earned,
      paid_weekly: minimums,
      top_up: earned - minimums,
    }
  })

  spec participants = agreement.terms.participants
  spec all_minimums = lines.map(line => line.minimums)
  proof multiple_keeps_promises(participants, agreement.minimums, weeks.size, all_minimums)
  proof better_keeps_promises(
    participants,
    matched_shares,
    all_minimums,
    lines.map(line => line.earned),
  )

  investors_result = profit - lines.sum(line => line.earned)
  Cycle { weeks, is_settled, profit, pool, lines, investors_result }
}
