// The participants' own figures, which their statements and the investors' have in common.
import ../accounts { Accounts }
import ../lines { Line }
import ../proofs/totals { opening_adds_up, owed_after, paid_in, run_adds_up }
import ../units { Usd }

// Where one participant stands at the end of a cycle.
pub data Standing {
  name: Text,
  line: Line,
  owed_before: Usd,
  repaid: Usd,
  still_owed: Usd,
  due_at_settlement: Usd,
  paid_to_date: Usd,
}

internal fn standing_of(accounts: Accounts, cycle_index: Int, who: Int) -> Standing {
  require 0 <= cycle_index < accounts.cycles.size
  require 0 <= who < accounts.agreement.terms.participants.size
  claim result.belongs_to(accounts, cycle_index, who)

  proof opening_adds_up(accounts, cycle_index, who)

  cycle = accounts.cycles[cycle_index]
  Standing {
    name: accounts.agreement.terms.participants[who].name,
    line: cycle.lines[who],
    owed_before: cycle.opening[who].owed(),
    repaid: cycle.repaid[who],
    still_owed: cycle.closing[who].owed(),
    due_at_settlement: cycle.lines[who].top_up + cycle.repaid[who],
    paid_to_date: cycle.closing[who].received,
  }
}

// Everyone's, in the order of the participants.
internal fn standings_of(accounts: Accounts, cycle_index: Int) -> List<Standing> {
  require 0 <= cycle_index < accounts.cycles.size
  claim result.size == accounts.agreement.terms.participants.size
  claim every who, standing in result { standing.belongs_to(accounts, cycle_index, who) }

  // They add up to the cycle's own totals.
  spec cycle = accounts.cycles[cycle_index]
  claim result.sum(each => each.line.paid_weekly + each.line.top_up)
    == cycle.lines.sum(line => line.paid_weekly + line.top_up)
  claim result.sum(each => each.line.deferred) == cycle.lines.sum(line => line.deferred)
  claim result.sum(each => each.repaid) == cycle.repaid.sum()

  // With the investors' figures, they add up to the whole run's profit.
  spec so_far = accounts.cycles[..cycle_index + 1]
  spec profit = so_far.sum(each => each.profit)
  claim so_far.sum(each => each.investors_cash) + result.sum(each => each.paid_to_date) == profit
  claim so_far.sum(each => each.investors_result)
      + result.sum(each => each.paid_to_date + each.still_owed)
    == profit

  count = accounts.cycles[cycle_index].lines.size
  standings = List.filled_by(count, who => standing_of(accounts, cycle_index, who))

  proof run_adds_up(accounts, cycle_index, cycle)
  prove standings.map(standing => standing.line) == cycle.lines
  prove every who, standing in standings {
    standing.paid_to_date == cycle.closing[who].received
      and standing.still_owed == cycle.closing[who].earned - cycle.closing[who].received
  } by {
    opening_adds_up(accounts, cycle_index, who)
  }

  prove standings.sum(standing => standing.paid_to_date)
    == cycle.closing.sum(balance => balance.received)
  prove standings.sum(standing => standing.paid_to_date + standing.still_owed)
    == cycle.closing.sum(balance => balance.earned)

  standings
}

// Every figure is this participant's own. The balances are worked out here from their whole
// history, and not from the running totals that the code reads.
internal spec fn Standing.belongs_to(self, accounts: Accounts, cycle_index: Int, who: Int) -> Bool {
  cycle = accounts.cycles[cycle_index]
  earlier = accounts.cycles[..cycle_index]
  @name == accounts.agreement.terms.participants[who].name
    and @line == cycle.lines[who]
    and @repaid == cycle.repaid[who]
    and @owed_before == owed_after(earlier, who)
    and @still_owed == @owed_before + @line.deferred - @repaid
    and @still_owed >= 0
    and @due_at_settlement == @line.top_up + @repaid
    and @paid_to_date == paid_in(earlier, who) + @line.paid_weekly + @due_at_settlement
}
