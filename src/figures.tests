import ./show { Show }
import ./testing/varied { varied_show }

fn last_statement(show: Show) -> InvestorsStatement {
  accounts = Accounts.of(show)
  InvestorsStatement.of(accounts, accounts.cycles.size - 1)
}

test "after any week, the figures if settled now are those of closing the show" {
  var repayment_count = 0
  for seed in 0..300 {
    show = varied_show(u64(seed))
    for week_count in 1..=show.weeks.size {
      so_far = Show { ..show, weeks: show.weeks[..week_count], is_closed: false }
      open = last_statement(so_far)
      expect (open.if_settled is none) == (week_count % show.terms.cycle_weeks == 0)
      figures = open.if_settled else continue

      closed = last_statement(Show { ..so_far, is_closed: true })
      expect closed.if_settled is none
      expect figures == IfSettled {
        held: closed.standings.sum(standing => standing.due_at_settlement),
        result_to_date: closed.result_to_date,
        cash_to_date: closed.cash_to_date,
      }

      expect open.cash_to_date - figures.held == figures.cash_to_date
      if closed.repaid > 0 { repayment_count += 1 }
    }
  }

  // Otherwise the shows would be too easy to tell us much.
  expect repayment_count >= 10
}
