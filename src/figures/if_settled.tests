import ../show { Show }
import ../testing/results { last_investors_figures }
import ../testing/samples { cut_short }
import ../testing/varied { varied_show }

test "after any week, the figures if settled now are those of closing the show" {
  var repayment_count = 0
  for seed in 0..300 {
    show = varied_show(u64(seed))
    for week_count in 1..=show.weeks.size {
      so_far = cut_short(show, week_count)
      open = last_investors_figures(so_far)
      expect (open.if_settled is none) == (week_count % show.terms.cycle_weeks == 0)
      figures = open.if_settled else continue

      closed = last_investors_figures(Show { ..so_far, is_closed: true })
      expect closed.if_settled is none
      expect figures == IfSettled {
        held: closed.standings.sum(standing => standing.due_at_settlement),
        result_to_date: closed.result_to_date,
        cash_to_date: closed.cash_to_date,
      }

      expect open.cash_to_date - figures.held == figures.cash_to_date
      if closed.repaid > 0 { repayment_count += 1 }
    }
  }

  // Otherwise the shows would be too easy to tell us much.
  expect repayment_count >= 10
}
