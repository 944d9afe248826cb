import ./show { Participant, Terms }

fn repayments(owed: [Usd], cash: Usd, bo_matches: List<Text> = []) -> List<Usd> {
  participants: List<Participant> = [
    Participant { name: "Ann", points: 1 },
    Participant { name: "Bo", points: 1, matches: bo_matches },
  ]
  agreement = Agreement.new(Terms { pool_percent: 40, cycle_weeks: 4, participants })
  balances = owed.map(amount => Balance { earned: 1000 + amount, received: 1000 })
  repay(agreement, balances, cash).map(balance => balance.received - 1000)
}

test "repayments are in proportion to what's owed, and stop there" {
  expect repayments([300, 100], 0) == [0, 0]
  expect repayments([300, 100], 200) == [150, 50]
  expect repayments([300, 100], 9999) == [300, 100]
}

test "an odd cent doesn't leave behind someone who was promised the same terms" {
  expect repayments([100, 100], 0.03) == [0.02, 0.01]
  expect repayments([100, 100], 0.03, bo_matches: ["Ann"]) == [0.02, 0.02]
}
