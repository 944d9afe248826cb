import ./accounts { Accounts }
import ./show { Show }
import ./units { Amount, Capitalization }

const tides: Str = embed "../examples/tides.json"

// The example, with 40% after recoupment.
pub fn tides_with(capitalization: Capitalization) -> Show {
  var show = Show.from_json(tides)
  show.terms.recoupment = Recoupment { capitalization, pool_percent: 40 }
  show
}

test "the new minimums are matched afresh, and one that's left out stays as entered" {
  var show = tides_with(40_000)
  show.terms.participants[0].recouped_minimum = 3600
  show.terms.participants[3].recouped_minimum = 300
  expect Accounts.of(show).recouped_agreement?.minimums == [3600, 1500, 450, 300]

  // Bo and Cy fall back to their own minimums, and not to what matching had made of them.
  show.terms.participants[0].recouped_minimum = 0
  show.terms.participants[3].recouped_minimum = 0
  expect Accounts.of(show).recouped_agreement?.minimums == [0, 1000, 300, 200]
}

test "the new minimums may come to a billion a week and no more, even with no weeks yet" {
  var show = tides_with(40_000)
  show.weeks = []
  show.terms.participants = [
    Participant { name: "Ann", points: 1, recouped_minimum: 500_000_000 },
    Participant { name: "Bo", points: 1, matches: ["Ann"] },
  ]
  expect Accounts.of(show) succeeds

  show.terms.participants[0].recouped_minimum = 500_000_000.01
  expect Accounts.of(show) fails :recouped_minimums_too_large
}

test "a recouped minimum needs a recoupment, even if it's zero or changes nothing" {
  var show = Show.from_json(tides)
  show.terms.participants[2].recouped_minimum = Amount(each(0, 300))
  expect Accounts.of(show) fails :no_recoupment("Cy Marsh")
}
