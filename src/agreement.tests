import ./testing/samples { loop_of_thirds }

fn agree(participants: List<Participant>) -> Agreement {
  Agreement.new(Terms { pool_percent: 35, cycle_weeks: 4, participants })
}

test "a minimum is matched by the point" {
  agreement = agree([
    Participant { name: "Ann", points: 6, weekly_minimum: 1500 },
    Participant { name: "Bo", points: 2.5, weekly_minimum: 100, matches: ["Ann"] },
    Participant { name: "Cy", points: 1, weekly_minimum: 100 },
  ])
  expect agreement.minimums == [1500, 625, 100]
}

test "someone who matches several people gets the best of their rates" {
  agreement = agree([
    Participant { name: "Ann", points: 6, weekly_minimum: 1500 },
    Participant { name: "Bo", points: 2, matches: ["Ann", "Cy", "Ann"] },
    Participant { name: "Cy", points: 1, weekly_minimum: 300 },
  ])
  expect agreement.minimums == [1500, 600, 300]
}

test "terms with no participants, or with a doubtful name, are refused" {
  ann = Participant { name: "Ann", points: 1 }
  expect agree([]) fails :no_participants
  expect agree([ann, Participant { name: "ann ", points: 1 }]) fails :repeated_name("ann ")
  expect agree([Participant { ..ann, matches: ["Ann"] }]) fails :matches_self("Ann")
  expect agree([Participant { ..ann, matches: ["Bo"] }]) fails :unknown_peer("Ann", "Bo")
}

test "names are the same however an accent was typed, but an accent tells two apart" {
  rene = Participant { name: "Ren\u{e9}", points: 1 }
  expect agree([rene, Participant { ..rene, name: "Rene\u{301}" }]) fails :repeated_name(_)
  expect agree([rene, Participant { ..rene, name: "Rene" }]) succeeds
}

test "the matched minimums may come to a billion a week, and no more" {
  ann = Participant { name: "Ann", points: 1, weekly_minimum: 500_000_000 }
  bo = Participant { name: "Bo", points: 1, matches: ["Ann"] }
  expect agree([ann, bo]).minimums == [500_000_000, 500_000_000]
  expect agree([ann, Participant { ..bo, points: 1.001 }]) fails :minimums_too_large
}

test "a loop of thirds is rounded far past its plain minimums" {
  agreement = agree(loop_of_thirds(weekly_minimum: 500))
  expect agreement.plain_minimums == [500, 500, 500.02]
  expect agreement.minimums == [666.66, 666.66, 666.68]
}

test "a loop's rounding reaches someone who matches it, and nobody else" {
  agreement = agree([
    Participant { name: "A", points: 2.333, weekly_minimum: 2000, matches: ["B"] },
    Participant { name: "B", points: 2.334, weekly_minimum: 2000, matches: ["A"] },
    Participant { name: "C", points: 1, matches: ["A"] },
    Participant { name: "D", points: 1, weekly_minimum: 100 },
  ])
  expect agreement.roundings() == [6.38, 6.38, 2.73, 0]
}

test "a plain minimum is rounded once, however long the chain that leads to it" {
  agreement = agree([
    Participant { name: "Ann", points: 1000, matches: ["Bo"] },
    Participant { name: "Bo", points: 0.001, matches: ["Cy"] },
    Participant { name: "Cy", points: 3, weekly_minimum: 100 },
  ])
  expect agreement.plain_minimums == [33_333.34, 0.04, 100]
  expect agreement.minimums == [40_000, 0.04, 100]
}

test "a cent more on a minimum can leave the pay as it was, with less of it rounding" {
  a = Participant { name: "A", points: 1, weekly_minimum: 500.50, matches: ["B"] }
  b = Participant { name: "B", points: 1.01, matches: ["A"] }
  before = agree([a, b])
  after = agree([Participant { ..a, weekly_minimum: 500.51 }, b])
  expect before.minimums == [501, 506.01] and after.minimums == before.minimums
  expect before.roundings() == [0.50, 0.50]
  expect after.roundings() == [0.49, 0.49]
}
