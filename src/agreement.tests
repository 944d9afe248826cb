import ./testing/samples { agreement_of }

test "a minimum is matched by the point" {
  agreement = agreement_of([
    Participant { name: "Ann", points: 6, weekly_minimum: 1500 },
    Participant { name: "Bo", points: 2.5, weekly_minimum: 100, matches: ["Ann"] },
    Participant { name: "Cy", points: 1, weekly_minimum: 100 },
  ])
  expect agreement.minimums == [1500, 625, 100]
}

test "someone who matches several people gets the best of their rates" {
  agreement = agreement_of([
    Participant { name: "Ann", points: 6, weekly_minimum: 1500 },
    Participant { name: "Bo", points: 2, matches: ["Ann", "Cy", "Ann"] },
    Participant { name: "Cy", points: 1, weekly_minimum: 300 },
  ])
  expect agreement.minimums == [1500, 600, 300]
}

test "terms with no participants, or with a doubtful name, are refused" {
  ann = Participant { name: "Ann", points: 1 }
  expect agreement_of([]) fails :no_participants
  expect agreement_of([ann, Participant { name: "ann ", points: 1 }]) fails :repeated_name("ann ")
  expect agreement_of([Participant { ..ann, matches: ["Ann"] }]) fails :matches_self("Ann")
  expect agreement_of([Participant { ..ann, matches: ["Bo"] }]) fails :unknown_peer("Ann", "Bo")
}

test "names are the same however an accent was typed, but an accent tells two apart" {
  rene = Participant { name: "Ren\u{e9}", points: 1 }
  expect agreement_of([rene, Participant { ..rene, name: "Rene\u{301}" }]) fails :repeated_name(_)
  expect agreement_of([rene, Participant { ..rene, name: "Rene" }]) succeeds
}

test "the matched minimums may come to a billion a week, and no more" {
  ann = Participant { name: "Ann", points: 1, weekly_minimum: 500_000_000 }
  bo = Participant { name: "Bo", points: 1, matches: ["Ann"] }
  expect agreement_of([ann, bo]).minimums == [500_000_000, 500_000_000]
  expect agreement_of([ann, Participant { ..bo, points: 1.001 }]) fails :minimums_too_large
}
