fn clauses(points: List<Points>, promises: List<(Size, Size)>) -> Matcher {
  Matcher(Clauses { points, promises: promises.map(((holder, peer)) => Promise { holder, peer }) })
}

test "a promise goes one way, and by the point" {
  one_way = clauses([2, 6], [(0, 1)])
  expect one_way.raise([100, 600]) == [200, 600]
  expect one_way.raise([500, 600]) == [500, 600]
}

test "a matched amount is rounded up" {
  expect clauses([1, 3], [(0, 1)]).raise([0, 100]) == [33.34, 100]
}

test "a raise passes along a chain, in whatever order it's listed" {
  expect clauses([1, 2, 3], [(0, 1), (1, 2)]).raise([0, 0, 300]) == [100, 200, 300]
  expect clauses([1, 2, 3], [(1, 2), (0, 1)]).raise([0, 0, 300]) == [100, 200, 300]
}

test "a loop settles on its best rate, and leaves others alone" {
  ring = clauses([1, 2, 0.5, 4], [(0, 1), (1, 2), (2, 0)])
  expect ring.raise([10, 10, 30, 1]) == [60, 120, 30, 1]
}

test "a loop goes up to the first rate that all of it can be paid exactly" {
  expect clauses([3, 7], [(0, 1), (1, 0)]).raise([100, 0]) == [100.02, 233.38]
  expect clauses([1000, 999.999], [(0, 1), (1, 0)]).raise([0.01, 0]) == [10_000, 9999.99]
}

test "the largest amount is matched across the widest gap in points" {
  expect clauses([1000, 0.001], [(0, 1), (1, 0)]).raise([0, 1_000_000_000])
    == [1_000_000_000_000_000, 1_000_000_000]
}
