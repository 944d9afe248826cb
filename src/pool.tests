test "the pool is rounded down, and is empty after a loss" {
  expect pool_of(100_000, 35) == 35_000
  expect pool_of(0.99, 37.5) == 0.37
  expect pool_of(-5000, 35) == 0
  expect pool_of(12.34, 100) == 12.34
}

test "equal points get equal shares" {
  three = ["Ann", "Bo", "Cy"].map(name => Participant { name, points: 1.5 })
  expect shares_of(100, three) == [33.33, 33.33, 33.33]
}

test "shares go by points" {
  two = [Participant { name: "Ann", points: 6 }, Participant { name: "Bo", points: 0.25 }]
  expect shares_of(1000, two) == [960, 40]
}

test "an amount is spread to the cent, and never past a limit" {
  expect spread(1, [5, 5, 5]) == [0.34, 0.33, 0.33]
  expect spread(30, [40, 0, 20]) == [20, 0, 10]
  expect spread(100, [40, 0, 20]) == [40, 0, 20]
  expect spread(each(0, 5), [0, 0]) == [0, 0]
}
