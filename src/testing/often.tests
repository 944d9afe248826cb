// Checks that varied shows are hard enough. Without that, a change to their generator could leave
// the tests that use them with nothing hard to check.

// Expects each of `cases` to come up ten times or more over a thousand seeds. A failure lists the
// ones that are too rare.
pub fn expect_often<Case: Equal + Plain>(cases: [Case], reached_with: fn(u64) -> List<Case>) {
  var reached = List<Case>()
  for seed in 0..1000 { reached.append(reached_with(u64(seed))) }
  expect cases.filter(case => reached.count(each => each == case) < 10) == []
}
