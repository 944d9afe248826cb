// Worked examples of what the statements say of a weekly cap.
import ./show { Show }
import ./testing/results { everyones, figure, heading_of }
import ./testing/samples { tides_capped, tides_recouping }
import ./units { Amount }

test "a cap that cuts nothing adds a line after that person's minimum, and changes nothing else" {
  minimum = "Weekly minimum: 3,000.00\n"
  (cap, shown) = each((Amount(8004.29), "8,004.29"), (Amount(1_000_000_000), "1,000,000,000.00"))
  index = each(0..3)
  plain = everyones(tides_capped([]), index)
  capped = everyones(tides_capped([cap]), index)
  expect capped[0] == plain[0].replace(minimum, "{minimum}Weekly cap: {shown}\n")
  expect capped[1..] == plain[1..]
}

test "every cycle's statement has the cap, but a poor or an open one has no share after it" {
  for index in 0..3 {
    statement = everyones(tides_capped([4000]), index)[0]
    expect heading_of(statement)[3..] == ["Weekly minimum: 3,000.00", "Weekly cap: 4,000.00"]
    expect statement.contains("Share after cap") == (index == 1)
  }
}

test "the share after the cap follows the share by points, and only its owner sees a cap" {
  statements = everyones(tides_capped([4000]), 1)
  expect statements[0].contains("""
    Pool at 35%        52,027.90
    Share by points    32,017.16
    Share after cap    16,000.00
    Minimums           12,000.00
    Earned             16,000.00
    """)
  expect not statements[1..].any(statement => statement.contains("cap"))
}

test "that row can be a few cents short of the share, under the minimums, or zero" {
  (cap, share, earned) = each(
    (Amount(8004.28), "32,017.12", "32,017.12"),
    (Amount(2000), "8,000.00", "12,000.00"),
    (Amount(0), "0.00", "12,000.00"),
  )
  statement = everyones(tides_capped([cap]), 1)[0]
  expect figure(statement, "Share after cap") == share and figure(statement, "Earned") == earned
}

test "a cap of zero is shown, and pays everyone as any other cap under the minimum does" {
  index = each(0..3)
  zero = everyones(tides_capped([0]), index)
  expect heading_of(zero[0]).last() == "Weekly cap: 0.00"
  expect zero[1..] == everyones(tides_capped([2000]), index)[1..]
}

test "closing the show gives its short last cycle a share after the cap" {
  statement = everyones(Show { ..tides_capped([4000]), is_closed: true }, 2)[0]
  expect figure(statement, "Share after cap") == "4,000.00"
}

test "the cap comes just above the week of recoupment, and the net profit goes by it" {
  show = tides_recouping(50_000, caps: [4000])
  statements = everyones(show, 1)
  expect heading_of(statements[0])[1] == "Cycle 2: 3 weeks to 2027-02-14, settled"
  expect heading_of(statements[0])[4..]
    == ["Weekly cap: 4,000.00", "Recouped in the week ending 2027-02-14"]
  expect figure(statements[4], "Net profit") == "8,062.30"

  open = everyones(show, 2)[4]
  expect figure(open, "Held for top-ups and repayments") == "8,575.00"
  expect figure(open, "Net profit if settled now") == "56,162.30"
}

test "a promise that passes the cap has its row, even if it's under the share by points" {
  statement = everyones(tides_capped([6000, 2000]), 1)[1]
  expect statement.contains("""
    Share by points        13,340.48
    Share after cap         8,000.00
    Share after matching   10,000.00
    Minimums                5,000.00
    Earned                 10,000.00
    """)
}

test "a new minimum can pass a cap" {
  var show = Show { ..tides_recouping(40_000, caps: [3200]), is_closed: true }
  show.terms.participants[0].recouped_minimum = 3600
  before = everyones(show, 1)[0]
  expect heading_of(before).last() == "Recouped in the week ending 2027-02-14"
  expect figure(before, "Earned") == "9,600.00"

  after = everyones(show, 2)
  expect after[0].contains("""
    Share by points   16,320.00
    Share after cap    6,400.00
    Minimums           7,200.00
    Earned             7,200.00
    """)
  expect figure(after[1], "Earned") == "6,800.00"
  expect figure(after[4], "Net profit") == "69,362.30"
}
