// Worked examples of what the statements say before, at and after recoupment.
import ./accounts { Accounts }
import ./show { Show, Week }
import ./testing/results { everyones, figure, heading_of, investors_statement }
import ./testing/samples { cut_short, sunday, tides, tides_recouping }

const recouped_line = "Recouped in the week ending 2027-02-14"

test "before recoupment, only the investors' statement changes, by two rows at its end" {
  plain = everyones(tides(), 0)
  expect everyones(tides_recouping(40_000), 0)
    == plain[..4] + [plain[4] + "\nCapitalization   40,000.00\nStill to recoup  66,299.25\n"]
}

test "everyone's heading ends with the week, from the cycle that recoups" {
  for statement in everyones(tides_recouping(40_000), 1) {
    expect heading_of(statement)[1] == "Cycle 2: 3 weeks to 2027-02-14, settled"
    expect heading_of(statement).last() == recouped_line
  }

  for statement in everyones(tides_recouping(40_000), 2) {
    expect heading_of(statement)[1] == "Cycle 3: 2 weeks to 2027-02-28, still open"
    expect heading_of(statement).last() == recouped_line
  }
}

test "the cycle that recoups shows the old percent, and the net profit" {
  statements = everyones(tides_recouping(40_000), 1)
  expect figure(statements[0], "Pool at 35%") == "38,972.90"
  expect statements[4].ends_with("""
    Investors' result to date  46,078.98
    Investors' cash to date    46,078.98

    Capitalization  40,000.00
    Net profit       6,078.98

    """)
}

test "an open cycle's net profit is if settled now, and is that of closing the show" {
  expect investors_statement(tides_recouping(40_000), 2).ends_with("""
    Held for top-ups and repayments           16,895.00
    Investors' result to date if settled now  85,858.98
    Investors' cash to date if settled now    85,858.98

    Capitalization             40,000.00
    Net profit if settled now  45,858.98

    """)

  closed = everyones(Show { ..tides_recouping(40_000), is_closed: true }, 2)
  expect figure(closed[0], "Pool at 40%") == "26,520.00"
  expect figure(closed[4], "Net profit") == "45,858.98"
}

test "a cycle is settled as soon as the week that recoups is entered" {
  show = tides_recouping(40_000)
  so_far = cut_short(show, 7)
  expect Accounts.of(so_far).cycles.size == 2
  expect everyones(so_far, 1) == everyones(show, 1)
  expect not investors_statement(so_far, 1).contains("if settled now")
}

test "a cent of capitalization can move the week" {
  exact = investors_statement(tides_recouping(46_078.98), 1)
  expect heading_of(exact).last() == recouped_line and figure(exact, "Net profit") == "0.00"

  later = investors_statement(tides_recouping(46_078.99), 1)
  expect heading_of(later).last() == "Recouped in the week ending 2027-02-21"
  expect figure(later, "Net profit") == "24,245.01"

  open = investors_statement(tides_recouping(46_078.99), 2)
  expect figure(open, "Held for top-ups and repayments") == "6,787.52"
  expect figure(open, "Net profit if settled now") == "41,644.99"
}

test "a result to date that includes what's held hasn't recouped" {
  show = tides_recouping(94_000)
  expect not everyones(show, each(0..3)).any(statement => statement.contains("Recouped"))
  expect figure(investors_statement(show, 0), "Still to recoup") == "120,299.25"
  expect figure(investors_statement(show, 1), "Still to recoup") == "23,676.00"
  expect figure(investors_statement(show, 2), "Investors' result to date") == "94,511.50"
  expect figure(investors_statement(show, 2), "Still to recoup if settled now") == "4,826.02"
}

test "each statement shows the minimums of its own cycle" {
  var show = tides_recouping(40_000)
  show.terms.participants[0].recouped_minimum = 3600
  show.terms.participants[3].recouped_minimum = 300
  for index in 0..2 {
    expect everyones(show, index) == everyones(tides_recouping(40_000), index)
  }

  statements = everyones(show, 2)
  for who, minimum in [
    "3,600.00",
    "1,500.00, raised by matching from 1,000.00",
    "450.00, raised by matching from 300.00",
    "300.00",
  ] {
    expect statements[who].contains("\nWeekly minimum: {minimum}\n{recouped_line}\n\n")
  }

  expect figure(statements[4], "Held for top-ups and repayments") == "14,820.00"
}

test "losses after recoupment defer the new minimums, and don't bring the old terms back" {
  var show = tides_recouping(40_000)
  show.terms.participants[0].recouped_minimum = 3600
  show.weeks[7].receipts = 190_000
  show.weeks[8].receipts = 200_000
  for payroll in Accounts.of(show).cycles[2].payrolls {
    expect payroll.payments.map(payment => payment.deferred) == [1500, 625, 0, 0]
  }

  expect heading_of(investors_statement(show, 2)).last() == recouped_line
  expect figure(investors_statement(show, 2), "Net profit if settled now") == "-35,746.02"

  for week in 9..11 {
    show.weeks.push(Week { ending: sunday(week), receipts: 260_000, running_costs: 210_000 })
  }

  statements = everyones(show, 2)
  expect heading_of(statements[0])[1] == "Cycle 3: 4 weeks to 2027-03-14, settled"
  expect figure(statements[0], "Pool at 40%") == "27,800.00"
  expect statements[..4].all(statement => figure(statement, "Still owed") == "0.00")
  expect figure(statements[4], "Net profit") == "47,778.98"
}
