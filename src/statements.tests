import ./testing/samples { cut_short, sample_show, tides }

test "a participant's statement cites the consent for each deferral" {
  expect for_participant(Accounts.of(sample_show()), 0, 0) == """
    Tides: statement for Ann
    Cycle 1: 2 weeks to 2027-01-10, settled
    Points: 6 of 8.5
    Weekly minimum: 1,500.00

    Week ending     Profit    Paid  Deferred
    2027-01-03    1,225.00  600.00    900.00  by consent of 2027-01-03: letter
    2027-01-10   -6,000.00  300.00  1,200.00  by consent of 2027-01-03: letter

    Profit or loss    -4,775.00
    Pool at 37.5%          0.00
    Share by points        0.00
    Minimums           3,000.00
    Earned             3,000.00
      for each point     500.00
      paid weekly        900.00
      top-up               0.00
      deferred         2,100.00

    Owed from earlier cycles                   0.00
    Deferred                               2,100.00
    Repaid                                     0.00
    Still owed                             2,100.00
    Due at settlement (top-up and repaid)      0.00
    Paid to date                             900.00

    """
}

test "a participant's statement shows a top-up and a repayment" {
  expect for_participant(Accounts.of(sample_show()), 1, 0).ends_with("""
    Profit or loss    34,000.00
    Pool at 37.5%     12,750.00
    Share by points    9,000.00
    Minimums           3,000.00
    Earned             9,000.00
      for each point   1,500.00
      paid weekly      3,000.00
      top-up           6,000.00
      deferred             0.00

    Owed from earlier cycles                2,100.00
    Deferred                                    0.00
    Repaid                                  2,100.00
    Still owed                                  0.00
    Due at settlement (top-up and repaid)   8,100.00
    Paid to date                           12,000.00

    """)
}

test "a statement says what matching added" {
  var show = sample_show()
  show.weeks[2].receipts += 0.05
  statement = for_participant(Accounts.of(show), 1, 1)
  expect statement.contains(
    "Matches: Ann\nWeekly minimum: 625.00, raised by matching from 400.00\n"
  )
  expect not statement.contains("Share after matching")

  show.weeks[2].receipts += 0.01
  expect for_participant(Accounts.of(show), 1, 1)
    .contains("Share by points        3,750.00\nShare after matching   3,750.01\n")
}

test "an open cycle's statement shows no pool" {
  statement = for_participant(Accounts.of(sample_show()), 2, 1)
  expect statement.contains("Cycle 3: 1 week to 2027-01-31, still open\n")
  expect not statement.contains("Pool")
}

test "points may add up to more than one person can hold" {
  var show = sample_show()
  show.terms.participants[0].points = 1000
  expect for_participant(Accounts.of(show), 0, 0).contains("Points: 1000 of 1002.5\n")
}

test "the investors' statement reconciles a loss with its deferrals" {
  expect for_investors(Accounts.of(sample_show()), 0) == """
    Tides: statement for the investors
    Cycle 1: 2 weeks to 2027-01-10, settled

    Week ending    Receipts  Running costs     Profit  Minimums paid  Deferred
    2027-01-03   501,225.00     500,000.00   1,225.00       1,225.00    900.00
    2027-01-10   494,000.00     500,000.00  -6,000.00         925.00  1,200.00
    Total        995,225.00   1,000,000.00  -4,775.00       2,150.00  2,100.00

    Participant    Earned  Paid weekly  Top-up  Deferred  Repaid  Still owed
    Ann          3,000.00       900.00    0.00  2,100.00    0.00    2,100.00
    Bo           1,250.00     1,250.00    0.00      0.00    0.00        0.00
    Total        4,250.00     2,150.00    0.00  2,100.00    0.00    2,100.00

    Profit or loss             -4,775.00
      less royalties paid       2,150.00
      less royalties deferred   2,100.00
    Investors' result          -9,025.00
      plus royalties deferred   2,100.00
      less deferrals repaid         0.00
    Investors' cash            -6,925.00

    Investors' result to date  -9,025.00
    Investors' cash to date    -6,925.00

    """
}

test "a repayment comes out of the investors' cash, and not their result" {
  expect for_investors(Accounts.of(sample_show()), 1).ends_with("""
    Participant     Earned  Paid weekly    Top-up  Deferred    Repaid  Still owed
    Ann           9,000.00     3,000.00  6,000.00      0.00  2,100.00        0.00
    Bo            3,750.00     1,250.00  2,500.00      0.00      0.00        0.00
    Total        12,750.00     4,250.00  8,500.00      0.00  2,100.00        0.00

    Profit or loss             34,000.00
      less royalties paid      12,750.00
      less royalties deferred       0.00
    Investors' result          21,250.00
      plus royalties deferred       0.00
      less deferrals repaid     2,100.00
    Investors' cash            19,150.00

    Investors' result to date  12,225.00
    Investors' cash to date    12,225.00

    """)
}

// The investors' last statement, after this many weeks of the example.
fn tides_after(week_count: Int, is_closed: Bool = false) -> Text {
  accounts = Accounts.of(cut_short(tides(), week_count, is_closed))
  for_investors(accounts, accounts.cycles.size - 1)
}

test "an open cycle ends with what's held, and what the investors would have without it" {
  expect tides_after(9).ends_with("""
    Investors' cash to date    94,511.50

    Held for top-ups and repayments            5,337.52
    Investors' result to date if settled now  89,173.98
    Investors' cash to date if settled now    89,173.98

    """)
}

test "what's held includes repayments, even if that leaves the investors short" {
  expect tides_after(6).ends_with("""
    Investors' result to date   -223.50
    Investors' cash to date    7,863.75

    Held for top-ups and repayments           10,957.51
    Investors' result to date if settled now  -3,093.76
    Investors' cash to date if settled now    -3,093.76

    """)
}

test "an open cycle has the three rows even when nothing is held" {
  expect tides_after(2).ends_with("""

    Held for top-ups and repayments                0.00
    Investors' result to date if settled now  -8,474.50
    Investors' cash to date if settled now    -6,349.50

    """)
}

test "closing the show gives the investors what they were told, and drops the three rows" {
  expect tides_after(7).ends_with("""
    Investors' cash to date    78,701.65

    Held for top-ups and repayments           32,622.67
    Investors' result to date if settled now  46,078.98
    Investors' cash to date if settled now    46,078.98

    """)
  expect tides_after(7, is_closed: true).ends_with("""
    Investors' result to date  46,078.98
    Investors' cash to date    46,078.98

    """)
}

expect per_point(100, 3) == "33.33"
expect per_point(90_000_000_000_000_000, 0.001) == "90,000,000,000,000,000,000.00"
