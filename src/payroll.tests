import ./show { Terms }
import ./testing/samples { consent, sunday, weeks_with }

// Each minimum is $250 a point.
fn ann(consents: List<Consent>, matches: List<Text> = []) -> Participant {
  Participant { name: "Ann", points: 6, weekly_minimum: 1500, consents, matches }
}

fn bo(consents: List<Consent>, matches: List<Text> = []) -> Participant {
  Participant { name: "Bo", points: 2, weekly_minimum: 500, consents, matches }
}

fn payments(participants: List<Participant>, profit: Usd, week: Int = 0) -> List<Payment> {
  agreement = Agreement.new(Terms { pool_percent: 40, cycle_weeks: 4, participants })
  pay_week(agreement, Week { ..weeks_with([profit])[0], ending: sunday(week) }).payments
}

fn deferrals(participants: List<Participant>, profit: Usd, week: Int = 0) -> List<Usd> {
  payments(participants, profit, week).map(payment => payment.deferred)
}

test "only someone who consented defers, and the deferral cites the consent" {
  letter = consent(0, 0, 1000)
  expect payments([ann([letter]), bo([])], -9000) == [
    Payment { paid: 500, deferred: 1000, consent: letter },
    Payment { paid: 500, deferred: 0, consent: none },
  ]
}

test "only the shortfall is deferred, in proportion to what may be" {
  both: List<Participant> = [ann([consent(0, 0, 9999)]), bo([consent(0, 0, 500)])]
  expect deferrals(both, 2000) == [0, 0]
  expect deferrals(both, 1999.99) == [0.01, 0]
  expect deferrals(both, 1600) == [300, 100]
  expect deferrals(both, -1) == [1500, 500]
}

test "a consent covers its first and last weeks, and no others" {
  week = each(0..5)
  expected: Usd = if 1 <= week <= 3 { 700 } else { 0 }
  expect deferrals([ann([consent(1, 3, 700)])], 0, week) == [expected]
}

test "consents that overlap don't add up" {
  expect deferrals([ann([consent(0, 3, 300), consent(0, 0, 700), consent(0, 1, 400)])], 0) == [700]
}

test "of two consents with the same limit, the first listed is cited" {
  first = Consent { ..consent(1, 1, 700), record: "first" }
  second = Consent { ..consent(0, 2, 700), record: "second" }
  expect payments([ann([first, second])], 0, 1)[0].consent == first
  expect payments([ann([second, first])], 0, 1)[0].consent == second
}

test "a consent that falls between two weeks' endings covers neither" {
  from = sunday(0).plus_days(1) else panic("that's a date")
  through = sunday(1).plus_days(-1) else panic("that's a date")
  between = Consent { ..consent(0, 1, 700), from, through }
  expect deferrals([ann([between])], 0, each(0, 1)) == [0]
}

test "someone who matches another defers no more per point than they do" {
  matcher = bo([consent(0, 0, 500)], ["Ann"])
  expect deferrals([ann([]), matcher], 0) == [0, 0]
  expect deferrals([ann([consent(0, 0, 600)]), matcher], 0) == [600, 200]
}

test "what a promise keeps from being deferred is spread over the others" {
  cy = Participant { name: "Cy", points: 1, weekly_minimum: 250, consents: [consent(0, 0, 250)] }
  expect deferrals([ann([]), bo([consent(0, 0, 500)], ["Ann"]), cy], 2050) == [0, 0, 200]
}

test "a loop defers at one rate" {
  ring: List<Participant> = [ann([consent(0, 0, 1500)], ["Bo"]), bo([consent(0, 0, 500)], ["Ann"])]
  expect deferrals(ring, 1999.94) == [0.03, 0.01]
}
