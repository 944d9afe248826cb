// Builds the shows that worked examples start from, and their parts. This folder has every helper
// that the tests of several modules share.
import time
import ../agreement { Agreement }
import ../show { Consent, CycleWeeks, Participant, Recoupment, Show, Terms, Week }
import ../units { Amount, Capitalization, Percent, Usd }

pub const tides_json: Str = embed "../../examples/tides.json"

// Week 0 ends on Sunday, January 3, 2027.
pub fn sunday(week: Int) -> time.Date {
  time.Date.of(2027, 1, 3)?.plus_days(7 * week) else panic("the tests' dates are in range")
}

// Consecutive weeks from week 0, with these profits.
pub fn weeks_with(profits: [Usd]) -> List<Week> {
  List.filled_by(profits.size, i => Week {
    ending: sunday(i),
    receipts: Amount(500_000 + profits[i]),
    running_costs: 500_000,
  })
}

pub fn consent(first_week: Int, last_week: Int, weekly_limit: Amount) -> Consent {
  Consent {
    from: sunday(first_week),
    through: sunday(last_week),
    weekly_limit,
    signed: sunday(first_week),
    record: "letter",
  }
}

// A running show with a week for each profit.
pub fn simple_show(
  participants: List<Participant>,
  profits: [Usd],
  pool_percent: Percent = 35,
  cycle_weeks: CycleWeeks = 4,
) -> Show {
  terms = Terms { pool_percent, cycle_weeks, participants }
  Show { title: "Tides", terms, weeks: weeks_with(profits) }
}

pub fn agreement_of(participants: List<Participant>) -> Agreement {
  Agreement.new(simple_show(participants, []).terms)
}

// A, B and C all match one another, so their rates are exact only at multiples of 1,000.00 in all.
pub fn loop_of_thirds(weekly_minimum: Amount = 0, weekly_cap: Amount? = none) -> List<Participant> {
  [
    Participant { name: "A", points: 33.333, weekly_minimum, weekly_cap, matches: ["B", "C"] },
    Participant { name: "B", points: 33.333, weekly_minimum, weekly_cap, matches: ["A", "C"] },
    Participant { name: "C", points: 33.334, weekly_minimum, weekly_cap, matches: ["A", "B"] },
  ]
}

// A poor cycle, a good one and an open one. Bo is promised Ann's terms, and Ann consents to defer.
pub fn sample_show() -> Show {
  participants: List<Participant> = [
    Participant { name: "Ann", points: 6, weekly_minimum: 1500, consents: [consent(0, 1, 1200)] },
    Participant { name: "Bo", points: 2.5, weekly_minimum: 400, matches: ["Ann"] },
  ]
  simple_show(
    participants,
    [1225, -6000, 50_000, -16_000, 9000],
    pool_percent: 37.5,
    cycle_weeks: 2,
  )
}

// The example in README.md. It has a poor cycle of four weeks, a good one, and one more week.
pub fn tides() -> Show { Show.from_json(tides_json) }

// Tides, with these caps for Ann, Bo, Cy and Di, as far as they go.
pub fn tides_capped(caps: [Amount?]) -> Show {
  var show = tides()
  for who, cap in caps { show.terms.participants[who].weekly_cap = cap }
  show
}

// Tides, with 40% after recoupment.
pub fn tides_recouping(capitalization: Capitalization, caps: List<Amount?> = []) -> Show {
  var show = tides_capped(caps)
  show.terms.recoupment = Recoupment { capitalization, pool_percent: 40 }
  show
}

// The show as it stood after this many weeks.
pub fn cut_short(show: Show, week_count: Int, is_closed: Bool = false) -> Show {
  Show { ..show, weeks: show.weeks[..week_count], is_closed }
}
