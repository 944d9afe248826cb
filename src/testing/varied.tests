// Makes valid shows of many shapes from a seed, for the tests of several modules.
import random { Rng }
import time
import ../show { Consent, Participant, Recoupment, Show, Terms, Week }
import ../units { Amount, Capitalization, Percent, Points }

const most_cents = 100_000_000_000
const most_weeks = 16

// It has 1 to 7 people, and its amounts are in cents, in thousands of dollars or near the limit.
// Its weeks end on any day of the week in any year, and its consents start and end on any day.
pub fn varied_show(seed: u64) -> Show {
  var rng = random.new(seed)
  opening = day_after(time.Date { year: 0, month: 2, day: 1 }, rng.below(3_650_000))
  budget = pick(edit rng, [200, 2_000_000, most_cents / 10 * 9])
  participants = varied_participants(edit rng, opening, budget)

  percent = pick(edit rng, [0, 1_000_000, 375_000, rng.below(1_000_001), rng.below(200_000)])
  terms = Terms {
    pool_percent: Percent.units(percent),
    cycle_weeks: rng.between(1, 6),
    participants,
  }

  weeks = List.filled_by(
    rng.between(0, most_weeks),
    week => varied_week(edit rng, day_after(opening, 7 * week), budget),
  )
  Show { title: "Tides", terms, weeks, is_closed: rng.chance(0.5) }
}

// The same show, with a capitalization that its good weeks often reach. The new terms may be
// higher, lower or zero. Nobody's minimum passes the best old rate, which keeps the total
// affordable.
pub fn varied_show_with_recoupment(seed: u64) -> Show {
  var show = varied_show(seed), rng = random.new(~seed)
  gains = show.weeks.sum(week => max(week.profit().units, 0))
  most = (gains / pick(edit rng, [3, 10, 100])).clamp(1, most_cents)
  show.terms.recoupment = Recoupment {
    capitalization: Capitalization.units(rng.between(1, most)),
    pool_percent: Percent.units(pick(edit rng, [0, 1_000_000, 400_000, rng.below(1_000_001)])),
  }

  people = copy show.terms.participants
  for edit person in show.terms.participants {
    if rng.chance(0.3) { continue }
    peer = people[rng.below(people.size)]
    part = peer.weekly_minimum.units * person.points.units / peer.points.units
    person.recouped_minimum = Amount.units(pick(edit rng, [0, part, part, rng.between(0, part)]))
  }

  show
}

// The same show, with a cap for some or all of its people. A cap is zero, the limit, around their
// minimum, or around their part of a week's pool, so that it cuts some cycles and not others.
pub fn varied_show_with_caps(seed: u64) -> Show {
  var rng = random.new(seed +% 1_000_000)
  var show = if rng.chance(0.5) { varied_show(seed) } else { varied_show_with_recoupment(seed) }
  profit = show.weeks.sum(week => week.profit().units) / max(show.weeks.size, 1)
  pool = max(profit, 0) * show.terms.pool_percent.units / 1_000_000
  points = show.terms.participants.sum(person => person.points.units)

  // A promise restores only a part of a cut if both people's caps are above their minimums.
  are_all_between = rng.chance(0.4)
  cap_chance = if are_all_between { 1.0 } else { pick(edit rng, [0.3, 0.7, 1.0]) }
  for edit person in show.terms.participants {
    if not rng.chance(cap_chance) { continue }
    part = pool * person.points.units / points
    minimum = person.weekly_minimum.units
    between = rng.between(min(minimum, part), max(minimum, part))
    caps = [0, most_cents, minimum, rng.between(0, minimum), part, rng.between(0, part)]
    person.weekly_cap = Amount.units(if are_all_between { between } else { pick(edit rng, caps) })
  }

  show
}

// The same show, where rounding on shares is common. The first few people match one another in a
// ring, and most minimums are low enough for a share to pass them.
pub fn varied_show_with_a_loop(seed: u64) -> Show {
  var show = varied_show_with_caps(seed), rng = random.new(seed +% 2_000_000)
  ring_size = min(rng.between(2, 4), show.terms.participants.size)
  for who in 0..show.terms.participants.size {
    edit person = show.terms.participants[who]
    if ring_size > 1 and who < ring_size { person.matches.push_unique("P{(who + 1) % ring_size}") }
    if rng.chance(0.9) {
      person.weekly_minimum = Amount.units(person.weekly_minimum.units / 20)
    }
  }

  show
}

// Nobody's minimum is over their points' part of `budget`, so matching can't take the total much
// past it.
fn varied_participants(edit rng: Rng, opening: time.Date, budget: Int) -> List<Participant> {
  points = varied_points(edit rng)
  match_chance = pick(edit rng, [0.0, 0.15, 0.3, 0.5])

  // Someone who matches another can only defer if both have consented.
  fewest_consents = pick(edit rng, [0, 3])
  List.filled_by(points.size, who => {
    part = budget * points[who] / points.sum()
    Participant {
      name: "P{who}",
      points: Points.units(points[who]),
      weekly_minimum: Amount.units(pick(edit rng, [0, part, part, rng.between(0, part)])),
      matches: List
        .filled_by(points.size, peer => peer)
        .filter(peer => peer != who and rng.chance(match_chance))
        .map(peer => "P{peer}"),
      consents: List.filled_by(
        rng.between(fewest_consents, 5),
        number => varied_consent(edit rng, opening, part, "letter {number} of P{who}"),
      ),
    }
  })
}

// These are in thousandths. A show's points are in quarters, hundredths or thousandths, and now and
// then someone has the fewest or the most that are allowed.
fn varied_points(edit rng: Rng) -> List<Int> {
  step = pick(edit rng, [250, 10, 1])
  List.filled_by(rng.between(1, 7), _ => if rng.chance(0.1) {
    pick(edit rng, [1, 1_000_000])
  } else {
    step * rng.between(1, 60)
  })
}

fn varied_consent(edit rng: Rng, opening: time.Date, part: Int, record: Str) -> Consent {
  from = day_after(opening, rng.between(-20, 40))
  Consent {
    from,
    through: day_after(from, pick(edit rng, [0, rng.below(14), rng.below(99), rng.below(99)])),
    weekly_limit: Amount.units(pick(edit rng, [most_cents, part / 2, rng.between(0, part)])),
    signed: day_after(from, -rng.below(10)),
    record,
  }
}

// Most weeks are near enough to the minimums that they defer or repay a part, and not all or none.
fn varied_week(edit rng: Rng, ending: time.Date, budget: Int) -> Week {
  best = pick(edit rng, [0, budget, budget, min(4 * budget, most_cents)])
  profit = rng.between(-budget / 4, best)
  both = rng.between(0, min(10 * budget, most_cents - profit.abs()))
  Week {
    ending,
    receipts: Amount.units(both + max(profit, 0)),
    running_costs: Amount.units(both + max(-profit, 0)),
  }
}

fn pick<T: Copy + Plain>(edit rng: Rng, choices: [T]) -> T { choices[rng.below(choices.size)] }

fn day_after(date: time.Date, days: Int) -> time.Date {
  date.plus_days(days) else panic("the tests' dates are in range")
}
