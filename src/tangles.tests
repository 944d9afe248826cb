// Tries loops whose points are large, odd and nearly equal, which are the slowest to settle a cent
// at a time. A test's usual limit on its steps is the check on speed, so don't raise it.
import random { Rng }
import ./accounts { Accounts }
import ./show { Participant, Show, Terms }
import ./testing/samples { consent, weeks_with }
import ./units { Amount, Points, Usd }

const week_count = 104

// Everyone in it matches the next person, and some match others too. If there's an `outsider`, one
// of them also matches that person, who isn't in the loop.
fn drawn_loop(edit rng: Rng, label: Int, outsider: Text?) -> List<Participant> {
  size = rng.between(2, 12)
  unit = if rng.chance(0.5) { 1 } else { rng.between(2, 10) }
  most = rng.between(3, 1_000_000 / unit)
  names: List<Text> = List.filled_by(size, i => "L{label}P{i}")
  var people = List.filled_by(size, i => Participant {
    name: names[i],
    points: Points.units(unit * (most - rng.below(3))),
    weekly_minimum: Amount.units(rng.below(500_000)),
    matches: names.filter(
      name => name == names[(i + 1) % size] or (name != names[i] and rng.chance(0.2))
    ),
    consents: [consent(0, week_count, Amount.units(rng.below(5_000_000)))],
  })

  if outsider is some(name) { people[0].matches.push(name) }
  people
}

// A loop has one rate, so its least payments are its points in lowest terms, some number of times.
// `peer` is the outsider's pay in cents, and their points in thousandths.
fn least_minimums(people: [Participant], peer: (Int, Int)) -> List<Int> {
  var common = 0
  for person in people { common = common.gcd(person.points.units) }

  var times = (peer.0 * common).ceil_div(peer.1)
  for person in people {
    times = max(times, (person.weekly_minimum.units * common).ceil_div(person.points.units))
  }

  people.map(person => times * person.points.units / common)
}

// Up to three loops, each of which matches someone in the one before, all listed in any order.
fn expect_to_settle(seed: u64) {
  var rng = random.new(seed)
  var participants: List<Participant> = [Participant { name: "Solo", points: 0.001 }]
  var expected = Map<Text, Int>()
  expected["Solo"] = 0
  for label in 0..rng.between(1, 3) {
    outsider = participants[participants.size - 1]
    people = drawn_loop(edit rng, label, Text(outsider.name))
    peer = (expected[outsider.name], outsider.points.units)
    for i, cents in least_minimums(people, peer) { expected[people[i].name] = cents }
    participants.extend(people)
  }

  rng.shuffle(edit participants)
  terms = Terms { pool_percent: 35, cycle_weeks: rng.between(1, 4), participants }
  weeks = weeks_with(List.filled_by(week_count, _ => Usd.units(rng.between(-99_999, 30_000_000))))
  accounts = Accounts.of(Show { title: "Tides", terms, weeks })
  expect accounts.agreement.minimums.map(minimum => minimum.units)
    == participants.map(person => expected[person.name])
}

test "two hundred shows with loops of odd points settle quickly, on their least minimums" {
  for seed in 0..200 { expect_to_settle(u64(seed)) }
}
