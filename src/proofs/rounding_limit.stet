// Proves that rounding to whole cents lets a promise add only so much to a payment.
import ../matching { covers, is_as_good }
import ../pool { is_spread }
import ../promises { is_least_match, is_no_more, keeps_promises }
import ../rounding { are_plain, leads_to }
import ../show { Participant }
import ../units { Points, Usd, minus, plus }

// Everyone's points are a multiple of `step` thousandths. That's always true of 1, and it's true of
// 250 if they're all in quarters.
pub spec fn is_step(step: Int, participants: [Participant]) -> Bool {
  step > 0 and every participant in participants { participant.points.units % step == 0 }
}

// A cent for each step of their points, or nothing if they match nobody. That's $10 a point for a
// step of 1, and 4 cents a point for quarters.
pub spec fn allowance(participant: Participant, step: Int) -> Int {
  if step <= 0 or participant.matches.size == 0 { 0 } else { participant.points.units / step }
}

// Amounts of `numerators[i] / scale` cents.
pub spec data Fractions { numerators: List<Int>, scale: Int }

// The fractions would keep every promise, and the floors are those, rounded up or down.
pub spec fn are_rounded(participants: [Participant], floors: [Usd], fractions: Fractions) -> Bool {
  exact = fractions.numerators
  scale = fractions.scale
  scale > 0
    and floors.size == participants.size
    and exact.size == participants.size
    and (every i, floor in floors {
      floor.units * scale - scale < exact[i] < floor.units * scale + scale
    })
    and every i, holder in participants {
      every j, peer in participants {
        if holder.matches.has(peer.name) {
          exact[i] * peer.points.units >= exact[j] * holder.points.units
        }
      }
    }
}

// std's `ceil_div` only takes 64 bits.
spec fn ceiling(n: Int, divisor: Int) -> Int {
  claim if divisor > 0 { (result - 1) * divisor < n <= result * divisor }

  if divisor <= 0 { 0 } else if n >= 0 { (n + divisor - 1) / divisor } else { n / divisor }
}

// The exact amount, raised to a whole number of cents for each of `steps`.
spec fn rounded_up(exact: Int, scale: Int, steps: Int) -> Int {
  steps * ceiling(exact, scale * steps)
}

// Rates compare the same way for each step as for each point.
proof fn steps_keep_order(a: Int, a_points: Points, b: Int, b_points: Points, step: Int) {
  require step > 0, a_points.units % step == 0, b_points.units % step == 0
  claim (a * b_points.units >= b * a_points.units)
    == (a * (b_points.units / step) >= b * (a_points.units / step))
}

proof fn rounding_up_keeps_order(a: Int, a_steps: Int, b: Int, b_steps: Int, scale: Int) {
  require scale > 0, a_steps > 0, b_steps > 0, a * b_steps >= b * a_steps
  claim rounded_up(a, scale, a_steps) * b_steps >= rounded_up(b, scale, b_steps) * a_steps

  a_rate = ceiling(a, scale * a_steps)
  b_rate = ceiling(b, scale * b_steps)
  prove (b_rate - 1) * scale * b_steps < b
  prove a_rate * scale * a_steps * b_steps >= a * b_steps
}

// Raising everyone with a promise to a whole number of cents for each step keeps the promises, and
// is within the allowance. The least match can be no more than that, even if caps cut the floors.
pub proof fn raise_is_small(
  participants: [Participant],
  least: [Usd],
  cut: [Usd],
  floors: [Usd],
  fractions: Fractions,
  step: Int,
) {
  require is_least_match(participants, least, cut), covers(floors, cut)
  require are_rounded(participants, floors, fractions), is_step(step, participants)
  claim every i, participant in participants {
    least[i].units <= floors[i].units + allowance(participant, step)
  }

  exact = fractions.numerators
  scale = fractions.scale
  steps = participants.map(participant => participant.points.units / step)

  // Everyone has a whole number of steps, and at least one.
  prove every i, participant in participants {
    steps[i] > 0 and steps[i] * step == participant.points.units
  }

  up = range_list(0, participants.size).map(i => rounded_up(exact[i], scale, steps[i]))
  prove every i in 0..participants.size { floors[i].units <= up[i] <= floors[i].units + steps[i] }

  prove every i in 0..participants.size {
    every j in 0..participants.size {
      if participants[i].matches.has(participants[j].name) {
        up[i] * participants[j].points.units >= up[j] * participants[i].points.units
      }
    }
  } by {
    steps_keep_order(exact[i], participants[i].points, exact[j], participants[j].points, step)
    rounding_up_keeps_order(exact[i], steps[i], exact[j], steps[j], scale)

    // That compares the rates by steps, and a promise goes by points.
    steps_keep_order(up[i], participants[i].points, up[j], participants[j].points, step)
  }

  other = range_list(0, participants.size).map(i => if participants[i].matches.size == 0 {
    cut[i]
  } else if least[i].units <= up[i] {
    least[i]
  } else {
    Usd.units(up[i])
  })

  prove keeps_promises(participants, other)
  is_no_more(participants, least, cut, other)
}

// Whatever the floors, the least match is within the allowance of what the clauses themselves make
// them worth. As above, a whole number of cents for each step would keep the promises.
pub proof fn plain_is_raised_little(
  participants: [Participant],
  least: [Usd],
  floors: [Usd],
  plain: [Usd],
  step: Int,
) {
  require is_least_match(participants, least, floors), is_step(step, participants)
  require are_plain(participants, plain, floors), covers(plain, floors)
  claim every i, participant in participants {
    least[i].units <= plain[i].units + allowance(participant, step)
  }

  steps = participants.map(participant => participant.points.units / step)
  up = range_list(0, participants.size).map(i => rounded_up(plain[i].units, 1, steps[i]))
  prove every i in 0..participants.size { plain[i].units <= up[i] <= plain[i].units + steps[i] }
  prove every i in 0..participants.size {
    every j in 0..participants.size {
      if participants[i].matches.has(participants[j].name) {
        up[i] * participants[j].points.units >= up[j] * participants[i].points.units
      }
    }
  } by {
    plain_steps_keep_promise(participants, floors, plain, i, j, step)
  }

  other = range_list(0, participants.size).map(i => if participants[i].matches.size == 0 {
    floors[i]
  } else if least[i].units <= up[i] {
    least[i]
  } else {
    Usd.units(up[i])
  })

  prove keeps_promises(participants, other)
  is_no_more(participants, least, floors, other)
}

// The peer's plain amount comes from somebody's floor, and the holder's gives that rate too.
proof fn plain_steps_keep_promise(
  participants: [Participant],
  floors: [Usd],
  plain: [Usd],
  i: Int,
  j: Int,
  step: Int,
) {
  require are_plain(participants, plain, floors), is_step(step, participants)
  require 0 <= i < participants.size, 0 <= j < participants.size
  require participants[i].matches.has(participants[j].name)

  spec holder = participants[i].points
  spec peer = participants[j].points
  spec holder_up = rounded_up(plain[i].units, 1, holder.units / step)
  spec peer_up = rounded_up(plain[j].units, 1, peer.units / step)
  claim holder_up * peer.units >= peer_up * holder.units

  prove every k, source in participants {
    if leads_to(participants, j, k)
        and (plain[j].units - 1) * source.points.units < floors[k].units * peer.units {
      holder_up * peer.units >= peer_up * holder.units
    }
  } by {
    prove leads_to(participants, i, k)
    one_rate_keeps_order(plain[i], holder, plain[j], peer, floors[k], source.points, step)
  }
}

// `a` gives at least the floor's rate, and a cent less than `b` wouldn't.
proof fn one_rate_keeps_order(
  a: Usd,
  a_points: Points,
  b: Usd,
  b_points: Points,
  floor: Usd,
  points: Points,
  step: Int,
) {
  require step > 0, a_points.units % step == 0, b_points.units % step == 0
  require is_as_good(a, a_points, floor, points)
  require (b.units - 1) * points.units < floor.units * b_points.units

  spec a_steps = a_points.units / step
  spec b_steps = b_points.units / step
  claim rounded_up(a.units, 1, a_steps) * b_points.units
    >= rounded_up(b.units, 1, b_steps) * a_points.units

  a_rate = ceiling(a.units, a_steps)
  prove a_steps > 0 and a_steps * step == a_points.units
  prove b_steps > 0 and b_steps * step == b_points.units
  prove (b.units - 1) * a_points.units < a.units * b_points.units
  prove b.units <= a_rate * b_steps
  prove ceiling(b.units, b_steps) <= a_rate
}

pub spec fn total_allowance(participants: [Participant], step: Int) -> Int {
  participants.sum(participant => allowance(participant, step))
}

// A proof's lists and numbers have no limits, but `is_least_match` only compares with real ones.
pub spec fn are_payable(amounts: [Usd]) -> Bool {
  amounts.size <= 1 << 48 and every amount in amounts { 0 <= amount.units <= Int.max_value() }
}

// The amounts that are `part / whole` of the way from one set of amounts to another.
spec data Mix { from: List<Usd>, to: List<Usd>, part: Int, whole: Int }

spec fn Mix.numerator(self, i: Int) -> Int {
  @from[i].units * (@whole - @part) + @to[i].units * @part
}

spec fn Mix.rounds_to(self, floors: [Usd]) -> Bool {
  0 <= @part <= @whole
    and @whole > 0
    and floors.size == @from.size
    and floors.size == @to.size
    and every i, floor in floors {
      floor.units * @whole - @whole < @numerator(i) < floor.units * @whole + @whole
    }
}

// `floors` is `low` with the parts added, as in a repayment, or `high` with them taken off, as in a
// deferral. Either way it's a mix of the two, which would keep the promises if it weren't rounded.
pub proof fn spread_is_raised_little(
  participants: [Participant],
  least: [Usd],
  floors: [Usd],
  low: [Usd],
  high: [Usd],
  parts: [Usd],
  amount: Usd,
  step: Int,
) {
  require keeps_promises(participants, low), keeps_promises(participants, high)
  require amount >= 0, is_spread(parts, amount, minus(high, low))
  require floors == plus(low, parts) or floors == minus(high, parts)
  require is_least_match(participants, least, floors), are_payable(least), are_payable(floors)
  require is_step(step, participants)
  claim least.sum().units <= floors.sum().units + total_allowance(participants, step)

  gaps = minus(high, low)
  part = parts.sum().units
  whole = max(gaps.sum().units, 1)
  prove every i, each in parts { 0 <= each <= gaps[i] }
  prove 0 <= parts.sum() <= gaps.sum()
  prove every each in parts { each <= parts.sum() }
  prove every i, each in parts {
    each.units * whole - whole < part * (high[i].units - low[i].units) < each.units * whole + whole
  }

  if floors == plus(low, parts) {
    mix_is_raised_little(
      participants,
      least,
      floors,
      Mix { from: low, to: high, part, whole },
      step,
    )
  } else {
    mix_is_raised_little(
      participants,
      least,
      floors,
      Mix { from: high, to: low, part, whole },
      step,
    )
  }
}

proof fn mix_is_raised_little(
  participants: [Participant],
  least: [Usd],
  floors: [Usd],
  mix: Mix,
  step: Int,
) {
  require keeps_promises(participants, mix.from), keeps_promises(participants, mix.to)
  require mix.rounds_to(floors), is_step(step, participants)
  require is_least_match(participants, least, floors), are_payable(least), are_payable(floors)
  claim least.sum().units <= floors.sum().units + total_allowance(participants, step)

  numerators = range_list(0, floors.size).map(i => mix.numerator(i))
  prove every i in 0..participants.size {
    every j in 0..participants.size {
      if participants[i].matches.has(participants[j].name) {
        numerators[i] * participants[j].points.units >= numerators[j] * participants[i].points.units
      }
    }
  } by {
    mix_keeps_order(mix, i, participants[i].points, j, participants[j].points)
  }

  fractions = Fractions { numerators, scale: mix.whole }
  raise_is_small(participants, least, floors, floors, fractions, step)
}

proof fn mix_keeps_order(mix: Mix, i: Int, points: Points, j: Int, peer_points: Points) {
  require 0 <= mix.part <= mix.whole, mix.from.size == mix.to.size
  require 0 <= i < mix.from.size, 0 <= j < mix.from.size
  require is_as_good(mix.from[i], points, mix.from[j], peer_points)
  require is_as_good(mix.to[i], points, mix.to[j], peer_points)
  claim mix.numerator(i) * peer_points.units >= mix.numerator(j) * points.units
}
