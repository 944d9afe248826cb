// Resolves matching clauses, which promise one participant at least another's rate per point.
// Participants are known here by their positions, and a list of amounts has one for each of them.
import ./loops { are_chains, are_complete, chains_of, increments_of, is_increment }
import ./units { Points, Usd }

// The holder gets at least the peer's rate per point.
pub data Promise { holder: Size, peer: Size }

pub data Clauses { points: List<Points>, promises: List<Promise> }
  where every promise in promises { promise.holder < points.size and promise.peer < points.size }

// Compares two rates by cross-multiplying, so that nothing is rounded.
pub spec fn is_as_good(amount: Usd, points: Points, peer_amount: Usd, peer_points: Points) -> Bool {
  amount.units * peer_points.units >= peer_amount.units * points.units
}

pub spec fn Clauses.is_kept(self, promise: Promise, amounts: [Usd]) -> Bool {
  Promise { holder, peer } = promise
  is_as_good(amounts[holder], @points[holder], amounts[peer], @points[peer])
}

pub spec fn Clauses.are_kept(self, amounts: [Usd]) -> Bool {
  amounts.size == @points.size and every promise in @promises { @is_kept(promise, amounts) }
}

pub spec fn covers(amounts: [Usd], floors: [Usd]) -> Bool {
  amounts.size == floors.size and every i in 0..floors.size { amounts[i] >= floors[i] }
}

// There's no way to pay the floors and keep every promise that gives anybody less than `amounts`.
pub spec fn Clauses.is_forced(self, amounts: [Usd], floors: [Usd]) -> Bool {
  every other: [Usd] {
    if covers(other, floors) and @are_kept(other) { covers(other, amounts) }
  }
}

// Whoever is matched by someone in this group is in it too.
pub spec fn Clauses.is_self_contained(self, group: [Bool]) -> Bool {
  group.size == @points.size and every promise in @promises {
    if group[promise.holder] { group[promise.peer] }
  }
}

// `holder` is `peer`, or matches them directly or through others. So no self-contained group
// parts them.
pub spec fn Clauses.leads_to(self, holder: Int, peer: Int) -> Bool {
  0 <= holder < @points.size and 0 <= peer < @points.size and every group: [Bool] {
    if @is_self_contained(group) and group[holder] { group[peer] }
  }
}

// `amount` gives `who` the rate of every floor that they lead to, and a cent less wouldn't.
pub spec fn Clauses.is_plain(self, amount: Usd, floors: [Usd], who: Int) -> Bool {
  floors.size == @points.size
    and (every peer, floor in floors {
      if @leads_to(who, peer) { is_as_good(amount, @points[who], floor, @points[peer]) }
    })
    and any peer in 0..floors.size {
      @leads_to(who, peer)
        and (amount.units - 1) * @points[peer].units < floors[peer].units * @points[who].units
    }
}

// The least that `points` can be paid without falling below the peer's rate.
fn amount_to_match(points: Points, peer_amount: Usd, peer_points: Points) -> Usd {
  claim is_as_good(result, points, peer_amount, peer_points)
  claim (result.units - 1) * peer_points.units < peer_amount.units * points.units

  peer_amount.mul_div(points.units, peer_points.units, :ceiling)
    else panic("the limits on amounts and points keep a matched amount in range")
}

// A set of clauses, with what's known of their chains and loops.
pub type Matcher { pub readonly clauses: Clauses, chains: List<List<Bool>>, increments: List<Int> }
  claim are_chains(@chains, @clauses) and are_complete(@chains, @clauses)
  claim @increments.size == @clauses.points.size
  claim every who, increment in @increments { is_increment(@clauses, who, increment) }

pub fn Matcher.new(clauses: Clauses) -> Matcher {
  claim result.clauses == clauses

  chains = chains_of(clauses)
  increments = increments_of(clauses, chains)
  Matcher { clauses, chains, increments }
}

// What the clauses themselves make `who`'s floor worth. That's their points at the best rate among
// their own floor and those of everyone they match, directly or not, rounded up just once.
pub fn Matcher.plain_amount(self, floors: [Usd], who: Int) -> Usd {
  require floors.size == @clauses.points.size, 0 <= who < floors.size
  claim @clauses.is_plain(result, floors, who)
  claim every amounts: [Usd] {
    if covers(amounts, floors) and @clauses.are_kept(amounts) {
      floors[who] <= result <= amounts[who]
    }
  }

  points = @clauses.points
  var best = floors[who]
  for peer, floor in floors {
    if @chains[who][peer] {
      best = max(best, amount_to_match(points[who], floor, points[peer]))
    }
  }

  best
}

// Returns the smallest amounts that are at least `floors` and keep every promise.
//
// A raise goes straight to a multiple of the holder's increment, which the rest of their loop can
// match exactly. Rounding up by a cent at a time could go round a loop a million times.
//
// It can't run away, because a rate that's a whole number of cents for each thousandth of a point
// needs no rounding, and so no raise goes past one.
pub fn Matcher.raise(self, floors: [Usd]) -> List<Usd> {
  require floors.size == @clauses.points.size
  claim covers(result, floors) and @clauses.are_kept(result)
  claim @clauses.is_forced(result, floors)
  claim terminates

  spec top_rate = max(floors.map(floor => floor.units).max() else 0, 0)

  points = @clauses.points
  var amounts = copy floors
  loop {
    decreases top_rate * points.sum(each => each.units) - amounts.sum(amount => amount.units)
    invariant covers(amounts, floors) and @clauses.is_forced(amounts, floors)

    // Each round adds a cent or more, and nobody passes `top_rate`, so the rounds run out.
    invariant are_within(amounts, points, top_rate)

    proof total_is_within(amounts, points, top_rate)
    spec total_before = amounts.sum(amount => amount.units)

    var has_raised = false
    for at, promise in @clauses.promises {
      invariant amounts.sum(amount => amount.units) >= total_before + if has_raised { 1 } else { 0 }
      invariant has_raised
        or every earlier in @clauses.promises[..at] { @clauses.is_kept(earlier, amounts) }

      Promise { holder, peer } = promise
      due = amount_to_match(points[holder], amounts[peer], points[peer])
      proof match_is_within(points[holder], amounts[peer], points[peer], due, top_rate)
      if amounts[holder] < due {
        increment = @increments[holder]
        raised = Usd.units(due.units.round_up(increment))
        proof multiple_divides(increment, points[holder].units, top_rate)
        proof round_up_is_least(due.units, raised.units, top_rate * points[holder].units, increment)

        // Any way to keep the promises pays at least `due`, and in whole increments.
        prove every other: [Usd] {
          if covers(other, floors) and @clauses.are_kept(other) { other[holder] >= raised }
        } by {
          prove other[holder] >= due
        }

        amounts[holder] = raised
        has_raised = true
      }
    }

    if not has_raised { return amounts }
  }
}

// Nobody gets more than `rate` cents for each thousandth of a point.
spec fn are_within(amounts: [Usd], points: [Points], rate: Int) -> Bool {
  amounts.size == points.size
    and every i in 0..amounts.size { amounts[i].units <= rate * points[i].units }
}

proof fn total_is_within(amounts: [Usd], points: [Points], rate: Int) {
  require are_within(amounts, points, rate)
  claim amounts.sum(amount => amount.units) <= rate * points.sum(each => each.units)

  if amounts.size > 0 { total_is_within(amounts[1..], points[1..], rate) }
}

proof fn match_is_within(
  points: Points,
  peer_amount: Usd,
  peer_points: Points,
  due: Usd,
  rate: Int,
) {
  require peer_amount.units <= rate * peer_points.units
  require (due.units - 1) * peer_points.units < peer_amount.units * points.units
  claim due.units <= rate * points.units
}

proof fn multiple_divides(divisor: Int, n: Int, times: Int) {
  require divisor > 0, n % divisor == 0
  claim times * n % divisor == 0
}

proof fn round_up_is_least(due: Int, raised: Int, other: Int, increment: Int) {
  require increment > 0, raised % increment == 0, raised < due + increment
  require other % increment == 0, other >= due
  claim other >= raised
}
