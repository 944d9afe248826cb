// Finds the loops among the promises. Everyone in a loop has exactly the same rate per point, and
// is paid in whole cents, so only some amounts are possible. With 3 and 7 points they go up by 3
// and 7 cents at a time.
import ./matching { Clauses, is_as_good }
import ./units { Usd }

// Every way to keep the promises pays `who` a multiple of `increment` cents.
pub spec fn is_increment(clauses: Clauses, who: Int, increment: Int) -> Bool {
  increment > 0 and clauses.points[who].units % increment == 0 and every amounts: [Usd] {
    if clauses.are_kept(amounts) { amounts[who].units % increment == 0 }
  }
}

// Returns each person's points in lowest terms with the rest of their loop's. That's 1 for someone
// who's in no loop.
pub fn increments_of(clauses: Clauses, chains: [List<Bool>]) -> List<Int> {
  proved require are_chains(chains, clauses)
  claim result.size == clauses.points.size
  claim every who, increment in result { is_increment(clauses, who, increment) }

  List.filled_by(clauses.points.size, who => increment_of(clauses, chains, who))
}

fn increment_of(clauses: Clauses, chains: [List<Bool>], who: Int) -> Int {
  require 0 <= who < clauses.points.size
  proved require are_chains(chains, clauses)
  claim is_increment(clauses, who, result)

  points = clauses.points[who].units
  var common = points
  for other, other_points in clauses.points {
    // `common` is a part of their points that's always paid a whole number of cents.
    invariant common > 0 and points % common == 0 and pays_whole_cents(clauses, who, common)

    if chains[who][other] and chains[other][who] {
      proof loop_pays_whole_cents(clauses, who, other, common)
      common = common.gcd(other_points.units)
    }
  }

  proof whole_cents_give_increment(clauses, who, common)
  points / common
}

// However the promises are kept, this many thousandths of a point come to a whole number of cents
// at `who`'s rate.
spec fn pays_whole_cents(clauses: Clauses, who: Int, thousandths: Int) -> Bool {
  every amounts: [Usd] {
    if clauses.are_kept(amounts) {
      amounts[who].units * thousandths % clauses.points[who].units == 0
    }
  }
}

// `other` is paid whole cents at the same rate, so what their points have in common would be too.
proof fn loop_pays_whole_cents(clauses: Clauses, who: Int, other: Int, common: Int) {
  require 0 <= who < clauses.points.size, 0 <= other < clauses.points.size
  require is_chain(clauses, who, other), is_chain(clauses, other, who)

  spec points = clauses.points[who].units
  spec other_points = clauses.points[other].units

  require 0 < common <= points, points % common == 0, pays_whole_cents(clauses, who, common)

  spec next = common.gcd(other_points)
  claim points % next == 0 and pays_whole_cents(clauses, who, next)

  prove every amounts: [Usd] {
    if clauses.are_kept(amounts) { amounts[who].units * next % points == 0 }
  } by {
    gcd_divides(points, amounts[who].units, common, other_points)
  }
}

proof fn whole_cents_give_increment(clauses: Clauses, who: Int, common: Int) {
  require 0 <= who < clauses.points.size

  spec points = clauses.points[who].units

  require common > 0, points % common == 0, pays_whole_cents(clauses, who, common)

  claim is_increment(clauses, who, points / common)

  increment = points / common
  prove points == increment * common and increment > 0
}

// This follows Euclid's algorithm.
proof fn gcd_divides(divisor: Int, n: Int, a: Int, b: Int) {
  require divisor > 0, 0 < a <= 1_000_000, 0 <= b <= 1_000_000
  require n * a % divisor == 0, n * b % divisor == 0
  claim n * a.gcd(b) % divisor == 0
  decreases b

  if b > 0 {
    gcd_divides(divisor, n, b, a % b)

    // What divides `b` and the remainder divides `a` too.
    sum_divides(b.gcd(a % b), a % b, b, a / b)
  }
}

proof fn sum_divides(divisor: Int, a: Int, b: Int, times: Int) {
  require divisor > 0, a % divisor == 0, b % divisor == 0
  claim (a + times * b) % divisor == 0
}

// Every way to keep the promises gives `holder` at least `peer`'s rate.
spec fn is_chain(clauses: Clauses, holder: Int, peer: Int) -> Bool {
  every amounts: [Usd] {
    if clauses.are_kept(amounts) {
      is_as_good(amounts[holder], clauses.points[holder], amounts[peer], clauses.points[peer])
    }
  }
}

pub spec fn are_chains(chains: [List<Bool>], clauses: Clauses) -> Bool {
  count = clauses.points.size
  chains.size == count and every holder in 0..count {
    chains[holder].size == count and every peer in 0..count {
      if chains[holder][peer] {
        is_chain(clauses, holder, peer) and clauses.leads_to(holder, peer)
      }
    }
  }
}

// No chain is left out.
pub spec fn are_complete(chains: [List<Bool>], clauses: Clauses) -> Bool {
  count = clauses.points.size
  is_square(chains, count) and every holder in 0..count {
    every peer in 0..count {
      if clauses.leads_to(holder, peer) { chains[holder][peer] }
    }
  }
}

spec fn is_square(chains: [List<Bool>], count: Int) -> Bool {
  chains.size == count and every row in chains { row.size == count }
}

// Everyone leads to themselves, and to those whom they match directly.
spec fn has_promises(chains: [List<Bool>], clauses: Clauses) -> Bool {
  is_square(chains, clauses.points.size)
    and (every who in 0..chains.size { chains[who][who] })
    and every promise in clauses.promises { chains[promise.holder][promise.peer] }
}

// Two chains that meet at any of the first `done` people have been joined.
spec fn are_joined(chains: [List<Bool>], done: Int) -> Bool {
  count = chains.size
  is_square(chains, count) and done <= count and every via in 0..done {
    every holder in 0..count {
      every peer in 0..count {
        if chains[holder][via] and chains[via][peer] { chains[holder][peer] }
      }
    }
  }
}

// `chains` is `before` with the chains that meet at `via` joined, up to this row and column.
spec fn is_extended(
  chains: [List<Bool>],
  before: [List<Bool>],
  via: Int,
  row: Int,
  column: Int,
) -> Bool {
  count = before.size
  is_square(chains, count)
    and is_square(before, count)
    and 0 <= via < count
    and every holder in 0..count {
      every peer in 0..count {
        is_done = holder < row or (holder == row and peer < column)
        chains[holder][peer]
          == (before[holder][peer] or (is_done and before[holder][via] and before[via][peer]))
      }
    }
}

// `result[holder][peer]` says whether they're one person, or promises lead from one to the other,
// directly or not.
pub fn chains_of(clauses: Clauses) -> List<List<Bool>> {
  claim are_chains(result, clauses) and are_complete(result, clauses)

  count = clauses.points.size
  var chains = List.filled_by(count, holder => List.filled_by(count, peer => peer == holder))
  for promise in clauses.promises { chains[promise.holder][promise.peer] = true }

  for via in 0..count {
    invariant are_chains(chains, clauses) and has_promises(chains, clauses)
    invariant are_joined(chains, via)

    spec before = chains
    for holder in 0..count {
      invariant is_extended(chains, before, via, holder, 0)

      if not chains[holder][via] { continue }
      for peer in 0..count {
        invariant is_extended(chains, before, via, holder, peer)

        if chains[via][peer] { chains[holder][peer] = true }
      }
    }
  }

  // Each row is now a self-contained group, so it has everyone that its holder leads to.
  prove every holder in 0..count { clauses.is_self_contained(chains[holder]) }
  chains
}
