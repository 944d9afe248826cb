// A show's terms, once they've been checked and their clauses have been resolved.
import ./matching { Clauses, Matcher, Promise, covers, is_as_good }
import ./problem { Problem }
import ./show { Participant, Terms, name_key }
import ./units { Amount, Usd, minus }

// Each list of amounts here is in the order of the participants.
pub type Agreement {
  pub readonly terms: Terms,
  pub readonly minimums: List<Usd>,  // The weekly minimums, raised where a promise requires it.
  pub readonly plain_minimums: List<Usd>,  // The same, before exact rates force any more rounding.
  matcher: Matcher,
}
  claim @terms.participants.size > 0
  claim are_clauses_of(@matcher.clauses, @terms.participants)
  claim is_least_match(@terms.participants, @minimums, own_minimums(@terms.participants))
  claim @minimums.sum() <= 1_000_000_000
  claim are_plain(@terms.participants, @plain_minimums, own_minimums(@terms.participants))
  claim covers(@minimums, @plain_minimums)
  claim covers(@plain_minimums, own_minimums(@terms.participants))

// Everyone who was promised someone's terms, by name, gets at least that person's rate per point.
pub spec fn keeps_promises(participants: [Participant], amounts: [Usd]) -> Bool {
  amounts.size == participants.size and every i, holder in participants {
    every j, peer in participants {
      if holder.matches.has(peer.name) {
        is_as_good(amounts[i], holder.points, amounts[j], peer.points)
      }
    }
  }
}

// `amounts` pays the floors and keeps the promises, and nobody could be paid less while doing both.
pub spec fn is_least_match(participants: [Participant], amounts: [Usd], floors: [Usd]) -> Bool {
  covers(amounts, floors) and keeps_promises(participants, amounts) and every other: [Usd] {
    if covers(other, floors) and keeps_promises(participants, other) { covers(other, amounts) }
  }
}

pub proof fn is_no_more(participants: [Participant], least: [Usd], floors: [Usd], other: [Usd]) {
  require is_least_match(participants, least, floors)
  require covers(other, floors), keeps_promises(participants, other)
  claim covers(other, least)
}

// Paying everyone the better of two sets of amounts keeps the promises, if both sets do.
pub proof fn better_keeps_promises(participants: [Participant], a: [Usd], b: [Usd], better: [Usd]) {
  require keeps_promises(participants, a), keeps_promises(participants, b)
  require better.size == participants.size, every i, amount in better { amount == max(a[i], b[i]) }
  claim keeps_promises(participants, better)
}

pub proof fn sum_keeps_promises(participants: [Participant], a: [Usd], b: [Usd], sums: [Usd]) {
  require keeps_promises(participants, a), keeps_promises(participants, b)
  require sums.size == participants.size, every i, amount in sums { amount == a[i] + b[i] }
  claim keeps_promises(participants, sums)
}

pub proof fn multiple_keeps_promises(
  participants: [Participant],
  once: [Usd],
  times: Int,
  multiple: [Usd],
) {
  require keeps_promises(participants, once), times >= 0
  require multiple.size == participants.size,
    every i, amount in multiple { amount.units == once[i].units * times }
  claim keeps_promises(participants, multiple)
}

pub spec fn own_minimums(participants: [Participant]) -> [Usd] {
  participants.map(participant => participant.weekly_minimum)
}

// The amounts are what the clauses themselves make the floors worth.
pub spec fn are_plain(participants: [Participant], amounts: [Usd], floors: [Usd]) -> Bool {
  amounts.size == participants.size
    and every who, plain in amounts { is_plain(participants, floors, who, plain) }
}

// `plain` gives `who` the rate of every floor that they lead to, and a cent less wouldn't.
pub spec fn is_plain(participants: [Participant], floors: [Usd], who: Int, plain: Usd) -> Bool {
  0 <= who < participants.size
    and floors.size == participants.size
    and (every j, peer in participants {
      if leads_to(participants, who, j) {
        is_as_good(plain, participants[who].points, floors[j], peer.points)
      }
    })
    and any j, peer in participants {
      leads_to(participants, who, j)
        and (plain.units - 1) * peer.points.units < floors[j].units * participants[who].points.units
    }
}

// `holder` is `peer`, or matches them by name, directly or through others.
pub spec fn leads_to(participants: [Participant], holder: Int, peer: Int) -> Bool {
  0 <= holder < participants.size and 0 <= peer < participants.size and every group: [Bool] {
    if is_self_contained(participants, group) and group[holder] { group[peer] }
  }
}

// Whoever is matched by someone in this group is in it too.
spec fn is_self_contained(participants: [Participant], group: [Bool]) -> Bool {
  group.size == participants.size and every i, holder in participants {
    every j, peer in participants {
      if group[i] and holder.matches.has(peer.name) { group[j] }
    }
  }
}

spec fn are_clauses_of(clauses: Clauses, participants: [Participant]) -> Bool {
  clauses.points.size == participants.size
    and (every i, participant in participants { clauses.points[i] == participant.points })
    and every i, holder in participants {
      every j, peer in participants {
        clauses.promises.has(Promise { holder: i, peer: j }) == holder.matches.has(peer.name)
      }
    }
}

// There's at least one participant, no two have the same name, and each promise names another one.
pub spec fn are_well_named(participants: [Participant]) -> Bool {
  participants.size > 0 and every i in 0..participants.size { is_well_named(participants, i) }
}

spec fn is_well_named(participants: [Participant], i: Int) -> Bool {
  holder = participants[i]
  (every j in 0..i { name_key(participants[j].name) != name_key(holder.name) })
    and every name in holder.matches {
      name != holder.name and participants.any(peer => peer.name == name)
    }
}

// There's a way to pay the minimums and keep the promises for at most $1,000,000,000 a week.
pub spec fn are_affordable(participants: [Participant]) -> Bool {
  any amounts: [Usd] {
    covers(amounts, own_minimums(participants))
      and keeps_promises(participants, amounts)
      and amounts.sum() <= 1_000_000_000
  }
}

proof fn least_is_cheapest(participants: [Participant], minimums: [Usd]) {
  require is_least_match(participants, minimums, own_minimums(participants))
  claim are_affordable(participants) == (minimums.sum() <= 1_000_000_000)
}

internal fn Agreement.new(terms: Terms) -> Agreement fails Problem {
  claim succeeds == (are_well_named(terms.participants) and are_affordable(terms.participants))
  claim if succeeds { result.terms == terms }

  check_names(terms.participants)
  matcher = Matcher(clauses_of(terms.participants))
  floors: List<Usd> = terms.participants.map(participant => participant.weekly_minimum)
  minimums = match_floors(matcher, terms.participants, floors)
  proof least_is_cheapest(terms.participants, minimums)

  var total: Amount = 0
  for minimum in minimums {
    total = Amount.of(total + minimum) else fail :minimums_too_large
  }

  plain_minimums =
    List.filled_by(floors.size, who => plain_amount(matcher, terms.participants, floors, who))
  Agreement { terms, minimums, plain_minimums, matcher }
}

// What it adds to each participant's weekly minimum to keep rates exact in whole cents.
pub fn Agreement.roundings(self) -> List<Usd> {
  claim result == minus(@minimums, @plain_minimums)

  List.filled_by(@minimums.size, who => @minimums[who] - @plain_minimums[who])
}

// Returns the smallest amounts that are at least `floors` and keep every promise.
internal fn Agreement.raise(self, floors: [Usd]) -> List<Usd> {
  require floors.size == @terms.participants.size
  claim is_least_match(@terms.participants, result, floors)

  match_floors(@matcher, @terms.participants, floors)
}

// Returns what the clauses themselves make `floors` worth, before exact rates force any more.
internal fn Agreement.plain_amounts(self, floors: [Usd]) -> List<Usd> {
  require floors.size == @terms.participants.size
  claim are_plain(@terms.participants, result, floors) and covers(result, floors)
  claim every amounts: [Usd] {
    if covers(amounts, floors) and keeps_promises(@terms.participants, amounts) {
      covers(amounts, result)
    }
  }

  List.filled_by(floors.size, who => plain_amount(@matcher, @terms.participants, floors, who))
}

fn match_floors(matcher: Matcher, participants: [Participant], floors: [Usd]) -> List<Usd> {
  proved require are_clauses_of(matcher.clauses, participants) and floors.size == participants.size
  claim is_least_match(participants, result, floors)

  matcher.raise(floors)
}

fn plain_amount(matcher: Matcher, participants: [Participant], floors: [Usd], who: Int) -> Usd {
  proved require are_clauses_of(matcher.clauses, participants)
  proved require floors.size == participants.size and 0 <= who < participants.size
  claim is_plain(participants, floors, who, result) and result >= floors[who]
  claim every amounts: [Usd] {
    if covers(amounts, floors) and keeps_promises(participants, amounts) { result <= amounts[who] }
  }

  prove every group: [Bool] {
    is_self_contained(participants, group) == matcher.clauses.is_self_contained(group)
  }

  prove every peer in 0..participants.size {
    leads_to(participants, who, peer) == matcher.clauses.leads_to(who, peer)
  }

  matcher.plain_amount(floors, who)
}

// A misspelled name would silently void a promise, so every name has to be a participant's.
fn check_names(participants: [Participant]) fails Problem {
  claim succeeds == are_well_named(participants)

  if participants.is_empty() { fail :no_participants }

  var keys = Set<Text>()
  for holder in participants {
    if not keys.add(name_key(holder.name)) { fail :repeated_name(holder.name) }
    for name in holder.matches {
      if name == holder.name { fail :matches_self(name) }
      if not participants.any(peer => peer.name == name) { fail :unknown_peer(holder.name, name) }
    }
  }
}

spec fn is_made(promise: Promise, participants: [Participant]) -> Bool {
  promise.holder < participants.size
    and promise.peer < participants.size
    and participants[promise.holder].matches.has(participants[promise.peer].name)
}

fn clauses_of(participants: [Participant]) -> Clauses {
  claim are_clauses_of(result, participants)

  var promises = List<Promise>()
  for i, holder in participants {
    for j, peer in participants {
      invariant every promise: Promise {
        promises.has(promise)
          == ((promise.holder < i or (promise.holder == i and promise.peer < j))
            and is_made(promise, participants))
      }

      if holder.matches.has(peer.name) { promises.push(Promise { holder: i, peer: j }) }
    }
  }

  Clauses { points: participants.map(participant => participant.points), promises }
}
