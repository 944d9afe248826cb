// A show's terms, once they've been checked and their clauses have been resolved.
import ./matching { Matcher, covers }
import ./problem { Problem }
import ./promises { are_clauses_of, clauses_of, is_least_match, keeps_promises, match_floors }
import ./rounding { are_plain, plain_amounts, roundings_in }
import ./show { Participant, Terms, name_key }
import ./units { Amount, Usd, minus }

// Each list of amounts here is in the order of the participants.
pub type Agreement {
  pub readonly terms: Terms,
  pub readonly minimums: List<Usd>,  // The weekly minimums, raised where a promise requires it.
  pub readonly plain_minimums: List<Usd>,  // The same, before exact rates force any more rounding.
  matcher: Matcher,
}
  claim @terms.participants.size > 0
  claim are_clauses_of(@matcher.clauses, @terms.participants)
  claim is_least_match(@terms.participants, @minimums, own_minimums(@terms.participants))
  claim @minimums.sum() <= 1_000_000_000
  claim are_plain(@terms.participants, @plain_minimums, own_minimums(@terms.participants))
  claim covers(@minimums, @plain_minimums)
  claim covers(@plain_minimums, own_minimums(@terms.participants))

pub spec fn own_minimums(participants: [Participant]) -> [Usd] {
  participants.map(participant => participant.weekly_minimum)
}

// There's at least one participant, no two have the same name, and each promise names another one.
pub spec fn are_well_named(participants: [Participant]) -> Bool {
  participants.size > 0 and every i in 0..participants.size { is_well_named(participants, i) }
}

spec fn is_well_named(participants: [Participant], i: Int) -> Bool {
  holder = participants[i]
  (every j in 0..i { name_key(participants[j].name) != name_key(holder.name) })
    and every name in holder.matches {
      name != holder.name and participants.any(peer => peer.name == name)
    }
}

// There's a way to pay the minimums and keep the promises for at most $1,000,000,000 a week.
pub spec fn are_affordable(participants: [Participant]) -> Bool {
  any amounts: [Usd] {
    covers(amounts, own_minimums(participants))
      and keeps_promises(participants, amounts)
      and amounts.sum() <= 1_000_000_000
  }
}

proof fn least_is_cheapest(participants: [Participant], minimums: [Usd]) {
  require is_least_match(participants, minimums, own_minimums(participants))
  claim are_affordable(participants) == (minimums.sum() <= 1_000_000_000)
}

internal fn Agreement.new(terms: Terms) -> Agreement fails Problem {
  claim succeeds == (are_well_named(terms.participants) and are_affordable(terms.participants))
  claim if succeeds { result.terms == terms }

  check_names(terms.participants)
  matcher = Matcher(clauses_of(terms.participants))
  floors: List<Usd> = terms.participants.map(participant => participant.weekly_minimum)
  minimums = match_floors(matcher, terms.participants, floors)
  proof least_is_cheapest(terms.participants, minimums)

  var total: Amount = 0
  for minimum in minimums {
    total = Amount.of(total + minimum) else fail :minimums_too_large
  }

  plain_minimums = plain_amounts(matcher, terms.participants, floors)
  Agreement { terms, minimums, plain_minimums, matcher }
}

// What it adds to each participant's weekly minimum to keep rates exact in whole cents.
pub fn Agreement.roundings(self) -> List<Usd> {
  claim result == minus(@minimums, @plain_minimums)

  roundings_in(@minimums, @plain_minimums)
}

// Returns the smallest amounts that are at least `floors` and keep every promise.
internal fn Agreement.raise(self, floors: [Usd]) -> List<Usd> {
  require floors.size == @terms.participants.size
  claim is_least_match(@terms.participants, result, floors)

  match_floors(@matcher, @terms.participants, floors)
}

// Returns what the clauses themselves make `floors` worth, before exact rates force any more.
internal fn Agreement.plain_amounts(self, floors: [Usd]) -> List<Usd> {
  require floors.size == @terms.participants.size
  claim are_plain(@terms.participants, result, floors) and covers(result, floors)
  claim every amounts: [Usd] {
    if covers(amounts, floors) and keeps_promises(@terms.participants, amounts) {
      covers(amounts, result)
    }
  }

  plain_amounts(@matcher, @terms.participants, floors)
}

// A misspelled name would silently void a promise, so every name has to be a participant's.
fn check_names(participants: [Participant]) fails Problem {
  claim succeeds == are_well_named(participants)

  if participants.is_empty() { fail :no_participants }

  var keys = Set<Text>()
  for holder in participants {
    if not keys.add(name_key(holder.name)) { fail :repeated_name(holder.name) }
    for name in holder.matches {
      if name == holder.name { fail :matches_self(name) }
      if not participants.any(peer => peer.name == name) { fail :unknown_peer(holder.name, name) }
    }
  }
}
