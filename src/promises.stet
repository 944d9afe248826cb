// What it means to keep the participants' promises, which go by name. matching.stet does the work,
// and knows people only by their positions.
import ./matching { Clauses, Matcher, Promise, covers, is_as_good }
import ./show { Participant }
import ./units { Usd }

// Everyone who was promised someone's terms, by name, gets at least that person's rate per point.
pub spec fn keeps_promises(participants: [Participant], amounts: [Usd]) -> Bool {
  amounts.size == participants.size and every i, holder in participants {
    every j, peer in participants {
      if holder.matches.has(peer.name) {
        is_as_good(amounts[i], holder.points, amounts[j], peer.points)
      }
    }
  }
}

// `amounts` pays the floors and keeps the promises, and nobody could be paid less while doing both.
pub spec fn is_least_match(participants: [Participant], amounts: [Usd], floors: [Usd]) -> Bool {
  covers(amounts, floors) and keeps_promises(participants, amounts) and every other: [Usd] {
    if covers(other, floors) and keeps_promises(participants, other) { covers(other, amounts) }
  }
}

pub fn match_floors(matcher: Matcher, participants: [Participant], floors: [Usd]) -> List<Usd> {
  proved require are_clauses_of(matcher.clauses, participants) and floors.size == participants.size
  claim is_least_match(participants, result, floors)

  matcher.raise(floors)
}

pub proof fn is_no_more(participants: [Participant], least: [Usd], floors: [Usd], other: [Usd]) {
  require is_least_match(participants, least, floors)
  require covers(other, floors), keeps_promises(participants, other)
  claim covers(other, least)
}

// Paying everyone the better of two sets of amounts keeps the promises, if both sets do.
pub proof fn better_keeps_promises(participants: [Participant], a: [Usd], b: [Usd], better: [Usd]) {
  require keeps_promises(participants, a), keeps_promises(participants, b)
  require better.size == participants.size, every i, amount in better { amount == max(a[i], b[i]) }
  claim keeps_promises(participants, better)
}

pub proof fn sum_keeps_promises(participants: [Participant], a: [Usd], b: [Usd], sums: [Usd]) {
  require keeps_promises(participants, a), keeps_promises(participants, b)
  require sums.size == participants.size, every i, amount in sums { amount == a[i] + b[i] }
  claim keeps_promises(participants, sums)
}

pub proof fn multiple_keeps_promises(
  participants: [Participant],
  once: [Usd],
  times: Int,
  multiple: [Usd],
) {
  require keeps_promises(participants, once), times >= 0
  require multiple.size == participants.size,
    every i, amount in multiple { amount.units == once[i].units * times }
  claim keeps_promises(participants, multiple)
}

pub spec fn are_clauses_of(clauses: Clauses, participants: [Participant]) -> Bool {
  clauses.points.size == participants.size
    and (every i, participant in participants { clauses.points[i] == participant.points })
    and every i, holder in participants {
      every j, peer in participants {
        clauses.promises.has(Promise { holder: i, peer: j }) == holder.matches.has(peer.name)
      }
    }
}

spec fn is_made(promise: Promise, participants: [Participant]) -> Bool {
  promise.holder < participants.size
    and promise.peer < participants.size
    and participants[promise.holder].matches.has(participants[promise.peer].name)
}

pub fn clauses_of(participants: [Participant]) -> Clauses {
  claim are_clauses_of(result, participants)

  var promises = List<Promise>()
  for i, holder in participants {
    for j, peer in participants {
      invariant every promise: Promise {
        promises.has(promise)
          == ((promise.holder < i or (promise.holder == i and promise.peer < j))
            and is_made(promise, participants))
      }

      if holder.matches.has(peer.name) { promises.push(Promise { holder: i, peer: j }) }
    }
  }

  Clauses { points: participants.map(participant => participant.points), promises }
}
