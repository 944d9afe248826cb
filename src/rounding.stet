// The rounding that the investors are told of. Matched rates are exact and cents are whole, so a
// clause can cost more than it's worth. What it's worth is called the plain amount, and whatever is
// earned beyond that is rounding.
//
// Minimums and shares take the same three steps: `plain_amounts`, `roundings_in` and `notice_of`.
// `Agreement.roundings` and `Accounts.share_roundings` only choose which amounts go in.
import ./matching { Matcher, covers, is_as_good }
import ./promises { are_clauses_of, keeps_promises }
import ./show { Participant }
import ./units { Usd, minus }

// The investors are told of rounding once it adds this much to a week's minimums, or to a cycle's
// shares.
const notable_rounding: Usd = 1

// What exact matching adds, and for whom, in the order of the participants.
pub data RoundingNotice { total: Usd, names: List<Text> }

// Returns what the clauses themselves make `floors` worth, before exact rates force any more.
pub fn plain_amounts(matcher: Matcher, participants: [Participant], floors: [Usd]) -> List<Usd> {
  proved require are_clauses_of(matcher.clauses, participants) and floors.size == participants.size
  claim are_plain(participants, result, floors) and covers(result, floors)
  claim every amounts: [Usd] {
    if covers(amounts, floors) and keeps_promises(participants, amounts) { covers(amounts, result) }
  }

  List.filled_by(floors.size, who => plain_amount(matcher, participants, floors, who))
}

// What each participant earns beyond their plain amount.
pub fn roundings_in(earned: [Usd], plain: [Usd]) -> List<Usd> {
  proved require earned.size == plain.size
  claim result == minus(earned, plain)

  List.filled_by(earned.size, who => earned[who] - plain[who])
}

pub fn notice_of(participants: [Participant], roundings: [Usd]) -> RoundingNotice? {
  proved require roundings.size == participants.size and every each in roundings { each >= 0 }
  claim tells_of(result, participants, roundings)

  total = roundings.sum()
  if total < notable_rounding { return none }

  var names = List<Text>()
  for who, participant in participants {
    invariant names == names_with_rounding(participants, roundings, who)

    if roundings[who] > 0 { names.push(participant.name) }
  }

  RoundingNotice { total, names }
}

fn plain_amount(matcher: Matcher, participants: [Participant], floors: [Usd], who: Int) -> Usd {
  proved require are_clauses_of(matcher.clauses, participants)
  proved require floors.size == participants.size and 0 <= who < participants.size
  claim is_plain(participants, floors, who, result) and result >= floors[who]
  claim every amounts: [Usd] {
    if covers(amounts, floors) and keeps_promises(participants, amounts) { result <= amounts[who] }
  }

  prove every group: [Bool] {
    is_self_contained(participants, group) == matcher.clauses.is_self_contained(group)
  }

  prove every peer in 0..participants.size {
    leads_to(participants, who, peer) == matcher.clauses.leads_to(who, peer)
  }

  matcher.plain_amount(floors, who)
}

// The amounts are what the clauses themselves make the floors worth.
pub spec fn are_plain(participants: [Participant], amounts: [Usd], floors: [Usd]) -> Bool {
  amounts.size == participants.size
    and every who, plain in amounts { is_plain(participants, floors, who, plain) }
}

// `plain` gives `who` the rate of every floor that they lead to, and a cent less wouldn't.
pub spec fn is_plain(participants: [Participant], floors: [Usd], who: Int, plain: Usd) -> Bool {
  0 <= who < participants.size
    and floors.size == participants.size
    and (every j, peer in participants {
      if leads_to(participants, who, j) {
        is_as_good(plain, participants[who].points, floors[j], peer.points)
      }
    })
    and any j, peer in participants {
      leads_to(participants, who, j)
        and (plain.units - 1) * peer.points.units < floors[j].units * participants[who].points.units
    }
}

// `holder` is `peer`, or matches them by name, directly or through others.
pub spec fn leads_to(participants: [Participant], holder: Int, peer: Int) -> Bool {
  0 <= holder < participants.size and 0 <= peer < participants.size and every group: [Bool] {
    if is_self_contained(participants, group) and group[holder] { group[peer] }
  }
}

// Whoever is matched by someone in this group is in it too.
spec fn is_self_contained(participants: [Participant], group: [Bool]) -> Bool {
  group.size == participants.size and every i, holder in participants {
    every j, peer in participants {
      if group[i] and holder.matches.has(peer.name) { group[j] }
    }
  }
}

// There's a notice just when the roundings come to 100 cents or more.
pub spec fn tells_of(
  shown: RoundingNotice?,
  participants: [Participant],
  roundings: [Usd],
) -> Bool {
  total = roundings.sum()
  notice = shown else return total.units < 100
  total.units >= 100
    and notice.total == total
    and notice.names == names_with_rounding(participants, roundings, participants.size)
}

// Those of the first `count` participants who have any rounding.
spec fn names_with_rounding(participants: [Participant], roundings: [Usd], count: Int) -> [Text] {
  range_list(0, min(count, roundings.size))
    .filter(who => roundings[who] != 0)
    .map(who => participants[who].name)
}
