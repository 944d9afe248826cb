// Works out a cycle's pool, and divides money among the participants.
import ./show { Participant }
import ./units { Percent, Usd }

const hundred_percent: Percent = 100

// Returns `percent` of a profit, rounded down to the cent. A loss makes an empty pool.
pub fn pool_of(profit: Usd, percent: Percent) -> Usd {
  claim is_part(result, max(profit, 0), percent.units, 1_000_000)

  part_of(max(profit, 0), percent.units, hundred_percent.units)
}

// Each share is rounded down, and the odd cents stay with the investors. Handing them out would pay
// equal points unequally, and a matching clause would then multiply the difference.
pub fn shares_of(pool: Usd, participants: [Participant]) -> List<Usd> {
  require pool >= 0
  claim are_shares(result, pool, participants)

  total = participants.sum(participant => participant.points.units)
  participants.map(participant => part_of(pool, participant.points.units, total))
}

pub spec fn are_shares(shares: [Usd], pool: Usd, participants: [Participant]) -> Bool {
  total = participants.sum(participant => participant.points.units)
  shares.size == participants.size and every i, participant in participants {
    is_part(shares[i], pool, participant.points.units, total)
  }
}

// Cuts each share to that person's cap for this many weeks. What's cut goes to no other share.
pub fn cut_to_caps(shares: [Usd], participants: [Participant], week_count: Size) -> List<Usd> {
  require shares.size == participants.size
  claim are_capped(result, shares, participants, week_count)

  List.filled_by(shares.size, i => {
    cap = participants[i].weekly_cap else return shares[i]
    min(shares[i], cap * week_count)
  })
}

pub spec fn are_capped(
  capped: [Usd],
  shares: [Usd],
  participants: [Participant],
  week_count: Int,
) -> Bool {
  capped.size == participants.size
    and shares.size == participants.size
    and every i, participant in participants {
      if participant.weekly_cap is some(cap) and cap.units * week_count < shares[i].units {
        capped[i].units == cap.units * week_count
      } else {
        capped[i] == shares[i]
      }
    }
}

// Spreads as much of `amount` as will fit over `limits`, in proportion to them and to the cent.
pub fn spread(amount: Usd, limits: [Usd]) -> List<Usd> {
  require amount >= 0, every limit in limits { limit >= 0 }
  claim is_spread(result, amount, limits)

  if amount >= limits.sum() { return limits }
  amount.split_by_weights(limits.map(limit => limit.units)) else panic("some limit is above zero")
}

// The parts add up to as much of `amount` as fits within `limits`, and each is less than a cent
// from its exact proportion.
pub spec fn is_spread(parts: [Usd], amount: Usd, limits: [Usd]) -> Bool {
  total = limits.sum().units
  fitted = min(amount.units, total)
  parts.size == limits.size and parts.sum().units == fitted and every i, part in parts {
    0 <= part <= limits[i]
      and (total == 0
        or (part.units - 1) * total < fitted * limits[i].units < (part.units + 1) * total)
  }
}

// `part` is `whole * numerator / denominator`, rounded down to the cent.
pub spec fn is_part(part: Usd, whole: Usd, numerator: Int, denominator: Int) -> Bool {
  part >= 0 and part.units * denominator <= whole.units * numerator < (part.units + 1) * denominator
}

fn part_of(whole: Usd, numerator: Int, denominator: Int) -> Usd {
  require whole >= 0, 0 <= numerator <= denominator, denominator > 0
  claim is_part(result, whole, numerator, denominator)

  whole.mul_div(numerator, denominator, :floor) else never
}
