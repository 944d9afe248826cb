// What each participant earns from a cycle's pool. A cycle's lines and the search for the week of
// recoupment both get it from here.
import ./agreement { Agreement }
import ./pool { are_capped, are_shares, cut_to_caps, shares_of }
import ./promises { is_least_match }
import ./units { Usd }

// Each list is in the order of the participants. `Line` in lines.stet describes the amounts.
pub data Earnings {
  shares: List<Usd>,
  capped_shares: List<Usd>,
  matched_shares: List<Usd>,
  weekly_minimums: [Usd],
  week_count: Size,
}

// It needs no week's payments, so it takes no longer for a long cycle than for a short one.
pub fn Earnings.of(agreement: Agreement, pool: Usd, week_count: Size) -> Earnings {
  require pool >= 0
  claim result.come_from(agreement, pool, week_count)

  shares = shares_of(pool, agreement.terms.participants)

  // Matching comes last, since a cap that came after it could break a promise.
  capped_shares = cut_to_caps(shares, agreement.terms.participants, week_count)
  matched_shares = agreement.raise(capped_shares)
  Earnings {
    shares,
    capped_shares,
    matched_shares,
    weekly_minimums: agreement.minimums,
    week_count,
  }
}

// These two aren't lists, since the search would have to build them for every week.
pub fn Earnings.minimums(self, who: Int) -> Usd { @weekly_minimums[who] * @week_count }
pub fn Earnings.earned(self, who: Int) -> Usd { max(@matched_shares[who], @minimums(who)) }

pub fn Earnings.total(self) -> Usd {
  proved require @weekly_minimums.size == @matched_shares.size
  claim result.units == @cents_of_first(@matched_shares.size)

  var total: Usd = 0
  for who in 0..@matched_shares.size { total += @earned(who) }

  total
}

// What the first `count` participants earn in all.
pub spec fn Earnings.cents_of_first(self, count: Int) -> Int {
  range_list(0, count)
    .sum(who => max(@matched_shares[who].units, @weekly_minimums[who].units * @week_count))
}

pub spec fn Earnings.come_from(self, agreement: Agreement, pool: Usd, week_count: Int) -> Bool {
  participants = agreement.terms.participants
  are_shares(@shares, pool, participants)
    and are_capped(@capped_shares, @shares, participants, week_count)
    and is_least_match(participants, @matched_shares, @capped_shares)
    and @weekly_minimums == agreement.minimums
    and @week_count == week_count
}
