// What the company manager enters about a show.
import time
import unicode
import ./units { Amount, Percent, Points, Usd }

pub type Name = Text where not unicode.trim(it).is_empty(), "can't be blank"
pub type CycleWeeks = Int where it >= 1

pub data Show {
  title: Name,
  terms: Terms,
  weeks: List<Week> = [],   // Every week so far, in order.
  is_closed: Bool = false,  // A closed show settles its last cycle, even if it's a short one.
}

pub data Participant {
  name: Name,
  points: Points,
  weekly_minimum: Amount = 0,  // This is for the person, and not for each point.
  matches: List<Text> = [],    // The names of those whose rate per point they're promised.
}

pub data Terms {
  pool_percent: Percent,  // The part of a cycle's profit that goes into the pool.
  cycle_weeks: CycleWeeks,
  participants: List<Participant>,
}

// Running costs are everything but the royalties that this pool pays.
pub data Week { ending: time.Date, receipts: Amount, running_costs: Amount }

pub fn Week.profit(self) -> Usd { @receipts - @running_costs }
