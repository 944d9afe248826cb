// The numbers that a royalty pool is made of.

pub type Usd = Decimal(2)

// An amount that the manager enters. The limit keeps every total exact, even over all the weeks
// that a date can name.
pub type Amount = Usd where 0 <= it <= 1_000_000_000

// Only the ratios between points matter, so they needn't add up to any particular total.
pub type Points = Decimal(3) where 0 < it <= 1000

pub type Percent = Decimal(4) where 0 <= it <= 100
