// The numbers that a royalty pool is made of.

pub type Usd = Decimal(2)

// An amount that the manager enters. The limit keeps every total exact, even over all the weeks
// that a date can name.
pub type Amount = Usd where 0 <= it <= 1_000_000_000

// What the investors put in.
pub type Capitalization = Usd where 0.01 <= it <= 1_000_000_000

// Only the ratios between points matter, so they needn't add up to any particular total.
pub type PointTotal = Decimal(3)
pub type Points = PointTotal where 0 < it <= 1000

pub type Percent = Decimal(4) where 0 <= it <= 100

// For claims about lists that have an amount for each participant.
pub spec fn plus(a: [Usd], b: [Usd]) -> [Usd] {
  range_list(0, min(a.size, b.size)).map(i => a[i] + b[i])
}

pub spec fn minus(a: [Usd], b: [Usd]) -> [Usd] {
  range_list(0, min(a.size, b.size)).map(i => a[i] - b[i])
}
