// The quantities that the rules are written in. Their limits are far above a real carrier's, and
// keep a month's sums inside an Int.

pub const max_minutes = 100_000_000

pub type Minutes = Int where 0 <= it <= max_minutes, "must be from 0 to 100,000,000"

// Bills are in whole cents, but a minute often costs a fraction of one.
pub type Usd = Decimal(2)
pub type FineUsd = Decimal(5)

pub type Price = FineUsd where 0 <= it <= 100, "must be from 0 to 100"

// A score for how good a route's calls are, where 100 is best.
pub type Quality = Int where 0 <= it <= 100, "must be from 0 to 100"

// The first digits of an international number, which has 15 at most.
pub type Prefix = Text
  where 1 <= it.size <= 15 and it.bytes.all(b => b.is_digit()), "must be 1 to 15 digits"

pub type Name = Text where 1 <= it.size <= 120, "must be a short name"

// Rounds to the nearest cent, and half a cent up.
pub fn to_cents(amount: FineUsd) -> Usd {
  require amount >= 0
  claim amount.units - 500 < result.units * 1000 <= amount.units + 500

  Usd.units((amount.units + 500) / 1000)
}

expect to_cents(0.00499) == 0.00
expect to_cents(0.00500) == 0.01
expect to_cents(12.34449) == 12.34
