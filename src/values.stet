// The values that come in from outside, with their limits. The limits are generous, and keep the
// worth of the largest invoice within what a Money can hold.

pub type Name = Text
  where it.char_count() <= 100 and not it.is_blank(), "must have 1 to 100 characters"

pub type Percent = Decimal(2)
pub type FeeRate = Percent where 0 <= it <= 100

pub type WindowDays = Int where 1 <= it <= 3650

// Every amount is in the supplier's one currency.
pub type Money = Decimal(2)
pub type Total = Money where it >= 0
pub type Amount = Money where 0 < it <= 1_000_000_000
