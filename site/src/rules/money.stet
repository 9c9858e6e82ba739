// Money is in millions of dollars. The smallest amount is 0.01, or $10,000, so every amount can be
// shown in full, and the figures on the page add up without a note about rounding.
pub type Money = Decimal(2)

pub type Percent = Int where 0 <= it <= 100

// Rounds toward zero.
pub fn percent_of(amount: Money, percent: Percent) -> Money {
  Money.units(amount.units * percent / 100)
}

// Writes an amount with no unit, for a column of millions.
pub fn figure(amount: Money) -> Text {
  if amount < 0 { "−{amount.abs()}" } else { "{amount}" }
}

pub fn dollars(amount: Money) -> Text {
  if amount == 0 { return "$0" }
  if amount < 0 { "−${amount.abs()}m" } else { "${amount}m" }
}

// Returns what percentage `part` is of `whole`. This is only for showing and drawing.
pub fn share(part: Money, whole: Money) -> F64 {
  require whole > 0

  F64(part.units) * 100.0 / F64(whole.units)
}

pub fn share_text(percentage: F64) -> Text {
  sign = if percentage < 0.0 { "−" } else { "" }
  "{sign}{percentage.abs().to_fixed(1)}%"
}

// A share that's shown as the target, to a tenth of a point, counts as reaching it.
pub fn reaches_share(part: Money, whole: Money, target: Percent) -> Bool {
  part * 10_000 >= whole * (target * 100 - 5)
}

expect percent_of(0.70, 30) == 0.21
expect percent_of(0.99, 8) == 0.07
expect figure(-0.50) == "−0.50" and figure(12) == "12.00"
expect dollars(0) == "$0" and dollars(0.09) == "$0.09m" and dollars(-1.20) == "−$1.20m"
expect share_text(share(7, 40)) == "17.5%" and share_text(share(-1, 30)) == "−3.3%"
