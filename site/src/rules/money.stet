// Amounts of money and shares of them, and how they're rounded and written.
part proofs/money

// Money is in millions of dollars. The smallest amount is 0.01, or $10,000, so every amount can be
// shown in full.
pub type Money = Decimal(2)

pub type Percent = Int where 0 <= it <= 100

// Rounds toward zero.
pub fn percent_of(amount: Money, percent: Percent) -> Money {
  Money.units(amount.units * percent / 100)
}

// How finely an amount is shown. It's always worked out in full.
pub type Precision = exact | tenths

pub fn rounded(amount: Money, precision: Precision) -> Money {
  claim if precision == :exact { result == amount }

  // It's the nearest tenth, and of two that are as near, the one that's further from zero.
  claim if precision == :tenths { result.units % 10 == 0 }
  claim if amount >= 0 { -0.05 < result - amount <= 0.05 }
  claim if amount < 0 { -0.05 <= result - amount < 0.05 }

  if precision == :exact { return amount }
  size = Money.units((amount.abs().units + 5) / 10 * 10)
  if amount < 0 { -size } else { size }
}

// Writes an amount with no unit, for a column of millions. The sign is the exact amount's, so that
// a deficit which rounds to nothing is still shown.
pub fn amount_text(amount: Money, precision: Precision = :exact) -> Text {
  claim result.starts_with("−") == (amount < 0)

  size = rounded(amount, precision).abs()
  digits = match precision {
    :exact => "{size}"
    :tenths => "{size.units / 100}.{size.units / 10 % 10}"
  }

  if amount < 0 { "−{digits}" } else { digits }
}

pub fn dollars(amount: Money) -> Text {
  if amount == 0 { return "$0" }
  if amount < 0 { "−${amount.abs()}m" } else { "${amount}m" }
}

// Returns what percentage `part` is of `whole`. This is only for drawing and sorting.
pub fn share(part: Money, whole: Money) -> F64 {
  require whole > 0

  F64(part.units) * 100.0 / F64(whole.units)
}

// Returns a share in tenths of a point. A float can't tell which side of a half it's on.
fn rounded_share(part: Money, whole: Money) -> Int {
  require whole > 0

  // It's the nearest tenth, and of two that are as near, the one that's further from zero.
  spec twice_the_error = 2 * (result * whole.units - part.units * 1000)
  claim if part >= 0 { -whole.units < twice_the_error <= whole.units }
  claim if part < 0 { -whole.units <= twice_the_error < whole.units }

  tenths = (part.abs().units * 2000 + whole.units) / (whole.units * 2)
  if part < 0 { -tenths } else { tenths }
}

pub fn share_text(part: Money, whole: Money) -> Text {
  require whole > 0

  tenths = rounded_share(part, whole)
  sign = if tenths < 0 { "−" } else { "" }
  "{sign}{tenths.abs() / 10}.{tenths.abs() % 10}%"
}

// A share that's shown as the target, to a tenth of a point, counts as reaching it.
pub fn reaches_share(part: Money, whole: Money, target: Percent) -> Bool {
  part * 10_000 >= whole * (target * 100 - 5)
}

expect percent_of(0.70, 30) == 0.21
expect percent_of(0.99, 8) == 0.07
expect amount_text(-0.50) == "−0.50" and amount_text(12) == "12.00"
expect dollars(0) == "$0" and dollars(0.09) == "$0.09m" and dollars(-1.20) == "−$1.20m"

test amount_text {
  18, :tenths     => "18.0"
  17.24, :tenths  => "17.2"
  17.25, :tenths  => "17.3"
  -4.24, :tenths  => "−4.2"
  -4.25, :tenths  => "−4.3"
  999.95, :tenths => "1000.0"
  0, :tenths      => "0.0"
  0.04, :tenths   => "0.0"
  -0.01, :tenths  => "−0.0"
  -0.04, :tenths  => "−0.0"
  -0.05, :tenths  => "−0.1"
}

test share_text {
  7, 40          => "17.5%"
  -1, 30         => "−3.3%"
  5.98, 40       => "15.0%"
  5.97, 40       => "14.9%"
  -5.98, 40      => "−15.0%"
  -0.02, 40      => "−0.1%"
  -0.01, 40      => "0.0%"
  -2079.96, 0.01 => "−20799600.0%"
}
