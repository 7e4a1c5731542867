// Exact money and percentages, and the arithmetic that the other modules share.
import json { Json }
import time { Date }

pub type Money = Decimal(2)
pub type Amount = Money where it >= 0

// Money that fell due, or was paid, on one day.
pub data Entry is Json { on: Date, amount: Amount }

// A currency's name is the plural of its main unit.
pub table Currency | main_unit: Str | small_unit: Str | small_units: Str {
  pounds           | "pound"        | "penny"         | "pence"
  dollars          | "dollar"       | "cent"          | "cents"
  euros            | "euro"         | "cent"          | "cents"
}

// A number of percent, so 2.5 is one fortieth.
pub type Rate = Decimal(4)
pub type Percent = Rate where 0 <= it <= 100

// The `units` of 100 percent.
pub const whole = 1_000_000

// A figure came to more than a Money can hold, which is about 92 quadrillion.
pub data TooLarge {}

// In claims, money is in hundredths. This is the whole number that's nearest to a fraction, and a
// half rounds up.
pub spec fn nearest(numerator: Int, denominator: Int) -> Int {
  if denominator <= 0 { 0 } else { (2 * numerator + denominator) / (2 * denominator) }
}

pub spec fn percent_of(hundredths: Int, percent: Percent) -> Int {
  (hundredths * percent.units + 500_000) / 1_000_000
}

// Returns `numerator / denominator` hundredths, to the nearest one. A half rounds up.
pub fn rounded(numerator: i128, denominator: i128) -> Amount {
  require numerator >= 0, denominator >= 1
  claim if succeeds { result.units == nearest(numerator, denominator) }

  units = numerator.div_round(denominator, :half_up) else panic("the denominator isn't zero")
  Money.units(Int.of(units) else fail TooLarge {})
}

// Returns `percent` of `amount`, to the nearest hundredth. A half rounds up.
pub fn share(amount: Amount, percent: Percent) -> Amount {
  claim result.units == percent_of(amount.units, percent)
  claim result <= amount

  Money.units(amount.units.mul_div(percent.units, whole, :half_up) else never)
}

pub fn add(a: Amount, b: Amount) -> Amount {
  claim if succeeds { result.units == a.units + b.units }

  Money.units(a.units.checked_add(b.units) else fail TooLarge {})
}

pub fn total(amounts: [Amount]) -> Amount {
  claim if succeeds { result.units == amounts.sum(amount => amount.units) }

  var sum: Amount = 0
  for amount in amounts { sum = add(sum, amount) }
  sum
}

test share {
  1000, 2.5   => 25
  0.01, 50    => 0.01
  0.01, 49.99 => 0
  12.34, 100  => 12.34
}

expect rounded(5, 2) == 0.03
expect rounded(7, 3) == 0.02
expect rounded(i128.max_value(), 1) fails TooLarge {}
expect total([1.25, 2.5]) == 3.75
expect total([Money.units(Int.max_value()), 0.01]) fails TooLarge {}
