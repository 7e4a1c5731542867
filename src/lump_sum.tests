import ./plan { CashFactor, Factor }
import ./samples { day, plain_slice }

fn slice_with(from: Str, factor: Factor) -> Slice {
  Slice { ..plain_slice(from), cash_factors: [CashFactor { age: 60, factor }] }
}

// All of this pension would buy 1,000 * 12 + 3,000 * 16 = 60,000.
const pensions: List<Amount> = [1000, 3000, 0]

fn three_slices() -> List<Slice> {
  [slice_with("1990-01-01", 12), slice_with("2000-01-01", 16), plain_slice("2021-01-01")]
}

fn exchanged(choice: LumpSum, age: Int = 60) -> Exchange {
  exchange(three_slices(), pensions, age, choice)
}

fn most_for(wanted: LumpSum, limit: Percent, age: Int = 60) -> LumpSum? {
  most_if_exceeded(three_slices(), pensions, age, wanted, limit)
}

test "a sum of cash and the percent that buys it give up the same pension" {
  expect exchanged(each(LumpSum.cash(15_000), :percent(25)))
    == Exchange { cash: 15_000, given_up: [250, 750, 0] }
}

test "a sum of cash is kept to the penny" {
  expect exchanged(:cash(1234.56)) == Exchange { cash: 1234.56, given_up: [20.58, 61.73, 0] }
}

test "taking no cash needs no factor" {
  choice = each(LumpSum.no_cash, :cash(0), :percent(0))
  expect exchanged(choice, age: 61) == Exchange { cash: 0, given_up: [0, 0, 0] }
  expect most_for(choice, limit: 0, age: 61) is none
}

expect exchanged(:cash(60_000)).given_up == [1000, 3000, 0]
expect exchanged(:cash(60_000.01)) fails Refusal.lump_sum_exceeds_pension(60_000)
expect exchanged(:cash(1), age: 61) fails Refusal.no_cash_factor(day("1990-01-01"), 61)

test most_for {
  :cash(15_000), 25     => none
  :cash(15_000.01), 25  => :cash(15_000)
  :percent(25), 25      => none
  :percent(25.0001), 25 => :percent(25)
  :cash(60_000.01), 100 => :cash(60_000)
  :cash(0.01), 0        => :cash(0)
  :percent(0.0001), 0   => :percent(0)
}

test "a request in cash can't be judged without the factors, and a percent can" {
  expect most_for(:cash(500_000), limit: 25, age: 61) fails Refusal.no_cash_factor(
    day("1990-01-01"),
    61,
  )
  expect most_for(:percent(30), limit: 25, age: 61) == :percent(25)
}
