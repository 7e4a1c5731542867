import ./plan { CashFactor, Factor }
import ./samples { day, plain_slice }

fn slice_with(from: Str, factor: Factor) -> Slice {
  Slice { ..plain_slice(from), cash_factors: [CashFactor { age: 60, factor }] }
}

// All of this pension would buy 1,000 * 12 + 3,000 * 16 = 60,000.
fn exchanged(choice: LumpSum, limit: Percent = 100, age: Int = 60) -> Exchange {
  slices = [slice_with("1990-01-01", 12), slice_with("2000-01-01", 16), plain_slice("2021-01-01")]
  exchange(slices, [1000, 3000, 0], age, choice, limit)
}

test "a sum of cash and the percent that buys it give up the same pension" {
  expect exchanged(each(LumpSum.cash(15_000), :percent(25)), limit: 25)
    == Exchange { cash: 15_000, given_up: [250, 750, 0] }
}

test "a sum of cash is kept to the penny" {
  expect exchanged(:cash(1234.56)) == Exchange { cash: 1234.56, given_up: [20.58, 61.73, 0] }
}

test "taking no cash needs no factor" {
  expect exchanged(each(LumpSum.no_cash, :cash(0), :percent(0)), limit: 0, age: 61)
    == Exchange { cash: 0, given_up: [0, 0, 0] }
}

expect exchanged(:cash(60_000)).given_up == [1000, 3000, 0]
expect exchanged(:cash(60_000.01)) fails Refusal.lump_sum_exceeds_pension(60_000)
expect exchanged(:cash(15_000.01), limit: 25) fails Refusal.new_lump_sum_above_limit
expect exchanged(:percent(25.0001), limit: 25) fails Refusal.new_lump_sum_above_limit
expect exchanged(:cash(1), age: 61) fails Refusal.no_cash_factor(day("1990-01-01"), 61)
