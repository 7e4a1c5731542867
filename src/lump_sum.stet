// Rebuilds the lump sum, and the pension that each slice gives up for it. Every slice gives up the
// same fraction of itself, at its own cash factor.
import ./money { Amount, Money, Percent, TooLarge }
import ./plan { Age, Slice }
import ./record { LumpSum }
import ./refusal { Refusal }

// `given_up` has a yearly amount for each slice.
pub data Exchange { cash: Amount, given_up: List<Amount> }

// `pensions` has each slice's yearly pension. At most `limit` of it may be given up.
pub fn exchange(
  slices: [Slice],
  pensions: [Amount],
  age: Int,
  choice: LumpSum,
  limit: Percent,
) -> Exchange {
  require pensions.size == slices.size
  claim if succeeds { result.given_up.size == pensions.size }
  claim if succeeds {
    every at, pension in pensions { result.given_up[at] <= pension }
  }

  claim if succeeds and choice is :cash(cash) { result.cash == cash }
  claim if succeeds and choice is :percent(percent) {
    every at, pension in pensions { result.given_up[at] == money.share(pension, percent) }
  }

  claim if choice is :no_cash {
    succeeds and result.cash == 0 and result.given_up.all(amount => amount == 0)
  }

  match choice {
    :no_cash | :cash(0) => Exchange { cash: 0, given_up: List.filled(pensions.size, 0) }
    :percent(percent) => {
      if percent > limit { fail Refusal.new_lump_sum_above_limit }
      given_up = pensions.map(pension => money.share(pension, percent))
      Exchange { cash: cash_for(slices, given_up, age), given_up }
    }
    :cash(cash) => {
      most = cash_for(slices, pensions, age)
      if cash > most { fail Refusal.lump_sum_exceeds_pension(most) }
      if cash > money.share(most, limit) { fail Refusal.new_lump_sum_above_limit }
      Exchange { cash, given_up: pensions.map(pension => fraction_of(pension, cash, most)) }
    }
  }
}

// The cash that giving up these yearly amounts would buy.
fn cash_for(slices: [Slice], given_up: [Amount], age: Int) -> Amount {
  require given_up.size == slices.size

  var cash: Amount = 0
  for at, slice in slices {
    // A slice that gives up nothing needs no factor.
    if given_up[at] == 0 { continue }
    row = slice.cash_factors.first_where(row => row.age == age)
      else fail Refusal.no_cash_factor(slice.from, age)
    cash = money.add(cash, money.rounded(i128(given_up[at].units) * row.factor.units, 10_000))
  }

  cash
}

fn fraction_of(pension: Amount, part: Amount, whole: Amount) -> Amount {
  require 0 < part <= whole
  claim result <= pension

  Money.units(pension.units.mul_div(part.units, whole.units, :half_up) else never)
}
