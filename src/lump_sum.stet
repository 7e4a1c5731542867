// Rebuilds the lump sum, and the pension that each slice gives up for it. Every slice gives up the
// same fraction of itself, at its own cash factor.
import ./money { Amount, Money, Percent }
import ./plan { Slice }
import ./record { LumpSum }
import ./refusal { Refusal }

// `given_up` has a yearly amount for each slice.
pub data Exchange { cash: Amount, given_up: List<Amount> }

// Whether `cash` and `given_up` are what the choice makes of `pensions`.
pub spec fn follows_the_choice(
  choice: LumpSum,
  cash: Amount,
  given_up: [Amount],
  pensions: [Amount],
  slices: [Slice],
  age: Int,
) -> Bool {
  given_up.size == slices.size and pensions.size == slices.size and match choice {
    :no_cash | :cash(0) => cash == 0 and given_up.all(amount => amount == 0)
    :percent(percent) => (every at, pension in pensions {
      given_up[at].units == money.percent_of(pension.units, percent)
    })
      and has_factors(slices, given_up, age)
      and cash.units == worth(slices, given_up, age)
    :cash(chosen) => {
      most = worth(slices, pensions, age)
      cash == chosen
        and has_factors(slices, pensions, age)
        and cash.units <= most
        and every at, pension in pensions {
          given_up[at].units == money.nearest(pension.units * cash.units, most)
        }
    }
  }
}

// Whether the choice takes no more than `limit` of `pensions`.
pub spec fn is_within(
  choice: LumpSum,
  pensions: [Amount],
  slices: [Slice],
  age: Int,
  limit: Percent,
) -> Bool {
  match choice {
    :no_cash | :cash(0) => true
    :percent(percent) => percent <= limit
    :cash(cash) => cash.units <= money.percent_of(worth(slices, pensions, age), limit)
  }
}

// Whether `most` is exactly at the limit, and is in the same form as `wanted`.
pub spec fn is_the_most(
  most: LumpSum,
  wanted: LumpSum,
  pensions: [Amount],
  slices: [Slice],
  age: Int,
  limit: Percent,
) -> Bool {
  match most {
    :no_cash => false
    :percent(percent) => wanted is :percent(_) and percent == limit
    :cash(cash) => wanted is :cash(_)
      and has_factors(slices, pensions, age)
      and cash.units == money.percent_of(worth(slices, pensions, age), limit)
  }
}

// Whether each slice with an amount to value has a row for exactly this age.
spec fn has_factors(slices: [Slice], amounts: [Amount], age: Int) -> Bool {
  amounts.size == slices.size and every at, slice in slices {
    amounts[at] == 0 or slice.cash_factors.any(row => row.age == age)
  }
}

// The cash that these yearly amounts buy, each at its own slice's factor for this age.
spec fn worth(slices: [Slice], amounts: [Amount], age: Int) -> Int {
  opaque
  range_list(0, slices.size).sum(at => worth_of_one(slices, amounts, age, at))
}

spec fn worth_of_one(slices: [Slice], amounts: [Amount], age: Int, at: Int) -> Int {
  slice = slices.get(at) else return 0
  amount = amounts.get(at) else return 0
  row = slice.cash_factors.first_where(row => row.age == age) else return 0
  money.nearest(amount.units * row.factor.units, 10_000)
}

// `pensions` has each slice's yearly pension.
pub fn exchange(slices: [Slice], pensions: [Amount], age: Int, choice: LumpSum) -> Exchange {
  require pensions.size == slices.size
  claim if succeeds { result.given_up.size == pensions.size }
  claim if succeeds {
    every at, pension in pensions { result.given_up[at] <= pension }
  }

  claim if succeeds {
    follows_the_choice(choice, result.cash, result.given_up, pensions, slices, age)
  }

  claim if choice is :no_cash {
    succeeds and result.cash == 0 and result.given_up.all(amount => amount == 0)
  }

  match choice {
    :no_cash | :cash(0) => Exchange { cash: 0, given_up: List.filled(pensions.size, 0) }
    :percent(percent) => {
      given_up = pensions.map(pension => money.share(pension, percent))
      Exchange { cash: cash_for(slices, given_up, age), given_up }
    }
    :cash(cash) => {
      most = cash_for(slices, pensions, age)
      if cash > most { fail Refusal.lump_sum_exceeds_pension(most) }
      Exchange { cash, given_up: pensions.map(pension => fraction_of(pension, cash, most)) }
    }
  }
}

// If `wanted` takes more than `limit` of `pensions`, returns the most that it could have asked for.
pub fn most_if_exceeded(
  slices: [Slice],
  pensions: [Amount],
  age: Int,
  wanted: LumpSum,
  limit: Percent,
) -> LumpSum? {
  require pensions.size == slices.size
  claim if succeeds {
    (result is none) == is_within(wanted, pensions, slices, age, limit)
  }

  claim if succeeds and result is some(most) {
    is_the_most(most, wanted, pensions, slices, age, limit)
  }

  match wanted {
    :no_cash | :cash(0) => none
    :percent(percent) => if percent > limit { :percent(limit) } else { none }
    :cash(cash) => {
      most = money.share(cash_for(slices, pensions, age), limit)
      if cash > most { :cash(most) } else { none }
    }
  }
}

// The cash that giving up these yearly amounts would buy.
fn cash_for(slices: [Slice], given_up: [Amount], age: Int) -> Amount {
  require given_up.size == slices.size
  claim if succeeds {
    has_factors(slices, given_up, age) and result.units == worth(slices, given_up, age)
  }

  var cash: Amount = 0
  for at, slice in slices {
    invariant cash.units == range_list(0, at).sum(done => worth_of_one(slices, given_up, age, done))

    // A slice that gives up nothing needs no factor.
    if given_up[at] == 0 { continue }
    row = slice.cash_factors.first_where(row => row.age == age)
      else fail Refusal.no_cash_factor(slice.from, age)
    cash = money.add(cash, money.rounded(i128(given_up[at].units) * row.factor.units, 10_000))
  }

  cash
}

fn fraction_of(pension: Amount, part: Amount, whole: Amount) -> Amount {
  require 0 < part <= whole
  claim result <= pension
  claim result.units == money.nearest(pension.units * part.units, whole.units)

  Money.units(pension.units.mul_div(part.units, whole.units, :half_up) else never)
}
