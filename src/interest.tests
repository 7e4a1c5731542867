import ./plan { InterestRate }
import ./samples { day }

fn entry(on: Str, amount: Amount) -> Entry { Entry { on: day(on), amount } }

// 10,000 earns 1 a day in January 2020, and 2 a day from then on.
fn interest_by(as_of: Str, due: [Entry], paid: [Entry]) -> Amount {
  rates: InterestRates = [
    InterestRate { from: day("2020-01-01"), percent: 3.65 },
    InterestRate { from: day("2020-02-01"), percent: 7.3 },
  ]
  on_shortfall(due, paid, rates, day(as_of))
}

test "each day earns the rate that was in force" {
  due = [entry("2020-01-22", 10_000)]
  expect interest_by("2020-01-22", due, []) == 0
  expect interest_by("2020-02-01", due, []) == 10
  expect interest_by("2020-02-04", due, []) == 16
}

test "interest stops when the money is paid, and earns none itself" {
  paid = [entry("2020-01-21", 5000), entry("2020-01-11", 5000)]
  expect interest_by("2030-01-01", [entry("2020-01-01", 10_000)], paid) == 15
}

test "an overpayment costs nothing, and covers what falls due later" {
  due = [entry("2020-01-11", 20_000), entry("2020-01-21", 20_000)]
  expect interest_by("2020-01-31", due, [entry("2020-01-01", 30_000)]) == 10
}

test "a rate is needed only for the days with a shortfall" {
  early = [entry("2019-12-31", 100)]
  expect interest_by("2021-01-01", early, early) == 0
  expect interest_by("2021-01-01", early, []) fails Refusal.no_interest_rate(day("2019-12-31"))
}
