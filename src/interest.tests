import ./plan { InterestRate }
import ./samples { day }

fn entry(on: Str, amount: Amount) -> Entry { Entry { on: day(on), amount } }

// 10,000 earns 1 a day in January 2020, and 2 a day from then on.
fn worked_out(
  as_of: Str,
  due: [Entry],
  monthly_payments: [Entry],
  one_off_payments: [Entry],
) -> Interest {
  rates: InterestRates = [
    InterestRate { from: day("2020-01-01"), percent: 3.65 },
    InterestRate { from: day("2020-02-01"), percent: 7.3 },
  ]
  earned_on(Ledger { due, monthly_payments, one_off_payments, rates }, day(as_of))
}

fn interest_by(as_of: Str, due: [Entry], payments: [Entry]) -> Amount {
  worked_out(as_of, due, payments, []).earned
}

test "each day earns the rate that was in force" {
  due = [entry("2020-01-22", 10_000)]
  expect interest_by("2020-01-22", due, []) == 0
  expect interest_by("2020-02-01", due, []) == 10
  expect interest_by("2020-02-04", due, []) == 16
}

test "interest stops when the money is paid, and earns none itself" {
  payments = [entry("2020-01-21", 5000), entry("2020-01-11", 5000)]
  expect interest_by("2030-01-01", [entry("2020-01-01", 10_000)], payments) == 15
}

test "an overpayment costs nothing, and covers what falls due later" {
  due = [entry("2020-01-11", 20_000), entry("2020-01-21", 20_000)]
  expect interest_by("2020-01-31", due, [entry("2020-01-01", 30_000)]) == 10
}

test "a rate is needed only for the days with a shortfall" {
  early = [entry("2019-12-31", 100)]
  expect interest_by("2021-01-01", early, early) == 0
  expect interest_by("2021-01-01", early, []) fails Refusal.no_interest_rate(day("2019-12-31"))
}

// 10,000 has earned 10 by January 11, when a monthly payment and a one-off one both come.
fn interest_paid_by(monthly: Amount, one_off: Amount) -> Amount {
  due = [entry("2020-01-01", 10_000)]
  worked_out("2020-01-11", due, [entry("2020-01-11", monthly)], [entry("2020-01-11", one_off)]).paid
}

test interest_paid_by {
  0, 10_000    => 0
  0, 10_000.01 => 0.01
  0, 10_010.01 => 10
  10_020, 3    => 3
  10_020, 0    => 0
}

test "a one-off payment pays interest only on its own day" {
  due = [entry("2020-01-01", 10_000)]
  expect worked_out("2020-01-31", due, [entry("2020-01-21", 6000)], [entry("2020-01-11", 5000)])
    == Interest { earned: 15, paid: 0 }
}

test "no interest is paid twice, and paid interest doesn't cover what falls due later" {
  due = [entry("2020-01-01", 10_000), entry("2020-01-21", 10_002)]
  one_off = [entry("2020-01-11", 10_004), entry("2020-01-12", 8)]
  expect worked_out("2020-01-31", due, [], one_off) == Interest { earned: 20, paid: 10 }
}
