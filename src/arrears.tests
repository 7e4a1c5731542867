import time { Day }
import ./plan { CashFactor, Slice }
import ./record { Choices, Record }
import ./refusal { Refusal }
import ./samples { day, plain_record, plain_slice, plan_of }

// The plain record's pension is 1,000 a month, and 1,100 after an April.
fn arrears_of(record: Record, as_of: Str, pay_day: Day = 31) -> Arrears {
  slice = Slice {
    ..plain_slice("2000-01-01"),
    increases: :fixed(10),
    cash_factors: [CashFactor { age: 60, factor: 10 }],
  }

  plan = Plan { ..plan_of([slice]), pay_day }
  work_out(plan, pension.rebuild(plan, record, day(as_of)), record.payments, day(as_of))
}

fn dues(start: Str, as_of: Str, pay_day: Day) -> List<Text> {
  arrears_of(Record { ..plain_record(), pension_start: day(start) }, as_of, pay_day).installments
    .map(entry => "{entry.on} {entry.amount}")
}

fn paid(on: Str, amount: Amount, kind: PaymentKind = :pension) -> Payment {
  Payment { on: day(on), amount, kind }
}

test "a month falls due on the pay day, at that month's rate" {
  expect dues("2020-02-01", "2020-05-30", 31)
    == ["2020-02-29 1000.00", "2020-03-31 1000.00", "2020-04-30 1100.00"]
}

test "the first month is paid by the day, and isn't due before the pension starts" {
  expect dues("2020-03-22", "2020-04-01", 1) == ["2020-03-22 322.58", "2020-04-01 1100.00"]
}

test "arrears worked by hand" {
  payments = [paid("2020-02-29", 900), paid("2020-01-31", 900)]
  arrears = arrears_of(Record { ..plain_record(), payments }, "2020-03-10")

  // 100 for 29 days and 200 for 10, at a ten-thousandth a day.
  expect arrears is Arrears { shortfall: 200, interest: 0.49, owed: 200.49, .. }
  expect arrears.years == [YearAccount { year: 2020, due: 2000, paid: 1800 }]
}

test "the lump sum is due on the first day, and is kept out of the yearly accounts" {
  record = Record {
    ..plain_record(),
    original_choices: Choices { lump_sum: :percent(10), survivor: "half" },
    payments: [paid("2019-12-30", 10_000, :lump_sum)],
  }

  arrears = arrears_of(record, "2020-01-11")
  expect arrears.lump_sum == Account { due: 12_000, paid: 10_000 }
  expect arrears.years.is_empty()
  expect arrears.owed == 2002
}

test "an overpayment is reported without interest" {
  record = Record { ..plain_record(), payments: [paid("2020-01-31", 1200)] }
  expect arrears_of(record, "2020-02-28")
    is Arrears { shortfall: -200, interest: 0, owed: -200, .. }
}

test "a payment that hasn't happened yet is refused" {
  record = Record { ..plain_record(), payments: [paid("2020-01-31", 1200)] }
  expect arrears_of(record, "2020-01-30") fails Refusal.payment_in_future(day("2020-01-31"))
}
