import ./record { PaymentKind }
import ./samples { day }

fn paid(on: Str, kind: PaymentKind = :pension) -> Payment {
  Payment { on: day(on), amount: 100, kind }
}

test next_pay_day {
  28, day("2026-12-27") => day("2026-12-28")
  28, day("2026-12-28") => day("2027-01-28")
  31, day("2024-01-31") => day("2024-02-29")
  30, day("2023-02-28") => day("2023-03-30")
  31, day("9999-12-30") => day("9999-12-31")
  1, day("9999-12-30")  => none
}

test "a lump sum or a payment of arrears is never taken for an early month" {
  expect refuse_doubtful(
    [paid("2026-12-23", each(PaymentKind.lump_sum, :arrears))],
    day("2022-07-01"),
    28,
    day("2026-12-24"),
  ) succeeds
}
