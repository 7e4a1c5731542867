import ./plan { CashFactor, EarlyReduction, MayReopen }
import ./record { Changes, Choices, LumpSum }
import ./samples { day, plain_record, plain_slice, plan_of }

// The plain record earns 4,800 in the first slice and 7,200 in the second.
fn two_slices() -> Plan {
  older = Slice { ..plain_slice("2000-01-01"), cash_factors: [CashFactor { age: 60, factor: 10 }] }
  newer = Slice {
    ..plain_slice("2008-01-01"),
    normal_age: 65,
    early_reductions: [EarlyReduction { months_early: 60, percent: 25 }],
    cash_factors: [CashFactor { age: 60, factor: 20 }],
    increases: :fixed(10),
  }

  Plan {
    ..plan_of([older, newer]),
    max_given_up_percent: 25,
    may_reopen: MayReopen { lump_sum: true },
  }
}

fn who_chose(lump_sum: LumpSum, survivor: Str = "half") -> Record {
  Record { ..plain_record(), original_choices: Choices { lump_sum, survivor } }
}

test "a pension worked by hand" {
  pension = rebuild(two_slices(), who_chose(:percent(20), "full"), day("2021-04-01"))

  // 4,800, less 10% for the survivor, less 20% for cash. It never rises.
  expect pension.slices[0]
    is SlicePension { given_up_for_survivor: 480, given_up_for_cash: 864, .. }
  expect pension.slices[0].now == Yearly { pension: 3456, survivor: 4800 }

  // 7,200, less 25% for the early start, and then the same. It has risen twice.
  expect pension.slices[1].at_start == Yearly { pension: 3888, survivor: 5400 }
  expect pension.slices[1].now == Yearly { pension: 4704.48, survivor: 6534 }

  expect pension.lump_sum == 28_080  // 864 * 10 + 972 * 20
  expect pension.now == Yearly { pension: 8160.48, survivor: 11_334 }
}

test "the limit on lump sums binds a reopened choice, and not the original one" {
  as_of = day("2021-01-01")
  expect rebuild(two_slices(), who_chose(:cash(50_000)), as_of).lump_sum == 50_000

  asking = Record { ..who_chose(:no_cash), requested_changes: Changes { lump_sum: :cash(50_000) } }
  denied = rebuild(two_slices(), asking, as_of)
  expect (denied.lump_sum, denied.choices.lump_sum_most) == (0, :cash(39_000))
}

test "a slice without service needs no table of increases" {
  empty = Slice { ..plain_slice("1980-01-01"), increases: :by_year([]) }
  plan = plan_of([empty, plain_slice("2000-01-01")])
  expect rebuild(plan, plain_record(), day("2025-01-01")).now.pension == 12_000
}

expect rebuild(two_slices(), plain_record(), day("2019-12-31")) fails Refusal.not_started(
  day("2020-01-01")
)
