import ./samples { day, plain_record, plain_slice, plan_of, spell }

const rows: EarlyReductions = [
  EarlyReduction { months_early: 12, percent: 5 },
  EarlyReduction { months_early: 60, percent: 21 },
]

test reduction_for {
  rows, 0  => 0
  rows, 1  => 0.4166
  rows, 12 => 5
  rows, 36 => 13
  rows, 60 => 21
  rows, 61 => none
  [], 0    => 0
  [], 1    => none
}

fn in_one_slice(record: Record) -> Earning {
  earnings(plan_of([plain_slice("2000-01-01")]), record)[0]
}

test "twenty years of sixtieths earn a third of final pay" {
  expect in_one_slice(plain_record()) is Earning { days: 7305, earned: 12_000, reduced: 12_000, .. }
}

test "part-time work counts in proportion to its hours" {
  service = [spell("2000-01-01", "2007-12-31", 40), spell("2008-01-01", "2019-12-31", 10)]
  expect in_one_slice(Record { ..plain_record(), service }).earned == 6600  // 8 + 12 / 4 years
}

test "each slice has its own normal age and reduction" {
  later = Slice { ..plain_slice("2008-01-01"), normal_age: 65, early_reductions: rows }
  both = earnings(plan_of([plain_slice("2000-01-01"), later]), plain_record())
  expect both[0] is Earning { earned: 4800, months_early: 0, reduced: 4800, .. }
  expect both[1] is Earning { earned: 7200, months_early: 60, early_percent: 21, reduced: 5688, .. }
}

test "a start that's earlier than the table goes is refused, unless the slice has no service" {
  a_day_young = Record { ..plain_record(), born: day("1960-01-02") }
  expect in_one_slice(a_day_young) fails Refusal.no_early_reduction(day("2000-01-01"), 1)
  expect in_one_slice(Record { ..a_day_young, service: [] }).reduced == 0
}
