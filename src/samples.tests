// Helpers that the tests share.
import time { Date }
import ./plan { InterestRate, Plan, Slice, Slices, SurvivorOption }
import ./record { Choices, Hours, Record, Spell }

pub fn day(text: Str) -> Date { Date.read(text) else panic("a test has a bad date") }

pub fn spell(from: Str, to: Str, hours: Hours) -> Spell {
  Spell { from: day(from), to: day(to), hours }
}

pub fn plain_slice(from: Str) -> Slice {
  Slice { from: day(from), accrual: 60, normal_age: 60, increases: :no_increases }
}

pub fn plan_of(take slices: Slices) -> Plan {
  Plan {
    currency: :pounds,
    slices,
    increase_month: 4,
    pay_day: 31,
    interest_rates: [InterestRate { from: day("2000-01-01"), percent: 3.65 }],
    survivor_options: [
      SurvivorOption { name: "half", share: 50 },
      SurvivorOption { name: "full", share: 100, cost: 10 },
    ],
  }
}

// Twenty full-time years, and a pension from the sixtieth birthday. In a plain slice, that earns
// 12,000 a year.
pub fn plain_record() -> Record {
  Record {
    born: day("1960-01-01"),
    pension_start: day("2020-01-01"),
    final_pay: 36_000,
    full_time_hours: 40,
    service: [spell("2000-01-01", "2019-12-31", 40)],
    original_choices: Choices { lump_sum: :no_cash, survivor: "half" },
    payments: [],
  }
}
