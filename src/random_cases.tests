// Makes a valid plan and record from a seed. The cases span a few years, so that spells, slices,
// increases and payments often meet.
import random { Rng }
import time { Date }
import ./model
import ./money { Currency, Money, Percent, Rate }
import ./plan {
  CashFactor, EarlyReduction, Factor, Increases, InterestRate, MayReopen, Plan, Slice,
  SurvivorOption, YearlyPercent,
}
import ./record { Changes, Choices, Hours, LumpSum, Payment, Record, Spell, WeeklyHours }
import ./samples { day }

pub data Case { plan: Plan, record: Record, as_of: Date }

pub fn random_case(seed: u64) -> Case {
  var rng = random.new(seed)
  plan = random_plan(edit rng)
  start = later(day("2016-01-01"), rng.below(400))
  as_of = later(start, rng.below(1500))

  full_time = Hours.units(3000 + 50 * rng.below(21))
  var service = List<Spell>(), next = later(day("2010-01-01"), rng.below(2) * rng.below(2400))
  loop {
    to = later(next, rng.below(2) * rng.below(900))
    if to >= start { break }
    hours = if rng.below(3) == 0 { full_time } else { Hours.units(1 + rng.below(full_time.units)) }
    service.push(Spell { from: next, to, hours })
    next = later(to, 1 + rng.below(2) * rng.below(200))
  }

  rng.shuffle(edit service)

  drawn = List.filled_by(rng.below(12), _ => Payment {
    on: later(as_of, -rng.below(time.days_between(start, as_of) + 10)),
    amount: Money.units(rng.below(200_000)),
    kind: if rng.below(4) == 0 { :lump_sum } else { :pension },
  })

  payments =
    Set.of(drawn).keys().filter(payment => model.awaited_pay_day(payment, plan, as_of) is none)

  var record = Record {
    born: later(day("1954-01-01"), rng.below(2000)),
    pension_start: start,
    final_pay: Money.units(2_000_000 + rng.below(8_000_000)),
    full_time_hours: full_time,
    service,
    original_choices: Choices {
      lump_sum: random_lump_sum(edit rng),
      survivor: "option {rng.below(2)}",
    },
    requested_changes: Changes {
      lump_sum: if rng.below(2) == 0 { random_lump_sum(edit rng) } else { none },
      survivor: if rng.below(2) == 0 { "option {rng.below(2)}" } else { none },
    },
    payments,
  }

  // Half of the cases have no payment of arrears, since they're explained differently.
  for _ in 0..rng.below(2) * (1 + rng.below(3)) {
    record.payments.push_unique(Payment {
      on: later(as_of, -rng.below(time.days_between(start, as_of) + 10)),
      amount: Money.units(min(rng.below(8), 1) * rng.below(200_000)),
      kind: :arrears,
    })
  }

  Case { plan, record, as_of }
}

// The same case, with an old service. That's cut at other days as well, and has few different
// hours, so mistakes often touch, span several spells or are a day apart.
pub fn random_case_with_old_service(seed: u64) -> Case {
  var given = random_case(seed), rng = random.new(~seed)
  record = given.record
  var cuts =
    record.service.map(spell => spell.from) + record.service.map(spell => later(spell.to, 1))
  for _ in 0..rng.below(4) {
    cut = later(day("2010-01-01"), rng.below(2190))
    cuts.append([cut, later(cut, 1)])
  }

  cuts.sort()
  cuts.dedup()

  wrong_hours: List<WeeklyHours> = [0, 1, record.full_time_hours]
  wrong_in_four = rng.below(5)
  var old_service = List<Spell>()
  for at in 1..cuts.size {
    hours = if rng.below(4) < wrong_in_four {
      wrong_hours[rng.below(wrong_hours.size)]
    } else {
      model.hours_on(record.service, cuts[at - 1])
    }

    if hours > 0 {
      old_service.push(Spell { from: cuts[at - 1], to: later(cuts[at], -1), hours })
    }
  }

  rng.shuffle(edit old_service)
  given.record.old_service = old_service
  given
}

// Cuts each spell in two where it can, and shuffles them.
pub fn recut(spells: [Spell], edit rng: Rng) -> List<Spell> {
  var parts = List<Spell>()
  for whole in spells {
    cut = later(whole.from, rng.below(whole.days()))
    parts.push(Spell { ..whole, to: cut })
    if cut < whole.to { parts.push(Spell { ..whole, from: later(cut, 1) }) }
  }

  rng.shuffle(edit parts)
  parts
}

fn random_plan(edit rng: Rng) -> Plan {
  var slices = List<Slice>(), from = day("2010-01-01")
  for _ in 0..=rng.below(4) {
    slices.push(random_slice(edit rng, from))
    from = later(from, 1 + rng.below(1200))
  }

  Plan {
    currency: Currency.all[rng.below(Currency.all.size)],
    days_in_year: if rng.below(2) == 0 { 365 } else { 365.25 },
    slices,
    increase_month: 1 + rng.below(12),
    prorates_first_increase: rng.below(2) == 0,
    pay_day: 1 + rng.below(31),
    interest_rates: List.filled_by(4, at => InterestRate {
      from: later(day("2015-01-01"), at * 500 + rng.below(300)),
      percent: percent_below(edit rng, 9),
    }),
    survivor_options: List.filled_by(2, at => SurvivorOption {
      name: "option {at}",
      share: percent_below(edit rng, 100),
      cost: if at == 0 { 0 } else { percent_below(edit rng, 15) },
    }),
    may_reopen: MayReopen { lump_sum: rng.below(2) == 0, survivor: rng.below(2) == 0 },
    max_given_up_percent: 25,
  }
}

fn random_slice(edit rng: Rng, from: Date) -> Slice {
  increases: Increases = match rng.below(3) {
    0 => :no_increases
    1 => :fixed(percent_below(edit rng, 6))
    else => :by_year(List.filled_by(6, at => YearlyPercent {
      year: 2016 + at,
      percent: percent_below(edit rng, 11),
    }))
  }

  Slice {
    from,
    accrual: if rng.below(2) == 0 { 60 } else { 43.1 },
    normal_age: 58 + rng.below(8),
    early_reductions: [
      EarlyReduction { months_early: 24, percent: percent_below(edit rng, 10) },
      EarlyReduction { months_early: 120, percent: 10 + percent_below(edit rng, 40) },
    ],
    cash_factors: List.filled_by(9, at => CashFactor {
      age: 56 + at,
      factor: Factor.units(90_000 + rng.below(150_000)),
    }),
    increases,
  }
}

fn random_lump_sum(edit rng: Rng) -> LumpSum {
  match rng.below(3) {
    0 => :no_cash
    1 => :cash(Money.units(min(rng.below(8), 1) * rng.below(400_000)))
    else => :percent(percent_below(edit rng, 27))
  }
}

// Zero comes often, since it's worked out and explained differently.
fn percent_below(edit rng: Rng, limit: Int) -> Percent {
  if rng.below(6) == 0 { 0 } else { Rate.units(rng.below(limit * 10_000)) }
}

pub fn later(date: Date, days: Int) -> Date {
  date.plus_days(days) else panic("the cases are modern")
}
