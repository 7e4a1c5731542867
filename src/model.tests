// A slow, plain version of the calculation, written from README.md and NOTES.md. It goes a day at
// a time, in hundredths and millionths, and calls none of the library's functions.
import time { Date }
import ./mistakes { Mistake }
import ./money { Money }
import ./plan { Plan, Slice }
import ./random_cases { Case, later }
import ./record { Changes, Hours, LumpSum, Payment, Spell, WeeklyHours }

pub data Figures {
  days: List<Int>,
  pensions: List<i128>,
  survivors: List<i128>,
  survivor: i128,
  monthly: i128,
  lump_sum: i128,
  lump_sum_most: LumpSum?,
  due: i128,
  interest: i128,
  interest_paid: i128,
  owed: i128,
}

const million = 1_000_000

fn nearest(a: i128, b: i128) -> i128 { (2 * a + b) / (2 * b) }

fn complete_months(from: Date, to: Date) -> Int {
  (to.year - from.year) * 12 + to.month - from.month - (if to.day < from.day { 1 } else { 0 })
}

// The pay day that's still to come in the week after a monthly payment, if there is one.
pub fn awaited_pay_day(payment: Payment, plan: Plan, as_of: Date) -> Date? {
  if payment.kind is :lump_sum | :arrears { return none }
  payment.on.through(later(payment.on, 7)).first_where(date => {
    date > as_of and date.day == min(plan.pay_day, time.days_in_month(date.year, date.month))
  })
}

pub fn has_doubtful_payment(given: Case) -> Bool {
  payments = given.record.payments
  payments.any(payment => {
    later(payment.on, 31) < given.record.pension_start
      or payments.count(other => other == payment) > 1
      or awaited_pay_day(payment, given.plan, given.as_of) is not none
  })
}

// Returns none if the whole pension couldn't buy the original lump sum.
pub fn figures(given: Case) -> Figures? {
  Case { plan, record, as_of } = given
  start = record.pension_start
  months_old = complete_months(record.born, start)

  var days = List.filled(plan.slices.size, 0), hours = List.filled(plan.slices.size, i128(0))
  for spell in record.service {
    for date in spell.from.through(spell.to) {
      index = plan.slices.count(slice => slice.from <= date) - 1
      days[index] += 1
      hours[index] += spell.hours.units
    }
  }

  var choices = copy record.original_choices
  changes = record.requested_changes
  if plan.may_reopen.survivor and changes.survivor is some(name) { choices.survivor = name }
  option = plan.survivor_options.filter(option => option.name == choices.survivor)[0]

  var pensions = List<i128>(), survivors = List<i128>(), factors = List<i128>()
  for index, slice in plan.slices {
    earned = nearest(
      hours[index] * record.final_pay.units * 100 * 100,
      i128(record.full_time_hours.units) * plan.days_in_year.units * slice.accrual.units,
    )
    reduced =
      earned - nearest(earned * reduction(slice, slice.normal_age * 12 - months_old), million)
    pensions.push(reduced - nearest(reduced * option.cost.units, million))
    survivors.push(nearest(reduced * option.share.units, million))
    factors.push(slice.cash_factors.filter(row => row.age == months_old / 12)[0].factor.units)
  }

  var lump_sum: i128 = 0, value: i128 = 0
  for index, pension in pensions { value += nearest(pension * factors[index], 10_000) }
  var lump_sum_most: LumpSum? = none
  if plan.may_reopen.lump_sum and changes.lump_sum is some(wanted) and wanted != choices.lump_sum {
    limit = plan.max_given_up_percent
    most_cash = Money.units(Int(nearest(value * limit.units, million)))
    match wanted {
      :cash(cash) if cash > most_cash => lump_sum_most = :cash(most_cash)
      :percent(percent) if percent > limit => lump_sum_most = :percent(limit)
      else => choices.lump_sum = wanted
    }
  }

  for index, edit pension in pensions {
    match choices.lump_sum {
      :no_cash | :cash(0) => {}
      :cash(cash) => {
        if cash.units > value { return none }
        lump_sum = cash.units
        pension -= nearest(pension * cash.units, value)
      }
      :percent(percent) => {
        given_up = nearest(pension * percent.units, million)
        lump_sum += nearest(given_up * factors[index], 10_000)
        pension -= given_up
      }
    }
  }

  var due: i128 = 0, paid: i128 = 0, accrued: i128 = 0, interest_paid: i128 = 0
  var is_first_increase = true
  for date in Date { year: 2015, month: 1, day: 1 }.through(as_of) {
    if date > start and date.day == 1 and date.month == plan.increase_month {
      for index, slice in plan.slices {
        var rise = increase(slice, date.year)
        if is_first_increase and plan.prorates_first_increase {
          rise = (rise * complete_months(start, date) + 11) / 12
        }

        pensions[index] += nearest(pensions[index] * rise, million)
        survivors[index] += nearest(survivors[index] * rise, million)
      }

      is_first_increase = false
    }

    length = time.days_in_month(date.year, date.month)
    pay_day = min(plan.pay_day, length)
    if date == start { due += lump_sum }
    if date.year == start.year and date.month == start.month {
      if date.day == max(pay_day, start.day) {
        due += nearest(pensions.sum() * (length - start.day + 1), 12 * length)
      }
    } else if date > start and date.day == pay_day {
      due += nearest(pensions.sum(), 12)
    }

    var not_monthly: i128 = 0
    for payment in record.payments {
      if payment.on != date { continue }
      paid += payment.amount.units
      if payment.kind is :lump_sum | :arrears { not_monthly += payment.amount.units }
    }

    ahead = paid - interest_paid - due
    if ahead > 0 {
      interest_paid += min(ahead, min(not_monthly, nearest(accrued, 365 * million) - interest_paid))
    }

    if ahead < 0 and date < as_of {
      rates = plan.interest_rates.filter(rate => rate.from <= date)
      accrued += -ahead * rates[rates.size - 1].percent.units
    }
  }

  interest = nearest(accrued, 365 * million)
  Figures {
    days,
    pensions,
    survivors,
    survivor: survivors.sum(),
    monthly: nearest(pensions.sum(), 12),
    lump_sum,
    lump_sum_most,
    due,
    interest,
    interest_paid,
    owed: due - paid + interest,
  }
}

pub fn hours_on(spells: [Spell], date: Date) -> WeeklyHours {
  spells.first_where(spell => spell.from <= date <= spell.to)?.hours else 0
}

// Every day on which a random case can have service.
pub fn working_days(given: Case) -> List<Date> {
  given.plan.slices[0].from.through(given.record.pension_start)
}

// How many days each break has. The days before the first spell and after the last aren't breaks.
pub fn breaks_in(given: Case) -> List<Int> {
  is_worked = working_days(given).map(date => hours_on(given.record.service, date) > 0)
  first = is_worked.find(true) else return []
  last = is_worked.find_last_where(worked => worked) else first
  is_worked[first..last].chunks_by(worked => worked).filter(run => not run[0]).map(run => run.size)
}

// Each longest run of days that were worked at the same hours, in the slice that begins on `from`.
pub fn runs_in(given: Case, from: Date) -> List<Spell> {
  end = given.plan.slices.first_where(slice => slice.from > from)?.from
    else given.record.pension_start
  days = working_days(given).filter(date => from <= date < end)
  days.chunks_by(date => hours_on(given.record.service, date)).filter_map(run => {
    hours = try Hours.of(hours_on(given.record.service, run[0]))
    Spell { from: run[0], to: run[run.size - 1], hours }
  })
}

pub fn mistakes_in(given: Case) -> List<Mistake> {
  old_service = given.record.old_service else panic("the case has an old service")
  days = working_days(given)
    .map(date => (date, hours_on(old_service, date), hours_on(given.record.service, date)))

  var found = List<Mistake>()
  for run in days.chunks_by(((_, old_hours, hours)) => (old_hours, hours)) {
    (from, old_hours, hours) = run[0]
    if old_hours != hours {
      found.push(Mistake { from, to: run[run.size - 1].0, old_hours, hours })
    }
  }

  found
}

pub fn without_arrears(take given: Case) -> Case {
  given.record.payments.retain(payment => payment.kind is :pension | :lump_sum)
  given
}

// The case on its original choices and its old service, with only these mistakes put right and no
// arrears paid. Each day is a spell of its own.
pub fn with_put_right(take given: Case, done: [Mistake]) -> Case {
  old_service = given.record.old_service else panic("the case has an old service")
  given.record.service = working_days(given).filter_map(date => {
    hours = done.first_where(mistake => mistake.from <= date <= mistake.to)?.hours
      else hours_on(old_service, date)
    if hours == 0 { none } else { Spell { from: date, to: date, hours } }
  })

  given.record.requested_changes = Changes {}
  without_arrears(given)
}

fn reduction(slice: Slice, months_early: Int) -> Int {
  if months_early <= 0 { return 0 }
  var months = 0, percent = 0
  for row in slice.early_reductions {
    if months_early <= row.months_early {
      return (
        percent * (row.months_early - months_early) + row.percent.units * (months_early - months)
      ) / (row.months_early - months)
    }

    months = row.months_early
    percent = row.percent.units
  }

  panic("the cases' tables are long enough")
}

fn increase(slice: Slice, year: Int) -> Int {
  match slice.increases {
    :no_increases => 0
    :fixed(percent) => percent.units
    :by_year(rows) => rows.filter(row => row.year == year)[0].percent.units
  }
}
