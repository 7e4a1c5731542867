// Simple interest on whatever the retiree was short at the end of each day. A day on which they
// were ahead earns nothing and costs nothing.
import json { Json }
import time { Date, DayNumber }
import ./money { Amount, Percent }
import ./plan { InterestRate, InterestRates }
import ./refusal { Refusal }

// Money that fell due, or was paid, on one day.
pub data Entry is Json { on: Date, amount: Amount }

// A day earns this fraction of the yearly rate, even in a leap year.
const days_in_year = 365

// In claims, a day is its `day_number`, and money is in hundredths.
pub spec fn total_before(entries: [Entry], day: Int) -> Int {
  entries.sum(entry => if entry.on.day_number() < day { entry.amount.units } else { 0 })
}

spec fn total_on(entries: [Entry], day: Int) -> Int {
  entries.sum(entry => if entry.on.day_number() == day { entry.amount.units } else { 0 })
}

pub spec fn was_never_short(due: [Entry], paid: [Entry]) -> Bool {
  every day: Int { total_before(due, day) <= total_before(paid, day) }
}

// Whether `interest` is what every earlier day's shortfall earned at that day's rate, and the plan
// has a rate for each such day.
pub spec fn is_interest_on(
  interest: Amount,
  due: [Entry],
  paid: [Entry],
  rates: [InterestRate],
  as_of: Date,
) -> Bool {
  end = as_of.day_number()
  interest.units == money.nearest(accrued_before(due, paid, rates, end), 365 * 1_000_000)
    and every day in first_calendar_day..end {
      short_by(due, paid, day) == 0 or has_rate(rates, day)
    }
}

const first_calendar_day = Date { year: 0, month: 1, day: 1 }.day_number()

spec fn accrued_before(due: [Entry], paid: [Entry], rates: [InterestRate], end: Int) -> Int {
  opaque
  range_list(first_calendar_day, end)
    .sum(day => short_by(due, paid, day) * rate_in_force(rates, day))
}

// How far behind the payments were when the day ended.
spec fn short_by(due: [Entry], paid: [Entry], day: Int) -> Int {
  max(0, total_before(due, day + 1) - total_before(paid, day + 1))
}

spec fn has_rate(rates: [InterestRate], day: Int) -> Bool {
  rates.any(rate => rate.from.day_number() <= day)
}

spec fn rate_in_force(rates: [InterestRate], day: Int) -> Int {
  opaque
  rate = rates.last_where(rate => rate.from.day_number() <= day) else return 0
  rate.percent.units
}

// Returns the interest for the days before `as_of`, rounded once.
pub fn on_shortfall(due: [Entry], paid: [Entry], rates: InterestRates, as_of: Date) -> Amount {
  claim if was_never_short(due, paid) { succeeds and result == 0 }
  claim if succeeds { is_interest_on(result, due, paid, rates, as_of) }

  due_by_day = totals_by_day(due)
  paid_by_day = totals_by_day(paid)
  end = as_of.day_number()
  first = min(first_day(due, end), first_day(paid, end))
  prove total_before(due, first) == 0 and total_before(paid, first) == 0
  prove every day in first_calendar_day..first { short_by(due, paid, day) == 0 }
  prove accrued_before(due, paid, rates, min(first, end)) == 0

  var shortfall: i128 = 0, accrued: i128 = 0
  for day in first..end {
    invariant shortfall == total_before(due, day) - total_before(paid, day)
    invariant if was_never_short(due, paid) { accrued == 0 }
    invariant accrued == accrued_before(due, paid, rates, day)
    invariant every done in first_calendar_day..day {
      short_by(due, paid, done) == 0 or has_rate(rates, done)
    }

    proof one_more_day(due, day)
    proof one_more_day(paid, day)
    proof one_more_day_accrued(due, paid, rates, day)

    shortfall += (due_by_day.get(day) else 0) - (paid_by_day.get(day) else 0)
    if shortfall > 0 { accrued += shortfall * rate_on(rates, day).units }
  }

  money.rounded(accrued, money.whole * days_in_year)
}

proof fn one_more_day(entries: [Entry], day: Int) {
  claim total_before(entries, day + 1) == total_before(entries, day) + total_on(entries, day)
}

proof fn one_more_day_accrued(due: [Entry], paid: [Entry], rates: [InterestRate], day: Int) {
  require day >= first_calendar_day
  claim accrued_before(due, paid, rates, day + 1)
    == accrued_before(due, paid, rates, day) + short_by(due, paid, day) * rate_in_force(rates, day)
}

fn first_day(entries: [Entry], latest: DayNumber) -> DayNumber {
  claim every entry in entries { result <= entry.on.day_number() }

  entries.map(entry => entry.on.day_number()).min() else latest
}

fn totals_by_day(entries: [Entry]) -> Map<Int, i128> {
  claim every day: Int { (result.get(day) else 0) == total_on(entries, day) }

  var totals = Map<Int, i128>()
  for entry in entries {
    totals.get_or_insert(entry.on.day_number(), 0) += entry.amount.units
  }

  totals
}

fn rate_on(rates: InterestRates, day: DayNumber) -> Percent {
  claim succeeds == has_rate(rates, day)
  claim if succeeds { result.units == rate_in_force(rates, day) }

  prove every later in 0..rates.size, earlier in 0..later {
    rates[earlier].from.day_number() < rates[later].from.day_number()
  }

  begun = rates.partition_point(rate => rate.from.day_number() <= day)
  if begun == 0 { fail Refusal.no_interest_rate(Date.from_day_number(day)) }
  rates[begun - 1].percent
}
