// Simple interest on whatever the retiree was short at the end of each day. A day on which they
// were ahead earns nothing and costs nothing. Its one-off payments go to pay the interest so far,
// and what goes no longer counts toward being ahead or short.
import json { Json }
import time { Date, DayNumber }
import ./money { Amount, Money, Percent }
import ./plan { InterestRate, InterestRates }
import ./refusal { Refusal }

// Money that fell due, or was paid, on one day.
pub data Entry is Json { on: Date, amount: Amount }

pub data Interest { earned: Amount, paid: Amount }

// A day earns this fraction of the yearly rate, even in a leap year.
const days_in_year = 365

// In claims, a day is its `day_number`, and money is in hundredths.
pub spec fn total_before(entries: [Entry], day: Int) -> Int {
  entries.sum(entry => if entry.on.day_number() < day { entry.amount.units } else { 0 })
}

spec fn total_on(entries: [Entry], day: Int) -> Int {
  entries.sum(entry => if entry.on.day_number() == day { entry.amount.units } else { 0 })
}

pub spec fn was_never_short(due: [Entry], paid: [Entry]) -> Bool {
  every day: Int { total_before(due, day) <= total_before(paid, day) }
}

// Whether `interest` is what every earlier day's shortfall earned at that day's rate, the plan has
// a rate for each such day, and `interest_paid` is what had been paid of it when `as_of` ended.
pub spec fn is_interest_on(
  interest: Amount,
  interest_paid: Amount,
  due: [Entry],
  paid: [Entry],
  one_off: [Entry],
  rates: [InterestRate],
  as_of: Date,
) -> Bool {
  opaque
  end = as_of.day_number()
  interest.units == in_hundredths(tally_before(due, paid, one_off, rates, end).accrued)
    and interest_paid.units == tally_before(due, paid, one_off, rates, end + 1).paid
    and every day in first_calendar_day..end {
      short_by(due, paid, tally_before(due, paid, one_off, rates, day).paid, day) <= 0
        or has_rate(rates, day)
    }
}

const first_calendar_day = Date { year: 0, month: 1, day: 1 }.day_number()

// The interest that has been earned, before it's rounded, and the hundredths that went to pay it.
spec data Tally { accrued: Int, paid: Int }

spec fn in_hundredths(accrued: Int) -> Int { money.nearest(accrued, 365 * 1_000_000) }

spec fn tally_before(
  due: [Entry],
  paid: [Entry],
  one_off: [Entry],
  rates: [InterestRate],
  end: Int,
) -> Tally {
  decreases end - first_calendar_day

  if end <= first_calendar_day { return Tally { accrued: 0, paid: 0 } }

  day = end - 1
  before = tally_before(due, paid, one_off, rates, day)
  short = short_by(due, paid, before.paid, day)
  if short >= 0 {
    return Tally { ..before, accrued: before.accrued + short * rate_in_force(rates, day) }
  }

  unpaid = in_hundredths(before.accrued) - before.paid
  Tally { ..before, paid: before.paid + min(-short, min(total_on(one_off, day), unpaid)) }
}

// How far behind the payments were when the day ended, leaving out what had gone to pay interest.
// It's negative if they were ahead.
spec fn short_by(due: [Entry], paid: [Entry], interest_paid: Int, day: Int) -> Int {
  total_before(due, day + 1) - (total_before(paid, day + 1) - interest_paid)
}

spec fn has_rate(rates: [InterestRate], day: Int) -> Bool {
  rates.any(rate => rate.from.day_number() <= day)
}

spec fn rate_in_force(rates: [InterestRate], day: Int) -> Int {
  opaque
  rate = rates.last_where(rate => rate.from.day_number() <= day) else return 0
  rate.percent.units
}

// Returns the interest for the days before `as_of`, rounded once, and what has been paid of it by
// the end of `as_of`. `one_off` is the part of `paid` that may pay interest.
pub fn on_shortfall(
  due: [Entry],
  paid: [Entry],
  one_off: [Entry],
  rates: InterestRates,
  as_of: Date,
) -> Interest {
  claim if was_never_short(due, paid) { succeeds and result.earned == 0 }
  claim if succeeds {
    is_interest_on(result.earned, result.paid, due, paid, one_off, rates, as_of)
  }

  claim if succeeds {
    result.paid <= result.earned and result.paid.units <= one_off.sum(entry => entry.amount.units)
  }

  due_by_day = totals_by_day(due)
  paid_by_day = totals_by_day(paid)
  one_off_by_day = totals_by_day(one_off)
  end = as_of.day_number()
  first = min(first_day(due, end), first_day(paid, end))
  proof nothing_before(due, paid, one_off, rates, first)

  var shortfall: i128 = 0, accrued: i128 = 0, interest_paid: i128 = 0
  for day in first..end + 1 {
    invariant shortfall == total_before(due, day) - total_before(paid, day) + interest_paid
    invariant if was_never_short(due, paid) { accrued == 0 }
    invariant accrued == tally_before(due, paid, one_off, rates, min(day, end)).accrued
    invariant interest_paid == tally_before(due, paid, one_off, rates, day).paid
    invariant accrued >= 0 and 0 <= interest_paid <= in_hundredths(accrued)
    invariant interest_paid <= total_before(one_off, day)
    invariant every done in first_calendar_day..min(day, end) {
      short_by(due, paid, tally_before(due, paid, one_off, rates, done).paid, done) <= 0
        or has_rate(rates, done)
    }

    proof one_more_day(due, day)
    proof one_more_day(paid, day)
    proof one_more_day(one_off, day)

    shortfall += (due_by_day.get(day) else 0) - (paid_by_day.get(day) else 0)
    if shortfall > 0 and day < end { accrued += shortfall * rate_on(rates, day).units }
    if shortfall < 0 and one_off_by_day.get(day) is some(received) {
      to_interest = min(-shortfall, min(received, rounded(accrued).units - interest_paid))
      interest_paid += to_interest
      shortfall += to_interest
    }
  }

  Interest { earned: rounded(accrued), paid: Money.units(Int(interest_paid)) }
}

fn rounded(accrued: i128) -> Amount { money.rounded(accrued, money.whole * days_in_year) }

proof fn one_more_day(entries: [Entry], day: Int) {
  claim total_before(entries, day + 1) == total_before(entries, day) + total_on(entries, day)
}

proof fn nothing_before(
  due: [Entry],
  paid: [Entry],
  one_off: [Entry],
  rates: [InterestRate],
  first: Int,
) {
  require every entry in due { first <= entry.on.day_number() }
  require every entry in paid { first <= entry.on.day_number() }
  claim every day: Int {
    if day <= first {
      tally_before(due, paid, one_off, rates, day) == Tally { accrued: 0, paid: 0 }
        and total_before(due, day) == 0
        and total_before(paid, day) == 0
    }
  }

  decreases first - first_calendar_day

  if first > first_calendar_day { nothing_before(due, paid, one_off, rates, first - 1) }
}

fn first_day(entries: [Entry], latest: DayNumber) -> DayNumber {
  claim every entry in entries { result <= entry.on.day_number() }

  entries.map(entry => entry.on.day_number()).min() else latest
}

fn totals_by_day(entries: [Entry]) -> Map<Int, i128> {
  claim every day: Int { (result.get(day) else 0) == total_on(entries, day) }

  var totals = Map<Int, i128>()
  for entry in entries {
    totals.get_or_insert(entry.on.day_number(), 0) += entry.amount.units
  }

  totals
}

fn rate_on(rates: InterestRates, day: DayNumber) -> Percent {
  claim succeeds == has_rate(rates, day)
  claim if succeeds { result.units == rate_in_force(rates, day) }

  prove every later in 0..rates.size, earlier in 0..later {
    rates[earlier].from.day_number() < rates[later].from.day_number()
  }

  begun = rates.partition_point(rate => rate.from.day_number() <= day)
  if begun == 0 { fail Refusal.no_interest_rate(Date.from_day_number(day)) }
  rates[begun - 1].percent
}
