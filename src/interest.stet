// Simple interest on however far behind the payments were at the end of each day. A day on which
// they were ahead earns nothing and costs nothing. Its one-off payments go to pay the interest so
// far, and what goes no longer counts toward being ahead or behind.
import time { Date, DayNumber }
import ./money { Amount, Entry, Money, Percent }
import ./plan { InterestRate, InterestRates }
import ./refusal { Refusal }

// All that the interest depends on. Each payment is in just one of the two lists, and only a
// one-off payment may go to pay interest.
pub data Ledger {
  due: List<Entry>,
  monthly_payments: List<Entry>,
  one_off_payments: List<Entry>,
  rates: InterestRates,
}

pub data Interest { earned: Amount, paid: Amount }

// A day earns the yearly rate divided by this, even in a leap year.
const day_count_basis = 365

// In claims, a day is its `day_number`, and money is in hundredths.
spec fn total_before(entries: [Entry], day: Int) -> Int {
  entries.sum(entry => if entry.on.day_number() < day { entry.amount.units } else { 0 })
}

spec fn total_on(entries: [Entry], day: Int) -> Int {
  entries.sum(entry => if entry.on.day_number() == day { entry.amount.units } else { 0 })
}

spec fn received_before(ledger: Ledger, day: Int) -> Int {
  total_before(ledger.monthly_payments, day) + total_before(ledger.one_off_payments, day)
}

spec fn was_never_behind(ledger: Ledger) -> Bool {
  every day: Int {
    total_before(ledger.due, day) <= received_before(ledger, day)
  }
}

// Whether `earned` is what every earlier day earned at that day's rate, the plan has a rate for
// each day that ended behind, and `interest_paid` is what had been paid of it when `as_of` ended.
pub spec fn is_interest_on(
  earned: Amount,
  interest_paid: Amount,
  ledger: Ledger,
  as_of: Date,
) -> Bool {
  opaque
  end = as_of.day_number()
  earned.units == in_hundredths(tally_before(ledger, end).unrounded)
    and interest_paid.units == tally_before(ledger, end + 1).interest_paid
    and every day in first_calendar_day..end {
      behind_by(ledger, tally_before(ledger, day).interest_paid, day) <= 0
        or has_rate(ledger.rates, day)
    }
}

const first_calendar_day = Date { year: 0, month: 1, day: 1 }.day_number()

// The interest that has been earned, before it's rounded, and the hundredths that went to pay it.
spec data Tally { unrounded: Int, interest_paid: Int }

spec fn in_hundredths(unrounded: Int) -> Int { money.nearest(unrounded, 365 * 1_000_000) }

spec fn tally_before(ledger: Ledger, end: Int) -> Tally {
  decreases end - first_calendar_day

  if end <= first_calendar_day { return Tally { unrounded: 0, interest_paid: 0 } }

  day = end - 1
  before = tally_before(ledger, day)
  behind = behind_by(ledger, before.interest_paid, day)
  if behind >= 0 {
    return Tally {
      ..before,
      unrounded: before.unrounded + behind * rate_in_force(ledger.rates, day),
    }
  }

  unpaid = in_hundredths(before.unrounded) - before.interest_paid
  to_interest = min(-behind, min(total_on(ledger.one_off_payments, day), unpaid))
  Tally { ..before, interest_paid: before.interest_paid + to_interest }
}

// How far behind the payments were when the day ended, leaving out what had gone to pay interest.
// It's negative if they were ahead.
spec fn behind_by(ledger: Ledger, interest_paid: Int, day: Int) -> Int {
  total_before(ledger.due, day + 1) - (received_before(ledger, day + 1) - interest_paid)
}

spec fn has_rate(rates: [InterestRate], day: Int) -> Bool {
  rates.any(rate => rate.from.day_number() <= day)
}

spec fn rate_in_force(rates: [InterestRate], day: Int) -> Int {
  opaque
  rate = rates.last_where(rate => rate.from.day_number() <= day) else return 0
  rate.percent.units
}

// Returns the interest for the days before `as_of`, rounded once, and what has been paid of it by
// the end of `as_of`.
pub fn earned_on(ledger: Ledger, as_of: Date) -> Interest {
  claim if was_never_behind(ledger) { succeeds and result.earned == 0 }
  claim if succeeds { is_interest_on(result.earned, result.paid, ledger, as_of) }

  claim if succeeds {
    result.paid <= result.earned
      and result.paid.units <= ledger.one_off_payments.sum(entry => entry.amount.units)
  }

  Ledger { due, monthly_payments, one_off_payments, rates } = ledger
  payments = monthly_payments + one_off_payments
  due_by_day = totals_by_day(due)
  received_by_day = totals_by_day(payments)
  one_off_by_day = totals_by_day(one_off_payments)
  end = as_of.day_number()
  first = min(first_day(due, end), first_day(payments, end))
  proof nothing_before(ledger, first)

  var behind: i128 = 0, unrounded: i128 = 0, interest_paid: i128 = 0
  for day in first..end + 1 {
    invariant behind == total_before(due, day) - received_before(ledger, day) + interest_paid
    invariant if was_never_behind(ledger) { unrounded == 0 }
    invariant unrounded == tally_before(ledger, min(day, end)).unrounded
    invariant interest_paid == tally_before(ledger, day).interest_paid
    invariant unrounded >= 0 and 0 <= interest_paid <= in_hundredths(unrounded)
    invariant interest_paid <= total_before(one_off_payments, day)
    invariant every done in first_calendar_day..min(day, end) {
      behind_by(ledger, tally_before(ledger, done).interest_paid, done) <= 0
        or has_rate(rates, done)
    }

    proof one_more_day(due, day)
    proof one_more_day(monthly_payments, day)
    proof one_more_day(one_off_payments, day)

    behind += (due_by_day.get(day) else 0) - (received_by_day.get(day) else 0)
    prove behind == behind_by(ledger, interest_paid, day)
    if behind > 0 and day < end { unrounded += behind * rate_on(rates, day).units }
    if behind < 0 and one_off_by_day.get(day) is some(one_off) {
      to_interest = min(-behind, min(one_off, rounded(unrounded).units - interest_paid))
      interest_paid += to_interest
      behind += to_interest
    }
  }

  Interest { earned: rounded(unrounded), paid: Money.units(Int(interest_paid)) }
}

fn rounded(unrounded: i128) -> Amount { money.rounded(unrounded, money.whole * day_count_basis) }

proof fn one_more_day(entries: [Entry], day: Int) {
  claim total_before(entries, day + 1) == total_before(entries, day) + total_on(entries, day)
}

proof fn nothing_before(ledger: Ledger, first: Int) {
  require every entry in ledger.due { first <= entry.on.day_number() }
  require every entry in ledger.monthly_payments + ledger.one_off_payments {
    first <= entry.on.day_number()
  }

  claim every day: Int {
    if day <= first {
      tally_before(ledger, day) == Tally { unrounded: 0, interest_paid: 0 }
        and total_before(ledger.due, day) == 0
        and received_before(ledger, day) == 0
    }
  }

  decreases first - first_calendar_day

  if first > first_calendar_day { nothing_before(ledger, first - 1) }
}

fn first_day(entries: [Entry], latest: DayNumber) -> DayNumber {
  claim every entry in entries { result <= entry.on.day_number() }

  entries.map(entry => entry.on.day_number()).min() else latest
}

fn totals_by_day(entries: [Entry]) -> Map<Int, i128> {
  claim every day: Int { (result.get(day) else 0) == total_on(entries, day) }

  var totals = Map<Int, i128>()
  for entry in entries {
    totals.get_or_insert(entry.on.day_number(), 0) += entry.amount.units
  }

  totals
}

fn rate_on(rates: InterestRates, day: DayNumber) -> Percent {
  claim succeeds == has_rate(rates, day)
  claim if succeeds { result.units == rate_in_force(rates, day) }

  prove every later in 0..rates.size, earlier in 0..later {
    rates[earlier].from.day_number() < rates[later].from.day_number()
  }

  begun = rates.partition_point(rate => rate.from.day_number() <= day)
  if begun == 0 { fail Refusal.no_interest_rate(Date.from_day_number(day)) }
  rates[begun - 1].percent
}
