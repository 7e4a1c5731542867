// Which payments can be counted. A doubtful one would lower what's owed with no warning.
import time { Date, Day }
import ./record { Payment }
import ./refusal { Refusal }

// Plans often pay ahead of a holiday, by up to this many days.
const days_paid_ahead = 7

// A payment that's more days than this before the pension's start is taken for a mistyped date.
const days_before_start = 31

pub spec fn can_be_counted(payments: [Payment], start: Date, pay_day: Day, as_of: Date) -> Bool {
  every payment in payments {
    payment.on <= as_of
      and payment.on.day_number() >= start.day_number() - 31
      and payments.count_of(payment) == 1
      and (payment.kind is :lump_sum | :arrears or is_clear_of_pay_days(payment.on, pay_day, as_of))
  }
}

// Whether `on` is more than a week before every pay day that's still to come.
spec fn is_clear_of_pay_days(on: Date, pay_day: Day, as_of: Date) -> Bool {
  every date: Date {
    if date > as_of and is_pay_day(date, pay_day) { date.day_number() - on.day_number() > 7 }
  }
}

spec fn is_pay_day(date: Date, pay_day: Day) -> Bool {
  date.day == min(pay_day, time.days_in_month(date.year, date.month))
}

pub fn refuse_doubtful(payments: [Payment], start: Date, pay_day: Day, as_of: Date) {
  claim succeeds == can_be_counted(payments, start, pay_day, as_of)

  if payments.first_where(payment => payment.on > as_of) is some(late) {
    fail Refusal.payment_in_future(late.on)
  }

  if payments.first_where(payment => is_long_before(payment, start)) is some(stray) {
    fail Refusal.payment_before_start(stray.on)
  }

  if first_repeat(payments) is some(repeat) { fail Refusal.payment_repeated(repeat.on) }

  // Such a payment would be taken off the arrears before its month was added to them.
  if next_pay_day(pay_day, as_of) is some(next)
      and payments.first_where(payment => is_paid_ahead(payment, next)) is some(early) {
    fail Refusal.payment_before_pay_day(early.on, next)
  }
}

fn is_long_before(payment: Payment, start: Date) -> Bool {
  time.days_between(payment.on, start) > days_before_start
}

fn first_repeat(payments: [Payment]) -> Payment? {
  claim (result is none) == every payment in payments { payments.count_of(payment) == 1 }

  var seen = Set<Payment>()
  for at, payment in payments {
    invariant every other: Payment {
      payments[..at].count_of(other) == if seen.has(other) { 1 } else { 0 }
    }

    if seen.has(payment) { return payment }
    seen.add(payment)
  }

  none
}

fn is_paid_ahead(payment: Payment, due: Date) -> Bool {
  payment.kind == :pension and time.days_between(payment.on, due) <= days_paid_ahead
}

// The first pay day after `as_of`, or none if the calendar ends before it.
fn next_pay_day(pay_day: Day, as_of: Date) -> Date? {
  claim if result is some(next) { next > as_of and is_pay_day(next, pay_day) }
  claim every date: Date {
    if date > as_of and is_pay_day(date, pay_day) { result is some(next) and next <= date }
  }

  this_month = as_of.with_day(pay_day)
  if this_month > as_of { this_month } else { (try as_of.plus_months(1)).with_day(pay_day) }
}

pub proof fn order_is_ignored(a: [Payment], b: [Payment], start: Date, pay_day: Day, as_of: Date) {
  require is_permutation(a, b)
  claim can_be_counted(a, start, pay_day, as_of) == can_be_counted(b, start, pay_day, as_of)
}
