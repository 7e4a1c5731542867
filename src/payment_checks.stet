// Which payments can be counted. A doubtful one would lower what's owed with no warning.
import time { Date, Day }
import ./record { Payment }

pub spec fn can_be_counted(payments: [Payment], pay_day: Day, as_of: Date) -> Bool {
  every payment in payments {
    payment.on <= as_of
      and (payment.kind == :lump_sum or is_clear_of_pay_days(payment.on, pay_day, as_of))
  }
}

// Whether `on` is more than a week before every pay day that's still to come.
spec fn is_clear_of_pay_days(on: Date, pay_day: Day, as_of: Date) -> Bool {
  every date: Date {
    if date > as_of and is_pay_day(date, pay_day) { date.day_number() - on.day_number() > 7 }
  }
}

spec fn is_pay_day(date: Date, pay_day: Day) -> Bool {
  date.day == min(pay_day, time.days_in_month(date.year, date.month))
}
