// What's known about one retiree.
import json { Json }
import time { Date }
import ./money { Amount, Percent }

pub data Record is Json {
  born: Date,
  pension_start: Date,
  // The yearly pay that the pension is based on, at the full-time rate.
  final_pay: Amount,
  full_time_hours: Hours,
  // The corrected service, in any order.
  service: List<Spell>,
  // The service as it was first recorded, if it's known. It's empty if none was recorded.
  old_service: List<Spell>? = none,
  original_choices: Choices,
  requested_changes: Changes = Changes {},
  // Everything that has been received, in any order.
  payments: List<Payment>,
} where born < pension_start, "the pension must start after the date of birth"

// The retiree's age on the day the pension began, in complete months.
pub fn Record.months_old_at_start(self) -> Int { @born.months_until(@pension_start) }

// Hours a week. A day without service has zero, and a spell never does.
pub type WeeklyHours = Decimal(2)
pub type Hours = WeeklyHours where 0 < it <= 168

// A run of days, including both ends, that were worked at the same weekly hours.
pub data Spell is Json { from: Date, to: Date, hours: Hours }
  where from.day_number() <= to.day_number(), "ends before it begins"

pub fn Spell.days(self) -> Int { time.days_between(@from, @to) + 1 }

// `survivor` is the name of one of the plan's survivor options.
pub data Choices is Json { lump_sum: LumpSum, survivor: Text }

// The choices that the retiree would like to make again.
pub data Changes is Json { lump_sum: LumpSum? = none, survivor: Text? = none }

// The retiree chose either a sum of cash, or a percent of the pension to give up for cash.
pub type LumpSum = no_cash | cash(Amount) | percent(Percent)

pub data Payment is Json { on: Date, amount: Amount, kind: PaymentKind = :pension }
pub type PaymentKind = pension | lump_sum | arrears
