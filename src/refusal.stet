// The reasons why a case can't be worked out. Each one needs a person to mend the input.
import time { Date }
import ./money { Amount }

pub type Refusal =
  | not_started(start: Date)
  | service_overlaps(Date)
  | service_before_birth(Date)
  | service_before_plan(Date)
  | service_after_start(Date)
  | hours_above_full_time(Date)
  | no_early_reduction(slice_from: Date, months_early: Int)
  | no_survivor_option(name: Text)
  | no_cash_factor(slice_from: Date, age: Int)
  | lump_sum_exceeds_pension(most: Amount)
  | no_increase(slice_from: Date, year: Int)
  | no_interest_rate(Date)
  | payment_in_future(Date)
  | payment_before_start(Date)
  | payment_repeated(Date)
  | payment_before_pay_day(paid_on: Date, pay_day: Date)
  // The corrected case can be worked out, but a step on the way to it can't. `correction` is the
  // first day of that step's correction, or none for the old service as it stood and for a step
  // that isn't a correction.
  | old_service(correction: Date?, cause: Cause)

pub type Cause = refused(Refusal) | too_large

pub Refusal is Shown {
  fn text(self) -> Text {
    match self {
      :not_started(start) => "the pension doesn't start until {start}"
      :service_overlaps(day) => "{day} is in two spells of service"
      :service_before_birth(day) => "the service on {day} is before the date of birth"
      :service_before_plan(day) => "the service on {day} is before the plan's first slice"
      :service_after_start(day) => "the service on {day} isn't before the pension's start"
      :hours_above_full_time(day) => "the spell from {day} has more than the full-time hours"
      :no_early_reduction(from, months) => "the slice from {from} has no reduction for a start {months.with_noun("month", "months")} early"
      :no_survivor_option(name) => "the plan has no survivor option named \"{name}\""
      :no_cash_factor(from, age) => "the slice from {from} has no cash factor for age {age}"
      :lump_sum_exceeds_pension(most) =>
        "the lump sum is more than the whole pension buys, which is {most}"
      :no_increase(from, year) => "the slice from {from} has no increase for {year}"
      :no_interest_rate(day) => "the plan has no interest rate for {day}"
      :payment_in_future(day) => "the payment on {day} is after the date of the calculation"
      :payment_before_start(day) =>
        "the payment on {day} is more than 31 days before the pension's start"
      :payment_repeated(day) => "the payment on {day} is listed twice, so enter them as one sum if both were really received"
      :payment_before_pay_day(day, pay_day) =>
        "the payment on {day} may be an early one for the pay day on {pay_day}, "
          + "so work the case as of that day or later"
      :old_service(none, cause) => "on the old service, {cause}"
      :old_service(some(day), cause) =>
        "once the correction from {day} is made to the old service, {cause}"
    }
  }
}

pub Cause is Shown {
  fn text(self) -> Text {
    match self {
      :refused(refusal) => "{refusal}"
      :too_large => "a figure is too large to hold"
    }
  }
}
