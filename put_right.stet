// Recalculates a pension from a corrected service record, and explains it for reading aloud. This
// is all that a caller can use. The work is done in src/, where each type is described.
pub module

import time { Date }
import ./src/arrears
import ./src/choices
import ./src/comparison
import ./src/earning
import ./src/explanation
import ./src/increases
import ./src/money
import ./src/pension
import ./src/plan
import ./src/recalculation
import ./src/record
import ./src/refusal
import ./src/yearly_accounts

// Works out the pension and the arrears as they stand on `as_of`.
pub fn recalculate(plan: Plan, record: Record, as_of: Date) -> Recalculation
    fails Refusal | TooLarge {
  claim if succeeds {
    pension.keeps_the_rules(result.pension, plan, record, as_of)
      and arrears.keeps_the_rules(result.arrears, plan, result.pension, record.payments, as_of)
      and comparison.keeps_the_rules(
        result.comparison, plan, record, result.pension, result.arrears,
      )
  }

  recalculation.recalculate(plan, record, as_of)
}

// The whole explanation, which begins with the summary.
pub fn explain(found: Recalculation) -> List<Passage> { explanation.explain(found) }

// What's owed, and the corrected pension.
pub fn summary(found: Recalculation) -> Passage { explanation.summary(found) }

// Puts each sentence on a line, with a blank line between passages.
pub fn text(passages: [Passage]) -> Text { explanation.text(passages) }

// Money and percents.
pub type Currency = money.Currency
pub type Money = money.Money
pub type Amount = money.Amount
pub type Rate = money.Rate
pub type Percent = money.Percent

// The plan.
pub type Plan = plan.Plan
pub type DaysInYear = plan.DaysInYear
pub type Slices = plan.Slices
pub type Slice = plan.Slice
pub type Accrual = plan.Accrual
pub type Age = plan.Age
pub type EarlyReductions = plan.EarlyReductions
pub type EarlyReduction = plan.EarlyReduction
pub type Months = plan.Months
pub type CashFactors = plan.CashFactors
pub type CashFactor = plan.CashFactor
pub type Factor = plan.Factor
pub type Increases = plan.Increases
pub type YearlyPercents = plan.YearlyPercents
pub type YearlyPercent = plan.YearlyPercent
pub type InterestRates = plan.InterestRates
pub type InterestRate = plan.InterestRate
pub type SurvivorOptions = plan.SurvivorOptions
pub type SurvivorOption = plan.SurvivorOption
pub type MayReopen = plan.MayReopen

// The retiree's record.
pub type Record = record.Record
pub type WeeklyHours = record.WeeklyHours
pub type Hours = record.Hours
pub type Spell = record.Spell
pub type Choices = record.Choices
pub type Changes = record.Changes
pub type LumpSum = record.LumpSum
pub type Payment = record.Payment
pub type PaymentKind = record.PaymentKind

// The figures.
pub type Recalculation = recalculation.Recalculation
pub type Pension = pension.Pension
pub type SlicePension = pension.SlicePension
pub type Settled = choices.Settled
pub type Outcome = choices.Outcome
pub type Earning = earning.Earning
pub type Yearly = increases.Yearly
pub type Increase = increases.Increase
pub type Arrears = arrears.Arrears
pub type Account = arrears.Account
pub type YearAccount = yearly_accounts.YearAccount
pub type Entry = money.Entry

// What each correction is worth.
pub type Comparison = comparison.Comparison
pub type Figures = comparison.Figures
pub type Correction = comparison.Correction
pub type Change = comparison.Change

// The explanation.
pub type Passage = explanation.Passage
pub type Topic = explanation.Topic

// Why a case can't be worked out.
pub type Refusal = refusal.Refusal
pub type Cause = refusal.Cause
pub type TooLarge = money.TooLarge
