// The plan's tables.
import json { Json }
import time { Date, Day, Month, Year }
import ./money { Currency, Percent }

pub data Plan is Json {
  currency: Currency,
  // How many days of full-time service make a year.
  days_in_year: DaysInYear = 365.25,
  slices: Slices,
  // Increases take effect on the first day of this month.
  increase_month: Month,
  // Whether the first increase is only a twelfth for each complete month since the pension began.
  prorates_first_increase: Bool = false,
  // Each month's pension falls due on this day of that month, or on its last day if it's shorter.
  pay_day: Day,
  // Interest on arrears, in percent a year.
  interest_rates: InterestRates,
  survivor_options: SurvivorOptions,
  may_reopen: MayReopen = MayReopen {},
  // The most of a pension that a reopened choice may give up for cash.
  max_given_up_percent: Percent = 100,
}

// Which of a retiree's choices may be made again after a correction.
pub data MayReopen is Json { lump_sum: Bool = false, survivor: Bool = false }

// The survivor gets `share` of each slice, and the retiree gives up `cost` of it for that.
pub data SurvivorOption is Json { name: Text, share: Percent, cost: Percent = 0 }

pub type SurvivorOptions = List<SurvivorOption>
  where Set.of(it.map(option => option.name)).size == it.size, "has two options of the same name"

// The terms on which pension is earned from one day until the next slice begins. A slice has no end
// date of its own, so a plan can't leave a gap between two slices or make them overlap.
pub data Slice is Json {
  from: Date,
  // With 60, each full-time year earns a sixtieth of final pay.
  accrual: Accrual,
  // The age from which this slice is paid with no reduction.
  normal_age: Age,
  early_reductions: EarlyReductions = [],
  cash_factors: CashFactors = [],
  increases: Increases,
}

pub type Slices = List<Slice>
  where not it.is_empty()
      and every i in 1..it.size { it[i - 1].from.day_number() < it[i].from.day_number() },
    "needs at least one slice, and each must begin after the one before"

pub type Accrual = Decimal(2) where it >= 1
pub type DaysInYear = Decimal(2) where 360 <= it <= 366
pub type Age = Int where 0 <= it <= 9999  // A date's year has four digits.
pub type Months = Int where 1 <= it <= 120_000

// A point on a line that starts at no reduction for no months.
pub data EarlyReduction is Json { months_early: Months, percent: Percent }

pub type EarlyReductions = List<EarlyReduction>
  where every i in 1..it.size {
    it[i - 1].months_early < it[i].months_early and it[i - 1].percent <= it[i].percent
  }, "each row needs more months than the one before, and no smaller a percent"

// The cash that's paid for each 1 of yearly pension given up, by age when the pension begins.
pub data CashFactor is Json { age: Age, factor: Factor }
pub type Factor = Decimal(4) where it > 0

pub type CashFactors = List<CashFactor>
  where Set.of(it.map(row => row.age)).size == it.size, "has two rows for the same age"

// How a slice rises each year once it's being paid.
pub type Increases = no_increases | fixed(Percent) | by_year(YearlyPercents)

pub data YearlyPercent is Json { year: Year, percent: Percent }

pub type YearlyPercents = List<YearlyPercent>
  where Set.of(it.map(row => row.year)).size == it.size, "has two rows for the same year"

// A rate applies from its date until the next one's.
pub data InterestRate is Json { from: Date, percent: Percent }

pub type InterestRates = List<InterestRate>
  where every i in 1..it.size { it[i - 1].from.day_number() < it[i].from.day_number() },
    "each rate must begin after the one before"
