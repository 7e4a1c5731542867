// What each slice's service earned, and what's left of that after an early start.
import json { Json }
import ./money { Amount, Percent, Rate }
import ./plan { DaysInYear, EarlyReduction, EarlyReductions, Plan, Slice }
import ./record { Record, Spell }
import ./refusal { Refusal }
import ./service

// Its amounts are yearly, as they stood on the day the pension began.
pub data Earning is Json {
  service: List<Spell>,
  days: Int,
  earned: Amount,
  months_early: Size,
  early_percent: Percent,
  early_reduction: Amount,
  // `earned` less `early_reduction`.
  reduced: Amount,
}

// Whether the amount is final pay, times the full-time years in the listed service, over the
// accrual.
spec fn is_earned_by_its_days(
  found: Earning,
  slice: Slice,
  days_in_year: DaysInYear,
  record: Record,
) -> Bool {
  hour_days = found.service.sum(spell => service.length(spell) * spell.hours.units)
  found.days == found.service.sum(spell => service.length(spell))
    and found.earned.units == money.nearest(
      hour_days * record.final_pay.units * 10_000,
      record.full_time_hours.units * days_in_year.units * slice.accrual.units,
    )
}

// Whether the reduction is the one in the slice's own table, for the months before its normal age.
spec fn is_reduced_by_its_table(found: Earning, slice: Slice, record: Record) -> Bool {
  months_to_go = slice.normal_age * 12 - record.born.months_until(record.pension_start)
  found.months_early == (if found.service.is_empty() { 0 } else { max(0, months_to_go) })
    and is_read_from(slice.early_reductions, found.months_early, found.early_percent)
    and found.early_reduction.units == money.percent_of(found.earned.units, found.early_percent)
    and found.reduced.units == found.earned.units - found.early_reduction.units
}

spec fn is_read_from(rows: [EarlyReduction], months: Int, percent: Percent) -> Bool {
  if months == 0 { return percent == 0 }

  any at in 0..rows.size {
    months_below = if at == 0 { 0 } else { rows[at - 1].months_early }
    below = if at == 0 { 0 } else { rows[at - 1].percent.units }
    months_below < months <= rows[at].months_early
      and percent.units
        == below
          + (rows[at].percent.units - below) * (months - months_below)
            / (rows[at].months_early - months_below)
  }
}

pub spec fn is_on_its_terms(
  found: Earning,
  slice: Slice,
  days_in_year: DaysInYear,
  record: Record,
) -> Bool {
  is_earned_by_its_days(found, slice, days_in_year, record)
    and is_reduced_by_its_table(found, slice, record)
}

// Returns one Earning for each of the plan's slices, in the same order.
pub fn earnings(plan: Plan, record: Record) -> List<Earning> {
  claim if succeeds { result.size == plan.slices.size }
  claim if succeeds { service.has_each_day_once(record.service, plan.slices) }
  claim if succeeds {
    record.service.all(spell => service.is_possible(spell, record))
  }

  claim if succeeds {
    every index, each_earning in result {
      service.is_service_of_slice(each_earning.service, plan.slices, index, record.service)
        and is_on_its_terms(each_earning, plan.slices[index], plan.days_in_year, record)
    }
  }

  spells = service.checked_spells(plan.slices, record)
  var earnings = List<Earning>()
  for index, slice in plan.slices {
    in_slice = service.spells_in_slice(plan.slices, index, spells)
    earnings.push(earning(slice, plan.days_in_year, record, in_slice))
  }

  earnings
}

fn earning(
  slice: Slice,
  days_in_year: DaysInYear,
  record: Record,
  take spells: List<Spell>,
) -> Earning {
  claim if succeeds { result.service == old spells }
  claim if succeeds { is_on_its_terms(result, slice, days_in_year, record) }

  earned = yearly_pension(slice, days_in_year, record, spells)

  // A slice without service has nothing to reduce, so its table needn't reach this far.
  months_early = if spells.is_empty() {
    0
  } else {
    max(0, slice.normal_age * 12 - record.months_old_at_start())
  }

  early_percent = reduction_for(slice.early_reductions, months_early)
    else fail Refusal.no_early_reduction(slice.from, months_early)
  early_reduction = money.share(earned, early_percent)

  Earning {
    days: spells.sum(spell => spell.days()),
    service: spells,
    earned,
    months_early,
    early_percent,
    early_reduction,
    reduced: earned - early_reduction,
  }
}

// Final pay times full-time years, over the accrual. It's rounded once, so that a record gives the
// same pension however it's cut into spells.
fn yearly_pension(
  slice: Slice,
  days_in_year: DaysInYear,
  record: Record,
  spells: [Spell],
) -> Amount {
  hour_days = spells.sum(spell => i128(spell.days()) * spell.hours.units)
  hour_days_in_year = i128(record.full_time_hours.units) * days_in_year.units

  // The 10,000 makes up for the two places of `days_in_year` and the two of `accrual`.
  money.rounded(
    hour_days * record.final_pay.units * 10_000,
    hour_days_in_year * slice.accrual.units,
  )
}

// Reads the table along a straight line between its rows, rounding in the retiree's favor. Returns
// none if the table stops short.
fn reduction_for(rows: EarlyReductions, months_early: Size) -> Percent? {
  claim (result is none) == (months_early > 0 and rows.all(row => row.months_early < months_early))
  claim if result is some(percent) { is_read_from(rows, months_early, percent) }

  // A start between two rows never costs more than the later row.
  claim if result is some(percent) {
    every row in rows {
      if months_early <= row.months_early { percent <= row.percent }
    }
  }

  if months_early == 0 { return 0 }

  at = try rows.find_where(row => row.months_early >= months_early)
  above = rows[at]
  months_below = if at == 0 { 0 } else { rows[at - 1].months_early }
  percent_below: Rate = if at == 0 { 0 } else { rows[at - 1].percent }
  rise = (above.percent - percent_below) * (months_early - months_below)
  percent_below + rise.div(above.months_early - months_below, :down)
}
