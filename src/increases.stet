// Raises one slice, year by year. Nothing here is given any other slice's table.
import json { Json }
import time { Date, Month, Year }
import ./money { Amount, Percent }
import ./plan { Increases, Slice }
import ./refusal { Refusal }

// When increases fall, which is the same for every slice.
pub data Timing { start: Date, as_of: Date, month: Month, prorates_first: Bool }

// What a slice pays in a year to the retiree, and would pay to the survivor.
pub data Yearly is Json { pension: Amount, survivor: Amount }

pub data Increase is Json { on: Date, percent: Percent, after: Yearly }

// Whether `steps` are the slice's own increases, with none missed and none added.
pub spec fn are_own_increases(
  steps: [Increase],
  own: Increases,
  timing: Timing,
  at_start: Yearly,
) -> Bool {
  if own is :no_increases { return steps.is_empty() }

  steps.size == max(0, last_year(timing) + 1 - first_year(timing)) and every at, step in steps {
    before = if at == 0 { at_start } else { steps[at - 1].after }
    step.on.year == first_year(timing) + at
      and step.on.month == timing.month
      and step.on.day == 1
      and table_percent(own, step.on.year) is some(percent)
      and step.percent == applied_percent(percent, step.on.year, timing)
      and is_raised(before.pension, step.percent, step.after.pension)
      and is_raised(before.survivor, step.percent, step.after.survivor)
  }
}

pub spec fn are_in_order(steps: [Increase]) -> Bool {
  every later, step in steps {
    step.on.day == 1 and every earlier in 0..later { steps[earlier].on < step.on }
  }
}

pub spec fn is_no_lower(after: Yearly, before: Yearly) -> Bool {
  after.pension >= before.pension and after.survivor >= before.survivor
}

spec fn is_raised(before: Amount, percent: Percent, after: Amount) -> Bool {
  after.units == before.units + (before.units * percent.units + 500_000) / 1_000_000
}

// Returns each increase since the pension began, oldest first.
pub fn history(slice: Slice, timing: Timing, at_start: Yearly) -> List<Increase> {
  claim if succeeds { are_own_increases(result, slice.increases, timing, at_start) }
  claim if succeeds { are_in_order(result) }
  claim if succeeds { result.all(step => is_no_lower(step.after, at_start)) }

  var steps = List<Increase>()
  if slice.increases is :no_increases { return steps }

  for year in first_year(timing)..last_year(timing) + 1 {
    on = Date { year, month: timing.month, day: 1 }
    in_table = table_percent(slice.increases, year) else fail Refusal.no_increase(slice.from, year)
    percent = applied_percent(in_table, year, timing)
    before = latest(at_start, steps)
    after = Yearly {
      pension: raise(before.pension, percent),
      survivor: raise(before.survivor, percent),
    }

    steps.push(Increase { on, percent, after })
  }

  steps
}

pub fn latest(at_start: Yearly, steps: [Increase]) -> Yearly { steps.last()?.after else at_start }

// The first increase is the first one after the day the pension began.
fn first_year(timing: Timing) -> Int {
  claim (result - 1) * 12 + timing.month
    <= timing.start.year * 12 + timing.start.month
    < result * 12 + timing.month

  if timing.start.month < timing.month { timing.start.year } else { timing.start.year + 1 }
}

fn last_year(timing: Timing) -> Int {
  claim result * 12 + timing.month
    <= timing.as_of.year * 12 + timing.as_of.month
    < (result + 1) * 12 + timing.month

  if timing.as_of.month < timing.month { timing.as_of.year - 1 } else { timing.as_of.year }
}

fn table_percent(increases: Increases, year: Year) -> Percent? {
  claim if increases is :fixed(percent) { result == percent }
  claim if increases is :by_year(rows) and result is some(percent) {
    rows.any(row => row.year == year and row.percent == percent)
  }

  match increases {
    :no_increases => none
    :fixed(percent) => percent
    :by_year(rows) => rows.first_where(row => row.year == year)?.percent
  }
}

// A prorated percent is rounded in the retiree's favor.
fn applied_percent(in_table: Percent, year: Year, timing: Timing) -> Percent {
  claim result <= in_table
  claim if not timing.prorates_first or year != first_year(timing) { result == in_table }
  claim if timing.prorates_first and year == first_year(timing) {
    part_month = if timing.start.day > 1 { 1 } else { 0 }
    months = (year - timing.start.year) * 12 + timing.month - timing.start.month - part_month
    result.units == (in_table.units * months + 11) / 12
  }

  if not timing.prorates_first or year != first_year(timing) { return in_table }

  months_paid = timing.start.months_until(Date { year, month: timing.month, day: 1 })
  (in_table * months_paid).div(12, :up)
}

fn raise(amount: Amount, percent: Percent) -> Amount {
  money.add(amount, money.share(amount, percent))
}
