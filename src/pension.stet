// Rebuilds the whole pension, a slice at a time, from the day that it began.
import json { Json }
import time { Date }
import ./choices { Settled, after_survivor_cost }
import ./earning { Earning }
import ./increases { Increase, Timing, Yearly }
import ./lump_sum
import ./money { Amount }
import ./plan { Plan, Slice, SurvivorOption }
import ./record { Record }
import ./refusal { Refusal }
import ./service

pub data Pension is Json {
  start: Date,
  choices: Settled,
  lump_sum: Amount,
  // One for each of the plan's slices, in the same order.
  slices: List<SlicePension>,
  at_start: Yearly,
  now: Yearly,
}

// Its amounts are yearly.
pub data SlicePension is Json {
  from: Date,
  earning: Earning,
  given_up_for_survivor: Amount,
  given_up_for_cash: Amount,
  at_start: Yearly,
  increases: List<Increase>,
  now: Yearly,
}

// How many days each break in service has. A break may cross a slice's boundary.
pub fn Pension.breaks(self) -> List<Size> {
  service.breaks(@slices.flat_map(part => part.earning.service))
}

// How many breaks there are, and how many days they have in all.
internal data BreakTotals { count: Size, days: Size }

internal fn Pension.break_totals(self) -> BreakTotals {
  breaks = @breaks()
  BreakTotals { count: breaks.size, days: breaks.sum() }
}

// Whether `part` was raised by the slice's own table, from its own starting amounts. A slice
// without service pays nothing, and isn't raised.
spec fn has_own_increases(part: SlicePension, slice: Slice, timing: Timing) -> Bool {
  part.now == (part.increases.last()?.after else part.at_start)
    and increases.are_in_order(part.increases)
    and increases.is_no_lower(part.now, part.at_start)
    and if part.earning.service.is_empty() {
      part.increases.is_empty()
    } else {
      increases.are_own_increases(part.increases, slice.increases, timing, part.at_start)
    }
}

pub spec fn has_increases_in_order(pension: Pension) -> Bool {
  pension.slices.all(part => increases.are_in_order(part.increases))
}

// Whether the survivor's share and its cost are those of the option, and the slice began at what
// was left.
spec fn starts_with_the_rest(part: SlicePension, option: SurvivorOption) -> Bool {
  reduced = part.earning.reduced.units
  part.at_start.survivor.units == money.percent_of(reduced, option.share)
    and part.given_up_for_survivor.units == money.percent_of(reduced, option.cost)
    and part.at_start.pension.units
      == reduced - part.given_up_for_survivor.units - part.given_up_for_cash.units
}

// Whether the lump sum is the chosen one, and the slices gave up just what pays for it. Only a
// changed choice is held to the plan's limit.
spec fn pays_for_its_lump_sum(pension: Pension, plan: Plan, record: Record) -> Bool {
  choice = pension.choices.lump_sum
  is_original = choices.terms(choice) == choices.terms(record.original_choices.lump_sum)
  given_up = pension.slices.map(part => part.given_up_for_cash)
  pensions = pension.slices.map(part => left_for_cash(part))
  age = record.born.months_until(record.pension_start) / 12

  lump_sum.follows_the_choice(choice, pension.lump_sum, given_up, pensions, plan.slices, age)
    and (is_original
      or lump_sum.is_within(choice, pensions, plan.slices, age, plan.max_given_up_percent))
}

spec fn left_for_cash(part: SlicePension) -> Amount {
  part.earning.reduced - min(part.earning.reduced, part.given_up_for_survivor)
}

spec fn adds_up(pension: Pension) -> Bool {
  pension.at_start.pension.units == pension.slices.sum(part => part.at_start.pension.units)
    and pension.at_start.survivor.units == pension.slices.sum(part => part.at_start.survivor.units)
    and pension.now.pension.units == pension.slices.sum(part => part.now.pension.units)
    and pension.now.survivor.units == pension.slices.sum(part => part.now.survivor.units)
}

// Whether each slice has its own days and its own increases, and the right choices were applied.
pub spec fn keeps_the_rules(pension: Pension, plan: Plan, record: Record, as_of: Date) -> Bool {
  timing = Timing {
    start: record.pension_start,
    as_of,
    month: plan.increase_month,
    prorates_first: plan.prorates_first_increase,
  }

  before_cash = pension.slices.map(part => left_for_cash(part))

  pension.start == record.pension_start
    and pension.start <= as_of
    and pension.slices.size == plan.slices.size
    and service.has_each_day_once(record.service, plan.slices)
    and record.service.all(spell => service.is_possible(spell, record))
    and (every index, part in pension.slices {
      service.is_service_of_slice(part.earning.service, plan.slices, index, record.service)
        and earning.is_on_its_terms(part.earning, plan.slices[index], plan.days_in_year, record)
        and part.from == plan.slices[index].from
        and starts_with_the_rest(part, pension.choices.survivor)
        and has_own_increases(part, plan.slices[index], timing)
    })
    and adds_up(pension)
    and choices.names_real_options(record, plan)
    and choices.follows_the_plan(pension.choices, plan, record, before_cash)
    and choices.reports_truly(pension.choices, plan, record)
    and choices.gives_the_most(pension.choices, plan, record, before_cash)
    and pays_for_its_lump_sum(pension, plan, record)
}

pub fn rebuild(plan: Plan, record: Record, as_of: Date) -> Pension {
  claim if succeeds { keeps_the_rules(result, plan, record, as_of) }

  if as_of < record.pension_start { fail Refusal.not_started(record.pension_start) }

  earnings = earning.earnings(plan, record)
  settled = choices.settle(plan, record, earnings)
  before_cash = choices.before_cash(earnings, settled.survivor)
  exchange =
    lump_sum.exchange(plan.slices, before_cash, record.months_old_at_start() / 12, settled.lump_sum)

  timing = Timing {
    start: record.pension_start,
    as_of,
    month: plan.increase_month,
    prorates_first: plan.prorates_first_increase,
  }

  var slices = List<SlicePension>()
  for index, slice in plan.slices {
    slices.push(
      rebuild_slice(slice, earnings[index], settled.survivor, exchange.given_up[index], timing)
    )
  }

  prove slices.map(part => part.given_up_for_cash) == exchange.given_up
  prove slices.map(part => left_for_cash(part)) == before_cash

  Pension {
    start: record.pension_start,
    choices: settled,
    lump_sum: exchange.cash,
    at_start: total(slices.map(part => part.at_start)),
    now: total(slices.map(part => part.now)),
    slices,
  }
}

fn rebuild_slice(
  slice: Slice,
  earned: Earning,
  survivor: SurvivorOption,
  given_up_for_cash: Amount,
  timing: Timing,
) -> SlicePension {
  require given_up_for_cash <= after_survivor_cost(earned, survivor)
  claim if succeeds {
    result.from == slice.from
      and result.earning == earned
      and result.given_up_for_cash == given_up_for_cash
      and starts_with_the_rest(result, survivor)
      and has_own_increases(result, slice, timing)
  }

  before_cash = after_survivor_cost(earned, survivor)
  at_start = Yearly {
    pension: before_cash - given_up_for_cash,
    survivor: money.share(earned.reduced, survivor.share),
  }

  var steps = List<Increase>()
  if not earned.service.is_empty() { steps = increases.history(slice, timing, at_start) }

  SlicePension {
    from: slice.from,
    earning: earned,
    given_up_for_survivor: earned.reduced - before_cash,
    given_up_for_cash,
    at_start,
    now: increases.latest(at_start, steps),
    increases: steps,
  }
}

fn total(parts: [Yearly]) -> Yearly {
  claim if succeeds {
    result.pension.units == parts.sum(part => part.pension.units)
  }

  claim if succeeds {
    result.survivor.units == parts.sum(part => part.survivor.units)
  }

  Yearly {
    pension: money.total(parts.map(part => part.pension)),
    survivor: money.total(parts.map(part => part.survivor)),
  }
}
