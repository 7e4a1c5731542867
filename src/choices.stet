// Decides which of the retiree's choices apply to the rebuilt pension.
import json { Json }
import ./earning { Earning }
import ./lump_sum
import ./money { Amount }
import ./plan { Plan, SurvivorOption }
import ./record { LumpSum, Record }
import ./refusal { Refusal }

pub type Outcome =
  | unchanged      // the retiree asked for no change
  | reopened       // the new choice applies
  | change_denied  // the plan doesn't allow the change, so the original choice stands
  | above_limit    // the new lump sum is more than the plan allows, so the original one stands

pub data Settled is Json {
  lump_sum: LumpSum,
  lump_sum_outcome: Outcome,
  // If the request was above the limit, the most that would have been granted, in the same form.
  lump_sum_most: LumpSum? = none,
  survivor: SurvivorOption,
  survivor_outcome: Outcome,
}

// What a choice asks for, however it's written: a sum of cash, and a percent to give up.
pub spec fn terms(choice: LumpSum) -> (Int, Int) {
  match choice {
    :no_cash => (0, 0)
    :cash(cash) => (cash.units, 0)
    :percent(percent) => (0, percent.units)
  }
}

// Whether the choice in force is the requested one if the plan allows it, and else the original.
// `pensions` has what each slice pays before any is given up for cash.
pub spec fn follows_the_plan(
  settled: Settled,
  plan: Plan,
  record: Record,
  pensions: [Amount],
) -> Bool {
  age = record.born.months_until(record.pension_start) / 12
  cash = if plan.may_reopen.lump_sum
      and record.requested_changes.lump_sum is some(wanted)
      and lump_sum.is_within(wanted, pensions, plan.slices, age, plan.max_given_up_percent) {
    wanted
  } else {
    record.original_choices.lump_sum
  }

  survivor = if plan.may_reopen.survivor and record.requested_changes.survivor is some(wanted) {
    wanted
  } else {
    record.original_choices.survivor
  }

  terms(settled.lump_sum) == terms(cash)
    and (settled.lump_sum is :no_cash) == (terms(cash) == (0, 0))
    and settled.survivor.name == survivor
    and plan.survivor_options.has(settled.survivor)
}

// Whether the plan has each survivor option that the record names, in force or not.
pub spec fn names_real_options(record: Record, plan: Plan) -> Bool {
  offers(plan, record.original_choices.survivor)
    and if record.requested_changes.survivor is some(wanted) { offers(plan, wanted) } else { true }
}

spec fn offers(plan: Plan, name: Str) -> Bool {
  plan.survivor_options.any(option => option.name == name)
}

// Whether each outcome, which the retiree is told, is what really became of that choice.
pub spec fn reports_truly(settled: Settled, plan: Plan, record: Record) -> Bool {
  original = record.original_choices
  changes = record.requested_changes
  is_outcome(
    settled.lump_sum_outcome,
    has_asked: changes.lump_sum is some(wanted) and terms(wanted) != terms(original.lump_sum),
    has_changed: terms(settled.lump_sum) != terms(original.lump_sum),
    may_reopen: plan.may_reopen.lump_sum,
  )
    and is_outcome(
      settled.survivor_outcome,
      has_asked: changes.survivor is some(name) and name != original.survivor,
      has_changed: settled.survivor.name != original.survivor,
      may_reopen: plan.may_reopen.survivor,
    )
}

spec fn is_outcome(outcome: Outcome, has_asked: Bool, has_changed: Bool, may_reopen: Bool) -> Bool {
  match outcome {
    :unchanged => not has_asked and not has_changed
    :reopened => has_asked and has_changed
    :change_denied => has_asked and not has_changed and not may_reopen
    :above_limit => has_asked and not has_changed and may_reopen
  }
}

// Whether a retiree is given the most that they may ask for just when they asked for more.
pub spec fn gives_the_most(
  settled: Settled,
  plan: Plan,
  record: Record,
  pensions: [Amount],
) -> Bool {
  most = settled.lump_sum_most else return settled.lump_sum_outcome != :above_limit
  age = record.born.months_until(record.pension_start) / 12
  settled.lump_sum_outcome == :above_limit
    and record.requested_changes.lump_sum is some(wanted)
    and lump_sum.is_the_most(most, wanted, pensions, plan.slices, age, plan.max_given_up_percent)
}

// `earnings` has one for each of the plan's slices.
pub fn settle(plan: Plan, record: Record, earnings: [Earning]) -> Settled {
  require earnings.size == plan.slices.size
  claim if succeeds {
    pensions = before_cash(earnings, result.survivor)
    names_real_options(record, plan)
      and follows_the_plan(result, plan, record, pensions)
      and reports_truly(result, plan, record)
      and gives_the_most(result, plan, record, pensions)
  }

  original = record.original_choices
  changes = record.requested_changes
  (survivor, survivor_outcome) = decide(
    option_named(original.survivor, plan),
    changes.survivor.map(wanted => option_named(wanted, plan)),
    plan.may_reopen.survivor,
  )

  (chosen, lump_sum_outcome) = decide(
    normalized(original.lump_sum),
    changes.lump_sum.map(wanted => normalized(wanted)),
    plan.may_reopen.lump_sum,
  )

  // Only a new lump sum is held to the plan's limit. The original one stands even if it's above it.
  if lump_sum_outcome is :reopened
      and lump_sum.most_if_exceeded(
        plan.slices,
        before_cash(earnings, survivor),
        record.months_old_at_start() / 12,
        chosen,
        plan.max_given_up_percent,
      ) is some(most) {
    return Settled {
      lump_sum: normalized(original.lump_sum),
      lump_sum_outcome: :above_limit,
      lump_sum_most: most,
      survivor,
      survivor_outcome,
    }
  }

  Settled { lump_sum: chosen, lump_sum_outcome, survivor, survivor_outcome }
}

// Whoever asks for the most that they were told gets it, unless a table lacks a row for it.
pub proof fn the_most_is_granted(plan: Plan, record: Record, again: Record, earnings: [Earning]) {
  require earnings.size == plan.slices.size
  require again.born == record.born and again.pension_start == record.pension_start
  require again.original_choices == record.original_choices
  require again.requested_changes.survivor == record.requested_changes.survivor
  claim if settle(plan, record, earnings) succeeds
      and settle(plan, again, earnings) succeeds
      and settle(plan, record, earnings).lump_sum_most is some(most)
      and again.requested_changes.lump_sum == most {
    terms(settle(plan, again, earnings).lump_sum) == terms(most)
  }
}

// What each slice pays each year, before any is given up for cash.
pub fn before_cash(earnings: [Earning], survivor: SurvivorOption) -> List<Amount> {
  earnings.map(earned => after_survivor_cost(earned, survivor))
}

pub fn after_survivor_cost(earned: Earning, survivor: SurvivorOption) -> Amount {
  earned.reduced - money.share(earned.reduced, survivor.cost)
}

fn option_named(name: Str, plan: Plan) -> SurvivorOption {
  plan.survivor_options.first_where(option => option.name == name)
    else fail Refusal.no_survivor_option(name)
}

// There are three ways to write that no cash is taken, and they're all one choice.
fn normalized(choice: LumpSum) -> LumpSum {
  if choice is :cash(0) | :percent(0) { :no_cash } else { choice }
}

fn decide<T: Equal + Copy>(original: T, requested: T?, may_reopen: Bool) -> (T, Outcome) {
  match requested {
    some(wanted) if wanted != original and may_reopen => (wanted, :reopened)
    some(wanted) if wanted != original => (original, :change_denied)
    else => (original, :unchanged)
  }
}
