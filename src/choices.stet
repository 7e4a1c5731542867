// Decides which of the retiree's choices apply to the rebuilt pension.
import json { Json }
import ./plan { Plan, SurvivorOption }
import ./record { LumpSum, Record }
import ./refusal { Refusal }

pub type Outcome =
  | unchanged      // the retiree asked for no change
  | reopened       // the new choice applies
  | change_denied  // the plan doesn't allow the change, so the original choice stands

pub data Settled is Json {
  lump_sum: LumpSum,
  lump_sum_outcome: Outcome,
  survivor: SurvivorOption,
  survivor_outcome: Outcome,
}

// What a choice asks for, however it's written: a sum of cash, and a percent to give up.
pub spec fn terms(choice: LumpSum) -> (Int, Int) {
  match choice {
    :no_cash => (0, 0)
    :cash(cash) => (cash.units, 0)
    :percent(percent) => (0, percent.units)
  }
}

// Whether the choice in force is the requested one if the plan allows it, and else the original.
pub spec fn follows_the_plan(settled: Settled, plan: Plan, record: Record) -> Bool {
  lump_sum = if plan.may_reopen.lump_sum and record.requested_changes.lump_sum is some(wanted) {
    wanted
  } else {
    record.original_choices.lump_sum
  }

  survivor = if plan.may_reopen.survivor and record.requested_changes.survivor is some(wanted) {
    wanted
  } else {
    record.original_choices.survivor
  }

  terms(settled.lump_sum) == terms(lump_sum)
    and (settled.lump_sum is :no_cash) == (terms(lump_sum) == (0, 0))
    and settled.survivor.name == survivor
    and plan.survivor_options.has(settled.survivor)
}

// Whether each outcome, which the retiree is told, is what really became of that choice.
pub spec fn reports_truly(settled: Settled, record: Record) -> Bool {
  original = record.original_choices
  changes = record.requested_changes
  is_outcome(
    settled.lump_sum_outcome,
    has_asked: changes.lump_sum is some(wanted) and terms(wanted) != terms(original.lump_sum),
    has_changed: terms(settled.lump_sum) != terms(original.lump_sum),
  )
    and is_outcome(
      settled.survivor_outcome,
      has_asked: changes.survivor is some(name) and name != original.survivor,
      has_changed: settled.survivor.name != original.survivor,
    )
}

spec fn is_outcome(outcome: Outcome, has_asked: Bool, has_changed: Bool) -> Bool {
  match outcome {
    :unchanged => not has_asked and not has_changed
    :reopened => has_asked and has_changed
    :change_denied => has_asked and not has_changed
  }
}

pub fn settle(plan: Plan, record: Record) -> Settled {
  claim if succeeds {
    follows_the_plan(result, plan, record) and reports_truly(result, record)
  }

  original = record.original_choices
  changes = record.requested_changes
  (lump_sum, lump_sum_outcome) = decide(
    normalized(original.lump_sum),
    changes.lump_sum.map(wanted => normalized(wanted)),
    plan.may_reopen.lump_sum,
  )
  (name, survivor_outcome) = decide(original.survivor, changes.survivor, plan.may_reopen.survivor)
  survivor = plan.survivor_options.first_where(option => option.name == name)
    else fail Refusal.no_survivor_option(name)

  Settled { lump_sum, lump_sum_outcome, survivor, survivor_outcome }
}

// There are three ways to write that no cash is taken, and they're all one choice.
fn normalized(choice: LumpSum) -> LumpSum {
  if choice is :cash(0) | :percent(0) { :no_cash } else { choice }
}

fn decide<T: Equal + Copy>(original: T, requested: T?, may_reopen: Bool) -> (T, Outcome) {
  match requested {
    some(wanted) if wanted != original and may_reopen => (wanted, :reopened)
    some(wanted) if wanted != original => (original, :change_denied)
    else => (original, :unchanged)
  }
}
