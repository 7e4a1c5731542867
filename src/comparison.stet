// Goes from the old record to the corrected one a step at a time, to find what each step is worth.
// That makes a row of stages, each of them a whole case, with a step between each two.
import json { Json }
import time { Date }
import ./arrears { Arrears }
import ./mistakes { Mistake }
import ./money { Amount, Money, TooLarge }
import ./pension { Pension }
import ./plan { Plan }
import ./record { Changes, Record, Spell, WeeklyHours }
import ./refusal { Cause, Refusal }
import ./service

pub data Comparison is Json {
  // The case on the old service and the original choices, without any payment of arrears.
  old: Figures,
  // Oldest first. Each one's worth is measured with the earlier ones already put right.
  corrections: List<Correction>,
  // The next step, if either choice is reopened.
  new_choices: Change? = none,
  // The last step, if any arrears were paid. It takes them, and the interest that they saved, off
  // what's owed.
  arrears_payments: Change? = none,
}

// `pension` and `survivor` are yearly, as of the calculation. `owed` is negative if overpaid.
pub data Figures is Json { pension: Amount, survivor: Amount, lump_sum: Amount, owed: Money }

// What one step adds to each figure, which may be negative.
pub data Change is Json { pension: Money, survivor: Money, lump_sum: Money, owed: Money }

// `from` and `to` both count.
pub data Correction is Json {
  from: Date,
  to: Date,
  old_hours: WeeklyHours,
  hours: WeeklyHours,
  change: Change,
}

// Whether there's a comparison just when there's an old service, with the right steps, and they
// lead to the corrected figures.
pub spec fn keeps_the_rules(
  comparison: Comparison?,
  plan: Plan,
  record: Record,
  rebuilt: Pension,
  accounts: Arrears,
) -> Bool {
  compared = comparison else return record.old_service is none
  settled = rebuilt.choices
  record.old_service is some(old_service)
    and service.has_each_day_once(old_service, plan.slices)
    and old_service.all(spell => service.is_possible(spell, record))
    and mistakes.are_the_mistakes(
      compared.corrections.map(correction => mistake_of(correction)),
      old_service,
      record.service,
    )
    and (compared.new_choices is none)
      == (settled.lump_sum_outcome != :reopened and settled.survivor_outcome != :reopened)
    and (compared.arrears_payments is none) == (accounts.arrears_paid == 0)
    and adds_up(compared, rebuilt, accounts)
}

spec fn mistake_of(correction: Correction) -> Mistake {
  Correction { from, to, old_hours, hours, .. } = correction
  Mistake { from, to, old_hours, hours }
}

spec fn adds_up(compared: Comparison, rebuilt: Pension, accounts: Arrears) -> Bool {
  corrected = Figures {
    pension: rebuilt.now.pension,
    survivor: rebuilt.now.survivor,
    lump_sum: rebuilt.lump_sum,
    owed: accounts.owed,
  }

  ends_at(compared, corrected)
}

// Whether the old figures, plus all the changes, come to `end`.
spec fn ends_at(compared: Comparison, end: Figures) -> Bool {
  first = compared.old
  end.pension.units == first.pension.units + in_all(compared, change => change.pension)
    and end.survivor.units == first.survivor.units + in_all(compared, change => change.survivor)
    and end.lump_sum.units == first.lump_sum.units + in_all(compared, change => change.lump_sum)
    and end.owed.units == first.owed.units + in_all(compared, change => change.owed)
}

spec fn in_all(compared: Comparison, figure: fn(Change) -> Money) -> Int {
  compared.corrections.sum(correction => figure(correction.change).units)
    + (if compared.new_choices is some(change) { figure(change).units } else { 0 })
    + (if compared.arrears_payments is some(change) { figure(change).units } else { 0 })
}

// What changes between one stage of the case and the next.
type Step = correction(Mistake) | new_choices | arrears_payments

spec fn mistakes_among(steps: [Step]) -> [Mistake] {
  steps.filter_map(step => if step is :correction(mistake) { mistake } else { none })
}

// `rebuilt` and `accounts` are those of the corrected case. Returns none without an old service.
pub fn compare(
  plan: Plan,
  record: Record,
  as_of: Date,
  rebuilt: Pension,
  accounts: Arrears,
) -> Comparison? {
  claim if succeeds { keeps_the_rules(result, plan, record, rebuilt, accounts) }

  old_service = try record.old_service
  old_spells = checked_old_spells(plan, record, old_service)
  spells = service.checked_spells(plan.slices, record)
  found = mistakes.find(old_spells, spells)
  prove every day: Int {
    mistakes.recorded(old_spells, day) == mistakes.recorded(old_service, day)
  }

  prove every day: Int {
    mistakes.recorded(spells, day) == mistakes.recorded(record.service, day)
  }

  prove mistakes.are_the_mistakes(found, old_service, record.service)

  steps = steps_for(found, rebuilt, accounts)
  var stages = stages_before(steps, plan, record, as_of, old_spells, spells)
  stages.push(figures_of(rebuilt, accounts))
  changes_along(steps, stages)
}

fn checked_old_spells(plan: Plan, record: Record, old_service: [Spell]) -> List<Spell> {
  claim if succeeds {
    is_permutation(result, old_service) and service.are_apart(result)
  }

  service.checked_spells(plan.slices, Record { ..record, service: old_service }) catch reason {
    fail Refusal.old_service(none, :refused(reason))
  }
}

// The steps from the old record to the corrected case, in the order that they're taken.
fn steps_for(found: [Mistake], rebuilt: Pension, accounts: Arrears) -> List<Step> {
  claim mistakes_among(result) == found

  var steps = found.map(mistake => Step.correction(mistake))
  settled = rebuilt.choices
  if settled.lump_sum_outcome is :reopened or settled.survivor_outcome is :reopened {
    steps.push(:new_choices)
  }

  if accounts.arrears_paid > 0 { steps.push(:arrears_payments) }
  steps
}

// The figures just before each step. The stage after the last step is the corrected case, which has
// been worked out already.
fn stages_before(
  steps: [Step],
  plan: Plan,
  record: Record,
  as_of: Date,
  old_spells: [Spell],
  spells: [Spell],
) -> List<Figures> {
  claim if succeeds { result.size == steps.size }

  // The old record would have brought no new choice, and no payment of arrears.
  var stage = Record {
    ..record,
    service: old_spells,
    requested_changes: Changes {},
    payments: record.payments.filter(payment => payment.kind is not :arrears),
  }

  var stages = List<Figures>(), latest_correction: Date? = none
  for step in steps {
    stages.push(work_stage(plan, stage, as_of, latest_correction))
    latest_correction = if step is :correction(mistake) { mistake.from } else { none }
    match step {
      :correction(mistake) =>
        stage.service = mistakes.put_right_through(mistake.to, old_spells, spells)
      :new_choices => stage.requested_changes = record.requested_changes
      :arrears_payments => stage.payments = record.payments
    }
  }

  stages
}

// A refusal names `correction`, which is the first day of the one that led to this stage.
fn work_stage(plan: Plan, stage: Record, as_of: Date, correction: Date?) -> Figures {
  {
    rebuilt = pension.rebuild(plan, stage, as_of)
    figures_of(rebuilt, arrears.work_out(plan, rebuilt, stage.payments, as_of))
  } catch e {
    cause: Cause = match e {
      Refusal(reason) => :refused(reason)
      TooLarge(_) => :too_large
    }

    fail Refusal.old_service(correction, cause)
  }
}

fn figures_of(rebuilt: Pension, accounts: Arrears) -> Figures {
  Figures {
    pension: rebuilt.now.pension,
    survivor: rebuilt.now.survivor,
    lump_sum: rebuilt.lump_sum,
    owed: accounts.owed,
  }
}

// Each step is worth the change between the stages on either side of it.
fn changes_along(steps: [Step], stages: [Figures]) -> Comparison {
  require stages.size == steps.size + 1
  proved require steps.count_of(:new_choices) <= 1 and steps.count_of(:arrears_payments) <= 1
  claim if succeeds {
    result.corrections.map(correction => mistake_of(correction)) == mistakes_among(steps)
      and (result.new_choices is none) == not steps.has(:new_choices)
      and (result.arrears_payments is none) == not steps.has(:arrears_payments)
      and ends_at(result, stages[steps.size])
  }

  var compared = Comparison { old: stages[0], corrections: [] }
  for at, step in steps {
    invariant compared.corrections.map(correction => mistake_of(correction))
      == mistakes_among(steps[..at])
    invariant (compared.new_choices is none) == not steps[..at].has(:new_choices)
    invariant (compared.arrears_payments is none) == not steps[..at].has(:arrears_payments)
    invariant ends_at(compared, stages[at])

    change = change_between(stages[at], stages[at + 1])
    match step {
      :correction(Mistake { from, to, old_hours, hours }) =>
        compared.corrections.push(Correction { from, to, old_hours, hours, change })
      :new_choices => compared.new_choices = change
      :arrears_payments => compared.arrears_payments = change
    }
  }

  compared
}

fn change_between(before: Figures, after: Figures) -> Change {
  // Arrears and the interest that they saved may take more off what's owed than a Money can hold.
  if before.owed.units.checked_sub(after.owed.units) is none {
    fail Refusal.old_service(none, :too_large)
  }

  Change {
    pension: after.pension - before.pension,
    survivor: after.survivor - before.survivor,
    lump_sum: after.lump_sum - before.lump_sum,
    owed: after.owed - before.owed,
  }
}
