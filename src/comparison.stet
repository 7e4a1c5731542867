// Goes from the old record to the corrected one a step at a time, to find what each step is worth.
import json { Json }
import time { Date }
import ./arrears { Arrears }
import ./mistakes { Mistake }
import ./money { Amount, Money, TooLarge }
import ./pension { Pension }
import ./plan { Plan }
import ./record { Changes, Record, WeeklyHours }
import ./refusal { Cause, Refusal }
import ./service

pub data Comparison is Json {
  // The case on the old service and the original choices, without any payment of arrears.
  old: Figures,
  // Oldest first. Each one's worth is measured with the earlier ones already put right.
  corrections: List<Correction>,
  // The next step, if either choice is reopened.
  new_choices: Change? = none,
  // The last step, if any arrears were paid. It takes them, and the interest that they saved, off
  // what's owed.
  arrears_payments: Change? = none,
}

// `pension` and `survivor` are yearly, as of the calculation. `owed` is negative if overpaid.
pub data Figures is Json { pension: Amount, survivor: Amount, lump_sum: Amount, owed: Money }

// What one step adds to each figure, which may be negative.
pub data Change is Json { pension: Money, survivor: Money, lump_sum: Money, owed: Money }

// `from` and `to` both count.
pub data Correction is Json {
  from: Date,
  to: Date,
  old_hours: WeeklyHours,
  hours: WeeklyHours,
  change: Change,
}

// Whether there's a comparison just when there's an old service, with the right steps, and they
// lead to the corrected figures.
pub spec fn keeps_the_rules(
  comparison: Comparison?,
  plan: Plan,
  record: Record,
  rebuilt: Pension,
  accounts: Arrears,
) -> Bool {
  compared = comparison else return record.old_service is none
  settled = rebuilt.choices
  record.old_service is some(old_service)
    and service.has_each_day_once(old_service, plan.slices)
    and old_service.all(spell => service.is_possible(spell, record))
    and mistakes.are_the_mistakes(
      compared.corrections.map(correction => mistake_of(correction)),
      old_service,
      record.service,
    )
    and (compared.new_choices is none)
      == (settled.lump_sum_outcome != :reopened and settled.survivor_outcome != :reopened)
    and (compared.arrears_payments is none) == (accounts.arrears_paid == 0)
    and adds_up(compared, rebuilt, accounts)
}

spec fn mistake_of(correction: Correction) -> Mistake {
  Correction { from, to, old_hours, hours, .. } = correction
  Mistake { from, to, old_hours, hours }
}

spec fn adds_up(compared: Comparison, rebuilt: Pension, accounts: Arrears) -> Bool {
  corrected = Figures {
    pension: rebuilt.now.pension,
    survivor: rebuilt.now.survivor,
    lump_sum: rebuilt.lump_sum,
    owed: accounts.owed,
  }

  changes = compared.corrections.map(correction => correction.change)
  match (compared.new_choices, compared.arrears_payments) {
    (some(chosen), some(paid)) => leads_to(compared.old, changes + [chosen, paid], corrected)
    (some(last), none) | (none, some(last)) => leads_to(compared.old, changes + [last], corrected)
    (none, none) => leads_to(compared.old, changes, corrected)
  }
}

spec fn leads_to(first: Figures, changes: [Change], last: Figures) -> Bool {
  last.pension.units == first.pension.units + changes.sum(change => change.pension.units)
    and last.survivor.units == first.survivor.units + changes.sum(change => change.survivor.units)
    and last.lump_sum.units == first.lump_sum.units + changes.sum(change => change.lump_sum.units)
    and last.owed.units == first.owed.units + changes.sum(change => change.owed.units)
}

// `rebuilt` and `accounts` are those of the corrected case. Returns none without an old service.
pub fn compare(
  plan: Plan,
  record: Record,
  as_of: Date,
  rebuilt: Pension,
  accounts: Arrears,
) -> Comparison? {
  claim if succeeds { keeps_the_rules(result, plan, record, rebuilt, accounts) }

  old_service = try record.old_service
  old_spells = service.checked_spells(plan.slices, Record {
    ..record,
    service: old_service,
  }) catch reason {
    fail Refusal.old_service(none, :refused(reason))
  }

  spells = service.checked_spells(plan.slices, record)
  found = mistakes.find(old_spells, spells)
  prove every day: Int {
    mistakes.recorded(old_spells, day) == mistakes.recorded(old_service, day)
  }

  prove every day: Int {
    mistakes.recorded(spells, day) == mistakes.recorded(record.service, day)
  }

  prove mistakes.are_the_mistakes(found, old_service, record.service)

  corrected = figures_of(rebuilt, accounts)
  is_reopened =
    rebuilt.choices.lump_sum_outcome is :reopened or rebuilt.choices.survivor_outcome is :reopened
  has_paid_arrears = accounts.arrears_paid > 0
  has_later_step = is_reopened or has_paid_arrears

  // The old record would have brought no payment of arrears.
  payments = record.payments.filter(payment => payment.kind is not :arrears)
  var step = Record { ..record, service: old_spells, requested_changes: Changes {}, payments }

  // The figures with no mistakes put right, then with one, and so on.
  var stages = List<Figures>()
  for done in 0..found.size + 1 {
    invariant stages.size == done
    invariant if done > found.size and not has_later_step { stages[found.size] == corrected }

    stages.push(
      if done == found.size and not has_later_step {
        corrected  // Nothing is left to change, so this stage is the corrected case itself.
      } else if done == 0 {
        work_step(plan, step, as_of, correction: none)
      } else {
        latest = found[done - 1]
        step.service = mistakes.put_right_through(latest.to, old_spells, spells)
        work_step(plan, step, as_of, correction: latest.from)
      }
    )
  }

  var corrections = List<Correction>()
  for at, mistake in found {
    invariant corrections.map(correction => mistake_of(correction)) == found[..at]
    invariant leads_to(stages[0], corrections.map(correction => correction.change), stages[at])

    Mistake { from, to, old_hours, hours } = mistake
    change = change_between(stages[at], stages[at + 1])
    corrections.push(Correction { from, to, old_hours, hours, change })
  }

  before_arrears = if not has_paid_arrears {
    corrected
  } else if is_reopened {
    work_step(plan, Record { ..record, payments }, as_of, correction: none)
  } else {
    stages[found.size]
  }

  Comparison {
    old: stages[0],
    corrections,
    new_choices: if is_reopened {
      change_between(stages[found.size], before_arrears)
    } else {
      none
    },
    arrears_payments: if has_paid_arrears {
      change_by_paying(before_arrears, corrected)
    } else {
      none
    },
  }
}

// Works the case as it stands after a step. A refusal names `correction`.
fn work_step(plan: Plan, step: Record, as_of: Date, correction: Date?) -> Figures {
  {
    rebuilt = pension.rebuild(plan, step, as_of)
    figures_of(rebuilt, arrears.work_out(plan, rebuilt, step.payments, as_of))
  } catch e {
    cause: Cause = match e {
      Refusal(reason) => :refused(reason)
      TooLarge(_) => :too_large
    }

    fail Refusal.old_service(correction, cause)
  }
}

fn figures_of(rebuilt: Pension, accounts: Arrears) -> Figures {
  Figures {
    pension: rebuilt.now.pension,
    survivor: rebuilt.now.survivor,
    lump_sum: rebuilt.lump_sum,
    owed: accounts.owed,
  }
}

// The arrears and the interest that they saved may come to more than a Money can hold.
fn change_by_paying(before: Figures, after: Figures) -> Change {
  if before.owed.units.checked_sub(after.owed.units) is none {
    fail Refusal.old_service(none, :too_large)
  }

  change_between(before, after)
}

// Where both have the same payments taken off what's owed, that difference can't overflow either.
fn change_between(before: Figures, after: Figures) -> Change {
  Change {
    pension: after.pension - before.pension,
    survivor: after.survivor - before.survivor,
    lump_sum: after.lump_sum - before.lump_sum,
    owed: after.owed - before.owed,
  }
}
