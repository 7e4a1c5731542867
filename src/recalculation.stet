// The library's way in: recalculates one retiree's pension and arrears.
import json { Json }
import time { Date }
import ./arrears { Arrears }
import ./comparison { Comparison }
import ./installments
import ./money { Amount, Currency }
import ./pension { Pension }
import ./plan { Plan }
import ./record { Hours, Payment, Record }

pub data Recalculation is Json {
  as_of: Date,
  currency: Currency,
  final_pay: Amount,
  full_time_hours: Hours,
  pension: Pension,
  // The retiree's pension for a whole month, at the rate in force on `as_of`.
  monthly: Amount,
  arrears: Arrears,
  // There's one if the record gives its old service.
  comparison: Comparison? = none,
}

// Works out the pension and the arrears as they stand on `as_of`. It fails with a Refusal if the
// plan and the record don't fit together, or with TooLarge.
pub fn recalculate(plan: Plan, record: Record, as_of: Date) -> Recalculation {
  claim if succeeds { pension.keeps_the_rules(result.pension, plan, record, as_of) }
  claim if succeeds {
    arrears.keeps_the_rules(result.arrears, plan, result.pension, record.payments, as_of)
  }

  claim if succeeds {
    comparison.keeps_the_rules(result.comparison, plan, record, result.pension, result.arrears)
  }

  claim if succeeds {
    result.monthly.units == money.nearest(result.pension.now.pension.units, 12)
  }

  // The explanation takes these from the result, and never sees the plan or the record.
  claim if succeeds {
    result.as_of == as_of
      and result.currency == plan.currency
      and result.final_pay == record.final_pay
      and result.full_time_hours == record.full_time_hours
  }

  // Whatever else is asked for, cash that was chosen stays the same unless the plan reopens it.
  claim if succeeds
      and not plan.may_reopen.lump_sum
      and record.original_choices.lump_sum is :cash(cash) {
    result.arrears.lump_sum.due == cash
  }

  // Nor does a retiree who chose a percent give up any other percent of any slice.
  claim if succeeds
      and not plan.may_reopen.lump_sum
      and record.original_choices.lump_sum is :percent(percent) {
    every part in result.pension.slices {
      part.given_up_for_cash.units
        == money.percent_of(part.at_start.pension.units + part.given_up_for_cash.units, percent)
    }
  }

  // No slice ever falls below what it began at, for the retiree or for the survivor.
  claim if succeeds {
    every part in result.pension.slices {
      part.now.pension >= part.at_start.pension and part.now.survivor >= part.at_start.survivor
    }
  }

  // Someone who waited until a slice's normal age loses none of it for starting early.
  claim if succeeds {
    every index, part in result.pension.slices {
      if record.born.months_until(record.pension_start) / 12 >= plan.slices[index].normal_age {
        part.earning.reduced == part.earning.earned
      }
    }
  }

  // Interest never takes anything away.
  claim if succeeds { result.arrears.owed >= result.arrears.shortfall }

  rebuilt = pension.rebuild(plan, record, as_of)
  accounts = arrears.work_out(plan, rebuilt, record.payments, as_of)
  Recalculation {
    as_of,
    currency: plan.currency,
    final_pay: record.final_pay,
    full_time_hours: record.full_time_hours,
    monthly: installments.monthly(rebuilt.now.pension),
    comparison: comparison.compare(plan, record, as_of, rebuilt, accounts),
    arrears: accounts,
    pension: rebuilt,
  }
}

// Giving the old service changes no corrected figure.
pub proof fn old_service_is_ignored(plan: Plan, record: Record, without: Record, as_of: Date) {
  require without == Record { ..record, old_service: none }
  claim if recalculate(plan, record, as_of) succeeds
      and recalculate(plan, without, as_of) succeeds {
    recalculate(plan, without, as_of)
      == Recalculation { ..recalculate(plan, record, as_of), comparison: none }
  }
}

// Marking a lump sum as arrears changes neither the pension nor what's owed.
pub proof fn marking_is_harmless(
  plan: Plan,
  record: Record,
  marked: Record,
  at: Size,
  as_of: Date,
) {
  require marked == Record { ..record, payments: marked.payments }
  require at < record.payments.size, record.payments[at].kind == :lump_sum
  require marked.payments.size == record.payments.size
  require every index, payment in record.payments {
    marked.payments[index]
      == if index == at { Payment { ..payment, kind: :arrears } } else { payment }
  }

  claim if recalculate(plan, record, as_of) succeeds and recalculate(plan, marked, as_of) succeeds {
    recalculate(plan, marked, as_of).pension == recalculate(plan, record, as_of).pension
      and recalculate(plan, marked, as_of).arrears.owed
        == recalculate(plan, record, as_of).arrears.owed
  }

  same_entries(marked.payments, record.payments)
  prove marked.payments.sum(payment => payment.amount.units)
    == record.payments.sum(payment => payment.amount.units)
}

proof fn same_entries(a: [Payment], b: [Payment]) {
  require a.size == b.size
  require every at in 0..a.size {
    a[at].on == b[at].on
      and a[at].amount == b[at].amount
      and (a[at].kind == :pension) == (b[at].kind == :pension)
  }

  claim arrears.monthly_ones(a) == arrears.monthly_ones(b)
  claim arrears.one_offs(a) == arrears.one_offs(b)

  if a.size > 0 { same_entries(a[..a.size - 1], b[..b.size - 1]) }
}
