// Sets what should have been paid against what was, and adds the interest.
import json { Json }
import time { Date }
import ./installments
import ./interest { Interest, Ledger }
import ./money { Amount, Entry, Money }
import ./payment_checks
import ./pension { Pension, has_increases_in_order }
import ./plan { Plan }
import ./record { Payment, PaymentKind }
import ./yearly_accounts { YearAccount }

pub data Arrears is Json {
  // Each month's pension that has fallen due.
  installments: List<Entry>,
  // The installments and pension payments of each calendar year that has any, oldest first.
  years: List<YearAccount>,
  lump_sum: Account,
  // The payments that are marked as arrears, which are in neither of those accounts.
  arrears_paid: Amount = 0,
  total: Account,
  // What was due less what was paid. It's negative if too much was paid.
  shortfall: Money,
  // All that was earned, whether or not it has been paid.
  interest: Amount,
  // What went to pay it, out of the lump sums and the payments of arrears.
  interest_paid: Amount = 0,
  // `shortfall` plus `interest`. It's negative if the retiree is still ahead.
  owed: Money,
}

pub data Account is Json { due: Amount, paid: Amount }

// The monthly payments and the lump sum.
pub fn Arrears.paid_apart_from_arrears(self) -> Amount { @total.paid - @arrears_paid }

// What was due less those payments. It's negative if they came to too much.
pub fn Arrears.shortfall_apart_from_arrears(self) -> Money { @shortfall + @arrears_paid }

pub fn Arrears.unpaid_interest(self) -> Amount { @interest - @interest_paid }

pub spec fn keeps_the_rules(
  arrears: Arrears,
  plan: Plan,
  pension: Pension,
  payments: [Payment],
  as_of: Date,
) -> Bool {
  payment_checks.can_be_counted(payments, pension.start, plan.pay_day, as_of)
    and is_balanced(arrears, pension, payments)
    and is_itemized(arrears, payments)
    and counts_all_once(arrears)
    and has_its_interest(arrears, pension, payments, plan, as_of)
    and pays_interest_from_one_offs(arrears)
    and installments.are_the_installments(arrears.installments, pension, plan.pay_day, as_of)
}

// Whether the totals are those of the pension and the payments, and the retiree is owed the rest.
spec fn is_balanced(arrears: Arrears, pension: Pension, payments: [Payment]) -> Bool {
  arrears.lump_sum.due == pension.lump_sum
    and arrears.total.due.units
      == pension.lump_sum.units + arrears.installments.sum(entry => entry.amount.units)
    and arrears.total.paid.units == payments.sum(payment => payment.amount.units)
    and arrears.shortfall.units == arrears.total.due.units - arrears.total.paid.units
    and arrears.owed.units == arrears.shortfall.units + arrears.interest.units
}

// Whether each installment and each payment is counted in its own account, and in no other.
spec fn is_itemized(arrears: Arrears, payments: [Payment]) -> Bool {
  yearly_accounts.are_yearly_totals(arrears.years, arrears.installments, monthly_ones(payments))
    and arrears.lump_sum.paid.units
      == payments.filter(payment => payment.kind == :lump_sum).sum(payment => payment.amount.units)
    and arrears.arrears_paid.units
      == payments.filter(payment => payment.kind == :arrears).sum(payment => payment.amount.units)
}

// Whether no money that was paid is missing from the accounts, or is in two of them.
spec fn counts_all_once(arrears: Arrears) -> Bool {
  arrears.years.sum(account => account.paid.units)
      + arrears.lump_sum.paid.units
      + arrears.arrears_paid.units
    == arrears.total.paid.units
}

spec fn has_its_interest(
  arrears: Arrears,
  pension: Pension,
  payments: [Payment],
  plan: Plan,
  as_of: Date,
) -> Bool {
  ledger = expected_ledger(plan, pension, arrears.installments, payments)
  interest.is_interest_on(arrears.interest, arrears.interest_paid, ledger, as_of)
}

// Whether no more interest was paid than was earned, or than the lump sums and the arrears came to.
spec fn pays_interest_from_one_offs(arrears: Arrears) -> Bool {
  arrears.interest_paid <= arrears.interest
    and arrears.interest_paid.units <= arrears.lump_sum.paid.units + arrears.arrears_paid.units
}

pub fn work_out(plan: Plan, pension: Pension, payments: [Payment], as_of: Date) -> Arrears {
  proved require pension.start <= as_of and has_increases_in_order(pension)
  claim if succeeds { keeps_the_rules(result, plan, pension, payments, as_of) }

  payment_checks.refuse_doubtful(payments, pension.start, plan.pay_day, as_of)

  monthly_due = installments.due_by(pension, plan.pay_day, as_of)
  ledger = ledger_for(plan, pension, monthly_due, payments)
  total = Account {
    due: money.total(ledger.due.map(entry => entry.amount)),
    paid: sum_of(payments),
  }

  Interest { earned, paid: interest_paid } = interest.earned_on(ledger, as_of)
  proof kinds_add_up(payments)

  Arrears {
    years: yearly_accounts.by_year(monthly_due, ledger.monthly_payments),
    installments: monthly_due,
    lump_sum: Account { due: pension.lump_sum, paid: total_paid_as(:lump_sum, payments) },
    arrears_paid: total_paid_as(:arrears, payments),
    total,
    shortfall: total.due - total.paid,
    interest: earned,
    interest_paid,
    owed: money.add(total.due, earned) - total.paid,
  }
}

fn total_paid_as(kind: PaymentKind, payments: [Payment]) -> Amount {
  claim if succeeds {
    result.units
      == payments.filter(payment => payment.kind == kind).sum(payment => payment.amount.units)
  }

  sum_of(payments.filter(payment => payment.kind == kind))
}

fn sum_of(payments: [Payment]) -> Amount {
  claim if succeeds {
    result.units == payments.sum(payment => payment.amount.units)
  }

  money.total(payments.map(payment => payment.amount))
}

proof fn kinds_add_up(payments: [Payment]) {
  claim payments.sum(payment => payment.amount.units)
    == payments.filter(payment => payment.kind == :pension).sum(payment => payment.amount.units)
      + payments.filter(payment => payment.kind == :lump_sum).sum(payment => payment.amount.units)
      + payments.filter(payment => payment.kind == :arrears).sum(payment => payment.amount.units)
  claim one_offs(payments).sum(entry => entry.amount.units)
    == payments.filter(payment => payment.kind == :lump_sum).sum(payment => payment.amount.units)
      + payments.filter(payment => payment.kind == :arrears).sum(payment => payment.amount.units)
}

// The interest is on the lump sum and the installments, less the payments of every kind. Only lump
// sums and payments of arrears may go to pay it.
spec fn expected_ledger(
  plan: Plan,
  pension: Pension,
  monthly_due: [Entry],
  payments: [Payment],
) -> Ledger {
  Ledger {
    due: monthly_due + [Entry { on: pension.start, amount: pension.lump_sum }],
    monthly_payments: monthly_ones(payments),
    one_off_payments: one_offs(payments),
    rates: plan.interest_rates,
  }
}

pub spec fn monthly_ones(payments: [Payment]) -> [Entry] {
  expected_entries(payments.filter(payment => payment.kind == :pension))
}

pub spec fn one_offs(payments: [Payment]) -> [Entry] {
  expected_entries(payments.filter(payment => payment.kind != :pension))
}

spec fn expected_entries(payments: [Payment]) -> [Entry] {
  payments.map(payment => Entry { on: payment.on, amount: payment.amount })
}

fn ledger_for(plan: Plan, pension: Pension, monthly_due: [Entry], payments: [Payment]) -> Ledger {
  claim result == expected_ledger(plan, pension, monthly_due, payments)

  Ledger {
    due: monthly_due + [Entry { on: pension.start, amount: pension.lump_sum }],
    monthly_payments: entries_for(payments.filter(payment => payment.kind == :pension)),
    one_off_payments: entries_for(payments.filter(payment => payment.kind != :pension)),
    rates: plan.interest_rates,
  }
}

fn entries_for(payments: [Payment]) -> List<Entry> {
  payments.map(payment => Entry { on: payment.on, amount: payment.amount })
}
