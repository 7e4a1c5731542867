// Sets what should have been paid against what was.
import json { Json }
import time { Date, Day, Year, YearMonth }
import ./increases
import ./interest { Entry, Interest, Ledger }
import ./money { Amount, Money }
import ./payment_checks
import ./pension { Pension, SlicePension, has_increases_in_order }
import ./plan { Plan }
import ./record { Payment, PaymentKind }

pub data Arrears is Json {
  // Each month's pension that has fallen due.
  installments: List<Entry>,
  // The installments and pension payments of each calendar year that has any, oldest first.
  years: List<YearAccount>,
  lump_sum: Account,
  // The payments that are marked as arrears, which are in neither of those accounts.
  arrears_paid: Amount = 0,
  total: Account,
  // What was due less what was paid. It's negative if too much was paid.
  shortfall: Money,
  // All that was earned, whether or not it has been paid.
  interest: Amount,
  // What went to pay it, out of the lump sums and the payments of arrears.
  interest_paid: Amount = 0,
  // `shortfall` plus `interest`. It's negative if the retiree is still ahead.
  owed: Money,
}

pub data Account is Json { due: Amount, paid: Amount }
pub data YearAccount is Json { year: Year, due: Amount = 0, paid: Amount = 0 }

// The monthly payments and the lump sum.
pub fn Arrears.paid_apart_from_arrears(self) -> Amount { @total.paid - @arrears_paid }

// What was due less those payments. It's negative if they came to too much.
pub fn Arrears.shortfall_apart_from_arrears(self) -> Money { @shortfall + @arrears_paid }

pub fn Arrears.unpaid_interest(self) -> Amount { @interest - @interest_paid }

pub spec fn keeps_the_rules(
  arrears: Arrears,
  plan: Plan,
  pension: Pension,
  payments: [Payment],
  as_of: Date,
) -> Bool {
  payment_checks.can_be_counted(payments, pension.start, plan.pay_day, as_of)
    and is_balanced(arrears, pension, payments)
    and is_itemized(arrears, payments)
    and counts_all_once(arrears)
    and has_interest_on_shortfall(arrears, pension, payments, plan, as_of)
    and pays_interest_from_one_offs(arrears)
    and are_the_installments(arrears.installments, pension, plan.pay_day, as_of)
}

// Whether the totals are those of the pension and the payments, and the retiree is owed the rest.
spec fn is_balanced(arrears: Arrears, pension: Pension, payments: [Payment]) -> Bool {
  arrears.lump_sum.due == pension.lump_sum
    and arrears.total.due.units
      == pension.lump_sum.units + arrears.installments.sum(entry => entry.amount.units)
    and arrears.total.paid.units == payments.sum(payment => payment.amount.units)
    and arrears.shortfall.units == arrears.total.due.units - arrears.total.paid.units
    and arrears.owed.units == arrears.shortfall.units + arrears.interest.units
}

// Whether each installment and each payment is counted in its own account, and in no other.
spec fn is_itemized(arrears: Arrears, payments: [Payment]) -> Bool {
  are_yearly_totals(arrears.years, arrears.installments, monthly_ones(payments))
    and arrears.lump_sum.paid.units
      == payments.filter(payment => payment.kind == :lump_sum).sum(payment => payment.amount.units)
    and arrears.arrears_paid.units
      == payments.filter(payment => payment.kind == :arrears).sum(payment => payment.amount.units)
}

// Whether no money that was paid is missing from the accounts, or is in two of them.
spec fn counts_all_once(arrears: Arrears) -> Bool {
  arrears.years.sum(account => account.paid.units)
      + arrears.lump_sum.paid.units
      + arrears.arrears_paid.units
    == arrears.total.paid.units
}

spec fn are_yearly_totals(years: [YearAccount], due: [Entry], paid: [Entry]) -> Bool {
  (every at in 1..years.size { years[at - 1].year < years[at].year })
    and (every account in years { has_totals(account, due, paid) })
    and (every entry in due { years.any(account => account.year == entry.on.year) })
    and every entry in paid { years.any(account => account.year == entry.on.year) }
}

spec fn has_totals(account: YearAccount, due: [Entry], paid: [Entry]) -> Bool {
  account.due.units == total_in(account.year, due)
    and account.paid.units == total_in(account.year, paid)
}

spec fn total_in(year: Int, entries: [Entry]) -> Int {
  entries.sum(entry => if entry.on.year == year { entry.amount.units } else { 0 })
}

// Whether the interest is on the lump sum and the installments, less the payments of every kind,
// and only lump sums and payments of arrears went to pay it.
spec fn has_interest_on_shortfall(
  arrears: Arrears,
  pension: Pension,
  payments: [Payment],
  plan: Plan,
  as_of: Date,
) -> Bool {
  ledger = Ledger {
    due: arrears.installments + [Entry { on: pension.start, amount: pension.lump_sum }],
    monthly_payments: monthly_ones(payments),
    one_off_payments: one_offs(payments),
    rates: plan.interest_rates,
  }

  interest.is_interest_on(arrears.interest, arrears.interest_paid, ledger, as_of)
}

pub spec fn monthly_ones(payments: [Payment]) -> [Entry] {
  payments
    .filter(payment => payment.kind == :pension)
    .map(payment => Entry { on: payment.on, amount: payment.amount })
}

// The lump sums and the payments of arrears.
pub spec fn one_offs(payments: [Payment]) -> [Entry] {
  payments
    .filter(payment => payment.kind != :pension)
    .map(payment => Entry { on: payment.on, amount: payment.amount })
}

// Whether no more interest was paid than was earned, or than the lump sums and the arrears came to.
spec fn pays_interest_from_one_offs(arrears: Arrears) -> Bool {
  arrears.interest_paid <= arrears.interest
    and arrears.interest_paid.units <= arrears.lump_sum.paid.units + arrears.arrears_paid.units
}

// Whether there's one installment for each month whose pay day has come, and no other.
spec fn are_the_installments(due: [Entry], pension: Pension, pay_day: Day, as_of: Date) -> Bool {
  due.size == months_due(pension.start, pay_day, as_of)
    and every index, entry in due { is_installment(entry, index, pension, pay_day) }
}

spec fn months_due(start: Date, pay_day: Day, as_of: Date) -> Int {
  months_after(start, as_of) + if day_due(as_of, start, pay_day) <= as_of.day { 1 } else { 0 }
}

spec fn is_installment(entry: Entry, index: Int, pension: Pension, pay_day: Day) -> Bool {
  months_after(pension.start, entry.on) == index
    and entry.on.day == day_due(entry.on, pension.start, pay_day)
    and entry.amount.units == amount_due(pension, entry.on)
}

spec fn months_after(start: Date, date: Date) -> Int {
  (date.year - start.year) * 12 + date.month - start.month
}

// The day on which the pension falls due in the month of `date`.
spec fn day_due(date: Date, start: Date, pay_day: Day) -> Int {
  usual = min(pay_day, time.days_in_month(date.year, date.month))
  if months_after(start, date) == 0 { max(usual, start.day) } else { usual }
}

// A twelfth of what the slices pay at `date`, less any days of that month before the start.
spec fn amount_due(pension: Pension, date: Date) -> Int {
  yearly = pension.slices.sum(part => in_force(part, date))
  if months_after(pension.start, date) != 0 { return money.nearest(yearly, 12) }

  days = time.days_in_month(date.year, date.month)
  money.nearest(yearly * (days - pension.start.day + 1), 12 * days)
}

spec fn in_force(part: SlicePension, date: Date) -> Int {
  (part.increases.last_where(increase => increase.on <= date)?.after
    else part.at_start).pension.units
}

pub fn work_out(plan: Plan, pension: Pension, payments: [Payment], as_of: Date) -> Arrears {
  proved require pension.start <= as_of and has_increases_in_order(pension)
  claim if succeeds { keeps_the_rules(result, plan, pension, payments, as_of) }
  claim if succeeds { result.owed >= result.shortfall }

  payment_checks.refuse_doubtful(payments, pension.start, plan.pay_day, as_of)

  installments = installments_due(pension, plan.pay_day, as_of)
  ledger = Ledger {
    due: installments + [Entry { on: pension.start, amount: pension.lump_sum }],
    monthly_payments: paid_as(:pension, payments),
    one_off_payments: payments
      .filter(payment => payment.kind != :pension)
      .map(payment => Entry { on: payment.on, amount: payment.amount }),
    rates: plan.interest_rates,
  }

  total = Account {
    due: sum_of(ledger.due),
    paid: money.total(payments.map(payment => payment.amount)),
  }

  Interest { earned, paid: interest_paid } = interest.earned_on(ledger, as_of)

  years = by_year(installments, ledger.monthly_payments)
  proof years_add_up(years, ledger.monthly_payments)
  proof kinds_add_up(payments)

  Arrears {
    years,
    installments,
    lump_sum: Account { due: pension.lump_sum, paid: total_paid_as(:lump_sum, payments) },
    arrears_paid: total_paid_as(:arrears, payments),
    total,
    shortfall: total.due - total.paid,
    interest: earned,
    interest_paid,
    owed: money.add(total.due, earned) - total.paid,
  }
}

proof fn years_add_up(years: [YearAccount], paid: [Entry]) {
  require every at in 1..years.size { years[at - 1].year < years[at].year }
  require every account in years { account.paid.units == total_in(account.year, paid) }
  claim years.sum(account => account.paid.units) == paid.sum(entry => {
    if years.any(account => account.year == entry.on.year) { entry.amount.units } else { 0 }
  })

  last = years.last() else return
  earlier = years[..years.size - 1]
  years_add_up(earlier, paid)
  prove every account in earlier { account.year < last.year }
}

proof fn kinds_add_up(payments: [Payment]) {
  claim payments.sum(payment => payment.amount.units)
    == payments.filter(payment => payment.kind == :pension).sum(payment => payment.amount.units)
      + payments.filter(payment => payment.kind == :lump_sum).sum(payment => payment.amount.units)
      + payments.filter(payment => payment.kind == :arrears).sum(payment => payment.amount.units)
  claim one_offs(payments).sum(entry => entry.amount.units)
    == payments.filter(payment => payment.kind == :lump_sum).sum(payment => payment.amount.units)
      + payments.filter(payment => payment.kind == :arrears).sum(payment => payment.amount.units)
}

// A twelfth of a yearly amount.
pub fn monthly(yearly: Amount) -> Amount {
  claim result.units == money.nearest(yearly.units, 12)

  yearly.div(12, :half_up)
}

fn installments_due(pension: Pension, pay_day: Day, as_of: Date) -> List<Entry> {
  proved require pension.start <= as_of and has_increases_in_order(pension)
  claim if succeeds { are_the_installments(result, pension, pay_day, as_of) }

  var due = List<Entry>()
  months = pension.start.year_month().through(as_of.year_month())
  prove months.size == months_after(pension.start, as_of) + 1
  prove every at, month in months { months_after(pension.start, month.first_day()) == at }

  for at, month in months {
    invariant due.size == min(at, months_due(pension.start, pay_day, as_of))
    invariant every index, entry in due { is_installment(entry, index, pension, pay_day) }

    on = max(pension.start, month.first_day().with_day(pay_day))
    if on <= as_of { due.push(Entry { on, amount: installment(pension, month) }) }
  }

  due
}

// The first month is paid only for its days from the pension's start.
fn installment(pension: Pension, month: YearMonth) -> Amount {
  proved require has_increases_in_order(pension)
  claim if succeeds {
    every date: Date {
      if date.year_month() == month { result.units == amount_due(pension, date) }
    }
  }

  yearly = money.total(pension.slices.map(part => yearly_on(part, month.first_day())))
  if month != pension.start.year_month() { return monthly(yearly) }

  days = month.last_day().day
  money.rounded(i128(yearly.units) * (days - pension.start.day + 1), 12 * days)
}

fn yearly_on(part: SlicePension, day: Date) -> Amount {
  claim if increases.are_in_order(part.increases) { result.units == in_force(part, day) }

  so_far = part.increases.partition_point(increase => increase.on <= day)
  increases.latest(part.at_start, part.increases[..so_far]).pension
}

fn paid_as(kind: PaymentKind, payments: [Payment]) -> List<Entry> {
  payments
    .filter(payment => payment.kind == kind)
    .map(payment => Entry { on: payment.on, amount: payment.amount })
}

fn total_paid_as(kind: PaymentKind, payments: [Payment]) -> Amount {
  claim if succeeds {
    result.units
      == payments.filter(payment => payment.kind == kind).sum(payment => payment.amount.units)
  }

  sum_of(paid_as(kind, payments))
}

fn sum_of(entries: [Entry]) -> Amount {
  claim if succeeds { result.units == entries.sum(entry => entry.amount.units) }

  money.total(entries.map(entry => entry.amount))
}

fn by_year(due: [Entry], paid: [Entry]) -> List<YearAccount> {
  claim if succeeds { are_yearly_totals(result, due, paid) }

  var years = Map<Year, YearAccount>()
  for at, entry in due {
    invariant every year, account in years {
      account.year == year and has_totals(account, due[..at], [])
    }

    invariant every done in due[..at] { years.has(done.on.year) }
    invariant every year: Year { years.has(year) or total_in(year, due[..at]) == 0 }

    edit account = years.get_or_insert(entry.on.year, YearAccount { year: entry.on.year })
    account.due = money.add(account.due, entry.amount)
  }

  for at, entry in paid {
    invariant every year, account in years {
      account.year == year and has_totals(account, due, paid[..at])
    }

    invariant every done in due { years.has(done.on.year) }
    invariant every done in paid[..at] { years.has(done.on.year) }
    invariant every year: Year {
      years.has(year) or total_in(year, due) == 0 and total_in(year, paid[..at]) == 0
    }

    edit account = years.get_or_insert(entry.on.year, YearAccount { year: entry.on.year })
    account.paid = money.add(account.paid, entry.amount)
  }

  years.values().sorted_by(account => account.year)
}
