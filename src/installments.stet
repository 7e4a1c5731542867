// Each month's pension: when it falls due, and how much it is.
import time { Date, Day, YearMonth }
import ./increases
import ./money { Amount, Entry }
import ./pension { Pension, SlicePension, has_increases_in_order }

// Whether there's one installment for each month whose pay day has come, and no other.
pub spec fn are_the_installments(
  due: [Entry],
  pension: Pension,
  pay_day: Day,
  as_of: Date,
) -> Bool {
  due.size == months_due(pension.start, pay_day, as_of)
    and every index, entry in due { is_installment(entry, index, pension, pay_day) }
}

spec fn months_due(start: Date, pay_day: Day, as_of: Date) -> Int {
  months_after(start, as_of) + if day_due(as_of, start, pay_day) <= as_of.day { 1 } else { 0 }
}

spec fn is_installment(entry: Entry, index: Int, pension: Pension, pay_day: Day) -> Bool {
  months_after(pension.start, entry.on) == index
    and entry.on.day == day_due(entry.on, pension.start, pay_day)
    and entry.amount.units == amount_due(pension, entry.on)
}

spec fn months_after(start: Date, date: Date) -> Int {
  (date.year - start.year) * 12 + date.month - start.month
}

// The day on which the pension falls due in the month of `date`.
spec fn day_due(date: Date, start: Date, pay_day: Day) -> Int {
  usual = min(pay_day, time.days_in_month(date.year, date.month))
  if months_after(start, date) == 0 { max(usual, start.day) } else { usual }
}

// A twelfth of what the slices pay at `date`, less any days of that month before the start.
spec fn amount_due(pension: Pension, date: Date) -> Int {
  yearly = pension.slices.sum(part => in_force(part, date))
  if months_after(pension.start, date) != 0 { return money.nearest(yearly, 12) }

  days = time.days_in_month(date.year, date.month)
  money.nearest(yearly * (days - pension.start.day + 1), 12 * days)
}

spec fn in_force(part: SlicePension, date: Date) -> Int {
  (part.increases.last_where(increase => increase.on <= date)?.after
    else part.at_start).pension.units
}

// Returns the installments that have fallen due by `as_of`, oldest first.
pub fn due_by(pension: Pension, pay_day: Day, as_of: Date) -> List<Entry> {
  proved require pension.start <= as_of and has_increases_in_order(pension)
  claim if succeeds { are_the_installments(result, pension, pay_day, as_of) }

  var due = List<Entry>()
  months = pension.start.year_month().through(as_of.year_month())
  prove months.size == months_after(pension.start, as_of) + 1
  prove every at, month in months { months_after(pension.start, month.first_day()) == at }

  for at, month in months {
    invariant due.size == min(at, months_due(pension.start, pay_day, as_of))
    invariant every index, entry in due { is_installment(entry, index, pension, pay_day) }

    on = max(pension.start, month.first_day().with_day(pay_day))
    if on <= as_of { due.push(Entry { on, amount: installment(pension, month) }) }
  }

  due
}

// The first month is paid only for its days from the pension's start.
fn installment(pension: Pension, month: YearMonth) -> Amount {
  proved require has_increases_in_order(pension)
  claim if succeeds {
    every date: Date {
      if date.year_month() == month { result.units == amount_due(pension, date) }
    }
  }

  yearly = money.total(pension.slices.map(part => yearly_on(part, month.first_day())))
  if month != pension.start.year_month() { return monthly(yearly) }

  days = month.last_day().day
  money.rounded(i128(yearly.units) * (days - pension.start.day + 1), 12 * days)
}

fn yearly_on(part: SlicePension, day: Date) -> Amount {
  claim if increases.are_in_order(part.increases) { result.units == in_force(part, day) }

  so_far = part.increases.partition_point(increase => increase.on <= day)
  increases.latest(part.at_start, part.increases[..so_far]).pension
}

// A twelfth of a yearly amount.
pub fn monthly(yearly: Amount) -> Amount {
  claim result.units == money.nearest(yearly.units, 12)

  yearly.div(12, :half_up)
}
