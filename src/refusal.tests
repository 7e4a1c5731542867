// Nothing is guessed. Each test takes something out of a valid case, or adds what can't be so. The
// case is refused if the pension needs what was taken out, and otherwise no figure changes.
import ./choices { Settled }
import ./model
import ./random_cases { Case, random_case }
import ./recalculation { Recalculation }
import ./record { LumpSum, Payment, PaymentKind }
import ./trials { recalculated, tried }

fn expect_refused_if(is_needed: Bool, lacking: Case, reason: Refusal, before: Recalculation) {
  after = recalculated(lacking) catch e {
    expect is_needed and e is Refusal(given_reason) and given_reason == reason
    return
  }

  expect not is_needed and after == before
}

fn take_out_each_cash_factor(given: Case) {
  before = tried(given) else return
  age = given.record.born.months_until(given.record.pension_start) / 12
  for index, part in before.pension.slices {
    var lacking = copy given
    lacking.plan.slices[index].cash_factors =
      given.plan.slices[index].cash_factors.filter(row => row.age != age)

    // A sum of cash is spread by what each slice is worth, even one whose share rounds to nothing.
    is_valued =
      before.pension.choices.lump_sum is :cash(cash) and cash > 0 and part.at_start.pension > 0

    // A request in cash is judged by the same worth, even if it's then denied.
    is_judged = before.pension.choices.lump_sum_most is some(:cash(_)) and part.at_start.pension > 0
    is_needed = is_valued or is_judged or part.given_up_for_cash > 0
    expect_refused_if(is_needed, lacking, :no_cash_factor(part.from, age), before)
  }
}

test "the cash factor of an older or a younger age is never used" (seed: u64) {
  take_out_each_cash_factor(random_case(seed))
}

test "a request above the limit needs the cash factors only if it's in cash" (seed: u64) {
  var given = random_case(seed)
  given.plan.may_reopen.lump_sum = true
  for wanted in [LumpSum.cash(9_000_000), :percent(30)] {
    given.record.requested_changes.lump_sum = wanted
    take_out_each_cash_factor(given)
  }
}

test "a denied request in cash needs the factors, though no cash is taken" {
  given = random_case(1200)
  expect recalculated(given).pension.choices
    is Settled { lump_sum: :no_cash, lump_sum_most: some(:cash(_)), .. }
  take_out_each_cash_factor(given)
}

test "another year's increase is never used" (seed: u64) {
  given = random_case(seed)
  before = tried(given) else return
  for index, part in before.pension.slices {
    :by_year(rows) = given.plan.slices[index].increases else continue
    for missing in rows {
      var lacking = copy given
      lacking.plan.slices[index].increases = :by_year(rows.filter(row => row != missing))
      on = Date { year: missing.year, month: given.plan.increase_month, day: 1 }
      is_needed = part.earning.days > 0 and given.record.pension_start < on <= given.as_of
      expect_refused_if(is_needed, lacking, :no_increase(part.from, missing.year), before)
    }
  }
}

test "a table of reductions is never carried past its last row" (seed: u64) {
  given = random_case(seed)
  before = tried(given) else return
  months_old = given.record.born.months_until(given.record.pension_start)
  for index, slice in given.plan.slices {
    var lacking = copy given
    last = slice.early_reductions[0]
    lacking.plan.slices[index].early_reductions = [last]
    months = slice.normal_age * 12 - months_old
    is_needed = before.pension.slices[index].earning.days > 0 and months > last.months_early
    expect_refused_if(is_needed, lacking, :no_early_reduction(slice.from, months), before)
  }
}

test "a rate of interest is never carried back before its date" (seed: u64) {
  given = random_case(seed)
  before = tried(given) else return
  var lacking = copy given
  lacking.plan.interest_rates = copy given.plan.interest_rates[2..]

  first_short = given.record.pension_start.through(given.as_of).first_where(day => {
    due = before.arrears.installments.filter(entry => entry.on <= day).sum(entry => entry.amount)
    paid = given.record.payments.filter(payment => payment.on <= day).sum(payment => payment.amount)
    before.pension.lump_sum + due > paid
  }) else given.as_of

  is_needed = first_short < min(given.as_of, lacking.plan.interest_rates[0].from)
  expect_refused_if(is_needed, lacking, :no_interest_rate(first_short), before)
}

test "each survivor option that the record names is needed, and no other" (seed: u64) {
  given = random_case(seed)
  before = tried(given) else return
  for missing in given.plan.survivor_options {
    var lacking = copy given
    lacking.plan.survivor_options = given.plan.survivor_options.filter(option => option != missing)
    is_needed = missing.name == given.record.original_choices.survivor
      or missing.name == given.record.requested_changes.survivor
    expect_refused_if(is_needed, lacking, :no_survivor_option(missing.name), before)
  }
}

test "if the plan lacks both survivor options, the original is named" (seed: u64) {
  var given = random_case(seed)
  given.plan.survivor_options = []
  original = given.record.original_choices.survivor
  expect recalculated(given) fails Refusal.no_survivor_option(original)
}

test "a payment may be dated on the day of the calculation unless it's early, and no later" (
  seed: u64,
) {
  given = random_case(seed)
  if tried(given) is none { return }
  tomorrow = given.as_of.plus_days(1) else panic("the cases are modern")
  for kind in PaymentKind.all {
    for at in 0..=given.record.payments.size {
      var paid = copy given

      // No drawn payment is this large, so it repeats none of them.
      paid.record.payments.insert(at, Payment { on: given.as_of, amount: 2000, kind })
      if model.awaited_pay_day(paid.record.payments[at], given.plan, given.as_of) is some(due) {
        expect recalculated(paid) fails Refusal.payment_before_pay_day(given.as_of, due)
      } else {
        expect recalculated(paid) succeeds
      }

      paid.record.payments[at].on = tomorrow
      expect recalculated(paid) fails Refusal.payment_in_future(tomorrow)
    }
  }
}
