import random
import ./model { Figures }
import ./money { Money, Percent, TooLarge }
import ./random_cases { Case, later, random_case }
import ./record { LumpSum, Payment, PaymentKind }
import ./refusal { Refusal }
import ./samples { day, plain_record, plain_slice, plan_of, spell }
import ./trials { recalculated, tried, unless_doubtful }

fn figures_of(found: Recalculation) -> Figures {
  Figures {
    days: found.pension.slices.map(part => part.earning.days),
    pensions: found.pension.slices.map(part => i128(part.now.pension.units)),
    survivors: found.pension.slices.map(part => i128(part.now.survivor.units)),
    survivor: found.pension.now.survivor.units,
    monthly: found.monthly.units,
    lump_sum: found.pension.lump_sum.units,
    lump_sum_most: found.pension.choices.lump_sum_most,
    due: found.arrears.total.due.units,
    interest: found.arrears.interest.units,
    interest_paid: found.arrears.interest_paid.units,
    owed: found.arrears.owed.units,
  }
}

test "it agrees with a day-by-day model" (seed: u64) {
  given = random_case(seed)
  expect tried(given).map(found => figures_of(found)) == model.figures(given)
}

test "the yearly accounts, the lump sum and the arrears paid add up to the totals" (seed: u64) {
  found = tried(random_case(seed))?.arrears else return
  expect found.years.sum(year => year.due) + found.lump_sum.due == found.total.due
  expect found.years.sum(year => year.paid) + found.lump_sum.paid + found.arrears_paid
    == found.total.paid
}

test "marking a lump sum as arrears moves it to that account, and changes nothing else" (
  seed: u64,
) {
  given = random_case(seed)
  before = tried(given) else return
  for at, payment in given.record.payments {
    if payment.kind is not :lump_sum { continue }
    var marked = copy given, expected = copy before
    marked.record.payments[at].kind = :arrears
    expected.arrears.lump_sum.paid -= payment.amount
    expected.arrears.arrears_paid += payment.amount
    expect unless_doubtful(marked)
      == if model.has_doubtful_payment(marked) { none } else { expected }
  }
}

// Only the first month can be due within a week of the next. So it alone can be paid when it should
// be, and still look like an early payment of the next month, or the same line twice.
fn is_first_month_doubtful(given: Case) -> Bool {
  first = given.record.payments.first_where(payment => payment.kind is :pension) else return false
  model.awaited_pay_day(first, given.plan, given.as_of) is not none
    or given.record.payments.count(payment => payment == first) > 1
}

test "a retiree who was paid correctly is owed nothing" (seed: u64) {
  var given = random_case(seed)
  found = tried(given) else return
  given.record.payments =
    found.arrears.installments.map(due => Payment { on: due.on, amount: due.amount })
  given.record.payments.push(Payment {
    on: found.pension.start,
    amount: found.pension.lump_sum,
    kind: :lump_sum,
  })

  after = unless_doubtful(given)?.arrears
  expect (after is none) == is_first_month_doubtful(given)
  expect after is none | some(Arrears { shortfall: 0, interest: 0, owed: 0, .. })
}

// This doesn't go by the rule for paying interest. Interest is rounded once, so what was earned
// earlier may tip it by a penny.
test "a retiree who was paid all that was owed then earns interest as if they'd never been short" (
  seed: u64,
) {
  var late = random_case(seed)
  late.record.payments = []
  found = tried(late) else return
  paid_on = late.as_of
  late.as_of = later(paid_on, 300)

  var prompt = copy late
  prompt.record.payments = found.arrears.installments.map(due => Payment {
    on: due.on,
    amount: due.amount,
    kind: :arrears,
  }) + [Payment { on: found.pension.start, amount: found.pension.lump_sum, kind: :lump_sum }]

  expected = recalculated(prompt).arrears.owed

  for kind in [PaymentKind.arrears, :lump_sum] {
    late.record.payments = [Payment { on: paid_on, amount: found.arrears.owed, kind }]
    expect (recalculated(late).arrears.owed - expected).abs() <= 0.01
  }
}

test "a first month that's paid in the week before the second is refused until then" {
  plan = Plan { ..plan_of([plain_slice("2000-01-01")]), pay_day: 2 }
  start = day("2020-06-27")
  payments = [Payment { on: start, amount: 133.33 }]
  record = Record { ..plain_record(), pension_start: start, payments }
  expect recalculate(plan, record, start) fails Refusal.payment_before_pay_day(
    start,
    day("2020-07-02"),
  )
  expect recalculate(plan, record, day("2020-07-02")).arrears.owed == 1000
}

test "a retiree who was paid each month up to a week early is never told of an overpayment" (
  seed: u64,
) {
  var given = random_case(seed), rng = random.new(seed)
  given.record.payments = []
  given.as_of = later(given.as_of, 40)
  found = tried(given) else return
  all_paid = found.arrears.installments.map(due => Payment {
    on: later(due.on, -rng.below(8)),
    amount: due.amount,
  }) + [Payment { on: found.pension.start, amount: found.pension.lump_sum, kind: :lump_sum }]

  // A day is refused when a month has been paid that isn't yet due.
  for as_of in later(given.as_of, -40).through(later(given.as_of, -7)) {
    given.record.payments = all_paid.filter(payment => payment.on <= as_of)
    is_ahead = given.record.payments.count(payment => payment.kind is :pension)
      > found.arrears.installments.count(due => due.on <= as_of)
    on_that_day = Case { ..given, as_of }
    is_refused = is_ahead or is_first_month_doubtful(on_that_day)
    expect unless_doubtful(on_that_day)?.arrears.owed == if is_refused { none } else { 0 }
  }
}

// The payments have few dates and amounts, and those are near each limit, so many lists are
// refused.
test "the order of the payments changes no figure, nor whether the case is refused" (seed: u64) {
  var given = random_case(seed), rng = random.new(seed)
  if tried(given) is none { return }
  start = given.record.pension_start
  days = [later(start, -32), later(start, -31), start, later(given.as_of, -3), given.as_of]
  for _ in 0..5 {
    given.record.payments = List.filled_by(rng.below(6), _ => Payment {
      on: days[rng.below(days.size)],
      amount: Money.units(10_000 + rng.below(2)),
      kind: PaymentKind.all[rng.below(PaymentKind.all.size)],
    })

    found = unless_doubtful(given)
    expect (found is none) == model.has_doubtful_payment(given)

    rng.shuffle(edit given.record.payments)
    expect found == unless_doubtful(given)
  }
}

test "service is listed oldest first, and the record's order changes nothing" (seed: u64) {
  var given = random_case(seed)
  found = tried(given) else return
  spells = found.pension.slices.flat_map(part => part.earning.service)
  expect spells.map(spell => spell.from).is_sorted()

  given.record.service.reverse()
  given.record.payments.reverse()
  expect tried(given) == found
}

test "changing one slice's increases leaves the others alone" (seed: u64) {
  var given = random_case(seed)
  before = tried(given) else return
  given.plan.slices[0].increases = :fixed(50)
  after = tried(given) else panic("increases don't affect the lump sum")
  expect after.pension.slices[1..] == before.pension.slices[1..]
}

// This goes by the figures alone, so it holds whatever the claims take a choice to mean.
test "two choices of lump sum that come to the same figures aren't told apart" (seed: u64) {
  lump_sums: List<LumpSum> = [:no_cash, :cash(0), :percent(0), :cash(20), :percent(20)]
  var given = random_case(seed)
  given.record.service = [spell("2010-01-01", "2015-12-31", 30)]
  given.record.requested_changes.lump_sum = none
  results = lump_sums.map(choice => {
    var chosen = copy given
    chosen.record.original_choices.lump_sum = choice
    recalculated(chosen)
  })

  for first, before in results {
    for second, after in results {
      given.record.original_choices.lump_sum = lump_sums[first]
      given.record.requested_changes.lump_sum = lump_sums[second]
      asked = recalculated(given)
      if figures_of(before) == figures_of(after) {
        expect before == after and asked == before
      } else {
        expect asked.pension.choices.lump_sum_outcome is not :unchanged
      }
    }
  }
}

// A case that may choose its lump sum again, under any limit, and hasn't asked to.
fn free_to_ask(seed: u64, limit: Percent) -> Case {
  var given = random_case(seed)
  given.plan.may_reopen.lump_sum = true
  given.plan.max_given_up_percent = limit
  given.record.requested_changes.lump_sum = none
  given
}

fn too_much(limit: Percent) -> List<LumpSum> {
  var requests: List<LumpSum> = [:cash(Money.units(Int.max_value()))]
  if limit < 100 { requests.append([:percent(limit + 0.0001), :percent(100)]) }
  requests
}

fn after_asking(take given: Case, wanted: LumpSum) -> Recalculation {
  given.record.requested_changes.lump_sum = wanted
  recalculated(given)
}

test "asking for more than the plan allows leaves the pension and the arrears as they were" (
  seed: u64,
  limit: Percent,
) {
  given = free_to_ask(seed, limit)
  before = tried(given) else return
  for wanted in too_much(limit) {
    asked = after_asking(given, wanted)
    expect asked.arrears == before.arrears
    expect Pension { ..asked.pension, choices: before.pension.choices } == before.pension
  }
}

test "the most that a retiree is told is granted, and the least bit more is denied" (
  seed: u64,
  limit: Percent,
) {
  var given = free_to_ask(seed, limit)
  given.record.original_choices.lump_sum = :no_cash
  for wanted in too_much(limit) {
    most = after_asking(given, wanted).pension.choices.lump_sum_most else panic("it's too much")
    granted = after_asking(given, most).pension.choices
    expect granted.lump_sum == if most is :cash(0) | :percent(0) { :no_cash } else { most }
    expect granted.lump_sum_most is none

    more: LumpSum = if most is :cash(cash) { :cash(cash + 0.01) } else { :percent(limit + 0.0001) }
    expect after_asking(given, more).pension.choices.lump_sum_most == most
  }
}

test "figures that are too large to hold are refused" {
  plan = plan_of([plain_slice("2000-01-01")])
  record = Record { ..plain_record(), final_pay: Money.units(Int.max_value()) }
  expect recalculate(plan, record, day("2021-01-01")) succeeds
  expect recalculate(plan, record, day("2024-01-01")) fails TooLarge {}
}
