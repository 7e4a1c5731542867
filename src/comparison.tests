import random
import ./model
import ./plan { CashFactor, InterestRate, MayReopen }
import ./random_cases { Case, later, random_case_with_old_service, recut }
import ./recalculation { Recalculation }
import ./record { Choices, Payment, Spell }
import ./samples { day, plain_record, plain_slice, plan_of, spell }
import ./trials { recalculated, tried }

fn modeled(given: Case) -> Figures? {
  found = try model.figures(given)
  Figures {
    pension: Money.units(Int(found.pensions.sum())),
    survivor: Money.units(Int(found.survivor)),
    lump_sum: Money.units(Int(found.lump_sum)),
    owed: Money.units(Int(found.owed)),
  }
}

fn plus(figures: Figures, change: Change) -> Figures {
  Figures {
    pension: figures.pension + change.pension,
    survivor: figures.survivor + change.survivor,
    lump_sum: figures.lump_sum + change.lump_sum,
    owed: figures.owed + change.owed,
  }
}

// The model works every stage afresh, even the last, which the library takes from the corrected
// case.
test "each step agrees with a day-by-day model, and the first that fails is named" (seed: u64) {
  given = random_case_with_old_service(seed)
  corrected = modeled(given) else return
  expected = model.mistakes_in(given)
  stages = List.filled_by(
    expected.size + 1,
    done => modeled(model.with_put_right(given, expected[..done])),
  )

  if stages.find_where(stage => stage is none) is some(failed) {
    _ = recalculated(given) catch e {
      expect e is Refusal(:old_service(named, :refused(:lump_sum_exceeds_pension(_))))
        and named == expected.get(failed - 1)?.from
      return
    }

    panic("a step that can't be worked out was accepted")
  }

  found = recalculated(given)
  compared = found.comparison else panic("the case has an old service")
  expect compared.corrections.map(made => (made.from, made.to, made.old_hours, made.hours))
    == expected.map(mistake => (mistake.from, mistake.to, mistake.old_hours, mistake.hours))

  var so_far = compared.old
  expect so_far == stages[0]
  for at, made in compared.corrections {
    so_far = plus(so_far, made.change)
    expect so_far == stages[at + 1]
  }

  settled = found.pension.choices
  expect (compared.new_choices is not none)
    == [settled.lump_sum_outcome, settled.survivor_outcome].has(:reopened)
  if compared.new_choices is some(change) { so_far = plus(so_far, change) }
  expect so_far == modeled(model.without_arrears(given))

  expect (compared.arrears_payments is not none)
    == given.record.payments.any(payment => payment.kind is :arrears and payment.amount > 0)
  if compared.arrears_payments is some(change) { so_far = plus(so_far, change) }
  expect so_far == corrected
}

test "paying arrears adds a step that lowers what's owed, and changes no other step" (seed: u64) {
  given = random_case_with_old_service(seed)
  found = tried(given) else return
  compared = found.comparison else panic("the case has an old service")
  expect Comparison { ..compared, arrears_payments: none }
    == recalculated(model.without_arrears(given)).comparison
  if compared.arrears_payments is some(change) {
    expect change is Change { pension: 0, survivor: 0, lump_sum: 0, .. }
    expect change.owed <= -found.arrears.arrears_paid
  }
}

test "giving the old service changes no corrected figure" (seed: u64) {
  var given = random_case_with_old_service(seed)
  found = tried(given) else return
  given.record.old_service = none
  expect recalculated(given) == Recalculation { ..found, comparison: none }
}

test "a case that's refused without its old service is refused for the same reason" (seed: u64) {
  var given = random_case_with_old_service(seed)
  given.record.old_service = [spell("1900-01-01", "2100-01-01", 168)]
  tomorrow = later(given.as_of, 1)

  var late = copy given
  late.record.payments.push(Payment { on: tomorrow, amount: 1 })
  late.record.original_choices.lump_sum = :no_cash
  late.record.requested_changes.lump_sum = none
  expect recalculated(late) fails Refusal.payment_in_future(tomorrow)

  given.record.service.push(spell("2009-12-31", "2009-12-31", 1))
  expect recalculated(given) fails Refusal.service_before_plan(day("2009-12-31"))
}

test "how either record's spells are cut or ordered changes no comparison" (seed: u64) {
  var given = random_case_with_old_service(seed), rng = random.new(seed)
  before = tried(given)?.comparison
  given.record.service = recut(given.record.service, edit rng)
  given.record.old_service = recut(given.record.old_service else [], edit rng)
  expect tried(given)?.comparison == before
}

// The plain record, as it was first recorded with this service.
fn plain_case(take old_service: List<Spell>) -> Case {
  Case {
    plan: plan_of([plain_slice("1990-01-01"), plain_slice("2000-01-01")]),
    record: Record { ..plain_record(), old_service },
    as_of: day("2021-01-01"),
  }
}

// Returns the usual reason, if the case is refused for its old service as it stood.
fn fault_in_old(given: Case) -> Refusal? {
  _ = recalculated(given) catch e {
    if e is Refusal(:old_service(none, :refused(reason))) { return reason }
  }

  none
}

test "old service that can't be so is refused" {
  expect fault_in_old(plain_case([spell("1989-12-31", "1995-01-01", 40)]))
    == :service_before_plan(day("1989-12-31"))
  expect fault_in_old(plain_case([spell("2015-01-01", "2020-01-01", 40)]))
    == :service_after_start(day("2020-01-01"))
  expect fault_in_old(plain_case([spell("2015-01-01", "2016-01-01", 40.01)]))
    == :hours_above_full_time(day("2015-01-01"))

  // These have the corrected hours on every day, so no step would have found the fault.
  expect fault_in_old(plain_case(plain_record().service + plain_record().service))
    == :service_overlaps(day("2000-01-01"))
}

test "a row that only the old service needs is never guessed" {
  var given = plain_case([spell("1995-01-01", "2019-12-31", 40)])
  given.plan.slices[0].increases = :by_year([])
  expect fault_in_old(given) == :no_increase(day("1990-01-01"), 2020)
  given.record.old_service = none
  expect recalculated(given) succeeds
}

test "the original choices have to work at every step, even if they're then reopened" {
  var given = plain_case([spell("1995-01-01", "2019-12-31", 40)])
  given.plan.may_reopen = MayReopen { lump_sum: true, survivor: true }
  for edit slice in given.plan.slices { slice.cash_factors = [CashFactor { age: 60, factor: 10 }] }
  given.record.requested_changes = Changes { lump_sum: :no_cash, survivor: "full" }

  given.record.original_choices = Choices { lump_sum: :cash(120_000), survivor: "half" }
  expect recalculated(given) succeeds
  given.record.original_choices.lump_sum = :cash(120_000.01)
  expect recalculated(given) fails Refusal.old_service(
    day("1995-01-01"),
    :refused(:lump_sum_exceeds_pension(120_000)),
  )

  given.record.original_choices = Choices { lump_sum: :no_cash, survivor: "withdrawn" }
  expect recalculated(given) fails Refusal.no_survivor_option("withdrawn")
}

test "a rate of interest that's only needed without the arrears is never guessed" {
  start = day("2020-01-01")
  var given = plain_case([])
  given.plan.interest_rates = [InterestRate { from: day("2020-06-01"), percent: 3.65 }]
  given.record.payments = [Payment { on: start, amount: 50_000, kind: :arrears }]
  expect recalculated(given) fails Refusal.old_service(
    day("2000-01-01"),
    :refused(:no_interest_rate(day("2020-01-31"))),
  )

  // With this, only the new lump sum is ever short.
  given.record.payments.push(Payment { on: start, amount: 6000 })
  expect recalculated(given) succeeds
  given.plan.may_reopen.lump_sum = true
  given.plan.slices[1].cash_factors = [CashFactor { age: 60, factor: 10 }]
  given.record.requested_changes.lump_sum = :percent(10)
  expect fault_in_old(given) == :no_interest_rate(start)
  given.record.old_service = none
  expect recalculated(given) succeeds
}

test "arrears are refused if they're too large to hold with the interest that they saved" {
  most = Money.units(Int.max_value())
  var given = plain_case([])
  saved = recalculated(given).arrears.interest
  given.record.payments = [Payment { on: day("2020-01-01"), amount: most - saved, kind: :arrears }]
  expect recalculated(given).comparison?.arrears_payments?.owed == -most
  given.record.payments[0].amount += 0.01
  expect recalculated(given) fails Refusal.old_service(none, :too_large)
}

test "a step whose figures are too large to hold names the old service too" {
  var given = plain_case(plain_record().service)
  given.record.service = []
  given.record.final_pay = Money.units(Int.max_value())
  given.as_of = day("2024-01-01")
  expect recalculated(given) fails Refusal.old_service(none, :too_large)
  expect "{Refusal.old_service(none, :too_large)}"
    == "on the old service, a figure is too large to hold"
}

test "the largest sums, owed and overpaid, can be compared" {
  var given = plain_case([])
  given.record.final_pay = Money.units(Int.max_value())
  given.record.payments = [Payment { on: day("2020-01-01"), amount: given.record.final_pay }]
  found = recalculated(given)
  compared = found.comparison else panic("the case has an old service")
  expect compared.old.owed == -given.record.final_pay
  expect compared.corrections.map(made => made.change.owed) == [found.arrears.total.due]
}
