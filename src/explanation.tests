import random
import ./listener { Heard, digits, hear, write_down }
import ./money { Currency, Money, Percent }
import ./number_words { Count }
import ./plan { CashFactor, EarlyReduction, Slice }
import ./random_cases { Case, random_case, random_case_with_old_service, recut }
import ./record { Changes, Choices, Hours, LumpSum, Payment, PaymentKind, Record, Spell }
import ./samples { day, plain_record, plain_slice, plan_of, spell }
import ./script
import ./trials { recalculated, tried }

// Expects the listener to hear the whole script and nothing else, and returns the explanation.
fn checked(given: Case) -> List<Passage> {
  found = recalculated(given)
  passages = explain(found)
  expected = script.passages(given, found)
  expect passages.size == expected.size
  for at, passage in passages {
    expect passage.sentences.map(sentence => write_down(sentence, given.plan.currency))
      == expected[at]
  }

  passages
}

test "the right sentences are heard, in order, each with the figure that was calculated" (
  seed: u64,
) {
  given = random_case(seed)
  if tried(given) is not none { _ = checked(given) }
}

test "a retiree who asks for too much hears the most, in the form that they asked in" (seed: u64) {
  var given = random_case(seed)
  given.plan.may_reopen.lump_sum = true
  given.record.original_choices.lump_sum = :percent(20)
  for limit in [Percent(0), 12.3456] {
    given.plan.max_given_up_percent = limit
    for wanted in [LumpSum.percent(15), :cash(9_000_000)] {
      given.record.requested_changes.lump_sum = wanted
      expect text(checked(given)).contains("more than the plan allows.\nThe most")
    }
  }
}

// This goes by the words alone, so it holds whatever the script takes a new choice to be.
test "a request never changes the summary unless the summary tells of a new choice" (seed: u64) {
  var given = random_case(seed)
  told = summary(tried(given) else return).sentences
  if told.any(sentence => sentence.contains("your new choice")) { return }

  given.record.requested_changes = Changes {}
  expect told == summary(recalculated(given)).sentences
}

test "each passage has its topic" (seed: u64) {
  found = tried(random_case(seed)) else return
  var topics: List<Topic> = [:summary, :arrears, :lump_sum, :survivor, :slices]
  topics.grow_by(found.pension.slices.count(part => part.earning.days > 0), :slice)
  if not found.arrears.years.is_empty() { topics.push(:years) }
  expect explain(found).map(passage => passage.topic) == topics
}

// The sum of money in the sentence with these words, or zero if there's no such sentence.
fn sum_heard(passage: Passage, words: Str, currency: Currency) -> Money {
  passage.sentences.filter(sentence => sentence.contains(words)).sum(sentence => {
    Money.read(hear(sentence, currency).figures.last() else panic("it has a figure"))
      else panic("it ends with money")
  })
}

// These two go by the words alone, so they still hold if the script is wrong.
test "a listener who adds up each part gets the pension that they're told" (seed: u64) {
  found = tried(random_case(seed)) else return
  passages = explain(found)
  currency = found.currency
  var total: Money = 0
  for part in passages.filter(passage => passage.topic is :slice) {
    began = sum_heard(part, "began at", currency)
    expect sum_heard(part, "earned you", currency) - sum_heard(part, "takes off", currency) == began
    has_risen = not part.sentences.has("It has had no increases.")
    total += if has_risen { sum_heard(part, "is now", currency) } else { began }
  }

  expect total == sum_heard(passages[0], "corrected pension is", currency)
}

test "a listener who adds up the payments gets the arrears that they're told" (seed: u64) {
  found = tried(random_case(seed)) else return
  all = Passage {
    topic: :summary,
    sentences: explain(found).flat_map(passage => passage.sentences),
  }

  currency = found.currency
  due = sum_heard(all, "you should have been paid", currency)
  paid = sum_heard(all, "In all, you were paid", currency)
    + sum_heard(all, "Apart from arrears, you were paid", currency)
  arrears_paid = sum_heard(all, "You have been paid", currency)
  expect arrears_paid == sum_heard(all, "already paid you", currency)
  expect due
    == sum_heard(all, "you were due", currency) + sum_heard(all, "lump sum comes to", currency)
  expect paid
    == sum_heard(all, "That year, you were paid", currency)
      + sum_heard(all, "As a lump sum", currency)
  expect due - paid == sum_heard(all, "too little", currency) - sum_heard(all, "too much", currency)
  owed = due - paid + sum_heard(all, "had to wait for", currency) - arrears_paid
  expect owed == sum_heard(all, "owes you", currency) - sum_heard(all, "been overpaid by", currency)
  if arrears_paid > 0 {
    expect owed
      == sum_heard(all, "leaves you owed", currency)
        - sum_heard(all, "leaves you overpaid", currency)
  }
}

test "what has changed is heard straight after the summary, and no other passage changes" (
  seed: u64,
) {
  given = random_case_with_old_service(seed)
  if tried(given) is none { return }
  var passages = checked(given)
  expect passages.remove(1).topic == :comparison
  expect passages == explain(recalculated(random_case(seed)))
}

test "a listener who adds the changes to the old record gets the summary's figures" (seed: u64) {
  found = tried(random_case_with_old_service(seed)) else return
  [first, changes, ..] = explain(found) else panic("it has both passages")
  currency = found.currency
  expect sum_heard(changes, "would now be", currency)
      + sum_heard(changes, "a year to your pension", currency)
      - sum_heard(changes, "a year off your pension", currency)
    == sum_heard(first, "corrected pension is", currency)
  expect sum_heard(changes, "you would be owed", currency)
      - sum_heard(changes, "overpaid by", currency)
      + sum_heard(changes, "in your favor", currency)
      - sum_heard(changes, "in the plan's favor", currency)
    == sum_heard(first, "owes you", currency) - sum_heard(first, "overpaid by", currency)
}

// This goes by the words alone, so it holds whatever the script takes a spell to be.
test "how either record's spells are cut or ordered changes nothing that's heard" (seed: u64) {
  var given = random_case_with_old_service(seed), rng = random.new(seed)
  before = tried(given) else return
  for _ in 0..3 {
    given.record.service = recut(given.record.service, edit rng)
    given.record.old_service = recut(given.record.old_service else [], edit rng)
    expect explain(recalculated(given)) == explain(before)
  }
}

// A day at one hour earns four pence a year, and the first month's pension is a twelfth of that.
test "a change of a penny either way, or of nothing, is heard" {
  other = spell("2010-05-05", "2010-05-05", Hours.units(each(75, 99, 100, 101, 125, 400)))
  given = Case {
    plan: plan_of([plain_slice("2000-01-01")]),
    record: Record {
      ..plain_record(),
      service: [spell("2010-05-05", "2010-05-05", 1)],
      old_service: [other],
      payments: [Payment { on: day("2020-01-31"), amount: Money.units(each(0, 1, 2)) }],
    },
    as_of: day("2020-01-31"),
  }

  _ = checked(given)
  _ = checked(Case {
    ..given,
    record: Record { ..given.record, service: [other], old_service: given.record.service },
  })
}

test "any sum of money is heard as it is" (hundredths: Count, currency: Currency) {
  amount = Money.units(hundredths)
  expect hear(speech.amount(amount, currency), currency)
    == Heard { wording: "$", figures: ["{amount}"] }
}

test "any percent or number of hours is heard as it is" (percent: Percent, hours: Hours) {
  expect hear(speech.percent(percent), :pounds)
    == Heard { wording: "# percent", figures: [digits(percent)] }
  expect hear(speech.hours(hours), :pounds).figures == [digits(hours)]
}

test "every year, and every day of a leap year, is heard as it is" {
  new_years = List.filled_by(10_000, year => day("{year.zero_pad(4)}-01-01"))
  for date in new_years + day("2020-01-01").through(day("2020-12-31")) {
    expect hear(speech.date(date), :pounds) == Heard { wording: "@", figures: ["{date}"] }
  }
}

test "sentences are short, have one sum of money at most, and have no digits or symbols" (
  seed: u64,
) {
  for given in [random_case(seed), random_case_with_old_service(seed)] {
    found = tried(given) else continue
    for passage in explain(found) {
      for sentence in passage.sentences {
        wording = hear(sentence, found.currency).wording

        // The owner worded this one, which has a word more than the others may.
        is_owners =
          passage.topic is :comparison and wording.ends_with("comes to $ in the plan's favor")
        expect wording.words().count() <= 15 or is_owners
        expect wording.count("$") <= 1
        expect sentence.bytes.all(byte => byte.is_letter() or " ,.'-".has(byte))
      }
    }
  }
}

// 1,000 falls due on January 31, and has earned 1 of interest when it's paid ten days later.
fn after_paying_late(amount: Amount) -> Text {
  record = Record { ..plain_record(), payments: [Payment { on: day("2020-02-10"), amount }] }
  text(checked(Case {
    plan: plan_of([plain_slice("2000-01-01")]),
    record,
    as_of: day("2020-02-10"),
  }))
}

test "interest is set against an overpayment, and the listener is told which way it came out" {
  owed = after_paying_late(1000.4)
  expect owed.contains("The plan owes you sixty pence.\nYour corrected")
  expect owed.contains("So you were paid forty pence too much.")

  even = after_paying_late(1001)
  expect even.contains("Nothing is owed either way.") and even.contains("interest cancels")

  ahead = after_paying_late(1003)
  expect ahead.contains("You have been overpaid by two pounds.") and not ahead.contains("owes you")
}

// A hundred pounds that's paid a day late earns a penny, so every balance is within a penny or two
// of zero in some case.
test "a penny either way changes what's said" {
  slice = Slice { ..plain_slice("2000-01-01"), cash_factors: [CashFactor { age: 60, factor: 10 }] }
  payment = Payment {
    on: day(each("2020-01-01", "2020-01-02")),
    amount: Money.units(each(0, 1, 9999, 10_000, 10_001, 10_002)),
    kind: each(PaymentKind.all),
  }

  record = Record {
    ..plain_record(),
    original_choices: Choices {
      lump_sum: :cash(Money.units(each(0, 1, 10_000))),
      survivor: "half",
    },
    payments: [payment],
  }

  _ = checked(Case { plan: plan_of([slice]), record, as_of: day("2020-01-02") })
}

// The middle slice has only the third day, so a break may cross a slice's boundary, or fill a
// slice.
test "every way of working five days in a row is heard as it was" {
  service = day("2019-12-01").through(day("2019-12-05")).filter_map(date => {
    hours = Hours.of(each(0, 20, 40)) else return none
    Spell { from: date, to: date, hours }
  })

  _ = checked(Case {
    plan: plan_of(["2019-12-01", "2019-12-03", "2019-12-04"].map(from => plain_slice(from))),
    record: Record { ..plain_record(), service },
    as_of: day("2020-01-01"),
  })
}

test "one day, one hour and one month are said in the singular" {
  slice = Slice {
    ..plain_slice("2000-01-01"),
    early_reductions: [EarlyReduction { months_early: 1, percent: 1 }],
  }

  record = Record {
    ..plain_record(),
    born: day("1960-01-02"),
    service: [spell("2010-05-05", "2010-05-05", 1)],
  }

  said = text(checked(Case { plan: plan_of([slice]), record, as_of: day("2020-01-01") }))
  for words in ["one part.", "one hour a week.", "one calendar day.", "one month early."] {
    expect said.contains(words)
  }
}

test "a retiree who chose no lump sum but was paid one is told of it" {
  payments = [Payment { on: day("2020-01-01"), amount: 5, kind: :lump_sum }]
  record = Record { ..plain_record(), payments }
  said = text(checked(Case {
    plan: plan_of([plain_slice("2000-01-01")]),
    record,
    as_of: day("2020-01-01"),
  }))

  expect said.contains("not to take a lump sum.\nAs a lump sum, you were paid five pounds.")
}

test "a record without service is explained" {
  record = Record { ..plain_record(), service: [] }
  found = recalculated(Case {
    plan: plan_of([plain_slice("2000-01-01")]),
    record,
    as_of: day("2020-01-01"),
  })

  expect explain(found).map(passage => passage.topic)
    == [:summary, :arrears, :lump_sum, :survivor, :slices]
  expect text(explain(found)).ends_with("Your corrected record shows no service.\n")
}

test "a retiree who left no survivor's pension is told so" {
  var plan = plan_of([plain_slice("2000-01-01")])
  plan.survivor_options[0].share = 0
  found = recalculated(Case { plan, record: plain_record(), as_of: day("2020-01-01") })
  expect about_survivor(found).sentences.last() == "You chose to leave no survivor's pension."
}
