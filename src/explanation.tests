import ./listener { Heard, hear }
import ./money { Currency, Money, Percent }
import ./number_words { Count }
import ./random_cases { random_case }
import ./record { Hours, Payment, Record }
import ./samples { day, plain_record, plain_slice, plan_of }

// Checks the passages that are about the whole pension. For each wording, it has the figure that a
// listener would take it to give.
fn meant(wording: Str, found: Recalculation) -> List<Text> {
  Arrears { owed, shortfall, interest, total, lump_sum, .. } = found.arrears
  choices = found.pension.choices
  match wording {
    "These figures are as of @" => ["{found.as_of}"]
    "The plan owes you $" | "With that interest, you are owed $" => ["{owed}"]
    "You have been overpaid by $" | "That interest brings the overpayment down to $" => ["{-owed}"]
    "That includes interest of $" | "Interest on the money you had to wait for comes to $" => [
      "{interest}",
    ]
    "Your corrected pension is $ a year" => ["{found.pension.now.pension}"]
    "That is $ a month" => ["{found.monthly}"]
    "Your pension began on @" => ["{found.pension.start}"]
    "In all, you should have been paid $" => ["{total.due}"]
    "In all, you were paid $" => ["{total.paid}"]
    "So you were paid $ too little" => ["{shortfall}"]
    "So you were paid $ too much" => ["{-shortfall}"]
    "You chose to give up # percent of your pension for cash"
      if choices.lump_sum is :percent(percent) => [digits(percent)]
    "Your lump sum comes to $" => ["{found.pension.lump_sum}"]
    "As a lump sum, you were paid $" => ["{lump_sum.paid}"]
    "Your survivor's share is # percent" => [digits(choices.survivor.share)]
    "At present, your survivor would get $ a year" => ["{found.pension.now.survivor}"]
    "This choice costs you # percent of your pension" => [digits(choices.survivor.cost)]
    "Your pension has # part" | "Your pension has # parts" => [
      "{found.pension.slices.count(part => part.earning.days > 0)}",
    ]
    "Your pension is based on full-time pay of $ a year" => ["{found.final_pay}"]
    "Full time is # hours a week" => [digits(found.full_time_hours)]
    else => []
  }
}

fn digits<T: Shown>(number: T) -> Text { "{number}".without_trailing_zeros() }

fn check_part(passage: Passage, part: SlicePension, number: Int, found: Recalculation) {
  earning = part.earning
  var spells = List<Text>(), rises = List<Text>()
  for sentence in passage.sentences {
    Heard { wording, figures } = hear(sentence, found.currency)
    if wording == "You worked from @ to @" {
      spells.append(figures)
    } else if wording == "That was full time"
        or wording.starts_with("That was part time, at # hour") {
      spells.push(figures.first() else digits(found.full_time_hours))
    } else if wording.starts_with("In #, it")
        or wording.starts_with("Each year from # through #, it") {
      last = if wording.starts_with("In") { 0 } else { 1 }
      for year in (figures[0].to_int() else panic("a year"))..=(figures[last].to_int()
          else panic("a year")) {
        rises.push("{year} {figures.get(last + 1) else "0"}")
      }
    } else {
      expected: List<Text> = match wording {
        "Here is part #" => ["{number}"]
        "This part covers # calendar day" | "This part covers # calendar days" => ["{earning.days}"]
        "It earned you $ a year" => ["{earning.earned}"]
        "You took it # month early" | "You took it # months early" => ["{earning.months_early}"]
        "So it is reduced by # percent" => [digits(earning.early_percent)]
        "That takes off $ a year" => ["{earning.early_reduction}"]
        "Providing for your survivor takes off $ a year" => ["{part.given_up_for_survivor}"]
        "Your lump sum takes off $ a year" => ["{part.given_up_for_cash}"]
        "So this part began at $ a year" => ["{part.at_start.pension}"]
        "This part is now $ a year" => ["{part.now.pension}"]
        else => []
      }

      expect figures == expected
    }
  }

  expect spells
    == earning.service.flat_map(spell => ["{spell.from}", "{spell.to}", digits(spell.hours)])
  expect rises == part.increases.map(increase => "{increase.on.year} {digits(increase.percent)}")
}

fn check_figures(found: Recalculation) {
  parts = found.pension.slices.filter(part => part.earning.days > 0)
  var parts_heard = 0
  for passage in explain(found) {
    if passage.topic is :slice {
      check_part(passage, parts[parts_heard], parts_heard + 1, found)
      parts_heard += 1
    } else if passage.topic is :years {
      expect passage.sentences.flat_map(sentence => hear(sentence, found.currency).figures)
        == found.arrears.years.flat_map(year => ["{year.year}", "{year.due}", "{year.paid}"])
    } else {
      for sentence in passage.sentences {
        Heard { wording, figures } = hear(sentence, found.currency)
        expect figures == meant(wording, found)
      }
    }
  }

  expect parts_heard == parts.size
}

fn recalculated(seed: u64) -> Recalculation? {
  given = random_case(seed)
  recalculation.recalculate(given.plan, given.record, given.as_of) catch _ { none }
}

test "every figure that's heard is the one that was calculated" (seed: u64) {
  found = recalculated(seed) else return
  expect found.currency == random_case(seed).plan.currency
  check_figures(found)
}

test "any sum of money is heard as it is" (hundredths: Count, currency: Currency) {
  amount = Money.units(hundredths)
  expect hear(speech.amount(amount, currency), currency)
    == Heard { wording: "$", figures: ["{amount}"] }
}

test "any percent or number of hours is heard as it is" (percent: Percent, hours: Hours) {
  expect hear(speech.percent(percent), :pounds)
    == Heard { wording: "# percent", figures: [digits(percent)] }
  expect hear(speech.hours(hours), :pounds).figures == [digits(hours)]
}

test "every year, and every day of a leap year, is heard as it is" {
  new_years = List.filled_by(10_000, year => day("{year.zero_pad(4)}-01-01"))
  for date in new_years + day("2020-01-01").through(day("2020-12-31")) {
    expect hear(speech.date(date), :pounds) == Heard { wording: "@", figures: ["{date}"] }
  }
}

test "sentences are short, have one sum of money at most, and have no digits or symbols" (
  seed: u64,
) {
  found = recalculated(seed) else return
  for sentence in explain(found).flat_map(passage => passage.sentences) {
    wording = hear(sentence, found.currency).wording
    expect wording.words().count() <= 15 and wording.count("$") <= 1
    expect sentence.bytes.all(byte => byte.is_letter() or " ,.'-".has(byte))
  }
}

// 1,000 falls due on January 31, and has earned 1 of interest when it's paid ten days later.
fn after_paying_late(amount: Amount) -> Text {
  record = Record { ..plain_record(), payments: [Payment { on: day("2020-02-10"), amount }] }
  found = recalculation.recalculate(plan_of([plain_slice("2000-01-01")]), record, day("2020-02-10"))
  check_figures(found)
  text(explain(found))
}

test "interest is set against an overpayment, and the listener is told which way it came out" {
  owed = after_paying_late(1000.4)
  expect owed.contains("The plan owes you sixty pence.\nYour corrected")
  expect owed.contains("So you were paid forty pence too much.")

  even = after_paying_late(1001)
  expect even.contains("Nothing is owed either way.") and even.contains("interest cancels")

  ahead = after_paying_late(1003)
  expect ahead.contains("You have been overpaid by two pounds.") and not ahead.contains("owes you")
}

test "a record without service is explained" {
  record = Record { ..plain_record(), service: [] }
  found = recalculation.recalculate(plan_of([plain_slice("2000-01-01")]), record, day("2020-01-01"))
  expect explain(found).map(passage => passage.topic)
    == [:summary, :arrears, :lump_sum, :survivor, :slices]
  expect text(explain(found)).ends_with("Your corrected record shows no service.\n")
}

test "a retiree who left no survivor's pension is told so" {
  var plan = plan_of([plain_slice("2000-01-01")])
  plan.survivor_options[0].share = 0
  found = recalculation.recalculate(plan, plain_record(), day("2020-01-01"))
  expect about_survivor(found).sentences.last() == "You chose to leave no survivor's pension."
}
