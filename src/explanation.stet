// Explains a recalculation to someone who is listening to it. The answer comes first, and no
// sentence has more than one sum of money.
//
// Every figure is read from the Recalculation. Don't add, subtract or round here, or what's heard
// could differ from what's paid.
import ./arrears { Arrears }
import ./choices { Outcome }
import ./comparison { Change, Comparison }
import ./increases { Increase }
import ./money { Amount, Money }
import ./number_words
import ./pension { BreakTotals, SlicePension }
import ./recalculation { Recalculation }
import ./record { WeeklyHours }
import ./service
import ./speech

pub type Topic = summary | comparison | arrears | lump_sum | survivor | slices | slice | years

// A reader can pause between passages, or let the listener choose among them by topic.
pub data Passage { topic: Topic, sentences: List<Text> }

pub fn explain(found: Recalculation) -> List<Passage> {
  // The retiree hears slices called parts, and hears nothing of those without service.
  parts = found.pension.slices.filter(part => not part.earning.service.is_empty())

  var passages: List<Passage> = [summary(found)]
  if found.comparison is some(compared) { passages.push(about_comparison(found, compared)) }
  passages.append([
    about_arrears(found),
    about_lump_sum(found),
    about_survivor(found),
    about_parts(found, parts.size),
  ])
  for index, part in parts { passages.push(about_part(found, part, index + 1)) }
  if not found.arrears.years.is_empty() { passages.push(about_years(found)) }
  passages
}

// Puts each sentence on a line, with a blank line between passages.
pub fn text(passages: [Passage]) -> Text {
  passages.map(passage => passage.sentences.join("\n") + "\n").join("\n")
}

pub fn summary(found: Recalculation) -> Passage {
  Arrears { owed, arrears_paid, .. } = found.arrears
  interest = found.arrears.unpaid_interest()
  var said: List<Text> = [
    "Your pension has been worked out again from your corrected service record.",
    "These figures are as of {speech.date(found.as_of)}.",
  ]
  if found.pension.choices.lump_sum_outcome is :reopened {
    said.push("They include your new choice of lump sum.")
  }

  if found.pension.choices.survivor_outcome is :reopened {
    said.push("They include your new choice of pension for your survivor.")
  }

  if arrears_paid > 0 {
    said.push("The plan has already paid you {say(found, arrears_paid)} in arrears.")
  }

  match say_signed(found, owed) {
    :plus(sum) => {
      said.push("The plan owes you {sum}.")
      if 0 < interest <= owed {
        said.push("That includes interest of {say(found, interest)}.")
      }
    }
    :minus(sum) => {
      said.push("You have been overpaid by {sum}.")
      said.push("This calculation does not decide whether you must pay any of it back.")
    }
    :zero => said.push("Nothing is owed either way.")
  }

  said.push("Your corrected pension is {say(found, found.pension.now.pension)} a year.")
  said.push("That is {say(found, found.monthly)} a month.")
  said.append(about_breaks(found.pension.break_totals()))
  Passage { topic: :summary, sentences: said }
}

fn about_breaks(breaks: BreakTotals) -> List<Text> {
  if breaks.count == 0 { return [] }

  count = speech.count(breaks.count, "break", "breaks")
  days = speech.count(breaks.days, "day", "days")
  in_all = if breaks.count > 1 { " in all" } else { "" }
  [
    "Your corrected record has {count} in service, of {days}{in_all}.",
    "Days in a break earn no pension.",
  ]
}

fn about_comparison(found: Recalculation, compared: Comparison) -> Passage {
  var said: List<Text> = [
    "Here is what has changed.",
    "On your old record, your pension would now be {say(found, compared.old.pension)} a year.",
    match say_signed(found, compared.old.owed) {
      :plus(sum) => "On that record, you would be owed {sum}."
      :minus(sum) => "On that record, you would have been overpaid by {sum}."
      :zero => "On that record, nothing would be owed either way."
    },
  ]
  for correction in compared.corrections {
    from = speech.date(correction.from)
    if correction.from == correction.to {
      said.push("Your record was wrong on {from}.")
    } else {
      said.push("Your record was wrong from {from} to {speech.date(correction.to)}.")
    }

    said.push("It showed {work_at(found, correction.old_hours)}.")
    said.push("It should have shown {work_at(found, correction.hours)}.")
    said.append(about_change(found, "Putting that right", correction.change))
  }

  if compared.corrections.is_empty() { said.push("Your service was recorded correctly.") }
  if compared.new_choices is some(change) {
    said.append(about_change(found, "Choosing again", change))
  }

  if compared.arrears_payments is some(change) {
    said.append([
      "Those figures leave out the arrears that you have already been paid.",
      "With any interest they saved, they come to {say(found, -change.owed)} in the plan's favor.",
    ])
  }

  Passage { topic: :comparison, sentences: said }
}

fn work_at(found: Recalculation, hours: WeeklyHours) -> Text {
  if hours == 0 { return "no work" }
  if hours == found.full_time_hours { "full time" } else { "{speech.hours(hours)} a week" }
}

fn about_change(found: Recalculation, step: Str, change: Change) -> List<Text> {
  so_far = "So far, with any lump sum and interest, that comes to"
  [
    match say_signed(found, change.pension) {
      :plus(sum) => "{step} adds {sum} a year to your pension."
      :minus(sum) => "{step} takes {sum} a year off your pension."
      :zero => "{step} does not change your pension."
    },
    match say_signed(found, change.owed) {
      :plus(sum) => "{so_far} {sum} in your favor."
      :minus(sum) => "{so_far} {sum} in the plan's favor."
      :zero => "It makes no difference to what is owed."
    },
  ]
}

fn about_arrears(found: Recalculation) -> Passage {
  Arrears { total, arrears_paid, interest, .. } = found.arrears
  paid = found.arrears.paid_apart_from_arrears()
  scope = if arrears_paid > 0 { "Apart from arrears" } else { "In all" }
  var said: List<Text> = [
    "Here is how your payments add up.",
    "Your pension began on {speech.date(found.pension.start)}.",
    "In all, you should have been paid {say(found, total.due)}.",
    "{scope}, you were paid {say(found, paid)}.",
  ]
  match say_signed(found, found.arrears.shortfall_apart_from_arrears()) {
    :plus(sum) => said.push("So you were paid {sum} too little.")
    :minus(sum) => said.push("So you were paid {sum} too much.")
    :zero => {}
  }

  if interest == 0 {
    said.push("There is no interest to add.")
  } else {
    said.push("Interest on the money you had to wait for comes to {say(found, interest)}.")
  }

  if arrears_paid > 0 {
    said.push("You have been paid {say(found, arrears_paid)} in arrears.")
  }

  if arrears_paid > 0 or interest > 0 { said.push(about_balance(found)) }
  Passage { topic: :arrears, sentences: said }
}

// What's left after the last sum that was told, which is any arrears, or else the interest.
fn about_balance(found: Recalculation) -> Text {
  follows_arrears = found.arrears.arrears_paid > 0
  match say_signed(found, found.arrears.owed) {
    :plus(sum) if follows_arrears => "That leaves you owed {sum}."
    :plus(sum) => "With that interest, you are owed {sum}."
    :minus(sum) if follows_arrears => "That leaves you overpaid by {sum}."
    :minus(sum) => "That interest brings the overpayment down to {sum}."
    :zero if follows_arrears => "That leaves nothing owed either way."
    :zero => "That interest cancels the overpayment."
  }
}

fn about_lump_sum(found: Recalculation) -> Passage {
  choices = found.pension.choices
  var said: List<Text> = ["Next is your lump sum."]
  said.append(about_request(choices.lump_sum_outcome))
  if choices.lump_sum_outcome is :above_limit { said.push(about_most(found)) }
  said.push(about_choice_in_force(choices.lump_sum_outcome))
  said.push(match choices.lump_sum {
    :no_cash => "You chose not to take a lump sum."
    :cash(_) => "You chose a fixed sum of cash."
    :percent(percent) => "You chose to give up {speech.percent(percent)} of your pension for cash."
  })

  account = found.arrears.lump_sum
  if account.due > 0 {
    said.push("Your lump sum comes to {say(found, account.due)}.")
  }

  if account.due > 0 or account.paid > 0 {
    said.push("As a lump sum, you were paid {say(found, account.paid)}.")
  }

  Passage { topic: :lump_sum, sentences: said }
}

fn about_most(found: Recalculation) -> Text {
  match found.pension.choices.lump_sum_most {
    some(:percent(percent)) =>
      "The most you may give up for cash is {speech.percent(percent)} of your pension."
    some(:cash(cash)) => "The most cash you may take is {say(found, cash)}."
    some(:no_cash) | none => panic("a request above the limit has a most, in cash or as a percent")
  }
}

fn about_survivor(found: Recalculation) -> Passage {
  option = found.pension.choices.survivor
  outcome = found.pension.choices.survivor_outcome
  var said: List<Text> = ["Next is the pension for your survivor, if you die before them."]
  said.append(about_request(outcome))
  said.push(about_choice_in_force(outcome))
  if option.share == 0 {
    said.push("You chose to leave no survivor's pension.")
  } else {
    said.push("Your survivor's share is {speech.percent(option.share)}.")
    said.push("It is a share of the pension you would have had without giving any up.")
    said.push(
      "At present, your survivor would get {say(found, found.pension.now.survivor)} a year."
    )
  }

  if option.cost > 0 {
    said.push("This choice costs you {speech.percent(option.cost)} of your pension.")
  }

  Passage { topic: :survivor, sentences: said }
}

fn about_request(outcome: Outcome) -> List<Text> {
  match outcome {
    :unchanged => []
    :reopened => ["The plan let you choose again."]
    :change_denied => ["You asked to change your choice, but the plan does not allow that."]
    :above_limit => ["You asked to change your choice, but that is more than the plan allows."]
  }
}

fn about_choice_in_force(outcome: Outcome) -> Text {
  match outcome {
    :reopened => "Your new choice applies from the day your pension began."
    :unchanged | :change_denied | :above_limit => "Your original choice stands."
  }
}

fn about_parts(found: Recalculation, count: Size) -> Passage {
  if count == 0 {
    return Passage { topic: :slices, sentences: ["Your corrected record shows no service."] }
  }

  var said: List<Text> = ["Your pension has {speech.count(count, "part", "parts")}."]
  if count > 1 {
    said.push("Each part was earned in a different period, and has its own rules.")
  }

  said.push("Your pension is based on full-time pay of {say(found, found.final_pay)} a year.")
  said.push("Full time is {speech.hours(found.full_time_hours)} a week.")
  Passage { topic: :slices, sentences: said }
}

fn about_part(found: Recalculation, part: SlicePension, number: Size) -> Passage {
  earning = part.earning
  var said: List<Text> = ["Here is part {number_words.text(number)}."]
  for spell in service.joined(earning.service) {
    said.push("You worked from {speech.date(spell.from)} to {speech.date(spell.to)}.")
    said.push(
      if spell.hours == found.full_time_hours {
        "That was full time."
      } else {
        "That was part time, at {speech.hours(spell.hours)} a week."
      }
    )
  }

  said.push("This part covers {speech.count(earning.days, "calendar day", "calendar days")}.")
  said.push("It earned you {say(found, earning.earned)} a year.")
  if earning.early_percent > 0 {
    said.push("You took it {speech.count(earning.months_early, "month", "months")} early.")
    said.push("So it is reduced by {speech.percent(earning.early_percent)}.")
    said.push("That takes off {say(found, earning.early_reduction)} a year.")
  }

  if part.given_up_for_survivor > 0 {
    said.push(
      "Providing for your survivor takes off {say(found, part.given_up_for_survivor)} a year."
    )
  }

  if part.given_up_for_cash > 0 {
    said.push("Your lump sum takes off {say(found, part.given_up_for_cash)} a year.")
  }

  said.push("So this part began at {say(found, part.at_start.pension)} a year.")
  if part.increases.is_empty() {
    said.push("It has had no increases.")
  } else {
    for run in part.increases.chunks_by(increase => increase.percent) {
      said.push(about_increases(run))
    }

    said.push("This part is now {say(found, part.now.pension)} a year.")
  }

  Passage { topic: :slice, sentences: said }
}

// `run` is one or more years in a row that had the same increase.
fn about_increases(run: [Increase]) -> Text {
  first = speech.year(run[0].on.year)
  last = speech.year(run[run.size - 1].on.year)
  when = if run.size == 1 { "In {first}" } else { "Each year from {first} through {last}" }
  if run[0].percent == 0 {
    "{when}, it did not rise."
  } else {
    "{when}, it rose by {speech.percent(run[0].percent)}."
  }
}

fn about_years(found: Recalculation) -> Passage {
  var said: List<Text> = ["Last, here are your monthly payments, added up for each year."]
  for account in found.arrears.years {
    said.push("In {speech.year(account.year)}, you were due {say(found, account.due)}.")
    said.push("That year, you were paid {say(found, account.paid)}.")
  }

  Passage { topic: :years, sentences: said }
}

fn say(found: Recalculation, amount: Amount) -> Text { speech.amount(amount, found.currency) }

// A sum that may go either way. The words have no sign, so each way needs its own sentence.
type Signed = plus(Text) | minus(Text) | zero

fn say_signed(found: Recalculation, sum: Money) -> Signed {
  if sum == 0 { return :zero }
  if sum > 0 { :plus(say(found, sum)) } else { :minus(say(found, -sum)) }
}
