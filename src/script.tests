// All that a retiree should hear, in order, with when each sentence is to be said. Figures are in
// digits, as the listener writes them down, and $ stands for the plan's currency.
//
// What the retiree chose, asked for and was paid is taken from the case itself, so the explanation
// can't agree with this by sharing a slip in the Recalculation.
import ./comparison { Change, Comparison }
import ./increases { Increase }
import ./listener { digits }
import ./model
import ./money { Money }
import ./pension { SlicePension }
import ./random_cases { Case }
import ./recalculation { Recalculation }
import ./record { LumpSum, PaymentKind, WeeklyHours }

type Line = Text?

// Returns the sentences of each passage.
pub fn passages(given: Case, found: Recalculation) -> List<List<Text>> {
  parts = found.pension.slices.filter(part => part.earning.days > 0)
  var script: List<List<Line>> = [
    summary(given, found),
    arrears(given, found),
    lump_sum(given, found),
    survivor(given, found),
    overview(given, parts.size),
  ]
  if found.comparison is some(compared) { script.insert(1, what_changed(given, compared)) }
  for index, part in parts { script.push(one_part(given, part, index + 1)) }
  if not found.arrears.years.is_empty() { script.push(years(found)) }
  script.map(lines => lines.filter_map(line => line))
}

fn when(is_said: Bool, sentence: Str) -> Line {
  if is_said { copy sentence } else { none }
}

fn paid_as(kind: PaymentKind, given: Case) -> Money {
  given.record.payments.filter(payment => payment.kind == kind).sum(payment => payment.amount)
}

fn summary(given: Case, found: Recalculation) -> List<Line> {
  arrears_paid = paid_as(:arrears, given)
  owed = found.arrears.owed
  interest = found.arrears.interest - found.arrears.interest_paid
  breaks = model.breaks_in(given)
  missing = counted(breaks.sum(), "day")
  [
    "Your pension has been worked out again from your corrected service record.",
    "These figures are as of {given.as_of}.",
    when(has_new_lump_sum(given), "They include your new choice of lump sum."),
    when(has_new_survivor(given), "They include your new choice of pension for your survivor."),
    when(arrears_paid > 0, "The plan has already paid you ${arrears_paid} in arrears."),
    when(owed > 0, "The plan owes you ${owed}."),
    when(0 < interest <= owed, "That includes interest of ${interest}."),
    when(owed < 0, "You have been overpaid by ${-owed}."),
    when(owed < 0, "This calculation does not decide whether you must pay any of it back."),
    when(owed == 0, "Nothing is owed either way."),
    "Your corrected pension is ${found.pension.now.pension} a year.",
    "That is ${found.monthly} a month.",
    when(breaks.size == 1, "Your corrected record has 1 break in service, of {missing}."),
    when(
      breaks.size > 1,
      "Your corrected record has {breaks.size} breaks in service, of {missing} in all.",
    ),
    when(breaks.size > 0, "Days in a break earn no pension."),
  ]
}

fn what_changed(given: Case, compared: Comparison) -> List<Line> {
  owed = compared.old.owed
  var lines: List<Line> = [
    "Here is what has changed.",
    "On your old record, your pension would now be ${compared.old.pension} a year.",
    when(owed > 0, "On that record, you would be owed ${owed}."),
    when(owed < 0, "On that record, you would have been overpaid by ${-owed}."),
    when(owed == 0, "On that record, nothing would be owed either way."),
  ]
  wrong = model.mistakes_in(given)
  for at, mistake in wrong {
    lines.append([
      when(mistake.from < mistake.to, "Your record was wrong from {mistake.from} to {mistake.to}."),
      when(mistake.from == mistake.to, "Your record was wrong on {mistake.from}."),
      "It showed {work(given, mistake.old_hours)}.",
      "It should have shown {work(given, mistake.hours)}.",
    ])
    lines.append(worth("Putting that right", compared.corrections[at].change))
  }

  lines.push(when(wrong.is_empty(), "Your service was recorded correctly."))
  if compared.new_choices is some(change) { lines.append(worth("Choosing again", change)) }
  if paid_as(:arrears, given) > 0 {
    change = compared.arrears_payments else panic("arrears that were paid are a step")
    lines.append([
      "Those figures leave out the arrears that you have already been paid.",
      "With any interest they saved, they come to ${-change.owed} in the plan's favor.",
    ])
  }

  lines
}

fn work(given: Case, hours: WeeklyHours) -> Text {
  if 0 < hours < given.record.full_time_hours { return "{counted(hours, "hour")} a week" }
  if hours > 0 { "full time" } else { "no work" }
}

fn worth(step: Str, change: Change) -> List<Line> {
  Change { pension, owed, .. } = change
  [
    when(pension > 0, "{step} adds ${pension} a year to your pension."),
    when(pension < 0, "{step} takes ${-pension} a year off your pension."),
    when(pension == 0, "{step} does not change your pension."),
    when(owed > 0, "So far, with any lump sum and interest, that comes to ${owed} in your favor."),
    when(
      owed < 0,
      "So far, with any lump sum and interest, that comes to ${-owed} in the plan's favor.",
    ),
    when(owed == 0, "It makes no difference to what is owed."),
  ]
}

fn arrears(given: Case, found: Recalculation) -> List<Line> {
  due = found.arrears.total.due
  paid = paid_as(:pension, given) + paid_as(:lump_sum, given)
  arrears_paid = paid_as(:arrears, given)
  owed = found.arrears.owed
  interest = found.arrears.interest
  lines: List<Line> = [
    "Here is how your payments add up.",
    "Your pension began on {given.record.pension_start}.",
    "In all, you should have been paid ${due}.",
    when(arrears_paid == 0, "In all, you were paid ${paid}."),
    when(arrears_paid > 0, "Apart from arrears, you were paid ${paid}."),
    when(paid < due, "So you were paid ${due - paid} too little."),
    when(paid > due, "So you were paid ${paid - due} too much."),
    when(interest == 0, "There is no interest to add."),
    when(interest > 0, "Interest on the money you had to wait for comes to ${interest}."),
  ]
  if arrears_paid > 0 {
    return lines + [
      "You have been paid ${arrears_paid} in arrears.",
      when(owed > 0, "That leaves you owed ${owed}."),
      when(owed < 0, "That leaves you overpaid by ${-owed}."),
      when(owed == 0, "That leaves nothing owed either way."),
    ]
  }

  lines + [
    when(interest > 0 and owed > 0, "With that interest, you are owed ${owed}."),
    when(interest > 0 and owed < 0, "That interest brings the overpayment down to ${-owed}."),
    when(interest > 0 and owed == 0, "That interest cancels the overpayment."),
  ]
}

fn outcome(has_asked: Bool, is_allowed: Bool) -> List<Line> {
  [
    when(has_asked and is_allowed, "The plan let you choose again."),
    when(has_asked and is_allowed, "Your new choice applies from the day your pension began."),
    when(
      has_asked and not is_allowed,
      "You asked to change your choice, but the plan does not allow that.",
    ),
    when(not has_asked or not is_allowed, "Your original choice stands."),
  ]
}

fn above_limit(most: LumpSum) -> List<Line> {
  [
    "You asked to change your choice, but that is more than the plan allows.",
    match most {
      :percent(percent) =>
        "The most you may give up for cash is {digits(percent)} percent of your pension."
      :cash(cash) => "The most cash you may take is ${cash}."
      :no_cash => panic("the most is in the form of the request")
    },
    "Your original choice stands.",
  ]
}

fn takes_cash(choice: LumpSum) -> Bool {
  choice is :cash(cash) and cash > 0 or choice is :percent(percent) and percent > 0
}

fn asks_for_other_lump_sum(given: Case) -> Bool {
  original = given.record.original_choices.lump_sum
  wanted = given.record.requested_changes.lump_sum else original
  wanted != original and (takes_cash(wanted) or takes_cash(original))
}

fn has_new_lump_sum(given: Case) -> Bool {
  given.plan.may_reopen.lump_sum
    and asks_for_other_lump_sum(given)
    and model.figures(given)?.lump_sum_most is none
}

fn has_new_survivor(given: Case) -> Bool {
  given.plan.may_reopen.survivor
    and given.record.requested_changes.survivor is some(wanted)
    and wanted != given.record.original_choices.survivor
}

fn lump_sum(given: Case, found: Recalculation) -> List<Line> {
  original = given.record.original_choices.lump_sum
  wanted = given.record.requested_changes.lump_sum else original
  has_asked = asks_for_other_lump_sum(given)
  most = if has_asked { model.figures(given)?.lump_sum_most } else { none }
  choice = if given.plan.may_reopen.lump_sum and most is none { wanted } else { original }
  due = found.pension.lump_sum
  paid = paid_as(:lump_sum, given)

  var lines: List<Line> = ["Next is your lump sum."]
  lines.append(match most {
    some(allowed) => above_limit(allowed)
    none => outcome(has_asked, given.plan.may_reopen.lump_sum)
  })

  if choice is :percent(percent) and percent > 0 {
    lines.push("You chose to give up {digits(percent)} percent of your pension for cash.")
  }

  lines + [
    when(not takes_cash(choice), "You chose not to take a lump sum."),
    when(choice is :cash(cash) and cash > 0, "You chose a fixed sum of cash."),
    when(due > 0, "Your lump sum comes to ${due}."),
    when(due > 0 or paid > 0, "As a lump sum, you were paid ${paid}."),
  ]
}

fn survivor(given: Case, found: Recalculation) -> List<Line> {
  original = given.record.original_choices.survivor
  wanted = given.record.requested_changes.survivor else original
  name = if given.plan.may_reopen.survivor { wanted } else { original }
  option = given.plan.survivor_options.filter(option => option.name == name)[0]
  yearly = found.pension.slices.sum(part => part.now.survivor)

  var lines: List<Line> = ["Next is the pension for your survivor, if you die before them."]
  lines.append(outcome(wanted != original, given.plan.may_reopen.survivor))
  lines + [
    when(option.share == 0, "You chose to leave no survivor's pension."),
    when(option.share > 0, "Your survivor's share is {digits(option.share)} percent."),
    when(
      option.share > 0,
      "It is a share of the pension you would have had without giving any up.",
    ),
    when(option.share > 0, "At present, your survivor would get ${yearly} a year."),
    when(option.cost > 0, "This choice costs you {digits(option.cost)} percent of your pension."),
  ]
}

fn overview(given: Case, parts: Int) -> List<Line> {
  [
    when(parts == 0, "Your corrected record shows no service."),
    when(parts > 0, "Your pension has {counted(parts, "part")}."),
    when(parts > 1, "Each part was earned in a different period, and has its own rules."),
    when(parts > 0, "Your pension is based on full-time pay of ${given.record.final_pay} a year."),
    when(parts > 0, "Full time is {counted(given.record.full_time_hours, "hour")} a week."),
  ]
}

fn one_part(given: Case, part: SlicePension, number: Int) -> List<Line> {
  earning = part.earning
  var lines: List<Line> = ["Here is part {number}."]
  for spell in model.runs_in(given, part.from) {
    is_part_time = spell.hours < given.record.full_time_hours
    lines.append([
      "You worked from {spell.from} to {spell.to}.",
      when(not is_part_time, "That was full time."),
      when(is_part_time, "That was part time, at {counted(spell.hours, "hour")} a week."),
    ])
  }

  is_reduced = earning.early_percent > 0
  for_survivor = part.given_up_for_survivor
  for_cash = part.given_up_for_cash
  lines.append([
    "This part covers {counted(earning.days, "calendar day")}.",
    "It earned you ${earning.earned} a year.",
    when(is_reduced, "You took it {counted(earning.months_early, "month")} early."),
    when(is_reduced, "So it is reduced by {digits(earning.early_percent)} percent."),
    when(is_reduced, "That takes off ${earning.early_reduction} a year."),
    when(for_survivor > 0, "Providing for your survivor takes off ${for_survivor} a year."),
    when(for_cash > 0, "Your lump sum takes off ${for_cash} a year."),
    "So this part began at ${part.at_start.pension} a year.",
    when(part.increases.is_empty(), "It has had no increases."),
  ])
  lines
    + rises(part.increases)
    + [when(not part.increases.is_empty(), "This part is now ${part.now.pension} a year.")]
}

// Years in a row with the same increase share a sentence.
fn rises(increases: [Increase]) -> List<Line> {
  var lines = List<Line>(), first = 0
  for last, increase in increases {
    if increases.get(last + 1)?.percent == increase.percent { continue }
    year = increase.on.year
    span = if first == last {
      "In {year}"
    } else {
      "Each year from {increases[first].on.year} through {year}"
    }

    lines.push(when(increase.percent == 0, "{span}, it did not rise."))
    lines.push(when(increase.percent > 0, "{span}, it rose by {digits(increase.percent)} percent."))
    first = last + 1
  }

  lines
}

fn years(found: Recalculation) -> List<Line> {
  var lines: List<Line> = ["Last, here are your monthly payments, added up for each year."]
  for account in found.arrears.years {
    lines.push("In {account.year}, you were due ${account.due}.")
    lines.push("That year, you were paid ${account.paid}.")
  }

  lines
}

fn counted<T: Shown>(number: T, noun: Str) -> Text {
  if digits(number) == "1" { "1 {noun}" } else { "{digits(number)} {noun}s" }
}
