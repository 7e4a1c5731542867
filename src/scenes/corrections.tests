// Given the old service too, what was wrong and what each step to the corrected case is worth.
import server/scenarios { CommandResult }
import ../../put_right { Change, Comparison, Correction, Figures, Money, Spell, WeeklyHours }
import ../main {
  compared, example_explanation, figures, next_month, printed_json, run_changed, second_passage,
  today, with_tool,
}
import ../random_cases { later }
import ../samples { day, spell }
import ./edits {
  asking_for, at_fifteen_hours, example_spells, first_recorded, paying, paying_arrears_twice,
  reopening_both, with_original_cash,
}

pub fn change(pension: Money, survivor: Money, lump_sum: Money, owed: Money) -> Change {
  Change { pension, survivor, lump_sum, owed }
}

pub fn correction(
  from: Str,
  to: Str,
  old_hours: WeeklyHours,
  hours: WeeklyHours,
  worth: Change,
) -> Correction {
  Correction { from: day(from), to: day(to), old_hours, hours, change: worth }
}

const from_fifteen_hours = Comparison {
  old: Figures { pension: 10_366.4, survivor: 6479.01, lump_sum: 34_794.49, owed: 0 },
  corrections: [
    correction("1995-09-01", "2006-08-31", 15, 22.5, change(887.6, 554.76, 3102.61, 7886.17)),
  ],
}

const from_fifteen_hours_heard = """
  Here is what has changed.
  On your old record, your pension would now be ten thousand three hundred and sixty-six pounds and forty pence a year.
  On that record, nothing would be owed either way.
  Your record was wrong from the first of September nineteen ninety-five to the thirty-first of August two thousand and six.
  It showed fifteen hours a week.
  It should have shown twenty-two point five hours a week.
  Putting that right adds eight hundred and eighty-seven pounds and sixty pence a year to your pension.
  So far, with any lump sum and interest, that comes to seven thousand eight hundred and eighty-six pounds and seventeen pence in your favor.
  """

const with_four_mistakes = first_recorded([
  spell("1988-09-04", "1995-08-31", 37.5),
  spell("1995-09-01", "1999-12-31", 15),
  spell("2002-01-01", "2006-08-31", 30),
  spell("2006-09-01", "2022-06-30", 37.5),
])

test "one correction may cross three slices, and the JSON gains only its comparison"
    with scenarios {
  with_tool(() => {
    expect printed_json([at_fifteen_hours])
      == printed_json([]).trim_suffix("}")
        + `,"comparison":{`
        + `"old":{"pension":10366.40,"survivor":6479.01,"lump_sum":34794.49,"owed":0.00},`
        + `"corrections":[{"from":"1995-09-01","to":"2006-08-31","old_hours":15.00,"hours":22.50,`
        + `"change":{"pension":887.60,"survivor":554.76,"lump_sum":3102.61,"owed":7886.17}}]}}`
    expect not printed_json([]).contains("comparison")
  })
}

test "with the old service, the example's explanation gains a second passage" with scenarios {
  with_tool(() => {
    (summary, _) = example_explanation.cut_text("\n\n")
    stdout = example_explanation.replace(summary, "{summary}\n\n{from_fifteen_hours_heard}")
    expect run_changed(today, [at_fifteen_hours]) == CommandResult { stdout }
    expect run_changed(today, [at_fifteen_hours], "summary").stdout == "{summary}\n"
  })
}

test "the old spells may be cut anywhere, and listed newest first" with scenarios {
  with_tool(() => {
    recut = first_recorded([
      spell("2006-09-01", "2022-06-30", 37.5),
      spell("2000-01-01", "2006-08-31", 15),
      spell("1995-09-01", "1999-12-31", 15),
      spell("1988-09-05", "1995-08-31", 37.5),
    ])
    for show in ["explanation", "json"] {
      expect run_changed(today, [recut], show) == run_changed(today, [at_fifteen_hours], show)
    }
  })
}

test "corrections are made oldest first, and each may go either way" with scenarios {
  with_tool(() => {
    expect compared([with_four_mistakes]) == Comparison {
      old: Figures { pension: 10_803.39, survivor: 6752.14, lump_sum: 36_328.27, owed: 3887.25 },
      corrections: [
        correction("1988-09-04", "1988-09-04", 37.5, 0, change(-0.89, -0.55, -2.64, -7.31)),
        correction("1995-09-01", "1999-12-31", 15, 22.5, change(333.37, 208.34, 1133.52, 2939.38)),
        correction("2000-01-01", "2001-12-31", 0, 22.5, change(504.28, 315.17, 1805.12, 4510.1)),
        correction(
          "2002-01-01",
          "2006-08-31",
          30,
          22.5,
          change(-386.15, -241.33, -1367.17, -3443.25),
        ),
      ],
    }
  })
}

test "a day that wasn't worked is heard as a loss" with scenarios {
  with_tool(() => {
    expect second_passage([with_four_mistakes]).lines()[3..8].join("\n") == """
      Your record was wrong on the fourth of September nineteen eighty-eight.
      It showed full time.
      It should have shown no work.
      Putting that right takes eighty-nine pence a year off your pension.
      So far, with any lump sum and interest, that comes to seven pounds and thirty-one pence in the plan's favor.
      """
  })
}

test "a missed payment is owed on the old record too, and isn't a correction" with scenarios {
  with_tool(() => {
    changes = [at_fifteen_hours, (`{"on": "2026-01-28", "amount": 847.29},`, "")]
    expect compared(changes) == Comparison {
      ..from_fifteen_hours,
      old: Figures { ..from_fifteen_hours.old, owed: 879.32 },
    }

    expect figures(today, changes).arrears.owed == 8765.49
  })
}

test "a correction doesn't change a lump sum that was chosen as cash" with scenarios {
  with_tool(() => {
    found = compared([at_fifteen_hours, with_original_cash])
    expect found.old == from_fifteen_hours.old
    expect found.corrections.map(made => made.change) == [change(1117.95, 554.76, 0, 5276.38)]
  })
}

test "an old service that was right has no corrections" with scenarios {
  with_tool(() => {
    expect compared([first_recorded(example_spells(22.5))]) == Comparison {
      old: Figures { pension: 11_254, survivor: 7033.77, lump_sum: 37_897.1, owed: 7886.17 },
      corrections: [],
    }

    expect second_passage([first_recorded(example_spells(22.5))]).lines()[3..]
      == ["Your service was recorded correctly."]
  })
}

test "if no service was recorded, each spell is a correction" with scenarios {
  with_tool(() => {
    found = compared([first_recorded([])])
    expect found.old == Figures { pension: 0, survivor: 0, lump_sum: 0, owed: -79_861.27 }
    expect found.corrections.map(made => Spell { from: made.from, to: made.to, hours: made.hours })
      == example_spells(22.5)
    expect found.corrections.map(made => made.change.pension) == [2263.78, 2662.8, 6327.42]
    expect found.corrections.map(made => made.change.owed) == [16_978.5, 20_721.68, 50_047.26]
    expect second_passage([first_recorded([])]).lines()[1..3].join("\n") == """
      On your old record, your pension would now be zero pounds a year.
      On that record, you would have been overpaid by seventy-nine thousand eight hundred and sixty-one pounds and twenty-seven pence.
      """
  })
}

test "574 weeks that were wrong in turn are 574 corrections" with scenarios {
  with_tool(() => {
    weeks = List.filled_by(574, week => Spell {
      from: later(day("1995-09-01"), 7 * week),
      to: later(day("1995-09-07"), 7 * week),
      hours: if week % 2 == 0 { 15 } else { 16 },
    })

    found = compared([first_recorded(example_spells(15).filter(each => each.hours != 15) + weeks)])
    expect (found.old.pension, found.old.owed, found.corrections.size) == (10_425.59, 525.83, 574)
    expect found.corrections[1]
      == correction("1995-09-08", "1995-09-14", 16, 22.5, change(1.08, 0.67, 3.24, 9.21))
  })
}

test "new choices are a step after the corrections, and a denied request is no step"
    with scenarios {
  with_tool(() => {
    more_cash = [at_fifteen_hours, asking_for(`{"percent": 25}`)]
    expect compared(more_cash)
      == Comparison { ..from_fifteen_hours, new_choices: change(-703.37, 0, 9474.16, 7969.18) }
    expect figures(today, more_cash).arrears.owed == 15_855.35
    expect compared([at_fifteen_hours, asking_for(`{"percent": 30}`)]) == from_fifteen_hours
    expect compared([at_fifteen_hours, reopening_both]) == Comparison {
      ..from_fifteen_hours,
      new_choices: change(-675.22, 3516.86, -2273.88, -5939.06),
    }
  })
}

test "new choices are heard after the corrections, and a denied request isn't heard as one"
    with scenarios {
  with_tool(() => {
    expect second_passage([at_fifteen_hours, asking_for(`{"percent": 25}`)]) == """
      {from_fifteen_hours_heard}
      Choosing again takes seven hundred and three pounds and thirty-seven pence a year off your pension.
      So far, with any lump sum and interest, that comes to seven thousand nine hundred and sixty-nine pounds and eighteen pence in your favor.
      """
    expect second_passage([at_fifteen_hours, asking_for(`{"percent": 30}`)])
      == from_fifteen_hours_heard
  })
}

test "the old record and its corrections leave out the arrears, which are the last step"
    with scenarios {
  with_tool(() => {
    squared = [at_fifteen_hours, paying(today, 7886.17, :arrears)]
    expect compared(squared)
      == Comparison { ..from_fifteen_hours, arrears_payments: change(0, 0, 0, -7886.17) }
    expect second_passage(squared) == """
      {from_fifteen_hours_heard}
      Those figures leave out the arrears that you have already been paid.
      With any interest they saved, they come to seven thousand eight hundred and eighty-six pounds and seventeen pence in the plan's favor.
      """

    // These brought the interest down from 978.87 to 892.18.
    expect compared(paying_arrears_twice + [at_fifteen_hours])
      == Comparison { ..from_fifteen_hours, arrears_payments: change(0, 0, 0, -5086.69) }
    expect compared(squared + [asking_for(`{"percent": 25}`)])
      == Comparison { ..compared(squared), new_choices: change(-703.37, 0, 9474.16, 7969.18) }

    expect printed_json([at_fifteen_hours, paying(today, 0, :arrears)])
      == printed_json([at_fifteen_hours])
  })
}

test "new choices and arrears are steps even if there's no correction" with scenarios {
  with_tool(() => {
    changes = [first_recorded(example_spells(22.5)), paying("2026-06-15", 1000, :arrears)]
    found = compared(changes + [reopening_both])
    expect (found.old.owed, found.corrections.size) == (7886.17, 0)
    expect (found.new_choices?.owed, found.arrears_payments?.owed) == (-5939.06, -1022.69)
    expect figures(today, changes + [reopening_both]).arrears.owed == 924.42

    expect compared(changes) == Comparison { ..found, new_choices: none }
    expect figures(today, changes).arrears.owed == 6863.48
  })
}

test "the changes add up to what's owed after interest has been paid" with scenarios {
  with_tool(() => {
    found = figures(next_month, [at_fifteen_hours, paying(today, 7886.17, :arrears)])
    steps = found.comparison else panic("the record has an old service")
    expect steps.old.owed == 866.71
    expect steps.corrections.map(made => made.change.owed) == [7998.22]
    expect (steps.arrears_payments?.owed, found.arrears.owed) == (-7924.02, 940.91)
  })
}
