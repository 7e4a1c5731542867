// Payments of arrears, and the interest that they save and pay.
import server/scenarios { CommandResult }
import ../../put_right { Arrears, PaymentKind }
import ../main {
  example_explanation, figures, next_month, printed_json, run_changed, second_passage, summary_of,
  today, with_tool,
}
import ./edits { paying, paying_arrears_twice }

const squared_summary = """
  Your pension has been worked out again from your corrected service record.
  These figures are as of the eighth of January twenty twenty-seven.
  The plan has already paid you seven thousand eight hundred and eighty-six pounds and seventeen pence in arrears.
  Nothing is owed either way.
  Your corrected pension is eleven thousand two hundred and fifty-four pounds a year.
  That is nine hundred and thirty-seven pounds and eighty-three pence a month.
  """

const up_to_the_interest = """
  Here is how your payments add up.
  Your pension began on the first of July twenty twenty-two.
  In all, you should have been paid eighty-six thousand seven hundred and sixty-eight pounds and fifty-seven pence.
  Apart from arrears, you were paid seventy-nine thousand eight hundred and sixty-one pounds and twenty-seven pence.
  So you were paid six thousand nine hundred and seven pounds and thirty pence too little.
  """

test "paying the arrears squares the case, and is in no other account" with scenarios {
  with_tool(() => {
    changes = [paying(today, 7886.17, :arrears)]
    found = figures(today, changes).arrears
    expect found is Arrears { shortfall: -978.87, interest: 978.87, owed: 0, .. }
    expect (found.total.paid, found.lump_sum.paid) == (87_747.44, 34_794.49)
    expect found.years == figures(today, []).arrears.years
    expect found.years.last()?.year == 2026
    expect printed_json(changes).contains(`"arrears_paid":7886.17,`)
  })
}

test "a retiree whose arrears were paid hears that, and not that it was too much" with scenarios {
  with_tool(() => {
    others = example_explanation.split_text("\n\n").list()[2..].join("\n\n")
    expect run_changed(today, [paying(today, 7886.17, :arrears)]).stdout == """
      {squared_summary}

      {up_to_the_interest}
      Interest on the money you had to wait for comes to nine hundred and seventy-eight pounds and eighty-seven pence.
      You have been paid seven thousand eight hundred and eighty-six pounds and seventeen pence in arrears.
      That leaves nothing owed either way.

      {others}
      """
  })
}

test "too much in arrears is heard as an overpayment" with scenarios {
  with_tool(() => {
    changes = [paying(today, 8000, :arrears)]
    expect figures(today, changes).arrears.owed == -113.83
    expect run_changed(today, changes, "summary").stdout.lines()[2..5].join("\n") == """
      The plan has already paid you eight thousand pounds in arrears.
      You have been overpaid by one hundred and thirteen pounds and eighty-three pence.
      This calculation does not decide whether you must pay any of it back.
      """
    expect second_passage(changes) == """
      {up_to_the_interest}
      Interest on the money you had to wait for comes to nine hundred and seventy-eight pounds and eighty-seven pence.
      You have been paid eight thousand pounds in arrears.
      That leaves you overpaid by one hundred and thirteen pounds and eighty-three pence.
      """
  })
}

test "if the other payments were right, the arrears are all overpaid" with scenarios {
  with_tool(() => {
    expect second_passage([("22.5", "15"), paying(today, 100, :arrears)]).lines()[3..].join("\n")
      == """
        Apart from arrears, you were paid seventy-nine thousand eight hundred and sixty-one pounds and twenty-seven pence.
        There is no interest to add.
        You have been paid one hundred pounds in arrears.
        That leaves you overpaid by one hundred pounds.
        """
  })
}

test "each payment of arrears stops the interest on that much" with scenarios {
  with_tool(() => {
    found = figures(today, paying_arrears_twice).arrears
    expect found
      is Arrears { arrears_paid: 5000, shortfall: 1907.3, interest: 892.18, owed: 2799.48, .. }
    expect found.years.last().map(account => (account.year, account.paid)) == (2026, 10_316.7)
    expect second_passage(paying_arrears_twice) == """
      {up_to_the_interest}
      Interest on the money you had to wait for comes to eight hundred and ninety-two pounds and eighteen pence.
      You have been paid five thousand pounds in arrears.
      That leaves you owed two thousand seven hundred and ninety-nine pounds and forty-eight pence.
      """
  })
}

test "with no arrears paid, or a payment of zero, the example is as it was" with scenarios {
  with_tool(() => {
    expect printed_json([]).contains(`"arrears_paid":0.00,`)
    expect printed_json([paying(today, 0, :arrears)]) == printed_json([])
    expect run_changed(today, [paying(today, 0, :arrears)])
      == CommandResult { stdout: example_explanation }
  })
}

test "once the arrears are paid, a new shortfall earns interest" with scenarios {
  with_tool(() => {
    for kind in [PaymentKind.arrears, :lump_sum] {
      changes = [paying(today, 7886.17, kind)]
      expect figures(today, changes).arrears is Arrears { interest_paid: 978.87, owed: 0, .. }
      expect figures(next_month, changes).arrears
        is Arrears { shortfall: -41.04, interest: 981.95, interest_paid: 978.87, owed: 940.91, .. }
      expect summary_of(next_month, changes)
        .contains("That includes interest of three pounds and eight pence.")
    }
  })
}

test "a monthly payment never pays interest" with scenarios {
  with_tool(() => {
    expect figures(next_month, [paying(today, 7886.17)]).arrears
      is Arrears { interest_paid: 0, owed: 937.83, .. }
  })
}

test "arrears may pay some of the interest, or all of it with some left over" with scenarios {
  with_tool(() => {
    expect figures(next_month, [paying(today, 7000, :arrears)]).arrears
      is Arrears { interest: 981.95, interest_paid: 92.7, owed: 1827.08, .. }
    expect summary_of(next_month, [paying(today, 7000, :arrears)]).contains(
      "That includes interest of eight hundred and eighty-nine pounds and twenty-five pence."
    )

    expect figures(next_month, [paying(today, 8000, :arrears)]).arrears
      is Arrears { interest: 981.58, interest_paid: 978.87, owed: 826.71, .. }
    expect summary_of(next_month, [paying(today, 8000, :arrears)])
      .contains("That includes interest of two pounds and seventy-one pence.")
  })
}

test "arrears that pay just the shortfall leave all the interest owed" with scenarios {
  with_tool(() => {
    changes = [paying(today, 6907.3, :arrears)]
    expect figures("2027-01-27", changes).arrears
      is Arrears { shortfall: 0, interest_paid: 0, owed: 978.87, .. }
    expect summary_of("2027-01-27", changes).lines()[3..5] == [
      "The plan owes you nine hundred and seventy-eight pounds and eighty-seven pence.",
      "That includes interest of nine hundred and seventy-eight pounds and eighty-seven pence.",
    ]
  })
}

test "a lump sum that pays the interest is heard as too much, which the interest cancels"
    with scenarios {
  with_tool(() => {
    changes = [paying(today, 7886.17, :lump_sum)]
    expect summary_of(today, changes).contains("Nothing is owed either way.")
    expect not summary_of(today, changes).contains("arrears")
    expect second_passage(changes).ends_with("""
      So you were paid nine hundred and seventy-eight pounds and eighty-seven pence too much.
      Interest on the money you had to wait for comes to nine hundred and seventy-eight pounds and eighty-seven pence.
      That interest cancels the overpayment.
      """)
  })
}

test "arrears first cover a month that's outstanding, even if it's paid the next day"
    with scenarios {
  with_tool(() => {
    arrears = paying("2027-01-28", 7901.31, :arrears)
    expect figures("2027-03-27", [arrears, paying("2027-01-29", 937.83)]).arrears
      is Arrears { interest: 994.01, interest_paid: 56.18, owed: 937.83, .. }
    expect figures("2027-03-27", [arrears, paying("2027-01-28", 937.83)]).arrears
      is Arrears { interest: 996.78, interest_paid: 994.01, owed: 940.6, .. }
  })
}
