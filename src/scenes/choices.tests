// What becomes of a request to choose again, and how the retiree is told.
import server/scenarios { CommandResult }
import ../main {
  example_explanation, figures, printed_json, run_changed, summary_of, today, with_tool,
}
import ./edits { Edit, asking_for, paying, reopening_both }

// What the retiree hears of a request that's above the limit.
fn denial(most: Str) -> Text {
  """
    Next is your lump sum.
    You asked to change your choice, but that is more than the plan allows.
    {most}
    Your original choice stands.
    """
}

const most_percent = "The most you may give up for cash is twenty-five percent of your pension."

test "a percent above the limit is denied, and the rest is worked out" with scenarios {
  with_tool(() => {
    changes = [asking_for(`{"percent": 30}`)]
    stdout = example_explanation.replace(
      "Next is your lump sum.\nYour original choice stands.",
      denial(most_percent),
    )
    expect run_changed(today, changes) == CommandResult { stdout }
    expect printed_json(changes)
      .contains(`"lump_sum_outcome":"above_limit","lump_sum_most":{"percent":25.0000},`)
  })
}

test "the original lump sum stands even if it's larger than the denied one" with scenarios {
  with_tool(() => {
    changes: List<Edit> = [
      (`"percent": 20}, "survivor"`, `"percent": 30}, "survivor"`),
      asking_for(`{"percent": 27}`),
    ]
    expect run_changed(today, changes).stdout.contains(denial(most_percent))
    found = figures(today, changes)
    expect (found.pension.lump_sum, found.arrears.owed) == (56_845.57, 23_824.71)
  })
}

test "cash at the limit is granted, and any more is denied" with scenarios {
  with_tool(() => {
    at_limit = [asking_for(`{"cash": 47371.30}`)]
    expect figures(today, at_limit).arrears.owed == 15_855.4
    expect printed_json(at_limit).contains(`"lump_sum_outcome":"reopened","survivor":`)

    for cash in [`{"cash": 47371.31}`, `{"cash": 500000}`] {
      expect run_changed(today, [asking_for(cash)]).stdout.contains(
        denial(
          "The most cash you may take is forty-seven thousand three hundred and seventy-one pounds "
            + "and thirty pence."
        )
      )
      expect figures(today, [asking_for(cash)]).arrears.owed == 7886.17
    }
  })
}

test "the most cash is measured with the survivor's option that's in force" with scenarios {
  with_tool(() => {
    changes = [reopening_both, asking_for(`{"cash": 47000}`)]
    expect printed_json(changes)
      .contains(`"lump_sum_outcome":"above_limit","lump_sum_most":{"cash":44529.03},`)
    found = figures(today, changes)
    expect found.pension.choices.survivor.name == "enhanced"
    expect (found.pension.lump_sum, found.pension.now.pension) == (35_623.22, 10_578.78)
    expect found.arrears.owed == 1947.11
  })
}

test "the summary says that its figures include a new lump sum" with scenarios {
  with_tool(() => {
    expect summary_of(today, [(`"survivor": "enhanced"`, `"lump_sum": "no_cash"`)]) == """
      Your pension has been worked out again from your corrected service record.
      These figures are as of the eighth of January twenty twenty-seven.
      They include your new choice of lump sum.
      You have been overpaid by eighteen thousand seven hundred and seventy-one pounds and ninety-one pence.
      This calculation does not decide whether you must pay any of it back.
      Your corrected pension is fourteen thousand and sixty-seven pounds and fifty-one pence a year.
      That is one thousand one hundred and seventy-two pounds and twenty-nine pence a month.

      """
  })
}

test "both new choices are told, before any arrears that were paid" with scenarios {
  with_tool(() => {
    changes = [reopening_both, asking_for(`"no_cash"`)]
    expect figures(today, changes).arrears.owed == -22_437.31
    expect summary_of(today, changes + [paying(today, 100, :arrears)]).lines()[2..5] == [
      "They include your new choice of lump sum.",
      "They include your new choice of pension for your survivor.",
      "The plan has already paid you one hundred pounds in arrears.",
    ]
  })
}

test "a request that's above the limit isn't in the summary" with scenarios {
  with_tool(() => {
    expect summary_of(today, [asking_for(`{"percent": 30}`)]) == summary_of(today, [])
  })
}
