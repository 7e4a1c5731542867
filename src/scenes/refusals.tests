// The cases that the command refuses, with exit code 1, and the files that it rejects, with 2.
import server/scenarios { CommandResult, run_command }
import ../../put_right { Arrears }
import ../main { figures, run_changed, today, with_tool }
import ../samples { day, spell }
import ./edits {
  Edit, example_spells, first_recorded, part_time_as, paying, reopening_both, with_original_cash,
}

fn refused(message: Str) -> CommandResult {
  CommandResult { exit_code: 1, stderr: "put-right: {message}\n" }
}

fn bad_file(message: Str) -> CommandResult {
  CommandResult { exit_code: 2, stderr: "put-right: {message}\n" }
}

fn refused_until(pay_day: Str, paid_on: Str) -> CommandResult {
  refused(
    "the payment on {paid_on} may be an early one for the pay day on {pay_day}, "
      + "so work the case as of that day or later"
  )
}

const last_payment = `{"on": "2026-12-28", "amount": 863.87}`

const mistyped_request: Edit = (`"survivor": "enhanced"`, `"survivor": "Standard"`)
const mistyped_original: Edit = (`"survivor": "standard"`, `"survivor": "standrd"`)

test "a case that can't be worked out exits with 1, and says why" with scenarios {
  with_tool(() => {
    expect run_changed(today, [("1995-09-01", "1995-08-31")])
      == refused("1995-08-31 is in two spells of service")
    expect run_changed(today, [("1988-09-05", "1950-01-01")])
      == refused("the service on 1950-01-01 is before the plan's first slice")
    expect run_changed(today, [("1960-07-01", "1989-01-01")])
      == refused("the service on 1988-09-05 is before the date of birth")
    expect run_changed(today, [("2022-06-30", "2022-07-01")])
      == refused("the service on 2022-07-01 isn't before the pension's start")
    expect run_changed(today, [("22.5", "38")])
      == refused("the spell from 1995-09-01 has more than the full-time hours")
    expect run_changed(today, [("1960-07-01", "1962-07-02")])
      == refused("the slice from 1997-04-06 has no reduction for a start 61 months early")
    expect run_changed(today, [("1960-07-01", "1959-07-01")])
      == refused("the slice from 1980-01-01 has no cash factor for age 63")
    expect run_changed(today, [(`"survivor": "standard"`, `"survivor": "basic"`)])
      == refused(`the plan has no survivor option named "basic"`)
    expect run_changed(today, [(`{"percent": 20}`, `{"cash": 200000}`)])
      == refused("the lump sum is more than the whole pension buys, which is 189485.19")
    expect run_changed(today, [("2026-12-28", "2027-01-09")])
      == refused("the payment on 2027-01-09 is after the date of the calculation")
    expect run_changed(today, [("32400", "90000000000000000")])
      == refused("a figure is too large to hold")
    expect run_changed(today, [(`"year": 2026`, `"year": 2027`)])
      == refused("the slice from 2005-04-06 has no increase for 2026")
    expect run_changed(today, [("2022-01-01", "2023-01-01")])
      == refused("the plan has no interest rate for 2022-07-01")
    expect run_changed("2022-06-30", []) == refused("the pension doesn't start until 2022-07-01")
  })
}

test "service after the pension's start is refused by the last day of its earliest spell"
    with scenarios {
  with_tool(() => {
    expect run_changed(today, [("2022-06-30", "2022-09-30")])
      == refused("the service on 2022-09-30 isn't before the pension's start")

    late = [spell("2022-07-01", "2022-07-31", 37.5), spell("2022-08-01", "2022-09-30", 37.5)]
    for spells in [late[..], late.reversed()] {
      expect run_changed(today, [part_time_as([example_spells(22.5)[1]] + spells)])
        == refused("the service on 2022-07-31 isn't before the pension's start")
    }
  })
}

test "a mistyped request is refused, though the plan wouldn't grant it" with scenarios {
  with_tool(() => {
    expect run_changed(today, [mistyped_request])
      == refused(`the plan has no survivor option named "Standard"`)
  })
}

test "a mistyped original option is refused, whatever is requested" with scenarios {
  with_tool(() => {
    for_original = refused(`the plan has no survivor option named "standrd"`)
    expect run_changed(today, [reopening_both, mistyped_original]) == for_original
    expect run_changed(today, [reopening_both, mistyped_original, mistyped_request]) == for_original
  })
}

test "a month that was paid early is refused until its pay day" with scenarios {
  with_tool(() => {
    early: List<Edit> = [("2026-12-28", "2026-12-23")]
    expect run_changed("2026-12-24", early) == refused_until("2026-12-28", "2026-12-23")
    expect figures("2026-12-28", early).arrears.owed == 7877.37
  })
}

test "a payment seven days before the coming pay day is refused, and eight isn't" with scenarios {
  with_tool(() => {
    expect run_changed("2026-12-24", [("2026-12-28", "2026-12-21")])
      == refused_until("2026-12-28", "2026-12-21")
    expect figures("2026-12-24", [("2026-12-28", "2026-12-20")]).arrears.owed == 6936.64
    expect figures("2026-12-24", [(",\n    {last_payment}", "")]).arrears.owed == 7800.89
  })
}

test "the coming pay day may be in the next month" with scenarios {
  with_tool(() => {
    expect run_changed("2026-12-30", [(`"pay_day": 28`, `"pay_day": 1`)])
      == refused_until("2027-01-01", "2026-12-28")
  })
}

test "arrears may be paid in the week before a pay day, if they're marked" with scenarios {
  with_tool(() => {
    expect figures("2027-01-25", [paying("2027-01-25", 7886.17, :arrears)]).arrears
      is Arrears { interest: 991.74, owed: 12.87, .. }
    expect run_changed("2027-01-25", [paying("2027-01-25", 7886.17)])
      == refused_until("2027-01-28", "2027-01-25")
  })
}

test "a payment that's more than 31 days before the pension's start is refused" with scenarios {
  with_tool(() => {
    lump_sum_day = `"on": "2022-07-01"`
    expect figures(today, [(lump_sum_day, `"on": "2022-05-31"`)]).arrears.owed == 7886.17
    expect run_changed(today, [(lump_sum_day, `"on": "2022-05-30"`)])
      == refused("the payment on 2022-05-30 is more than 31 days before the pension's start")
    expect run_changed(today, [("2026-01-28", "2016-01-28")])
      == refused("the payment on 2016-01-28 is more than 31 days before the pension's start")
  })
}

test "a payment that's listed twice is refused, and one sum for both isn't" with scenarios {
  with_tool(() => {
    expect run_changed(today, [paying("2026-12-28", 863.87)]) == refused(
      "the payment on 2026-12-28 is listed twice, "
        + "so enter them as one sum if both were really received"
    )

    one_sum = last_payment.replace("863.87", "1727.74")
    expect figures(today, [(last_payment, one_sum)]).arrears.owed == 7021.26
  })
}

test "a payment of arrears is checked as a lump sum is" with scenarios {
  with_tool(() => {
    expect run_changed(today, [paying(today, 100, :arrears), paying(today, 100, :arrears)])
      == refused(
        "the payment on 2027-01-08 is listed twice, "
          + "so enter them as one sum if both were really received"
      )
    expect run_changed(today, [paying("2027-01-09", 100, :arrears)])
      == refused("the payment on 2027-01-09 is after the date of the calculation")
    expect run_changed(today, [paying("2022-05-30", 100, :arrears)])
      == refused("the payment on 2022-05-30 is more than 31 days before the pension's start")
    expect figures(today, [paying("2026-12-28", 863.87, :arrears)]).arrears.owed == 7021.26
  })
}

test "old spells are checked as corrected ones are, and after them" with scenarios {
  with_tool(() => {
    var overlapping = example_spells(15)
    overlapping[1].from = day("1995-08-31")
    expect run_changed(today, [first_recorded(overlapping)])
      == refused("on the old service, 1995-08-31 is in two spells of service")
    expect run_changed(today, [first_recorded(overlapping), ("2026-12-28", "2027-01-09")])
      == refused("the payment on 2027-01-09 is after the date of the calculation")

    backward = `"old_service": [{"from": "2000-01-02", "to": "2000-01-01", "hours": 15}], "service"`
    expect run_changed(today, [(`"service"`, backward)])
      == bad_file(`record: "old_service[0]": ends before it begins`)
  })
}

test "a step that can't be worked out refuses the case, and is named" with scenarios {
  with_tool(() => {
    no_pension = "the lump sum is more than the whole pension buys, which is 0.00"
    expect run_changed(today, [with_original_cash, first_recorded([])])
      == refused("on the old service, {no_pension}")

    changes: List<Edit> = [
      with_original_cash,
      (`{"from": "1988-09-05", "to": "1995-08-31", "hours": 37.5},`, ""),
      (`{"from": "1995-09-01", "to": "2006-08-31", "hours": 22.5},`, ""),
      first_recorded(example_spells(22.5)[..2]),
    ]
    expect run_changed(today, changes)
      == refused("once the correction from 1995-09-01 is made to the old service, {no_pension}")
  })
}

test "a file that can't be read exits with 2, and says where" with scenarios {
  with_tool(() => {
    expect run_command("x record --as-of 2027-01-08") == bad_file(`"x": no such file or folder`)
    expect run_command("plan record").exit_code == 2
    expect run_changed(today, [("pay_day", "payday")])
      == bad_file("plan: line 36: payday isn't allowed here. Did you mean pay_day?")
    expect run_changed(today, [("2005-04-06", "1997-04-06")]) == bad_file(
      `plan: "slices": needs at least one slice, and each must begin after the one before`
    )
    expect run_changed(today, [(`"year": 2026`, `"year": 2025`)])
      == bad_file(`plan: "slices[2].increases.by_year": has two rows for the same year`)
    expect run_changed(today, [("2006-08-31", "1990-01-01")])
      == bad_file(`record: "service[1]": ends before it begins`)
    expect run_changed(today, [("32400", "32400.001")])
      == bad_file(`record: "final_pay": must have at most 2 digits after the point`)
  })
}

test "a table that could be read in two ways is refused" with scenarios {
  with_tool(() => {
    expect run_changed(today, [(`"age": 61`, `"age": 62`)])
      == bad_file(`plan: "slices[0].cash_factors": has two rows for the same age`)
    expect run_changed(today, [(`"name": "enhanced"`, `"name": "standard"`)])
      == bad_file(`plan: "survivor_options": has two options of the same name`)
    expect run_changed(today, [("2023-08-03", "2022-01-01")])
      == bad_file(`plan: "interest_rates": each rate must begin after the one before`)

    out_of_order = bad_file(
      `plan: "slices[1].early_reductions": each row needs more months than the one before, and no smaller a percent`
    )
    expect run_changed(today, [(`"months_early": 12`, `"months_early": 60`)]) == out_of_order
    expect run_changed(today, [(`"percent": 21`, `"percent": 4.9999`)]) == out_of_order
  })
}

test "a record that can't be so is refused" with scenarios {
  with_tool(() => {
    expect run_changed(today, [("1960-07-01", "2022-07-01")])
      == bad_file("record: the pension must start after the date of birth")
    expect run_changed(today, [("34794.49", "-0.01")])
      == bad_file(`record: "payments[0].amount": must be at least 0`)
    expect run_changed(today, [(`{"percent": 20}`, `{"percent": 100.0001}`)])
      == bad_file(`record: "original_choices.lump_sum.percent": must be 0 to 100`)
    expect run_changed(today, [("22.5", "0")])
      == bad_file(`record: "service[1].hours": must be more than 0 and at most 168`)
  })
}
