// These tests run the real main on a simulated machine.
import server/scenarios { CommandResult, run_command, start_command, write_file }
import ../put_right { Comparison, Spell }
import ./random_cases { later }
import ./samples { day, spell }
import ./scenes/corrections { change, correction }
import ./scenes/edits { Edit, example_spells, first_recorded, part_time_as }

const example_plan: Str = embed "../examples/plan.json"
const example_record: Str = embed "../examples/record.json"
pub const example_explanation: Str = embed "../examples/explanation.txt"

pub const today = "2027-01-08"

// By this day, the example has missed January's pension, which is thirty days late.
pub const next_month = "2027-02-27"

const example = "plan record --as-of {today}"

pub fn with_tool(scene: fn()) {
  files = [("plan", example_plan), ("record", example_record)]
  scenarios.run(main, autostart: false, files: files.map(x => (x.0, x.1.bytes)), scene)
}

// Runs the example as of a day, with pieces of its files replaced.
pub fn run_changed(as_of: Str, changes: [Edit], show: Str = "explanation") -> CommandResult {
  var plan: Text = example_plan, record: Text = example_record
  for (piece, replacement) in changes {
    expect plan.contains(piece) != record.contains(piece)
    plan = plan.replace(piece, replacement)
    record = record.replace(piece, replacement)
  }

  write_file("plan", plan)
  write_file("record", record)
  run_command("plan record --as-of {as_of} --show {show}")
}

pub fn figures(as_of: Str, changes: [Edit]) -> Recalculation {
  json.decode<Recalculation>(run_changed(as_of, changes, "json").stdout)
}

pub fn compared(changes: [Edit]) -> Comparison {
  figures(today, changes).comparison else panic("the record has an old service")
}

// The JSON as it's printed, without its spacing.
pub fn printed_json(changes: [Edit]) -> Text {
  run_changed(today, changes, "json").stdout.words().list().join("")
}

pub fn summary_of(as_of: Str, changes: [Edit]) -> Text {
  run_changed(as_of, changes, "summary").stdout
}

pub fn second_passage(changes: [Edit]) -> Text {
  run_changed(today, changes).stdout.split_text("\n\n").list()[1]
}

test "the example's figures" with scenarios {
  with_tool(() => {
    found = json.decode<Recalculation>(run_command("{example} --show json").stdout)
    expect found.pension.slices.map(part => part.earning.earned) == [3217.6, 2592, 9003.4]
    expect (found.pension.now.pension, found.pension.lump_sum) == (11_254, 37_897.1)
    expect (found.arrears.interest, found.arrears.owed) == (978.87, 7886.17)
  })
}

test "the example's explanation, whose first passage is the summary" with scenarios {
  with_tool(() => {
    expect run_command(example) == CommandResult { stdout: example_explanation }
    (summary, _) = example_explanation.cut_text("\n\n")
    expect run_command("{example} --show summary") == CommandResult { stdout: "{summary}\n" }
  })
}

test "a result that was saved without `arrears_paid` can still be read" with scenarios {
  with_tool(() => {
    saved = printed_json([]).replace(`"arrears_paid":0.00,`, "")
    expect json.decode<Recalculation>(saved) == figures(today, [])
  })
}

// How a summary ends, if the record has these breaks.
fn told_of(breaks: Str) -> Text {
  " a month.\nYour corrected record has {breaks}.\nDays in a break earn no pension.\n"
}

test "a break in service is told at the end of the summary" with scenarios {
  with_tool(() => {
    a_year: List<Edit> = [("2006-08-31", "2005-08-31")]
    expect figures(today, a_year).arrears.owed == 5764.89
    expect summary_of(today, a_year)
      .ends_with(told_of("one break in service, of three hundred and sixty-five days"))

    a_day: List<Edit> = [("2006-08-31", "2006-08-30")]
    expect figures(today, a_day).arrears.owed == 7880.28
    expect summary_of(today, a_day).ends_with(told_of("one break in service, of one day"))
  })
}

test "a day that's missing between two spells at the same hours keeps them apart" with scenarios {
  with_tool(() => {
    changes = [
      part_time_as([
        spell("1995-09-01", "2000-06-14", 22.5),
        spell("2000-06-16", "2006-08-31", 22.5),
      ]),
    ]
    expect figures(today, changes).arrears.owed == 7879.91
    expect summary_of(today, changes).ends_with(told_of("one break in service, of one day"))
    expect run_changed(today, changes).stdout.contains("""
      Here is part two.
      You worked from the sixth of April nineteen ninety-seven to the fourteenth of June two thousand.
      That was part time, at twenty-two point five hours a week.
      You worked from the sixteenth of June two thousand to the fifth of April two thousand and five.
      That was part time, at twenty-two point five hours a week.
      This part covers
      """)
  })
}

test "a break across a slice's boundary is one break, and one correction" with scenarios {
  with_tool(() => {
    changes = [
      part_time_as([
        spell("1995-09-01", "1997-03-31", 22.5),
        spell("1997-05-01", "2006-08-31", 22.5),
      ]),
      first_recorded(example_spells(22.5)),
    ]
    expect figures(today, changes).arrears.owed == 7709.24
    expect summary_of(today, changes).ends_with(told_of("one break in service, of thirty days"))
    expect compared(changes).corrections
      == [correction("1997-04-01", "1997-04-30", 22.5, 0, change(-19.92, -12.44, -69.68, -176.93))]
  })
}

test "a break that's only in the old service isn't told" with scenarios {
  with_tool(() => {
    var old_spells = example_spells(22.5)
    old_spells[1].to = day("2005-08-31")
    expect summary_of(today, [first_recorded(old_spells)]) == summary_of(today, [])

    found = compared([first_recorded(old_spells)])
    expect found.old.owed == 5764.89
    expect found.corrections.map(made => (made.change.pension, made.change.owed))
      == [(239.65, 2121.28)]
  })
}

test "days after the last spell aren't a break" with scenarios {
  with_tool(() => {
    changes: List<Edit> = [("2022-06-30", "2022-05-31")]
    expect figures(today, changes).arrears.owed == 7595.62
    expect summary_of(today, changes).ends_with(" a month.\n")
  })
}

test "each weekend that the spells leave out is a break" with scenarios {
  with_tool(() => {
    weeks = List.filled_by(575, week => Spell {
      from: max(day("1995-09-01"), later(day("1995-08-28"), 7 * week)),
      to: min(day("2006-08-31"), later(day("1995-09-01"), 7 * week)),
      hours: 22.5,
    })

    expect figures(today, [part_time_as(weeks)]).arrears.owed == 1127
    expect summary_of(today, [part_time_as(weeks)]).ends_with(
      told_of(
        "five hundred and seventy-four breaks in service, "
          + "of one thousand one hundred and forty-eight days in all"
      )
    )
  })
}

test "the example has paid no interest, and can be read without `interest_paid`" with scenarios {
  with_tool(() => {
    expect printed_json([]).contains(`"interest":978.87,"interest_paid":0.00,`)
    saved = printed_json([]).replace(`"interest_paid":0.00,`, "")
    expect json.decode<Recalculation>(saved) == figures(today, [])
  })
}

test "months in a row at the same hours are told as one spell, but listed apart" with scenarios {
  with_tool(() => {
    months = day("1995-09-01")
      .year_month()
      .through(day("2006-08-31").year_month())
      .map(month => Spell { from: month.first_day(), to: month.last_day(), hours: 22.5 })
    for spells in [months, months.reversed(), months.sorted_by(each => each.from.month)] {
      expect run_changed(today, [part_time_as(spells)])
        == CommandResult { stdout: example_explanation }

      // The second and third slices each begin partway through a month.
      slices = figures(today, [part_time_as(spells)]).pension.slices
      expect slices.map(part => part.earning.service.size) == [21, 97, 18]
    }
  })
}

test "a plan that doesn't say otherwise reopens nothing, prorates nothing and has no limit" {
  plan = json.decode_strict<Plan>("""
    \{"currency": "euros", "increase_month": 1, "pay_day": 1, "interest_rates": [],
    "slices": [\{"from": "2000-01-01", "accrual": 60, "normal_age": 65, "increases": "no_increases"}],
    "survivor_options": [\{"name": "half", "share": 50}]}
    """)
  expect not plan.may_reopen.lump_sum and not plan.may_reopen.survivor
  expect plan
    is Plan { prorates_first_increase: false, max_given_up_percent: 100, days_in_year: 365.25, .. }
}

test "a reader that goes away ends the tool with 141" with scenarios {
  with_tool(() => {
    process = start_command(example)
    process.close_output()
    expect process.wait_for_exit(1m) == 141
  })
}
