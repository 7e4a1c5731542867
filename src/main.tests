// Runs the real main on a simulated machine, starting from the example plan and record. The tests
// here are about the command itself. Those in scenes/ use the same helpers, with a file for each
// subject.
import server/scenarios { CommandResult, run_command, start_command, write_file }
import ../put_right { Comparison }
import ./scenes/edits { Edit }

const example_plan: Str = embed "../examples/plan.json"
const example_record: Str = embed "../examples/record.json"
pub const example_explanation: Str = embed "../examples/explanation.txt"

pub const today = "2027-01-08"

// By this day, the example has missed January's pension, which is thirty days late.
pub const next_month = "2027-02-27"

const example = "plan record --as-of {today}"

pub fn with_tool(scene: fn()) {
  files = [("plan", example_plan), ("record", example_record)]
  scenarios.run(main, autostart: false, files: files.map(x => (x.0, x.1.bytes)), scene)
}

// Runs the example as of a day, with pieces of its files replaced.
pub fn run_changed(as_of: Str, changes: [Edit], show: Str = "explanation") -> CommandResult {
  var plan: Text = example_plan, record: Text = example_record
  for (piece, replacement) in changes {
    expect plan.contains(piece) != record.contains(piece)
    plan = plan.replace(piece, replacement)
    record = record.replace(piece, replacement)
  }

  write_file("plan", plan)
  write_file("record", record)
  run_command("plan record --as-of {as_of} --show {show}")
}

pub fn figures(as_of: Str, changes: [Edit]) -> Recalculation {
  json.decode<Recalculation>(run_changed(as_of, changes, "json").stdout)
}

pub fn compared(changes: [Edit]) -> Comparison {
  figures(today, changes).comparison else panic("the record has an old service")
}

// The JSON as it's printed, without its spacing.
pub fn printed_json(changes: [Edit]) -> Text {
  run_changed(today, changes, "json").stdout.words().list().join("")
}

pub fn summary_of(as_of: Str, changes: [Edit]) -> Text {
  run_changed(as_of, changes, "summary").stdout
}

pub fn second_passage(changes: [Edit]) -> Text {
  run_changed(today, changes).stdout.split_text("\n\n").list()[1]
}

test "the example's figures" with scenarios {
  with_tool(() => {
    found = json.decode<Recalculation>(run_command("{example} --show json").stdout)
    expect found.pension.slices.map(part => part.earning.earned) == [3217.6, 2592, 9003.4]
    expect (found.pension.now.pension, found.pension.lump_sum) == (11_254, 37_897.1)
    expect (found.arrears.interest, found.arrears.owed) == (978.87, 7886.17)
  })
}

test "the example's explanation, whose first passage is the summary" with scenarios {
  with_tool(() => {
    expect run_command(example) == CommandResult { stdout: example_explanation }
    (summary, _) = example_explanation.cut_text("\n\n")
    expect run_command("{example} --show summary") == CommandResult { stdout: "{summary}\n" }
  })
}

test "a plan that doesn't say otherwise reopens nothing, prorates nothing and has no limit" {
  plan = json.decode_strict<Plan>("""
    \{"currency": "euros", "increase_month": 1, "pay_day": 1, "interest_rates": [],
    "slices": [\{"from": "2000-01-01", "accrual": 60, "normal_age": 65, "increases": "no_increases"}],
    "survivor_options": [\{"name": "half", "share": 50}]}
    """)
  expect not plan.may_reopen.lump_sum and not plan.may_reopen.survivor
  expect plan
    is Plan { prorates_first_increase: false, max_given_up_percent: 100, days_in_year: 365.25, .. }
}

test "a result that was saved without `arrears_paid` can still be read" with scenarios {
  with_tool(() => {
    saved = printed_json([]).replace(`"arrears_paid":0.00,`, "")
    expect json.decode<Recalculation>(saved) == figures(today, [])
  })
}

test "the example has paid no interest, and can be read without `interest_paid`" with scenarios {
  with_tool(() => {
    expect printed_json([]).contains(`"interest":978.87,"interest_paid":0.00,`)
    saved = printed_json([]).replace(`"interest_paid":0.00,`, "")
    expect json.decode<Recalculation>(saved) == figures(today, [])
  })
}

test "a reader that goes away ends the tool with 141" with scenarios {
  with_tool(() => {
    process = start_command(example)
    process.close_output()
    expect process.wait_for_exit(1m) == 141
  })
}
