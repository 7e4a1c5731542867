// The command that drives the library. It reads a plan and a record, and prints the explanation.
import cli
import io
import json { Json }
import system
import time { Date }
import ../put_right { Cause, Plan, Recalculation, Record, Refusal, TooLarge }

// Recalculates a pension from a corrected service record.
data Options {
  plan: cli.File,
  record: cli.File,
  as_of: Date,                // the day to calculate up to, such as 2027-01-08
  show: Show = :explanation,  // what to print
}

type Show = explanation | summary | json

Options is cli.Cli {
  plan as "PLAN", record as "RECORD", as_of as "--as-of DATE", show as "--show"
}

// A run that can't go on, with the message for the user.
data Stop { exit_code: u8, message: Text }

// Unknown names are rejected, since a misspelled one would silently leave out a rule or a payment.
fn load<T: Json + Owned>(file: cli.File) -> T {
  contents = io.read(file.path()) catch e { fail Stop { exit_code: 2, message: "{e}" } }
  json.decode_strict<T>(contents) catch e { fail Stop { exit_code: 2, message: "{file}: {e}" } }
}

fn output_for(found: Recalculation, show: Show) -> Text {
  match show {
    :explanation => put_right.text(put_right.explain(found))
    :summary => put_right.text([put_right.summary(found)])
    :json => json.pretty(json.encode(found)) + "\n"
  }
}

fn run(options: Options) {
  plan = load<Plan>(options.plan)
  record = load<Record>(options.record)
  found = put_right.recalculate(plan, record, options.as_of) catch e {
    cause: Cause = match e {
      Refusal(refusal) => :refused(refusal)
      TooLarge(_) => :too_large
    }

    fail Stop { exit_code: 1, message: "{cause}" }
  }

  output = output_for(found, options.show)
  io.with_stdout(add => add(output)) catch e {
    fail Stop { exit_code: 3, message: "the output is incomplete: {e.text()}" }
  }
}

fn main() -> u8 {
  options = cli.read<Options>("put-right") catch e { return cli.report(e) }
  run(options) catch stop {
    return io.report(stop.exit_code, "put-right: {system.unquoted_line(stop.message)}")
  }

  0
}
