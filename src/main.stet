// The command that drives the library.
import cli
import io
import json
import system
import ./design { Design }
import ./input { Invalid }
import ./planning { Aim }
import ./recyclability
import ./report
import ./rules { Rules }

// Grades a package's recyclability in each district.
data Options {
  rules: cli.File,    // the association's tables
  design: cli.File,   // the member's package
  as_json: Bool,      // print JSON, with each part's route
  aim: Text?,         // plan the fewest changes that reach this grade
  max_changes: Int?,  // allow the plan from 1 to 4 changes (default: 3)
} where aim is not none or max_changes is none, "--max-changes needs --aim"

Options is cli.Cli {
  rules as "RULES"
  design as "DESIGN"
  as_json as "--json"
  aim as "--aim GRADE"
  max_changes as "--max-changes N"
}

data Failure { exit_code: u8, message: Text }

const invalid_input = 1
const wrong_usage = 2
const output_lost = 3

fn main() -> u8 {
  options = cli.read<Options>("recyclability") catch e { return cli.report(e) }
  run(options) catch failure {
    return io.report(failure.exit_code, "recyclability: {system.unquoted_line(failure.message)}")
  }

  0
}

fn run(options: Options) fails Failure {
  rules = read_with(options.rules, source => Rules.read(source))
  aim = aim_of(options, rules)
  assessment =
    read_with(options.design, source => recyclability.assess(rules, Design.read(source), aim))
  output = if options.as_json {
    json.pretty(json.encode(assessment)) + "\n"
  } else {
    report.text(rules, assessment)
  }

  io.with_stdout(print => print(output)) catch e {
    fail Failure { exit_code: output_lost, message: "the output is incomplete: {e}" }
  }
}

// The library would refuse a wrong aim too, but here it has to be told from a mistake in a file.
fn aim_of(options: Options, rules: Rules) -> Aim? fails Failure {
  aim = Aim {
    grade: try options.aim,
    max_changes: options.max_changes else planning.default_max_changes,
  }

  _ = aim.check(rules) catch e { fail Failure { exit_code: wrong_usage, message: "{e}" } }
  aim
}

// Passes a file's contents to `parse`, and names the file if they're refused.
fn read_with<T: Owned>(file: cli.File, parse: fn([u8]) -> T fails Invalid) -> T fails Failure {
  source = io.read(file.path()) catch e { fail Failure { exit_code: wrong_usage, message: "{e}" } }
  parse(source) catch e {
    fail Failure { exit_code: invalid_input, message: "{file.path()}: {e}" }
  }
}
