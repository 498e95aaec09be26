import cli
import io
import system
import ./rules { Rules }

// Checks the association's rules.
data Options { rules: cli.File }

Options is cli.Cli { rules as "RULES" }

fn main() -> u8 {
  options = cli.read<Options>("recyclability") catch e { return cli.report(e) }
  source = io.read(options.rules.path()) catch e { return io.report(2, "recyclability: {e}") }
  _ = Rules.read(source) catch e {
    return io.report(1, "recyclability: {system.unquoted_line("{e}")}")
  }

  0
}
