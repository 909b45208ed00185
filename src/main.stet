// rehearse FILE [--seed N]
//
// Reads a scenario, rehearses it, and prints the report.
import cli
import io
import system
import ./report
import ./scenario { Scenario }
import ./scenario_file
import ./study { Study }

// Rehearses a registry's server move, and proposes when to shorten lifetimes and retire addresses.
data Options {
  file: cli.FileOrDash,  // the scenario as JSON, or - for standard input
  seed: Int?,            // use this seed in place of the scenario's
}

Options is cli.Cli { file as "FILE" }

fn read_scenario(options: Options) -> Scenario {
  scenario = scenario_file.parse(io.reader_or_stdin(options.file.path()).read_all())
  Scenario { ..scenario, seed: options.seed else scenario.seed }
}

fn report_error(exit_code: u8, message: Str) -> u8 {
  io.report(exit_code, "rehearse: {system.unquoted_line(message)}")
}

fn main() -> u8 {
  options = cli.read<Options>("rehearse") catch e { return cli.report(e) }
  scenario = read_scenario(options) catch e {
    return match e {
      io.Error(reason) => report_error(2, "{reason}")
      scenario_file.Invalid(mistake) => {
        place = if mistake.path.is_empty() { "" } else { "{mistake.path}: " }
        report_error(1, "{place}{mistake.reason}")
      }
    }
  }

  text = report.write(scenario, Study(scenario))
  io.with_stdout(add => add(text)) catch e {
    return report_error(3, "the report is incomplete: {e}")
  }

  0
}
