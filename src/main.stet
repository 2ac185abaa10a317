// The command: it reads a scenario, runs it and prints the report.
import cli
import io
import system
import ./journal { Journal }
import ./report
import ./scenario { Scenario }
import ./scenario_file

// Simulates access points that hand tablets to one another, and reports how each was served.
data Options {
  file: cli.File?,       // the scenario, in JSON; standard input if it's left out
  seed: Int?,            // use this seed for the network's faults, in place of the scenario's
  no_invitations: Bool,  // leave tablets where they are, for comparison
}

Options is cli.Cli { file as "FILE", seed as "--seed N" }

fn read_scenario(options: Options) -> Scenario {
  input = io.reader_or_stdin(options.file?.path())
  var scenario = scenario_file.parse(input.read_all())
  if options.seed is some(seed) { scenario.seed = seed }
  scenario.is_steering = not options.no_invitations
  scenario
}

fn main() -> u8 {
  options = cli.read<Options>("tablets") catch e { return cli.report(e) }
  scenario = read_scenario(options) catch e {
    return match e {
      scenario_file.Invalid(invalid) =>
        io.report(1, "tablets: {system.unquoted_line(invalid.message)}")
      io.Error(reason) => io.report(2, "tablets: {reason}")
    }
  }

  text = report.write(scenario, Journal.of_run(scenario))
  io.with_stdout(print => print(text)) catch e {
    return io.report(3, "tablets: the report is incomplete: {e}")
  }

  0
}
