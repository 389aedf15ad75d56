// The command line, and all of the program's input and output.
import cli
import error
import io
import ./readings
import ./report
import ./sample
import ./survey { Survey }

// Builds a salt cavern's shape from a sonar survey, and compares it with an earlier one.
data Options { command: Command }

type Command =
  | sweeps(survey: cli.File)                 // list a survey's sweeps
  | echoes(survey: cli.File, sweep: Number)  // list a sweep's echoes, and which are chosen
  | sample(survey: cli.File, Sample)         // write an invented survey to a new file

// People count sweeps, directions and echoes from 1.
type Number = Int where it >= 1

data Sample {
  later: Bool,  // survey the same cavern two years on
}

Options is cli.Cli { command as "COMMAND" }

fn load(file: cli.File) -> Survey {
  contents = io.read(file.path())
  (survey, _) = readings.decode(contents) catch damage { fail error.other("{file}: {damage}") }
  survey
}

// Carries out the command, and returns what to print.
fn run(command: Command) -> Text {
  match command {
    :sweeps(file) => report.sweeps(load(file))
    :echoes(file, sweep) => {
      survey = load(file)
      if sweep > survey.sweeps.size { fail error.other("{file}: there's no sweep {sweep}") }
      report.echoes(survey, sweep - 1)
    }
    :sample(file, options) => {
      io.save_new(file.path(), readings.encode(sample.make(options.later)))
      ""
    }
  }
}

fn main() -> u8 {
  options = cli.read<Options>("cavern") catch e { return cli.report(e) }
  output = run(options.command) catch e { return io.report(1, "cavern: {e}") }
  io.with_stdout(add => add(output)) catch e { return io.report(1, "cavern: {e}") }
  0
}
