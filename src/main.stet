// The command line, and all of the program's input and output.
import cli
import error
import io
import ./archive { Archive }
import ./choices
import ./comparison
import ./creep
import ./decisions { Beam, Decision }
import ./grid { Grid, SectorCount }
import ./maps { Surface }
import ./readings
import ./report
import ./sample

// A file is only written by `revise`, or else made under a name that's free.
claim never uses files except [files.read, revise, io.save_new]

// Builds a salt cavern's shape from a sonar survey, and compares it with an earlier one.
data Options { command: Command }

type Command =
  | build(survey: cli.File, Build)  // build and save the outlines, and report the volume
  | compare(earlier: cli.File, later: cli.File, Compare)  // report what has moved, and where
  | creep(earlier: cli.File, later: cli.File)  // report how fast the cavern is closing
  | outlines(survey: cli.File, Outlines)  // print the saved outlines as CSV
  | roof(survey: cli.File)  // print the roof's map as CSV
  | floor(survey: cli.File)  // print the floor's map as CSV
  | sweeps(survey: cli.File)  // list a survey's sweeps
  | echoes(survey: cli.File, sweep: Number)  // list a sweep's echoes, and which are chosen
  // overrule the automatic choice: ECHO is an echo's number, none or auto
  | choose(survey: cli.File, sweep: Number, direction: Number, echo: EchoWord)
  | sample(survey: cli.File, Sample)  // write an invented survey to a new file

// People count sweeps, directions and echoes from 1. The format has room for no more than this.
type Number = Int where 1 <= it <= 65_535

// What the operator says about a direction. With no decision, it goes back to the automatic choice.
type EchoWord { decision: Decision? }

EchoWord is FromText {
  fn read(word: Str) -> EchoWord? {
    match word {
      "auto" => EchoWord { decision: none }
      "none" => EchoWord { decision: :reject }
      else => EchoWord { decision: :pick((try Number.of(try word.to_int())) - 1) }
    }
  }
}

EchoWord is Shown {
  fn text(self) -> Text {
    match @decision {
      none => "auto"
      some(:reject) => "none"
      some(:pick(echo)) => "{echo + 1}"
    }
  }
}

// Its units are millimeters, as in the other modules.
type Meters = Decimal(3)

type StepMeters = Meters where 0.1 <= it <= 100, "must be from 0.1 to 100"

// No echo's range, and no difference between two radii, is more than the sonar's range.
type RangeMeters = Meters where 0 <= it <= 500, "must be from 0 to 500"

data Build {
  step: StepMeters?,       // meters between outlines (default: as last time, or 1)
  bearings: SectorCount?,  // points in each outline (default: as last time, or 72)
  // meters under which an echo isn't the wall (default: as last time, or 1)
  min_range: RangeMeters?,
  // meters between the rings of the roof and floor maps (default: as last time, or 3)
  ring: StepMeters?,
}

data Compare {
  tolerance: RangeMeters = 0.25,  // meters that a point may differ by and not have moved
}

data Outlines {
  depth: Meters?,  // print only the outline at this depth
}

data Sample {
  later: Bool,  // survey the same cavern two years on
}

Options is cli.Cli { command as "COMMAND" }
Build is cli.Cli { min_range as "--min-range METERS", ring as "--ring METERS" }

fn refusal(file: cli.File, reason: LogLine) -> error.Error { error.other("{file}: {reason}") }

fn decode(file: cli.File, contents: [u8]) -> Archive {
  archive.decode(contents) catch damage { fail refusal(file, "{damage}") }
}

fn load(file: cli.File) -> Archive { decode(file, io.read(file.path())) }

// Changes a survey's saved work, all or nothing, while other runs wait. Returns what `change` has
// to report.
fn revise(file: cli.File, change: pure fn(edit Archive) -> Text fails error.Error) -> Text {
  var output = ""
  io.update(file.path(), contents => {
    var archive = decode(file, contents else fail io.error(file.path(), :missing))
    output = change(edit archive)
    archive.encode()
  })

  output
}

fn build(file: cli.File, options: Build) -> Text {
  revise(file, (edit archive) => {
    last = archive.grid()
    grid = Grid {
      step: options.step?.units else last.step,
      sectors: options.bearings else last.sectors,
    }

    min_range = options.min_range?.units else archive.survey.min_range
    mapped = archive.build(grid, min_range, options.ring?.units else archive.ring_width)
    report.summary(archive.survey, archive.shape else panic("it was just built"), mapped)
  })
}

// Loads two surveys of one cavern, which have to be in order of date.
fn load_both(earlier_file: cli.File, later_file: cli.File) -> (Archive, Archive) {
  claim if succeeds {
    result.0.survey.cavern == result.1.survey.cavern
      and result.0.survey.date <= result.1.survey.date
  }

  (earlier, later) = (load(earlier_file), load(later_file))
  if earlier.survey.cavern != later.survey.cavern {
    fail refusal(earlier_file, "it isn't of the same cavern as {later_file}")
  }

  if earlier.survey.date > later.survey.date {
    fail refusal(earlier_file, "it's newer than {later_file}, and the earlier survey comes first")
  }

  (earlier, later)
}

fn compare(earlier_file: cli.File, later_file: cli.File, options: Compare) -> Text {
  (earlier, later) = load_both(earlier_file, later_file)
  found = comparison.of(earlier, later, options.tolerance.units)
  report.comparison(earlier.survey, later.survey, found)
}

fn measure_creep(earlier_file: cli.File, later_file: cli.File) -> Text {
  claim never uses files except [files.read]

  (earlier, later) = load_both(earlier_file, later_file)
  report.creep(earlier.survey, later.survey, creep.of(earlier, later))
}

fn outlines(file: cli.File, options: Outlines) -> Text {
  archive = load(file)
  shape = archive.shape else fail refusal(file, "it has no outlines until you run `cavern build`")
  depth = options.depth else return report.outlines(shape, 0, shape.outlines.size)
  row = shape.row_at(depth.units) else fail refusal(file, "there's no outline at {depth} m")
  report.outlines(shape, row, row + 1)
}

fn map(file: cli.File, surface: Surface) -> Text {
  archive = load(file)
  report.map(maps.build(surface, archive.survey, archive.decisions, archive.rings()))
}

fn echoes(file: cli.File, sweep: Number) -> Text {
  archive = load(file)
  if sweep > archive.survey.sweeps.size { fail refusal(file, "there's no sweep {sweep}") }
  report.echoes(archive.survey, archive.decisions, sweep - 1)
}

fn choose(file: cli.File, beam: Beam, decision: Decision?) -> Text {
  revise(file, (edit archive) => {
    earlier_decisions = copy archive.decisions
    archive.choose(beam, decision) catch absent {
      fail refusal(file, "there's no such {absent.noun}")
    }

    before = choices.in_sweep(archive.survey, earlier_decisions, beam.sweep)
    after = choices.in_sweep(archive.survey, archive.decisions, beam.sweep)
    report.changed_choices(beam, before, after)
  })
}

// Carries out the command, and returns what to print.
fn run(command: Command) -> Text {
  match command {
    :build(file, options) => build(file, options)
    :compare(earlier, later, options) => compare(earlier, later, options)
    :creep(earlier, later) => measure_creep(earlier, later)
    :outlines(file, options) => outlines(file, options)
    :roof(file) => map(file, :roof)
    :floor(file) => map(file, :floor)
    :sweeps(file) => {
      archive = load(file)
      report.sweeps(archive.survey, archive.decisions)
    }
    :echoes(file, sweep) => echoes(file, sweep)
    :choose(file, sweep, direction, word) => {
      choose(file, Beam { sweep: sweep - 1, direction: direction - 1 }, word.decision)
    }
    :sample(file, options) => {
      io.save_new(file.path(), readings.encode(sample.make(options.later)))
      ""
    }
  }
}

fn main() -> u8 {
  options = cli.read<Options>("cavern") catch e { return cli.report(e) }
  output = run(options.command) catch e { return io.report(1, "cavern: {e}") }
  io.with_stdout(add => add(output)) catch e { return io.report(1, "cavern: {e}") }
  0
}
