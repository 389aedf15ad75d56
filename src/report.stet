// Everything that the program prints about a survey. People count sweeps, directions and echoes
// from 1, and the other modules count them from 0.
import printf
import unicode { Align }
import ./choices { Choice }
import ./survey { Survey }

type Hundredths = Decimal(2)
type Thousandths = Decimal(3)

fn meters(millimeters: Int) -> Text { Thousandths.units(millimeters).text() }

fn degrees(hundredths: Int) -> Text { Hundredths.units(hundredths).text() }

fn title(survey: Survey) -> Text {
  "Cavern {printf.replace_control_chars(survey.cavern)}, surveyed {survey.date}"
}

// Lines up a table whose first `numbers` columns hold numbers.
fn columns(rows: [List<Text>], numbers: Size) -> Text {
  unicode.format_table(rows, List.filled(numbers, Align.right))
}

pub fn sweeps(survey: Survey) -> Text {
  var rows: List<List<Text>> = [["sweep", "depth m", "tilt °", "compass °", "directions"]]
  for index, sweep in survey.sweeps {
    rows.push([
      "{index + 1}",
      meters(sweep.depth),
      degrees(sweep.tilt),
      degrees(sweep.correction),
      "{sweep.directions.size}",
    ])
  }

  "{title(survey)}\n{columns(rows, 5)}"
}

fn describe(choice: Choice) -> Text {
  match choice {
    :automatic(echo) => "echo {echo + 1}"
    :no_usable_echo => "estimated"
  }
}

pub fn echoes(survey: Survey, sweep_index: Size) -> Text {
  sweep = survey.sweeps[sweep_index]
  var rows: List<List<Text>> = [["direction", "bearing °", "wall", "echoes: range m (strength)"]]
  for direction, choice in choices.choose(sweep, survey.noise_floor) {
    var row: List<Text> = ["{direction + 1}", degrees(sweep.bearing(direction)), describe(choice)]
    var heard = List<Text>()
    for index, echo in sweep.directions[direction] {
      heard.push("{index + 1}: {meters(echo.range)} ({echo.strength})")
    }

    row.push(if heard.is_empty() { "none" } else { heard.join("  ") })
    rows.push(row)
  }

  heading = "Sweep {sweep_index + 1}, at {meters(sweep.depth)} m, tilted {degrees(sweep.tilt)}°"
  "{title(survey)}\n{heading}\n{columns(rows, 2)}"
}
