// Everything that the program prints about a survey. People count sweeps, directions and echoes
// from 1, and the other modules count them from 0.
import printf
import unicode { Align }
import ./survey { Survey }

type Hundredths = Decimal(2)
type Thousandths = Decimal(3)

fn meters(millimeters: Int) -> Text { Thousandths.units(millimeters).text() }

fn degrees(hundredths: Int) -> Text { Hundredths.units(hundredths).text() }

fn title(survey: Survey) -> Text {
  "Cavern {printf.replace_control_chars(survey.cavern)}, surveyed {survey.date}"
}

// Lines up a table whose first `numbers` columns hold numbers.
fn columns(rows: [List<Text>], numbers: Size) -> Text {
  unicode.format_table(rows, List.filled(numbers, Align.right))
}

pub fn sweeps(survey: Survey) -> Text {
  var rows: List<List<Text>> = [["sweep", "depth m", "tilt °", "compass °", "directions"]]
  for index, sweep in survey.sweeps {
    rows.push([
      "{index + 1}",
      meters(sweep.depth),
      degrees(sweep.tilt),
      degrees(sweep.correction),
      "{sweep.directions.size}",
    ])
  }

  "{title(survey)}\n{columns(rows, 5)}"
}
