// Tests of `cavern compare`.
import server/scenarios { read_file_bytes, run_command, write_file }
import ../helpers { dated, echo, ring, rings, survey_of }
import ../main { expect_output, with_survey }
import ../readings
import ../survey { Range, Survey, Sweep }
import ../wall
import ./fixtures { cylinder, dome, fallen_hall, hall, loud_pipe, pocketed, tilted, warning }

// The wall

test "compare reports both volumes, and where the wall has moved" with scenarios {
  with_survey(cylinder(), () => {
    write_file("b", readings.encode(pocketed()))
    expect_output(
      "compare a b",
      """
        Cavern K1
        Earlier:  2026-03-09: from 1000.000 m to 1002.000 m, 2,513 m³, of which 0.0% is estimated
        Later:    2027-03-09: from 1000.000 m to 1002.000 m, 2,518 m³, of which 0.0% is estimated
        Compared: 216 of 216 points, which both surveys measured
        Unclear:  0 of those differ, but the wall's slope could explain it
        The wall has moved by more than 0.250 m in 1 place:
                     depth m       bearing °  points  mean m  most m  moved    earlier echo  later echo
        1001.000 to 1002.000  355.00 to 5.00       6   0.550   0.800  outward  3/1/1         3/1/1
        """,
    )
    expect run_command("compare a b --tolerance 0.8").stdout
      .ends_with("No compared wall point has clearly moved by more than 0.800 m.\n")
    expect run_command("compare a b --tolerance -1").exit_code == 2
    expect run_command("compare a b --tolerance 99999999999999").exit_code == 2
  })
}

// The cylinder a year on. It has a new sweep on top, has crept in all around at 1,000 m, and was
// struck a little lower at 1,002 m, where it's narrower but for a pocket in the east.
fn reshaped() -> Survey {
  var bottom = ring(1_002_100, 19_000)
  for direction in [18, 19] {
    bottom.directions[direction] = [echo(500, 5), echo(21_000 + direction)]
  }

  bottom.directions[50][0].range = 19_750  // This is within the tolerance, so it isn't unclear.
  var crept = ring(1_000_000, 19_400)
  crept.directions[40][0].range = 19_328
  survey_of([ring(999_000, 20_000), crept, ring(1_001_000, 20_100), bottom], year: 2027)
}

test "compare prints every place, and counts what was unclear or not compared" with scenarios {
  with_survey(cylinder(), () => {
    write_file("b", readings.encode(reshaped()))
    expect_output(
      "compare a b",
      """
        Cavern K1
        Earlier:  2026-03-09: from 1000.000 m to 1002.000 m, 2,513 m³, of which 0.0% is estimated
        Later:    2027-03-09: from 999.000 m to 1002.000 m, 3,765 m³, of which 0.0% is estimated
        Compared: 216 of 288 points, which both surveys measured
        Unclear:  69 of those differ, but the wall's slope could explain it
        The wall has moved by more than 0.250 m in 2 places:
                     depth m       bearing °  points  mean m  most m  moved    earlier echo  later echo
        1000.000 to 1000.000      all around      72   0.601   0.672  inward   1/41/1        2/41/1
        1002.000 to 1002.000  90.00 to 95.00       2   1.018   1.019  outward  3/20/1        4/20/2
        """,
    )
  })
}

table Shift | millimeters: Int {
  inward    | -251
  steady    | 250
  outward   | 251
}

// Says whether a printed place, as its words, has this cell within its depths and its bearings.
fn holds_cell(words: [Str], depth: Int, bearing: Int) -> Bool {
  if not (number_in(words[0]) <= depth <= number_in(words[2])) { return false }
  if words[3] == "all" { return true }
  first = number_in(words[3])
  (bearing - first).floor_mod(360) <= (number_in(words[5]) - first).floor_mod(360)
}

fn number_in(word: Str) -> Int { word.cut('.').0.to_int() else panic("expected a number") }

test "every cell that moved is in a printed place that says which way" (shifts: [[Shift; 8]; 3])
    with scenarios {
  var later = rings(1_000_000, [20_000; 3], count: 8)
  with_survey(copy later, () => {
    for row, edit sweep in later.sweeps {
      for direction, edit heard in sweep.directions {
        heard[0].range += shifts[row][direction].millimeters
      }
    }

    write_file("b", readings.encode(later))
    _ = run_command("build b --bearings 8")
    output = run_command("compare a b").stdout
    places = output.lines().filter(line => line.contains("/")).map(line => line.words().list())
    expect places.sum(words => number_in(words[words.size - 6]))
      == shifts.sum(row => row.count(shift => shift != :steady))
    for row, cells in shifts {
      for sector, shift in cells {
        expect shift == :steady
          or places.any(
            words => words.has(shift.name) and holds_cell(words, 1000 + row, 45 * sector)
          )
      }
    }
  })
}

test "with nothing to compare, the wall isn't called steady" with scenarios {
  with_survey(cylinder(), () => {
    write_file("b", readings.encode(survey_of([])))
    expect run_command(each("compare a b", "compare b a")).stdout
      .ends_with("Nothing could be compared, so it isn't known whether the wall has moved.\n")
  })
}

test "a difference beside an estimated direction is unclear" with scenarios {
  var earlier = dated("2050-01-03", rings(1_009_000, [20_000; 3]))
  var later = dated("2052-02-10", rings(1_009_000, [20_000; 3]))
  for edit sweep in earlier.sweeps { sweep.correction = 100 }
  for edit heard in earlier.sweeps[1].directions[18..21] { heard[0].range = 25_900 }
  for edit heard in later.sweeps[1].directions[18..22] { heard[0].range = 25_900 }
  with_survey(earlier, () => {
    write_file("b", readings.encode(later))
    expect_output(
      "compare a b",
      """
        Cavern K1
        Earlier:  2050-01-03: from 1009.000 m to 1011.000 m, 2,513 m³, of which 2.1% is estimated
        Later:    2052-02-10: from 1009.000 m to 1011.000 m, 2,561 m³, of which 0.0% is estimated
        Compared: 213 of 216 points, which both surveys measured
        Unclear:  1 of those differ, but the wall's slope could explain it
        No compared wall point has clearly moved by more than 0.250 m.
        """,
    )
  })
}

// What each survey is built with

test "compare uses the later survey's grid" with scenarios {
  with_survey(cylinder(), () => {
    write_file("b", readings.encode(pocketed()))
    _ = run_command("build a --step 0.5")
    _ = run_command("build b --step 2 --bearings 8")
    expect run_command("compare a b").stdout.contains("16 of 16 points")
  })
}

test "compare uses each survey's own shortest range" with scenarios {
  (raised, earlier, later, moved) =
    each(("a", " 2,513 m³", " 28 m³", "inward"), ("b", " 28 m³", " 2,513 m³", "outward"))
  with_survey(loud_pipe(), () => {
    write_file("b", readings.encode(loud_pipe()))
    _ = run_command("build {raised} --min-range 2.5")
    output = run_command("compare a b").stdout
    expect output.lines()[1].contains(earlier) and output.lines()[2].contains(later)
    expect output.contains(moved)
  })
}

test "an echo that the operator rejects, in either survey, is no longer evidence" with scenarios {
  file = each("a", "b")
  with_survey(cylinder(), () => {
    write_file("b", readings.encode(pocketed()))
    expect run_command("compare a b --tolerance 0.6").stdout.contains("in 1 place")
    _ = run_command("choose {file} 3 1 none")
    output = run_command("compare a b --tolerance 0.6").stdout
    expect output.contains("215 of 216 points") and output.contains("No compared wall point has")
  })
}

// The warning about a thin comparison

test "a comparison that passed a slab by says what to do, and doing that shows the slab"
    with scenarios {
  earlier = rings(1_009_000, [20_000; 3], apart: 2000, count: 12)
  var later = survey_of([1009, 1010, 1012].map(meters => ring(1000 * meters, 20_000, count: 12)))
  for edit sweep in later.sweeps[1..] {
    for direction in 2..8 { sweep.directions[direction][0].range = 23_100 }
  }

  with_survey(earlier, () => {
    write_file("b", readings.encode(later))
    expect_output(
      "compare a b",
      """
        Cavern K1
        Earlier:  2026-03-09: from 1009.000 m to 1013.000 m, 5,027 m³, of which 91.7% is estimated
        Later:    2026-03-09: from 1009.000 m to 1012.000 m, 4,293 m³, of which 89.0% is estimated
        Compared: 12 of 288 points, which both surveys measured
        Unclear:  0 of those differ, but the wall's slope could explain it
        {warning}
        No compared wall point has clearly moved by more than 0.250 m.
        """,
    )

    _ = run_command("build b --step 2")
    output = run_command("compare a b").stdout
    expect output.contains("outward") and not output.contains("Warning")
  })
}

// Sweeps a meter apart that hear the wall in just these directions, each of which has its own cell.
fn heard_in(cells: [[Bool; 8]; 3], range: Range) -> Survey {
  survey_of(List.filled_by(3, row => Sweep {
    ..ring(1000 * row, range),
    directions: List.filled_by(8, at => if cells[row][at] { [echo(range)] } else { [] }),
  }))
}

test "there's a warning exactly when each survey has most of its measured points left out" (
  earlier_cells: [[Bool; 8]; 3],
  later_cells: [[Bool; 8]; 3],
  has_moved: Bool,
) with scenarios {
  earlier = heard_in(earlier_cells, 20_000)
  later = heard_in(later_cells, if has_moved { 23_000 } else { 20_000 })
  before = wall.points(earlier, Map()).map(point => point.source)
  after = wall.points(later, Map()).map(point => point.source)
  compared = before.count(source => after.has(source))
  is_thin = before.size - compared > compared and after.size - compared > compared
  with_survey(earlier, () => {
    write_file("b", readings.encode(later))
    _ = run_command("build b --bearings 8")
    output = run_command("compare a b")
    expect output.exit_code == 0
    expect output.stdout.count("Warning") == if is_thin { 1 } else { 0 }
    expect (output.stdout.lines()[5] == warning) == is_thin
    creep = run_command("creep a b").stdout
    expect creep.lines()[if creep.contains("not known") { 3 } else { 4 }..].join("\n")
      == if is_thin { warning } else { "" }
  })
}

test "there's no warning if just half of the points were compared, on the comparison's grid"
    with scenarios {
  // The sweeps at 5 and 6 m are compared.
  (top, bottom, is_thin) = each((3, 9, false), (2, 8, false), (2, 9, true))
  with_survey(rings(1000 * top, List.filled(6 - top + 1, 20_000)), () => {
    write_file("b", readings.encode(rings(5000, List.filled(bottom - 5 + 1, 20_000))))
    _ = run_command("build {each("a", "b")} --bearings 8")
    expect run_command("compare a b").stdout.contains(warning) == is_thin
  })
}

// The roof and the floor

test "compare reports where the roof and the floor have moved, after the wall" with scenarios {
  with_survey(hall(), () => {
    write_file("b", readings.encode(fallen_hall()))
    _ = run_command("build b --bearings 8")
    expect_output(
      "compare a b",
      """
        Cavern K1
        Earlier:  2026-03-09: from 1000.000 m to 1020.000 m, 16,409 m³, of which 89.5% is estimated
        Later:    2027-03-09: from 999.000 m to 1020.000 m, 17,609 m³, of which 88.1% is estimated
        Compared: 16 of 176 points, which both surveys measured
        Unclear:  0 of those differ, but the wall's slope could explain it
        No compared wall point has clearly moved by more than 0.250 m.
        Roof:     32 of 32 points compared, 16 unclear
        The roof has moved by more than 0.250 m in 1 place:
                ring m   bearing °  points  mean m  most m  moved  earlier echo  later echo
        6.000 to 9.000  all around      16   1.030   1.307  up     2/3/1         2/3/1
        Floor:    24 of 24 points compared, 0 unclear
        The floor has moved by more than 0.250 m in 1 place:
                ring m         bearing °  points  mean m  most m  moved  earlier echo  later echo
        6.000 to 6.000  180.00 to 270.00       3   0.746   0.896  up     7/2/1         7/2/1
        """,
    )
    expect run_command("compare a b --tolerance 1.4").stdout.lines()[6..] == [
      "Roof:     32 of 32 points compared, 0 unclear",
      "No compared roof point has clearly moved by more than 1.400 m.",
      "Floor:    24 of 24 points compared, 0 unclear",
      "No compared floor point has clearly moved by more than 1.400 m.",
    ]
  })
}

test "a roof that sank over the well is shown, and a floor that one survey missed isn't called steady"
    with scenarios {
  level = tilted(0, 20_000, count: 18)
  earlier = survey_of([tilted(90, 10_000, count: 18), level, tilted(-45, 14_142, count: 18)])
  var later = survey_of([tilted(90, 9000, count: 18), level], year: 2027)
  later.sweeps[0].directions[5][0].range = 8704
  with_survey(earlier, () => {
    write_file("b", readings.encode(later))
    expect_output(
      "compare a b",
      """
        Cavern K1
        Earlier:  2026-03-09: from 1000.000 m to 1020.000 m, 11,545 m³, of which 96.9% is estimated
        Later:    2027-03-09: from 1001.000 m to 1010.000 m, 3,793 m³, of which 95.9% is estimated
        Compared: 18 of 720 points, which both surveys measured
        Unclear:  0 of those differ, but the wall's slope could explain it
        No compared wall point has clearly moved by more than 0.250 m.
        Roof:     18 of 18 points compared, 0 unclear
        The roof has moved by more than 0.250 m in 1 place:
                ring m       bearing °  points  mean m  most m  moved  earlier echo  later echo
        0.000 to 0.000  0.00 to 340.00      18   1.016   1.296  down   1/6/1         1/6/1
        Floor:    0 of 0 points compared, 0 unclear
        Nothing could be compared, so it isn't known whether the floor has moved.
        """,
    )
  })
}

test "a map that only the later survey has is reported, and one that neither has isn't"
    with scenarios {
  with_survey(cylinder(), () => {
    write_file("b", readings.encode(dome()))
    expect run_command("compare a b").stdout.lines().last_items(2) == [
      "Roof:     0 of 8 points compared, 0 unclear",
      "Nothing could be compared, so it isn't known whether the roof has moved.",
    ]
  })
}

test "compare maps both surveys on the later one's rings, each with its own choices and range"
    with scenarios {
  (command, counts) = each(
    ("build a --ring 100 --bearings 9", "32 of 32"),
    ("build b --ring 100", "8 of 8"),
    ("build a --min-range 11.2", "24 of 32"),
    ("build b --min-range 11.2", "24 of 24"),
    ("choose a 2 3 none", "31 of 32"),
    ("choose b 2 3 none", "31 of 31"),
  )
  with_survey(hall(), () => {
    write_file("b", readings.encode(fallen_hall()))
    _ = run_command(command)
    files = (read_file_bytes("a"), read_file_bytes("b"))
    expect run_command("compare a b").stdout.contains("Roof:     {counts} points compared")
    expect (read_file_bytes("a"), read_file_bytes("b")) == files
  })
}
