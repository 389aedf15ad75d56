// Tests of `cavern build`.
import math
import server/scenarios { check_all_or_nothing, read_file_bytes, run_command, write_file }
import ../grid { Step }
import ../helpers { dated, echo, ring, rings, survey_of }
import ../main { expect_output, expect_refusal, in_meters, with_survey }
import ../readings
import ../survey { Echo, Survey, Sweep }
import ../wall
import ./fixtures {
  cylinder, dome, fallen_hall, hall, loud_pipe, neck, old_file, square, tilted, with_pipe,
}

test "build saves the outlines, and reports the volume" with scenarios {
  with_survey(cylinder(), () => {
    expect_refusal("outlines a", "a: it has no outlines until you run `cavern build`")
    expect_output(
      "build a",
      """
        Cavern K1, surveyed 2026-03-09
        Outlines: 3, every 1.000 m from 1000.000 m to 1002.000 m
        Points:   216 measured, 0 estimated
        Volume:   2,513 m³, of which 0.0% is estimated
        """,
    )
    expect run_command("outlines a").stdout.lines().size == 1 + 216
    expect read_file_bytes("a") is some(file) and file.starts_with(readings.encode(cylinder()))
    expect_refusal("build b", "\"b\": no such file or folder")
  })
}

test "build keeps the last grid unless it's given another" with scenarios {
  with_survey(cylinder(), () => {
    first = run_command("build a --step 0.5 --bearings 36")
    expect first.stdout.contains("108 measured, 72 estimated")
    expect first.stdout.contains("2,513 m³, of which 50.0% is estimated")
    expect run_command("build a") == first
    expect run_command("build a --step 0").exit_code == 2
    expect run_command("build a --bearings 361").exit_code == 2
  })
}

test "a survey with no usable echo has no volume" with scenarios {
  with_survey(
    survey_of([]),
    () => expect_output(
      "build a",
      """
        Cavern K1, surveyed 2026-03-09
        No echo is usable, so there are no outlines and no volume.
        """,
    ),
  )
}

test "whatever fails during a build, the file is the old one or the new one" with scenarios {
  with_survey(square(), () => check_all_or_nothing("build a", reads: ["sweeps a", "outlines a"]))
}

// The volume

test "a cylinder has the same volume at every step, in build and in compare" with scenarios {
  with_survey(rings(1_040_000, [20_000; 21]), () => {
    volume = "25,133 m³, of which 0.0% is estimated"
    expect run_command("build a --step {each(1, 7, 25, 100)}").stdout.lines()[3]
      == "Volume:   {volume}"
    expect run_command("compare a a").stdout.lines()[1..3].all(line => line.ends_with(volume))
  })
}

test "a single outline stands for all the depths between the echoes" with scenarios {
  survey = survey_of([ring(1_117_000, 20_000, count: 12), ring(1_137_000, 20_000, count: 12)])
  with_survey(survey, () => {
    expect_output(
      "build a --step 100 --bearings 12",
      """
        Cavern K1, surveyed 2026-03-09
        Outlines: 1, every 100.000 m from 1100.000 m to 1100.000 m
        Points:   12 measured, 0 estimated
        Volume:   25,133 m³, of which 0.0% is estimated
        """,
    )
  })
}

test "the end outlines of a cone count as far as its echoes reach" with scenarios {
  survey = survey_of([ring(1_002_300, 20_000, count: 12), ring(1_004_400, 10_000, count: 12)])
  with_survey(survey, () => {
    expect_output(
      "build a --bearings 12",
      """
        Cavern K1, surveyed 2026-03-09
        Outlines: 3, every 1.000 m from 1002.000 m to 1004.000 m
        Points:   24 measured, 12 estimated
        Volume:   1,241 m³, of which 57.0% is estimated
        """,
    )
  })
}

// The shortest range

test "a pipe isn't taken for a wall that's unheard in one direction in six" with scenarios {
  with_survey(with_pipe(rings(1_040_000, [20_000; 21]), 400), () => {
    expect_output(
      "build a",
      """
        Cavern K1, surveyed 2026-03-09
        Outlines: 21, every 1.000 m from 1040.000 m to 1060.000 m
        Points:   1,260 measured, 252 estimated
        Volume:   25,133 m³, of which 16.7% is estimated
        Too near: 1,512 echoes under 1.000 m
        """,
    )
  })
}

test "a loud, steady echo beyond the shortest range wins, until that's raised" with scenarios {
  with_survey(loud_pipe(), () => {
    expect run_command("build a").stdout.contains("Volume:   28 m³")
    expect run_command("build a --min-range 2.5").stdout.contains("Volume:   2,513 m³")
  })
}

test "an echo at exactly the shortest range is allowed" with scenarios {
  (meters, is_allowed) = each(("0", true), ("0.4", true), ("0.401", false), ("500", false))
  with_survey(neck(), () => {
    if each(false, true) { write_file("a", old_file()) }
    built = run_command("build a --min-range {meters}")
    expect built.exit_code == 0 and built.stdout.contains("No echo is usable") != is_allowed
    expect run_command("build a") == built
  })
}

test "a shortest range is from 0 to 500 m, to the millimeter" with scenarios {
  with_survey(neck(), () => {
    meters = each("-0.001", "500.001", "0.0005", "1m", "nan", "99999999999999999999", "")
    expect run_command("build a --min-range {meters}").exit_code == 2
    expect read_file_bytes("a") == readings.encode(neck())
  })
}

test "build counts an echo that's too near, however faint, and picked or not" with scenarios {
  var survey = survey_of([ring(1_117_000, 300, count: 12), ring(1_137_000, 300, count: 12)])
  survey.sweeps[0].directions[3].insert(0, echo(299, each(1, 127)))
  with_survey(survey, () => {
    if each(false, true) { expect run_command("choose a 1 4 1").exit_code == 0 }
    expect_output(
      "build a --step 1 --bearings 12 --min-range 0.3",
      """
        Cavern K1, surveyed 2026-03-09
        Outlines: 21, every 1.000 m from 1117.000 m to 1137.000 m
        Points:   24 measured, 228 estimated
        Volume:   6 m³, of which 95.0% is estimated
        Too near: 1 echo under 0.300 m
        """,
    )
  })
}

test "build says so when every echo is too near" with scenarios {
  with_survey(neck(), () => {
    expect_output(
      "build a",
      """
        Cavern K1, surveyed 2026-03-09
        No echo is usable, so there are no outlines and no volume.
        Too near: 4 echoes under 1.000 m
        """,
    )
  })
}

// Repeats

// Level sweeps a meter apart, from 1,000 to 1,010 m. Each direction hears the wall at this range,
// and more faintly at twice that.
fn echoing(ranges: [Int]) -> Survey {
  directions: List<List<Echo>> = ranges.map(range => [echo(range, 150), echo(2 * range, 60)])
  survey_of(List.filled_by(11, row => Sweep { ..ring(1_000_000 + 1000 * row, 1), directions }))
}

test "a ledge isn't smoothed over by its own second echo" with scenarios {
  ranges = List.filled_by(72, direction => if 10 <= direction < 30 { 15_000 } else { 30_000 })
  with_survey(echoing(ranges), () => {
    expect run_command("build a").stdout.contains("22,384 m³, of which 0.0% is estimated")
  })
}

test "a long oval has the volume that it has without second echoes" with scenarios {
  survey = echoing(List.filled_by(36, direction => {
    bearing = math.tau * F64(direction) / 36.0
    wall.nearest_int(1.0 / (bearing.cos() / 45_000.0).hypot(bearing.sin() / 15_000.0))
  }))

  var clean = copy survey
  for edit sweep in clean.sweeps {
    for edit heard in sweep.directions { heard.truncate(1) }
  }

  with_survey(survey, () => {
    write_file("b", readings.encode(clean))
    expect run_command("build a") == run_command("build b")
  })
}

test "a repeat isn't the wall, but the operator may still pick it" with scenarios {
  var survey = dated("2050-08-06", rings(1_009_000, [30_000; 3]))
  for edit sweep in survey.sweeps {
    for edit heard in sweep.directions[10..30] { heard = [echo(14_900, 120), echo(30_000, 40)] }
  }

  with_survey(survey, () => {
    expect_output(
      "build a",
      """
        Cavern K1, surveyed 2050-08-06
        Outlines: 3, every 1.000 m from 1009.000 m to 1011.000 m
        Points:   216 measured, 0 estimated
        Volume:   4,472 m³, of which 0.0% is estimated
        """,
    )
    expect_output("choose a 2 11 2", "Sweep 2, direction 11: echo 1 -> echo 2 (operator)")
  })
}

// The roof and the floor

test "build counts the points on the roof and the floor" with scenarios {
  with_survey(fallen_hall(), () => {
    expect_output(
      "build a --bearings 8",
      """
        Cavern K1, surveyed 2027-03-09
        Outlines: 22, every 1.000 m from 999.000 m to 1020.000 m
        Points:   27 measured, 149 estimated
        Volume:   17,609 m³, of which 88.1% is estimated
        Roof:     32 points, highest at 998.693 m
        Floor:    24 points, lowest at 1020.200 m
        """,
    )
  })
}

test "the lowest depth is that of the map's points, where a pick has displaced a lower echo"
    with scenarios {
  var lower = tilted(-90, 10_000)
  lower.directions[0][0].range = 11_000
  with_survey(survey_of([lower, tilted(-90, 10_200, count: 1)]), () => {
    expect run_command("build a").stdout.ends_with("Floor:    8 points, lowest at 1021.000 m\n")
    _ = run_command("choose a 2 1 1")
    expect run_command("build a").stdout.ends_with("Floor:    8 points, lowest at 1020.200 m\n")
    _ = run_command("build a --min-range 20")
    expect run_command("build a").stdout.contains("Floor:    1 point, lowest at 1020.200 m\n")
  })
}

test "build keeps the last ring width, and has no line for an empty map" with scenarios {
  with_survey(dome(), () => {
    expect run_command("build a").stdout.contains("Roof:     8 points")
    expect_output(each("build a --ring 40", "build a --ring 100"), """
      Cavern K1, surveyed 2026-03-09
      Outlines: 13, every 1.000 m from 992.000 m to 1004.000 m
      Points:   15 measured, 921 estimated
      Volume:   6,276 m³, of which 98.2% is estimated
      Roof:     3 points, highest at 991.554 m
      Too near: 1 echo under 1.000 m
      """)
    expect run_command("build a").stdout.contains("Roof:     3 points")
  })
}

test "a ring's width is from 0.1 to 100 m, to the millimeter" with scenarios {
  with_survey(dome(), () => {
    refused = run_command("build a --ring {each("0.099", "100.001", "3.0005", "0", "-3", "nan")}")
    expect refused.exit_code == 2 and refused.stdout == "" and refused.stderr.contains("--ring")
    expect read_file_bytes("a") == readings.encode(dome())
    expect run_command("build a --ring {each("0.1", "2.345", "100")}").exit_code == 0
  })
}

// What the commands print about the choices, the outlines, the volumes and the wall's places.
fn wall_outputs() -> List<Text> {
  ["echoes b 8", "outlines b", "build b", "compare a b"].map(command => {
    copy run_command(command).stdout.cut_text("Roof:").0
  })
}

test "the ring width changes no choice, outline, volume or wall place" (width: Step)
    with scenarios {
  var later = fallen_hall()
  later.sweeps[4].directions[2][0].range = 21_000
  with_survey(hall(), () => {
    write_file("b", readings.encode(later))
    _ = run_command("build b --bearings 8")
    _ = run_command("choose b 8 5 2")
    expected = wall_outputs()
    expect expected[3].contains("outward")
    expect run_command("build {each("a", "b")} --ring {in_meters(width)}").exit_code == 0
    expect wall_outputs() == expected
  })
}
