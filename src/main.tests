// Runs the real main on a simulated machine. The tests of single commands are in commands/, and
// those here are for what they all share.
import codec
import server/scenarios { CommandResult, read_file_bytes, run_command, write_file }
import ./grid { Grid }
import ./helpers { echo, ring, rings, survey_of }
import ./survey { Survey, Sweep }
import ./commands/fixtures {
  cylinder, dome, fallen_hall, neck, old_file, pocketed, square, tilted, with_pipe,
}

// Runs a test's commands on a machine that has this survey in the file `a`.
pub fn with_survey(survey: Survey, scene: fn()) {
  scenarios.run(main, autostart: false, () => {
    write_file("a", readings.encode(survey))
    scene()
  })
}

// A length as it's written on the command line.
pub fn in_meters(millimeters: Int) -> Text { Meters.units(millimeters).text() }

pub fn expect_output(command: Str, lines: Str) {
  expect run_command(command) == CommandResult { stdout: "{lines}\n" }
}

pub fn expect_refusal(command: Str, message: Str) {
  expect run_command(command) == CommandResult { exit_code: 1, stderr: "cavern: {message}\n" }
}

test "sweeps lists each sweep" with scenarios {
  var survey = cylinder()
  survey.sweeps[2].tilt = -1550
  survey.sweeps[2].correction = 5
  with_survey(
    survey,
    () => expect_output(
      "sweeps a",
      """
        Cavern K1, surveyed 2026-03-09
        sweep   depth m  tilt °  compass °  directions  estimated  operator
            1  1000.000    0.00       0.00          72          0         0
            2  1001.000    0.00       0.00          72          0         0
            3  1002.000  -15.50       0.05          72          0         0
        """,
    ),
  )
}

test "a missing or foreign file is refused" with scenarios {
  with_survey(cylinder(), () => {
    write_file("letter", "Dear Sir")
    expect_refusal("sweeps letter", "letter: this isn't a survey file")
    expect_refusal("sweeps b", "\"b\": no such file or folder")
    expect run_command("sweeps").exit_code == 2
  })
}

test "sample writes a survey, but never over another file" with scenarios {
  with_survey(cylinder(), () => {
    expect run_command("sample b --later") == CommandResult {}
    expect run_command("sweeps b").stdout.starts_with("Cavern Salzgrund 7, surveyed 2026-05-14\n")
    expect_refusal("sample a", "\"a\": it already exists")
  })
}

test "echoes shows what was heard and what was chosen" with scenarios {
  with_survey(square(), () => {
    expect_output(
      "echoes a 1",
      """
        Cavern K1, surveyed 2026-03-09
        Sweep 1, at 1000.000 m, tilted 0.00°
        direction  bearing °  wall       echoes: range m (strength)
                1     359.00  echo 2     1: 7.500 (250)  2: 20.000 (100)
                2      89.00  echo 1     1: 20.000 (100)
                3     179.00  echo 1     1: 20.000 (100)
                4     269.00  estimated  none
        """,
    )
    expect_refusal("echoes a 2", "a: there's no sweep 2")
    expect run_command("echoes a 0").exit_code == 2
  })
}

test "an outline names each point's echo, or marks it as estimated" with scenarios {
  with_survey(square(), () => {
    _ = run_command("build a --bearings 8")
    expect_output(
      "outlines a --depth 1000",
      """
        depth_m,bearing_deg,radius_m,status,sweep,direction,echo
        1000.000,0.00,20.000,measured,1,1,2
        1000.000,45.00,20.000,estimated,,,
        1000.000,90.00,20.000,measured,1,2,1
        1000.000,135.00,20.000,estimated,,,
        1000.000,180.00,20.000,measured,1,3,1
        1000.000,225.00,20.000,estimated,,,
        1000.000,270.00,20.000,estimated,,,
        1000.000,315.00,20.000,estimated,,,
        """,
    )
    expect_refusal("outlines a --depth 1000.5", "a: there's no outline at 1000.500 m")
    expect_refusal("outlines a --depth 999", "a: there's no outline at 999.000 m")
  })
}

test "compare and creep refuse the wrong order or another cavern" with scenarios {
  command = each("compare", "creep")
  with_survey(cylinder(), () => {
    write_file("b", readings.encode(pocketed()))
    write_file("c", readings.encode(Survey { ..pocketed(), cavern: "K2" }))
    expect_refusal("{command} b a", "b: it's newer than a, and the earlier survey comes first")
    expect_refusal("{command} a c", "a: it isn't of the same cavern as c")
  })
}

test "each command shows the sweep or the outline that was asked for, with its choices"
    with scenarios {
  var survey = square()
  survey.sweeps.push(ring(1_002_000, 21_000, count: 3))
  with_survey(survey, () => {
    expect_output("choose a 2 1 1", "Sweep 2, direction 1: echo 1 -> echo 1 (operator)")
    expect_output("choose a 2 3 none", "Sweep 2, direction 3: echo 1 -> estimated (operator)")
    expect run_command("sweeps a").stdout.lines()[3].words().list()[4..] == ["3", "1", "2"]
    expect_output(
      "echoes a 2",
      """
        Cavern K1, surveyed 2026-03-09
        Sweep 2, at 1002.000 m, tilted 0.00°
        direction  bearing °  wall                  echoes: range m (strength)
                1       0.00  echo 1 (operator)     1: 21.000 (100)
                2     120.00  echo 1                1: 21.000 (100)
                3     240.00  estimated (operator)  1: 21.000 (100)
        """,
    )

    _ = run_command("build a --bearings 9")
    expect_output(
      "outlines a --depth 1002",
      """
        depth_m,bearing_deg,radius_m,status,sweep,direction,echo
        1002.000,0.00,21.000,operator,2,1,1
        1002.000,40.00,21.000,estimated,,,
        1002.000,80.00,21.000,estimated,,,
        1002.000,120.00,21.000,measured,2,2,1
        1002.000,160.00,21.000,estimated,,,
        1002.000,200.00,21.000,estimated,,,
        1002.000,240.00,21.000,estimated,,,
        1002.000,280.00,21.000,estimated,,,
        1002.000,320.00,21.000,estimated,,,
        """,
    )
    expect_refusal("outlines a --depth 1003", "a: there's no outline at 1003.000 m")
  })
}

test "a cavern's name can't add lines to a report, or steer the terminal" with scenarios {
  with_survey(Survey { ..cylinder(), cavern: "K1\n\u{1b}[2J" }, () => {
    output =
      run_command(each("sweeps a", "echoes a 1", "build a", "compare a a", "creep a a")).stdout
    expect output.lines()[0].contains("[2J") and not output.contains("\u{1b}")
  })
}

test "every command refuses a damaged file, and leaves it as it is" with scenarios {
  command = each(
    "build a",
    "choose a 1 2 none",
    "outlines a",
    "roof a",
    "floor a",
    "sweeps a",
    "echoes a 1",
    "compare a b",
    "compare b a",
    "creep a b",
    "creep b a",
  )
  with_survey(square(), () => {
    write_file("b", readings.encode(square()))
    _ = run_command("choose a 1 1 1")
    var file = read_file_bytes("a") else panic("the survey is still there")
    size = readings.encode(square()).size
    (at, kept, message) = each(
      (size - 6, file.size, "the readings are damaged: their checksum is wrong"),
      (size, size - 1, "the readings are cut short"),
      (
        size + 9,
        file.size,
        "the saved work is damaged, but the readings in the first 52 bytes are sound",
      ),
    )
    file[at] ^= 1
    write_file("a", file[..kept])
    expect_refusal(command, "a: {message}")
    expect read_file_bytes("a") == file[..kept]
    expect size == 52
  })
}

test "every command passes over a pipe, even before a build, and the operator may still pick it"
    with scenarios {
  with_survey(with_pipe(rings(1_040_000, [20_000; 21]), 999), () => {
    write_file("b", readings.encode(rings(1_040_000, [20_000; 21])))
    expect run_command("sweeps a").stdout.ends_with("72         12         0\n")
    expect run_command("echoes a 2").stdout.contains("0.00  estimated  1: 0.999 (60)\n")
    expect run_command(each("compare a b", "compare b a")).stdout
      .contains("No compared wall point has")

    expect_output("choose a 2 1 1", "Sweep 2, direction 1: estimated -> echo 1 (operator)")
    expect run_command("outlines a").stdout.lines().filter(line => line.contains(",0.999,"))
      == ["1041.000,0.00,0.999,operator,2,1,1"]
  })
}

test "an old file keeps its choices and outlines, and has no shortest range" with scenarios {
  with_survey(neck(), () => {
    write_file("a", old_file())
    expect run_command(each("sweeps a", "build a", "choose a 1 2 none")).exit_code == 0
    expect run_command("sweeps a").stdout.ends_with("4          1         1\n")
    expect_output(
      "outlines a",
      """
        depth_m,bearing_deg,radius_m,status,sweep,direction,echo
        1000.000,0.00,0.400,measured,1,1,1
        1000.000,45.00,0.400,estimated,,,
        1000.000,90.00,0.400,estimated,,,
        1000.000,135.00,0.400,estimated,,,
        1000.000,180.00,0.400,measured,1,3,1
        1000.000,225.00,0.400,estimated,,,
        1000.000,270.00,0.400,measured,1,4,1
        1000.000,315.00,0.400,estimated,,,
        """,
    )
  })
}

// What `build --bearings 8 --min-range 0.5` saved for `neck`, before there were maps.
const work_without_rings = """
  5343573183e544455c197184df37c0ab16b509b600e082bb6c4bdd0819e8036019f40160e917c6b0
  """

test "a file that was built before there were maps has rings of 3 m" {
  work = codec.from_hex(work_without_rings.replace("\n", "")) else panic("it's hex")
  opened = archive.decode(readings.encode(neck()) + work)
  expect opened.map_grid() == Grid { step: 3000, sectors: 8 } and opened.survey.min_range == 500
  expect archive.decode(old_file()).ring_width == 3000
}

test "roof prints the map of a survey that was never built, and saves nothing" with scenarios {
  with_survey(dome(), () => {
    expect_output(
      "roof a",
      """
        ring_m,bearing_deg,depth_m,status,sweep,direction,echo
        9.000,270.00,991.987,measured,3,4,1
        12.000,0.00,991.554,measured,3,1,1
        12.000,90.00,991.813,measured,2,2,1
        12.000,270.00,991.813,measured,2,4,1
        18.000,0.00,1003.000,measured,5,1,1
        18.000,90.00,1003.000,measured,5,2,1
        18.000,180.00,1003.000,measured,5,3,1
        18.000,270.00,1003.000,measured,5,4,1
        """,
    )
    expect_output("floor a", "ring_m,bearing_deg,depth_m,status,sweep,direction,echo")
    expect read_file_bytes("a") == readings.encode(dome())
  })
}

test "floor prints the map on the saved sectors, with the operator's pick first" with scenarios {
  with_survey(fallen_hall(), () => {
    _ = run_command("build a --bearings 8")
    expect_output("choose a 8 5 2", "Sweep 8, direction 5: echo 1 -> echo 2 (operator)")
    expect_output(
      "floor a",
      """
        ring_m,bearing_deg,depth_m,status,sweep,direction,echo
        3.000,0.00,1020.052,measured,6,5,1
        3.000,45.00,1020.052,measured,6,6,1
        3.000,90.00,1020.052,measured,6,7,1
        3.000,135.00,1020.052,measured,6,8,1
        3.000,180.00,1020.052,measured,6,1,1
        3.000,225.00,1020.052,measured,6,2,1
        3.000,270.00,1020.052,measured,6,3,1
        3.000,315.00,1020.052,measured,6,4,1
        6.000,0.00,1019.963,measured,7,5,1
        6.000,45.00,1019.963,measured,7,6,1
        6.000,90.00,1019.963,measured,7,7,1
        6.000,135.00,1019.963,measured,7,8,1
        6.000,180.00,1019.291,measured,7,1,1
        6.000,225.00,1019.067,measured,7,2,1
        6.000,270.00,1019.291,measured,7,3,1
        6.000,315.00,1019.963,measured,7,4,1
        9.000,0.00,1019.499,operator,8,5,2
        9.000,45.00,1020.200,measured,9,6,1
        9.000,90.00,1020.200,measured,9,7,1
        9.000,135.00,1020.200,measured,9,8,1
        9.000,180.00,1020.200,measured,9,1,1
        9.000,225.00,1020.200,measured,9,2,1
        9.000,270.00,1020.200,measured,9,3,1
        9.000,315.00,1020.200,measured,9,4,1
        """,
    )
  })
}

test "a map has no echo that was rejected, or that's too near and wasn't picked" with scenarios {
  (surface, degrees, depth) = each(("roof", 90, "1009.100"), ("floor", -90, "1010.900"))
  with_survey(survey_of([tilted(degrees, 900)]), () => {
    expect run_command("{surface} a").stdout.lines().size == 1
    _ = run_command("choose a 1 2 1")
    expect run_command("{surface} a").stdout.lines().size == 2
    expect run_command("{surface} a").stdout.ends_with(",{depth},operator,1,2,1\n")

    _ = run_command("build a --min-range 0.9")
    _ = run_command("choose a 1 3 none")
    output = run_command("{surface} a").stdout
    expect output.lines().size == 1 + 7 and not output.contains(",1,3,1\n")
  })
}

test "a level echo that the operator rejects no longer keeps an echo off the roof" with scenarios {
  with_survey(dome(), () => {
    _ = run_command("build a --ring 2.5")
    expect not run_command("roof a").stdout.contains(",4,2,1\n")
    _ = run_command("choose a 1 2 none")
    expect run_command("roof a").stdout.contains("\n7.500,90.00,1003.981,measured,4,2,1\n")
  })
}

// What `build --bearings 8` and `choose 1 4 2` saved for the survey below, when a repeat could be
// chosen automatically.
const work_with_repeats = """
  5343573184e544455c1971abc484df37c0ab16b509b619e803828d252c7b1a40420f1a40420f82bb6c4bdd0819e80361
  68c1611a8617321734aa3909419f607b678319000718676300000000011930751a40420f00c12525193075c1611a8617
  321734aa3909419f607b6783190007186763000100192823011930751a40420f00c12525193075c1611a8617321734aa
  3909419f607b6783190007186763010200195046011930751a40420f00c12525193075c1611a8617321734aa3909419f
  607b6783190007186763010300197869011930751a40420f01c1252519307519e8036282071867630300c10d760119b8
  0be2b569b4
  """

test "an old file keeps a picked repeat, and loses any other at its next build" with scenarios {
  var sweep = ring(1_000_000, 30_000, count: 4)
  for edit heard in sweep.directions[2..] { heard = [echo(15_000, 150), echo(30_000, 60)] }
  work = codec.from_hex(work_with_repeats.replace("\n", "")) else panic("it's hex")
  with_survey(neck(), () => {
    write_file("a", readings.encode(survey_of([sweep])) + work)
    expect run_command("outlines a").stdout.contains("1000.000,180.00,30.000,measured,1,3,2\n")
    expect run_command("build a").exit_code == 0
    outlines = run_command("outlines a").stdout
    expect outlines.contains("1000.000,180.00,30.000,estimated,,,\n")
    expect outlines.contains("1000.000,270.00,30.000,operator,1,4,2\n")
  })
}
