// Runs the real main on a simulated machine. The tests of single commands are in commands/, and
// those here are for what they all share.
import codec
import math
import server/scenarios {
  CommandResult, check_all_or_nothing, check_concurrent, read_file_bytes, run_command, write_file,
}
import ./grid { Step }
import ./helpers { dated, echo, ring, rings, survey_of }
import ./survey { Echo, MinRange, Survey, Sweep }
import ./wall
import ./commands/fixtures {
  cylinder, dome, fallen_hall, hall, loud_pipe, neck, old_file, pocketed, square, tilted, with_pipe,
}

// Runs a test's commands on a machine that has this survey in the file `a`.
pub fn with_survey(survey: Survey, scene: fn()) {
  scenarios.run(main, autostart: false, () => {
    write_file("a", readings.encode(survey))
    scene()
  })
}

pub fn expect_output(command: Str, lines: Str) {
  expect run_command(command) == CommandResult { stdout: "{lines}\n" }
}

pub fn expect_refusal(command: Str, message: Str) {
  expect run_command(command) == CommandResult { exit_code: 1, stderr: "cavern: {message}\n" }
}

test "sweeps lists each sweep" with scenarios {
  var survey = cylinder()
  survey.sweeps[2].tilt = -1550
  survey.sweeps[2].correction = 5
  with_survey(
    survey,
    () => expect_output(
      "sweeps a",
      """
        Cavern K1, surveyed 2026-03-09
        sweep   depth m  tilt °  compass °  directions  estimated  operator
            1  1000.000    0.00       0.00          72          0         0
            2  1001.000    0.00       0.00          72          0         0
            3  1002.000  -15.50       0.05          72          0         0
        """,
    ),
  )
}

test "a missing or foreign file is refused" with scenarios {
  with_survey(cylinder(), () => {
    write_file("letter", "Dear Sir")
    expect_refusal("sweeps letter", "letter: this isn't a survey file")
    expect_refusal("sweeps b", "\"b\": no such file or folder")
    expect run_command("sweeps").exit_code == 2
  })
}

test "sample writes a survey, but never over another file" with scenarios {
  with_survey(cylinder(), () => {
    expect run_command("sample b --later") == CommandResult {}
    expect run_command("sweeps b").stdout.starts_with("Cavern Salzgrund 7, surveyed 2026-05-14\n")
    expect_refusal("sample a", "\"a\": it already exists")
  })
}

test "echoes shows what was heard and what was chosen" with scenarios {
  with_survey(square(), () => {
    expect_output(
      "echoes a 1",
      """
        Cavern K1, surveyed 2026-03-09
        Sweep 1, at 1000.000 m, tilted 0.00°
        direction  bearing °  wall       echoes: range m (strength)
                1     359.00  echo 2     1: 7.500 (250)  2: 20.000 (100)
                2      89.00  echo 1     1: 20.000 (100)
                3     179.00  echo 1     1: 20.000 (100)
                4     269.00  estimated  none
        """,
    )
    expect_refusal("echoes a 2", "a: there's no sweep 2")
    expect run_command("echoes a 0").exit_code == 2
  })
}

test "build saves the outlines, and reports the volume" with scenarios {
  with_survey(cylinder(), () => {
    expect_refusal("outlines a", "a: it has no outlines until you run `cavern build`")
    expect_output(
      "build a",
      """
        Cavern K1, surveyed 2026-03-09
        Outlines: 3, every 1.000 m from 1000.000 m to 1002.000 m
        Points:   216 measured, 0 estimated
        Volume:   2,513 m³, of which 0.0% is estimated
        """,
    )
    expect run_command("outlines a").stdout.lines().size == 1 + 216
    expect read_file_bytes("a") is some(file) and file.starts_with(readings.encode(cylinder()))
    expect_refusal("build b", "\"b\": no such file or folder")
  })
}

test "build keeps the last grid unless it's given another" with scenarios {
  with_survey(cylinder(), () => {
    first = run_command("build a --step 0.5 --bearings 36")
    expect first.stdout.contains("108 measured, 72 estimated")
    expect first.stdout.contains("2,513 m³, of which 50.0% is estimated")
    expect run_command("build a") == first
    expect run_command("build a --step 0").exit_code == 2
    expect run_command("build a --bearings 361").exit_code == 2
  })
}

test "an outline names each point's echo, or marks it as estimated" with scenarios {
  with_survey(square(), () => {
    _ = run_command("build a --bearings 8")
    expect_output(
      "outlines a --depth 1000",
      """
        depth_m,bearing_deg,radius_m,status,sweep,direction,echo
        1000.000,0.00,20.000,measured,1,1,2
        1000.000,45.00,20.000,estimated,,,
        1000.000,90.00,20.000,measured,1,2,1
        1000.000,135.00,20.000,estimated,,,
        1000.000,180.00,20.000,measured,1,3,1
        1000.000,225.00,20.000,estimated,,,
        1000.000,270.00,20.000,estimated,,,
        1000.000,315.00,20.000,estimated,,,
        """,
    )
    expect_refusal("outlines a --depth 1000.5", "a: there's no outline at 1000.500 m")
    expect_refusal("outlines a --depth 999", "a: there's no outline at 999.000 m")
  })
}

test "a survey with no usable echo has no volume" with scenarios {
  with_survey(
    survey_of([]),
    () => expect_output(
      "build a",
      """
        Cavern K1, surveyed 2026-03-09
        No echo is usable, so there are no outlines and no volume.
        """,
    ),
  )
}

test "whatever fails during a build, the file is the old one or the new one" with scenarios {
  with_survey(square(), () => check_all_or_nothing("build a", reads: ["sweeps a", "outlines a"]))
}

test "a choice lasts through builds, until it's taken back" with scenarios {
  with_survey(square(), () => {
    expect_output("choose a 1 1 1", "Sweep 1, direction 1: echo 2 -> echo 1 (operator)")
    expect run_command("outlines a").stdout.contains("1000.000,0.00,7.500,operator,1,1,1\n")
    _ = run_command("build a --bearings 8")
    expect run_command("outlines a").stdout.contains("1000.000,0.00,7.500,operator,1,1,1\n")
    expect run_command("sweeps a").stdout.ends_with("4          1         1\n")

    expect_output(
      "choose a 1 1 none",
      "Sweep 1, direction 1: echo 1 (operator) -> estimated (operator)",
    )
    expect run_command("outlines a").stdout.contains("1000.000,0.00,20.000,estimated,,,\n")

    expect_output("choose a 1 1 auto", "Sweep 1, direction 1: estimated (operator) -> echo 2")
    expect run_command("outlines a").stdout.contains("1000.000,0.00,20.000,measured,1,1,2\n")
  })
}

test "choose reports each neighbor that changed" with scenarios {
  with_survey(
    survey_of([ring(0, 20_000, count: 2)]),
    () => expect_output(
      "choose a 1 2 none",
      """
        Sweep 1, direction 1: echo 1 -> estimated
        Sweep 1, direction 2: echo 1 -> estimated (operator)
        """,
    ),
  )
}

test "a choice of something that wasn't recorded changes nothing" with scenarios {
  with_survey(square(), () => {
    expect_refusal("choose a 2 1 1", "a: there's no such sweep")
    expect_refusal("choose a 1 5 auto", "a: there's no such direction")
    expect_refusal("choose a 1 1 3", "a: there's no such echo")
    expect run_command("choose a 1 1 0").exit_code == 2
    expect run_command("choose a 1 1 best").exit_code == 2
    expect read_file_bytes("a") == readings.encode(square())
  })
}

type Direction = Int where 0 <= it <= 4  // `square` has no direction 4.
type EchoIndex = Int where 0 <= it <= 2

type Action =
  | accept(Direction, EchoIndex)
  | reject(Direction)
  | auto(Direction)
  | rebuild(fine: Bool)
  | set_min_range(MinRange)
  | set_ring(Step)

type Actions = List<Action> where it.size <= 10

// Runs `choose` on `square`, and keeps `model` in step with it.
fn choose_in_both(edit model: picks.Picks, direction: Direction, word: Str, pick: Pick?) {
  heard = square().sweeps[0].directions.get(direction)
  exists = heard is some(all) and not (pick is some(:accept(index)) and index >= all.size)
  expect run_command("choose a 1 {direction + 1} {word}").exit_code == if exists { 0 } else { 1 }
  if not exists { return }
  beam = Beam { sweep: 0, direction }
  if pick is some(decided) { model[beam] = decided } else { _ = model.swap_remove(beam) }
}

test "after any commands, the file has the readings, the choices and their outlines" (
  actions: Actions,
) with scenarios {
  with_survey(square(), () => {
    var model: picks.Picks = Map(), grid = Grid {}, min_range = 1000, ring_width = 3000
    _ = run_command("build a")
    for action in actions {
      match action {
        :accept(direction, index) =>
          choose_in_both(edit model, direction, "{index + 1}", :accept(index))
        :reject(direction) => choose_in_both(edit model, direction, "none", :reject)
        :auto(direction) => choose_in_both(edit model, direction, "auto", none)
        :rebuild(fine) => {
          grid = if fine {
            Grid { step: 100, sectors: 12 }
          } else {
            Grid { step: 3000, sectors: 8 }
          }

          options = if fine { "--step 0.1 --bearings 12" } else { "--step 3 --bearings 8" }
          expect run_command("build a {options}").exit_code == 0
        }
        :set_min_range(millimeters) => {
          min_range = millimeters
          expect run_command("build a --min-range {Meters.units(millimeters)}").exit_code == 0
        }
        :set_ring(millimeters) => {
          ring_width = millimeters
          expect run_command("build a --ring {Meters.units(millimeters)}").exit_code == 0
        }
      }

      file = read_file_bytes("a") else panic("the survey is still there")
      saved = archive.decode(file)
      expect file.starts_with(readings.encode(square()))
      expect saved.picks == model and saved.ring_width == ring_width
      expect saved.survey == Survey { ..square(), min_range }
      expect saved.shape == shape.build(saved.survey, model, grid)
    }
  })
}

test "whatever fails during a choice, the earlier ones are kept" with scenarios {
  with_survey(square(), () => {
    _ = run_command("choose a 1 1 1")
    check_all_or_nothing("choose a 1 2 none", reads: ["echoes a 1", "outlines a"])
  })
}

test "two operators at once act as if one came after the other" with scenarios {
  other = each(
    "choose a 1 2 none",
    "choose a 1 1 none",
    "build a --bearings 8",
    "build a --min-range 25",
    "build a --ring 5",
    "outlines a",
  )
  with_survey(square(), () => {
    check_concurrent("choose a 1 1 1", other, reads: ["echoes a 1", "outlines a"])
  })
}

test "compare and creep refuse the wrong order or another cavern" with scenarios {
  command = each("compare", "creep")
  with_survey(cylinder(), () => {
    write_file("b", readings.encode(pocketed()))
    write_file("c", readings.encode(Survey { ..pocketed(), cavern: "K2" }))
    expect_refusal("{command} b a", "b: it's newer than a, and the earlier survey comes first")
    expect_refusal("{command} a c", "a: it isn't of the same cavern as c")
  })
}

test "each command shows the sweep or the outline that was asked for, with its choices"
    with scenarios {
  var survey = square()
  survey.sweeps.push(ring(1_002_000, 21_000, count: 3))
  with_survey(survey, () => {
    expect_output("choose a 2 1 1", "Sweep 2, direction 1: echo 1 -> echo 1 (operator)")
    expect_output("choose a 2 3 none", "Sweep 2, direction 3: echo 1 -> estimated (operator)")
    expect run_command("sweeps a").stdout.lines()[3].words().list()[4..] == ["3", "1", "2"]
    expect_output(
      "echoes a 2",
      """
        Cavern K1, surveyed 2026-03-09
        Sweep 2, at 1002.000 m, tilted 0.00°
        direction  bearing °  wall                  echoes: range m (strength)
                1       0.00  echo 1 (operator)     1: 21.000 (100)
                2     120.00  echo 1                1: 21.000 (100)
                3     240.00  estimated (operator)  1: 21.000 (100)
        """,
    )

    _ = run_command("build a --bearings 9")
    expect_output(
      "outlines a --depth 1002",
      """
        depth_m,bearing_deg,radius_m,status,sweep,direction,echo
        1002.000,0.00,21.000,operator,2,1,1
        1002.000,40.00,21.000,estimated,,,
        1002.000,80.00,21.000,estimated,,,
        1002.000,120.00,21.000,measured,2,2,1
        1002.000,160.00,21.000,estimated,,,
        1002.000,200.00,21.000,estimated,,,
        1002.000,240.00,21.000,estimated,,,
        1002.000,280.00,21.000,estimated,,,
        1002.000,320.00,21.000,estimated,,,
        """,
    )
    expect_refusal("outlines a --depth 1003", "a: there's no outline at 1003.000 m")
  })
}

test "a cavern's name can't add lines to a report, or steer the terminal" with scenarios {
  with_survey(Survey { ..cylinder(), cavern: "K1\n\u{1b}[2J" }, () => {
    output =
      run_command(each("sweeps a", "echoes a 1", "build a", "compare a a", "creep a a")).stdout
    expect output.lines()[0].contains("[2J") and not output.contains("\u{1b}")
  })
}

test "every command refuses a damaged file, and leaves it as it is" with scenarios {
  command = each(
    "build a",
    "choose a 1 2 none",
    "outlines a",
    "roof a",
    "floor a",
    "sweeps a",
    "echoes a 1",
    "compare a b",
    "compare b a",
    "creep a b",
    "creep b a",
  )
  with_survey(square(), () => {
    write_file("b", readings.encode(square()))
    _ = run_command("choose a 1 1 1")
    var file = read_file_bytes("a") else panic("the survey is still there")
    size = readings.encode(square()).size
    (at, kept, message) = each(
      (size - 6, file.size, "the readings are damaged: their checksum is wrong"),
      (size, size - 1, "the readings are cut short"),
      (
        size + 9,
        file.size,
        "the saved work is damaged, but the readings in the first 52 bytes are sound",
      ),
    )
    file[at] ^= 1
    write_file("a", file[..kept])
    expect_refusal(command, "a: {message}")
    expect read_file_bytes("a") == file[..kept]
    expect size == 52
  })
}

test "a pipe isn't taken for a wall that's unheard in one direction in six" with scenarios {
  with_survey(with_pipe(rings(1_040_000, [20_000; 21]), 400), () => {
    expect_output(
      "build a",
      """
        Cavern K1, surveyed 2026-03-09
        Outlines: 21, every 1.000 m from 1040.000 m to 1060.000 m
        Points:   1,260 measured, 252 estimated
        Volume:   25,133 m³, of which 16.7% is estimated
        Too near: 1,512 echoes under 1.000 m
        """,
    )
  })
}

test "every command passes over a pipe, even before a build, and the operator may still pick it"
    with scenarios {
  with_survey(with_pipe(rings(1_040_000, [20_000; 21]), 999), () => {
    write_file("b", readings.encode(rings(1_040_000, [20_000; 21])))
    expect run_command("sweeps a").stdout.ends_with("72         12         0\n")
    expect run_command("echoes a 2").stdout.contains("0.00  estimated  1: 0.999 (60)\n")
    expect run_command(each("compare a b", "compare b a")).stdout
      .contains("No compared wall point has")

    expect_output("choose a 2 1 1", "Sweep 2, direction 1: estimated -> echo 1 (operator)")
    expect run_command("outlines a").stdout.lines().filter(line => line.contains(",0.999,"))
      == ["1041.000,0.00,0.999,operator,2,1,1"]
  })
}

test "an old file keeps its choices and outlines, and has no shortest range" with scenarios {
  with_survey(neck(), () => {
    write_file("a", old_file())
    expect run_command(each("sweeps a", "build a", "choose a 1 2 none")).exit_code == 0
    expect run_command("sweeps a").stdout.ends_with("4          1         1\n")
    expect_output(
      "outlines a",
      """
        depth_m,bearing_deg,radius_m,status,sweep,direction,echo
        1000.000,0.00,0.400,measured,1,1,1
        1000.000,45.00,0.400,estimated,,,
        1000.000,90.00,0.400,estimated,,,
        1000.000,135.00,0.400,estimated,,,
        1000.000,180.00,0.400,measured,1,3,1
        1000.000,225.00,0.400,estimated,,,
        1000.000,270.00,0.400,measured,1,4,1
        1000.000,315.00,0.400,estimated,,,
        """,
    )
  })
}

test "an echo at exactly the shortest range is allowed" with scenarios {
  (meters, is_allowed) = each(("0", true), ("0.4", true), ("0.401", false), ("500", false))
  with_survey(neck(), () => {
    if each(false, true) { write_file("a", old_file()) }
    built = run_command("build a --min-range {meters}")
    expect built.exit_code == 0 and built.stdout.contains("No echo is usable") != is_allowed
    expect run_command("build a") == built
  })
}

test "a shortest range is from 0 to 500 m, to the millimeter" with scenarios {
  with_survey(neck(), () => {
    meters = each("-0.001", "500.001", "0.0005", "1m", "nan", "99999999999999999999", "")
    expect run_command("build a --min-range {meters}").exit_code == 2
    expect read_file_bytes("a") == readings.encode(neck())
  })
}

test "a loud, steady echo beyond the shortest range wins, until that's raised" with scenarios {
  with_survey(loud_pipe(), () => {
    expect run_command("build a").stdout.contains("Volume:   28 m³")
    expect run_command("build a --min-range 2.5").stdout.contains("Volume:   2,513 m³")
  })
}

test "build counts an echo that's too near, however faint, and picked or not" with scenarios {
  var survey = survey_of([ring(1_117_000, 300, count: 12), ring(1_137_000, 300, count: 12)])
  survey.sweeps[0].directions[3].insert(0, echo(299, each(1, 127)))
  with_survey(survey, () => {
    if each(false, true) { expect run_command("choose a 1 4 1").exit_code == 0 }
    expect_output(
      "build a --step 1 --bearings 12 --min-range 0.3",
      """
        Cavern K1, surveyed 2026-03-09
        Outlines: 21, every 1.000 m from 1117.000 m to 1137.000 m
        Points:   24 measured, 228 estimated
        Volume:   6 m³, of which 95.0% is estimated
        Too near: 1 echo under 0.300 m
        """,
    )
  })
}

test "build says so when every echo is too near" with scenarios {
  with_survey(neck(), () => {
    expect_output(
      "build a",
      """
        Cavern K1, surveyed 2026-03-09
        No echo is usable, so there are no outlines and no volume.
        Too near: 4 echoes under 1.000 m
        """,
    )
  })
}

test "a cylinder has the same volume at every step, in build and in compare" with scenarios {
  with_survey(rings(1_040_000, [20_000; 21]), () => {
    volume = "25,133 m³, of which 0.0% is estimated"
    expect run_command("build a --step {each(1, 7, 25, 100)}").stdout.lines()[3]
      == "Volume:   {volume}"
    expect run_command("compare a a").stdout.lines()[1..3].all(line => line.ends_with(volume))
  })
}

test "a single outline stands for all the depths between the echoes" with scenarios {
  survey = survey_of([ring(1_117_000, 20_000, count: 12), ring(1_137_000, 20_000, count: 12)])
  with_survey(survey, () => {
    expect_output(
      "build a --step 100 --bearings 12",
      """
        Cavern K1, surveyed 2026-03-09
        Outlines: 1, every 100.000 m from 1100.000 m to 1100.000 m
        Points:   12 measured, 0 estimated
        Volume:   25,133 m³, of which 0.0% is estimated
        """,
    )
  })
}

test "the end outlines of a cone count as far as its echoes reach" with scenarios {
  survey = survey_of([ring(1_002_300, 20_000, count: 12), ring(1_004_400, 10_000, count: 12)])
  with_survey(survey, () => {
    expect_output(
      "build a --bearings 12",
      """
        Cavern K1, surveyed 2026-03-09
        Outlines: 3, every 1.000 m from 1002.000 m to 1004.000 m
        Points:   24 measured, 12 estimated
        Volume:   1,241 m³, of which 57.0% is estimated
        """,
    )
  })
}

test "build counts the points on the roof and the floor" with scenarios {
  with_survey(fallen_hall(), () => {
    expect_output(
      "build a --bearings 8",
      """
        Cavern K1, surveyed 2027-03-09
        Outlines: 22, every 1.000 m from 999.000 m to 1020.000 m
        Points:   27 measured, 149 estimated
        Volume:   17,609 m³, of which 88.1% is estimated
        Roof:     32 points, highest at 998.693 m
        Floor:    24 points, lowest at 1020.200 m
        """,
    )
  })
}

test "build keeps the last ring width, and has no line for an empty map" with scenarios {
  with_survey(dome(), () => {
    expect run_command("build a").stdout.contains("Roof:     8 points")
    expect_output(each("build a --ring 40", "build a --ring 100"), """
      Cavern K1, surveyed 2026-03-09
      Outlines: 13, every 1.000 m from 992.000 m to 1004.000 m
      Points:   15 measured, 921 estimated
      Volume:   6,276 m³, of which 98.2% is estimated
      Roof:     3 points, highest at 991.554 m
      Too near: 1 echo under 1.000 m
      """)
    expect run_command("build a").stdout.contains("Roof:     3 points")
  })
}

test "the lowest depth is that of the map's points, where a pick has displaced a lower echo"
    with scenarios {
  var lower = tilted(-90, 10_000)
  lower.directions[0][0].range = 11_000
  with_survey(survey_of([lower, tilted(-90, 10_200, count: 1)]), () => {
    expect run_command("build a").stdout.ends_with("Floor:    8 points, lowest at 1021.000 m\n")
    _ = run_command("choose a 2 1 1")
    expect run_command("build a").stdout.ends_with("Floor:    8 points, lowest at 1020.200 m\n")
    _ = run_command("build a --min-range 20")
    expect run_command("build a").stdout.contains("Floor:    1 point, lowest at 1020.200 m\n")
  })
}

test "a ring's width is from 0.1 to 100 m, to the millimeter" with scenarios {
  with_survey(dome(), () => {
    refused = run_command("build a --ring {each("0.099", "100.001", "3.0005", "0", "-3", "nan")}")
    expect refused.exit_code == 2 and refused.stdout == "" and refused.stderr.contains("--ring")
    expect read_file_bytes("a") == readings.encode(dome())
    expect run_command("build a --ring {each("0.1", "2.345", "100")}").exit_code == 0
  })
}

// What `build --bearings 8 --min-range 0.5` saved for `neck`, before there were maps.
const work_without_rings = """
  5343573183e544455c197184df37c0ab16b509b600e082bb6c4bdd0819e8036019f40160e917c6b0
  """

test "a file that was built before there were maps has rings of 3 m" {
  work = codec.from_hex(work_without_rings.replace("\n", "")) else panic("it's hex")
  opened = archive.decode(readings.encode(neck()) + work)
  expect opened.map_grid() == Grid { step: 3000, sectors: 8 } and opened.survey.min_range == 500
  expect archive.decode(old_file()).ring_width == 3000
}

test "roof prints the map of a survey that was never built, and saves nothing" with scenarios {
  with_survey(dome(), () => {
    expect_output(
      "roof a",
      """
        ring_m,bearing_deg,depth_m,status,sweep,direction,echo
        9.000,270.00,991.987,measured,3,4,1
        12.000,0.00,991.554,measured,3,1,1
        12.000,90.00,991.813,measured,2,2,1
        12.000,270.00,991.813,measured,2,4,1
        18.000,0.00,1003.000,measured,5,1,1
        18.000,90.00,1003.000,measured,5,2,1
        18.000,180.00,1003.000,measured,5,3,1
        18.000,270.00,1003.000,measured,5,4,1
        """,
    )
    expect_output("floor a", "ring_m,bearing_deg,depth_m,status,sweep,direction,echo")
    expect read_file_bytes("a") == readings.encode(dome())
  })
}

test "floor prints the map on the saved sectors, with the operator's pick first" with scenarios {
  with_survey(fallen_hall(), () => {
    _ = run_command("build a --bearings 8")
    expect_output("choose a 8 5 2", "Sweep 8, direction 5: echo 1 -> echo 2 (operator)")
    expect_output(
      "floor a",
      """
        ring_m,bearing_deg,depth_m,status,sweep,direction,echo
        3.000,0.00,1020.052,measured,6,5,1
        3.000,45.00,1020.052,measured,6,6,1
        3.000,90.00,1020.052,measured,6,7,1
        3.000,135.00,1020.052,measured,6,8,1
        3.000,180.00,1020.052,measured,6,1,1
        3.000,225.00,1020.052,measured,6,2,1
        3.000,270.00,1020.052,measured,6,3,1
        3.000,315.00,1020.052,measured,6,4,1
        6.000,0.00,1019.963,measured,7,5,1
        6.000,45.00,1019.963,measured,7,6,1
        6.000,90.00,1019.963,measured,7,7,1
        6.000,135.00,1019.963,measured,7,8,1
        6.000,180.00,1019.291,measured,7,1,1
        6.000,225.00,1019.067,measured,7,2,1
        6.000,270.00,1019.291,measured,7,3,1
        6.000,315.00,1019.963,measured,7,4,1
        9.000,0.00,1019.499,operator,8,5,2
        9.000,45.00,1020.200,measured,9,6,1
        9.000,90.00,1020.200,measured,9,7,1
        9.000,135.00,1020.200,measured,9,8,1
        9.000,180.00,1020.200,measured,9,1,1
        9.000,225.00,1020.200,measured,9,2,1
        9.000,270.00,1020.200,measured,9,3,1
        9.000,315.00,1020.200,measured,9,4,1
        """,
    )
  })
}

test "a map has no echo that was rejected, or that's too near and wasn't picked" with scenarios {
  (surface, degrees, depth) = each(("roof", 90, "1009.100"), ("floor", -90, "1010.900"))
  with_survey(survey_of([tilted(degrees, 900)]), () => {
    expect run_command("{surface} a").stdout.lines().size == 1
    _ = run_command("choose a 1 2 1")
    expect run_command("{surface} a").stdout.lines().size == 2
    expect run_command("{surface} a").stdout.ends_with(",{depth},operator,1,2,1\n")

    _ = run_command("build a --min-range 0.9")
    _ = run_command("choose a 1 3 none")
    output = run_command("{surface} a").stdout
    expect output.lines().size == 1 + 7 and not output.contains(",1,3,1\n")
  })
}

test "a level echo that the operator rejects no longer keeps an echo off the roof" with scenarios {
  with_survey(dome(), () => {
    _ = run_command("build a --ring 2.5")
    expect not run_command("roof a").stdout.contains(",4,2,1\n")
    _ = run_command("choose a 1 2 none")
    expect run_command("roof a").stdout.contains("\n7.500,90.00,1003.981,measured,4,2,1\n")
  })
}

// What the commands print about the choices, the outlines, the volumes and the wall's places.
fn wall_outputs() -> List<Text> {
  ["echoes b 8", "outlines b", "build b", "compare a b"].map(command => {
    copy run_command(command).stdout.cut_text("Roof:").0
  })
}

test "the ring width changes no choice, outline, volume or wall place" (width: Step)
    with scenarios {
  var later = fallen_hall()
  later.sweeps[4].directions[2][0].range = 21_000
  with_survey(hall(), () => {
    write_file("b", readings.encode(later))
    _ = run_command("build b --bearings 8")
    _ = run_command("choose b 8 5 2")
    expected = wall_outputs()
    expect expected[3].contains("outward")
    expect run_command("build {each("a", "b")} --ring {Meters.units(width)}").exit_code == 0
    expect wall_outputs() == expected
  })
}

// Level sweeps a meter apart, from 1,000 to 1,010 m. Each direction hears the wall at this range,
// and more faintly at twice that.
fn echoing(ranges: [Int]) -> Survey {
  directions: List<List<Echo>> = ranges.map(range => [echo(range, 150), echo(2 * range, 60)])
  survey_of(List.filled_by(11, row => Sweep { ..ring(1_000_000 + 1000 * row, 1), directions }))
}

test "a ledge isn't smoothed over by its own second echo" with scenarios {
  ranges = List.filled_by(72, direction => if 10 <= direction < 30 { 15_000 } else { 30_000 })
  with_survey(echoing(ranges), () => {
    expect run_command("build a").stdout.contains("22,384 m³, of which 0.0% is estimated")
  })
}

test "a long oval has the volume that it has without second echoes" with scenarios {
  survey = echoing(List.filled_by(36, direction => {
    bearing = math.tau * F64(direction) / 36.0
    wall.nearest_int(1.0 / (bearing.cos() / 45_000.0).hypot(bearing.sin() / 15_000.0))
  }))

  var clean = copy survey
  for edit sweep in clean.sweeps {
    for edit heard in sweep.directions { heard.truncate(1) }
  }

  with_survey(survey, () => {
    write_file("b", readings.encode(clean))
    expect run_command("build a") == run_command("build b")
  })
}

test "a repeat isn't the wall, but the operator may still pick it" with scenarios {
  var survey = dated("2050-08-06", rings(1_009_000, [30_000; 3]))
  for edit sweep in survey.sweeps {
    for edit heard in sweep.directions[10..30] { heard = [echo(14_900, 120), echo(30_000, 40)] }
  }

  with_survey(survey, () => {
    expect_output(
      "build a",
      """
        Cavern K1, surveyed 2050-08-06
        Outlines: 3, every 1.000 m from 1009.000 m to 1011.000 m
        Points:   216 measured, 0 estimated
        Volume:   4,472 m³, of which 0.0% is estimated
        """,
    )
    expect_output("choose a 2 11 2", "Sweep 2, direction 11: echo 1 -> echo 2 (operator)")
  })
}

// What `build --bearings 8` and `choose 1 4 2` saved for the survey below, when a repeat could be
// chosen automatically.
const work_with_repeats = """
  5343573184e544455c1971abc484df37c0ab16b509b619e803828d252c7b1a40420f1a40420f82bb6c4bdd0819e80361
  68c1611a8617321734aa3909419f607b678319000718676300000000011930751a40420f00c12525193075c1611a8617
  321734aa3909419f607b6783190007186763000100192823011930751a40420f00c12525193075c1611a8617321734aa
  3909419f607b6783190007186763010200195046011930751a40420f00c12525193075c1611a8617321734aa3909419f
  607b6783190007186763010300197869011930751a40420f01c1252519307519e8036282071867630300c10d760119b8
  0be2b569b4
  """

test "an old file keeps a picked repeat, and loses any other at its next build" with scenarios {
  var sweep = ring(1_000_000, 30_000, count: 4)
  for edit heard in sweep.directions[2..] { heard = [echo(15_000, 150), echo(30_000, 60)] }
  work = codec.from_hex(work_with_repeats.replace("\n", "")) else panic("it's hex")
  with_survey(neck(), () => {
    write_file("a", readings.encode(survey_of([sweep])) + work)
    expect run_command("outlines a").stdout.contains("1000.000,180.00,30.000,measured,1,3,2\n")
    expect run_command("build a").exit_code == 0
    outlines = run_command("outlines a").stdout
    expect outlines.contains("1000.000,180.00,30.000,estimated,,,\n")
    expect outlines.contains("1000.000,270.00,30.000,operator,1,4,2\n")
  })
}

test "a pick of a fainter echo changes only its own direction" with scenarios {
  (wall_echo, other) =
    each((echo(30_000, 150), echo(45_000, 90)), (echo(20_000, 120), echo(30_000, 60)))
  var survey = dated("2050-01-21", rings(1_009_000, [1; 3]))
  for edit sweep in survey.sweeps {
    sweep.directions = List.filled_by(36, _ => [wall_echo, other])
  }

  with_survey(survey, () => {
    expect_output("choose a 2 5 2", "Sweep 2, direction 5: echo 1 -> echo 2 (operator)")
  })
}
