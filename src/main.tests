// Runs the real main on a simulated machine. The tests of single commands are in commands/, and
// those here are for what they all share.
import server/scenarios { CommandResult, read_file_bytes, run_command, write_file }
import ./commands/fixtures { cylinder, pocketed, square, with_pipe }
import ./helpers { rings }
import ./survey { Survey }

// Runs a test's commands on a machine that has this survey in the file `a`.
pub fn with_survey(survey: Survey, scene: fn()) {
  scenarios.run(main, autostart: false, () => {
    write_file("a", readings.encode(survey))
    scene()
  })
}

// A length as it's written on the command line.
pub fn in_meters(millimeters: Int) -> Text { Meters.units(millimeters).text() }

pub fn expect_output(command: Str, lines: Str) {
  expect run_command(command) == CommandResult { stdout: "{lines}\n" }
}

pub fn expect_refusal(command: Str, message: Str) {
  expect run_command(command) == CommandResult { exit_code: 1, stderr: "cavern: {message}\n" }
}

test "a missing or foreign file is refused" with scenarios {
  with_survey(cylinder(), () => {
    write_file("letter", "Dear Sir")
    expect_refusal("sweeps letter", "letter: this isn't a survey file")
    expect_refusal("sweeps b", "\"b\": no such file or folder")
    expect run_command("sweeps").exit_code == 2
  })
}

test "compare and creep refuse the wrong order or another cavern" with scenarios {
  command = each("compare", "creep")
  with_survey(cylinder(), () => {
    write_file("b", readings.encode(pocketed()))
    write_file("c", readings.encode(Survey { ..pocketed(), cavern: "K2" }))
    expect_refusal("{command} b a", "b: it's newer than a, and the earlier survey comes first")
    expect_refusal("{command} a c", "a: it isn't of the same cavern as c")
  })
}

test "a cavern's name can't add lines to a report, or steer the terminal" with scenarios {
  with_survey(Survey { ..cylinder(), cavern: "K1\n\u{1b}[2J" }, () => {
    output =
      run_command(each("sweeps a", "echoes a 1", "build a", "compare a a", "creep a a")).stdout
    expect output.lines()[0].contains("[2J") and not output.contains("\u{1b}")
  })
}

test "every command refuses a damaged file, and leaves it as it is" with scenarios {
  command = each(
    "build a",
    "choose a 1 2 none",
    "outlines a",
    "roof a",
    "floor a",
    "sweeps a",
    "echoes a 1",
    "compare a b",
    "compare b a",
    "creep a b",
    "creep b a",
  )
  with_survey(square(), () => {
    write_file("b", readings.encode(square()))
    _ = run_command("choose a 1 1 1")
    var file = read_file_bytes("a") else panic("the survey is still there")
    size = readings.encode(square()).size
    (at, kept, message) = each(
      (size - 6, file.size, "the readings are damaged: their checksum is wrong"),
      (size, size - 1, "the readings are cut short"),
      (
        size + 9,
        file.size,
        "the saved work is damaged, but the readings in the first 52 bytes are sound",
      ),
    )
    file[at] ^= 1
    write_file("a", file[..kept])
    expect_refusal(command, "a: {message}")
    expect read_file_bytes("a") == file[..kept]
    expect size == 52
  })
}

test "every command passes over a pipe, even before a build, and the operator may still pick it"
    with scenarios {
  with_survey(with_pipe(rings(1_040_000, [20_000; 21]), 999), () => {
    write_file("b", readings.encode(rings(1_040_000, [20_000; 21])))
    expect run_command("sweeps a").stdout.ends_with("72         12         0\n")
    expect run_command("echoes a 2").stdout.contains("0.00  estimated  1: 0.999 (60)\n")
    expect run_command(each("compare a b", "compare b a")).stdout
      .contains("No compared wall point has")

    expect_output("choose a 2 1 1", "Sweep 2, direction 1: estimated -> echo 1 (operator)")
    expect run_command("outlines a").stdout.lines().filter(line => line.contains(",0.999,"))
      == ["1041.000,0.00,0.999,operator,2,1,1"]
  })
}
