// Tests of `cavern creep`.
import server/scenarios { read_file_bytes, run_command, write_file }
import ../helpers { dated, echo, ring, rings, survey_of }
import ../main { expect_output, expect_refusal, with_survey }
import ../readings
import ../survey { Range, Survey, Sweep }
import ./fixtures { cylinder, pocketed, warning }

// A known change covers the depths from 1,009 m to `bottom`.
fn expect_creep(between: Str, change: Str, bottom: Int?, command: Str = "creep a b") {
  covers: Text = if bottom is some(meters) {
    "\nCovers:   from 1009.000 m to {meters}.000 m"
  } else {
    ""
  }

  expect_output(command, "Cavern K1\nBetween:  {between}\nCreep:    {change}{covers}")
}

test "creep says how fast the cavern has shrunk, and passes over a pipe" with scenarios {
  var later = dated("2054-05-21", rings(1_009_000, [29_550; 3]))
  for edit sweep in later.sweeps {
    for direction in 0..12 { sweep.directions[direction].insert(0, echo(512, 127)) }
  }

  with_survey(dated("2050-05-21", rings(1_009_000, [30_000; 3])), () => {
    write_file("b", readings.encode(later))
    expect_output(
      "creep a b",
      """
        Cavern K1
        Between:  2050-05-21 and 2054-05-21, 1,461 days
        Creep:    shrunk by 2.98%, or 0.74% a year
        Covers:   from 1009.000 m to 1011.000 m
        """,
    )
    expect_creep("2054-05-21 and 2054-05-21, 0 days", "no change", 1011, "creep b b")
    expect_refusal("creep b a", "b: it's newer than a, and the earlier survey comes first")
    expect run_command("creep a").exit_code == 2
    expect run_command("creep a b --tolerance 1").exit_code == 2
  })
}

test "creep has a yearly figure after 1 day, and none after 0 days" with scenarios {
  (date, days, change) = each(
    ("2052-05-16", "0 days", "shrunk by 1.99%"),
    ("2052-05-17", "1 day", "shrunk by 1.99%, or 726.85% a year"),
  )
  with_survey(dated("2052-05-16", rings(1_009_000, [20_000; 2])), () => {
    write_file("b", readings.encode(dated(date, rings(1_009_000, [19_800; 2]))))
    expect_creep("2052-05-16 and {date}, {days}", change, 1010)
  })
}

test "creep prints the growth from the shortest echo to the longest" with scenarios {
  with_survey(dated("2050-01-01", rings(1_009_000, [1; 2])), () => {
    write_file("b", readings.encode(dated("2050-01-02", rings(1_009_000, [500_000; 2]))))
    _ = run_command("build a --min-range 0")
    expect_creep(
      "2050-01-01 and 2050-01-02, 1 day",
      "grown by 24999999999900.00%, or 9131249999963475.00% a year",
      1010,
    )
  })
}

test "creep isn't known from single sweeps, which have no volume" with scenarios {
  with_survey(dated("2050-06-14", rings(1_009_000, [20_000])), () => {
    write_file("b", readings.encode(dated("2052-05-19", rings(1_009_000, [19_800]))))
    expect_creep("2050-06-14 and 2052-05-19, 705 days", "not known", none)
  })
}

test "creep changes no file, built or not" with scenarios {
  with_survey(cylinder(), () => {
    write_file("b", readings.encode(pocketed()))
    _ = run_command("build {each("a", "b")} --step 0.5")
    files = (read_file_bytes("a"), read_file_bytes("b"))
    expect run_command("creep a b").exit_code == 0
    expect (read_file_bytes("a"), read_file_bytes("b")) == files
  })
}

// Which echoes are used

test "creep offsets inward against outward, and follows the operator's pick" with scenarios {
  var later = dated("2051-05-27", rings(1_009_000, [19_800, 20_240, 20_000]))
  later.sweeps[1].directions[4].push(echo(22_050, 40))
  between = "2050-06-21 and 2051-05-27, 340 days"
  with_survey(dated("2050-06-21", rings(1_009_000, [20_000; 3])), () => {
    write_file("b", readings.encode(later))
    expect_creep(between, "grown by 0.71%, or 0.76% a year", 1011)
    expect_output("choose b 2 5 2", "Sweep 2, direction 5: echo 1 -> echo 2 (operator)")
    expect_creep(between, "grown by 0.84%, or 0.91% a year", 1011)
  })
}

test "a direction that the operator rejects, in either survey, isn't creep" with scenarios {
  var later = dated("2050-01-01", rings(1_009_000, [20_000; 2]))
  later.sweeps[0].directions[9][0].range = 22_000
  with_survey(dated("2050-01-01", rings(1_009_000, [20_000; 2])), () => {
    write_file("b", readings.encode(later))
    expect_creep("2050-01-01 and 2050-01-01, 0 days", "grown by 0.15%", 1010)
    _ = run_command("choose {each("a", "b")} 1 10 none")
    expect_creep("2050-01-01 and 2050-01-01, 0 days", "no change", 1010)
  })
}

test "creep uses each survey's own shortest range" with scenarios {
  (first, second, change) = each(("b", "a", "grown by 800.00%"), ("a", "b", "shrunk by 88.89%"))
  var survey = dated("2050-01-01", rings(1_009_000, [6000; 2]))
  for edit sweep in survey.sweeps {
    for edit echoes in sweep.directions { echoes.insert(0, echo(2000, 200)) }
  }

  between = "2050-01-01 and 2050-01-01, 0 days"
  with_survey(survey, () => {
    write_file("b", readings.encode(survey))
    _ = run_command("build {first} --min-range 3")
    expect_creep(between, change, 1010)
    _ = run_command("build {second} --min-range 3")
    expect_creep(between, "no change", 1010)
  })
}

test "creep uses the later survey's grid, and warns until that's wide enough" with scenarios {
  earlier = rings(1_010_000, [20_000; 2], apart: 2000)
  later = rings(1_009_000, [19_800; 2], apart: 2000)
  with_survey(earlier, () => {
    write_file("b", readings.encode(later))
    _ = run_command("build a --step 2")
    expect run_command("creep a b").stdout.ends_with("Creep:    not known\n{warning}\n")
    _ = run_command("build a --step 1")
    _ = run_command("build b --step 2")
    expect run_command("creep a b").stdout
      .ends_with("Creep:    shrunk by 1.99%\nCovers:   from 1010.000 m to 1012.000 m\n")
  })
}

test "a wide step doesn't set one depth against another, where each survey lost a sweep"
    with scenarios {
  ranges = [19_800, 20_000, 20_240]
  var earlier = dated("2050-08-01", rings(1_009_000, ranges))
  var later = dated("2052-09-08", rings(1_009_000, ranges))
  for edit heard in earlier.sweeps[1].directions { heard.clear() }
  for edit heard in later.sweeps[2].directions { heard.clear() }
  with_survey(earlier, () => {
    write_file("b", readings.encode(later))
    expect_output(
      "build b --step 5",
      """
        Cavern K1, surveyed 2052-09-08
        Outlines: 1, every 5.000 m from 1010.000 m to 1010.000 m
        Points:   72 measured, 0 estimated
        Volume:   1,257 m³, of which 0.0% is estimated
        """,
    )
    expect_creep("2050-08-01 and 2052-09-08, 769 days", "no change", 1009)
  })
}

// Adds sweeps from one depth, given each one's tilt in degrees and its range.
fn with_fan(take survey: Survey, depth: Int, fan: [(Int, Range)]) -> Survey {
  for (degrees, range) in fan {
    survey.sweeps.push(Sweep { ..ring(depth, range), tilt: 100 * degrees })
  }

  survey
}

test "creep covers just the depths where both surveys have level echoes" with scenarios {
  earlier = with_fan(dated("2050-01-04", rings(1_009_000, [20_000; 3])), 1_009_000, [
    (60, 8063),
    (47, 9571),
  ])
  later = with_fan(dated("2054-01-12", rings(1_009_000, [19_800; 4])), 1_009_000, [
    (60, 8063),
    (36, 11_903),
  ])
  with_survey(earlier, () => {
    write_file("b", readings.encode(later))
    expect_creep("2050-01-04 and 2054-01-12, 1,469 days", "shrunk by 1.99%, or 0.49% a year", 1011)
  })
}

test "creep isn't known from tilted sweeps alone" with scenarios {
  earlier = with_fan(dated("2050-01-07", survey_of([])), 1_013_000, [(36, 20_000), (60, 20_000)])
  later = with_fan(dated("2052-04-07", survey_of([])), 1_013_000, [(36, 19_800), (60, 19_800)])
  with_survey(earlier, () => {
    write_file("b", readings.encode(later))
    expect_creep("2050-01-07 and 2052-04-07, 821 days", "not known", none)
  })
}

test "creep covers the earlier echoes' own depths, and not the outlines' or the later echoes'"
    with scenarios {
  with_survey(survey_of([ring(9800, 20_000), ring(11_250, 20_000), ring(14_000, 20_000)]), () => {
    write_file("b", readings.encode(rings(8000, [20_000; 5])))
    expect run_command("creep a b").stdout.lines()[3..] == ["Covers:   from 9.800 m to 11.250 m"]
  })
}
