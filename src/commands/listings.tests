// Tests of `cavern sweeps`, `cavern echoes` and `cavern outlines`.
import server/scenarios { run_command }
import ../helpers { ring }
import ../main { expect_output, expect_refusal, with_survey }
import ../survey { Sweep }
import ./fixtures { cylinder, square }

test "sweeps lists each sweep" with scenarios {
  var survey = cylinder()
  survey.sweeps[2].tilt = -1550
  survey.sweeps[2].correction = 5
  with_survey(
    survey,
    () => expect_output(
      "sweeps a",
      """
        Cavern K1, surveyed 2026-03-09
        sweep   depth m  tilt °  compass °  directions  estimated  operator
            1  1000.000    0.00       0.00          72          0         0
            2  1001.000    0.00       0.00          72          0         0
            3  1002.000  -15.50       0.05          72          0         0
        """,
    ),
  )
}

test "echoes shows what was heard and what was chosen" with scenarios {
  with_survey(square(), () => {
    expect_output(
      "echoes a 1",
      """
        Cavern K1, surveyed 2026-03-09
        Sweep 1, at 1000.000 m, tilted 0.00°
        direction  bearing °  wall       echoes: range m (strength)
                1     359.00  echo 2     1: 7.500 (250)  2: 20.000 (100)
                2      89.00  echo 1     1: 20.000 (100)
                3     179.00  echo 1     1: 20.000 (100)
                4     269.00  estimated  none
        """,
    )
    expect_refusal("echoes a 2", "a: there's no sweep 2")
    expect run_command("echoes a 0").exit_code == 2
  })
}

test "an outline names each point's echo, or marks it as estimated" with scenarios {
  with_survey(square(), () => {
    _ = run_command("build a --bearings 8")
    expect_output(
      "outlines a --depth 1000",
      """
        depth_m,bearing_deg,radius_m,status,sweep,direction,echo
        1000.000,0.00,20.000,measured,1,1,2
        1000.000,45.00,20.000,estimated,,,
        1000.000,90.00,20.000,measured,1,2,1
        1000.000,135.00,20.000,estimated,,,
        1000.000,180.00,20.000,measured,1,3,1
        1000.000,225.00,20.000,estimated,,,
        1000.000,270.00,20.000,estimated,,,
        1000.000,315.00,20.000,estimated,,,
        """,
    )
    expect_refusal("outlines a --depth 1000.5", "a: there's no outline at 1000.500 m")
    expect_refusal("outlines a --depth 999", "a: there's no outline at 999.000 m")
  })
}

test "each command shows the sweep or the outline that was asked for, with its choices"
    with scenarios {
  var survey = square()
  survey.sweeps.push(ring(1_002_000, 21_000, count: 3))
  with_survey(survey, () => {
    expect_output("choose a 2 1 1", "Sweep 2, direction 1: echo 1 -> echo 1 (operator)")
    expect_output("choose a 2 3 none", "Sweep 2, direction 3: echo 1 -> estimated (operator)")
    expect run_command("sweeps a").stdout.lines()[3].words().list()[4..] == ["3", "1", "2"]
    expect_output(
      "echoes a 2",
      """
        Cavern K1, surveyed 2026-03-09
        Sweep 2, at 1002.000 m, tilted 0.00°
        direction  bearing °  wall                  echoes: range m (strength)
                1       0.00  echo 1 (operator)     1: 21.000 (100)
                2     120.00  echo 1                1: 21.000 (100)
                3     240.00  estimated (operator)  1: 21.000 (100)
        """,
    )

    _ = run_command("build a --bearings 9")
    expect_output(
      "outlines a --depth 1002",
      """
        depth_m,bearing_deg,radius_m,status,sweep,direction,echo
        1002.000,0.00,21.000,operator,2,1,1
        1002.000,40.00,21.000,estimated,,,
        1002.000,80.00,21.000,estimated,,,
        1002.000,120.00,21.000,measured,2,2,1
        1002.000,160.00,21.000,estimated,,,
        1002.000,200.00,21.000,estimated,,,
        1002.000,240.00,21.000,estimated,,,
        1002.000,280.00,21.000,estimated,,,
        1002.000,320.00,21.000,estimated,,,
        """,
    )
    expect_refusal("outlines a --depth 1003", "a: there's no outline at 1003.000 m")
  })
}
