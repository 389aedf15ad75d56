// Tests of `cavern roof` and `cavern floor`.
import server/scenarios { read_file_bytes, run_command }
import ../helpers { survey_of }
import ../main { expect_output, with_survey }
import ../readings
import ./fixtures { dome, fallen_hall, tilted }

test "roof prints the map of a survey that was never built, and saves nothing" with scenarios {
  with_survey(dome(), () => {
    expect_output(
      "roof a",
      """
        ring_m,bearing_deg,depth_m,status,sweep,direction,echo
        9.000,270.00,991.987,measured,3,4,1
        12.000,0.00,991.554,measured,3,1,1
        12.000,90.00,991.813,measured,2,2,1
        12.000,270.00,991.813,measured,2,4,1
        18.000,0.00,1003.000,measured,5,1,1
        18.000,90.00,1003.000,measured,5,2,1
        18.000,180.00,1003.000,measured,5,3,1
        18.000,270.00,1003.000,measured,5,4,1
        """,
    )
    expect_output("floor a", "ring_m,bearing_deg,depth_m,status,sweep,direction,echo")
    expect read_file_bytes("a") == readings.encode(dome())
  })
}

test "floor prints the map on the saved sectors, with the operator's pick first" with scenarios {
  with_survey(fallen_hall(), () => {
    _ = run_command("build a --bearings 8")
    expect_output("choose a 8 5 2", "Sweep 8, direction 5: echo 1 -> echo 2 (operator)")
    expect_output(
      "floor a",
      """
        ring_m,bearing_deg,depth_m,status,sweep,direction,echo
        3.000,0.00,1020.052,measured,6,5,1
        3.000,45.00,1020.052,measured,6,6,1
        3.000,90.00,1020.052,measured,6,7,1
        3.000,135.00,1020.052,measured,6,8,1
        3.000,180.00,1020.052,measured,6,1,1
        3.000,225.00,1020.052,measured,6,2,1
        3.000,270.00,1020.052,measured,6,3,1
        3.000,315.00,1020.052,measured,6,4,1
        6.000,0.00,1019.963,measured,7,5,1
        6.000,45.00,1019.963,measured,7,6,1
        6.000,90.00,1019.963,measured,7,7,1
        6.000,135.00,1019.963,measured,7,8,1
        6.000,180.00,1019.291,measured,7,1,1
        6.000,225.00,1019.067,measured,7,2,1
        6.000,270.00,1019.291,measured,7,3,1
        6.000,315.00,1019.963,measured,7,4,1
        9.000,0.00,1019.499,operator,8,5,2
        9.000,45.00,1020.200,measured,9,6,1
        9.000,90.00,1020.200,measured,9,7,1
        9.000,135.00,1020.200,measured,9,8,1
        9.000,180.00,1020.200,measured,9,1,1
        9.000,225.00,1020.200,measured,9,2,1
        9.000,270.00,1020.200,measured,9,3,1
        9.000,315.00,1020.200,measured,9,4,1
        """,
    )
  })
}

test "a map has no echo that was rejected, or that's too near and wasn't picked" with scenarios {
  (surface, degrees, depth) = each(("roof", 90, "1009.100"), ("floor", -90, "1010.900"))
  with_survey(survey_of([tilted(degrees, 900)]), () => {
    expect run_command("{surface} a").stdout.lines().size == 1
    _ = run_command("choose a 1 2 1")
    expect run_command("{surface} a").stdout.lines().size == 2
    expect run_command("{surface} a").stdout.ends_with(",{depth},operator,1,2,1\n")

    _ = run_command("build a --min-range 0.9")
    _ = run_command("choose a 1 3 none")
    output = run_command("{surface} a").stdout
    expect output.lines().size == 1 + 7 and not output.contains(",1,3,1\n")
  })
}

test "a level echo that the operator rejects no longer keeps an echo off the roof" with scenarios {
  with_survey(dome(), () => {
    _ = run_command("build a --ring 2.5")
    expect not run_command("roof a").stdout.contains(",4,2,1\n")
    _ = run_command("choose a 1 2 none")
    expect run_command("roof a").stdout.contains("\n7.500,90.00,1003.981,measured,4,2,1\n")
  })
}
