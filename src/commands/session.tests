// Follows an operator through several commands on one pair of surveys.
import server/scenarios { write_file }
import ../helpers { dated, echo, rings }
import ../main { expect_output, expect_refusal, with_survey }
import ../readings
import ../survey { Survey }

fn round_wall(date: Str, ranges: [Int]) -> Survey {
  Survey { ..dated(date, rings(1_009_000, ranges, count: 18)), cavern: "K7", noise_floor: 30 }
}

fn earlier() -> Survey { round_wall("2050-01-09", [20_000; 3]) }

// Its middle sweep has a stray, a pocket, a lost echo and a faint one, and its lowest has crept in.
fn later() -> Survey {
  var survey = round_wall("2052-01-19", [20_000, 20_000, 19_800])
  edit middle = survey.sweeps[1].directions
  middle[0].insert(0, echo(2100, 127))
  middle[3] = [echo(22_050)]
  middle[4] = [echo(22_050)]
  middle[5] = [echo(20_240)]
  middle[9] = []
  middle[12] = [echo(20_000, 29)]
  survey.sweeps[2].directions[7] = [echo(19_566)]
  survey
}

test "a rejected direction shows in every listing and in a comparison, until it's taken back"
    with scenarios {
  with_survey(earlier(), () => {
    write_file("b", readings.encode(later()))
    expect_output("choose b 2 4 none", "Sweep 2, direction 4: echo 1 -> estimated (operator)")
    expect_output(
      "echoes b 2",
      """
        Cavern K7, surveyed 2052-01-19
        Sweep 2, at 1010.000 m, tilted 0.00°
        direction  bearing °  wall                  echoes: range m (strength)
                1       0.00  echo 2                1: 2.100 (127)  2: 20.000 (100)
                2      20.00  echo 1                1: 20.000 (100)
                3      40.00  echo 1                1: 20.000 (100)
                4      60.00  estimated (operator)  1: 22.050 (100)
                5      80.00  echo 1                1: 22.050 (100)
                6     100.00  echo 1                1: 20.240 (100)
                7     120.00  echo 1                1: 20.000 (100)
                8     140.00  echo 1                1: 20.000 (100)
                9     160.00  echo 1                1: 20.000 (100)
               10     180.00  estimated             none
               11     200.00  echo 1                1: 20.000 (100)
               12     220.00  echo 1                1: 20.000 (100)
               13     240.00  estimated             1: 20.000 (29)
               14     260.00  echo 1                1: 20.000 (100)
               15     280.00  echo 1                1: 20.000 (100)
               16     300.00  echo 1                1: 20.000 (100)
               17     320.00  echo 1                1: 20.000 (100)
               18     340.00  echo 1                1: 20.000 (100)
        """,
    )
    expect_output(
      "sweeps b",
      """
        Cavern K7, surveyed 2052-01-19
        sweep   depth m  tilt °  compass °  directions  estimated  operator
            1  1009.000    0.00       0.00          18          0         0
            2  1010.000    0.00       0.00          18          3         1
            3  1011.000    0.00       0.00          18          0         0
        """,
    )
    expect_output(
      "outlines b --depth 1010",
      """
        depth_m,bearing_deg,radius_m,status,sweep,direction,echo
        1010.000,0.00,20.000,measured,2,1,2
        1010.000,5.00,20.000,estimated,,,
        1010.000,10.00,20.000,estimated,,,
        1010.000,15.00,20.000,estimated,,,
        1010.000,20.00,20.000,measured,2,2,1
        1010.000,25.00,20.000,estimated,,,
        1010.000,30.00,20.000,estimated,,,
        1010.000,35.00,20.000,estimated,,,
        1010.000,40.00,20.000,measured,2,3,1
        1010.000,45.00,20.256,estimated,,,
        1010.000,50.00,20.512,estimated,,,
        1010.000,55.00,20.768,estimated,,,
        1010.000,60.00,19.900,estimated,,,
        1010.000,65.00,21.281,estimated,,,
        1010.000,70.00,21.537,estimated,,,
        1010.000,75.00,21.793,estimated,,,
        1010.000,80.00,22.050,measured,2,5,1
        1010.000,85.00,21.597,estimated,,,
        1010.000,90.00,21.145,estimated,,,
        1010.000,95.00,20.692,estimated,,,
        1010.000,100.00,20.240,measured,2,6,1
        1010.000,105.00,20.180,estimated,,,
        1010.000,110.00,20.120,estimated,,,
        1010.000,115.00,20.060,estimated,,,
        1010.000,120.00,20.000,measured,2,7,1
        1010.000,125.00,20.000,estimated,,,
        1010.000,130.00,20.000,estimated,,,
        1010.000,135.00,20.000,estimated,,,
        1010.000,140.00,20.000,measured,2,8,1
        1010.000,145.00,20.000,estimated,,,
        1010.000,150.00,20.000,estimated,,,
        1010.000,155.00,20.000,estimated,,,
        1010.000,160.00,20.000,measured,2,9,1
        1010.000,165.00,20.000,estimated,,,
        1010.000,170.00,20.000,estimated,,,
        1010.000,175.00,20.000,estimated,,,
        1010.000,180.00,19.900,estimated,,,
        1010.000,185.00,20.000,estimated,,,
        1010.000,190.00,20.000,estimated,,,
        1010.000,195.00,20.000,estimated,,,
        1010.000,200.00,20.000,measured,2,11,1
        1010.000,205.00,20.000,estimated,,,
        1010.000,210.00,20.000,estimated,,,
        1010.000,215.00,20.000,estimated,,,
        1010.000,220.00,20.000,measured,2,12,1
        1010.000,225.00,20.000,estimated,,,
        1010.000,230.00,20.000,estimated,,,
        1010.000,235.00,20.000,estimated,,,
        1010.000,240.00,19.900,estimated,,,
        1010.000,245.00,20.000,estimated,,,
        1010.000,250.00,20.000,estimated,,,
        1010.000,255.00,20.000,estimated,,,
        1010.000,260.00,20.000,measured,2,14,1
        1010.000,265.00,20.000,estimated,,,
        1010.000,270.00,20.000,estimated,,,
        1010.000,275.00,20.000,estimated,,,
        1010.000,280.00,20.000,measured,2,15,1
        1010.000,285.00,20.000,estimated,,,
        1010.000,290.00,20.000,estimated,,,
        1010.000,295.00,20.000,estimated,,,
        1010.000,300.00,20.000,measured,2,16,1
        1010.000,305.00,20.000,estimated,,,
        1010.000,310.00,20.000,estimated,,,
        1010.000,315.00,20.000,estimated,,,
        1010.000,320.00,20.000,measured,2,17,1
        1010.000,325.00,20.000,estimated,,,
        1010.000,330.00,20.000,estimated,,,
        1010.000,335.00,20.000,estimated,,,
        1010.000,340.00,20.000,measured,2,18,1
        1010.000,345.00,20.000,estimated,,,
        1010.000,350.00,20.000,estimated,,,
        1010.000,355.00,20.000,estimated,,,
        """,
    )
    expect_output(
      "compare a b --tolerance 0.1",
      """
        Cavern K7
        Earlier:  2050-01-09: from 1009.000 m to 1011.000 m, 2,513 m³, of which 75.0% is estimated
        Later:    2052-01-19: from 1009.000 m to 1011.000 m, 2,522 m³, of which 77.1% is estimated
        Compared: 51 of 216 points, which both surveys measured
        Unclear:  0 of those differ, but the wall's slope could explain it
        The wall has moved by more than 0.100 m in 2 places:
                     depth m        bearing °  points  mean m  most m  moved    earlier echo  later echo
        1010.000 to 1010.000  80.00 to 100.00       2   1.145   2.050  outward  2/5/1         2/5/1
        1011.000 to 1011.000   0.00 to 340.00      18   0.213   0.434  inward   3/8/1         3/8/1
        """,
    )
    expect_output("choose b 2 4 auto", "Sweep 2, direction 4: estimated (operator) -> echo 1")
  })
}

test "a survey of another cavern isn't compared, and one with a changed strength isn't built"
    with scenarios {
  with_survey(earlier(), () => {
    write_file("other", readings.encode(Survey {
      ..round_wall("2052-01-24", [20_000; 3]),
      cavern: "K8",
    }))

    expect_refusal("compare a other", "a: it isn't of the same cavern as other")

    var damaged = readings.encode(earlier())
    damaged[29] += 1  // This is the first echo's strength.
    write_file("damaged", damaged)
    expect_refusal("build damaged", "damaged: the readings are damaged: their checksum is wrong")
  })
}
