// Files that earlier releases saved still open.
import codec
import server/scenarios { run_command, write_file }
import ../archive
import ../helpers { echo, ring, survey_of }
import ../main { expect_output, with_survey }
import ../readings
import ../rings { Rings }
import ./fixtures { neck, old_file }

test "an old file keeps its choices and outlines, and has no shortest range" with scenarios {
  with_survey(neck(), () => {
    write_file("a", old_file())
    expect run_command(each("sweeps a", "build a", "choose a 1 2 none")).exit_code == 0
    expect run_command("sweeps a").stdout.ends_with("4          1         1\n")
    expect_output(
      "outlines a",
      """
        depth_m,bearing_deg,radius_m,status,sweep,direction,echo
        1000.000,0.00,0.400,measured,1,1,1
        1000.000,45.00,0.400,estimated,,,
        1000.000,90.00,0.400,estimated,,,
        1000.000,135.00,0.400,estimated,,,
        1000.000,180.00,0.400,measured,1,3,1
        1000.000,225.00,0.400,estimated,,,
        1000.000,270.00,0.400,measured,1,4,1
        1000.000,315.00,0.400,estimated,,,
        """,
    )
  })
}

// What `build --bearings 8 --min-range 0.5` saved for `neck`, before there were maps.
const work_without_rings = """
  5343573183e544455c197184df37c0ab16b509b600e082bb6c4bdd0819e8036019f40160e917c6b0
  """

test "a file that was built before there were maps has rings of 3 m" {
  work = codec.from_hex(work_without_rings.replace("\n", "")) else panic("it's hex")
  opened = archive.decode(readings.encode(neck()) + work)
  expect opened.rings() == Rings { width: 3000, sectors: 8 } and opened.survey.min_range == 500
  expect archive.decode(old_file()).ring_width == 3000
}

// What `build --bearings 8` and `choose 1 4 2` saved for the survey below, when a repeat could be
// chosen automatically.
const work_with_repeats = """
  5343573184e544455c1971abc484df37c0ab16b509b619e803828d252c7b1a40420f1a40420f82bb6c4bdd0819e80361
  68c1611a8617321734aa3909419f607b678319000718676300000000011930751a40420f00c12525193075c1611a8617
  321734aa3909419f607b6783190007186763000100192823011930751a40420f00c12525193075c1611a8617321734aa
  3909419f607b6783190007186763010200195046011930751a40420f00c12525193075c1611a8617321734aa3909419f
  607b6783190007186763010300197869011930751a40420f01c1252519307519e8036282071867630300c10d760119b8
  0be2b569b4
  """

test "an old file keeps a picked repeat, and loses any other at its next build" with scenarios {
  var sweep = ring(1_000_000, 30_000, count: 4)
  for edit heard in sweep.directions[2..] { heard = [echo(15_000, 150), echo(30_000, 60)] }
  work = codec.from_hex(work_with_repeats.replace("\n", "")) else panic("it's hex")
  with_survey(neck(), () => {
    write_file("a", readings.encode(survey_of([sweep])) + work)
    expect run_command("outlines a").stdout.contains("1000.000,180.00,30.000,measured,1,3,2\n")
    expect run_command("build a").exit_code == 0
    outlines = run_command("outlines a").stdout
    expect outlines.contains("1000.000,180.00,30.000,estimated,,,\n")
    expect outlines.contains("1000.000,270.00,30.000,operator,1,4,2\n")
  })
}
