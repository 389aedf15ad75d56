// Tests of `cavern choose`.
import server/scenarios { check_all_or_nothing, check_concurrent, read_file_bytes, run_command }
import ../archive
import ../decisions { Beam, Decision }
import ../grid { Grid, Step }
import ../helpers { dated, echo, ring, rings, survey_of }
import ../main { expect_output, expect_refusal, in_meters, with_survey }
import ../readings
import ../shape
import ../survey { MinRange, Survey, Sweep }
import ./fixtures { square }

test "a choice lasts through builds, until it's taken back" with scenarios {
  with_survey(square(), () => {
    expect_output("choose a 1 1 1", "Sweep 1, direction 1: echo 2 -> echo 1 (operator)")
    expect run_command("outlines a").stdout.contains("1000.000,0.00,7.500,operator,1,1,1\n")
    _ = run_command("build a --bearings 8")
    expect run_command("outlines a").stdout.contains("1000.000,0.00,7.500,operator,1,1,1\n")
    expect run_command("sweeps a").stdout.ends_with("4          1         1\n")

    expect_output(
      "choose a 1 1 none",
      "Sweep 1, direction 1: echo 1 (operator) -> estimated (operator)",
    )
    expect run_command("outlines a").stdout.contains("1000.000,0.00,20.000,estimated,,,\n")

    expect_output("choose a 1 1 auto", "Sweep 1, direction 1: estimated (operator) -> echo 2")
    expect run_command("outlines a").stdout.contains("1000.000,0.00,20.000,measured,1,1,2\n")
  })
}

test "choose reports each neighbor that changed" with scenarios {
  with_survey(
    survey_of([ring(0, 20_000, count: 2)]),
    () => expect_output(
      "choose a 1 2 none",
      """
        Sweep 1, direction 1: echo 1 -> estimated
        Sweep 1, direction 2: echo 1 -> estimated (operator)
        """,
    ),
  )
}

test "a pick of a fainter echo changes only its own direction" with scenarios {
  (wall_echo, other) =
    each((echo(30_000, 150), echo(45_000, 90)), (echo(20_000, 120), echo(30_000, 60)))
  var survey = dated("2050-01-21", rings(1_009_000, [1; 3]))
  for edit sweep in survey.sweeps {
    sweep.directions = List.filled_by(36, _ => [wall_echo, other])
  }

  with_survey(survey, () => {
    expect_output("choose a 2 5 2", "Sweep 2, direction 5: echo 1 -> echo 2 (operator)")
  })
}

test "a choice of something that wasn't recorded changes nothing" with scenarios {
  with_survey(square(), () => {
    expect_refusal("choose a 2 1 1", "a: there's no such sweep")
    expect_refusal("choose a 1 5 auto", "a: there's no such direction")
    expect_refusal("choose a 1 1 3", "a: there's no such echo")
    expect run_command("choose a 1 1 0").exit_code == 2
    expect run_command("choose a 1 1 best").exit_code == 2
    expect read_file_bytes("a") == readings.encode(square())
  })
}

type Direction = Int where 0 <= it <= 4  // `square` has no direction 4.

type EchoIndex = Int where 0 <= it <= 2

type Action =
  | pick(Direction, EchoIndex)
  | reject(Direction)
  | auto(Direction)
  | rebuild(fine: Bool)
  | set_min_range(MinRange)
  | set_ring(Step)

type Actions = List<Action> where it.size <= 10

// Runs `choose` on `square`, and keeps `model` in step with it.
fn choose_in_both(
  edit model: decisions.Decisions,
  direction: Direction,
  word: Str,
  decision: Decision?,
) {
  heard = square().sweeps[0].directions.get(direction)
  exists = heard is some(all) and not (decision is some(:pick(index)) and index >= all.size)
  expect run_command("choose a 1 {direction + 1} {word}").exit_code == if exists { 0 } else { 1 }
  if not exists { return }
  beam = Beam { sweep: 0, direction }
  if decision is some(decided) { model[beam] = decided } else { _ = model.swap_remove(beam) }
}

test "after any commands, the file has the readings, the choices and their outlines" (
  actions: Actions,
) with scenarios {
  with_survey(square(), () => {
    var model: decisions.Decisions = Map(), grid = Grid {}, min_range = 1000, ring_width = 3000
    _ = run_command("build a")
    for action in actions {
      match action {
        :pick(direction, index) =>
          choose_in_both(edit model, direction, "{index + 1}", :pick(index))
        :reject(direction) => choose_in_both(edit model, direction, "none", :reject)
        :auto(direction) => choose_in_both(edit model, direction, "auto", none)
        :rebuild(fine) => {
          grid = if fine {
            Grid { step: 100, sectors: 12 }
          } else {
            Grid { step: 3000, sectors: 8 }
          }

          options = if fine { "--step 0.1 --bearings 12" } else { "--step 3 --bearings 8" }
          expect run_command("build a {options}").exit_code == 0
        }
        :set_min_range(millimeters) => {
          min_range = millimeters
          expect run_command("build a --min-range {in_meters(millimeters)}").exit_code == 0
        }
        :set_ring(millimeters) => {
          ring_width = millimeters
          expect run_command("build a --ring {in_meters(millimeters)}").exit_code == 0
        }
      }

      file = read_file_bytes("a") else panic("the survey is still there")
      saved = archive.decode(file)
      expect file.starts_with(readings.encode(square()))
      expect saved.decisions == model and saved.ring_width == ring_width
      expect saved.survey == Survey { ..square(), min_range }
      expect saved.shape == shape.build(saved.survey, model, grid)
    }
  })
}

test "whatever fails during a choice, the earlier ones are kept" with scenarios {
  with_survey(square(), () => {
    _ = run_command("choose a 1 1 1")
    check_all_or_nothing("choose a 1 2 none", reads: ["echoes a 1", "outlines a"])
  })
}

test "two operators at once act as if one came after the other" with scenarios {
  other = each(
    "choose a 1 2 none",
    "choose a 1 1 none",
    "build a --bearings 8",
    "build a --min-range 25",
    "build a --ring 5",
    "outlines a",
  )
  with_survey(square(), () => {
    check_concurrent("choose a 1 1 1", other, reads: ["echoes a 1", "outlines a"])
  })
}
