import ./helpers { ring, survey_of }
import ./survey { Echo, Sweep }

test "a tilted beam lands above or below the sonar, and nearer the well" {
  (tilt, depth, radius) = each(
    (0, 1_000_000, 20_000),
    (3000, 990_000, 17_321),
    (-3000, 1_010_000, 17_321),
    (9000, 980_000, 0),
    (-9000, 1_020_000, 0),
  )
  survey = survey_of([Sweep { ..ring(1_000_000, 20_000), tilt, correction: -700 }])
  source = Source { sweep: 0, direction: 1, echo: 0 }
  expect points(survey, Map())[1]
    == WallPoint { source, is_level: tilt == 0, depth, bearing: 35_800, radius }
}

test "a direction with no usable echo gives no point" {
  var sweep = ring(0, 20_000, count: 4)
  sweep.directions[2] = []
  expect points(survey_of([sweep]), Map()).map(point => point.source.direction) == [0, 1, 3]
}

test "a point is as far from the sonar as its echo's range" (survey: Survey) {
  for point in points(survey, Map()) {
    sweep = survey.sweeps[point.source.sweep]
    range = sweep.directions[point.source.direction][point.source.echo].range
    distance = (point.radius.pow(2) + (point.depth - sweep.depth).pow(2)).isqrt()
    expect (distance - range).abs() <= 1
  }
}

type Near = Int where 1 <= it <= 2000
type Heard = List<(Near, u8)> where it.size <= 3

test "an echo under the shortest range counts for as little as one below the noise floor" (
  heard: [Heard; 12],
  min_range: Near,
  is_picked: Bool,
) {
  directions = heard.map(all => all.map(((range, strength)) => Echo { range, strength }))
  survey = survey_of([Sweep { ..ring(0, 1), tilt: each(0, 6000), directions }])
  var faint = copy survey
  for edit echoes in faint.sweeps[0].directions {
    for edit echo in echoes {
      if echo.range < min_range { echo.strength = 0 }
    }
  }

  var decided: Decisions = Map()
  if is_picked and not heard[0].is_empty() { decided[Beam { sweep: 0, direction: 0 }] = :pick(0) }
  expect points(Survey { ..survey, min_range }, decided) == points(faint, decided)
}

test "a repeat counts for as little as an echo below the noise floor" (
  heard: [Heard; 12],
  min_range: Near,
  is_picked: Bool,
) {
  directions = heard.map(all => all.map(((range, strength)) => Echo { range, strength }))
  survey = Survey { ..survey_of([Sweep { ..ring(0, 1), directions }]), min_range }
  var faint = copy survey
  for direction, edit echoes in faint.sweeps[0].directions {
    for edit echo in echoes {
      for first in directions[direction] {
        is_double = (echo.range - 2 * first.range).abs() <= 300
        if is_double and first.strength > echo.strength and first.range >= min_range {
          echo.strength = 0
        }
      }
    }
  }

  var decided: Decisions = Map()
  if is_picked and not heard[0].is_empty() { decided[Beam { sweep: 0, direction: 0 }] = :pick(0) }
  expect points(survey, decided) == points(faint, decided)
}
