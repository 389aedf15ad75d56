import ./helpers { ring, survey_of }
import ./survey { Sweep }

test "a tilted beam lands above or below the sonar, and nearer the well" {
  (tilt, depth, radius) = each(
    (0, 1_000_000, 20_000),
    (3000, 990_000, 17_321),
    (-3000, 1_010_000, 17_321),
    (9000, 980_000, 0),
    (-9000, 1_020_000, 0),
  )
  survey = survey_of([Sweep { ..ring(1_000_000, 20_000), tilt, correction: -700 }])
  source = Source { sweep: 0, direction: 1, echo: 0 }
  expect points(survey, Map())[1]
    == WallPoint { source, is_level: tilt == 0, depth, bearing: 35_800, radius }
}

test "a direction with no usable echo gives no point" {
  var sweep = ring(0, 20_000, count: 4)
  sweep.directions[2] = []
  expect points(survey_of([sweep]), Map()).map(point => point.source.direction) == [0, 1, 3]
}

test "a point is as far from the sonar as its echo's range" (survey: Survey) {
  for point in points(survey, Map()) {
    sweep = survey.sweeps[point.source.sweep]
    range = sweep.directions[point.source.direction][point.source.echo].range
    distance = (point.radius.pow(2) + (point.depth - sweep.depth).pow(2)).isqrt()
    expect (distance - range).abs() <= 1
  }
}
