import ./helpers { echo, ring, survey_of }
import ./sample
import ./survey { Sweep }

fn is_near(value: F64, expected: F64, share: F64) -> Bool {
  (value - expected).abs() <= share * expected
}

test "a cylinder has a cylinder's volume, on any grid" {
  survey = survey_of([ring(1_010_000, 20_000), ring(1_000_000, 20_000)])
  grid = Grid { step: each(100, 1000, 5000), sectors: each(8, 72, 360) }
  expect is_near(build(survey, Map(), grid).volume().total, pi * 400.0 * 10.0, 1e-9)
}

test "an oval cavern keeps its volume when every direction also hears a pipe, faintly" {
  var sweeps: List<Sweep> = [ring(1_000_000, 1), ring(1_010_000, 1)]
  for edit sweep in sweeps {
    for direction, edit echoes in sweep.directions {
      angle = F64(5 * direction).to_radians()
      meters = ((angle.cos() / 30.0).powi(2) + (angle.sin() / 20.0).powi(2)).pow(-0.5)
      echoes = [echo(400, 60), echo(wall.nearest_int(1000.0 * meters), 150)]
    }
  }

  expect is_near(build(survey_of(sweeps), Map(), Grid {}).volume().total, pi * 600.0 * 10.0, 0.001)
}

test "levels between sweeps are estimated from those above and below" {
  shape = build(survey_of([ring(1_000_000, 20_000), ring(1_004_000, 24_000)]), Map(), Grid {})
  expect shape.outlines[1].all(vertex => vertex == :estimated(21_000))
  expect shape.outlines[4].all(vertex => vertex is :measured(_))
  expect is_near(shape.volume().estimated, pi * (441.0 + 484.0 + 529.0), 1e-9)
}

test "a gap in an outline is estimated across north" {
  var sweep = ring(0, 20_000)
  sweep.directions[70][0].range = 20_900
  (sweep.directions[71], sweep.directions[0]) = ([], [])
  outline = build(survey_of([sweep]), Map(), Grid {}).outlines[0]
  expect (outline[71], outline[0]) == (:estimated(20_600), :estimated(20_300))
}

test "a gap is estimated along its shorter side" {
  (apart, expected) = each((1000, 22_000), (10_000, 20_000))
  var middle = ring(apart, 20_000)
  middle.directions[9] = []
  shape = build(survey_of([ring(0, 21_000), middle, ring(2 * apart, 23_000)]), Map(), Grid {})
  expect shape.outlines[apart / 1000][9] == :estimated(expected)
}

test "the shorter gap wins by any margin, and the nearer end counts for more" {
  // The gap around the outline is two sectors of a 20 m circle, or 3.49 m.
  (step, expected) = each((1100, 22_000), (1200, 20_000))
  var middle = ring(2 * step, 20_000)
  middle.directions[9] = []
  survey = survey_of([ring(0, 24_000), middle, ring(3 * step, 21_000)])
  expect build(survey, Map(), Grid { step }).outlines[2][9] == :estimated(expected)
}

test "a level between sweeps follows each bearing's own radii" {
  var upper = ring(0, 20_000), lower = ring(2000, 20_000)
  upper.directions[9][0].range = 21_000
  lower.directions[30][0].range = 19_000
  outline = build(survey_of([upper, lower]), Map(), Grid {}).outlines[1]
  expect [0, 9, 30].map(sector => outline[sector].radius()) == [20_000, 20_500, 19_500]
}

test "an estimate is never outside the measured radii" (survey: Survey) {
  vertices = build(survey, Map(), Grid { step: 50_000, sectors: 8 }).outlines.join([])
  measured = vertices.filter(vertex => vertex is :measured(_)).map(vertex => vertex.radius())
  for vertex in vertices {
    expect measured.any(radius => radius <= vertex.radius())
    expect measured.any(radius => radius >= vertex.radius())
  }
}

fn ball(depth: F64, _bearing: F64) -> F64 { max(2500.0 - (depth - 1050.0).powi(2), 0.0).sqrt() }

fn drum(depth: F64, _bearing: F64) -> F64 {
  if 1000.0 < depth < 1100.0 { 30.0 } else { 0.0 }
}

test "tilted sweeps give the volume of a ball within 1%" {
  shape =
    build(sample.record(ball, sample.stations(), 2026), Map(), Grid { step: each(250, 1000, 2000) })
  expect is_near(shape.volume().total, 4.0 / 3.0 * pi * 125_000.0, 0.01)
}

test "tilted sweeps give the volume of a flat-roofed drum within 2%" {
  shape =
    build(sample.record(drum, sample.stations(), 2026), Map(), Grid { step: each(250, 1000, 2000) })
  expect is_near(shape.volume().total, pi * 900.0 * 100.0, 0.02)
}
