import ./caverns { Drum, surveyed }
import ./helpers { echo, ring, survey_of }
import ./survey { Range, Sweep, Tilt }

fn is_near(value: F64, expected: F64, share: F64) -> Bool {
  (value - expected).abs() <= share * expected
}

test "a cylinder has a cylinder's volume, on any grid" {
  survey = survey_of([ring(1_010_000, 20_000), ring(1_000_000, 20_000)])
  grid = Grid { step: each(100, 1000, 5000), sectors: each(8, 72, 360) }
  expect is_near(build(survey, Map(), grid).volume().total, pi * 400.0 * 10.0, 1e-9)
}

type Down = Int where 0 <= it <= 30_000
type Downs = List<Down> where 1 <= it.size <= 4

test "echoes of one radius give a cylinder from the highest to the lowest, on any grid" (
  downs: Downs,
  radius: Range,
  grid: Grid,
) {
  survey = survey_of(downs.map(down => ring(1_000_000 + down, radius, count: 5)))
  sorted = downs.sorted()
  height = F64(sorted[sorted.size - 1] - sorted[0]) / 1000.0
  expected = pi * (F64(radius) / 1000.0).powi(2) * height
  expect is_near(build(survey, Map(), grid).volume().total, expected, 1e-9)
}

// The slow way: go down from the highest point to the lowest, by half millimeters, and give each
// slice to the outline that's nearest to it.
fn sliced_volume(shape: Shape, points: [WallPoint]) -> Volume {
  depths = points.map(point => Int(point.depth))
  (some(top), some(bottom)) = (depths.min(), depths.max())
    else return Volume { total: 0.0, estimated: 0.0 }

  var slices = List.filled(shape.outlines.size, 0), row = 0
  for slice in 2 * top..2 * bottom {
    middle = 2 * slice + 1  // In quarters of a millimeter.
    while row + 1 < slices.size
        and (middle - 4 * shape.depth(row + 1)).abs() < (middle - 4 * shape.depth(row)).abs() {
      row += 1
    }

    slices[row] += 1
  }

  var volume = Volume { total: 0.0, estimated: 0.0 }
  for at, outline in shape.outlines {
    for vertex in outline {
      area = pi * (F64(vertex.radius()) / 1000.0).powi(2) / F64(outline.size)
      volume.total += area * F64(slices[at]) / 2000.0
      if vertex is :estimated(_) { volume.estimated += area * F64(slices[at]) / 2000.0 }
    }
  }

  volume
}

type Short = Int where 1 <= it <= 10_000
type Stops = List<(Down, Tilt, Short)> where it.size <= 4

test "each outline stands for the depths that are nearest to it, between the chosen echoes" (
  stops: Stops,
  grid: Grid,
) {
  survey = survey_of(stops.map(((down, tilt, range)) => {
    var sweep = Sweep { ..ring(down, range, count: 9), tilt }
    sweep.directions[0].push(echo(2 * range + 400, 1))  // This one is never chosen.
    sweep
  }))

  shape = build(survey, Map(), grid)
  expected = sliced_volume(shape, wall.points(survey, Map()))
  expect is_near(shape.volume().total, expected.total, 1e-9)
  expect is_near(shape.volume().estimated, expected.estimated, 1e-9)
}

test "an oval cavern keeps its volume when every direction also hears a pipe, faintly" {
  var sweeps: List<Sweep> = [ring(1_000_000, 1), ring(1_010_000, 1)]
  for edit sweep in sweeps {
    for direction, edit echoes in sweep.directions {
      angle = F64(5 * direction).to_radians()
      meters = ((angle.cos() / 30.0).powi(2) + (angle.sin() / 20.0).powi(2)).pow(-0.5)
      echoes = [echo(400, 60), echo(wall.nearest_int(1000.0 * meters), 150)]
    }
  }

  expect is_near(build(survey_of(sweeps), Map(), Grid {}).volume().total, pi * 600.0 * 10.0, 0.001)
}

test "levels between sweeps are estimated from those above and below" {
  shape = build(survey_of([ring(1_000_000, 20_000), ring(1_004_000, 24_000)]), Map(), Grid {})
  expect shape.outlines[1].all(vertex => vertex == :estimated(21_000))
  expect shape.outlines[4].all(vertex => vertex is :measured(_))
  expect is_near(shape.volume().estimated, pi * (441.0 + 484.0 + 529.0), 1e-9)
}

test "unmeasured cells of an outline are estimated across north" {
  var sweep = ring(0, 20_000)
  sweep.directions[70][0].range = 20_900
  (sweep.directions[71], sweep.directions[0]) = ([], [])
  outline = build(survey_of([sweep]), Map(), Grid {}).outlines[0]
  expect (outline[71], outline[0]) == (:estimated(20_600), :estimated(20_300))
}

test "a cell is estimated along the shorter way between measured ones" {
  (apart, expected) = each((1000, 22_000), (10_000, 20_000))
  var middle = ring(apart, 20_000)
  middle.directions[9] = []
  shape = build(survey_of([ring(0, 21_000), middle, ring(2 * apart, 23_000)]), Map(), Grid {})
  expect shape.outlines[apart / 1000][9] == :estimated(expected)
}

test "an estimate takes the shorter way by any margin, and its nearer end counts for more" {
  // The way around the outline is two sectors of a 20 m circle, or 3.49 m.
  (step, expected) = each((1100, 22_000), (1200, 20_000))
  var middle = ring(2 * step, 20_000)
  middle.directions[9] = []
  survey = survey_of([ring(0, 24_000), middle, ring(3 * step, 21_000)])
  expect build(survey, Map(), Grid { step }).outlines[2][9] == :estimated(expected)
}

test "a level between sweeps follows each bearing's own radii" {
  var upper = ring(0, 20_000), lower = ring(2000, 20_000)
  upper.directions[9][0].range = 21_000
  lower.directions[30][0].range = 19_000
  outline = build(survey_of([upper, lower]), Map(), Grid {}).outlines[1]
  expect [0, 9, 30].map(sector => outline[sector].radius()) == [20_000, 20_500, 19_500]
}

test "an estimate is never outside the measured radii" (survey: Survey) {
  vertices = build(survey, Map(), Grid { step: 50_000, sectors: 8 }).outlines.join([])
  measured = vertices.filter(vertex => vertex is :measured(_)).map(vertex => vertex.radius())
  for vertex in vertices {
    expect measured.any(radius => radius <= vertex.radius())
    expect measured.any(radius => radius >= vertex.radius())
  }
}

fn ball(depth: F64, _bearing: F64) -> F64 { max(2500.0 - (depth - 1050.0).powi(2), 0.0).sqrt() }

test "tilted sweeps give the volume of a ball within 1%" {
  shape = build(surveyed(ball, 2026), Map(), Grid { step: each(250, 1000, 2000) })
  expect is_near(shape.volume().total, 4.0 / 3.0 * pi * 125_000.0, 0.01)
}

test "tilted sweeps give the volume of a flat-roofed drum within 2%" {
  shape = build(Drum {}.survey(2026), Map(), Grid { step: each(250, 1000, 2000) })
  expect is_near(shape.volume().total, pi * 900.0 * 100.0, 0.02)
}
