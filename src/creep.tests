import ./caverns { Drum, surveyed }
import ./grid { Grid }
import ./helpers { archive_of, built_on, echo, ring, rings, survey_of }
import ./sample
import ./survey { Survey, Sweep }
import ./wall

fn measure(earlier: Survey, later: Survey, grid: Grid = Grid {}) -> Change {
  of(archive_of(earlier), built_on(later, grid)).change
}

// The first figure, in hundredths of a percent. It's negative if the cavern has shrunk.
fn Change.signed(self) -> i128? {
  match self {
    :not_known => none
    :unchanged => 0
    :shrunk(share) => -share.total
    :grown(share) => share.total
  }
}

test "the yearly figure comes from the unrounded share" {
  expect change(1_000_000, 999_851, 1) == :shrunk(Share { total: 1, yearly: 544 })
  expect change(10_000, 10_400, 1461) == :grown(Share { total: 400, yearly: 100 })
  expect change(10_000, 10_001, 1461) == :grown(Share { total: 1, yearly: 0 })
  expect change(10_000, 9000, 0) == :shrunk(Share { total: 1000, yearly: none })
}

test "a share under 0.005% is no change, however short the time, and a tie goes away from 0" {
  sign = each(-1, 1)
  expect change(1_000_000, 1_000_000 + 49 * sign, 1) == :unchanged
  expect change(1_000_000, 1_000_000 + 50 * sign, 1).signed() == i128(sign)
}

test "even creep is the same on any grid, however much of the wall is estimated" {
  depths = [1_000_000, 1_002_000, 1_004_000, 1_010_000]
  surveys = [30_000, 29_970].map(range => survey_of(depths.map(depth => ring(depth, range))))
  grid = Grid { step: each(100, 1000, 7000, 100_000), sectors: each(8, 72, 360) }
  expect measure(surveys[0], surveys[1], grid).signed() == -20
}

test "inward and outward movement offset each other" {
  // 23² + 7² is twice 17².
  later = rings(0, [23_000, 7000])
  expect measure(rings(0, [17_000; 2]), later) == :unchanged
}

test "depths that only one survey reached aren't creep" {
  short = rings(10_000, [20_000; 3])
  var long = rings(9000, [20_000; 4])
  long.sweeps.push(ring(15_000, 40_000))
  expect measure(short, long) == :unchanged
  expect measure(long, short) == :unchanged
}

test "a bulge that one survey didn't hear, and so estimated as flat, isn't creep" {
  bulging = rings(0, [20_000, 22_000, 20_000])
  var unheard = copy bulging
  for direction in 0..each(20, 72) { unheard.sweeps[1].directions[direction] = [] }
  expect measure(bulging, unheard) == :unchanged
  expect measure(unheard, bulging) == :unchanged
}

test "creep isn't known if the cells that both measured had no volume" {
  whole = rings(10_000, [20_000; 2], apart: 2000)
  upright = survey_of([10_000, 12_000].map(depth => Sweep { ..ring(depth, 1000), tilt: 9000 }))
  (earlier, later) = each(
    (survey_of([]), whole),
    (whole, survey_of([])),
    (whole, rings(11_000, [19_000; 2], apart: 2000)),
    (rings(10_000, [20_000]), whole),
    (upright, rings(9000, [20_000; 2], apart: 2000)),
  )
  expect measure(earlier, later) == :not_known
}

test "a survey set against itself has never shrunk or grown" (survey: Survey) {
  expect measure(survey, survey, Grid { step: 50_000, sectors: 8 }) is :unchanged | :not_known
}

// A sweep from this many meters down, whose beams all end on the wall, the roof or the floor of a
// drum that reaches from 1,000 to 1,020 m.
fn in_drum(radius: F64, meters: Int, degrees: Int) -> Sweep {
  tilt = F64(degrees).abs().to_radians()
  height = F64(if degrees > 0 { meters - 1000 } else { 1020 - meters })
  range = if radius * tilt.tan() < height { radius / tilt.cos() } else { height / tilt.sin() }
  Sweep { ..ring(1000 * meters, wall.nearest_int(1000.0 * range)), tilt: 100 * degrees }
}

// Level sweeps a meter apart, and sweeps tilted every 5° from the end stations.
fn low_drum(radius: F64, top: Int, bottom: Int) -> Survey {
  var sweeps = List.filled_by(bottom - top + 1, row => in_drum(radius, top + row, 0))
  for degrees in 5..90 by 5 {
    sweeps.push(in_drum(radius, top, degrees))
    sweeps.push(in_drum(radius, bottom, -degrees))
  }

  survey_of(sweeps)
}

test "a flat roof that's swept from other stations isn't creep" {
  (radius, expected) = each((49.5, -199), (50.0, 0))
  expect measure(low_drum(50.0, 1005, 1015), low_drum(radius, 1004, 1016)).signed()
    == i128(expected)
}

test "a level echo is used even where the outlines kept a tilted one" {
  // The tilted echoes are at 0 and 1 m, on the nodes, and the level ones are 0.3 m lower.
  surveys = [20_000, 19_800].map(radius => survey_of([0, 1000].flat_map(depth => {
    [ring(depth + 300, radius), Sweep { ..ring(depth + 349, 20_003), tilt: 100 }]
  })))

  expect shape.build(surveys[1], Map(), Grid {}).measured(0, 0)?.is_level == false
  expect measure(surveys[0], surveys[1]).signed() == -199
}

// A ball of 40 m radius whose horizontal areas are scaled, swept every 5° from its center.
fn fanned_ball(areas: F64) -> Survey {
  survey_of(List.filled_by(35, step => {
    tilt = F64(5 * step - 85).to_radians()
    range = 40_000.0 / (tilt.cos().powi(2) / areas + tilt.sin().powi(2)).sqrt()
    Sweep { ..ring(1_050_000, wall.nearest_int(range)), tilt: 500 * step - 8500 }
  }))
}

test "tilted beams that slide along a sloping wall don't hide its creep" {
  expect measure(fanned_ball(1.0), fanned_ball(0.98)).signed() == -200
}

// A cell's radius, or none if nothing was heard there. Any two of these agree.
type NearTwenty = Int where 19_000 <= it <= 21_000
type Cells = [[NearTwenty?; 8]; 3]

// Sweeps at 0, 1 and 3 m, each with one direction to a sector.
fn heard(cells: Cells) -> Survey {
  survey_of(List.filled_by(3, row => Sweep {
    ..ring([0, 1000, 3000][row], 1),
    directions: cells[row].map(cell => if cell is some(range) { [echo(range)] } else { [] }),
  }))
}

test "creep is that of a slow sum over the directions that both surveys used" (
  earlier: Cells,
  later: Cells,
) {
  before = wall.points(heard(earlier), Map())
  after = wall.points(heard(later), Map())
  var volume = 0.0, gain = 0.0
  for was in before {
    now = after.first_where(point => point.source == was.source) else continue

    // An outline reaches half a meter up and down, unless the earlier survey ends at it.
    halves = [
      before.any(point => point.depth < was.depth),
      before.any(point => point.depth > was.depth),
    ]
    height = 0.5 * F64(halves.count(goes_on => goes_on))
    volume += height * F64(was.radius).powi(2)
    gain += height * (F64(now.radius).powi(2) - F64(was.radius).powi(2))
  }

  found = measure(heard(earlier), heard(later), Grid { sectors: 8 }).signed()
  expect (found is none) == (volume == 0.0)
  if found is some(share) {
    expect (F64(Int(share)) - 10_000.0 * gain / volume).abs() <= 0.500_001
  }
}

// A sweep of a wall that's rough from one depth to the next, and what each of two surveys lost.
data Layer { radius: NearTwenty, corrections: [i8; 2], lost: [[Bool; 8]; 2] }

test "an unchanged wall has no creep in a cell where both surveys heard one depth" (
  layers: [Layer; 5],
  whole: u8,
) {
  surveys = [0, 1].map(which => survey_of(List.filled_by(5, row => {
    layer = layers[row]
    var sweep = ring(1_000_000 + 2000 * row, layer.radius, count: 8)
    sweep.correction = Int(layer.corrections[which])
    for direction, edit echoes in sweep.directions {
      if layer.lost[which][direction] and row != Int(whole) % 5 { echoes.clear() }
    }

    sweep
  })))

  found = measure(surveys[0], surveys[1], Grid { step: each(20_000, 100_000), sectors: 8 })
  expect found is :unchanged | :not_known
}

// The tests below are behind README.md's account of how far to trust the figure.

// Surveys the sample cavern with its radii scaled, and with every station `lower` than usual.
fn resurvey(scale: F64, lower: Int) -> Survey {
  surveyed((depth, bearing) => scale * sample.first_shape(depth, bearing), 2026, lower: lower)
}

test "a creep of 0.40%, about 6 cm, or of nothing, is found to within 0.02%" {
  (scale, expected) = each((0.998, -40), (1.0, 0))
  later = resurvey(scale, lower: each(0, 300))
  expect measure(sample.make(false), later).signed() is some(share)
    and (share - expected).abs() <= 2
}

test "a sloping wall seems to creep if the later sweeps are at other depths" {
  // The radius grows by 0.1 m for each meter down.
  cone = [0, 300].map(lower => survey_of(List.filled_by(11, row => {
    ring(1000 * row + lower, 29_500 + 100 * row + lower / 10)
  })))

  expect measure(cone[0], cone[1]).signed() == 20
}

test "a wide step sets one depth against another, in a cell where no depth has both echoes" {
  var earlier = survey_of([ring(9000, 20_000), ring(11_000, 20_200)]), later = copy earlier
  for direction in 0..36 {
    earlier.sweeps[1].directions[direction] = []
    later.sweeps[0].directions[direction] = []
  }

  expect measure(earlier, later) == :unchanged
  expect measure(earlier, later, Grid { step: 5000 }).signed() == 101
}

test "a pocket's edge that only the later survey chose counts, though it's unclear to compare" {
  var earlier = rings(0, [20_000; 3]), later = copy earlier
  for edit sweep in earlier.sweeps { sweep.correction = 200 }
  for edit heard in earlier.sweeps[1].directions[18..21] { heard[0].range = 26_000 }
  for edit heard in later.sweeps[1].directions[18..22] { heard[0].range = 26_000 }
  expect measure(earlier, later).signed() == 49
}

test "there's no warning for few level sweeps, if enough tilted ones were compared" {
  earlier = archive_of(fanned_ball(1.0))
  found = of(earlier, archive_of(fanned_ball(0.98)))
  expect found.covered == Span { top: 1_050_000, bottom: 1_050_000 } and not found.is_thin
}

test "creep isn't known if only tilted echoes share a cell, and there's still the warning" {
  later = built_on(resurvey(scale: 1.0, lower: 500), Grid { step: 250 })
  found = of(archive_of(sample.make(false)), later)
  expect found.change == :not_known and found.is_thin
}

test "a flat roof that moved isn't creep, beyond the sonar's noise" {
  (roof, step, expected) = each((996.0, 1000, 1), (1005.0, 1000, 1), (1005.0, 2000, 1))
  (earlier, later) = (Drum {}.survey(2024), Drum { roof }.survey(2026))
  expect measure(earlier, later, Grid { step }).signed() == i128(expected)
}
