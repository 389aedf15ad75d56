import math
import ./caverns { Drum, surveyed }
import ./decisions { Beam }
import ./grid { Grid }
import ./helpers { aimed, archive_of, built_on, echo, ring, rings, survey_of }
import ./report
import ./sample { Station }
import ./survey { Survey, Sweep }

fn compare(earlier: Survey, later: Survey, grid: Grid = Grid {}) -> Comparison {
  of(archive_of(earlier), built_on(later, grid), 250)
}

// A wall whose radius goes up and down by 0.1 m from each direction and each sweep to the next.
fn rippled(lower: Int, correction: Int) -> Survey {
  survey_of(List.filled_by(3, row => {
    var sweep = Sweep { ..ring(10_000 + 1000 * row + lower, 20_000, count: 8), correction }
    for direction, edit echoes in sweep.directions {
      echoes[0].range += (row + direction) % 2 * 100
    }

    sweep
  }))
}

test "with another compass correction and depth, only the ripple is allowed for" {
  var later = rippled(lower: each(-400, 400), correction: each(-900, 900))
  (direction, shift, count) =
    each((1, 451, 1), (1, 450, 0), (1, -251, 1), (0, -451, 1), (0, -450, 0))
  later.sweeps[1].directions[direction][0].range += shift
  expect compare(rippled(0, 0), later, Grid { sectors: 8 }).places.size == count
}

// Sweeps from 1,000 to 1,010 m, or `lower` than that, of a 20 m wall. It has a pocket from 89° to
// 106.5°, and from `top` down to 1,007.4 m.
fn pocketed(range: Int, correction: Int, lower: Int = 0, top: Int = 1_003_000) -> Survey {
  survey_of(List.filled_by(11, row => {
    var sweep = Sweep { ..ring(1_000_000 + 1000 * row + lower, 20_000), correction }
    for direction in 0..72 {
      if top <= sweep.depth <= 1_007_400 and 8900 <= sweep.bearing(direction) <= 10_650 {
        sweep.directions[direction][0].range = range
      }
    }

    sweep
  }))
}

fn unclear_count(found: Comparison) -> Int {
  found.pairs.count(pair => pair.verdict(250) == :unclear)
}

test "a pocket that the earlier survey left estimated hasn't moved at its side" {
  found = compare(pocketed(26_000, correction: 200), pocketed(26_000, correction: 0))
  expect found.places == [] and unclear_count(found) == 5
}

test "a pocket whose earlier echoes were rejected hasn't moved at its side" {
  var earlier = archive_of(pocketed(22_000, correction: 200))
  for sweep in 3..8 {
    for direction in 18..21 { earlier.choose(Beam { sweep, direction }, :reject) }
  }

  found = of(earlier, archive_of(pocketed(22_000, correction: 0)), 250)
  expect found.places == [] and unclear_count(found) == 5
}

test "a pocket that was left estimated hasn't moved at its top or corner, under lower sweeps" {
  earlier = pocketed(26_000, correction: 200, top: 1_002_200)
  found = compare(earlier, pocketed(26_000, correction: 0, lower: 300, top: 1_002_200))
  expect found.places == [] and unclear_count(found) == 4 + 5
}

// Three sweeps a meter apart, with a direction for every 30°.
data Visit { lower: i8, corrections: [i8; 3] }

// The wall is at 20 m, but for a pocket out to 22 m that lies between two spots. Each of those is
// millimeters down and hundredths of a degree around.
fn Visit.survey(self, from: (Int, Int), to: (Int, Int), hears_pocket: Bool) -> Survey {
  survey_of(List.filled_by(3, row => {
    // Any two visits' sweeps are at the same depth, or too far apart to count as that.
    depth = 10_000 + 1000 * row + Int(@lower) / 32 * 100
    var sweep = Sweep { ..ring(depth, 20_000, count: 12), correction: 10 * Int(@corrections[row]) }
    for direction in 0..12 {
      if from.0 <= depth <= to.0
          and (sweep.bearing(direction) - from.1).floor_mod(36_000) <= to.1 - from.1 {
        sweep.directions[direction] = if hears_pocket { [echo(22_000)] } else { [] }
      }
    }

    sweep
  }))
}

test "an unchanged pocket never moves for want of earlier echoes from it" (
  earlier: Visit,
  later: Visit,
  corner: (u8, u8),
  size: (u8, u8),
) {
  // It's wide and tall enough that it can't lie wholly between the earlier beams.
  from = (9500 + 8 * Int(corner.0), 141 * Int(corner.1))
  to = (from.0 + 1000 + 4 * Int(size.0), from.1 + 3000 + 30 * Int(size.1))
  before = earlier.survey(from, to, hears_pocket: false)
  after = later.survey(from, to, hears_pocket: true)
  expect compare(before, after, Grid { sectors: each(12, 72) }).places == []
}

test "echoes that were lost on the roof and the floor don't hide a slab between them" (
  is_lost: [[Bool; 8]; 4],
  sector: u8,
  lower: i8,
) {
  // The tilted sweeps share the level ones' stations, and strike 40 m above and below them.
  var earlier = rings(1_040_000, [20_000; 3], count: 8)
  for index, lost in is_lost {
    var sweep = aimed(1_040_000 + index / 2 * 1000, if index % 2 == 0 { 40_000 } else { -40_000 })
    sweep.directions = List.filled_by(8, at => if lost[at] { [] } else { sweep.directions[0] })
    earlier.sweeps.push(sweep)
  }

  var later = rings(1_040_000 + 3 * Int(lower), [20_000; 3], count: 8)
  later.sweeps[1].correction = each(-100, 0, 100)
  later.sweeps[1].directions[sector % 8][0].range = 21_000
  found = compare(earlier, later, Grid { sectors: 8 })
  expect found.places.map(place => place.map(pair => (Int(pair.level), Int(pair.sector))))
    == [[(1041, Int(sector % 8))]]
}

// The tests below are behind README.md's limits, and show what's found and what's missed.

fn expect_slab(found: Comparison, thickness: Int, levels: (Int, Int)) {
  expect found.places.size == 1
  expect patches.rows(found.places[0]) == levels
  expect patches.arc(found.places[0], found.after.grid) == (15, 21)
  expect found.places[0].all(pair => (pair.shift() - thickness).abs() < 150)
}

test "a slab is shown if both surveys' sweeps fall in the same outlines" {
  apart = each(1000, 2000)
  found = compare(Drum {}.survey(2024, apart), Drum { slab: 3.0 }.survey(2026, apart))
  expect_slab(found, 3000, (1040, 1050))
}

test "with lower sweeps, the unclear points around lost echoes cut a slab in two" {
  found = compare(Drum {}.survey(2024), Drum { slab: 3.0 }.survey(2026, lower: 300))
  expect found.places.map(place => (patches.rows(place), patches.arc(place, found.after.grid)))
    == [((1040, 1043), some((17, 21))), ((1042, 1050), some((15, 21)))]
  expect found.places.all(place => place.all(pair => (pair.shift() - 3000).abs() < 150))
}

test "a slab is missed if the sweeps fall in alternate outlines, until the step is as wide" {
  earlier = Drum {}.survey(2024, apart: 2000)
  later = Drum { slab: 3.0 }.survey(2026, apart: 2000, lower: 1000)
  missed = compare(earlier, later)
  expect missed.places.is_empty()
  expect missed.pairs.size == 144
  expect report.comparison(earlier, later, missed).contains("Warning:")
  expect_slab(compare(earlier, later, Grid { step: 2000 }), 3000, (521, 525))
}

test "a flat roof or floor that moved gives no wall place, but shows in the depths and the volume" {
  (roof, floor) = each((996, 1100), (1004, 1100), (1000, 1094))
  later = Drum { roof: F64(roof), floor: F64(floor) }
  found = compare(Drum {}.survey(2024), later.survey(2026))
  expect found.places.is_empty()
  expect (found.before.top_level, found.before.outlines.size) == (1000, 101)
  expect (found.after.top_level, found.after.outlines.size) == (roof, floor - roof + 1)

  // The change of volume, as meters of the drum's height.
  change = (found.after.volume().total - found.before.volume().total) / (math.pi * 900.0)
  expect (change - F64(floor - roof - 100)).abs() < 0.5
}

fn verdicts(found: Comparison, level: Int) -> List<movement.Verdict> {
  var all = found.pairs.filter(pair => pair.level == level).map(pair => pair.verdict(250))
  all.dedup()
  all
}

test "past the last earlier echo, any inward movement is unclear" {
  (lower, level) = each((-51, 10), (51, 12))
  found = compare(rings(10_000, [20_000; 3]), rings(10_000 + lower, [5000; 3]))
  expect verdicts(found, level) == [:unclear]
  expect verdicts(found, 11) == [:inward]
  expect verdicts(
    compare(rings(10_000, [20_000; 3]), rings(10_000 + lower - lower.sign(), [5000; 3])),
    level,
  ) == [:inward]
}

test "beside a ledge, a movement that's within the ledge's width is unclear" {
  (range, verdict) = each((25_250, movement.Verdict.unclear), (25_251, :outward))
  found = compare(rings(10_000, [20_000, 20_000, 25_000]), rings(10_100, [20_000, range, 25_000]))
  expect verdicts(found, 11) == [verdict]
}

test "a groove that's one direction wide is shown, up to an eighth of the range deep" {
  shift = each(1000, 2000, 2500, -2000)
  var later = rings(10_000, [20_000; 3])
  for edit sweep in later.sweeps { sweep.directions[18][0].range += shift }
  found = compare(rings(10_000, [20_000; 3]), later)
  expect found.places.map(place => place.map(pair => pair.shift())) == [[shift, shift, shift]]
}

test "a pocket over an eighth deep is missed unless four directions see it, or one is picked" {
  (width, is_picked, count) = each((3, false, 0), (4, false, 1), (3, true, 1))
  var later = rings(10_000, [20_000; 3])
  for direction in 18..18 + width { later.sweeps[1].directions[direction][0].range = 24_000 }
  var built = archive_of(later)
  if is_picked { built.choose(Beam { sweep: 1, direction: 19 }, :pick(0)) }
  expect of(archive_of(rings(10_000, [20_000; 3])), built, 250).places.size == count
}

test "sparse directions that alternate aren't compared, until the bearings are as few" {
  earlier = survey_of([ring(0, 20_000, count: 36)])
  later = survey_of([Sweep { ..ring(0, 17_000, count: 36), correction: 400 }])
  expect compare(earlier, later).pairs.is_empty()
  expect report.comparison(earlier, later, compare(earlier, later)).contains("Warning:")
  expect verdicts(compare(earlier, later, Grid { sectors: 36 }), 0) == [:inward]
}

// Level sweeps every half meter, so that each outline passes over every other one. The sweep at
// 10.5 m is in a groove.
fn grooved() -> Survey {
  rings(10_000, [20_000, 21_000, 20_000, 20_000, 20_000], apart: 500)
}

test "a new groove that the outlines pass over is missed, until the step is as fine as the sweeps" {
  smooth = rings(10_000, [20_000; 5], apart: 500)
  expect compare(smooth, grooved()).places.is_empty()
  expect verdicts(compare(smooth, grooved(), Grid { step: 500 }), 21) == [:outward]
}

test "a lost echo doesn't turn a groove that both surveys heard into movement" {
  var later = grooved()
  later.sweeps[2].directions[9] = []
  expect compare(grooved(), later).places == []
}

fn layered(depth: F64, _bearing: F64) -> F64 {
  if 1000.0 < depth < 1100.0 { 30.0 + 0.6 * (math.tau * depth / 2.3).sin() } else { 0.0 }
}

test "with two sweeps to an outline, a layered wall doesn't move where it wasn't heard before" {
  stations = List.filled_by(41, at => Station { depth: 1_040_000 + 500 * at, tilt: 0 })
  earlier = sample.record(layered, stations, 2024)
  found = compare(earlier, sample.record(layered, stations, 2026))
  expect found.pairs.size > 1400

  // The earlier sweep at 1,054 m has a shadow, and so missed the bottom of a hollow.
  expect found.places == []
  expect found.pairs.any(pair => pair.level == 1054 and pair.is_beside_gap)
}

test "an echo that the outlines passed over explains a shift only on its side, up or down" {
  // The later echo is 0.1 m above or below the node at 11 m. The groove is 0.3 m above that node.
  (lower, verdict) = each((-100, movement.Verdict.unclear), (0, :outward), (100, :outward))
  var earlier = rings(10_000, [20_000; 3])
  earlier.sweeps.push(ring(10_700, 21_000))
  expect verdicts(compare(earlier, rings(10_000 + lower, [20_000, 21_000, 20_000])), 11)
    == [verdict]
}

test "an echo that the outlines passed over explains a shift only on its side, sideways" {
  (correction, count) = each((300, 0), (0, 1), (-300, 1))
  var earlier = ring(0, 20_000), later = Sweep { ..ring(0, 20_000, count: 8), correction }
  earlier.directions[10][0].range = 21_000  // This is 5° clockwise from the node at 45°.
  later.directions[1][0].range = 21_000
  expect compare(survey_of([earlier]), survey_of([later]), Grid { sectors: 8 }).places.size == count
}

test "a flat roof or floor that moved is shown on its map, and the other map has none" {
  // The sunken roof is struck at 13, 16.5 and 22 m, so no sector has the rings at both 15 and 18 m.
  (roof, floor, shift, count) =
    each((996, 1100, -4000, 1), (1004, 1100, 4000, 2), (1000, 1094, -6000, 1))
  later = Drum { roof: F64(roof), floor: F64(floor) }
  found = compare(Drum {}.survey(2024), later.survey(2026))
  (moved, steady) = if roof == 1000 { (found.floor, found.roof) } else { (found.roof, found.floor) }
  expect moved.places.size == count
  expect patches.arc(moved.places[0], moved.after.rings) is none
  expect moved.places.all(place => place.all(pair => (pair.shift() - shift).abs() < 150))
  expect steady.pairs.size > 500 and steady.places.is_empty()

  // The rim's ring holds echoes from the wall, whose depths depend on which sweeps were heard.
  expect steady.pairs.all(pair => pair.ring == 10 or pair.verdict(250) == :steady)
}

test "a roof fall is printed as one place, and is mostly unclear at the well and the rim" {
  (earlier, later) = (Drum {}.survey(2024), Drum { roof: 996.0 }.survey(2026))
  found = compare(earlier, later)
  expect report.comparison(earlier, later, found).ends_with("""
    No compared wall point has clearly moved by more than 0.250 m.
    Roof:     622 of 706 points compared, 141 unclear
    The roof has moved by more than 0.250 m in 1 place:
             ring m   bearing °  points  mean m  most m  moved  earlier echo  later echo
    3.000 to 21.000  all around     481   3.997   4.058  up     8/66/1        7/65/1
    Floor:    694 of 707 points compared, 13 unclear
    No compared floor point has clearly moved by more than 0.250 m.

    """)

  ends = found.roof.pairs.filter(pair => pair.ring == 0 or pair.ring == 10)
  expect ends.size == 139 and ends.all(pair => pair.verdict(250) == :unclear)
}

test "a cavern that's surveyed again, from other depths, has no place on its roof or floor" {
  lower = each(0, 300, 500)
  (earlier, later) = if each(false, true) {
    (Drum {}.survey(2024), Drum {}.survey(2026, lower: lower))
  } else {
    (sample.make(false), surveyed(sample.first_shape, 2026, lower: lower))
  }

  found = compare(earlier, later)
  expect found.roof.pairs.size > 500 and found.floor.pairs.size > 500
  expect found.roof.places == [] and found.floor.places == []
}

// The roof is 10 m above the sonar, but for a hollow from 8.5 to 10 m out. The beams strike it at
// these radii.
fn hollow_roof(hollow: Int, radii: [Int]) -> Survey {
  survey_of(radii.map(radius => {
    aimed(1_010_000, if 8500 < radius < 10_000 { 10_000 + hollow } else { 10_000 }, radius)
  }))
}

test "a fall between the beams is missed, and a hollow between the earlier beams is a false alarm" {
  (passing, striking) = ([3000, 6000, 8000, 12_000], [3000, 6000, 9000, 12_000])
  missed = compare(hollow_roof(0, striking), hollow_roof(2000, passing)).roof
  expect missed.pairs.size == 288 and missed.pairs.all(pair => pair.verdict(250) == :steady)
  alarm = compare(hollow_roof(2000, passing), hollow_roof(2000, striking)).roof
  expect alarm.places.map(place => patches.rows(place)) == [(3, 3)]
}

test "a hollow in the roof that the earlier survey didn't hear can raise a false alarm" {
  var later = hollow_roof(0, [3000, 6000, 9000, 12_000, 15_000])
  for edit heard in later.sweeps[2].directions[18..22] { heard[0].range += 1000 }
  var earlier = copy later
  earlier.sweeps[2].correction = 200
  for edit heard in earlier.sweeps[2].directions[18..21] { heard.clear() }
  earlier.sweeps[2].directions[21][0].range -= 1000
  expect compare(earlier, later).roof.places.map(place => place.size) == [1]
}

// A drum of 20 m radius, whose floor at 1,020 m has a heap in the middle, about 6 m in radius.
fn heaped(height: Int) -> Survey {
  var survey = rings(1_006_000, [20_000; 11])
  for radius in [3000, 6000, 12_000, 16_000, 20_000] {
    survey.sweeps.push(
      aimed(1_010_000, if radius <= 6000 { height - 10_000 } else { -10_000 }, radius)
    )
  }

  survey
}

test "a heap is a place on the floor, but takes far more than its own size off the volume" {
  found = compare(heaped(0), heaped(2000))
  expect found.floor.places.map(place => place[0].verdict(250)) == [:up]

  // A heap of that size holds about 230 m³.
  expect wall.nearest_int(found.before.volume().total - found.after.volume().total) == 2595
}
