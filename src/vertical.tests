import ./grid { Layout }
import ./helpers { point_at }
import ./rings { Rings }
import ./wall { Radius, WallDepth }

const coarse = Rings { width: 3000, sectors: 8 }

// Makes a map from each point's sector, radius and depth. A cell keeps the last that it's given.
fn map_of(points: [(Int, Radius, WallDepth)], rings: Rings = coarse) -> SurfaceMap {
  var rows = List<List<WallPoint?>>()
  for (sector, radius, depth) in points {
    point = point_at(depth, rings.bearing(sector), radius)
    rows.grow_to(max(rows.size, rings.ring_of(point) + 1), List.filled(rings.sectors, none))
    rows[rings.ring_of(point)][sector] = point
  }

  SurfaceMap { rings, cells: Cells { sectors: rings.sectors, rows } }
}

fn verdicts(
  earlier: [(Int, Radius, WallDepth)],
  later: [(Int, Radius, WallDepth)],
) -> List<Verdict> {
  pairs(map_of(earlier).cells, map_of(later).cells).map(pair => pair.verdict(250))
}

test "at the well itself, any shift beyond the tolerance is movement" {
  (depth, verdict) = each((-251, Verdict.up), (-250, :steady), (250, :steady), (251, :down))
  expect verdicts([(0, 0, 0), (0, 3000, depth)], [(0, 0, depth)]) == [verdict]
  (was, now) = each((0, 1), (1, 0))
  expect verdicts([(0, was, 0), (0, 3000, 0)], [(0, now, 4000)]) == [:unclear]
}

test "the earlier map has to reach over a meter past the later echo, on both sides" {
  (radius, verdict) = each((6000, Verdict.unclear), (6001, :up), (7499, :up))
  expect verdicts([(0, 5000, 0), (0, 8500, 0)], [(0, radius, -4000)]) == [verdict]
  expect verdicts([(0, 5000, 0), (0, 8500, 0), (1, 12_000, 0)], [(0, 7500, -4000)]) == [:unclear]
}

test "a map's shift has to pass the nearest points in its sector and the two beside it" {
  (sector, radius, is_counted) = each(
    (0, 6000, true),
    (0, 3000, false),
    (0, 15_000, false),
    (7, 9000, true),
    (7, 0, true),
    (1, 90_000, true),
    (2, 9000, false),
  )
  (sign, verdict) = each((-1, Verdict.up), (1, :down))
  var earlier: List<(Int, Radius, WallDepth)> = [(0, 6000, 0), (0, 9000, 0), (0, 12_000, 0)]
  earlier.push((sector, radius, sign * 1000))
  expect verdicts(earlier, [(0, 9000, sign * 1250)])
    == [if is_counted { :unclear } else { verdict }]
  expect verdicts(earlier, [(0, 9000, sign * 1251)]) == [verdict]
}

test "a cell that only one map has isn't compared" {
  (a, b) = (map_of([(0, 0, 0), (0, 9000, 0)]), map_of([(1, 0, 4000), (0, 3000, 4000)]))
  (earlier, later) = each((a, b), (b, a), (a, map_of([])), (map_of([]), a))
  expect pairs(earlier.cells, later.cells).is_empty()
}

test "a place crosses 5 m of rings that weren't compared, and places come from the well outward" {
  fine = Rings { width: 1000, sectors: 8 }
  earlier = map_of([0, 2000, 7000, 13_000, 20_000].map(radius => (3, radius, 0)), fine)
  later = map_of([2000, 7000, 13_000].map(radius => (3, radius, 900)), fine)
  expect compare(earlier, later, 250).places.map(place => patches.rows(place)) == [(2, 7), (13, 13)]
}

// A point in one of the sectors around north, with few enough values to meet the rule's limits.
data Drawn { turn: Turn, half_meters: HalfMeters, quarter_meters: QuarterMeters }
type Turn = Int where -2 <= it <= 1
type HalfMeters = Int where 0 <= it <= 12
type QuarterMeters = Int where -4 <= it <= 4

const narrow = Rings { width: 1000, sectors: 8 }

fn drawn_map(points: [Drawn]) -> SurfaceMap {
  map_of(
    points.map(it => (it.turn.floor_mod(8), 500 * it.half_meters, 250 * it.quarter_meters)),
    narrow,
  )
}

// The rule for one cell, worked out slowly from a list of the earlier points.
fn slow_verdict(earlier: [WallPoint], was: WallPoint, now: WallPoint, tolerance: Int) -> Verdict {
  if (was.depth - now.depth).abs() <= tolerance { return :steady }
  way = if now.depth < was.depth { Verdict.up } else { Verdict.down }
  if was.radius == 0 and now.radius == 0 { return way }

  own = earlier.filter(point => point.bearing == now.bearing)
  if not own.any(point => point.radius + 1000 < now.radius) { return :unclear }
  if not own.any(point => point.radius - 1000 > now.radius) { return :unclear }

  var around = List<WallPoint>()
  for turn in [-4500, 0, 4500] {
    line = earlier.filter(point => point.bearing == (now.bearing + turn).floor_mod(36_000))
    ring = narrow.ring_of(now)
    around.extend(line.filter(point => narrow.ring_of(point) < ring).last_items(1))
    around.extend(line.filter(point => narrow.ring_of(point) == ring))
    around.extend(line.filter(point => narrow.ring_of(point) > ring).first_items(1))
  }

  is_above = around.all(point => now.depth + tolerance < point.depth)
  is_below = around.all(point => now.depth - tolerance > point.depth)
  if is_above or is_below { way } else { :unclear }
}

test "any two maps compare as the slow rule says" (earlier: [Drawn; 16], later: [Drawn; 16]) {
  tolerance = each(0, 250)
  (before, after) = (drawn_map(earlier), drawn_map(later))
  var expected = List<(WallPoint, Verdict)>()
  for now in after.cells.points() {
    for was in before.cells.points() {
      if was.bearing != now.bearing or narrow.ring_of(was) != narrow.ring_of(now) { continue }
      expected.push((now, slow_verdict(before.cells.points(), was, now, tolerance)))
    }
  }

  found = compare(before, after, tolerance)
  expect found.pairs.map(pair => (pair.later, pair.verdict(tolerance))) == expected
  expect found.places.sum(place => place.size) == expected.count(cell => cell.1 is :up | :down)
}
