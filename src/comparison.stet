// A whole comparison, from two surveys and their operators' decisions to the places that moved.
import ./archive { Archive }
import ./cells { Cells }
import ./choices
import ./gaps
import ./leeway { Leeway, Spot }
import ./maps { Maps }
import ./movement { Pair }
import ./nearby
import ./patches { Patch }
import ./shape { Shape }
import ./survey { Survey }
import ./vertical { MapComparison }
import ./wall { WallPoint }

// The shapes, the pairs and the places are the wall's.
pub data Comparison {
  before: Shape,
  after: Shape,
  tolerance: Size,
  pairs: List<Pair>,
  places: List<Patch<Pair>>,
  roof: MapComparison,
  floor: MapComparison,
}

// Both surveys are built and mapped afresh on the later one's grids, so that like is compared with
// like.
pub fn of(earlier: Archive, later: Archive, tolerance: Size) -> Comparison {
  claim result.tolerance == tolerance
  claim result.before == shape.build(earlier.survey, earlier.decisions, later.grid())
  claim result.after == shape.build(later.survey, later.decisions, later.grid())
  claim result.pairs == movement.pairs(
    result.before,
    result.after,
    earlier.survey,
    wall.points(earlier.survey, earlier.decisions),
  )
  claim every pair in result.pairs {
    (pair.verdict(tolerance) is :outward | :inward) == result.places.any(place => place.has(pair))
  }

  // Nothing about the wall depends on the ring width.
  claim result.places == patches.find(result.pairs, later.grid(), tolerance)

  claim result.roof.before == maps.build(:roof, earlier.survey, earlier.decisions, later.rings())
  claim result.roof.after == maps.build(:roof, later.survey, later.decisions, later.rings())
  claim result.floor.before == maps.build(:floor, earlier.survey, earlier.decisions, later.rings())
  claim result.floor.after == maps.build(:floor, later.survey, later.decisions, later.rings())
  claim result.roof.shows_what_moved(tolerance) and result.floor.shows_what_moved(tolerance)

  // No place rests on an estimate, on an echo that an operator ruled out or that's too near, or on
  // too small a shift.
  claim every place in result.places {
    every pair in place {
      is_evidence(pair.earlier, earlier)
        and is_evidence(pair.later, later)
        and (pair.later.radius - pair.earlier.radius).abs() > tolerance
    }
  }

  // The wall hasn't moved where the earlier survey heard it just as it is now, whether or not that
  // echo is in an outline. Only a rival echo from the very same spot can say otherwise.
  claim every place in result.places {
    every pair in place {
      leeway.is_same_spot(pair.earlier, pair.later)
        or every heard in wall.points(earlier.survey, earlier.decisions) {
          not is_unchanged(heard, pair.later, tolerance)
        }
    }
  }

  // However the leeway is worked out, it can't hide a movement of a smooth wall.
  claim every level: Int {
    every sector in 0..result.before.grid.sectors {
      if plainly_moved(
        result.before,
        result.after,
        earlier.survey,
        wall.points(earlier.survey, earlier.decisions),
        level,
        sector,
        tolerance,
      ) {
        result.places.any(place => place.any(pair => pair.level == level and pair.sector == sector))
      }
    }
  }

  (after, later_maps) = build_and_map(later)
  heard = wall.points(earlier.survey, earlier.decisions)
  before = shape.of_points(heard, later.grid())
  pairs = movement.pairs(before, after, earlier.survey, heard)
  prove every pair in pairs { is_evidence(pair.earlier, earlier) }
  prove every pair in pairs { is_evidence(pair.later, later) }
  proof none_is_hidden(before, after, earlier.survey, heard, pairs, tolerance)
  places = patches.find(pairs, after.grid, tolerance)
  earlier_maps = maps.of(earlier.survey, heard, later.rings())
  roof = vertical.compare(take earlier_maps.roof, take later_maps.roof, tolerance)
  floor = vertical.compare(take earlier_maps.floor, take later_maps.floor, tolerance)
  Comparison { before, after, tolerance, pairs, places, roof, floor }
}

// The later survey's points take much memory, and aren't needed after this.
fn build_and_map(later: Archive) -> (Shape, Maps) {
  claim result.0 == shape.of_points(wall.points(later.survey, later.decisions), later.grid())
  claim result.1 == maps.of(later.survey, wall.points(later.survey, later.decisions), later.rings())

  points = wall.points(later.survey, later.decisions)
  (shape.of_points(points, later.grid()), maps.of(later.survey, points, later.rings()))
}

spec fn is_evidence(point: WallPoint, archive: Archive) -> Bool {
  wall.traces_back(point, archive.survey)
    and wall.obeys(point, archive.decisions)
    and wall.keeps_distance(point, archive.survey, archive.decisions)
    and choices.has_usable_echo(
      archive.survey, archive.decisions, point.source.sweep, point.source.direction,
    )
}

spec fn is_unchanged(was: WallPoint, now: WallPoint, tolerance: Int) -> Bool {
  was.bearing == now.bearing
    and (was.depth - now.depth).abs() <= 50
    and radius_difference(was, now) <= tolerance
}

// Level beams measured this cell in both surveys, and the earlier one measured the four cells
// around it, with no gap between them. A gap at another depth, tilted or not, is no excuse. The
// shift is more than the tolerance plus twice the most that any of those four differed by, or any
// earlier echo within half a cell of the later one.
spec fn plainly_moved(
  before: Shape,
  after: Shape,
  survey: Survey,
  heard: [WallPoint],
  level: Int,
  sector: Int,
  tolerance: Int,
) -> Bool {
  last = before.grid.sectors - 1
  before.at(level, sector) is some(was)
    and after.at(level, sector) is some(now)
    and was.is_level
    and now.is_level
    and before.at(level - 1, sector) is some(above)
    and before.at(level + 1, sector) is some(below)
    and before.at(level, if sector == 0 { last } else { sector - 1 }) is some(left)
    and before.at(level, if sector == last { 0 } else { sector + 1 }) is some(right)
    and not gaps.has_gap_near(
      Spot { row: level - before.top_level, sector, earlier: was, later: now },
      before.without_estimates(),
      before.grid,
      survey,
      heard,
    )
    and radius_difference(was, now)
      > tolerance
        + 2 * max(
          max(radius_difference(was, above), radius_difference(was, below)),
          max(radius_difference(was, left), radius_difference(was, right)),
        )
    and every point in heard {
      if nearby.is_near(point, now, before.grid) {
        radius_difference(was, now) > tolerance + 2 * radius_difference(was, point)
      }
    }
}

spec fn radius_difference(a: WallPoint, b: WallPoint) -> Int { (a.radius - b.radius).abs() }

spec fn is_in_cells(built: Shape) -> Bool {
  every row, outline in built.outlines {
    every vertex in outline {
      if vertex is :measured(point) { built.grid.level_of(point) == built.top_level + row }
    }
  }
}

proof fn none_is_hidden(
  before: Shape,
  after: Shape,
  survey: Survey,
  heard: [WallPoint],
  pairs: [Pair],
  tolerance: Size,
) {
  require before.grid == after.grid and is_in_cells(before) and is_in_cells(after)
  require pairs == movement.pairs(before, after, survey, heard)

  claim every pair in pairs {
    if plainly_moved(before, after, survey, heard, pair.level, pair.sector, tolerance) {
      pair.verdict(tolerance) is :outward | :inward
    }
  } by {
    is_not_hidden(before, after, survey, heard, before.without_estimates(), pair, tolerance)
  }

  claim every level: Int {
    every sector in 0..before.grid.sectors {
      if plainly_moved(before, after, survey, heard, level, sector, tolerance) {
        pairs.any(pair => pair.level == level and pair.sector == sector)
      }
    }
  }
}

// Only the four adjacent cells and the nearby echoes are in reach of the leeway, so twice their
// roughness bounds it.
proof fn is_not_hidden(
  before: Shape,
  after: Shape,
  survey: Survey,
  heard: [WallPoint],
  measured: Cells,
  pair: Pair,
  tolerance: Size,
) {
  require plainly_moved(before, after, survey, heard, pair.level, pair.sector, tolerance)
  require before.at(pair.level, pair.sector) == pair.earlier
    and after.at(pair.level, pair.sector) == pair.later
  require measured.sectors == before.grid.sectors and measured.rows.size == before.outlines.size
  require every row in 0..measured.rows.size {
    every sector in 0..measured.sectors {
      measured.at(row, sector) == before.at(before.top_level + row, sector)
    }
  }

  require before.at(pair.level - 1, pair.sector) is some(above) and above.depth <= pair.later.depth
  require before.at(pair.level + 1, pair.sector) is some(below) and below.depth >= pair.later.depth
  require leeway.is_justified(pair.leeway, pair.spot(before), measured, before.grid, heard)

  claim (pair.later.radius - pair.earlier.radius).abs()
    > tolerance + max(pair.leeway.outward, pair.leeway.inward)

  (row, sector, was, last) =
    (pair.level - before.top_level, pair.sector, pair.earlier, before.grid.sectors - 1)
  spot = pair.spot(before)
  if measured.at(row - 1, sector) is not none
      and measured.at(row + 1, sector) is not none
      and measured.at(row, if sector == 0 { last } else { sector - 1 }) is not none
      and measured.at(row, if sector == last { 0 } else { sector + 1 }) is not none {
    most = (radius_difference(was, pair.later) - tolerance - 1) / 2
    bound = Leeway { outward: most, inward: most }
    prove leeway.covers_up_and_down(bound, spot, measured)
    prove leeway.covers_sideways(bound, spot, measured)
    prove leeway.covers_nearby(bound, was, pair.later, before.grid, heard)
  }
}
