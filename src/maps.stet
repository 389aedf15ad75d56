// Maps the roof and the floor, from the chosen echoes of the tilted sweeps.
import ./cells { Cells }
import ./choices
import ./decisions { Decisions }
import ./grid { Layout }
import ./rings { Rings }
import ./survey { Survey }
import ./wall { WallPoint }

// `upward` is the sign of the tilt that looks at it.
pub table Surface | upward: Int {
  roof            | 1
  floor           | -1
}

// Grows toward the surface, so the highest roof point and the lowest floor point reach farthest.
pub fn Surface.reach(self, point: WallPoint) -> Int { -@upward * point.depth }

// There's a row of cells for each ring, from the well outward.
pub data SurfaceMap { rings: Rings, cells: Cells } where cells.sectors == rings.sectors

pub data Maps { roof: SurfaceMap, floor: SurfaceMap }

// `points` is all of the survey's chosen echoes.
pub fn of(survey: Survey, points: [WallPoint], rings: Rings) -> Maps {
  Maps { roof: draw(:roof, survey, points, rings), floor: draw(:floor, survey, points, rings) }
}

pub fn build(surface: Surface, survey: Survey, decisions: Decisions, rings: Rings) -> SurfaceMap {
  claim result == draw(surface, survey, wall.points(survey, decisions), rings)

  // A point is the echo that was chosen in its direction, at its own depth. The operator hasn't
  // overruled it, and it isn't too near unless they picked it.
  claim every cells in result.cells.rows {
    every cell in cells {
      if cell is some(point) {
        wall.traces_back(point, survey)
          and wall.is_chosen(point, survey, choices.in_sweep(survey, decisions, point.source.sweep))
          and wall.obeys(point, decisions)
          and wall.keeps_distance(point, survey, decisions)
      }
    }
  }

  draw(surface, survey, wall.points(survey, decisions), rings)
}

pub fn draw(surface: Surface, survey: Survey, points: [WallPoint], rings: Rings) -> SurfaceMap {
  claim result.rings == rings

  // A cell holds only one of the given points, and one that lies in it and on the surface.
  claim every ring, cells in result.cells.rows {
    every sector, cell in cells {
      if cell is some(point) {
        points.has(point)
          and rings.ring_of(point) == ring
          and rings.sector_of(point) == sector
          and is_on(surface, point, survey, points, rings)
      }
    }
  }

  // Every point on the surface is in its cell, unless one that comes before it is.
  claim every point in points {
    if is_on(surface, point, survey, points, rings) {
      result.cells.at(rings.ring_of(point), rings.sector_of(point)) is some(held)
        and not comes_before(surface, point, held)
    }
  }

  var ring_count = 0
  for point in points { ring_count = max(ring_count, rings.ring_of(point) + 1) }

  walls = wall_reach(surface, points, rings, ring_count)
  var rows = List.filled(ring_count, List<WallPoint?>.filled(rings.sectors, none))
  for index, point in points {
    invariant every done in points[..index] {
      if is_on(surface, done, survey, points, rings) {
        rows[rings.ring_of(done)][rings.sector_of(done)] is some(held)
          and not comes_before(surface, done, held)
      }
    }

    if survey.sweeps[point.source.sweep].tilt * surface.upward <= 0 { continue }
    (ring, sector) = (rings.ring_of(point), rings.sector_of(point))
    if walls[ring][sector] is some(reach) and reach > surface.reach(point) { continue }
    edit cell = rows[ring][sector]
    if cell is some(held) and not is_better(surface, point, held) { continue }
    cell = point
  }

  SurfaceMap { rings, cells: Cells { sectors: rings.sectors, rows } }
}

// Returns, for each cell, how far toward the surface the level sweeps found the wall, in that ring
// or a farther one. A tilted echo that falls short of that struck the wall.
fn wall_reach(
  surface: Surface,
  points: [WallPoint],
  rings: Rings,
  ring_count: Size,
) -> List<List<Int?>> {
  proved require every point in points { rings.ring_of(point) < ring_count }

  claim result.size == ring_count and every cells in result { cells.size == rings.sectors }
  claim every ring, cells in result {
    every sector, cell in cells {
      if cell is some(reach) { is_reached(surface, points, rings, ring, sector, reach) }
    }
  }

  claim every point in points {
    every ring in 0..=rings.ring_of(point) {
      if point.is_level {
        is_at_least(result[ring][rings.sector_of(point)], surface.reach(point))
      }
    }
  }

  var rows = List.filled(ring_count, List<Int?>.filled(rings.sectors, none))
  for index, point in points {
    invariant every done in points[..index] {
      if done.is_level {
        is_at_least(rows[rings.ring_of(done)][rings.sector_of(done)], surface.reach(done))
      }
    }

    if not point.is_level { continue }
    edit cell = rows[rings.ring_of(point)][rings.sector_of(point)]
    cell = farther(cell, surface.reach(point))
  }

  for ring in reverse 1..ring_count {
    invariant every point in points {
      every inner in min(ring - 1, rings.ring_of(point))..=rings.ring_of(point) {
        if point.is_level {
          is_at_least(rows[inner][rings.sector_of(point)], surface.reach(point))
        }
      }
    }

    for sector in 0..rings.sectors {
      invariant every point in points {
        first = if rings.sector_of(point) < sector { ring - 1 } else { ring }
        every inner in min(first, rings.ring_of(point))..=rings.ring_of(point) {
          if point.is_level {
            is_at_least(rows[inner][rings.sector_of(point)], surface.reach(point))
          }
        }
      }

      reach = rows[ring][sector] else continue
      rows[ring - 1][sector] = farther(rows[ring - 1][sector], reach)
    }
  }

  rows
}

spec fn is_reached(
  surface: Surface,
  points: [WallPoint],
  rings: Rings,
  ring: Int,
  sector: Int,
  reach: Int,
) -> Bool {
  any point in points {
    point.is_level
      and rings.sector_of(point) == sector
      and rings.ring_of(point) >= ring
      and surface.reach(point) == reach
  }
}

spec fn is_at_least(known: Int?, reach: Int) -> Bool { known is some(most) and most >= reach }

fn farther(known: Int?, reach: Int) -> Int { max(known else reach, reach) }

fn is_better(surface: Surface, point: WallPoint, rival: WallPoint) -> Bool {
  claim result == comes_before(surface, point, rival)

  if point.is_picked != rival.is_picked { return point.is_picked }
  if point.depth != rival.depth { return surface.reach(point) > surface.reach(rival) }
  (point.source.sweep, point.source.direction) < (rival.source.sweep, rival.source.direction)
}

// The point's sweep was tilted toward the surface, and no level sweep's point in its sector is
// beyond it, in the same ring or a farther one.
pub spec fn is_on(
  surface: Surface,
  point: WallPoint,
  survey: Survey,
  points: [WallPoint],
  rings: Rings,
) -> Bool {
  survey.sweeps.get(point.source.sweep) is some(sweep)
    and (if surface is :roof { sweep.tilt > 0 } else { sweep.tilt < 0 })
    and every other in points {
      not (other.is_level
        and rings.sector_of(other) == rings.sector_of(point)
        and rings.ring_of(other) >= rings.ring_of(point)
        and is_beyond(surface, other, point))
    }
}

// The operator's picks come first, then the highest or lowest, then the first that was recorded.
pub spec fn comes_before(surface: Surface, a: WallPoint, b: WallPoint) -> Bool {
  if a.is_picked != b.is_picked {
    a.is_picked
  } else if a.depth != b.depth {
    is_beyond(surface, a, b)
  } else if a.source.sweep != b.source.sweep {
    a.source.sweep < b.source.sweep
  } else {
    a.source.direction < b.source.direction
  }
}

spec fn is_beyond(surface: Surface, a: WallPoint, b: WallPoint) -> Bool {
  if surface is :roof { a.depth < b.depth } else { a.depth > b.depth }
}
