// Small, exact surveys for the tests of several modules. Lengths are in millimeters.
import time
import ./archive { Archive }
import ./grid { Grid }
import ./movement { Pair }
import ./readings
import ./shape
import ./survey { Bearing, Depth, Echo, Range, Survey, Sweep }
import ./wall { Radius, Source, WallDepth, WallPoint }

pub fn echo(range: Range, strength: u8 = 100) -> Echo { Echo { range, strength } }

// A level sweep of a round wall, with one clear echo in each direction.
pub fn ring(depth: Depth, range: Range, count: Size = 72) -> Sweep {
  Sweep { depth, tilt: 0, correction: 0, directions: List.filled_by(count, _ => [echo(range)]) }
}

// A tilted sweep whose echoes are `height` above its station, and `radius` from the well.
pub fn aimed(station: Depth, height: Int, radius: Radius = 20_000) -> Sweep {
  Sweep {
    ..ring(station, wall.nearest_int(F64(height).hypot(F64(radius)))),
    tilt: wall.nearest_int(100.0 * F64(height).atan2(F64(radius)).to_degrees()),
  }
}

pub fn survey_of(take sweeps: List<Sweep>, year: time.Year = 2026) -> Survey {
  Survey { cavern: "K1", date: time.Date { year, month: 3, day: 9 }, noise_floor: 20, sweeps }
}

// Level sweeps of a round wall, from `top` downward, with one for each of these ranges.
pub fn rings(top: Depth, ranges: [Int], apart: Int = 1000, count: Size = 72) -> Survey {
  survey_of(List.filled_by(ranges.size, row => ring(top + apart * row, ranges[row], count)))
}

pub fn dated(date: Str, take survey: Survey) -> Survey {
  survey.date = time.Date.parse(date) else panic("expected a date")
  survey
}

pub fn point_at(depth: WallDepth, bearing: Bearing, radius: Radius = 20_000) -> WallPoint {
  WallPoint { source: Source { sweep: 0, direction: 0, echo: 0 }, depth, bearing, radius }
}

// The survey as the program reads it from a file that was never built.
pub fn archive_of(survey: Survey) -> Archive { archive.decode(readings.encode(survey)) }

pub fn built_on(survey: Survey, grid: Grid) -> Archive {
  var built = archive_of(survey)
  _ = built.build(grid, built.survey.min_range, built.ring_width)
  built
}

// Compares the walls of two surveys in which the operator has decided nothing.
pub fn wall_pairs(earlier: Survey, later: Survey, grid: Grid = Grid {}) -> List<Pair> {
  heard = wall.points(earlier, Map())
  movement.pairs(shape.of_points(heard, grid), shape.build(later, Map(), grid), earlier, heard)
}
