// Matches the echoes that creep is measured between.
import ./grid { Grid, Layout }
import ./sketch
import ./wall { Radius, WallPoint }

pub data Match { earlier: WallPoint, later: WallPoint }

pub fn Match.depth_difference(self) -> Int { (@earlier.depth - @later.depth).abs() }

// Returns a match for each cell in which both surveys have a level sweep's echo. A tilted one won't
// do, since it can land anywhere on a flat roof, and slides along a sloping wall as that moves.
pub fn find(earlier: [WallPoint], later: [WallPoint], grid: Grid) -> List<Match> {
  claim every found in result {
    earlier.has(found.earlier)
      and later.has(found.later)
      and are_comparable(found.earlier, found.later, grid)
  }

  // No cell is passed over, and none has two level echoes that are nearer each other in depth.
  claim every was in earlier { is_matched(was, later, result, grid) }

  claim if identical(earlier, later) {
    every found in result { found.earlier == found.later }
  }

  // It's done a row at a time, since a list for every cell would take much memory.
  (earlier_rows, later_rows) = (level_rows(earlier, grid), level_rows(later, grid))
  var matches = List<Match>()
  for level, row in earlier_rows {
    invariant every was in earlier {
      if not _rest.has(grid.level_of(was)) { is_matched(was, later, matches, grid) }
    }

    matches.append(in_row(row, later_rows.get(level) else continue, grid))
  }

  matches
}

// Both are from level sweeps, and fell in one cell.
pub spec fn are_comparable(a: WallPoint, b: WallPoint, grid: Grid) -> Bool {
  a.is_level
    and b.is_level
    and grid.level_of(a) == grid.level_of(b)
    and grid.sector_of(a) == grid.sector_of(b)
}

// Its cell has a match that's as near in depth as it is to any later echo that could be its own.
spec fn is_matched(was: WallPoint, later: [WallPoint], matches: [Match], grid: Grid) -> Bool {
  every now in later {
    if are_comparable(was, now, grid) {
      any found in matches {
        are_comparable(was, found.earlier, grid)
          and (found.earlier.depth - found.later.depth).abs() <= (was.depth - now.depth).abs()
      }
    }
  }
}

fn level_rows(points: [WallPoint], grid: Grid) -> Map<Int, List<WallPoint>> {
  claim every point in points {
    if point.is_level {
      result.get(grid.level_of(point)) is some(row) and row.has(point)
    }
  }

  claim every level, row in result {
    every point in row {
      points.has(point) and point.is_level and grid.level_of(point) == level
    }
  }

  var rows = Map<Int, List<WallPoint>>()
  for point in points {
    if point.is_level { rows.get_or_insert(grid.level_of(point), []).push(point) }
  }

  rows
}

fn in_row(earlier: [WallPoint], later: [WallPoint], grid: Grid) -> List<Match> {
  proved require every a in earlier {
    every b in earlier { a.is_level and grid.level_of(a) == grid.level_of(b) }
  }

  claim every found in result {
    earlier.has(found.earlier)
      and later.has(found.later)
      and grid.sector_of(found.earlier) == grid.sector_of(found.later)
  }

  claim every was in earlier { is_matched(was, later, result, grid) }
  claim if identical(earlier, later) {
    every found in result { found.earlier == found.later }
  }

  later_cells = by_sector(later, grid)
  var matches = List<Match>()
  for sector, cell in by_sector(earlier, grid) {
    invariant every was in earlier {
      if grid.sector_of(was) < sector { is_matched(was, later, matches, grid) }
    }

    matches.push(nearest(cell, later_cells[sector], grid) else continue)
  }

  matches
}

fn by_sector(row: [WallPoint], grid: Grid) -> List<List<WallPoint>> {
  claim result.size == grid.sectors
  claim every point in row { result[grid.sector_of(point)].has(point) }
  claim every sector, cell in result {
    every point in cell { row.has(point) and grid.sector_of(point) == sector }
  }

  var cells = List.filled(grid.sectors, List<WallPoint>())
  for point in row { cells[grid.sector_of(point)].push(point) }
  cells
}

// Returns the two echoes of one cell that are nearest each other in depth. Among ties, the
// operator's come first, and then those that an outline would rather have.
fn nearest(earlier: [WallPoint], later: [WallPoint], grid: Grid) -> Match? {
  claim if result is some(found) { earlier.has(found.earlier) and later.has(found.later) }
  claim every was in earlier {
    every now in later {
      result is some(found) and found.depth_difference() <= (was.depth - now.depth).abs()
    }
  }

  claim if identical(earlier, later) and result is some(found) { found.earlier == found.later }

  (earlier_widest, later_widest) = (try widest(earlier), try widest(later))
  candidates =
    adjacent(best_by_depth(earlier, earlier_widest, grid), best_by_depth(later, later_widest, grid))

  least = try candidates.map(found => found.depth_difference()).min()
  candidates
    .filter(found => found.depth_difference() == least)
    .min_by(
      found => (
        not found.earlier.is_picked,
        not found.later.is_picked,
        sketch.rank(found.earlier, earlier_widest, grid),
        found.earlier.source.sweep,
        sketch.rank(found.later, later_widest, grid),
        found.later.source.sweep,
      )
    )
}

fn widest(cell: [WallPoint]) -> Radius? { cell.max_by(point => point.radius)?.radius }

fn best_by_depth(cell: [WallPoint], widest: Radius, grid: Grid) -> Map<Int, WallPoint> {
  claim every point in cell { result.has(point.depth) }
  claim every depth, point in result { cell.has(point) and point.depth == depth }

  var best = Map<Int, WallPoint>()
  for point in cell {
    edit held = best.get_or_insert(point.depth, point)
    if sketch.rank(point, widest, grid) < sketch.rank(held, widest, grid) { held = point }
  }

  best
}

// Matches each earlier echo with the next later one above it, and the next that isn't.
fn adjacent(earlier: Map<Int, WallPoint>, later: Map<Int, WallPoint>) -> List<Match> {
  proved require every depth, point in earlier { point.depth == depth }
  proved require every depth, point in later { point.depth == depth }

  claim every found in result {
    earlier.get(found.earlier.depth) == found.earlier
      and later.get(found.later.depth) == found.later
  }

  claim every from, _ in earlier {
    every to, _ in later {
      result.any(found => found.depth_difference() <= (from - to).abs())
    }
  }

  depths = later.keys().sorted()
  var matches = List<Match>()
  for depth, was in earlier {
    invariant every from, _ in earlier {
      every to in depths {
        _rest.has(from) or matches.any(found => found.depth_difference() <= (from - to).abs())
      }
    }

    below = depths.partition_point(other => other < depth)
    if below > 0 {
      matches.push(Match { earlier: was, later: later[depths[below - 1]] })
    }

    if below < depths.size {
      matches.push(Match { earlier: was, later: later[depths[below]] })
    }
  }

  matches
}
