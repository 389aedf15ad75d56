// Finds all of a survey's chosen echoes around a spot, including those that its outlines pass over.
import ./grid { Grid, Layout }
import ./survey { full_turn }
import ./wall { WallPoint }

pub type Index {
  pub readonly points: [WallPoint],
  pub readonly grid: Grid,
  by_cell: Map<(Int, Int), List<WallPoint>>,
}
  claim every point in @points {
    @by_cell.get(cell_of(point, @grid)) is some(members) and members.has(point)
  }

  claim every _, members in @by_cell {
    every point in members { @points.has(point) }
  }

pub fn Index.new(points: [WallPoint], grid: Grid) -> Index {
  claim result.points == points and result.grid == grid

  Index { points, grid, by_cell: points.group_by(point => cell_of(point, grid)) }
}

fn cell_of(point: WallPoint, grid: Grid) -> (Int, Int) {
  (grid.level_of(point), grid.sector_of(point))
}

// Returns the points that are within half a step and half a sector of this one.
pub fn Index.around(self, center: WallPoint) -> List<WallPoint> {
  claim every point in result { @points.has(point) and is_near(point, center, @grid) }
  claim every point in @points {
    if point.bearing == center.bearing and is_near(point, center, @grid) { result.has(point) }
  }

  (level, sector) = cell_of(center, @grid)
  var found = List<WallPoint>()
  for down in -1..2 {
    for turned in -1..2 {
      members =
        @by_cell.get((level + down, (sector + turned).floor_mod(@grid.sectors))) else continue
      found.append(members.filter(point => is_near(point, center, @grid)))
    }
  }

  found
}

pub fn is_near(a: WallPoint, b: WallPoint, grid: Grid) -> Bool {
  // The leeway's claims lean on this: half a step, and half a sector, which may be across north.
  claim result
    == (-grid.step <= 2 * (a.depth - b.depth) <= grid.step and any turns in -1..2 {
      2 * (a.bearing - b.bearing + 36_000 * turns).abs() * grid.sectors <= 36_000
    })

  apart = (a.bearing - b.bearing).abs()
  2 * (a.depth - b.depth).abs() <= grid.step
    and 2 * min(apart, full_turn - apart) * grid.sectors <= full_turn
}
