// Sorts the wall points into the grid's cells, and keeps the best one in each.
import ./grid { Grid }
import ./wall { WallPoint }

// There's a row for each level from the highest point to the lowest, with a cell for each sector.
pub data Sketch { grid: Grid, top_level: Int, rows: List<List<WallPoint?>> }

pub fn draw(points: [WallPoint], grid: Grid) -> Sketch {
  claim result.grid == grid
  claim every cells in result.rows { cells.size == grid.sectors }

  // A cell holds only one of the given points, and one that lies in it.
  claim every row, cells in result.rows {
    every sector, cell in cells {
      if cell is some(point) {
        points.has(point)
          and grid.level_of(point) == result.top_level + row
          and grid.sector_of(point) == sector
      }
    }
  }

  levels = points.map(point => grid.level_of(point))
  (some(top_level), some(bottom_level)) = (levels.min(), levels.max())
    else return Sketch { grid, top_level: 0, rows: [] }

  var rows = List.filled(bottom_level - top_level + 1, List<WallPoint?>.filled(grid.sectors, none))
  for point in points {
    edit cell = rows[grid.level_of(point) - top_level][grid.sector_of(point)]
    if cell is some(held) and not is_better(point, held, grid) { continue }
    cell = point
  }

  Sketch { grid, top_level, rows }
}

fn is_better(point: WallPoint, rival: WallPoint, grid: Grid) -> Bool {
  grid.offset(point).length() < grid.offset(rival).length()
}
