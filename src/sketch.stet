// Sorts the wall points into the grid's cells, and keeps the best one in each.
import ./cells { Cells }
import ./grid { Grid, Layout, Level }
import ./wall { Radius, WallPoint }

// There's a row of cells for each level, from the highest point's down to the lowest's.
pub data Sketch { top_level: Level, cells: Cells }

pub fn draw(points: [WallPoint], grid: Grid) -> Sketch {
  claim result.cells.sectors == grid.sectors
  claim every cells in result.cells.rows { cells.size == grid.sectors }

  // A cell holds only one of the given points, and one that lies in it.
  claim every row, cells in result.cells.rows {
    every sector, cell in cells {
      if cell is some(point) {
        points.has(point)
          and grid.level_of(point) == result.top_level + row
          and grid.sector_of(point) == sector
      }
    }
  }

  // Every point's cell is measured, and an automatic point never displaces the operator's.
  claim every point in points {
    result.cells.rows[grid.level_of(point) - result.top_level][grid.sector_of(point)] is some(held)
      and (held.is_picked or not point.is_picked)
  }

  // The rows reach no farther than the points.
  claim result.cells.rows.is_empty() == points.is_empty()
  claim points.is_empty()
    or (points.any(point => grid.level_of(point) == result.top_level)
      and points.any(
        point => grid.level_of(point) == result.top_level + result.cells.rows.size - 1
      ))

  levels = points.map(point => grid.level_of(point))
  (some(top_level), some(bottom_level)) = (levels.min(), levels.max())
    else return Sketch { top_level: 0, cells: Cells { sectors: grid.sectors, rows: [] } }

  row_count = bottom_level - top_level + 1
  var widest = List.filled(row_count, List<Radius>.filled(grid.sectors, 0))
  for point in points {
    edit radius = widest[grid.level_of(point) - top_level][grid.sector_of(point)]
    radius = max(radius, point.radius)
  }

  var rows = List.filled(row_count, List<WallPoint?>.filled(grid.sectors, none))
  for point in points {
    (row, sector) = (grid.level_of(point) - top_level, grid.sector_of(point))
    edit cell = rows[row][sector]
    radius = widest[row][sector]
    if cell is some(held) and not (rank(point, radius, grid) < rank(held, radius, grid)) {
      continue
    }

    cell = point
  }

  Sketch { top_level, cells: Cells { sectors: grid.sectors, rows } }
}

// Orders the points of a cell, whose greatest radius is `widest`. The operator's comes first, and
// then the one that's nearest to the node. But a flat roof or floor puts points of any radius in
// one cell, and its outline is its rim, so those that are well inside the widest come last.
pub fn rank(point: WallPoint, widest: Radius, grid: Grid) -> (Bool, Bool, F64) {
  (not point.is_picked, point.radius < widest - widest / 8, grid.offset(point).length())
}
