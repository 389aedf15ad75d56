// The measured points of the wall's outlines, or of a map of the roof or the floor.
import ./grid { SectorCount }
import ./wall { WallPoint }

// A row is one outline or one ring. It has a cell for each sector, which may be empty.
pub data Cells { sectors: SectorCount, rows: List<List<WallPoint?>> }
  where every row in rows { row.size == sectors }

// The point in a cell, or none if the cell is empty or there's no such cell.
pub spec fn Cells.at(self, row: Int, sector: Int) -> WallPoint? {
  if 0 <= row < @rows.size and 0 <= sector < @rows[row].size { @rows[row][sector] } else { none }
}

// Returns the points by row, and then by sector.
pub fn Cells.points(self) -> List<WallPoint> { @rows.flat_map(row => row.filter_map(cell => cell)) }
