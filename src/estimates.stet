// Estimates the wall's radius in the cells that no echo measured.
import math { tau }
import ./cells { Cells }
import ./grid { Step }
import ./neighbors { Finder, Neighbor, Side }
import ./wall { Radius }

// Returns a radius for every cell of outlines that are a step apart. A measured cell keeps its own.
pub fn radii(measured: Cells, step: Step) -> List<List<Radius>> {
  finder = Finder(measured)
  var rows = List.filled(measured.rows.size, List<Radius>()), measured_rows = List<Int>()
  for row, cells in measured.rows {
    if cells.all(cell => cell is none) { continue }
    measured_rows.push(row)
    for sector, cell in cells {
      rows[row].push(cell?.radius else estimate_cell(finder, step, row, sector))
    }
  }

  // A row with no echo at all lies between the rows above and below, which are now complete.
  for row in 0..rows.size {
    if not rows[row].is_empty() { continue }
    above = neighbors.last_under(measured_rows, row) else panic("the top row is measured")
    below = neighbors.first_over(measured_rows, row) else panic("the bottom row is measured")
    rows[row] = List.filled_by(measured.sectors, sector => {
      between(
        Neighbor { radius: rows[above][sector], cells_away: row - above },
        Neighbor { radius: rows[below][sector], cells_away: below - row },
      )
    })
  }

  rows
}

// Interpolates up and down, or around the outline, whichever way is shorter on the wall.
fn estimate_cell(finder: Finder, step: Step, row: Size, sector: Size) -> Radius {
  (left, right) = finder.around(row, sector) else panic("the row has a measured cell")
  radius = between(left, right)
  above = next_in_sector(finder, :toward_first, row, sector) else return radius
  below = next_in_sector(finder, :toward_last, row, sector) else return radius

  width = tau * F64(radius * (left.cells_away + right.cells_away)) / F64(finder.cells.sectors)
  height = F64(step * (above.cells_away + below.cells_away))
  if height < width { between(above, below) } else { radius }
}

fn next_in_sector(finder: Finder, side: Side, row: Size, sector: Size) -> Neighbor? {
  (found, point) = try finder.next(side, row, sector)
  Neighbor { radius: point.radius, cells_away: (found - row).abs() }
}

fn between(a: Neighbor, b: Neighbor) -> Radius {
  claim min(a.radius, b.radius) <= result <= max(a.radius, b.radius)

  (a.radius * b.cells_away + b.radius * a.cells_away) / (a.cells_away + b.cells_away)
}
