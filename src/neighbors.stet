// Finds the nearest measured cells on each side of a cell, however far away they are.
import ./sketch { Sketch }
import ./wall { Radius, WallPoint }

pub data Neighbor { radius: Radius, cells_away: Int } where cells_away >= 1

pub table Side | downward: Int {
  above        | -1
  below        | 1
}

pub type Finder {
  sketch: read Sketch,
  rows_in_sector: List<List<Int>>,  // These lists hold the measured cells, in order.
  sectors_in_row: List<List<Int>>,
}

pub fn Finder.new(sketch: Sketch) -> Finder {
  var rows_in_sector = List.filled(sketch.grid.sectors, List<Int>())
  var sectors_in_row = List.filled(sketch.rows.size, List<Int>())
  for row, cells in sketch.rows {
    for sector, cell in cells {
      if cell is none { continue }
      rows_in_sector[sector].push(row)
      sectors_in_row[row].push(sector)
    }
  }

  Finder { sketch, rows_in_sector, sectors_in_row }
}

// Returns the neighbors above and below.
pub fn Finder.vertical(self, row: Size, sector: Size) -> (Neighbor?, Neighbor?) {
  (above, below) = either_side(@rows_in_sector[sector], row)
  (
    above.map(other => @neighbor(other, sector, row - other)),
    below.map(other => @neighbor(other, sector, other - row)),
  )
}

// Returns the row and the point of the neighbor on one side.
pub fn Finder.next(self, side: Side, row: Size, sector: Size) -> (Size, WallPoint)? {
  (above, below) = either_side(@rows_in_sector[sector], row)
  other = try if side is :above { above } else { below }
  (other, @point(other, sector))
}

// Returns the neighbors counterclockwise and clockwise, which may be the same cell.
pub fn Finder.around(self, row: Size, sector: Size) -> (Neighbor, Neighbor)? {
  measured = @sectors_in_row[row]
  (before, after) = either_side(measured, sector)
  if before is none and after is none { return none }

  // With nothing on one side, carry on past north.
  left = before else measured[measured.size - 1]
  right = after else measured[0]
  count = @sketch.grid.sectors
  (
    @neighbor(row, left, (sector - left).floor_mod(count)),
    @neighbor(row, right, (right - sector).floor_mod(count)),
  )
}

fn Finder.neighbor(self, row: Int, sector: Int, cells_away: Int) -> Neighbor {
  Neighbor { radius: @point(row, sector).radius, cells_away }
}

fn Finder.point(self, row: Int, sector: Int) -> WallPoint {
  @sketch.rows[row][sector] else panic("only measured cells are listed")
}

// Returns the nearest of some sorted numbers below and above `middle`.
pub fn either_side(sorted: [Int], middle: Int) -> (Int?, Int?) {
  (
    sorted.get(sorted.partition_point(number => number < middle) - 1),
    sorted.get(sorted.partition_point(number => number <= middle)),
  )
}

expect either_side([2, 5, 9], 5) == (2, 9)
expect either_side([2, 5, 9], 6) == (5, 9)
expect either_side([2], 2) == (none, none)
