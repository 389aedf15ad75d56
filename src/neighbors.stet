// Finds the nearest measured cells on each side of a cell, however far away they are.
import ./cells { Cells }
import ./wall { Radius, WallPoint }

pub data Neighbor { radius: Radius, cells_away: Int } where cells_away >= 1

// A way along a sector. The wall's first row is its highest, and a map's is at the well.
pub table Side | sign: Int {
  toward_first | -1
  toward_last  | 1
}

pub type Finder {
  pub readonly cells: read Cells,
  rows_in_sector: List<List<Int>>,
  sectors_in_row: List<List<Int>>,
}
  // The lists hold just the measured cells, in order.
  claim @rows_in_sector.size == @cells.sectors and @sectors_in_row.size == @cells.rows.size
  claim every sector, rows in @rows_in_sector { lists_rows(rows, @cells, sector, @cells.rows.size) }
  claim every row, sectors in @sectors_in_row {
    lists_sectors(sectors, @cells, row, @cells.sectors)
  }

spec fn is_rising(numbers: [Int]) -> Bool {
  every i in 0..numbers.size {
    every j in 0..i { numbers[j] < numbers[i] }
  }
}

spec fn lists_rows(rows: [Int], cells: Cells, sector: Int, end: Int) -> Bool {
  is_rising(rows)
    and every row in rows { 0 <= row < end and cells.at(row, sector) is not none }
    and every row in 0..end { cells.at(row, sector) is none or rows.has(row) }
}

spec fn lists_sectors(sectors: [Int], cells: Cells, row: Int, end: Int) -> Bool {
  is_rising(sectors)
    and every sector in sectors { 0 <= sector < end and cells.at(row, sector) is not none }
    and every sector in 0..end { cells.at(row, sector) is none or sectors.has(sector) }
}

pub fn Finder.new(cells: Cells) -> Finder {
  claim result.cells == cells

  var rows_in_sector = List.filled(cells.sectors, List<Int>())
  var sectors_in_row = List.filled(cells.rows.size, List<Int>())
  for row, in_row in cells.rows {
    for sector, cell in in_row {
      invariant every at, sectors in sectors_in_row {
        end = if at < row { cells.sectors } else if at == row { sector } else { 0 }
        lists_sectors(sectors, cells, at, end)
      }

      if cell is none { continue }
      rows_in_sector[sector].push(row)
      sectors_in_row[row].push(sector)
    }
  }

  Finder { cells, rows_in_sector, sectors_in_row }
}

// Returns the row and the point of the neighbor on one side.
pub fn Finder.next(self, side: Side, row: Size, sector: Size) -> (Size, WallPoint)? {
  claim if result is some((found, point)) {
    @cells.at(found, sector) == point and side.sign * (found - row) > 0
  }

  // No measured cell on that side is passed over.
  claim every other in 0..@cells.rows.size {
    if side.sign * (other - row) > 0 and @cells.at(other, sector) is not none {
      result is some((found, _)) and side.sign * (other - found) >= 0
    }
  }

  rows = @rows_in_sector[sector]
  other = try if side is :toward_first { last_under(rows, row) } else { first_over(rows, row) }
  (other, @point(other, sector))
}

// Returns the points in a sector's first measured row and its last, which may be the same.
pub fn Finder.ends(self, sector: Size) -> (WallPoint, WallPoint)? {
  claim if result is some((first, last)) {
    @cells.rows.any(row => row[sector] == first) and @cells.rows.any(row => row[sector] == last)
  }

  claim every row in 0..@cells.rows.size {
    if @cells.at(row, sector) is not none {
      result is some((first, last))
        and (any at in 0..=row { @cells.at(at, sector) == first })
        and (any at in row..@cells.rows.size { @cells.at(at, sector) == last })
    }
  }

  rows = @rows_in_sector[sector]
  (@point(try rows.first(), sector), @point(try rows.last(), sector))
}

// How many sectors it is from one to another, going one way around.
pub spec fn turn(from: Int, to: Int, is_clockwise: Bool, count: Int) -> Int {
  steps = if is_clockwise { to - from } else { from - to }
  if steps < 0 { steps + count } else { steps }
}

// Going one way around a row from `sector`, the first measured cell is `found`.
pub spec fn is_next_around(
  cells: Cells,
  row: Int,
  sector: Int,
  is_clockwise: Bool,
  found: Int,
) -> Bool {
  count = cells.sectors
  found != sector and cells.at(row, found) is not none and every other in 0..count {
    if other != sector and cells.at(row, other) is not none {
      turn(sector, found, is_clockwise, count) <= turn(sector, other, is_clockwise, count)
    }
  }
}

// Returns the neighbors counterclockwise and clockwise, which may be the same cell.
pub fn Finder.around(self, row: Size, sector: Size) -> (Neighbor, Neighbor)? {
  require sector < @cells.sectors

  claim (result is none)
    == every other in 0..@cells.sectors { other == sector or @cells.at(row, other) is none }
  claim if result is some((left, _)) {
    any found in 0..@cells.sectors {
      is_next_around(@cells, row, sector, false, found)
        and @cells.at(row, found)?.radius == left.radius
    }
  }

  claim if result is some((_, right)) {
    any found in 0..@cells.sectors {
      is_next_around(@cells, row, sector, true, found)
        and @cells.at(row, found)?.radius == right.radius
    }
  }

  measured = @sectors_in_row[row]
  (before, after) = (last_under(measured, sector), first_over(measured, sector))
  if before is none and after is none { return none }

  // With nothing on one side, carry on past north.
  left = before else measured[measured.size - 1]
  right = after else measured[0]
  count = @cells.sectors
  (
    @neighbor(row, left, (sector - left).floor_mod(count)),
    @neighbor(row, right, (right - sector).floor_mod(count)),
  )
}

fn Finder.neighbor(self, row: Int, sector: Int, cells_away: Int) -> Neighbor {
  Neighbor { radius: @point(row, sector).radius, cells_away }
}

fn Finder.point(self, row: Int, sector: Int) -> WallPoint {
  @cells.rows[row][sector] else panic("only measured cells are listed")
}

// Returns the last of some sorted numbers that's less than `limit`.
pub fn last_under(sorted: [Int], limit: Int) -> Int? {
  claim if result is some(last) { last < limit and sorted.has(last) }
  claim if is_rising(sorted) {
    every number in sorted { number >= limit or (result is some(last) and number <= last) }
  }

  sorted.get(sorted.partition_point(number => number < limit) - 1)
}

// Returns the first of some sorted numbers that's more than `limit`.
pub fn first_over(sorted: [Int], limit: Int) -> Int? {
  claim if result is some(first) { first > limit and sorted.has(first) }
  claim if is_rising(sorted) {
    every number in sorted {
      number <= limit or (result is some(first) and first <= number)
    }
  }

  sorted.get(sorted.partition_point(number => number <= limit))
}

expect last_under([2, 5, 9], 5) == 2 and first_over([2, 5, 9], 5) == 9
expect last_under([2, 5, 9], 6) == 5 and first_over([2, 5, 9], 6) == 9
expect last_under([2], 2) is none and first_over([2], 2) is none
