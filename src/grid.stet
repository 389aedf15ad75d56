// The regular depths and bearings at which outlines are drawn. Each pair of them is a node, and the
// piece of wall that's nearest to a node is its cell.
import ./survey { full_turn }
import ./wall { WallPoint }

pub type Step = Int where 100 <= it <= 100_000
pub type SectorCount = Int where 8 <= it <= 360
pub type Level = Int where -5000 <= it <= 55_000  // Any wall depth, at the smallest step.

// Cells that lie in evenly spaced rows, each cut into sectors. Sector 0 is north. The rows are the
// wall's levels, or the rings of a map.
pub trait Layout {
  row_spacing(self) -> Step
  sector_count(self) -> SectorCount
}

pub fn Layout.sector_of(self, point: WallPoint) -> Size {
  claim result < @sector_count()

  // The point is within half a sector of the node, which for sector 0 may be across north.
  claim 2 * (point.bearing * @sector_count() - result * 36_000).abs() <= 36_000
    or (result == 0 and 2 * (36_000 - point.bearing) * @sector_count() <= 36_000)

  @unwrapped_sector(point) % @sector_count()
}

// Just west of north, this is one past the last sector.
fn Layout.unwrapped_sector(self, point: WallPoint) -> Size {
  (point.bearing * @sector_count() + full_turn / 2) / full_turn
}

pub fn Layout.bearing(self, sector: Size) -> Int { sector * full_turn / @sector_count() }

// Level n is n steps below the wellhead, so that all surveys share their levels.
pub data Grid { step: Step = 1000, sectors: SectorCount = 72 }

pub Grid is Layout {
  fn row_spacing(self) -> Step { @step }
  fn sector_count(self) -> SectorCount { @sectors }
}

pub fn Grid.level_of(self, point: WallPoint) -> Level {
  claim 2 * (point.depth - result * @step).abs() <= @step

  (2 * point.depth + @step).floor_div(2 * @step)
}

pub fn Grid.depth(self, level: Int) -> Int { level * @step }

// How far a point is from its node, as a share of a cell's height and width.
pub data Offset { down: F64, around: F64 }

pub fn Offset.length(self) -> F64 { (@down.powi(2) + @around.powi(2)).sqrt() }

pub fn Grid.offset(self, point: WallPoint) -> Offset {
  Offset {
    down: F64(point.depth - @depth(@level_of(point))) / F64(@step),
    around: F64(point.bearing * @sectors - @unwrapped_sector(point) * full_turn) / F64(full_turn),
  }
}

test "a point is within half a cell of its node" (grid: Grid, point: WallPoint) {
  offset = grid.offset(point)
  expect offset.down.abs() <= 0.5 and offset.around.abs() <= 0.5
  apart = (point.bearing - grid.bearing(grid.sector_of(point))).abs()
  expect 2 * (min(apart, full_turn - apart) - 1) * grid.sectors <= full_turn
}
