// Compares two shapes, in the cells that both of them measured.
import ./grid { Level }
import ./leeway { Leeway, Spot }
import ./nearby { Index }
import ./neighbors { Finder }
import ./shape { Shape }
import ./wall { WallPoint }

// `unclear` means that the echoes differ, but the cavern's own shape could explain it. The wall
// moves outward or inward, and the roof and the floor up or down.
pub type Verdict = steady | unclear | outward | inward | up | down

pub fn Verdict.is_movement(self) -> Bool { self is not :steady | :unclear }

// A cell that both surveys measured, as places are gathered from it and printed.
pub trait Compared: Plain + Equal {
  row(self) -> Int  // It's this many steps down or out.
  sector(self) -> Size
  echoes(self) -> (WallPoint, WallPoint)  // The earlier comes first.
  shift(self) -> Int
  verdict(self, tolerance: Size) -> Verdict
}

// The echoes that two surveys got from one cell of the wall.
pub data Pair { level: Level, sector: Size, earlier: WallPoint, later: WallPoint, leeway: Leeway }

pub Pair is Compared {
  fn row(self) -> Int { @level }
  fn sector(self) -> Size { @sector }
  fn echoes(self) -> (WallPoint, WallPoint) { (@earlier, @later) }

  // Outward is positive.
  fn shift(self) -> Int { @later.radius - @earlier.radius }

  fn verdict(self, tolerance: Size) -> Verdict {
    claim (result == :steady) == ((@later.radius - @earlier.radius).abs() <= tolerance)
    claim (result == :outward) == (@later.radius > @earlier.radius + @leeway.outward + tolerance)
    claim (result == :inward) == (@later.radius < @earlier.radius - @leeway.inward - tolerance)
    claim result is not :up | :down

    shift = @shift()
    if shift.abs() <= tolerance { return :steady }
    if shift - @leeway.outward > tolerance { return :outward }
    if -shift - @leeway.inward > tolerance { :inward } else { :unclear }
  }
}

// The pairs come from the top down, and clockwise from north within a level. `heard` is the points
// that the earlier shape was built from.
pub fn pairs(earlier: Shape, later: Shape, heard: [WallPoint]) -> List<Pair> {
  require earlier.grid == later.grid

  // An estimate is never evidence.
  claim every pair in result {
    earlier.at(pair.level, pair.sector) == pair.earlier
      and later.at(pair.level, pair.sector) == pair.later
  }

  // No cell that both surveys measured is passed over.
  claim every row, outline in earlier.outlines {
    every sector, vertex in outline {
      if vertex is :measured(_) and later.measured(earlier.top_level + row, sector) is not none {
        result.any(pair => pair.level == earlier.top_level + row and pair.sector == sector)
      }
    }
  }

  // Where both struck the same spot, nothing but the tolerance can hide a movement.
  claim every pair in result {
    if leeway.is_same_spot(pair.earlier, pair.later) { pair.leeway == Leeway {} }
  }

  // Elsewhere, only the earlier wall's measured slope can.
  claim every pair in result {
    spot = Spot {
      row: pair.level - earlier.top_level,
      sector: pair.sector,
      earlier: pair.earlier,
      later: pair.later,
    }

    leeway.is_justified(pair.leeway, spot, earlier.without_estimates(), heard)
  }

  claim every pair in result {
    leeway.allows_for_repeats(pair.leeway, pair.earlier, pair.later, heard)
  }

  // The leeway comes from a sketch, which has no estimates in it.
  sketch = earlier.without_estimates()
  finder = Finder(sketch)
  index = Index(heard, earlier.grid)
  var found = List<Pair>()
  for row, outline in earlier.outlines {
    level = earlier.top_level + row
    for sector, vertex in outline {
      :measured(before) = vertex else continue
      after = later.measured(level, sector) else continue
      allowed = leeway.between(before, after, finder, index, row, sector)
      found.push(Pair { level, sector, earlier: before, later: after, leeway: allowed })
    }
  }

  found
}

// Says whether most of each shape's measured points weren't compared. It takes both, since a survey
// that covers only a part of the other may be compared in full.
pub fn is_thin(compared: Size, earlier: Shape, later: Shape) -> Bool {
  2 * compared < min(earlier.measured_count(), later.measured_count())
}
