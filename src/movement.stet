// Compares two shapes, in the cells that both of them measured.
import ./grid { Level }
import ./leeway { Leeway, Spot }
import ./nearby { Index }
import ./neighbors { Finder }
import ./shape { Shape }
import ./wall { WallPoint }

// The echoes that two surveys got from one cell.
pub data Pair { level: Level, sector: Size, earlier: WallPoint, later: WallPoint, leeway: Leeway }

// `unclear` means that the radii differ, but the wall's own shape could explain it.
pub type Verdict = steady | unclear | outward | inward

// Outward is positive.
pub fn Pair.shift(self) -> Int { @later.radius - @earlier.radius }

pub fn Pair.verdict(self, tolerance: Size) -> Verdict {
  claim (result == :steady) == ((@later.radius - @earlier.radius).abs() <= tolerance)
  claim (result == :outward) == (@later.radius > @earlier.radius + @leeway.outward + tolerance)
  claim (result == :inward) == (@later.radius < @earlier.radius - @leeway.inward - tolerance)

  shift = @shift()
  if shift.abs() <= tolerance { return :steady }
  if shift - @leeway.outward > tolerance { return :outward }
  if -shift - @leeway.inward > tolerance { :inward } else { :unclear }
}

// The pairs come from the top down, and clockwise from north within a level. `heard` is the points
// that the earlier shape was built from.
pub fn pairs(earlier: Shape, later: Shape, heard: [WallPoint]) -> List<Pair> {
  require earlier.grid == later.grid

  // An estimate is never evidence.
  claim every pair in result {
    earlier.at(pair.level, pair.sector) == pair.earlier
      and later.at(pair.level, pair.sector) == pair.later
  }

  // No cell that both surveys measured is passed over.
  claim every row, outline in earlier.outlines {
    every sector, vertex in outline {
      if vertex is :measured(_) and later.measured(earlier.top_level + row, sector) is not none {
        result.any(pair => pair.level == earlier.top_level + row and pair.sector == sector)
      }
    }
  }

  // Where both struck the same spot, nothing but the tolerance can hide a movement.
  claim every pair in result {
    if leeway.is_same_spot(pair.earlier, pair.later) { pair.leeway == Leeway {} }
  }

  // Elsewhere, only the earlier wall's measured slope can.
  claim every pair in result {
    spot = Spot {
      row: pair.level - earlier.top_level,
      sector: pair.sector,
      earlier: pair.earlier,
      later: pair.later,
    }

    leeway.is_justified(pair.leeway, spot, earlier.without_estimates(), heard)
  }

  claim every pair in result {
    leeway.allows_for_repeats(pair.leeway, pair.earlier, pair.later, heard)
  }

  // The leeway comes from a sketch, which has no estimates in it.
  sketch = earlier.without_estimates()
  finder = Finder(sketch)
  index = Index(heard, earlier.grid)
  var found = List<Pair>()
  for row, outline in earlier.outlines {
    level = earlier.top_level + row
    for sector, vertex in outline {
      :measured(before) = vertex else continue
      after = later.measured(level, sector) else continue
      allowed = leeway.between(before, after, finder, index, row, sector)
      found.push(Pair { level, sector, earlier: before, later: after, leeway: allowed })
    }
  }

  found
}
