// Compares two shapes, in the cells that both of them measured.
import ./gaps { Gaps }
import ./grid { Level }
import ./leeway { Leeway, Spot }
import ./nearby { Index }
import ./neighbors { Finder }
import ./shape { Shape }
import ./survey { Survey }
import ./wall { WallPoint }

// `unclear` means that the echoes differ, but the cavern's own shape could explain it. The wall
// moves outward or inward, and the roof and the floor up or down.
pub type Verdict = steady | unclear | outward | inward | up | down

pub fn Verdict.is_movement(self) -> Bool { self is not :steady | :unclear }

// A cell that both surveys measured, as places are gathered from it and printed.
pub trait Compared: Plain + Equal {
  row(self) -> Int  // It's this many steps down or out.
  sector(self) -> Size
  echoes(self) -> (WallPoint, WallPoint)  // The earlier comes first.
  shift(self) -> Int
  verdict(self, tolerance: Size) -> Verdict
}

// The echoes that two surveys got from one cell of the wall. If the later is beside a gap, it lies
// toward an earlier direction that has no chosen echo.
pub data Pair {
  level: Level,
  sector: Size,
  earlier: WallPoint,
  later: WallPoint,
  leeway: Leeway,
  is_beside_gap: Bool = false,
}

// Where the pair is in the earlier shape's outlines.
pub spec fn Pair.spot(self, earlier: Shape) -> Spot {
  Spot { row: @level - earlier.top_level, sector: @sector, earlier: @earlier, later: @later }
}

pub Pair is Compared {
  fn row(self) -> Int { @level }
  fn sector(self) -> Size { @sector }
  fn echoes(self) -> (WallPoint, WallPoint) { (@earlier, @later) }

  // Outward is positive.
  fn shift(self) -> Int { @later.radius - @earlier.radius }

  fn verdict(self, tolerance: Size) -> Verdict {
    claim (result == :steady) == ((@later.radius - @earlier.radius).abs() <= tolerance)
    claim (result == :outward)
      == (not @is_beside_gap and @later.radius > @earlier.radius + @leeway.outward + tolerance)
    claim (result == :inward)
      == (not @is_beside_gap and @later.radius < @earlier.radius - @leeway.inward - tolerance)
    claim result is not :up | :down

    shift = @shift()
    if shift.abs() <= tolerance { return :steady }
    if @is_beside_gap { return :unclear }
    if shift - @leeway.outward > tolerance { return :outward }
    if -shift - @leeway.inward > tolerance { :inward } else { :unclear }
  }
}

// The pairs come from the top down, and clockwise from north within a level. `heard` is the points
// that the earlier shape was built from, and they're from `survey`.
pub fn pairs(earlier: Shape, later: Shape, survey: Survey, heard: [WallPoint]) -> List<Pair> {
  require earlier.grid == later.grid

  // An estimate is never evidence.
  claim every pair in result {
    earlier.at(pair.level, pair.sector) == pair.earlier
      and later.at(pair.level, pair.sector) == pair.later
  }

  // No cell that both surveys measured is passed over.
  claim every row, outline in earlier.outlines {
    every sector, vertex in outline {
      if vertex is :measured(_) and later.measured(earlier.top_level + row, sector) is not none {
        result.any(pair => pair.level == earlier.top_level + row and pair.sector == sector)
      }
    }
  }

  // Where both struck the same spot, nothing but the tolerance can hide a movement.
  claim every pair in result {
    if leeway.is_same_spot(pair.earlier, pair.later) {
      pair.leeway == Leeway {} and not pair.is_beside_gap
    }
  }

  // Elsewhere, only the earlier wall's measured slope can, or an empty direction nearby.
  claim every pair in result {
    leeway.is_justified(
      pair.leeway,
      pair.spot(earlier),
      earlier.without_estimates(),
      earlier.grid,
      heard,
    )
  }

  claim every pair in result {
    if pair.is_beside_gap {
      gaps.has_gap_near(
        pair.spot(earlier),
        earlier.without_estimates(),
        earlier.grid,
        survey,
        heard,
      )
    }
  }

  claim every pair in result {
    leeway.covers_same_spot(pair.leeway, pair.earlier, pair.later, heard)
  }

  // No estimate has a part in the leeway.
  measured = earlier.without_estimates()
  finder = Finder(measured)
  index = Index(heard, earlier.grid)
  earlier_gaps = Gaps(survey, finder, index)
  var found = List<Pair>()
  for_each_spot(earlier, later, spot => {
    invariant every pair in found {
      earlier.at(pair.level, pair.sector) == pair.earlier
        and later.at(pair.level, pair.sector) == pair.later
    }

    invariant every pair in found {
      leeway.is_justified(pair.leeway, pair.spot(earlier), measured, earlier.grid, heard)
        and leeway.covers_same_spot(pair.leeway, pair.earlier, pair.later, heard)
        and if pair.is_beside_gap {
          gaps.has_gap_near(pair.spot(earlier), measured, earlier.grid, survey, heard)
        }
    }

    found.push(Pair {
      level: earlier.top_level + spot.row,
      sector: spot.sector,
      earlier: spot.earlier,
      later: spot.later,
      leeway: leeway.between(spot, finder, index),
      is_beside_gap: earlier_gaps.is_beside(spot),
    })
  })

  found
}

// Visits the cells that are compared, which are those that both shapes measured.
fn for_each_spot(earlier: Shape, later: Shape, visit: fn(Spot)) {
  for row, outline in earlier.outlines {
    for sector, vertex in outline {
      :measured(before) = vertex else continue
      after = later.measured(earlier.top_level + row, sector) else continue
      visit(Spot { row, sector, earlier: before, later: after })
    }
  }
}

// Says whether most of each shape's measured points weren't compared. It takes both, since a survey
// that covers only a part of the other may be compared in full.
pub fn is_thin(earlier: Shape, later: Shape) -> Bool {
  var compared = 0
  for_each_spot(earlier, later, _ => { compared += 1 })
  2 * compared < min(earlier.measured_count(), later.measured_count())
}
