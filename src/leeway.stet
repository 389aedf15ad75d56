// Two surveys seldom strike the wall at the same spot, so on a sloping or broken wall their radii
// differ even if nothing has moved. This works out how much of a difference that could explain.
import ./cells { Cells }
import ./grid { Grid }
import ./nearby { Index }
import ./neighbors { Finder, Side }
import ./survey { full_turn }
import ./wall { Radius, WallPoint }

// Level sweeps that are at most this far apart count as being at the same depth.
pub const same_depth = 50

// A tilted echo's depth depends on its range, so the echoes of a flat roof come in no sure order.
const tilted_depth_error = 250

// A cell of the earlier survey's outlines, and the echoes that the two surveys got from it.
pub data Spot { row: Int, sector: Size, earlier: WallPoint, later: WallPoint }

// How far outside and inside an earlier echo the earlier wall may have been, at a later echo's
// spot.
pub data Leeway { outward: Size = 0, inward: Size = 0 }

// The later echo lies between the earlier one and its neighbors on that side, and the earlier wall
// there may have had any radius between theirs. `finder` searches the earlier survey's outlines,
// and `heard` has all of that survey's chosen echoes.
pub fn between(spot: Spot, finder: Finder, heard: Index) -> Leeway {
  proved require finder.cells.at(spot.row, spot.sector) == spot.earlier

  claim if is_same_spot(spot.earlier, spot.later) { result == Leeway {} }
  claim is_justified(result, spot, finder.cells, heard.grid, heard.points)
  claim covers_same_spot(result, spot.earlier, spot.later, heard.points)

  Spot { earlier, later, .. } = spot
  var vertical = up_and_down(spot, finder), around = sideways(spot, finder)
  closer = passed_over(earlier, later, heard)
  if is_same_depth(earlier, later) { around.widen(closer) } else { vertical.widen(closer) }
  Leeway { outward: vertical.outward + around.outward, inward: vertical.inward + around.inward }
}

// An outline keeps one echo to a cell, so others may have struck closer to the later echo.
fn passed_over(earlier: WallPoint, later: WallPoint, heard: Index) -> Leeway {
  claim if is_same_spot(earlier, later) { result == Leeway {} }
  claim covers_same_spot(result, earlier, later, heard.points)
  claim every bound: Leeway {
    if covers_nearby(bound, earlier, later, heard.grid, heard.points) {
      result.outward <= bound.outward and result.inward <= bound.inward
    }
  }

  others = heard.around(later)
  var found = Leeway {}
  for index, other in others {
    invariant covers_same_spot(found, earlier, later, others[..index])

    if is_toward(earlier, later, other) { found.cover(earlier, other.radius) }
  }

  found
}

// Says whether `other` is on the same side of the earlier echo as the later one is. With a tilted
// beam there's no telling.
fn is_toward(earlier: WallPoint, later: WallPoint, other: WallPoint) -> Bool {
  if is_same_depth(earlier, later) {
    (other.depth - later.depth).abs() <= same_depth
      and later.bearing != earlier.bearing
      and other.bearing != earlier.bearing
      and is_clockwise(earlier, other) == is_clockwise(earlier, later)
  } else if earlier.is_level and later.is_level {
    (other.depth - earlier.depth).sign() == (later.depth - earlier.depth).sign()
  } else {
    true
  }
}

pub fn is_same_depth(a: WallPoint, b: WallPoint) -> Bool {
  a.is_level and b.is_level and (a.depth - b.depth).abs() <= same_depth
}

fn is_clockwise(from: WallPoint, to: WallPoint) -> Bool {
  (to.bearing - from.bearing).floor_mod(full_turn) < full_turn / 2
}

fn up_and_down(spot: Spot, finder: Finder) -> Leeway {
  proved require finder.cells.at(spot.row, spot.sector) == spot.earlier

  claim if is_same_spot(spot.earlier, spot.later) { result == Leeway {} }
  claim every bound: Leeway {
    if covers_up_and_down(bound, spot, finder.cells) {
      result.outward <= bound.outward and result.inward <= bound.inward
    }
  }

  Spot { row, sector, earlier, later } = spot
  reach = if earlier.is_level and later.is_level { -same_depth } else { tilted_depth_error }
  var found = Leeway {}
  for side in Side.all {
    // Cover the neighbors on this side, until one of them is past the later echo. The rows
    // run downward, so the side's sign is that of its change in depth.
    var at = row, depth = earlier.depth
    while side.sign * (depth - later.depth) < reach {
      invariant finder.cells.at(at, sector)?.depth == depth and side.sign * (at - row) >= 0
      invariant at == row or is_in_reach(at, spot, finder.cells)
      invariant every bound: Leeway {
        if covers_up_and_down(bound, spot, finder.cells) {
          found.outward <= bound.outward and found.inward <= bound.inward
        }
      }

      (next_row, next) = finder.next(side, at, sector) else {
        found.cover(earlier, 0)  // Past the last echo, the cavern may close at once.
        break
      }

      found.cover(earlier, next.radius)
      (at, depth) = (next_row, next.depth)
    }
  }

  found
}

fn sideways(spot: Spot, finder: Finder) -> Leeway {
  claim if spot.earlier.bearing == spot.later.bearing { result == Leeway {} }
  claim every bound: Leeway {
    if covers_sideways(bound, spot, finder.cells) {
      result.outward <= bound.outward and result.inward <= bound.inward
    }
  }

  Spot { row, sector, earlier, later } = spot
  var found = Leeway {}
  if later.bearing != earlier.bearing and finder.around(row, sector) is some((left, right)) {
    found.cover(earlier, if is_clockwise(earlier, later) { right.radius } else { left.radius })
  }

  found
}

// The leeway is no more than the earlier wall was measured to vary by on the later echo's side:
// once up or down, and once sideways. The echoes near the later one count in just one of those.
pub spec fn is_justified(
  leeway: Leeway,
  spot: Spot,
  outlines: Cells,
  grid: Grid,
  heard: [WallPoint],
) -> Bool {
  Spot { earlier, later, .. } = spot
  is_beside = earlier.is_level and later.is_level and (earlier.depth - later.depth).abs() <= 50
  every vertical: Leeway {
    every around: Leeway {
      if covers_up_and_down(vertical, spot, outlines)
          and covers_sideways(around, spot, outlines)
          and covers_nearby(
            if is_beside { around } else { vertical },
            earlier,
            later,
            grid,
            heard,
          ) {
        leeway.outward <= vertical.outward + around.outward
          and leeway.inward <= vertical.inward + around.inward
      }
    }
  }
}

pub spec fn covers(bound: Leeway, point: WallPoint, radius: Int) -> Bool {
  point.radius - bound.inward <= radius <= point.radius + bound.outward
}

// The bound covers each measured cell that's in reach, and a closed cavern if an end is in reach.
pub spec fn covers_up_and_down(bound: Leeway, spot: Spot, outlines: Cells) -> Bool {
  (every row in 0..outlines.rows.size {
    if outlines.at(row, spot.sector) is some(point) and is_in_reach(row, spot, outlines) {
      covers(bound, spot.earlier, point.radius)
    }
  })
    and if is_in_reach(-1, spot, outlines) or is_in_reach(outlines.rows.size, spot, outlines) {
      covers(bound, spot.earlier, 0)
    }
}

// On the way from the spot to this row, no earlier echo has got past the later one. Two level beams
// have when they're within 50 mm, and otherwise it takes 250 mm beyond.
pub spec fn is_in_reach(row: Int, spot: Spot, outlines: Cells) -> Bool {
  margin = if spot.earlier.is_level and spot.later.is_level { -50 } else { 250 }
  row != spot.row and every nearer in 0..outlines.rows.size {
    if outlines.at(nearer, spot.sector) is some(point) {
      (not (row < nearer <= spot.row) or spot.later.depth - point.depth < margin)
        and (not (spot.row <= nearer < row) or point.depth - spot.later.depth < margin)
    }
  }
}

// The bound covers the next measured cell of the outline, toward the later echo's bearing.
pub spec fn covers_sideways(bound: Leeway, spot: Spot, outlines: Cells) -> Bool {
  turned = neighbors.turn(spot.earlier.bearing, spot.later.bearing, true, 36_000)
  turned == 0 or every sector in 0..outlines.sectors {
    if neighbors.is_next_around(outlines, spot.row, spot.sector, turned < 18_000, sector)
        and outlines.at(spot.row, sector) is some(point) {
      covers(bound, spot.earlier, point.radius)
    }
  }
}

// The bound covers each earlier echo that's within half a cell of the later one.
pub spec fn covers_nearby(
  bound: Leeway,
  earlier: WallPoint,
  later: WallPoint,
  grid: Grid,
  heard: [WallPoint],
) -> Bool {
  every point in heard {
    if nearby.is_near(point, later, grid) { covers(bound, earlier, point.radius) }
  }
}

// The leeway covers each earlier echo from the later one's spot, unless the outline's own is one.
pub spec fn covers_same_spot(
  leeway: Leeway,
  earlier: WallPoint,
  later: WallPoint,
  heard: [WallPoint],
) -> Bool {
  is_same_spot(earlier, later) or every point in heard {
    if point.bearing == later.bearing and (point.depth - later.depth).abs() <= 50 {
      covers(leeway, earlier, point.radius)
    }
  }
}

pub spec fn is_same_spot(a: WallPoint, b: WallPoint) -> Bool {
  a.is_level and b.is_level and (a.depth - b.depth).abs() <= 50 and a.bearing == b.bearing
}

fn Leeway.widen(edit self, other: Leeway) {
  @outward = max(@outward, other.outward)
  @inward = max(@inward, other.inward)
}

fn Leeway.cover(edit self, point: WallPoint, radius: Radius) {
  @outward = max(@outward, radius - point.radius)
  @inward = max(@inward, point.radius - radius)
}
