// Two surveys seldom strike the wall at the same spot, so on a sloping or broken wall their radii
// differ even if nothing has moved. This works out how much of a difference that could explain.
import ./neighbors { Finder, Side }
import ./survey { full_turn }
import ./wall { Radius, WallPoint }

// Level sweeps that are at most this far apart count as being at the same depth.
const same_depth = 50

// A tilted echo's depth depends on its range, so the echoes of a flat roof come in no sure order.
const tilted_depth_error = 250

// How far outside and inside an earlier echo the earlier wall may have been, at a later echo's
// spot.
pub data Leeway { outward: Size = 0, inward: Size = 0 }

// The later echo lies between the earlier one and its neighbors on that side, and the earlier wall
// there may have had any radius between theirs. `finder` searches the earlier survey, in which
// `earlier` is at this row and sector.
pub fn between(
  earlier: WallPoint,
  later: WallPoint,
  finder: Finder,
  row: Size,
  sector: Size,
) -> Leeway {
  claim if is_same_spot(earlier, later) { result == Leeway {} }

  reach = if earlier.is_level and later.is_level { -same_depth } else { tilted_depth_error }
  var vertical = Leeway {}
  for side in Side.all {
    // Cover the neighbors on this side, until one of them is past the later echo.
    var at = row, depth = earlier.depth
    while side.downward * (depth - later.depth) < reach {
      (next_row, next) = finder.next(side, at, sector) else {
        vertical.cover(earlier, 0)  // Past the last echo, the cavern may close at once.
        break
      }

      vertical.cover(earlier, next.radius)
      (at, depth) = (next_row, next.depth)
    }
  }

  var around = Leeway {}
  if later.bearing != earlier.bearing and finder.around(row, sector) is some((left, right)) {
    is_clockwise = (later.bearing - earlier.bearing).floor_mod(full_turn) < full_turn / 2
    around.cover(earlier, if is_clockwise { right.radius } else { left.radius })
  }

  Leeway { outward: vertical.outward + around.outward, inward: vertical.inward + around.inward }
}

pub spec fn is_same_spot(a: WallPoint, b: WallPoint) -> Bool {
  a.is_level and b.is_level and (a.depth - b.depth).abs() <= 50 and a.bearing == b.bearing
}

fn Leeway.cover(edit self, point: WallPoint, radius: Radius) {
  @outward = max(@outward, radius - point.radius)
  @inward = max(@inward, point.radius - radius)
}
