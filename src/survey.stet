// What the sonar recorded. Lengths are in millimeters, and angles in hundredths of a degree. The
// ranges of these types are those of FORMAT.md.
import time

pub const full_turn = 36_000

pub type Depth = Int where 0 <= it <= 5_000_000
pub type Range = Int where 1 <= it <= 500_000
pub type MinRange = Int where 0 <= it <= 500_000
pub type Tilt = Int where -9000 <= it <= 9000  // Upward is positive.
pub type Correction = Int where -18_000 <= it <= 18_000
pub type Bearing = Int where 0 <= it < full_turn  // Clockwise from true north.
pub type CavernName = Text where 1 <= it.size <= 255

pub data Echo { range: Range, strength: u8 }

// One turn of the sonar, with the echoes that it heard in each direction.
pub data Sweep { depth: Depth, tilt: Tilt, correction: Correction, directions: List<List<Echo>> }
  where 1 <= directions.size <= 65_535

pub data Survey {
  cavern: CavernName,
  date: time.Date,
  noise_floor: u8,
  sweeps: List<Sweep>,
  min_range: MinRange = 0,  // The shortest range. It's the operator's, and isn't in the readings.
}

// Returns where a direction really pointed, once the compass is corrected.
pub fn Sweep.bearing(self, direction: Size) -> Bearing {
  require direction < @directions.size

  // Take the correction off again, and it's the direction's share of a turn, rounded down.
  claim 0
    <= direction * 36_000 - (result - @correction).floor_mod(36_000) * @directions.size
    < @directions.size

  (direction * full_turn / @directions.size + @correction).floor_mod(full_turn)
}

// Returns how far the sweep's beams rise, for each unit of distance from the well.
pub fn Sweep.slope(self) -> F64 { (F64(@tilt) / 100.0).to_radians().tan() }

// Returns the first direction that's met going one way from a bearing, which may be its own.
pub fn Sweep.direction_from(self, bearing: Bearing, is_clockwise: Bool) -> Size {
  claim result < @directions.size
  claim {
    apart = (@bearing(result) - bearing).abs()
    (min(apart, 36_000 - apart) - 1) * @directions.size <= 36_000
  }

  (turned, count) = ((bearing - @correction).floor_mod(full_turn), @directions.size)
  if is_clockwise {
    (turned * count).ceil_div(full_turn) % count
  } else {
    ((turned + 1) * count).ceil_div(full_turn) - 1
  }
}

test "no direction is nearer to a bearing than the one that's met first" (
  bearing: Bearing,
  correction: Correction,
  size: u8,
) {
  sweep = Sweep { depth: 0, tilt: 0, correction, directions: List.filled(1 + Int(size), []) }
  way = each(1, -1)
  angles = List.filled_by(sweep.directions.size, direction => {
    (way * (sweep.bearing(direction) - bearing)).floor_mod(full_turn)
  })

  expect angles[sweep.direction_from(bearing, way == 1)] == angles.min()
}

test "a compass correction turns every direction, and wraps at north" {
  sweep = Sweep { depth: 0, tilt: 0, correction: -250, directions: [[], [], [], []] }
  expect sweep.bearing(0) == 35_750
  expect sweep.bearing(1) == 8750
  expect Sweep { ..sweep, correction: 9000 }.bearing(3) == 0
}
