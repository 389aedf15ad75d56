// Invents surveys, for trying the program without a sonar. Here lengths are in meters, and angles
// in degrees.
import random { Rng }
import time
import ./survey { Correction, Depth, Echo, Range, Survey, Sweep, Tilt }

// Returns a cavern's radius at a depth and a bearing. It's 0 above the roof and below the floor.
pub type Shape = fn(F64, F64) -> F64

// Where the sonar stops for a sweep.
pub data Station { depth: Depth, tilt: Tilt }

const direction_count = 72

// A cavern that reaches from 1,000 m to 1,100 m, and is a little oval and pinched at the waist.
pub fn first_shape(depth: F64, bearing: F64) -> F64 {
  height = (depth - 1050.0) / 50.0
  if height.abs() >= 1.0 { return 0.0 }
  waist = 1.0 - 0.12 * (-(height * 4.0).powi(2)).exp()
  oval = 1.0 + 0.08 * (2.0 * bearing - 40.0).to_radians().cos()
  32.0 * (1.0 - height.powi(4)).sqrt() * waist * oval
}

// The same cavern after a slab has fallen from its east wall, and its southwest wall has crept in.
pub fn later_shape(depth: F64, bearing: F64) -> F64 {
  radius = first_shape(depth, bearing)
  if 1029.5 < depth < 1036.5 and 72.0 < bearing < 108.0 { return radius + 1.8 }
  if 1061.5 < depth < 1074.5 and 202.0 < bearing < 248.0 { return radius - 0.7 }
  radius
}

pub fn make(is_later: Bool) -> Survey {
  if is_later {
    record(later_shape, stations(), year: 2026)
  } else {
    record(first_shape, stations(), year: 2024)
  }
}

// A level sweep at every meter, and fans of tilted ones toward the roof and the floor.
pub fn stations() -> List<Station> {
  var all = List<Station>()
  for step in reverse 1..18 { all.push(Station { depth: 1_010_000, tilt: 500 * step }) }
  for meters in 1010..=1090 { all.push(Station { depth: 1000 * meters, tilt: 0 }) }
  for step in 1..18 { all.push(Station { depth: 1_090_000, tilt: -500 * step }) }
  all
}

// Surveys a cavern with an imperfect sonar. The year also seeds its errors.
pub fn record(shape: Shape, stations: [Station], year: time.Year) -> Survey {
  var rng = random.new(year), sweeps = List<Sweep>()
  for station in stations { sweeps.push(record_sweep(shape, station, edit rng)) }
  Survey {
    cavern: "Salzgrund 7",
    date: time.Date { year, month: 5, day: 14 },
    noise_floor: 30,
    sweeps,
  }
}

fn record_sweep(shape: Shape, station: Station, edit rng: Rng) -> Sweep {
  correction: Correction = rng.between(-600, 600)

  // In some sweeps, a run of directions gets nothing back from the wall.
  shadow_start = rng.below(direction_count)
  shadow_size = if rng.chance(0.2) { rng.between(2, 9) } else { 0 }

  var directions = List<List<Echo>>()
  for direction in 0..direction_count {
    bearing =
      (direction * survey.full_turn / direction_count + correction).floor_mod(survey.full_turn)
    distance = distance_to_wall(shape, station, F64(bearing) / 100.0)
    is_shadowed = (direction - shadow_start).floor_mod(direction_count) < shadow_size
    directions.push(hear(distance, is_shadowed, edit rng))
  }

  Sweep { depth: station.depth, tilt: station.tilt, correction, directions }
}

// Follows the beam until it leaves the cavern, in ever smaller strides.
fn distance_to_wall(shape: Shape, station: Station, bearing: F64) -> F64 {
  tilt = (F64(station.tilt) / 100.0).to_radians()
  (outward, upward) = (tilt.cos(), tilt.sin())
  var distance = 0.0, stride = 1.0
  while stride > 0.0005 {
    next = distance + stride
    is_inside = next * outward < shape(F64(station.depth) / 1000.0 - next * upward, bearing)
    if is_inside { distance = next } else { stride /= 2.0 }
  }

  distance
}

// Returns the echoes from one direction, nearest first.
fn hear(distance: F64, is_shadowed: Bool, edit rng: Rng) -> List<Echo> {
  var echoes = List<Echo>()
  if not is_shadowed and rng.chance(0.98) {
    echoes.push(echo_at(distance + 0.02 * rng.normal(), rng.between(110, 200)))

    // The sound crosses the cavern a second time.
    if rng.chance(0.6) { echoes.push(echo_at(2.0 * distance, rng.between(35, 90))) }
  }

  // Something in the way, which may be louder than the wall.
  if rng.chance(0.15) {
    echoes.push(echo_at(distance * (0.1 + 0.7 * rng.float()), rng.between(40, 255)))
  }

  // Faint noise.
  if rng.chance(0.2) {
    echoes.push(echo_at(1.0 + 70.0 * rng.float(), rng.between(1, 25)))
  }

  echoes.sorted_by(echo => echo.range)
}

fn echo_at(meters: F64, strength: Int) -> Echo {
  millimeters = (meters * 1000.0).round().to_int() else panic("a distance is finite")
  range = Range.of(millimeters) else panic("the wall is within the sonar's range")
  Echo { range, strength: u8(strength) }
}

test "a beam ends at the wall, the roof or the floor" {
  (tilt, expected) = each((0, 32.0 * 0.88 * 1.08), (9000, 50.0), (-9000, 50.0))
  distance = distance_to_wall(first_shape, Station { depth: 1_050_000, tilt }, 20.0)
  expect (distance - expected).abs() < 0.002
}
