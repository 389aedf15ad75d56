// Whole caverns for the tests of several modules, as the sample's imperfect sonar would survey
// them.
import ./sample { Station }
import ./survey { Survey }

// Surveys a cavern from the sample's stations. The level sweeps are `apart`, and every station is
// `lower` than usual, both in millimeters.
pub fn surveyed(cavern: sample.Shape, year: Int, apart: Int = 1000, lower: Int = 0) -> Survey {
  stations = sample.stations()
    .filter(station => station.tilt != 0 or station.depth % apart == 0)
    .map(station => Station { ..station, depth: station.depth + lower })
  sample.record(cavern, stations, year)
}

// A drum of 30 m radius, in meters. `slab` is how thick a slab has left its east wall.
pub data Drum { roof: F64 = 1000.0, floor: F64 = 1100.0, slab: F64 = 0.0 }

pub fn Drum.radius(self, depth: F64, bearing: F64) -> F64 {
  if not (@roof < depth < @floor) { return 0.0 }
  if 1039.5 < depth < 1050.5 and 72.5 < bearing < 107.5 { 30.0 + @slab } else { 30.0 }
}

pub fn Drum.survey(self, year: Int, apart: Int = 1000, lower: Int = 0) -> Survey {
  surveyed((depth, bearing) => @radius(depth, bearing), year, apart, lower)
}
