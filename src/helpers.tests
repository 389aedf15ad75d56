// Small surveys for the tests of several modules.
import time
import ./survey { Bearing, Depth, Echo, Range, Survey, Sweep }
import ./wall { Radius, Source, WallDepth, WallPoint }

pub fn echo(range: Range, strength: u8 = 100) -> Echo { Echo { range, strength } }

// A level sweep of a round wall, with one clear echo in each direction.
pub fn ring(depth: Depth, range: Range, count: Size = 72) -> Sweep {
  Sweep { depth, tilt: 0, correction: 0, directions: List.filled_by(count, _ => [echo(range)]) }
}

pub fn survey_of(take sweeps: List<Sweep>, year: time.Year = 2026) -> Survey {
  Survey { cavern: "K1", date: time.Date { year, month: 3, day: 9 }, noise_floor: 20, sweeps }
}

pub fn point_at(depth: WallDepth, bearing: Bearing, radius: Radius = 20_000) -> WallPoint {
  WallPoint { source: Source { sweep: 0, direction: 0, echo: 0 }, depth, bearing, radius }
}
