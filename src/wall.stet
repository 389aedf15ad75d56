// Turns the chosen echoes into points on the cavern's wall.
import ./choices
import ./survey { Bearing, Survey }

// Names one recorded echo.
pub data Source { sweep: Size, direction: Size, echo: Size }

// No echo can be outside these, given the sonar's depth and range.
pub type WallDepth = Int where -500_000 <= it <= 5_500_000
pub type Radius = Int where 0 <= it <= 500_000

// Where an echo came from. Its radius is its distance from the well.
pub data WallPoint { source: Source, depth: WallDepth, bearing: Bearing, radius: Radius }

// The point is exactly where the echo that it names puts it.
pub spec fn traces_back(point: WallPoint, survey: Survey) -> Bool {
  source = point.source
  source.sweep < survey.sweeps.size
    and source.direction < survey.sweeps[source.sweep].directions.size
    and source.echo < survey.sweeps[source.sweep].directions[source.direction].size
    and point == locate(survey, source)
}

pub fn locate(survey: Survey, source: Source) -> WallPoint {
  claim result.source == source

  sweep = survey.sweeps[source.sweep]
  range = F64(sweep.directions[source.direction][source.echo].range)
  tilt = (F64(sweep.tilt) / 100.0).to_radians()
  WallPoint {
    source,
    depth: sweep.depth - nearest_int(range * tilt.sin()),
    bearing: sweep.bearing(source.direction),
    radius: nearest_int(range * tilt.cos()),
  }
}

pub fn nearest_int(length: F64) -> Int {
  length.round().to_int() else panic("a length in a cavern is finite")
}

pub fn points(survey: Survey) -> List<WallPoint> {
  claim every point in result { traces_back(point, survey) }

  var found = List<WallPoint>()
  for index, sweep in survey.sweeps {
    for direction, choice in choices.choose(sweep, survey.noise_floor) {
      echo = choice.echo() else continue
      found.push(locate(survey, Source { sweep: index, direction, echo }))
    }
  }

  found
}
