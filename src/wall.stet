// Turns the chosen echoes into points on the cavern's wall.
import ./allowed
import ./choices { Choice }
import ./decisions { Beam, Decisions }
import ./support
import ./survey { Bearing, Survey }

// Names one recorded echo.
pub data Source { sweep: Size, direction: Size, echo: Size }

// No echo can be outside these, given the sonar's depth and range.
pub type WallDepth = Int where -500_000 <= it <= 5_500_000
pub type Radius = Int where 0 <= it <= 500_000

// Where an echo came from. Its radius is its distance from the well.
pub data WallPoint {
  source: Source,
  is_picked: Bool = false,  // The operator chose this echo.
  is_level: Bool = true,    // Its sweep wasn't tilted.
  depth: WallDepth,
  bearing: Bearing,
  radius: Radius,
}

// The point is exactly where the echo that it names puts it.
pub spec fn traces_back(point: WallPoint, survey: Survey) -> Bool {
  source = point.source
  source.sweep < survey.sweeps.size
    and source.direction < survey.sweeps[source.sweep].directions.size
    and source.echo < survey.sweeps[source.sweep].directions[source.direction].size
    and point == locate(survey, source, point.is_picked)
}

// The point goes against nothing that the operator said, and is marked as theirs only if it is.
pub spec fn obeys(point: WallPoint, decisions: Decisions) -> Bool {
  match decisions.get(Beam { sweep: point.source.sweep, direction: point.source.direction }) {
    some(:pick(echo)) => point.is_picked and point.source.echo == echo
    some(:reject) => false
    none => not point.is_picked
  }
}

// The point's echo was recorded at the survey's shortest range or beyond, or the operator picked
// it.
pub spec fn keeps_distance(point: WallPoint, survey: Survey, decisions: Decisions) -> Bool {
  Source { sweep, direction, echo } = point.source
  survey.sweeps.get(sweep)?.directions.get(direction)?.get(echo) is some(heard)
    and (heard.range >= survey.min_range or decisions.get(Beam { sweep, direction }) == :pick(echo))
}

// The point's echo isn't a repeat of a stronger one, or the operator picked it.
spec fn is_no_repeat(point: WallPoint, survey: Survey, decisions: Decisions) -> Bool {
  Source { sweep, direction, echo } = point.source
  survey.sweeps.get(sweep)?.directions.get(direction) is some(heard)
    and echo < heard.size
    and (not allowed.is_repeat(heard[echo], heard, survey.min_range)
      or decisions.get(Beam { sweep, direction }) == :pick(echo))
}

// The point is the echo that was chosen in its direction, so a direction that's listed as estimated
// gives none. Unless the operator chose it, it's allowed and agrees with a neighbor's.
pub spec fn is_chosen(point: WallPoint, survey: Survey, chosen: [Choice]) -> Bool {
  Source { sweep, direction, echo } = point.source
  sweep < survey.sweeps.size
    and direction < chosen.size
    and chosen[direction].echo() == echo
    and (point.is_picked
      or support.is_supported(
        survey.sweeps[sweep],
        allowed.threshold_of(survey),
        chosen,
        direction,
        echo,
      ))
}

pub spec fn has_direction(survey: Survey, beam: Beam) -> Bool {
  beam.sweep < survey.sweeps.size and beam.direction < survey.sweeps[beam.sweep].directions.size
}

pub spec fn is_from(point: WallPoint, beam: Beam) -> Bool {
  point.source.sweep == beam.sweep and point.source.direction == beam.direction
}

pub fn locate(survey: Survey, source: Source, is_picked: Bool) -> WallPoint {
  claim result.source == source and result.is_picked == is_picked
  claim result.is_level == (survey.sweeps[source.sweep].tilt == 0)
  claim result.bearing == survey.sweeps[source.sweep].bearing(source.direction)

  sweep = survey.sweeps[source.sweep]
  range = F64(sweep.directions[source.direction][source.echo].range)
  tilt = (F64(sweep.tilt) / 100.0).to_radians()
  WallPoint {
    source,
    is_picked,
    is_level: sweep.tilt == 0,
    depth: sweep.depth - nearest_int(range * tilt.sin()),
    bearing: sweep.bearing(source.direction),
    radius: nearest_int(range * tilt.cos()),
  }
}

pub fn nearest_int(length: F64) -> Int {
  length.round().to_int() else panic("a length in a cavern is finite")
}

pub fn points(survey: Survey, decisions: Decisions) -> List<WallPoint> {
  claim every point in result { traces_back(point, survey) and obeys(point, decisions) }
  claim every point in result {
    is_chosen(point, survey, choices.in_sweep(survey, decisions, point.source.sweep))
  }

  // Outlines, volumes and comparisons all come from these points, so none rests on too near an
  // echo.
  claim every point in result { keeps_distance(point, survey, decisions) }

  // Nor does any rest on a repeat.
  claim every point in result { is_no_repeat(point, survey, decisions) }

  // A direction with no usable echo gives no point.
  claim every point in result {
    choices.has_usable_echo(survey, decisions, point.source.sweep, point.source.direction)
  }

  // No chosen echo is dropped.
  claim every sweep in 0..survey.sweeps.size {
    every direction, choice in choices.in_sweep(survey, decisions, sweep) {
      if choice.echo() is not none {
        result.any(point => is_from(point, Beam { sweep, direction }))
      }
    }
  }

  // Every direction in which the operator picked an echo is there.
  claim every beam, decision in decisions {
    if has_direction(survey, beam) and decision is :pick(_) {
      result.any(point => is_from(point, beam))
    }
  }

  var found = List<WallPoint>()
  for sweep in 0..survey.sweeps.size {
    found.append(sweep_points(survey, sweep, choices.in_sweep(survey, decisions, sweep)))
  }

  found
}

fn sweep_points(survey: Survey, sweep: Size, chosen: [Choice]) -> List<WallPoint> {
  // Each point is a chosen echo, so a direction with no usable echo gives none.
  claim every point in result {
    traces_back(point, survey)
      and point.source.sweep == sweep
      and point.source.direction < chosen.size
      and chosen[point.source.direction].echo() == point.source.echo
      and point.is_picked == (chosen[point.source.direction] is :picked(_))
  }

  claim every direction, choice in chosen {
    if choice.echo() is not none { result.any(point => point.source.direction == direction) }
  }

  var found = List<WallPoint>()
  for direction, choice in chosen {
    echo = choice.echo() else continue
    found.push(locate(survey, Source { sweep, direction, echo }, choice is :picked(_)))
  }

  found
}
