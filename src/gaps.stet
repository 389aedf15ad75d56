// Finds out whether a later echo lies beside a direction in which the earlier survey has no chosen
// echo. Nothing is known of the earlier wall there, so no difference is evidence of movement.
import ./leeway { same_depth }
import ./decisions { Beam }
import ./survey { Bearing, Depth, Survey, Sweep, Tilt, full_turn }
import ./wall { Radius, WallPoint }

// The sweeps with one tilt, or from one station. Their beams never cross, so they come in the same
// order from the top down at any distance from the well.
type Stack = tilt(Tilt) | station(Depth)

// `heard` is all of the survey's chosen echoes.
pub type Gaps {
  pub readonly survey: read Survey,
  pub readonly heard: [WallPoint],
  is_empty: List<List<Bool>>,
  slopes: List<F64>,
  stacks: Map<Stack, List<Size>>,
}
  claim marks_gaps(@is_empty, @heard)

spec fn marks_gaps(is_empty: [List<Bool>], heard: [WallPoint]) -> Bool {
  every point in heard {
    is_empty.get(point.source.sweep)?.get(point.source.direction) != true
  }
}

pub fn Gaps.new(survey: Survey, heard: [WallPoint]) -> Gaps {
  claim result.survey == survey and result.heard == heard

  var is_empty = survey.sweeps.map(sweep => List.filled(sweep.directions.size, true))
  for index, point in heard {
    invariant marks_gaps(is_empty, heard[..index])

    is_empty[point.source.sweep][point.source.direction] = false
  }

  var stacks = Map<Stack, List<Size>>()
  for index in survey.sweeps.sorted_indexes((a, b) => (a.depth, -a.tilt) < (b.depth, -b.tilt)) {
    sweep = survey.sweeps[index]
    if sweep.tilt.abs() == 9000 { continue }  // It never leaves the well.
    stacks.get_or_insert(:tilt(sweep.tilt), []).push(index)
    stacks.get_or_insert(:station(sweep.depth), []).push(index)
  }

  // Only a stack with a gap is worth searching, and a level sweep's is found among the level ones.
  stacks.retain((stack, sweeps) => sweeps.any(sweep => {
    (stack is :tilt(_) or survey.sweeps[sweep].tilt != 0) and is_empty[sweep].has(true)
  }))

  slopes = survey.sweeps.map(sweep => (F64(sweep.tilt) / 100.0).to_radians().tan())
  Gaps { survey, heard, is_empty, slopes, stacks }
}

// Says whether `later` lies between a chosen echo and an empty direction: sideways, in depth or
// both. `earlier` is its cell's echo, and `known` has that, the others near it and the next up and
// down.
pub fn Gaps.is_beside(self, earlier: WallPoint, later: WallPoint, known: [WallPoint]) -> Bool {
  claim if result {
    any sweep in 0..@survey.sweeps.size {
      has_gap(@survey, @heard, sweep, later.bearing)
        and (@survey.sweeps[sweep].tilt != 0
          or is_within(@survey.sweeps[sweep].depth, later, known))
    }
  }

  window = @window_around(later, known)
  var stacks = Set.of([Stack.tilt(0)])
  for point in known {
    sweep = @survey.sweeps[point.source.sweep]
    stacks.extend([:tilt(sweep.tilt), :station(sweep.depth)])

    // A tilted direction's depth depends on its range, so take it to be that of the echo beside it.
    if sweep.tilt != 0
        and (point == earlier or window.top <= point.depth <= window.bottom)
        and @empty_beside([point.source.sweep], later.bearing) is not none {
      return true
    }
  }

  for stack in stacks {
    for passes in @next_to(@stacks.get(stack) else continue, later) {
      sweep = @empty_beside(passes, later.bearing) else continue
      if window.top <= @depth_at(sweep, later.radius) <= window.bottom { return true }
    }
  }

  false
}

// One of the sweep's two directions on either side of this bearing has no chosen echo.
pub spec fn has_gap(survey: Survey, heard: [WallPoint], sweep: Size, bearing: Int) -> Bool {
  count = survey.sweeps[sweep].directions.size
  any direction in 0..count {
    apart = (survey.sweeps[sweep].bearing(direction) - bearing).abs()
    (min(apart, 36_000 - apart) - 1) * count <= 36_000
      and every point in heard { not wall.is_from(point, Beam { sweep, direction }) }
  }
}

// No level sweep's known echo lies between this depth and the later echo's, by more than 50 mm.
pub spec fn is_within(depth: Int, later: WallPoint, known: [WallPoint]) -> Bool {
  every point in known {
    not point.is_level
      or not (depth + 50 < point.depth <= later.depth or later.depth <= point.depth < depth - 50)
  }
}

data Window { top: Int, bottom: Int }

// Returns the depths from the next known echo above the later one to the next below it. A tilted
// echo is only above or below if its beam is too, at the later one's distance from the well.
fn Gaps.window_around(self, later: WallPoint, known: [WallPoint]) -> Window {
  claim every depth: Int {
    if result.top <= depth <= result.bottom { is_within(depth, later, known) }
  }

  var window = Window { top: Int.min_value(), bottom: Int.max_value() }
  for point in known {
    beam = if point.is_level or point.radius == 0 {
      point.depth
    } else {
      @depth_at(point.source.sweep, later.radius)
    }

    (upper, lower) = (min(point.depth, beam), max(point.depth, beam))
    if lower <= later.depth + same_depth {
      window.top = max(window.top, min(upper, later.depth) - same_depth)
    }

    if upper >= later.depth - same_depth {
      window.bottom = min(window.bottom, max(lower, later.depth) + same_depth)
    }
  }

  window
}

// Returns the depth at which a sweep's beams pass this far from the well.
fn Gaps.depth_at(self, sweep: Size, radius: Radius) -> Int {
  Sweep { depth, tilt, .. } = @survey.sweeps[sweep]
  if tilt == 0 { depth } else { depth - wall.nearest_int(F64(radius) * @slopes[sweep]) }
}

// Returns the sweeps of a stack that pass through the point's depth, or else those that pass next
// above it and those that pass next below. A sweep may have been repeated, so there can be several.
fn Gaps.next_to(self, stack: [Size], point: WallPoint) -> [[Size]; 2] {
  (first, end) = @passing(stack, point.depth, point.radius)
  if first < end { return [stack[first..end], []] }
  [@passes_of(stack, first - 1, point.radius), @passes_of(stack, first, point.radius)]
}

// Returns the sweep at this position in a stack, if there is one, and any that pass with it.
fn Gaps.passes_of(self, stack: [Size], position: Int, radius: Radius) -> [Size] {
  sweep = stack.get(position) else return []
  (first, end) = @passing(stack, @depth_at(sweep, radius), radius)
  stack[first..end]
}

// Returns where the stack's sweeps that pass within 50 mm of this depth begin and end.
fn Gaps.passing(self, stack: [Size], depth: Int, radius: Radius) -> (Size, Size) {
  first = stack.partition_point(sweep => @depth_at(sweep, radius) < depth - same_depth)
  count = stack[first..].find_where(sweep => @depth_at(sweep, radius) > depth + same_depth)
  (first, first + (count else stack.size - first))
}

// Looks at these sweeps' nearest direction on each side of a bearing, and returns its sweep if it's
// empty. Of two with one bearing, a chosen echo counts.
fn Gaps.empty_beside(self, sweeps: [Size], bearing: Bearing) -> Size? {
  claim if result is some(sweep) {
    sweep < @survey.sweeps.size and has_gap(@survey, @heard, sweep, bearing)
  }

  for is_clockwise in [false, true] {
    sweep = try sweeps.min_by(sweep => @look(sweep, bearing, is_clockwise))
    if @look(sweep, bearing, is_clockwise).1 { return sweep }
  }

  none
}

// Returns the angle from a bearing to the sweep's next direction one way, and whether that's empty.
fn Gaps.look(self, sweep: Size, bearing: Bearing, is_clockwise: Bool) -> (Int, Bool) {
  claim if result.1 {
    sweep < @survey.sweeps.size and has_gap(@survey, @heard, sweep, bearing)
  }

  direction = @survey.sweeps[sweep].direction_from(bearing, is_clockwise)
  turned = @survey.sweeps[sweep].bearing(direction) - bearing
  ((if is_clockwise { turned } else { -turned }).floor_mod(full_turn), @is_empty[sweep][direction])
}
