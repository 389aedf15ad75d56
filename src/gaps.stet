// A gap is a direction with no chosen echo. This finds out whether a later echo lies beside a gap
// in the earlier survey. Nothing is known of the earlier wall there, so no difference is evidence
// of movement.
import ./cells { Cells }
import ./decisions { Beam }
import ./grid { Grid }
import ./leeway { Spot, same_depth }
import ./nearby { Index }
import ./neighbors { Finder }
import ./survey { Bearing, Depth, Survey, Sweep, Tilt, full_turn }
import ./wall { Radius, WallPoint }

// The sweeps with one tilt, or from one station. Their beams never cross, so they come in the same
// order from the top down at any distance from the well.
type Stack = tilt(Tilt) | station(Depth)

// `outlines` searches the survey's outlines, and `heard` has all of its chosen echoes.
pub type Gaps {
  pub readonly survey: read Survey,
  pub readonly outlines: read Finder,
  pub readonly heard: read Index,
  is_empty: List<List<Bool>>,
  slopes: List<F64>,
  stacks: Map<Stack, List<Size>>,
}
  claim marks_gaps(@is_empty, @heard.points)
  claim @slopes.size == @survey.sweeps.size
  claim every index, slope in @slopes { identical(slope, @survey.sweeps[index].slope()) }

spec fn marks_gaps(is_empty: [List<Bool>], heard: [WallPoint]) -> Bool {
  every point in heard {
    is_empty.get(point.source.sweep)?.get(point.source.direction) != true
  }
}

pub fn Gaps.new(survey: Survey, outlines: Finder, heard: Index) -> Gaps {
  claim result.survey == survey and result.outlines.cells == outlines.cells
  claim result.heard.points == heard.points and result.heard.grid == heard.grid

  var is_empty = survey.sweeps.map(sweep => List.filled(sweep.directions.size, true))
  for point in heard.points { is_empty[point.source.sweep][point.source.direction] = false }

  var stacks = Map<Stack, List<Size>>()
  for index in survey.sweeps.sorted_indexes((a, b) => (a.depth, -a.tilt) < (b.depth, -b.tilt)) {
    sweep = survey.sweeps[index]
    if sweep.tilt.abs() == 9000 { continue }  // It never leaves the well.
    stacks.get_or_insert(:tilt(sweep.tilt), []).push(index)
    stacks.get_or_insert(:station(sweep.depth), []).push(index)
  }

  // Only a stack with a gap is worth searching, and a level sweep's is found among the level ones.
  stacks.retain((stack, sweeps) => sweeps.any(sweep => {
    (stack is :tilt(_) or survey.sweeps[sweep].tilt != 0) and is_empty[sweep].has(true)
  }))

  slopes = survey.sweeps.map(sweep => sweep.slope())
  Gaps { survey, outlines, heard, is_empty, slopes, stacks }
}

// Says whether the later echo lies between a chosen echo and a gap: sideways, in depth or both.
pub fn Gaps.is_beside(self, spot: Spot) -> Bool {
  proved require @outlines.cells.at(spot.row, spot.sector) == spot.earlier

  claim if result {
    not leeway.is_same_spot(spot.earlier, spot.later)
      and has_gap_near(spot, @outlines.cells, @heard.grid, @survey, @heard.points)
  }

  Spot { earlier, later, .. } = spot
  if leeway.is_same_depth(earlier, later) and earlier.bearing == later.bearing { return false }

  known = @known_around(spot)
  window = @window_around(later, known)
  @has_gap_at_tilted_echo(spot, known, window) or @has_gap_in_stacks(later, known, window)
}

// Some sweep has a gap next to the later echo's bearing, and comes between the cells above and
// below. That's either where its beams pass the later echo or, if it's tilted, at one of its echoes
// there.
pub spec fn has_gap_near(
  spot: Spot,
  outlines: Cells,
  grid: Grid,
  survey: Survey,
  heard: [WallPoint],
) -> Bool {
  any index, sweep in survey.sweeps {
    has_gap(survey, heard, index, spot.later.bearing)
      and ((passes_at(sweep, spot.later.radius) is some(depth)
          and is_unscreened(depth, spot, outlines, survey))
        or (sweep.tilt != 0 and any echo: WallPoint {
          echo.source.sweep == index
            and is_around(echo, spot, outlines, grid, heard)
            and (echo == spot.earlier or is_unscreened(echo.depth, spot, outlines, survey))
        }))
  }
}

// One of the sweep's two directions on either side of this bearing has no chosen echo.
spec fn has_gap(survey: Survey, heard: [WallPoint], sweep: Size, bearing: Int) -> Bool {
  count = survey.sweeps[sweep].directions.size
  any direction in 0..count {
    apart = (survey.sweeps[sweep].bearing(direction) - bearing).abs()
    (min(apart, 36_000 - apart) - 1) * count <= 36_000
      and every point in heard { not wall.is_from(point, Beam { sweep, direction }) }
  }
}

// The depth of a sweep's beams, this far from the well.
spec fn passes_at(sweep: Sweep, radius: Radius) -> Int? {
  if sweep.tilt == 0 { return sweep.depth }
  sweep.depth - try (F64(radius) * sweep.slope()).round().to_int()
}

// The echo is within half a cell of the later one, or in an outline at the spot's sector.
spec fn is_around(
  echo: WallPoint,
  spot: Spot,
  outlines: Cells,
  grid: Grid,
  heard: [WallPoint],
) -> Bool {
  (heard.has(echo) and nearby.is_near(echo, spot.later, grid))
    or any row in 0..outlines.rows.size { outlines.at(row, spot.sector) == echo }
}

// Neither the cell above the spot nor the one below has an echo that screens this depth from it.
spec fn is_unscreened(depth: Int, spot: Spot, outlines: Cells, survey: Survey) -> Bool {
  not (outlines.at(spot.row - 1, spot.sector) is some(above)
      and screens(above, depth, spot.later, survey))
    and not (outlines.at(spot.row + 1, spot.sector) is some(below)
      and screens(below, depth, spot.later, survey))
}

// The echo lies between the later one and this depth. If it's tilted, then so does its beam, at the
// later one's distance from the well.
spec fn screens(echo: WallPoint, depth: Int, later: WallPoint, survey: Survey) -> Bool {
  lies_between(echo.depth, later.depth, depth)
    and (echo.is_level
      or (survey.sweeps.get(echo.source.sweep) is some(sweep)
        and passes_at(sweep, later.radius) is some(beam)
        and lies_between(beam, later.depth, depth)))
}

// Going from one depth to another, you pass `middle` with over 50 mm to go.
spec fn lies_between(middle: Int, from: Int, to: Int) -> Bool {
  to + 50 < middle <= from or from <= middle < to - 50
}

// Returns the cell's earlier echo, the others near the later one, and the next up and down.
fn Gaps.known_around(self, spot: Spot) -> List<WallPoint> {
  proved require @outlines.cells.at(spot.row, spot.sector) == spot.earlier

  claim every echo in result {
    is_around(echo, spot, @outlines.cells, @heard.grid, @heard.points)
  }

  claim if @outlines.cells.at(spot.row - 1, spot.sector) is some(above) { result.has(above) }
  claim if @outlines.cells.at(spot.row + 1, spot.sector) is some(below) { result.has(below) }

  var known = @heard.around(spot.later)
  known.push(spot.earlier)
  if @outlines.next(:toward_first, spot.row, spot.sector) is some((_, next)) { known.push(next) }
  if @outlines.next(:toward_last, spot.row, spot.sector) is some((_, next)) { known.push(next) }
  known
}

// A gap only counts at these depths.
data Window { top: Int, bottom: Int }

fn Window.has(self, depth: Int) -> Bool { @top <= depth <= @bottom }

// Returns the depths from the next known echo above the later one to the next below it. A tilted
// echo is only above or below if its beam is too, at the later one's distance from the well.
fn Gaps.window_around(self, later: WallPoint, known: [WallPoint]) -> Window {
  claim every depth: Int {
    if result.top <= depth <= result.bottom {
      every point in known { not screens(point, depth, later, @survey) }
    }
  }

  var window = Window { top: Int.min_value(), bottom: Int.max_value() }
  for point in known {
    beam = if point.is_level or point.radius == 0 {
      point.depth
    } else {
      @depth_at(point.source.sweep, later.radius)
    }

    (upper, lower) = (min(point.depth, beam), max(point.depth, beam))
    if lower <= later.depth + same_depth {
      window.top = max(window.top, min(upper, later.depth) - same_depth)
    }

    if upper >= later.depth - same_depth {
      window.bottom = min(window.bottom, max(lower, later.depth) + same_depth)
    }
  }

  window
}

// A tilted direction's depth depends on its range, so this takes a gap in a known echo's tilted
// sweep to be at the depth of that echo.
fn Gaps.has_gap_at_tilted_echo(self, spot: Spot, known: [WallPoint], window: Window) -> Bool {
  claim if result {
    any echo in known {
      @survey.sweeps.get(echo.source.sweep) is some(sweep)
        and sweep.tilt != 0
        and has_gap(@survey, @heard.points, echo.source.sweep, spot.later.bearing)
        and (echo == spot.earlier or window.top <= echo.depth <= window.bottom)
    }
  }

  known.any(point => {
    @survey.sweeps[point.source.sweep].tilt != 0
      and (point == spot.earlier or window.has(point.depth))
      and (@look(point.source.sweep, spot.later.bearing, is_clockwise: false).is_gap
        or @look(point.source.sweep, spot.later.bearing, is_clockwise: true).is_gap)
  })
}

// This takes a gap to be where its beam passes the later echo. It looks at the sweeps that pass
// next to that, among the level ones and those that share a tilt or a station with a known echo.
fn Gaps.has_gap_in_stacks(self, later: WallPoint, known: [WallPoint], window: Window) -> Bool {
  claim if result {
    any index, sweep in @survey.sweeps {
      has_gap(@survey, @heard.points, index, later.bearing)
        and passes_at(sweep, later.radius) is some(depth)
        and window.top <= depth <= window.bottom
    }
  }

  var stacks = Set.of([Stack.tilt(0)])
  for point in known {
    sweep = @survey.sweeps[point.source.sweep]
    stacks.extend([:tilt(sweep.tilt), :station(sweep.depth)])
  }

  for stack in stacks {
    for passes in @next_to(@stacks.get(stack) else continue, later) {
      sweep = @sweep_with_gap(passes, later.bearing) else continue
      if window.has(@depth_at(sweep, later.radius)) { return true }
    }
  }

  false
}

// Returns the depth at which a sweep's beams pass this far from the well.
fn Gaps.depth_at(self, sweep: Size, radius: Radius) -> Int {
  claim sweep < @survey.sweeps.size and result == passes_at(@survey.sweeps[sweep], radius)

  Sweep { depth, tilt, .. } = @survey.sweeps[sweep]
  if tilt == 0 { depth } else { depth - wall.nearest_int(F64(radius) * @slopes[sweep]) }
}

// Returns the sweeps of a stack that pass through the point's depth, or else those that pass next
// above it and those that pass next below. Two sweeps may be in one place, so there can be several.
fn Gaps.next_to(self, stack: [Size], point: WallPoint) -> [[Size]; 2] {
  (first, end) = @passing(stack, point.depth, point.radius)
  if first < end { return [stack[first..end], []] }
  [@passes_of(stack, first - 1, point.radius), @passes_of(stack, first, point.radius)]
}

// Returns the sweep at this position in a stack, if there is one, and any that pass with it.
fn Gaps.passes_of(self, stack: [Size], position: Int, radius: Radius) -> [Size] {
  sweep = stack.get(position) else return []
  (first, end) = @passing(stack, @depth_at(sweep, radius), radius)
  stack[first..end]
}

// Returns where the stack's sweeps that pass within 50 mm of this depth begin and end.
fn Gaps.passing(self, stack: [Size], depth: Int, radius: Radius) -> (Size, Size) {
  first = stack.partition_point(sweep => @depth_at(sweep, radius) < depth - same_depth)
  count = stack[first..].find_where(sweep => @depth_at(sweep, radius) > depth + same_depth)
  (first, first + (count else stack.size - first))
}

// Looks at these sweeps' nearest direction on each side of a bearing, and returns its sweep if it's
// a gap. Of two with one bearing, a chosen echo counts.
fn Gaps.sweep_with_gap(self, sweeps: [Size], bearing: Bearing) -> Size? {
  claim if result is some(sweep) {
    sweep < @survey.sweeps.size and has_gap(@survey, @heard.points, sweep, bearing)
  }

  for is_clockwise in [false, true] {
    sweep = try sweeps.min_by(sweep => {
      next = @look(sweep, bearing, is_clockwise)
      (next.angle, next.is_gap)
    })

    if @look(sweep, bearing, is_clockwise).is_gap { return sweep }
  }

  none
}

// A sweep's next direction one way from a bearing, which is `angle` away from it.
data NextDirection { angle: Int, is_gap: Bool }

fn Gaps.look(self, sweep: Size, bearing: Bearing, is_clockwise: Bool) -> NextDirection {
  claim if result.is_gap {
    sweep < @survey.sweeps.size and has_gap(@survey, @heard.points, sweep, bearing)
  }

  direction = @survey.sweeps[sweep].direction_from(bearing, is_clockwise)
  turned = @survey.sweeps[sweep].bearing(direction) - bearing
  NextDirection {
    angle: (if is_clockwise { turned } else { -turned }).floor_mod(full_turn),
    is_gap: @is_empty[sweep][direction],
  }
}
