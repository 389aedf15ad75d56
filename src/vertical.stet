// Compares two maps of the roof, or two of the floor, in the cells that both of them have.
import ./movement { Compared, Verdict }
import ./neighbors { Finder, Side }
import ./patches { Patch }
import ./shape { Span }
import ./sketch { Sketch }
import ./wall { WallPoint }

// The earlier map has to reach this far past a later echo, both toward the well and away from it.
const margin = 1000

// The echoes that two maps have in one cell. They seldom struck the same spot, so `expected` is the
// depths that the earlier roof or floor may have had at the later one, or none if that isn't known.
pub data MapPair { ring: Size, sector: Size, earlier: WallPoint, later: WallPoint, expected: Span? }

pub MapPair is Compared {
  fn row(self) -> Int { @ring }
  fn sector(self) -> Size { @sector }
  fn echoes(self) -> (WallPoint, WallPoint) { (@earlier, @later) }

  // Downward is positive.
  fn shift(self) -> Int { @later.depth - @earlier.depth }

  fn verdict(self, tolerance: Size) -> Verdict {
    if @shift().abs() <= tolerance { return :steady }
    span = @expected else return :unclear
    if span.top - @later.depth > tolerance { return :up }
    if @later.depth - span.bottom > tolerance { :down } else { :unclear }
  }
}

pub data MapComparison {
  before: Sketch,
  after: Sketch,
  pairs: List<MapPair>,
  places: List<Patch<MapPair>>,
}

// The pairs and the places come from the well outward.
pub fn compare(take before: Sketch, take after: Sketch, tolerance: Size) -> MapComparison {
  require before.grid == after.grid

  found = pairs(before, after)
  places = patches.find(found, after.grid, tolerance)
  MapComparison { before, after, pairs: found, places }
}

fn pairs(earlier: Sketch, later: Sketch) -> List<MapPair> {
  require earlier.grid == later.grid

  finder = Finder(earlier)
  var found = List<MapPair>()
  for ring in 0..min(earlier.rows.size, later.rows.size) {
    for sector in 0..earlier.grid.sectors {
      was = earlier.rows[ring][sector] else continue
      now = later.rows[ring][sector] else continue
      expected = expected_depths(was, now, finder, ring, sector)
      found.push(MapPair { ring, sector, earlier: was, later: now, expected })
    }
  }

  found
}

// `finder` searches the earlier map, in which `was` is at this ring and sector.
fn expected_depths(
  was: WallPoint,
  now: WallPoint,
  finder: Finder,
  ring: Size,
  sector: Size,
) -> Span? {
  var span = Span { top: was.depth, bottom: was.depth }
  if was.radius == 0 and now.radius == 0 { return span }

  // Rings come in order of radius, so the sector's first and last points are the ones to ask.
  (innermost, outermost) = try finder.ends(sector)
  if now.radius - innermost.radius <= margin or outermost.radius - now.radius <= margin {
    return none
  }

  count = finder.sketch.grid.sectors
  for beside in [(sector + count - 1) % count, sector, (sector + 1) % count] {
    if finder.sketch.rows[ring][beside] is some(point) { span.cover(point) }
    for side in Side.all {
      if finder.next(side, ring, beside) is some((_, point)) { span.cover(point) }
    }
  }

  span
}
