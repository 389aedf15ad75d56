// Compares two maps of the roof, or two of the floor, in the cells that both of them have.
import ./cells { Cells }
import ./maps { SurfaceMap }
import ./movement { Compared, Verdict }
import ./neighbors { Finder }
import ./patches { Patch }
import ./shape { Span }
import ./wall { WallPoint }

// The earlier map has to reach this far past a later echo, both toward the well and away from it.
const margin = 1000

// The echoes that two maps have in one cell. They seldom struck the same spot, so `expected` is the
// depths that the earlier roof or floor may have had at the later one, or none if that isn't known.
pub data MapPair { ring: Size, sector: Size, earlier: WallPoint, later: WallPoint, expected: Span? }

pub MapPair is Compared {
  fn row(self) -> Int { @ring }
  fn sector(self) -> Size { @sector }
  fn echoes(self) -> (WallPoint, WallPoint) { (@earlier, @later) }

  // Downward is positive.
  fn shift(self) -> Int { @later.depth - @earlier.depth }

  fn verdict(self, tolerance: Size) -> Verdict {
    if @shift().abs() <= tolerance { return :steady }
    span = @expected else return :unclear
    if span.top - @later.depth > tolerance { return :up }
    if @later.depth - span.bottom > tolerance { :down } else { :unclear }
  }
}

pub data MapComparison {
  before: SurfaceMap,
  after: SurfaceMap,
  pairs: List<MapPair>,
  places: List<Patch<MapPair>>,
}

// A cell is in a place exactly when it has moved, and the place says truly which way.
pub spec fn MapComparison.shows_what_moved(self, tolerance: Size) -> Bool {
  (every place in @places {
    every pair in place {
      @before.cells.at(pair.ring, pair.sector) == pair.earlier
        and @after.cells.at(pair.ring, pair.sector) == pair.later
        and has_moved(@before.cells, pair.ring, pair.sector, pair.earlier, pair.later, tolerance)
        and pair.verdict(tolerance) == place[0].verdict(tolerance)
        and pair.verdict(tolerance)
          == if pair.later.depth < pair.earlier.depth { :up } else { :down }
    }
  })
    and every ring in 0..@before.cells.rows.size {
      every sector in 0..@before.cells.sectors {
        if @before.cells.at(ring, sector) is some(was)
            and @after.cells.at(ring, sector) is some(now)
            and has_moved(@before.cells, ring, sector, was, now, tolerance) {
          @places.any(place => place.any(pair => pair.ring == ring and pair.sector == sector))
        }
      }
    }
}

// The rule for a cell that has the point `was` in the earlier map, and `now` in the later.
spec fn has_moved(
  earlier: Cells,
  ring: Int,
  sector: Int,
  was: WallPoint,
  now: WallPoint,
  tolerance: Int,
) -> Bool {
  (was.depth - now.depth).abs() > tolerance
    and ((was.radius == 0 and now.radius == 0)
      or (straddles(earlier, sector, now)
        and (is_all_below(earlier, ring, sector, now.depth + tolerance)
          or is_all_above(earlier, ring, sector, now.depth - tolerance))))
}

spec fn straddles(earlier: Cells, sector: Int, now: WallPoint) -> Bool {
  (any ring in 0..earlier.rows.size {
    earlier.at(ring, sector) is some(point) and point.radius < now.radius - 1000
  })
    and any ring in 0..earlier.rows.size {
      earlier.at(ring, sector) is some(point) and point.radius > now.radius + 1000
    }
}

spec fn is_all_below(earlier: Cells, ring: Int, sector: Int, depth: Int) -> Bool {
  every beside in 0..earlier.sectors {
    every other in 0..earlier.rows.size {
      if is_beside(sector, beside, earlier.sectors)
          and nearest(earlier, ring, other, beside) is some(point) {
        point.depth > depth
      }
    }
  }
}

spec fn is_all_above(earlier: Cells, ring: Int, sector: Int, depth: Int) -> Bool {
  every beside in 0..earlier.sectors {
    every other in 0..earlier.rows.size {
      if is_beside(sector, beside, earlier.sectors)
          and nearest(earlier, ring, other, beside) is some(point) {
        point.depth < depth
      }
    }
  }
}

// They're one sector, or next to each other, which may be across north.
spec fn is_beside(a: Int, b: Int, count: Int) -> Bool {
  (a - b).abs() <= 1 or (a - b).abs() == count - 1
}

// A sector's point in the ring `other`, if it has none between there and `ring`. So it's the one in
// that ring, the nearest inward or the nearest outward.
spec fn nearest(earlier: Cells, ring: Int, other: Int, sector: Int) -> WallPoint? {
  if every between in min(ring, other) + 1..max(ring, other) {
    earlier.at(between, sector) is none
  } {
    earlier.at(other, sector)
  } else {
    none
  }
}

spec fn is_in_rings(map: SurfaceMap) -> Bool {
  every ring, cells in map.cells.rows {
    every cell in cells {
      if cell is some(point) { map.rings.ring_of(point) == ring }
    }
  }
}

// In each sector, a later row's point is no nearer the well.
spec fn runs_outward(cells: Cells) -> Bool {
  every inner in 0..cells.rows.size {
    every outer in inner..cells.rows.size {
      every sector in 0..cells.sectors {
        if cells.at(inner, sector) is some(near) and cells.at(outer, sector) is some(far) {
          near.radius <= far.radius
        }
      }
    }
  }
}

// The pairs and the places come from the well outward.
pub fn compare(take before: SurfaceMap, take after: SurfaceMap, tolerance: Size) -> MapComparison {
  require before.rings == after.rings
  proved require is_in_rings(before)

  claim result.before == old before and result.after == old after
  claim result.shows_what_moved(tolerance)

  found = pairs(before.cells, after.cells)
  places = patches.find(found, after.rings, tolerance)
  MapComparison { before, after, pairs: found, places }
}

fn pairs(earlier: Cells, later: Cells) -> List<MapPair> {
  require earlier.sectors == later.sectors
  proved require runs_outward(earlier)

  claim every pair in result {
    earlier.at(pair.ring, pair.sector) == pair.earlier
      and later.at(pair.ring, pair.sector) == pair.later
      and is_expected(pair.expected, earlier, pair.ring, pair.sector, pair.earlier, pair.later)
  }

  // No cell that both maps have is passed over.
  claim every ring in 0..earlier.rows.size {
    every sector in 0..earlier.sectors {
      if earlier.at(ring, sector) is not none and later.at(ring, sector) is not none {
        result.any(pair => pair.ring == ring and pair.sector == sector)
      }
    }
  }

  finder = Finder(earlier)
  var found = List<MapPair>()
  for ring in 0..min(earlier.rows.size, later.rows.size) {
    for sector in 0..earlier.sectors {
      was = earlier.rows[ring][sector] else continue
      now = later.rows[ring][sector] else continue
      expected = expected_depths(was, now, finder, ring, sector)
      found.push(MapPair { ring, sector, earlier: was, later: now, expected })
    }
  }

  found
}

// `finder` searches the earlier map, in which `was` is at this ring and sector.
fn expected_depths(
  was: WallPoint,
  now: WallPoint,
  finder: Finder,
  ring: Size,
  sector: Size,
) -> Span? {
  proved require finder.cells.at(ring, sector) == was and runs_outward(finder.cells)

  claim is_expected(result, finder.cells, ring, sector, was, now)

  var span = Span { top: was.depth, bottom: was.depth }
  if was.radius == 0 and now.radius == 0 { return span }
  if not is_straddled(now, finder, sector) { return none }

  last = finder.cells.sectors - 1
  cover_nearest(edit span, finder, ring, if sector == 0 { last } else { sector - 1 })
  cover_nearest(edit span, finder, ring, sector)
  cover_nearest(edit span, finder, ring, if sector == last { 0 } else { sector + 1 })
  span
}

// Rings come in order of radius, so the sector's first and last points are the ones to ask.
fn is_straddled(now: WallPoint, finder: Finder, sector: Size) -> Bool {
  proved require runs_outward(finder.cells)

  claim result == straddles(finder.cells, sector, now)

  (innermost, outermost) = finder.ends(sector) else return false
  now.radius - innermost.radius > margin and outermost.radius - now.radius > margin
}

// Widens the span to hold a sector's point in this ring, and its nearest inward and outward.
fn cover_nearest(edit span: Span, finder: Finder, ring: Size, sector: Size) {
  claim span.top <= old span.top and span.bottom >= old span.bottom
  claim every other in 0..finder.cells.rows.size {
    if nearest(finder.cells, ring, other, sector) is some(point) {
      span.top <= point.depth <= span.bottom
    }
  }

  claim span.top == old span.top or any other in 0..finder.cells.rows.size {
    nearest(finder.cells, ring, other, sector)?.depth == span.top
  }

  claim span.bottom == old span.bottom or any other in 0..finder.cells.rows.size {
    nearest(finder.cells, ring, other, sector)?.depth == span.bottom
  }

  if finder.next(:toward_first, ring, sector) is some((_, inward)) { span.cover(inward) }
  if finder.cells.rows[ring][sector] is some(point) { span.cover(point) }
  if finder.next(:toward_last, ring, sector) is some((_, outward)) { span.cover(outward) }
}

spec fn is_expected(
  expected: Span?,
  earlier: Cells,
  ring: Int,
  sector: Int,
  was: WallPoint,
  now: WallPoint,
) -> Bool {
  if was.radius == 0 and now.radius == 0 {
    expected == Span { top: was.depth, bottom: was.depth }
  } else if expected is some(span) {
    straddles(earlier, sector, now)
      and span.top <= was.depth <= span.bottom
      and is_all_below(earlier, ring, sector, span.top - 1)
      and not is_all_below(earlier, ring, sector, span.top)
      and is_all_above(earlier, ring, sector, span.bottom + 1)
      and not is_all_above(earlier, ring, sector, span.bottom)
  } else {
    not straddles(earlier, sector, now)
  }
}
