// Matches the echoes that creep is measured between.
import ./grid { Grid }
import ./sketch { Sketch }
import ./wall { WallPoint }

pub data Match { earlier: WallPoint, later: WallPoint }

// Returns a match for each cell in which both surveys have a level sweep's echo. A tilted one won't
// do, since it can land anywhere on a flat roof, and slides along a sloping wall as that moves.
pub fn find(earlier: [WallPoint], later: [WallPoint], grid: Grid) -> List<Match> {
  claim every found in result {
    earlier.has(found.earlier)
      and later.has(found.later)
      and are_comparable(found.earlier, found.later, grid)
  }

  // No cell is passed over, and none has two level echoes that are nearer each other in depth.
  claim every was in earlier {
    every now in later {
      if are_comparable(was, now, grid) {
        result.any(found => {
          are_comparable(was, found.earlier, grid)
            and (found.earlier.depth - found.later.depth).abs() <= (was.depth - now.depth).abs()
        })
      }
    }
  }

  claim if identical(earlier, later) {
    every found in result { found.earlier == found.later }
  }

  (before, after) = (level_sketch(earlier, grid), level_sketch(later, grid))
  prove not identical(earlier, later) or before == after
  var matches = List<Match>()
  for row, cells in before.rows {
    invariant not identical(earlier, later) or matches.all(found => found.earlier == found.later)

    theirs = after.rows.get(before.top_level + row - after.top_level) else continue
    for sector, cell in cells {
      invariant not identical(earlier, later) or matches.all(found => found.earlier == found.later)

      if cell is some(was) and theirs[sector] is some(now) {
        matches.push(Match { earlier: was, later: now })
      }
    }
  }

  matches
}

fn level_sketch(points: [WallPoint], grid: Grid) -> Sketch {
  sketch.draw(points.filter(point => point.is_level), grid)
}

// Both are from level sweeps, and fell in one cell.
pub spec fn are_comparable(a: WallPoint, b: WallPoint, grid: Grid) -> Bool {
  a.is_level
    and b.is_level
    and grid.level_of(a) == grid.level_of(b)
    and grid.sector_of(a) == grid.sector_of(b)
}
