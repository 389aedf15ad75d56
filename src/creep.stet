// Works out how much the wall's movement has changed a cavern's volume, and how fast.
import ./archive { Archive }
import ./grid { Grid }
import ./movement
import ./shape { Shape }
import ./wall { WallPoint }

// The figures are in hundredths of a percent. There's no yearly one for two surveys of one day.
pub data Share { total: i128, yearly: i128? }

pub type Change = not_known | unchanged | shrunk(Share) | grown(Share)

pub data Creep { days: Size, change: Change, is_thin: Bool }

// Both surveys are built afresh on the later one's grid, as in a comparison.
pub fn of(earlier: Archive, later: Archive) -> Creep {
  require earlier.survey.date <= later.survey.date

  spec built_earlier = shape.build(earlier.survey, earlier.picks, later.grid())
  spec built_later = shape.build(later.survey, later.picks, later.grid())
  spec shared = shared_wedges(built_earlier, built_later)
  claim result.days == later.survey.date.day_number() - earlier.survey.date.day_number()
  claim result.change == change(shared.earlier, shared.later, result.days)

  // Whatever is estimated, or was reached by only one survey, it takes two echoes from one cell.
  claim if result.change is :shrunk(_) { is_narrower_somewhere(built_later, built_earlier) }
  claim if result.change is :grown(_) { is_narrower_somewhere(built_earlier, built_later) }

  // A tilted echo is never the evidence.
  spec heard_earlier = wall.points(earlier.survey, earlier.picks)
  spec heard_later = wall.points(later.survey, later.picks)
  claim if result.change is :shrunk(_) { has_narrower(heard_later, heard_earlier, later.grid()) }
  claim if result.change is :grown(_) { has_narrower(heard_earlier, heard_later, later.grid()) }

  claim if identical(earlier, later) { result.change is :unchanged | :not_known }

  before = shape.build(earlier.survey, earlier.picks, later.grid())
  after = shape.build(later.survey, later.picks, later.grid())
  days = later.survey.date.day_number() - earlier.survey.date.day_number()
  wedges = shared_wedges(before, after)
  Creep {
    days,
    change: change(wedges.earlier, wedges.later, days),
    is_thin: movement.is_thin(wedges.count, before, after),
  }
}

// Both shapes measured some cell, and the first has the smaller radius there.
spec fn is_narrower_somewhere(narrow: Shape, wide: Shape) -> Bool {
  any level: Int {
    any sector: Int {
      narrow.at(level, sector) is some(near)
        and wide.at(level, sector) is some(far)
        and near.radius < far.radius
    }
  }
}

// Both surveys have a level sweep's echo in some cell, and the first has the smaller radius there.
spec fn has_narrower(narrow: [WallPoint], wide: [WallPoint], grid: Grid) -> Bool {
  any near in narrow {
    any far in wide {
      near.is_level
        and far.is_level
        and grid.level_of(near) == grid.level_of(far)
        and grid.sector_of(near) == grid.sector_of(far)
        and near.radius < far.radius
    }
  }
}

// The cells that both surveys measured, and the volume between them and the well in each survey.
// That's a sum of heights times squared radii. A share needs no unit, so it can be kept exact.
data Wedges { count: Size = 0, earlier: i128 = 0, later: i128 = 0 }

// The shapes' whole volumes won't do, since they also differ by their estimates and by the depths
// that they reached. For the same reason, both radii of a cell get its earlier height.
fn shared_wedges(before: Shape, after: Shape) -> Wedges {
  require before.grid == after.grid

  claim if before.span is none or (before.span is some(span) and before.covers(span)) {
    result.earlier >= 0
      and (result.later >= result.earlier or is_narrower_somewhere(after, before))
      and (result.later <= result.earlier or is_narrower_somewhere(before, after))
  }

  var wedges = Wedges {}
  span = before.span else return wedges
  for row, height in before.heights(span) {
    for sector, vertex in before.outlines[row] {
      :measured(was) = vertex else continue
      now = after.measured(before.top_level + row, sector) else continue
      wedges.count += 1
      wedges.earlier += i128(height) * was.radius * was.radius
      wedges.later += i128(height) * now.radius * now.radius
    }
  }

  wedges
}

fn change(earlier: i128, later: i128, days: Size) -> Change {
  require earlier >= 0

  claim (result is :not_known) == (earlier == 0)
  claim (result is :unchanged) == (20_000 * (later - earlier).abs() < earlier)
  claim if result is :shrunk(share) {
    later < earlier and is_share(share, earlier - later, earlier, days)
  }

  claim if result is :grown(share) {
    later > earlier and is_share(share, later - earlier, earlier, days)
  }

  difference = (later - earlier).abs()
  total = (10_000 * difference).div_round(earlier, :half_up) else return :not_known
  if total == 0 { return :unchanged }

  // A year has 365.25 days, so that's 3,652,500 in place of 10,000.
  share = Share { total, yearly: (3_652_500 * difference).div_round(earlier * days, :half_up) }
  if later < earlier { :shrunk(share) } else { :grown(share) }
}

spec fn is_share(share: Share, part: Int, whole: Int, days: Int) -> Bool {
  is_nearest(share.total, 100 * 100 * part, whole)
    and if share.yearly is some(yearly) {
      days > 0 and is_nearest(yearly, 100 * 36_525 * part, whole * days)
    } else {
      days == 0
    }
}

spec fn is_nearest(rounded: Int, numerator: Int, denominator: Int) -> Bool {
  2 * (rounded * denominator - numerator).abs() <= denominator
}
