// Works out how much the wall's movement has changed a cavern's volume, and how fast.
import ./archive { Archive }
import ./grid { Grid }
import ./matching { Match }
import ./movement
import ./shape { Shape, Span }
import ./wall { WallPoint }

// The figures are in hundredths of a percent. There's no yearly one for two surveys of one day.
pub data Share { total: i128, yearly: i128? }

pub type Change = not_known | unchanged | shrunk(Share) | grown(Share)

// `covered` runs from the highest earlier echo that was used to the lowest, if the change is known.
// `is_thin` is a comparison's, which takes the cells that tilted sweeps measured too.
pub data Creep { days: Size, change: Change, covered: Span?, is_thin: Bool }

// Both surveys are built afresh on the later one's grid, as in a comparison.
pub fn of(earlier: Archive, later: Archive) -> Creep {
  require earlier.survey.date <= later.survey.date

  spec heard_earlier = wall.points(earlier.survey, earlier.decisions)
  spec heard_later = wall.points(later.survey, later.decisions)
  spec used = matching.find(heard_earlier, heard_later, later.grid())
  spec shared = shared_wedges(shape.of_points(heard_earlier, later.grid()), used)
  claim result.days == later.survey.date.day_number() - earlier.survey.date.day_number()
  claim result.change == change(shared.earlier, shared.later, result.days)
  claim (result.covered is none) == (result.change is :not_known)
  claim if result.covered is some(span) {
    shape.spans(span, used.map(found => found.earlier.depth))
  }

  // Whatever is estimated or tilted, or was reached by only one survey, it takes two level echoes
  // from one cell.
  claim if result.change is :shrunk(_) { has_narrower(heard_later, heard_earlier, later.grid()) }
  claim if result.change is :grown(_) { has_narrower(heard_earlier, heard_later, later.grid()) }

  claim if identical(earlier, later) { result.change is :unchanged | :not_known }

  earlier_points = wall.points(earlier.survey, earlier.decisions)
  later_points = wall.points(later.survey, later.decisions)
  matches = matching.find(earlier_points, later_points, later.grid())
  before = shape.of_points(earlier_points, later.grid())
  after = shape.of_points(later_points, later.grid())
  days = later.survey.date.day_number() - earlier.survey.date.day_number()
  wedges = shared_wedges(before, matches)
  Creep {
    days,
    change: change(wedges.earlier, wedges.later, days),
    covered: if wedges.earlier == 0 {
      none
    } else {
      shape.span_of(matches.map(found => found.earlier.depth))
    },
    is_thin: movement.is_thin(before, after),
  }
}

// Both surveys have a level sweep's echo in some cell, and the first has the smaller radius there.
spec fn has_narrower(narrow: [WallPoint], wide: [WallPoint], grid: Grid) -> Bool {
  any near in narrow {
    any far in wide {
      matching.are_comparable(near, far, grid) and near.radius < far.radius
    }
  }
}

// The volume between the matched cells and the well, in each survey. That's a sum of heights times
// squared radii. A share needs no unit, so it can be kept exact.
data Wedges { earlier: i128 = 0, later: i128 = 0 }

// The shapes' whole volumes won't do, since they also differ by their estimates and by the depths
// that they reached. For the same reason, both radii of a cell get its earlier height.
fn shared_wedges(before: Shape, matches: [Match]) -> Wedges {
  claim if matches.is_empty() { result.earlier == 0 }
  claim if before.span is none or (before.span is some(span) and before.covers(span)) {
    result.earlier >= 0
      and (result.later >= result.earlier
        or matches.any(found => found.later.radius < found.earlier.radius))
      and (result.later <= result.earlier
        or matches.any(found => found.later.radius > found.earlier.radius))
  }

  var wedges = Wedges {}
  heights = before.heights(before.span else return wedges)
  for found in matches {
    (was, now) = (found.earlier, found.later)
    height = i128(heights[before.grid.level_of(was) - before.top_level])
    wedges.earlier += height * was.radius * was.radius
    wedges.later += height * now.radius * now.radius
  }

  wedges
}

fn change(earlier: i128, later: i128, days: Size) -> Change {
  require earlier >= 0

  claim (result is :not_known) == (earlier == 0)
  claim (result is :unchanged) == (20_000 * (later - earlier).abs() < earlier)
  claim if result is :shrunk(share) {
    later < earlier and is_share(share, earlier - later, earlier, days)
  }

  claim if result is :grown(share) {
    later > earlier and is_share(share, later - earlier, earlier, days)
  }

  difference = (later - earlier).abs()
  total = (10_000 * difference).div_round(earlier, :half_up) else return :not_known
  if total == 0 { return :unchanged }

  // A year has 365.25 days, so that's 3,652,500 in place of 10,000.
  share = Share { total, yearly: (3_652_500 * difference).div_round(earlier * days, :half_up) }
  if later < earlier { :shrunk(share) } else { :grown(share) }
}

spec fn is_share(share: Share, part: Int, whole: Int, days: Int) -> Bool {
  is_nearest(share.total, 100 * 100 * part, whole)
    and if share.yearly is some(yearly) {
      days > 0 and is_nearest(yearly, 100 * 36_525 * part, whole * days)
    } else {
      days == 0
    }
}

spec fn is_nearest(rounded: Int, numerator: Int, denominator: Int) -> Bool {
  2 * (rounded * denominator - numerator).abs() <= denominator
}
