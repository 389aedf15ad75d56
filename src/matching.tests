import ./helpers { point_at }
import ./wall { Source }

// Everything here falls in this grid's cell at 10 m and north.
const wide = Grid { step: 5000 }

fn picked(point: WallPoint) -> WallPoint { WallPoint { ..point, is_picked: true } }

fn depths(earlier: [WallPoint], later: [WallPoint]) -> List<(Int, Int)> {
  find(earlier, later, wide).map(found => (Int(found.earlier.depth), Int(found.later.depth)))
}

test "the nearest two in depth come before a pick, and before the node" {
  earlier = [picked(point_at(10_000, 0)), point_at(8000, 0)]
  later = [picked(point_at(10_002, 0)), point_at(7999, 200)]
  expect depths(earlier, later) == [(8000, 7999)]
}

test "among ties, a pick in either survey comes first, and one in both before that" {
  plain = [10_000, 11_000, 12_000].map(depth => point_at(depth, 0))
  one = [plain[0], picked(plain[1]), plain[2]]
  expect depths(plain, plain) == [(10_000, 10_000)]
  expect depths(one, plain) == [(11_000, 11_000)] and depths(plain, one) == [(11_000, 11_000)]

  last = [plain[0], plain[1], picked(plain[2])]
  expect depths([plain[0], one[1], last[2]], last) == [(12_000, 12_000)]
  expect depths([plain[1]], [plain[0], last[2]]) == [(11_000, 12_000)]
}

type Row = Int where 0 <= it <= 4
type Turn = Int where 0 <= it <= 2

data Heard { row: Row, turn: Turn, is_wide: Bool, is_picked: Bool }

fn cell(heard: [Heard]) -> List<WallPoint> {
  List.filled_by(heard.size, sweep => WallPoint {
    source: Source { sweep, direction: 0, echo: 0 },
    is_picked: heard[sweep].is_picked,
    depth: 8000 + 1000 * heard[sweep].row,
    bearing: 100 * heard[sweep].turn,
    radius: if heard[sweep].is_wide { 24_000 } else { 20_000 },
  })
}

// What NOTES.md asks of an echo after the picks: that it's wide, near the node, and recorded first.
fn order(point: WallPoint, all: [WallPoint]) -> (Bool, F64, Int) {
  is_narrow = all.any(other => other.radius > point.radius)
  (is_narrow, wide.offset(point).length(), point.source.sweep)
}

test "a cell's match is the first of all its pairs, by the rule in NOTES.md" (
  earlier: [Heard; 4],
  later: [Heard; 4],
) {
  (before, after) = (cell(earlier), cell(later))
  pairs = before.flat_map(was => after.map(now => Match { earlier: was, later: now }))
  sorted = pairs.sorted_by(
    pair => (
      (pair.earlier.depth - pair.later.depth).abs(),
      -[pair.earlier, pair.later].count(point => point.is_picked),
      not pair.earlier.is_picked,
      order(pair.earlier, before),
      order(pair.later, after),
    )
  )

  expect find(before, after, wide) == sorted[..1]
}
