import ./grid { Grid }
import ./helpers { point_at }
import ./leeway { Leeway }
import ./movement { Pair }

// Each line is a level, with a mark for each sector from north: + moved outward, - moved inward,
// and . stayed. Other cells weren't compared.
fn pairs_of(lines: [Text]) -> List<Pair> {
  var pairs = List<Pair>()
  for level, line in lines {
    for sector, mark in line.bytes {
      radius = match mark {
        '+' => 21_000
        '-' => 19_000
        '.' => 20_000
        else => continue
      }

      (earlier, later) = (point_at(0, 0), point_at(0, 0, radius))
      pairs.push(Pair { level, sector, earlier, later, leeway: Leeway {} })
    }
  }

  pairs
}

fn sizes(lines: List<Text>, sectors: Int = 72) -> List<Int> {
  find(pairs_of(lines), Grid { sectors }, 250).map(patch => patch.size)
}

test "cells join if they touch and moved the same way" {
  expect sizes(["+.+--", "+++.-", "....+"]) == [5, 3, 1]
  expect sizes(["...", "..."]) == []
}

test "a patch crosses a few cells that weren't compared, but not many" {
  expect sizes(["+", "", "", "", "", "+", "", "", "", "", "", "+"]) == [2, 1]
  expect sizes(["+   +    +"]) == [2, 1]
}

test "cells that touch are joined on the coarsest grid too" {
  expect find(pairs_of(["++", "+"]), Grid { step: 100_000, sectors: 8 }, 250).size == 1
}

test "a patch and its arc carry on past north" {
  grid = Grid { sectors: 8 }
  (line, expected) =
    each(("++.....+", some((7, 1))), ("..+++...", some((2, 4))), ("++++++++", none))
  [patch] = find(pairs_of([line]), grid, 250) else panic("expected one patch")
  expect arc(patch, grid) == expected
}

table Mark | text: Str {
  outward  | "+"
  inward   | "-"
  steady   | "."
  skipped  | " "
}

test "every cell that moved is in exactly one patch, and no other is" (marks: List<[Mark; 8]>) {
  pairs = pairs_of(marks.map(row => row.map(mark => mark.text).join("")))
  found = find(pairs, Grid { sectors: 8 }, 250)
  members = found.flat_map(patch => copy patch).sorted_by(pair => (pair.level, pair.sector))
  expect members == pairs.filter(pair => pair.shift() != 0)
  expect found.all(patch => patch.all(pair => pair.shift() == patch[0].shift()))
}
