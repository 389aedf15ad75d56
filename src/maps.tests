import ./helpers { ring, survey_of }
import ./survey { Sweep }
import ./wall { Source }

const coarse = Rings { width: 3000, sectors: 8 }

// Sweep 0 looks up, sweep 1 is level and sweep 2 looks down. The next three do the same.
fn fan() -> Survey {
  survey_of([1, 0, -1, 9000, 0, -9000].map(tilt => Sweep { ..ring(0, 9000, count: 1), tilt }))
}

fn heard(sweep: Size, depth: Int, radius: Int, bearing: Int = 0) -> WallPoint {
  source = Source { sweep, direction: 0, echo: 0 }
  WallPoint { source, is_level: sweep % 3 == 1, depth, bearing, radius }
}

fn mapped(surface: Surface, points: [WallPoint]) -> List<WallPoint> {
  draw(surface, fan(), points, coarse).cells.points()
}

test "an echo belongs to the nearest ring, or the outer in a tie" {
  (radius, expected) = each((0, 0), (1499, 0), (1500, 1), (4499, 1), (4500, 2), (500_000, 167))
  point = heard(0, 1000, radius, bearing: 9000)
  expect draw(:roof, fan(), [point], coarse).cells.rows[expected][2] == point
}

test "upward sweeps map the roof, downward ones the floor, and level ones neither" {
  points = [heard(0, 1000, 6000), heard(1, 2000, 9000), heard(2, 3000, 6000)]
  expect mapped(:roof, points) == [points[0]]
  expect mapped(:floor, points) == [points[2]]
  expect mapped(each(Surface.all), []) == []
}

test "an echo is on the wall if a level one in its sector is beyond it, and no nearer in rings" {
  (surface, sweep, beyond) = each((Surface.roof, 0, 999), (Surface.floor, 2, 1001))
  point = WallPoint { ..heard(sweep, 1000, 7000), is_picked: each(false, true) }
  (level, is_mapped) = each(
    (heard(1, beyond, 4500), false),
    (heard(1, beyond, 90_000), false),
    (heard(1, beyond, 4499), true),
    (heard(1, 1000, 7000), true),
    (heard(1, beyond, 7000, bearing: 2250), true),
  )
  expect mapped(surface, [level, point]).has(point) == is_mapped
}

test "a cell keeps the operator's echo, or else the highest or lowest, or else the first" {
  (surface, sweep, beyond) = each((Surface.roof, 0, 999), (Surface.floor, 2, 1001))
  (first, farthest) = (heard(sweep, 1000, 6000), heard(sweep + 3, beyond, 6000))
  picked = WallPoint { ..heard(sweep + 3, 1000, 6000), is_picked: true }
  (best, other) = each((picked, farthest), (farthest, first), (first, heard(sweep + 3, 1000, 7000)))
  expect mapped(surface, each([best, other], [other, best])) == [best]
}

// Few values of each kind, so that echoes often share a cell, a depth or a sweep.
type Few = Int where 0 <= it <= 5

data Heard { sweep: Few, depth: Few, radius: Few, is_east: Bool, is_picked: Bool }

test "a map has the points that the rules give, one cell at a time" (echoes: List<Heard>) {
  points = List.filled_by(echoes.size, direction => {
    Heard { sweep, depth, radius, is_east, is_picked } = echoes[direction]
    WallPoint {
      ..heard(sweep, depth, 1500 * radius, if is_east { 9000 } else { 0 }),
      source: Source { sweep, direction, echo: 0 },
      is_picked,
    }
  })

  (surface, looks, down) = each((Surface.roof, 0, 1), (Surface.floor, 2, -1))
  var expected = List<WallPoint>()
  for middle in [0, 3000, 6000, 9000] {
    for bearing in [0, 9000] {
      outside = points.filter(point => point.bearing == bearing and point.radius >= middle - 1500)
      best = outside
        .filter(point => point.radius < middle + 1500 and point.source.sweep % 3 == looks)
        .filter(
          point => not outside.any(it => it.is_level and down * it.depth < down * point.depth)
        )
        .sorted_by(point => (not point.is_picked, down * point.depth, point.source.sweep))
      expected.extend(best.first_items(1))
    }
  }

  expect mapped(surface, points) == expected
}
