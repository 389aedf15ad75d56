import ./helpers { point_at }

test "no points make no rows" { expect draw([], Grid {}).cells.rows.is_empty() }

test "the rows run from the highest point's level to the lowest's" {
  (low, high) = (point_at(1_003_499, 9000), point_at(999_500, 35_750))
  sketch = draw([low, high], Grid {})
  expect (sketch.top_level, sketch.cells.rows.size) == (1000, 4)
  expect sketch.cells.rows[0][0] == high
  expect sketch.cells.rows[3][18] == low
  expect sketch.cells.rows.sum(cells => cells.count(cell => cell is not none)) == 2
}

test "a cell keeps the point that's nearest to its node, in any order" {
  var points: List<WallPoint> = [point_at(5100, 0), point_at(4700, 0), point_at(5000, 200)]
  nearest = points[0]
  points.swap(0, each(0..3))
  expect draw(points, Grid {}).cells.rows[0][0] == nearest
}

test "a cell on a flat roof keeps a point on the roof's rim" {
  var points: List<WallPoint> = [point_at(5020, 0, 28_000), point_at(5000, 0, 3000)]
  rim = points[0]
  points.swap(0, each(0..2))
  expect draw(points, Grid {}).cells.rows[0][0] == rim
}

test "the rim is whatever is within an eighth of the widest point" {
  (radius, kept) = each((28_000, 28_000), (27_999, 32_000))
  points = [point_at(5400, 0, 32_000), point_at(5000, 0, radius)]
  expect draw(points, Grid {}).cells.rows[0][0]?.radius == kept
}

test "a cell keeps the operator's point over a nearer and wider one" {
  picked = WallPoint { ..point_at(5400, 200, 3000), is_picked: true }
  var points: List<WallPoint> = [picked, point_at(5000, 0)]
  points.swap(0, each(0..2))
  expect draw(points, Grid {}).cells.rows[0][0] == picked
}
