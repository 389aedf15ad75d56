import ./helpers { point_at }

test "half a cell reaches into the next ones, and across north" {
  (depth, bearing, count) = each(
    (10_900, 100, 1),
    (10_901, 100, 0),
    (9900, 350, 1),
    (9899, 350, 0),
    (10_400, 351, 0),
    (10_400, 35_850, 1),
    (10_400, 35_849, 0),
  )
  points = [point_at(depth, bearing)]
  expect Index(points, Grid {}).around(point_at(10_400, 100)).size == count
}

test "every point that's near is found, once" (
  grid: Grid,
  center: WallPoint,
  offsets: [(i8, i8); 8],
) {
  // These reach a little over half a cell each way.
  points = offsets.filter_map(((down, turned)) => {
    depth = try wall.WallDepth.of(center.depth + Int(down) * grid.step / 200)
    bearing = (center.bearing + Int(turned) * full_turn / grid.sectors / 200).floor_mod(full_turn)
    point_at(depth, bearing)
  })

  found = Index(points, grid).around(center).map(point => (point.depth, point.bearing))
  near = points.filter(point => is_near(point, center, grid))
  expect found.sorted() == near.map(point => (point.depth, point.bearing)).sorted()
}
