test "any sweep gets a choice for each direction" (sweep: Sweep, threshold: Threshold) {
  expect find_wall(sweep, threshold, sweep.directions.map(_ => false)).size == sweep.directions.size
}
