import ./grid { Grid }
import ./helpers { aimed, ring, survey_of, wall_pairs }

// The later directions, of a single sweep, that are beside a gap.
fn beside(earlier: List<Sweep>, later: Sweep, grid: Grid = Grid {}) -> List<Int> {
  found = wall_pairs(survey_of(earlier), survey_of([later]), grid)
  expect not found.is_empty()
  found.filter(pair => pair.is_beside_gap).map(pair => Int(pair.later.source.direction))
}

// The sweep has no echo in direction 10.
fn holed(take sweep: Sweep) -> Sweep {
  sweep.directions[10] = []
  sweep
}

test "sideways, a gap counts only on the later echo's side, and not at the same spot" {
  (correction, lower, expected) =
    each((1, 0, List<Int>.filled(1, 9)), (-1, 0, [11]), (0, 0, []), (0, 50, []))
  later = Sweep { ..ring(10_000 + lower, 20_000), correction }
  expect beside([holed(ring(10_000, 20_000))], later) == expected
}

test "in depth, a gap counts only in the next sweep on the later echo's side, however far" {
  (lower, gap_at, expected) =
    each((51, 1, List<Int>.filled(1, 10)), (50, 1, []), (-51, 1, []), (51, 2, []))
  var earlier = [10_000, each(11_000, 40_000), 41_000].map(depth => ring(depth, 20_000))
  earlier[gap_at] = holed(earlier[gap_at])
  expect beside(earlier, ring(10_000 + lower, 20_000)) == expected
}

test "a second sweep at the same depth fills the first one's gaps" {
  earlier: List<Sweep> = [holed(ring(10_000, 20_000)), ring(10_020, 20_000)]
  expect beside(earlier, Sweep { ..ring(10_000, 20_000), correction: 100 }) == []
}

test "a tilted sweep's gap counts sideways" {
  later = Sweep { ..aimed(20_000, 10_000), correction: 100 }
  expect beside([holed(aimed(20_000, 10_000))], later) == [9]
}

test "in depth, a tilted sweep's gap counts where its beam passes, by its station or its tilt" {
  // The earlier echoes are at 10, 11 and 12 m, and the gap is in the second sweep or the third.
  var earlier = if each(false, true) {
    [10_000, 9000, 8000].map(height => aimed(20_000, height))
  } else {
    [20_000, 21_000, 22_000].map(station => aimed(station, 10_000))
  }

  (gap_at, lower, expected) = each((1, 300, List<Int>.filled(1, 10)), (1, -300, []), (2, 300, []))
  earlier[gap_at] = holed(earlier[gap_at])
  expect beside(earlier, aimed(20_000, 10_000 - lower)) == expected
}

test "a tilted echo from deep in a pocket is still between the beams that it passed between" {
  // The later beam is 0.3 m below the first, but its echo is 0.3 m higher, since it went farther.
  earlier = [aimed(14_000, 3527), holed(aimed(15_000, 3527))]
  var later = aimed(14_300, 3527)
  for edit heard in later.directions[9..13] { heard[0].range += 3500 }
  expect beside(earlier.list(), later) == [10]
}

test "a gap doesn't count past a chosen echo of another kind of sweep" {
  // Going down from the later echo, there's one at 11 m and then the gap, or the other way around.
  level = ring(10_000, 20_000)
  later = ring(10_300, 20_000)
  expect beside([level, ring(11_000, 20_000), holed(aimed(10_000, -2000))], later) == []
  expect beside([level, aimed(10_000, -1000), holed(ring(12_000, 20_000))], later) == []
  expect beside([level, holed(aimed(10_000, -1000)), ring(12_000, 20_000)], later) == [10]
  expect beside([level, holed(ring(11_000, 20_000)), aimed(10_000, -2000)], later) == [10]
}

test "a tilted sweep isn't looked at if it shares no station or tilt with the echoes around" {
  earlier = [ring(10_000, 20_000), holed(aimed(30_000, 19_000)), ring(12_000, 20_000)]
  expect beside(earlier.list(), ring(10_300, 20_000)) == []
}

data Level { lower: i8, correction: i8, is_lost: [Bool; 9] }

// The sweeps are over 50 mm apart. Two surveys' may be at one depth, or too far apart for that.
fn leveled(levels: [Level], count: Size) -> Survey {
  survey_of(List.filled_by(levels.size, row => {
    var sweep = ring(10_000 + 1000 * row + Int(levels[row].lower) / 32 * 100, 20_000, count)
    sweep.correction = Int(levels[row].correction) / 16 * 500
    for direction, is_lost in levels[row].is_lost {
      if is_lost { sweep.directions[direction * direction % count] = [] }
    }

    sweep
  }))
}

test "among level sweeps, an echo is beside a gap exactly when a beam around it is empty" (
  earlier: [Level; 4],
  later: [Level; 4],
) {
  count = each(8, 24)
  before = leveled(earlier, count)
  heard = wall.points(before, Map())
  for pair in wall_pairs(before, leveled(later, count), Grid {
    step: each(1000, 3000),
    sectors: 8,
  }) {
    var is_expected = false
    for downward in [-1, 1] {
      offsets = before.sweeps.map(sweep => downward * (sweep.depth - pair.later.depth))
      sweep = offsets.find(offsets.filter(offset => offset >= 0).min() else continue) else continue
      for way in [-1, 1] {
        angles = List.filled_by(count, direction => {
          (way * (before.sweeps[sweep].bearing(direction) - pair.later.bearing)).floor_mod(36_000)
        })

        direction = angles.find_min_by(angle => angle)
        if not heard.any(
          point => point.source.sweep == sweep and point.source.direction == direction
        ) {
          is_expected = true
        }
      }
    }

    expect pair.is_beside_gap == is_expected
  }
}
