import ./caverns { Drum, surveyed }
import ./grid { Grid }
import ./helpers { ring, rings, survey_of, wall_pairs }
import ./sample
import ./survey { Survey, Sweep }
import ./wall { Radius }

fn moved(found: [Pair]) -> List<Pair> {
  found.filter(pair => pair.verdict(250) is :outward | :inward)
}

// Three level sweeps, a meter apart, of a wall that widens by a meter at each.
fn cone(lower: Int = 0, wider: Int = 0) -> Survey {
  rings(lower, [20_000, 21_000, 22_000].map(range => range + wider))
}

test "at the same spot, any shift beyond the tolerance is movement" {
  (wider, verdict) = each((251, Verdict.outward), (250, :steady), (-250, :steady), (-251, :inward))
  found = wall_pairs(cone(), cone(wider: wider))
  expect found.size == 216
  expect found.all(pair => pair.verdict(250) == verdict)
}

test "a sloping wall that's struck lower down hasn't moved, unless the slope can't explain it" {
  (wider, verdict) = each((400, Verdict.unclear), (1251, :outward), (-251, :inward))
  found = wall_pairs(cone(), cone(lower: 400, wider: wider))
  expect found.filter(pair => pair.level < 2).all(pair => pair.verdict(250) == verdict)
}

test "a pocket's edge that one survey just misses hasn't moved" {
  var earlier = ring(0, 20_000)
  for direction in 10..20 { earlier.directions[direction][0].range = 22_000 }
  (correction, edge) = each((100, 9), (-100, 20))
  var later = Sweep { ..earlier, correction }
  later.directions[edge][0].range = 22_000
  found = wall_pairs(survey_of([earlier]), survey_of([later]))
  expect found[edge].verdict(250) == :unclear
  expect moved(found).is_empty()
}

// Nothing in the earlier survey tells this from a new hollow, and a false alarm is the safer error.
test "a hollow that lay between the earlier beams is reported" {
  var later = Sweep { ..ring(0, 20_000), correction: 200 }
  later.directions[9][0].range = 20_600
  expect moved(wall_pairs(survey_of([ring(0, 20_000)]), survey_of([later]))).size == 1
}

test "a pocket that one survey couldn't hear isn't movement" {
  var heard = ring(0, 20_000), unheard = ring(0, 20_000)
  for direction in 10..20 {
    heard.directions[direction][0].range = 22_000
    unheard.directions[direction] = []
  }

  (earlier, later) = each((heard, unheard), (unheard, heard))
  found = wall_pairs(survey_of([earlier]), survey_of([later]))
  expect found.size == 62
  expect found.all(pair => pair.verdict(0) == :steady)
}

test "surveys with no level in common have no pairs" {
  expect wall_pairs(cone(), cone(lower: 3000)).is_empty()
  expect wall_pairs(survey_of([]), cone()).is_empty()
}

// Its roof lies midway between two outlines.
const drum = Drum { roof: 1000.5 }

fn notched(depth: F64, bearing: F64) -> F64 {
  if 1029.7 < depth < 1036.2 and 72.0 < bearing < 108.0 {
    32.0
  } else {
    drum.radius(depth, bearing)
  }
}

// The later survey has other compass errors, strays and gaps, and may stop at other depths.
fn expect_no_movement(cavern: sample.Shape) {
  later = surveyed(cavern, 2026, lower: each(0, 300, 500))
  found = wall_pairs(surveyed(cavern, 2024), later, Grid { step: each(1000, 2000) })
  expect found.size > 2500
  expect moved(found) == []
}

test "a rounded cavern that's surveyed again hasn't moved" {
  expect_no_movement(sample.first_shape)
}

test "a cavern with sharp edges that's surveyed again hasn't moved" { expect_no_movement(notched) }

test "a flat-roofed cavern that's surveyed again hasn't moved" {
  expect_no_movement((depth, bearing) => drum.radius(depth, bearing))
}

fn fallen_roof(depth: F64, bearing: F64) -> F64 {
  sample.first_shape(if depth < 1012.0 { min(depth + 2.0, 1012.0) } else { depth }, bearing)
}

test "tilted sweeps show a rounded roof that has fallen by two meters" {
  earlier = surveyed(sample.first_shape, 2024)
  found = moved(wall_pairs(earlier, surveyed(fallen_roof, 2026)))
  expect found.size > 100
  expect found.all(pair => pair.shift() > 0 and pair.level <= 1012)
}

test "changing the estimates changes no comparison" (radius: Radius) {
  var earlier = cone(), later = cone(lower: 300, wider: 900)
  for direction in 5..15 {
    earlier.sweeps[1].directions[direction] = []
    later.sweeps[0].directions[direction] = []
  }

  var shapes = [earlier, later].map(survey => shape.build(survey, Map(), Grid { step: 500 }))
  heard = wall.points(earlier, Map())
  expected = pairs(shapes[0], shapes[1], earlier, heard)
  for edit each_shape in shapes {
    each_shape.outlines = each_shape.outlines.map(outline => {
      outline.map(vertex => if vertex is :estimated(_) { :estimated(radius) } else { vertex })
    })
  }

  expect pairs(shapes[0], shapes[1], earlier, heard) == expected
}
