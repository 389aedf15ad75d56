import ./helpers { echo, ring, survey_of }
import ./sample
import ./survey { Echo, Sweep }

// A round wall at 20 m, with other echoes in the directions from `first` up to `end`.
fn wall_with(first: Size, end: Size, echoes: List<Echo>) -> Sweep {
  var sweep = ring(0, 20_000)
  for direction in first..end { sweep.directions[direction % 72] = echoes }
  sweep
}

fn chosen_ranges(sweep: Sweep, decisions: [(Size, Decision)] = []) -> List<Int?> {
  by_beam = Map.of(decisions, ((direction, decision)) => (Beam { sweep: 0, direction }, decision))
  chosen = in_sweep(survey_of([sweep]), by_beam, 0)
  List.filled_by(chosen.size, at => chosen[at].echo().map(n => Int(sweep.directions[at][n].range)))
}

// The ranges that are chosen if every direction stays on the round wall.
fn plain_wall() -> List<Int?> { List.filled(72, some(20_000)) }

// The same, but with `range` in the directions from `first` up to `end`.
fn ranges_with(first: Size, end: Size, range: Int?) -> List<Int?> {
  var ranges = plain_wall()
  for direction in first..end { ranges[direction % 72] = range }
  ranges
}

test "loud echoes lose to those that agree with their neighbors, wherever they are" {
  first = each(0, 30, 70)
  sweep = wall_with(first, first + each(1, 6), [echo(each(7000, 19_000), 130), echo(20_000, 100)])
  expect chosen_ranges(sweep).count(range => range == 20_000) == 72
}

test "loud echoes lose if they agree with the wall beside them, and not the wall behind" {
  sweep = wall_with(30, 33, [echo(17_800, 130), echo(20_100, 100)])
  expect chosen_ranges(sweep) == ranges_with(30, 33, 20_100)
}

test "of two whole rings, the stronger is the wall" {
  sweep = wall_with(0, 72, [echo(400, 60), echo(20_000, 150), echo(40_000, 70)])
  expect chosen_ranges(sweep) == plain_wall()
}

test "a direction with no echo, only noise or only a stray has no usable echo" {
  echoes = each(List<Echo>(), [echo(20_000, 19)], [echo(40_000, 255)])
  (first, end) = each((10, 11), (71, 74))
  expect chosen_ranges(wall_with(first, end, echoes)) == ranges_with(first, end, none)
}

test "an echo at the noise floor is usable" {
  expect chosen_ranges(wall_with(3, 4, [echo(20_000, 20)])) == plain_wall()
}

test "a repeat is within 0.3 m of twice a stronger echo, which isn't under the shortest range" {
  (range, strength, min_range, is_chosen) = each(
    (10_000, 101, 0, false),
    (10_000, 100, 0, true),
    (10_150, 101, 0, false),
    (10_151, 101, 0, true),
    (9850, 101, 0, false),
    (9849, 101, 0, true),
    (10_000, 101, 10_000, false),
    (10_000, 101, 10_001, true),
  )
  at = each(0, 1)
  var survey = Survey { ..survey_of([ring(0, 20_000)]), min_range }
  survey.sweeps[0].directions[3].insert(at, echo(range, u8(strength)))
  expect in_sweep(survey, Map(), 0)[3]
    == if is_chosen { :automatic(1 - at) } else { :no_usable_echo }
}

test "a louder stray at half the wall's range hides the wall, but not a pick" {
  sweep = wall_with(30, 32, [echo(10_000, 130), echo(20_000, 100)])
  expect chosen_ranges(sweep) == ranges_with(30, 32, none)
  expect chosen_ranges(sweep, [(30, :pick(1))]) == ranges_with(31, 32, none)
}

test "a second echo is no repeat where the first was lost, so it can still be taken for the wall" {
  expect chosen_ranges(wall_with(30, 35, [echo(40_000, 60)])) == ranges_with(30, 35, 40_000)
}

test "a deep pocket is followed if several directions see it" {
  first = each(20, 70)
  expect chosen_ranges(wall_with(first, first + 4, [echo(29_000)]))
    == ranges_with(first, first + 4, 29_000)
}

test "all of a jagged wall is chosen, by the strongest echo that agrees" {
  var sweep = ring(0, 20_000)
  for direction in 1..72 by 2 {
    sweep.directions[direction] = [echo(22_400, 50), echo(22_450, 60)]
  }

  sweep.directions[9].insert(0, echo(9000, 255))
  expect chosen_ranges(sweep) == List.filled_by(72, at => some(20_000 + at % 2 * 2450))
}

test "an echo is not its own neighbor" {
  expect chosen_ranges(ring(0, 20_000, count: 1)) == [none]
  expect chosen_ranges(ring(0, 20_000, count: 2)) == [20_000, 20_000]
}

test "in the sample, every chosen echo is the true wall, and only a repeat is missed" {
  survey = sample.make(false)
  var chosen = 0
  for number, sweep in survey.sweeps {
    if sweep.tilt != 0 { continue }
    for direction, choice in in_sweep(survey, Map(), number) {
      bearing = F64(sweep.bearing(direction)) / 100.0
      truth = 1000.0 * sample.first_shape(F64(sweep.depth) / 1000.0, bearing)
      errors = sweep.directions[direction].map(echo => (F64(echo.range) - truth).abs())
      if choice.echo() is some(echo) {
        expect errors[echo] < 150.0
        chosen += 1
      } else {
        for index, echo in sweep.directions[direction] {
          is_behind_stray = sweep.directions[direction].any(stray => {
            stray.strength > echo.strength and (2 * stray.range - echo.range).abs() <= 300
          })

          expect echo.strength < survey.noise_floor or errors[index] >= 150.0 or is_behind_stray
        }
      }
    }
  }

  expect chosen > 5000
}

test "the operator can pick an echo that's faint and agrees with nothing" {
  sweep = wall_with(7, 8, [echo(20_000), echo(33_000, 1)])
  expect chosen_ranges(sweep, [(7, :pick(1))]) == ranges_with(7, 8, 33_000)
}

test "the operator can reject a good echo" {
  expect chosen_ranges(ring(0, 20_000), [(7, :reject)]) == ranges_with(7, 8, none)
}

test "the neighbors follow the operator into a narrow pocket" {
  sweep = wall_with(7, 10, [echo(29_000)])
  expect chosen_ranges(sweep) == ranges_with(7, 10, none)
  expect chosen_ranges(sweep, [(8, :pick(0))]) == ranges_with(7, 10, 29_000)
}

test "a single neighbor follows a pick into a pocket" {
  sweep = wall_with(7, 9, [echo(29_000)])
  expect chosen_ranges(sweep, [(8, :pick(0))]) == ranges_with(7, 9, 29_000)
}

test "a neighbor follows the operator across an empty direction" {
  var sweep = wall_with(7, 10, [echo(29_000)])
  sweep.directions[8] = []
  expect chosen_ranges(sweep, [(9, :pick(0))])[7..10] == [some(29_000), none, some(29_000)]
}

test "two picks don't drag the directions between them" {
  sweep = wall_with(0, 72, [echo(20_000, 150), echo(30_000, 60)])
  var expected = ranges_with(10, 11, 30_000)
  expected[30] = 30_000
  expect chosen_ranges(sweep, [(10, :pick(1)), (30, :pick(1))]) == expected
}

test "a pick in a pocket leaves the rest of it as it was" {
  var sweep = wall_with(20, 24, [echo(29_000, 150)])
  sweep.directions[21].push(echo(12_000, 20))
  var expected = ranges_with(20, 24, 29_000)
  expect chosen_ranges(sweep) == expected
  expected[21] = 12_000
  expect chosen_ranges(sweep, [(21, :pick(1))]) == expected
}

test "the neighbors follow a pick onto a stronger echo, and a second pick doesn't undo that" {
  sweep = wall_with(20, 24, [echo(26_000, 150), echo(20_000, 60)])
  expect chosen_ranges(sweep) == plain_wall()
  var expected = ranges_with(20, 24, 26_000)
  expect chosen_ranges(sweep, [(20, :pick(0))]) == expected
  expected[21] = 20_000
  expect chosen_ranges(sweep, [(20, :pick(0)), (21, :pick(1))]) == expected
}

test "a direction that followed one pick goes to another's stronger echo, or back if it's alone" {
  sweep = wall_with(7, 10, [echo(26_000, 90), echo(33_000, 150)])
  expect chosen_ranges(sweep, [(7, :pick(0))])[8] == 26_000
  expect chosen_ranges(sweep, [(7, :pick(0)), (9, :pick(1))])[8] == 33_000

  var chain = wall_with(7, 18, [])
  for direction in [7, 12, 17] { chain.directions[direction] = [echo(29_000)] }
  chain.directions[12].push(echo(5000))
  expect chosen_ranges(chain, [(7, :pick(0))])[17] == 29_000
  expect chosen_ranges(chain, [(7, :pick(0)), (12, :pick(1))])[17] is none
}

test "the neighbors follow a pick onto a slab that's near enough to agree with the fainter wall" {
  sweep = wall_with(20, 28, [echo(22_000, 150), echo(20_000, 60)])
  expect chosen_ranges(sweep) == plain_wall()
  expect chosen_ranges(sweep, [(23, :pick(0))]) == ranges_with(20, 28, 22_000)
}

test "a pick of the wall doesn't bring in the loud echoes beside it" {
  sweep = wall_with(30, 33, [echo(17_800, 130), echo(20_100, 100)])
  expect chosen_ranges(sweep, [(29, :pick(0))]) == ranges_with(30, 33, 20_100)
}

test "past a direction that stays on the wall, only an empty neighbor follows a pick" {
  var sweep = wall_with(7, 8, [echo(29_000)])
  sweep.directions[9].push(echo(29_000, 120))
  for direction in [11, 14] { sweep.directions[direction] = [echo(29_000)] }
  expect chosen_ranges(sweep, [(7, :pick(0))])[7..15]
    == [some(29_000), 20_000, 20_000, 20_000, 29_000, 20_000, 20_000, none]
}

test "a direction whose ten neighbors are all picked away is estimated, and doesn't go with them" {
  sweep = wall_with(0, 72, [echo(20_000, 150), echo(30_000, 90)])
  made = List.filled_by(11, at => (Size(20 + at), Decision.pick(1))).filter(pick => pick.0 != 25)
  var expected = ranges_with(20, 31, 30_000)
  expected[25] = none
  expect chosen_ranges(sweep, made) == expected
}

test "a pick of the wall doesn't clear a louder thing from the directions beside it" {
  sweep = wall_with(0, 72, [echo(3000, 200), echo(20_000, 100)])
  expect chosen_ranges(sweep, [(7, :pick(1))]).count(range => range == 20_000) == 1
}

test "an echo that the operator rejects supports no neighbor" {
  sweep = wall_with(2, 72, [])
  expect chosen_ranges(sweep) == ranges_with(2, 72, none)
  expect chosen_ranges(sweep, [(1, :reject)]) == ranges_with(0, 72, none)
}

test "an echo agrees with a wall up to five directions, and an eighth or 0.3 m, away" {
  (steps, near, far, is_chosen) = each(
    (5, 8000, 9000, true),
    (6, 8000, 8000, false),
    (1, 8000, 9001, false),
    (1, 1000, 1300, true),
    (1, 1000, 1301, false),
  )
  last = each(20, 71)
  var sweep = wall_with(0, 72, [])
  for direction in last - 9..=last { sweep.directions[direction] = [echo(near)] }
  sweep.directions[(last + steps) % 72] = [echo(far)]
  expect (chosen_ranges(sweep)[(last + steps) % 72] == far) == is_chosen
}

test "between long gaps, two echoes that barely agree are too few" {
  var sweep = wall_with(0, 72, [])
  (sweep.directions[10], sweep.directions[15]) = ([echo(8000)], [echo(9000)])
  expect chosen_ranges(sweep) == ranges_with(0, 72, none)

  (sweep.directions[10], sweep.directions[11]) = ([echo(9000, 20)], [echo(9000, 20)])
  expect chosen_ranges(sweep).count(range => range == 9000) == 3
}

type Ripple = Int where 0 <= it <= 300
type Strength = u8 where it >= 20
type StrayRange = Int where 1 <= it <= 15_000

// One direction of a wall that's about 20 m away, with perhaps a stray of any strength before it.
data Heard { ripple: Ripple, strength: Strength, stray: (StrayRange, u8)? }

// The claims would all hold if nothing were ever chosen.
test "all of a smooth wall is chosen, through gaps and lone strays" (
  heard: [Heard; 24],
  gap_start: u8,
  gap_size: u8,
) {
  var sweep = ring(0, 20_000, count: 24), expected = List<Int?>()
  for direction, one in heard {
    is_heard = (direction - Int(gap_start)).floor_mod(24) >= Int(gap_size) % 5
    sweep.directions[direction] = if is_heard {
      [echo(20_000 + one.ripple, one.strength)]
    } else {
      []
    }

    expected.push(if is_heard { 20_000 + one.ripple } else { none })
    if direction % 6 == 0 and one.stray is some((range, strength)) {
      sweep.directions[direction].insert(0, echo(range, strength))

      // A louder stray at half the wall's range makes the wall's echo a repeat.
      if strength > one.strength and (20_000 + one.ripple - 2 * range).abs() <= 300 {
        expected[direction] = none
      }
    }
  }

  expect chosen_ranges(sweep) == expected
}

type Relief = Int where 0 <= it <= 2500

// One direction of a wall whose echoes all agree, if only just. `other` is an echo from something
// else, as a share of the wall's strength.
data Rough { relief: Relief, strength: Strength, other: (Ripple, u8)? }

test "a wall that's strongest all the way around is chosen, however rough it is" (
  heard: [Rough; 24],
) {
  distance = each(400, 9000, 40_000)
  var sweep = ring(0, 20_000, count: 24)
  for direction, one in heard {
    sweep.directions[direction] = [echo(20_000 + one.relief, one.strength)]
    if one.other is some((ripple, share)) {
      strength = u8(Int(one.strength) * Int(share) / 256)
      sweep.directions[direction].insert(0, echo(distance + ripple, strength))
    }
  }

  expect chosen_ranges(sweep) == heard.map(one => some(20_000 + one.relief))
}

test "a whole jagged wall beats a louder, smoother thing that's heard half as often" {
  var sweep = ring(0, 20_000)
  for direction in 1..72 by 2 {
    sweep.directions[direction] = [echo(9000, 255), echo(22_450, 60)]
  }

  expect chosen_ranges(sweep) == List.filled_by(72, at => some(20_000 + at % 2 * 2450))
}

// One direction's echoes from three things at these ranges, each of which it may not hear.
type Layers = [Strength?; 3]
const layer_ranges = [20_000, 26_000, 33_000]

test "no pick takes another direction off a stronger wall, whatever was picked before" (
  heard: [Layers; 16],
  wanted: [(u8, u8); 4],
) {
  var sweep = ring(0, 20_000)
  sweep.directions = heard.map(layers => [0, 1, 2].filter_map(layer => {
    echo(layer_ranges[layer], try layers[layer])
  }))

  unpicked = chosen_ranges(sweep)
  var made = List<(Size, Decision)>()
  for (any_direction, any_echo) in wanted {
    picked = Int(any_direction) % 16
    echoes = sweep.directions[picked]
    if echoes.is_empty() or made.any(((direction, _)) => direction == picked) { continue }
    before = chosen_ranges(sweep, made)
    made.push((picked, :pick(Int(any_echo) % echoes.size)))
    after = chosen_ranges(sweep, made)
    for direction, others in sweep.directions {
      was = others.first_where(one => one.range == before[direction]) else continue
      now = others.first_where(one => one.range == after[direction])
      is_kept = direction == picked or (now is some(taken) and taken.strength >= was.strength)

      // It may only be given up if no neighbor is left on that wall to agree with it.
      is_alone = every steps in -5..=5 {
        other = (direction + steps).floor_mod(16)
        before[other] != was.range or after[other] != was.range
      }

      if unpicked[direction] == was.range {
        expect is_kept or (is_alone and now is none)
      } else {
        // It was only following a pick, and picks of different things may compete for it.
        expect is_kept or is_alone or made.any(((other, _)) => after[other] != was.range)
      }
    }
  }
}
