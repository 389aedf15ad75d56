// Decides which echo, if any, is the wall in each direction of a sweep.
import ./allowed { Threshold, candidate, candidates, is_allowed, threshold_of }
import ./decisions { Beam, Decision, Decisions }
import ./following
import ./survey { Echo, Survey, Sweep }
import ./tracing { Candidate }

pub type Choice = automatic(echo: Size) | no_usable_echo | picked(echo: Size) | rejected

pub fn Choice.echo(self) -> Size? {
  claim (result is none) == (self is :no_usable_echo | :rejected)
  claim if result is some(echo) { self == :automatic(echo) or self == :picked(echo) }

  match self {
    :automatic(echo) | :picked(echo) => echo
    :no_usable_echo | :rejected => none
  }
}

// The operator's decision always overrides the automatic one.
pub spec fn follows(choice: Choice, decision: Decision?) -> Bool {
  match decision {
    some(:pick(echo)) => choice == :picked(echo)
    some(:reject) => choice == :rejected
    none => choice is :automatic(_) | :no_usable_echo
  }
}

// The echo was recorded, is allowed, and agrees with the one that was chosen in a
// neighboring direction.
pub spec fn is_supported(
  sweep: Sweep,
  threshold: Threshold,
  chosen: [Choice],
  direction: Int,
  echo: Size,
) -> Bool {
  0 <= direction < chosen.size
    and chosen.size == sweep.directions.size
    and echo < sweep.directions[direction].size
    and is_allowed(sweep.directions[direction][echo], sweep.directions[direction], threshold)
    and any other in 0..chosen.size {
      are_neighbors(direction, other, chosen.size)
        and chosen[other].echo() is some(theirs)
        and theirs < sweep.directions[other].size
        and are_close(
          sweep.directions[direction][echo].range,
          sweep.directions[other][theirs].range,
        )
    }
}

// One of the direction's echoes is allowed, and agrees with the one that was
// chosen in the direction next to it.
spec fn continues_wall(
  sweep: Sweep,
  threshold: Threshold,
  chosen: [Choice],
  direction: Int,
) -> Bool {
  any other in 0..chosen.size {
    are_adjacent(direction, other, chosen.size)
      and chosen[other].echo() is some(theirs)
      and sweep.directions.get(other)?.get(theirs) is some(wall)
      and sweep.directions.get(direction) is some(echoes)
      and echoes.any(
        echo => is_allowed(echo, echoes, threshold) and are_close(echo.range, wall.range)
      )
  }
}

// A direction that had an echo without the picks, and isn't picked itself, has one that's no
// fainter. It only has none if each neighbor that agreed with it has left that echo too.
spec fn keeps_wall(sweep: Sweep, unpicked: [Choice], chosen: [Choice], direction: Int) -> Bool {
  heard = sweep.directions[direction]
  if unpicked[direction] is :automatic(was) {
    match chosen[direction] {
      :picked(_) => true
      :automatic(now) => heard[now].strength >= heard[was].strength
      :no_usable_echo | :rejected => every other in 0..chosen.size {
        if are_neighbors(direction, other, chosen.size)
            and unpicked[other].echo() is some(theirs)
            and are_close(heard[was].range, sweep.directions[other][theirs].range) {
          chosen[other].echo() != theirs
        }
      }
    }
  }
}

// Says, from the readings and the decisions alone, whether a direction has an echo that could be
// the wall. That's the operator's, or else one that's allowed and that a neighbor's could agree
// with.
pub spec fn has_usable_echo(
  survey: Survey,
  decisions: Decisions,
  sweep: Size,
  direction: Size,
) -> Bool {
  if sweep >= survey.sweeps.size { return false }
  directions = survey.sweeps[sweep].directions
  if direction >= directions.size { return false }
  if decisions.get(Beam { sweep, direction }) is some(decision) { return decision is :pick(_) }

  any ours in directions[direction] {
    is_allowed(ours, directions[direction], threshold_of(survey))
      and any other, echoes in directions {
        are_neighbors(direction, other, directions.size) and any index, theirs in echoes {
          are_close(ours.range, theirs.range)
            and match decisions.get(Beam { sweep, direction: other }) {
              some(decision) => decision == :pick(index)
              none => is_allowed(theirs, echoes, threshold_of(survey))
            }
        }
      }
  }
}

pub fn in_sweep(survey: Survey, decisions: Decisions, sweep: Size) -> List<Choice> {
  claim result.size == survey.sweeps[sweep].directions.size
  claim every direction, choice in result {
    follows(choice, decisions.get(Beam { sweep, direction }))
  }

  claim every direction, choice in result {
    if choice is :automatic(echo) {
      is_supported(survey.sweeps[sweep], threshold_of(survey), result, direction, echo)
    }
  }

  claim every direction, choice in result {
    if choice.echo() is not none { has_usable_echo(survey, decisions, sweep, direction) }
  }

  // The picks take no other direction off a stronger wall.
  spec unpicked = before_picks(survey, decisions, sweep)
  claim every direction in 0..result.size {
    keeps_wall(survey.sweeps[sweep], unpicked, result, direction)
  }

  claim if every direction in 0..result.size {
    decisions.get(Beam { sweep, direction }) is not some(:pick(_))
  } {
    result == unpicked
  }

  // The wall is never given up while an echo would carry it on, unless that's a fainter one.
  claim every direction, choice in result {
    if choice is :no_usable_echo {
      least = no_fainter(
        threshold_of(survey),
        survey.sweeps[sweep].directions[direction],
        unpicked[direction],
      )
      not continues_wall(survey.sweeps[sweep], least, result, direction)
    }
  }

  wall = before_picks(survey, decisions, sweep)
  by_direction = List.filled_by(wall.size, direction => decisions.get(Beam { sweep, direction }))
  if not by_direction.any(decision => decision is some(:pick(_))) { return wall }
  with_picks(survey.sweeps[sweep], threshold_of(survey), by_direction, wall)
}

// Returns the choices as they'd be if the operator had only rejected echoes, and picked none.
fn before_picks(survey: Survey, decisions: Decisions, sweep: Size) -> List<Choice> {
  claim is_settled(survey.sweeps[sweep], threshold_of(survey), result)
  claim every direction, choice in result {
    (choice is :rejected) == (decisions.get(Beam { sweep, direction }) == :reject)
  }

  count = survey.sweeps[sweep].directions.size
  is_rejected =
    List.filled_by(count, direction => decisions.get(Beam { sweep, direction }) == :reject)
  choose(survey.sweeps[sweep], threshold_of(survey), is_rejected)
}

// `is_rejected` has an entry for each direction.
fn choose(sweep: Sweep, threshold: Threshold, is_rejected: [Bool]) -> List<Choice> {
  require is_rejected.size == sweep.directions.size

  claim is_settled(sweep, threshold, result)
  claim every direction, choice in result { (choice is :rejected) == is_rejected[direction] }

  count = sweep.directions.size
  traced = tracing.trace(List.filled_by(count, direction => {
    if is_rejected[direction] { [] } else { candidates(sweep.directions[direction], threshold) }
  }))

  var chosen = List.filled_by(count, direction => {
    if is_rejected[direction] { Choice.rejected } else { automatic_choice(traced, direction) }
  })

  fill_gaps(edit chosen, sweep, List.filled(count, threshold))
  chosen
}

// Nothing is picked, each chosen echo has a neighbor's support, and no other could carry them on.
spec fn is_settled(sweep: Sweep, threshold: Threshold, chosen: [Choice]) -> Bool {
  chosen.size == sweep.directions.size and every direction, choice in chosen {
    match choice {
      :automatic(echo) => is_supported(sweep, threshold, chosen, direction, echo)
      :no_usable_echo => not continues_wall(sweep, threshold, chosen, direction)
      :picked(_) => false
      :rejected => true
    }
  }
}

// Puts the picks into the wall that was chosen without them, and lets their neighbors follow.
fn with_picks(
  sweep: Sweep,
  threshold: Threshold,
  decisions: [Decision?],
  unpicked: [Choice],
) -> List<Choice> {
  proved require decisions.size == unpicked.size and is_settled(sweep, threshold, unpicked)
  proved require every direction, decision in decisions {
    (unpicked[direction] is :rejected) == (decision == :reject)
  }

  claim result.size == sweep.directions.size
  claim every direction, choice in result { follows(choice, decisions[direction]) }
  claim every direction, choice in result {
    if choice is :automatic(echo) { is_supported(sweep, threshold, result, direction, echo) }
  }

  claim every direction in 0..result.size { keeps_wall(sweep, unpicked, result, direction) }
  claim every direction, choice in result {
    if choice is :no_usable_echo {
      least = no_fainter(threshold, sweep.directions[direction], unpicked[direction])
      not continues_wall(sweep, least, result, direction)
    }
  }

  count = sweep.directions.size
  wall = List.filled_by(count, direction => {
    unpicked[direction].echo().map(echo => candidate(sweep.directions[direction], echo))
  })

  picked = List.filled_by(count, direction => {
    if decisions[direction] is some(:pick(echo)) {
      some(candidate(sweep.directions[direction], echo))
    } else {
      none
    }
  })

  usable = List.filled_by(count, direction => {
    if decisions[direction] == :reject {
      []
    } else {
      candidates(sweep.directions[direction], threshold)
    }
  })

  // A direction stays where it was if nothing agrees with the echo that it was led to.
  led = following.follow(wall, usable, picked)
  proposed = List.filled_by(count, direction => {
    if picked[direction] is not none or agreeing_neighbor(led, direction) is not none {
      led[direction]
    } else {
      wall[direction]
    }
  })

  var chosen = List.filled_by(count, direction => match decisions[direction] {
    some(:pick(echo)) => Choice.picked(echo)
    some(:reject) => Choice.rejected
    none => automatic_choice(proposed, direction)
  })

  fill_gaps(edit chosen, sweep, List.filled_by(count, direction => {
    no_fainter(threshold, sweep.directions[direction], unpicked[direction])
  }))

  chosen
}

// Raises a direction's threshold to the strength of the echo that was chosen there, if any was.
fn no_fainter(threshold: Threshold, heard: [Echo], choice: Choice) -> Threshold {
  echo = choice.echo() else return threshold
  Threshold { ..threshold, strength: heard[echo].strength }
}

// The trace steps over an echo if the way is smoother without it, even where it takes no other.
// This puts those back. It needs few rounds, since a long run of them is worth the trace's while.
fn fill_gaps(edit chosen: List<Choice>, sweep: Sweep, thresholds: [Threshold]) {
  require chosen.size == sweep.directions.size and thresholds.size == chosen.size

  claim only_fills(old chosen, chosen, sweep, thresholds)
  claim every direction, choice in chosen {
    if choice is :no_usable_echo {
      not continues_wall(sweep, thresholds[direction], chosen, direction)
    }
  }

  loop {
    var has_grown = false
    for direction in 0..sweep.directions.size {
      invariant has_grown or every done in 0..direction {
        if chosen[done] is :no_usable_echo {
          not continues_wall(sweep, thresholds[done], chosen, done)
        }
      }

      if chosen[direction] is not :no_usable_echo { continue }
      echo = continuation(sweep, thresholds[direction], chosen, direction) else continue
      chosen[direction] = :automatic(echo)
      has_grown = true
    }

    if not has_grown { return }
  }
}

spec fn only_fills(
  before: [Choice],
  after: [Choice],
  sweep: Sweep,
  thresholds: [Threshold],
) -> Bool {
  after.size == before.size and every direction, choice in after {
    choice == before[direction]
      or (before[direction] is :no_usable_echo
        and choice is :automatic(echo)
        and is_supported(sweep, thresholds[direction], after, direction, echo))
  }
}

// Returns the strongest of a direction's echoes that agrees with the wall on either side of it.
fn continuation(sweep: Sweep, threshold: Threshold, chosen: [Choice], direction: Size) -> Size? {
  require direction < chosen.size and chosen.size == sweep.directions.size
  require chosen[direction] is :no_usable_echo

  claim if result is some(echo) {
    is_supported(sweep, threshold, chosen, direction, echo)
  } else {
    not continues_wall(sweep, threshold, chosen, direction)
  }

  (before, after) = ((direction + chosen.size - 1) % chosen.size, (direction + 1) % chosen.size)
  left = chosen[before].echo().map(echo => sweep.directions[before][echo].range)
  right = chosen[after].echo().map(echo => sweep.directions[after][echo].range)
  candidates(sweep.directions[direction], threshold)
    .filter(ours => {
      (left is some(range) and tracing.agree(ours.range, range))
        or (right is some(range) and tracing.agree(ours.range, range))
    })
    .max_by(ours => ours.strength)?.echo
}

// Agreement is mutual, so dropping the echoes that have none takes it away from no other.
fn automatic_choice(traced: [Candidate?], direction: Size) -> Choice {
  if traced[direction] is some(taken) and agreeing_neighbor(traced, direction) is not none {
    :automatic(taken.echo)
  } else {
    :no_usable_echo
  }
}

fn agreeing_neighbor(traced: [Candidate?], direction: Size) -> Size? {
  claim if result is some(other) { other < traced.size and agree_at(traced, direction, other) }
  claim if result is none {
    every other in 0..traced.size { not agree_at(traced, direction, other) }
  }

  ours = try traced[direction]
  for steps in 1..min(tracing.reach + 1, traced.size) {
    for other in [
      (direction + steps) % traced.size,
      (direction + traced.size - steps) % traced.size,
    ] {
      if traced[other] is some(theirs) and tracing.agree(ours.range, theirs.range) { return other }
    }
  }

  none
}

spec fn agree_at(traced: [Candidate?], a: Int, b: Int) -> Bool {
  are_neighbors(a, b, traced.size)
    and traced.get(a) is some(some(ours))
    and traced.get(b) is some(some(theirs))
    and are_close(ours.range, theirs.range)
}

spec fn are_neighbors(a: Int, b: Int, count: Int) -> Bool {
  a != b and ((a - b).abs() <= 5 or count - (a - b).abs() <= 5)
}

spec fn are_adjacent(a: Int, b: Int, count: Int) -> Bool {
  a != b and ((a - b).abs() == 1 or count - (a - b).abs() == 1)
}

spec fn are_close(a: Int, b: Int) -> Bool { (a - b).abs() <= 300 or 8 * (a - b).abs() <= min(a, b) }
