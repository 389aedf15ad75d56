// An echo is only chosen automatically if it agrees with one that's chosen in a neighboring
// direction. That goes for the automatic wall, and for what's left of it after the picks.
import ./allowed { Threshold, is_allowed }
import ./choices { Choice }
import ./survey { Sweep }
import ./tracing { Candidate }

// The echo was recorded, is allowed, and agrees with the one that was chosen in a neighboring
// direction.
pub spec fn is_supported(
  sweep: Sweep,
  threshold: Threshold,
  chosen: [Choice],
  direction: Int,
  echo: Size,
) -> Bool {
  0 <= direction < chosen.size
    and chosen.size == sweep.directions.size
    and echo < sweep.directions[direction].size
    and is_allowed(sweep.directions[direction][echo], sweep.directions[direction], threshold)
    and any other in 0..chosen.size {
      are_neighbors(direction, other, chosen.size)
        and chosen[other].echo() is some(theirs)
        and theirs < sweep.directions[other].size
        and are_close(
          sweep.directions[direction][echo].range,
          sweep.directions[other][theirs].range,
        )
    }
}

// One of the direction's echoes is allowed, and agrees with the one that was chosen in the
// direction next to it.
pub spec fn continues_wall(
  sweep: Sweep,
  threshold: Threshold,
  chosen: [Choice],
  direction: Int,
) -> Bool {
  any other in 0..chosen.size {
    are_adjacent(direction, other, chosen.size)
      and chosen[other].echo() is some(theirs)
      and sweep.directions.get(other)?.get(theirs) is some(wall)
      and sweep.directions.get(direction) is some(echoes)
      and echoes.any(
        echo => is_allowed(echo, echoes, threshold) and are_close(echo.range, wall.range)
      )
  }
}

pub spec fn are_neighbors(a: Int, b: Int, count: Int) -> Bool {
  a != b and ((a - b).abs() <= 5 or count - (a - b).abs() <= 5)
}

spec fn are_adjacent(a: Int, b: Int, count: Int) -> Bool {
  a != b and ((a - b).abs() == 1 or count - (a - b).abs() == 1)
}

pub spec fn are_close(a: Int, b: Int) -> Bool {
  (a - b).abs() <= 300 or 8 * (a - b).abs() <= min(a, b)
}

// Accepts a proposed echo if a neighbor's agrees with it. Agreement is mutual, so dropping the
// echoes that have none takes it away from no other.
pub fn automatic_choice(proposed: [Candidate?], direction: Size) -> Choice {
  if proposed[direction] is some(taken) and agreeing_neighbor(proposed, direction) is not none {
    :automatic(taken.echo)
  } else {
    :no_usable_echo
  }
}

pub fn agreeing_neighbor(proposed: [Candidate?], direction: Size) -> Size? {
  claim if result is some(other) {
    other < proposed.size and agree_at(proposed, direction, other)
  }

  claim if result is none {
    every other in 0..proposed.size { not agree_at(proposed, direction, other) }
  }

  ours = try proposed[direction]
  for steps in 1..min(tracing.reach + 1, proposed.size) {
    for other in [
      (direction + steps) % proposed.size,
      (direction + proposed.size - steps) % proposed.size,
    ] {
      if proposed[other] is some(theirs) and tracing.agree(ours.range, theirs.range) {
        return other
      }
    }
  }

  none
}

pub spec fn agree_at(proposed: [Candidate?], a: Int, b: Int) -> Bool {
  are_neighbors(a, b, proposed.size)
    and proposed.get(a) is some(some(ours))
    and proposed.get(b) is some(some(theirs))
    and are_close(ours.range, theirs.range)
}

// The trace steps over an echo if the way is smoother without it, even where it takes no other.
// This puts those back. It needs few rounds, since a long run of them is worth the trace's while.
//
// Each direction has its own threshold, because one that the picks have left empty mustn't be
// filled with a fainter echo than it had without them.
pub fn fill_gaps(edit chosen: List<Choice>, sweep: Sweep, thresholds: [Threshold]) {
  require chosen.size == sweep.directions.size and thresholds.size == chosen.size

  claim only_fills(old chosen, chosen, sweep, thresholds)
  claim every direction, choice in chosen {
    if choice is :no_usable_echo {
      not continues_wall(sweep, thresholds[direction], chosen, direction)
    }
  }

  loop {
    var has_grown = false
    for direction in 0..sweep.directions.size {
      invariant has_grown or every done in 0..direction {
        if chosen[done] is :no_usable_echo {
          not continues_wall(sweep, thresholds[done], chosen, done)
        }
      }

      if chosen[direction] is not :no_usable_echo { continue }
      echo = continuation(sweep, thresholds[direction], chosen, direction) else continue
      chosen[direction] = :automatic(echo)
      has_grown = true
    }

    if not has_grown { return }
  }
}

spec fn only_fills(
  before: [Choice],
  after: [Choice],
  sweep: Sweep,
  thresholds: [Threshold],
) -> Bool {
  after.size == before.size and every direction, choice in after {
    choice == before[direction]
      or (before[direction] is :no_usable_echo
        and choice is :automatic(echo)
        and is_supported(sweep, thresholds[direction], after, direction, echo))
  }
}

// Returns the strongest of a direction's echoes that agrees with the wall on either side of it.
fn continuation(sweep: Sweep, threshold: Threshold, chosen: [Choice], direction: Size) -> Size? {
  require direction < chosen.size and chosen.size == sweep.directions.size
  require chosen[direction] is :no_usable_echo

  claim if result is some(echo) {
    is_supported(sweep, threshold, chosen, direction, echo)
  } else {
    not continues_wall(sweep, threshold, chosen, direction)
  }

  (before, after) = ((direction + chosen.size - 1) % chosen.size, (direction + 1) % chosen.size)
  left = chosen[before].echo().map(echo => sweep.directions[before][echo].range)
  right = chosen[after].echo().map(echo => sweep.directions[after][echo].range)
  allowed.candidates(sweep.directions[direction], threshold)
    .filter(ours => {
      (left is some(range) and tracing.agree(ours.range, range))
        or (right is some(range) and tracing.agree(ours.range, range))
    })
    .max_by(ours => ours.strength)?.echo
}
