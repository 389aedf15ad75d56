// Decides which echo, if any, is the wall in each direction of a sweep.
import ./survey { Echo, Sweep }
import ./tracing { Candidate }

pub type Choice = automatic(echo: Size) | no_usable_echo

pub fn Choice.echo(self) -> Size? {
  match self {
    :automatic(echo) => echo
    :no_usable_echo => none
  }
}

pub fn choose(sweep: Sweep, noise_floor: u8) -> List<Choice> {
  claim result.size == sweep.directions.size

  // An automatic choice is a recorded echo that's above the noise, and agrees with what was chosen
  // in a neighboring direction.
  claim every direction, choice in result {
    if choice is :automatic(echo) {
      echo < sweep.directions[direction].size
        and sweep.directions[direction][echo].strength >= noise_floor
        and any other in 0..result.size {
          are_neighbors(direction, other, result.size)
            and result[other].echo() is some(theirs)
            and are_close(
              sweep.directions[direction][echo].range,
              sweep.directions[other][theirs].range,
            )
        }
    }
  }

  count = sweep.directions.size
  offered = List.filled_by(count, direction => candidates(sweep.directions[direction], noise_floor))
  traced = tracing.trace(offered)

  // Agreement is mutual, so dropping the echoes that have none takes it away from no other.
  List.filled_by(count, direction => {
    if traced[direction] is some(taken) and agreeing_neighbor(traced, direction) is not none {
      Choice.automatic(taken.echo)
    } else {
      Choice.no_usable_echo
    }
  })
}

fn candidates(echoes: [Echo], noise_floor: u8) -> List<Candidate> {
  claim every candidate in result {
    candidate.echo < echoes.size
      and candidate.range == echoes[candidate.echo].range
      and echoes[candidate.echo].strength >= noise_floor
  }

  var found = List<Candidate>()
  for index, echo in echoes {
    if echo.strength < noise_floor { continue }
    found.push(Candidate { echo: index, range: echo.range, strength: echo.strength })
  }

  found
}

fn agreeing_neighbor(traced: [Candidate?], direction: Size) -> Size? {
  claim if result is some(other) { other < traced.size and agree_at(traced, direction, other) }
  claim if result is none {
    every other in 0..traced.size { not agree_at(traced, direction, other) }
  }

  ours = try traced[direction]
  for steps in 1..min(tracing.reach + 1, traced.size) {
    for other in [
      (direction + steps) % traced.size,
      (direction + traced.size - steps) % traced.size,
    ] {
      if traced[other] is some(theirs) and tracing.agree(ours.range, theirs.range) { return other }
    }
  }

  none
}

spec fn agree_at(traced: [Candidate?], a: Int, b: Int) -> Bool {
  are_neighbors(a, b, traced.size)
    and traced.get(a) is some(some(ours))
    and traced.get(b) is some(some(theirs))
    and are_close(ours.range, theirs.range)
}

spec fn are_neighbors(a: Int, b: Int, count: Int) -> Bool {
  a != b and ((a - b).abs() <= 5 or count - (a - b).abs() <= 5)
}

spec fn are_close(a: Int, b: Int) -> Bool { (a - b).abs() <= 300 or 8 * (a - b).abs() <= min(a, b) }
