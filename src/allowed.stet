// Says which echoes may be chosen automatically. The operator may pick any.
import ./survey { Echo, MinRange, Survey }
import ./tracing { Candidate }

// A repeat is at most this far from twice its first echo's range.
const repeat_margin = 300

// An echo that's fainter or nearer than this is never chosen automatically.
pub data Threshold { strength: u8, range: MinRange }

pub fn threshold_of(survey: Survey) -> Threshold {
  claim result.strength == survey.noise_floor and result.range == survey.min_range

  Threshold { strength: survey.noise_floor, range: survey.min_range }
}

// The echo isn't too faint or too near, or a repeat of another that was heard in its direction.
pub spec fn is_allowed(echo: Echo, heard: [Echo], threshold: Threshold) -> Bool {
  echo.strength >= threshold.strength
    and echo.range >= threshold.range
    and not is_repeat(echo, heard, threshold.range)
}

// The echo is within 0.3 m of twice the range of a stronger one in its direction, which isn't under
// the shortest range.
pub spec fn is_repeat(echo: Echo, heard: [Echo], min_range: Int) -> Bool {
  any first in heard {
    first.strength > echo.strength
      and first.range >= min_range
      and 2 * first.range - 300 <= echo.range <= 2 * first.range + 300
  }
}

// Returns those of a direction's echoes that are allowed.
pub fn candidates(echoes: [Echo], threshold: Threshold) -> List<Candidate> {
  claim every found in result {
    found.echo < echoes.size
      and found == candidate(echoes, found.echo)
      and is_allowed(echoes[found.echo], echoes, threshold)
  }

  claim every echo in echoes {
    if is_allowed(echo, echoes, threshold) { result.any(found => found.range == echo.range) }
  }

  var found = List<Candidate>()
  for index, echo in echoes {
    if is_clear(echo, echoes, threshold) { found.push(candidate(echoes, index)) }
  }

  found
}

pub fn candidate(echoes: [Echo], echo: Size) -> Candidate {
  Candidate { echo, range: echoes[echo].range, strength: echoes[echo].strength }
}

fn is_clear(echo: Echo, heard: [Echo], threshold: Threshold) -> Bool {
  claim result == is_allowed(echo, heard, threshold)

  if echo.strength < threshold.strength or echo.range < threshold.range { return false }

  // Sound that crosses the cavern a second time comes back fainter, from twice the range.
  not heard.any(first => {
    first.strength > echo.strength
      and first.range >= threshold.range
      and (echo.range - 2 * first.range).abs() <= repeat_margin
  })
}
