// Traces the likeliest wall through one sweep's echoes. This only proposes a wall, and the support
// module decides what to accept.
//
// A trace goes around the sweep, and takes at most one echo in each direction. It earns points for
// each echo, and loses some for each change of range. The trace with the best score wins.
//
// A pipe is smoother than any wall, so smoothness mustn't decide what the wall is. A first trace
// finds it without counting the small steps, and a second takes the smoothest way along it.
import ./survey { Range }

// A direction's neighbors are those that are at most this many steps away.
pub const reach = 5

// An echo earns this much, plus its strength.
const echo_score = 512

// In the second trace, a step between echoes that barely agree costs this much, and a smaller step
// costs its share.
const smoothing_cost = 500

// Any other step costs this much. Leaving the wall and coming back is two of those, so it takes
// about four echoes in a row to pay for it.
const jump_cost = 1200

// An echo that the trace may take. `echo` is its position among its direction's echoes.
pub data Candidate { echo: Size, range: Range, strength: u8 }

// The best trace that ends at a candidate.
data Link {
  position: Size,  // The direction, counted on through every lap.
  index: Size,     // Which of that direction's candidates this is.
  range: Range,
  score: Int,
  previous: Size?,  // The link before this one in the trace.
}

// Two ranges agree if they differ by at most an eighth of the shorter one, or by at most 0.3 m.
pub fn agree(a: Range, b: Range) -> Bool { (a - b).abs() <= allowed_difference(a, b) }

fn allowed_difference(a: Range, b: Range) -> Int { max(min(a, b) / 8, 300) }

// Returns the candidate that's proposed as the wall in each direction, if there is one.
pub fn trace(directions: [List<Candidate>]) -> List<Candidate?> {
  claim result.size == directions.size
  claim every direction, taken in result {
    if taken is some(candidate) { directions[direction].has(candidate) }
  }

  rough = best_trace(directions, step_cost: 0)
  along = List.filled_by(directions.size, direction => {
    directions[direction].filter(candidate => is_along(rough, direction, candidate))
  })

  best_trace(along, step_cost: smoothing_cost)
}

// Says whether a candidate agrees with what a trace took in its direction, or in a neighboring one.
fn is_along(traced: [Candidate?], direction: Size, candidate: Candidate) -> Bool {
  for other in direction - reach..=direction + reach {
    taken = traced[other.floor_mod(traced.size)] else continue
    if agree(taken.range, candidate.range) { return true }
  }

  false
}

fn best_trace(directions: [List<Candidate>], step_cost: Size) -> List<Candidate?> {
  claim result.size == directions.size
  claim every direction, taken in result {
    if taken is some(candidate) { directions[direction].has(candidate) }
  }

  // A sweep has no beginning or end, so go around three times and keep the middle lap.
  count = directions.size
  var links = List<Link>(), best: Size? = none
  for position in 0..3 * count {
    earlier = links.size
    oldest = position - min(reach, count - 1)  // In a short sweep, an echo isn't its own neighbor.
    for index, candidate in directions[position % count] {
      (score, previous) = best_approach(candidate.range, oldest, links[..earlier], best, step_cost)
      worth = echo_score + Int(candidate.strength)
      links.push(Link { position, index, range: candidate.range, score: score + worth, previous })
    }

    for index in earlier..links.size {
      if best is some(leader) and links[leader].score >= links[index].score { continue }
      best = index
    }
  }

  var taken = List<Candidate?>.filled(count, none)
  while best is some(at) {
    link = links[at]
    direction = link.position - count
    if 0 <= direction < count { taken[direction] = directions[direction][link.index] }
    best = link.previous
  }

  taken
}

// Finds the best way to reach an echo: a fresh start, a jump from the best trace so far, or a step
// from a neighbor that agrees, at position `oldest` or later. Returns the score so far, and the
// link to come from.
fn best_approach(
  range: Range,
  oldest: Int,
  earlier: [Link],
  best: Size?,
  step_cost: Size,
) -> (Int, Size?) {
  var score = 0, previous: Size? = none
  if best is some(index) and earlier[index].score > jump_cost {
    (score, previous) = (earlier[index].score - jump_cost, index)
  }

  for index, link in reverse earlier {
    if link.position < oldest { break }
    if not agree(link.range, range) { continue }
    cost = step_cost * (link.range - range).abs() / allowed_difference(link.range, range)
    if link.score - cost > score { (score, previous) = (link.score - cost, index) }
  }

  (score, previous)
}
