// Leads the wall into the pockets that the operator's picks point to. Like a trace, this only
// proposes a wall, and the picks module decides what to accept.
import ./survey { Range }
import ./tracing { Candidate }

// `wall` is what's chosen without the picks, and `usable` is what else could be. Each pick leads
// as if it were the only one, and a direction takes the strongest echo that any of them leads to.
pub fn follow(
  wall: [Candidate?],
  usable: [List<Candidate>],
  picked: [Candidate?],
) -> List<Candidate?> {
  require usable.size == wall.size and picked.size == wall.size

  claim result.size == wall.size
  claim every direction, taken in result {
    if picked[direction] is none {
      gains(wall[direction], taken, usable[direction])
    } else {
      taken == picked[direction]
    }
  }

  var led = copy wall
  for direction, pick in picked {
    invariant every at, taken in led { gains(wall[at], taken, usable[at]) }

    range = pick?.range else continue
    lead(edit led, wall, usable, direction, range, turn: -1)
    lead(edit led, wall, usable, direction, range, turn: 1)
  }

  List.filled_by(wall.size, direction => picked[direction] else led[direction])
}

// A direction is as it was, or has a usable echo that's stronger than any that it had.
pub spec fn gains(before: Candidate?, after: Candidate?, usable: [Candidate]) -> Bool {
  after == before
    or (after is some(now)
      and usable.has(now)
      and if before is some(was) { now.strength > was.strength })
}

// Goes one way around from a pick, for as long as the echoes carry on from it. A direction that
// stays on its wall ends the pocket. Past that, only empty directions follow, and they have to be
// within reach of the pocket or next to one that did.
fn lead(
  edit led: List<Candidate?>,
  wall: [Candidate?],
  usable: [List<Candidate>],
  start: Size,
  picked: Range,
  turn: Int,
) {
  require usable.size == wall.size and led.size == wall.size

  claim led.size == wall.size
  claim every direction, taken in led { gains((old led)[direction], taken, usable[direction]) }

  var range = picked, last_step = tracing.reach, has_ended = false
  for step in 1..wall.size {
    if step > last_step { return }
    direction = (start + turn * step).floor_mod(wall.size)
    if has_ended and wall[direction] is not none { continue }
    next = follower(usable[direction], wall[direction], range) else {
      if wall[direction] is not none { has_ended = true }
      continue
    }

    range = next.range
    last_step = max(last_step, step + if has_ended { 1 } else { tracing.reach })
    if led[direction] is some(rival) and rival.strength >= next.strength { continue }
    led[direction] = next
  }
}

// Returns a direction's strongest echo that agrees with this range. The direction only leaves its
// wall for one that's both stronger and nearer to the range.
fn follower(usable: [Candidate], wall: Candidate?, range: Range) -> Candidate? {
  claim if result is some(next) { usable.has(next) }

  usable
    .filter(next => {
      tracing.agree(next.range, range)
        and if wall is some(held) {
          next.strength > held.strength and (next.range - range).abs() < (held.range - range).abs()
        } else {
          true
        }
    })
    .max_by(next => next.strength)
}
