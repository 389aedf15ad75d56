// Leads the wall into the pockets that the operator's picks point to. Like a trace, this only
// proposes a wall, and the picks module decides what to accept.
import ./survey { Range }
import ./tracing { Candidate }

// What one direction can have.
pub data Options {
  unpicked: Candidate?,     // It has this echo without the picks.
  picked: Candidate?,       // The operator picked this one.
  usable: List<Candidate>,  // It may follow a neighbor's pick onto any of these.
}

// Each pick leads as if it were the only one, and a direction takes the strongest echo that any of
// them leads to.
pub fn follow(directions: [Options]) -> List<Candidate?> {
  claim result.size == directions.size
  claim every direction, taken in result {
    options = directions[direction]
    if options.picked is none {
      gains(options.unpicked, taken, options.usable)
    } else {
      taken == options.picked
    }
  }

  var led = directions.map(options => options.unpicked)
  for direction, options in directions {
    range = options.picked?.range else continue
    lead(edit led, directions, direction, range, turn: -1)
    lead(edit led, directions, direction, range, turn: 1)
  }

  List.filled_by(directions.size, direction => directions[direction].picked else led[direction])
}

// A direction is as it was, or has a usable echo that's stronger than any that it had.
pub spec fn gains(before: Candidate?, after: Candidate?, usable: [Candidate]) -> Bool {
  after == before
    or (after is some(now)
      and usable.has(now)
      and if before is some(was) { now.strength > was.strength })
}

// Goes one way around from a pick, for as long as the echoes carry on from it. A direction that
// stays on its wall ends the pocket. Past that, only empty directions follow, and they have to be
// within reach of the pocket or next to one that did.
fn lead(edit led: List<Candidate?>, directions: [Options], start: Size, picked: Range, turn: Int) {
  require led.size == directions.size

  claim led.size == directions.size
  claim every direction, taken in led {
    gains((old led)[direction], taken, directions[direction].usable)
  }

  var range = picked, last_step = tracing.reach, has_ended = false
  for step in 1..directions.size {
    if step > last_step { return }
    direction = (start + turn * step).floor_mod(directions.size)
    options = directions[direction]
    if has_ended and options.unpicked is not none { continue }
    next = follower(options, range) else {
      if options.unpicked is not none { has_ended = true }
      continue
    }

    range = next.range
    last_step = max(last_step, step + if has_ended { 1 } else { tracing.reach })
    if led[direction] is some(rival) and rival.strength >= next.strength { continue }
    led[direction] = next
  }
}

// Returns a direction's strongest echo that agrees with this range. The direction only leaves its
// wall for one that's both stronger and nearer to the range.
fn follower(options: Options, range: Range) -> Candidate? {
  claim if result is some(next) { options.usable.has(next) }

  options.usable
    .filter(next => {
      tracing.agree(next.range, range)
        and if options.unpicked is some(held) {
          next.strength > held.strength and (next.range - range).abs() < (held.range - range).abs()
        } else {
          true
        }
    })
    .max_by(next => next.strength)
}
