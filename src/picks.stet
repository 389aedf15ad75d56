// Puts the operator's picks into the wall that was chosen without them, which is called `unpicked`.
import ./allowed { Threshold, candidate, candidates }
import ./automatic { is_settled }
import ./choices { Choice, follows }
import ./decisions { Decision }
import ./following { Options }
import ./support {
  agreeing_neighbor, are_close, are_neighbors, automatic_choice, continues_wall, is_supported,
}
import ./survey { Echo, Sweep }
import ./tracing { Candidate }

// Returns the sweep's choices once the picks are in, and their neighbors have followed them.
pub fn apply(
  sweep: Sweep,
  threshold: Threshold,
  decisions: [Decision?],
  unpicked: [Choice],
) -> List<Choice> {
  proved require decisions.size == unpicked.size and is_settled(sweep, threshold, unpicked)
  proved require every direction, decision in decisions {
    (unpicked[direction] is :rejected) == (decision == :reject)
  }

  claim result.size == sweep.directions.size
  claim every direction, choice in result { follows(choice, decisions[direction]) }
  claim every direction, choice in result {
    if choice is :automatic(echo) { is_supported(sweep, threshold, result, direction, echo) }
  }

  claim every direction in 0..result.size { keeps_wall(sweep, unpicked, result, direction) }
  claim every direction, choice in result {
    if choice is :no_usable_echo {
      least = no_fainter(threshold, sweep.directions[direction], unpicked[direction])
      not continues_wall(sweep, least, result, direction)
    }
  }

  count = sweep.directions.size
  proposed = propose(List.filled_by(count, direction => {
    options_in(sweep.directions[direction], threshold, decisions[direction], unpicked[direction])
  }))

  var chosen = List.filled_by(count, direction => match decisions[direction] {
    some(:pick(echo)) => Choice.picked(echo)
    some(:reject) => Choice.rejected
    none => automatic_choice(proposed, direction)
  })

  prove every direction, taken in proposed {
    if taken is some(ours) { ours == candidate(sweep.directions[direction], ours.echo) }
  }

  prove every direction, choice in chosen {
    if choice is :automatic(echo) { is_supported(sweep, threshold, chosen, direction, echo) }
  }

  support.fill_gaps(edit chosen, sweep, List.filled_by(count, direction => {
    no_fainter(threshold, sweep.directions[direction], unpicked[direction])
  }))

  chosen
}

fn options_in(
  heard: [Echo],
  threshold: Threshold,
  decision: Decision?,
  unpicked: Choice,
) -> Options {
  Options {
    unpicked: unpicked.echo().map(echo => candidate(heard, echo)),
    picked: if decision is some(:pick(echo)) { candidate(heard, echo) } else { none },
    usable: if decision == :reject { [] } else { candidates(heard, threshold) },
  }
}

// A direction follows the picks, but stays where it was if nothing agrees with the echo that they
// led it to.
fn propose(directions: [Options]) -> List<Candidate?> {
  claim result.size == directions.size
  claim every direction, taken in result {
    options = directions[direction]
    if options.picked is not none {
      taken == options.picked
    } else {
      following.gains(options.unpicked, taken, options.usable)
    }
  }

  // An echo that a direction was led to still has a neighbor's that agrees with it.
  claim every direction, taken in result {
    options = directions[direction]
    if options.picked is none and taken != options.unpicked {
      any other in 0..result.size { support.agree_at(result, direction, other) }
    }
  }

  led = following.follow(directions)
  List.filled_by(directions.size, direction => {
    if directions[direction].picked is not none or agreeing_neighbor(led, direction) is not none {
      led[direction]
    } else {
      directions[direction].unpicked
    }
  })
}

// Raises a direction's threshold to the strength of the echo that was chosen there, if any was.
pub fn no_fainter(threshold: Threshold, heard: [Echo], choice: Choice) -> Threshold {
  echo = choice.echo() else return threshold
  Threshold { ..threshold, strength: heard[echo].strength }
}

// A direction that had an echo without the picks, and isn't picked itself, has one that's no
// fainter. It only has none if each neighbor that agreed with it has left that echo too.
pub spec fn keeps_wall(sweep: Sweep, unpicked: [Choice], chosen: [Choice], direction: Int) -> Bool {
  heard = sweep.directions[direction]
  if unpicked[direction] is :automatic(was) {
    match chosen[direction] {
      :picked(_) => true
      :automatic(now) => heard[now].strength >= heard[was].strength
      :no_usable_echo | :rejected => every other in 0..chosen.size {
        if are_neighbors(direction, other, chosen.size)
            and unpicked[other].echo() is some(theirs)
            and are_close(heard[was].range, sweep.directions[other][theirs].range) {
          chosen[other].echo() != theirs
        }
      }
    }
  }
}
