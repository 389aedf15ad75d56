// Puts the operator's picks into the wall that was chosen without them, which is called `unpicked`.
import ./allowed { Threshold, candidate, candidates }
import ./automatic { is_settled }
import ./choices { Choice, follows }
import ./decisions { Decision }
import ./following
import ./support {
  agreeing_neighbor, are_close, are_neighbors, automatic_choice, continues_wall, is_supported,
}
import ./survey { Echo, Sweep }

// Returns the sweep's choices once the picks are in, and their neighbors have followed them.
pub fn apply(
  sweep: Sweep,
  threshold: Threshold,
  decisions: [Decision?],
  unpicked: [Choice],
) -> List<Choice> {
  proved require decisions.size == unpicked.size and is_settled(sweep, threshold, unpicked)
  proved require every direction, decision in decisions {
    (unpicked[direction] is :rejected) == (decision == :reject)
  }

  claim result.size == sweep.directions.size
  claim every direction, choice in result { follows(choice, decisions[direction]) }
  claim every direction, choice in result {
    if choice is :automatic(echo) { is_supported(sweep, threshold, result, direction, echo) }
  }

  claim every direction in 0..result.size { keeps_wall(sweep, unpicked, result, direction) }
  claim every direction, choice in result {
    if choice is :no_usable_echo {
      least = no_fainter(threshold, sweep.directions[direction], unpicked[direction])
      not continues_wall(sweep, least, result, direction)
    }
  }

  count = sweep.directions.size
  wall = List.filled_by(count, direction => {
    unpicked[direction].echo().map(echo => candidate(sweep.directions[direction], echo))
  })

  picked = List.filled_by(count, direction => {
    if decisions[direction] is some(:pick(echo)) {
      some(candidate(sweep.directions[direction], echo))
    } else {
      none
    }
  })

  usable = List.filled_by(count, direction => {
    if decisions[direction] == :reject {
      []
    } else {
      candidates(sweep.directions[direction], threshold)
    }
  })

  // A direction stays where it was if nothing agrees with the echo that it was led to.
  led = following.follow(wall, usable, picked)
  proposed = List.filled_by(count, direction => {
    if picked[direction] is not none or agreeing_neighbor(led, direction) is not none {
      led[direction]
    } else {
      wall[direction]
    }
  })

  var chosen = List.filled_by(count, direction => match decisions[direction] {
    some(:pick(echo)) => Choice.picked(echo)
    some(:reject) => Choice.rejected
    none => automatic_choice(proposed, direction)
  })

  support.fill_gaps(edit chosen, sweep, List.filled_by(count, direction => {
    no_fainter(threshold, sweep.directions[direction], unpicked[direction])
  }))

  chosen
}

// Raises a direction's threshold to the strength of the echo that was chosen there, if any was.
pub fn no_fainter(threshold: Threshold, heard: [Echo], choice: Choice) -> Threshold {
  echo = choice.echo() else return threshold
  Threshold { ..threshold, strength: heard[echo].strength }
}

// A direction that had an echo without the picks, and isn't picked itself, has one that's no
// fainter. It only has none if each neighbor that agreed with it has left that echo too.
pub spec fn keeps_wall(sweep: Sweep, unpicked: [Choice], chosen: [Choice], direction: Int) -> Bool {
  heard = sweep.directions[direction]
  if unpicked[direction] is :automatic(was) {
    match chosen[direction] {
      :picked(_) => true
      :automatic(now) => heard[now].strength >= heard[was].strength
      :no_usable_echo | :rejected => every other in 0..chosen.size {
        if are_neighbors(direction, other, chosen.size)
            and unpicked[other].echo() is some(theirs)
            and are_close(heard[was].range, sweep.directions[other][theirs].range) {
          chosen[other].echo() != theirs
        }
      }
    }
  }
}
