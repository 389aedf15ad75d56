// Decides which echo, if any, is the wall in each direction of a sweep. The automatic wall comes
// first, and then the operator's picks are put into it.
import ./allowed { is_allowed, threshold_of }
import ./automatic
import ./decisions { Beam, Decision, Decisions }
import ./picks
import ./support { are_close, are_neighbors }
import ./survey { Survey }

pub type Choice = automatic(echo: Size) | no_usable_echo | picked(echo: Size) | rejected

pub fn Choice.echo(self) -> Size? {
  claim (result is none) == (self is :no_usable_echo | :rejected)
  claim if result is some(echo) { self == :automatic(echo) or self == :picked(echo) }

  match self {
    :automatic(echo) | :picked(echo) => echo
    :no_usable_echo | :rejected => none
  }
}

// The operator's decision always overrides the automatic one.
pub spec fn follows(choice: Choice, decision: Decision?) -> Bool {
  match decision {
    some(:pick(echo)) => choice == :picked(echo)
    some(:reject) => choice == :rejected
    none => choice is :automatic(_) | :no_usable_echo
  }
}

// Says, from the readings and the decisions alone, whether a direction has an echo that could be
// the wall. That's the operator's, or else one that's allowed and that a neighbor's could agree
// with.
pub spec fn has_usable_echo(
  survey: Survey,
  decisions: Decisions,
  sweep: Size,
  direction: Size,
) -> Bool {
  if sweep >= survey.sweeps.size { return false }
  directions = survey.sweeps[sweep].directions
  if direction >= directions.size { return false }
  if decisions.get(Beam { sweep, direction }) is some(decision) { return decision is :pick(_) }

  any ours in directions[direction] {
    is_allowed(ours, directions[direction], threshold_of(survey))
      and any other, echoes in directions {
        are_neighbors(direction, other, directions.size) and any index, theirs in echoes {
          are_close(ours.range, theirs.range)
            and match decisions.get(Beam { sweep, direction: other }) {
              some(decision) => decision == :pick(index)
              none => is_allowed(theirs, echoes, threshold_of(survey))
            }
        }
      }
  }
}

pub fn in_sweep(survey: Survey, decisions: Decisions, sweep: Size) -> List<Choice> {
  claim result.size == survey.sweeps[sweep].directions.size
  claim every direction, choice in result {
    follows(choice, decisions.get(Beam { sweep, direction }))
  }

  claim every direction, choice in result {
    if choice is :automatic(echo) {
      support.is_supported(survey.sweeps[sweep], threshold_of(survey), result, direction, echo)
    }
  }

  claim every direction, choice in result {
    if choice.echo() is not none { has_usable_echo(survey, decisions, sweep, direction) }
  }

  // The picks take no other direction off a stronger wall.
  claim every direction in 0..result.size {
    unpicked = automatic.in_sweep(survey, decisions, sweep)
    picks.keeps_wall(survey.sweeps[sweep], unpicked, result, direction)
  }

  claim if every direction in 0..result.size {
    decisions.get(Beam { sweep, direction }) is not some(:pick(_))
  } {
    result == automatic.in_sweep(survey, decisions, sweep)
  }

  // The wall is never given up while an echo would carry it on, unless that's a fainter one.
  claim every direction, choice in result {
    if choice is :no_usable_echo {
      least = picks.no_fainter(
        threshold_of(survey),
        survey.sweeps[sweep].directions[direction],
        automatic.in_sweep(survey, decisions, sweep)[direction],
      )
      not support.continues_wall(survey.sweeps[sweep], least, result, direction)
    }
  }

  unpicked = automatic.in_sweep(survey, decisions, sweep)
  by_direction =
    List.filled_by(unpicked.size, direction => decisions.get(Beam { sweep, direction }))
  if not by_direction.any(decision => decision is some(:pick(_))) { return unpicked }
  picks.apply(survey.sweeps[sweep], threshold_of(survey), by_direction, unpicked)
}
