// Chooses the wall as if the operator had picked nothing. Rejecting isn't picking, so a rejected
// direction is left out, and supports no neighbor.
import ./allowed { Threshold, candidates, threshold_of }
import ./choices { Choice }
import ./decisions { Beam, Decisions }
import ./support { automatic_choice, continues_wall, is_supported }
import ./survey { Survey, Sweep }
import ./tracing

pub fn in_sweep(survey: Survey, decisions: Decisions, sweep: Size) -> List<Choice> {
  claim is_settled(survey.sweeps[sweep], threshold_of(survey), result)
  claim every direction, choice in result {
    (choice is :rejected) == (decisions.get(Beam { sweep, direction }) == :reject)
  }

  count = survey.sweeps[sweep].directions.size
  is_rejected =
    List.filled_by(count, direction => decisions.get(Beam { sweep, direction }) == :reject)
  find_wall(survey.sweeps[sweep], threshold_of(survey), is_rejected)
}

// `is_rejected` has an entry for each direction.
fn find_wall(sweep: Sweep, threshold: Threshold, is_rejected: [Bool]) -> List<Choice> {
  require is_rejected.size == sweep.directions.size

  claim is_settled(sweep, threshold, result)
  claim every direction, choice in result { (choice is :rejected) == is_rejected[direction] }

  count = sweep.directions.size
  traced = tracing.trace(List.filled_by(count, direction => {
    if is_rejected[direction] { [] } else { candidates(sweep.directions[direction], threshold) }
  }))

  var chosen = List.filled_by(count, direction => {
    if is_rejected[direction] { Choice.rejected } else { automatic_choice(traced, direction) }
  })

  support.fill_gaps(edit chosen, sweep, List.filled(count, threshold))
  chosen
}

// Nothing is picked, each chosen echo has a neighbor's support, and no other could carry them on.
pub spec fn is_settled(sweep: Sweep, threshold: Threshold, chosen: [Choice]) -> Bool {
  chosen.size == sweep.directions.size and every direction, choice in chosen {
    match choice {
      :automatic(echo) => is_supported(sweep, threshold, chosen, direction, echo)
      :no_usable_echo => not continues_wall(sweep, threshold, chosen, direction)
      :picked(_) => false
      :rejected => true
    }
  }
}
