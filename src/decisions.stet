// What the operator has decided for single directions.
import bytes { Bytes }
import ./survey { Survey }

// Names one direction of one sweep.
pub data Beam { sweep: Size, direction: Size }

// The operator either picks the echo that's the wall, or rejects all of a direction's echoes.
pub type Decision = pick(echo: Size) | reject

pub Decision is Bytes { pick as "accept" }  // Saved files have that name for it.

pub type Decisions = Map<Beam, Decision>

pub table Absent | noun: LogLine {
  sweep          | "sweep"
  direction      | "direction"
  echo           | "echo"
}

// The survey has this direction, and the echo too if one is picked.
pub spec fn is_recorded(survey: Survey, beam: Beam, decision: Decision?) -> Bool {
  beam.sweep < survey.sweeps.size
    and beam.direction < survey.sweeps[beam.sweep].directions.size
    and if decision is some(:pick(echo)) {
      echo < survey.sweeps[beam.sweep].directions[beam.direction].size
    }
}

// Returns the first thing that's named here and that the survey doesn't have.
pub fn find_absent(survey: Survey, beam: Beam, decision: Decision?) -> Absent? {
  claim (result is none) == is_recorded(survey, beam, decision)

  sweep = survey.sweeps.get(beam.sweep) else return :sweep
  echoes = sweep.directions.get(beam.direction) else return :direction
  if decision is some(:pick(echo)) and echo >= echoes.size { :echo } else { none }
}

pub fn all_exist(decisions: Decisions, survey: Survey) -> Bool {
  every beam, decision in decisions { find_absent(survey, beam, decision) is none }
}
