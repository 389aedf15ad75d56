// What the operator has decided for single directions.
import ./survey { Survey }

// Names one direction of one sweep.
pub data Beam { sweep: Size, direction: Size }

// Either this echo is the wall, or none of them is.
pub type Pick = accept(echo: Size) | reject

pub type Picks = Map<Beam, Pick>

pub table Absent | noun: LogLine {
  sweep          | "sweep"
  direction      | "direction"
  echo           | "echo"
}

// Returns the first thing that's named here and that the survey doesn't have.
pub fn find_absent(survey: Survey, beam: Beam, pick: Pick?) -> Absent? {
  sweep = survey.sweeps.get(beam.sweep) else return :sweep
  echoes = sweep.directions.get(beam.direction) else return :direction
  if pick is some(:accept(echo)) and echo >= echoes.size { :echo } else { none }
}

pub fn all_exist(picks: Picks, survey: Survey) -> Bool {
  every beam, pick in picks { find_absent(survey, beam, pick) is none }
}
