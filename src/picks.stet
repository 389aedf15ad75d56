// What the operator has decided for single directions.
import ./survey { Survey }

// Names one direction of one sweep.
pub data Beam { sweep: Size, direction: Size }

// Either this echo is the wall, or none of them is.
pub type Pick = accept(echo: Size) | reject

pub type Picks = Map<Beam, Pick>

pub table Absent | noun: LogLine {
  sweep          | "sweep"
  direction      | "direction"
  echo           | "echo"
}

// The survey has this direction, and the echo too if the pick names one.
pub spec fn is_recorded(survey: Survey, beam: Beam, pick: Pick?) -> Bool {
  beam.sweep < survey.sweeps.size
    and beam.direction < survey.sweeps[beam.sweep].directions.size
    and if pick is some(:accept(echo)) {
      echo < survey.sweeps[beam.sweep].directions[beam.direction].size
    }
}

// Returns the first thing that's named here and that the survey doesn't have.
pub fn find_absent(survey: Survey, beam: Beam, pick: Pick?) -> Absent? {
  claim (result is none) == is_recorded(survey, beam, pick)

  sweep = survey.sweeps.get(beam.sweep) else return :sweep
  echoes = sweep.directions.get(beam.direction) else return :direction
  if pick is some(:accept(echo)) and echo >= echoes.size { :echo } else { none }
}

pub fn all_exist(picks: Picks, survey: Survey) -> Bool {
  every beam, pick in picks { find_absent(survey, beam, pick) is none }
}
