// Reads and writes the sonar's part of a survey file, which FORMAT.md describes.
import crc
import cursor { Cursor }
import time
import ./survey { CavernName, Correction, Depth, Echo, Range, Survey, Sweep, Tilt }

const signature = "SCS1"

pub table Field   | label: LogLine {
  name            | "cavern name"
  date            | "date"
  depth           | "depth"
  tilt            | "tilt"
  correction      | "compass correction"
  direction_count | "count of directions"
  range           | "range"
}

pub type Damage = not_a_survey | cut_short | wrong_checksum | invalid(field: Field, offset: Size)

Damage is Shown {
  fn text(self) -> LogLine {
    match self {
      :not_a_survey => "this isn't a survey file"
      :cut_short => "the readings are cut short"
      :wrong_checksum => "the readings are damaged: their checksum is wrong"
      :invalid(field, offset) => "the {field.label} at byte {offset} is invalid"
    }
  }
}

// Returns the survey at the start of `file`, and how many bytes it takes up.
pub fn decode(file: [u8]) -> (Survey, Size) {
  // The readings are only accepted if they end with the checksum of all the rest.
  claim if succeeds {
    size = result.1
    8 <= size <= file.size
      and file.starts_with(signature)
      and file.le32(size - 4) == crc.crc32(0, file[..size - 4])
  }

  if not file.starts_with(signature) { fail Damage.not_a_survey }
  var input = cursor.new(file)
  {
    _ = input.bytes(signature.size)
    survey = read_survey(edit input)
    checksum = crc.crc32(0, file[..input.position()])
    if input.le32() != checksum { fail Damage.wrong_checksum }
    (survey, input.position())
  } catch cursor.Error(_) {
    fail Damage.cut_short
  }
}

fn read_survey(edit input: Cursor) -> Survey {
  name_at = input.position()
  name = input.bytes(input.u8()).utf8() else fail Damage.invalid(:name, name_at)
  cavern = CavernName.of(name) else fail Damage.invalid(:name, name_at)

  date_at = input.position()
  date = time.Date.of(input.le16(), input.u8(), input.u8()) else fail Damage.invalid(:date, date_at)
  noise_floor = input.u8()

  var sweeps = List<Sweep>()
  for _ in 0..Int(input.le16()) { sweeps.push(read_sweep(edit input)) }
  Survey { cavern, date, noise_floor, sweeps }
}

fn read_sweep(edit input: Cursor) -> Sweep {
  at = input.position()
  depth = Depth.of(input.le32()) else fail Damage.invalid(:depth, at)
  tilt = Tilt.of(i16.wrap(input.le16())) else fail Damage.invalid(:tilt, at + 4)
  correction = Correction.of(i16.wrap(input.le16())) else fail Damage.invalid(:correction, at + 6)
  count = Int(input.le16())
  if count == 0 { fail Damage.invalid(:direction_count, at + 8) }

  var directions = List<List<Echo>>()
  for _ in 0..count { directions.push(read_echoes(edit input)) }
  Sweep { depth, tilt, correction, directions }
}

fn read_echoes(edit input: Cursor) -> List<Echo> {
  var echoes = List<Echo>()
  for _ in 0..Int(input.u8()) {
    at = input.position()
    range = Range.of(input.le32()) else fail Damage.invalid(:range, at)
    echoes.push(Echo { range, strength: input.u8() })
  }

  echoes
}

// The survey's counts of sweeps and echoes have to fit their fields.
pub fn encode(survey: Survey) -> List<u8> {
  var out = copy signature.bytes
  out.push(u8(survey.cavern.size))
  out.extend(survey.cavern)
  out.put_le16(u16(survey.date.year))
  out.extend([u8(survey.date.month), u8(survey.date.day), survey.noise_floor])
  out.put_le16(u16(survey.sweeps.size))
  for sweep in survey.sweeps { write_sweep(edit out, sweep) }
  out.put_le32(crc.crc32(0, out))
  out
}

fn write_sweep(edit out: List<u8>, sweep: Sweep) {
  out.put_le32(u32(sweep.depth))
  out.put_le16(u16.wrap(sweep.tilt))
  out.put_le16(u16.wrap(sweep.correction))
  out.put_le16(u16(sweep.directions.size))
  for echoes in sweep.directions {
    out.push(u8(echoes.size))
    for echo in echoes {
      out.put_le32(u32(echo.range))
      out.push(echo.strength)
    }
  }
}
