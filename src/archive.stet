// A whole survey file: the sonar's readings, and the work that's been saved beside them.
import bytes { Bytes }
import crc
import ./decisions { Beam, Decision, Decisions }
import ./grid { Grid, Step }
import ./maps { Maps }
import ./readings
import ./rings { Rings }
import ./shape { Shape }
import ./survey { MinRange, Survey }
import ./wall

const signature = "SCW1"
const checksum_size = 4

// A survey that has never been built has this shortest range.
const default_min_range = 1000

const default_ring_width = 3000

// Work that was saved before surveys had a shortest range was done without one.
data Work {
  decisions: Decisions,
  shape: Shape,
  min_range: MinRange = 0,
  ring_width: Step = default_ring_width,
}

Work is Bytes {
  is_saved = true
  decisions as "picks"
}

// `recorded` is the readings, byte for byte as the sonar wrote them.
pub type Archive {
  recorded: List<u8>,
  pub readonly survey: Survey,
  pub readonly decisions: Decisions,
  pub readonly shape: Shape?,
  pub readonly ring_width: Step,
}
  claim every method {
    @recorded == old @recorded and @survey == Survey { ..old @survey, min_range: @survey.min_range }
  }

  claim every beam, decision in @decisions { decisions.is_recorded(@survey, beam, decision) }

  // The readings end with their checksum.
  claim @recorded.size >= checksum_size

  // No method leaves outlines behind that were built from other decisions, or another shortest
  // range.
  claim every method {
    identical(self, old self)
      or (@shape is some(built) and built == shape.build(@survey, @decisions, built.grid))
  }

  // Decisions are only saved along with a shape, so there have to be none without one.
  claim @shape is not none or @decisions.is_empty()

pub data DamagedWork { offset: Size }

DamagedWork is Shown {
  fn text(self) -> LogLine {
    "the saved work is damaged, but the readings in the first {@offset} bytes are sound"
  }
}

pub fn decode(file: [u8]) -> Archive {
  claim if succeeds { result.recorded == file[..readings.decode(file).1] }
  claim if succeeds {
    result.survey == Survey { ..readings.decode(file).0, min_range: result.survey.min_range }
  }

  // Whatever follows the readings has to be sealed work, and what `encode` wrote there reads back.
  claim if succeeds {
    if result.shape is none {
      result.recorded == file and result.survey.min_range == 1000 and result.ring_width == 3000
    } else {
      is_sealed(file, result.recorded.size)
    }
  }

  claim every work: Work {
    if succeeds and holds_work(file, result.recorded.size, work) {
      result.decisions == work.decisions
        and result.shape == work.shape
        and result.survey.min_range == work.min_range
        and result.ring_width == work.ring_width
    }
  }

  var (survey, size) = readings.decode(file)
  recorded = copy file[..size]
  if size == file.size {
    survey.min_range = default_min_range
    return Archive {
      recorded,
      survey,
      decisions: Map(),
      shape: none,
      ring_width: default_ring_width,
    }
  }

  work = read_work(file, size) else fail DamagedWork { offset: size }
  if not decisions.all_exist(work.decisions, survey) { fail DamagedWork { offset: size } }
  survey.min_range = work.min_range
  ring_width = work.ring_width
  Archive { recorded, survey, decisions: take work.decisions, shape: take work.shape, ring_width }
}

// From `start` on, the file has the signature, something else, and then the right checksum.
spec fn is_sealed(file: [u8], start: Size) -> Bool {
  end = file.size - 4
  4 <= start <= end - 4
    and file[start..start + 4] == signature.bytes
    and file.le32(end) == crc.crc32(0, file[start - 4..end])
}

spec fn holds_work(file: [u8], start: Size, work: Work) -> Bool {
  is_sealed(file, start) and bytes.spells(file[start + 4..file.size - 4], work)
}

fn read_work(file: [u8], start: Size) -> Work? {
  claim if result is not none { is_sealed(file, start) }
  claim every work: Work {
    if holds_work(file, start, work) { result == work }
  }

  end = file.size - checksum_size
  payload = try (try file.slice(start, end)).strip_prefix(signature)
  if file.le32(end) != work_checksum(file[..end], start) { return none }
  bytes.try_decode<Work>(payload)
}

// This covers the readings' checksum too, so that work can't be moved onto other readings.
fn work_checksum(file: [u8], start: Size) -> u32 { crc.crc32(0, file[start - checksum_size..]) }

pub fn Archive.encode(self) -> List<u8> {
  claim result.starts_with(@recorded)

  claim if @shape is some(shape) {
    holds_work(result, @recorded.size, Work {
      decisions: @decisions,
      shape,
      min_range: @survey.min_range,
      ring_width: @ring_width,
    })
  } else {
    result == @recorded
  }

  var file = copy @recorded
  if @shape is some(shape) {
    file.extend(signature)
    file.extend(bytes.encode(Work {
      decisions: @decisions,
      shape,
      min_range: @survey.min_range,
      ring_width: @ring_width,
    }))

    file.put_le32(work_checksum(file, @recorded.size))
  }

  file
}

// Returns the grid of the last build, or the default one.
pub fn Archive.grid(self) -> Grid { @shape?.grid else Grid {} }

// Returns the rings and sectors of the roof's and the floor's maps.
pub fn Archive.rings(self) -> Rings {
  claim result.width == @ring_width and result.sectors == @grid().sectors

  Rings { width: @ring_width, sectors: @grid().sectors }
}

// Builds the outlines, and returns the maps, which aren't saved.
pub fn Archive.build(edit self, grid: Grid, min_range: MinRange, ring_width: Step) -> Maps {
  claim identical(@decisions, old @decisions)
  claim @survey.min_range == min_range and @ring_width == ring_width
  claim @shape == shape.build(@survey, @decisions, grid) and @grid() == grid
  claim result.roof == maps.build(:roof, @survey, @decisions, @rings())
  claim result.floor == maps.build(:floor, @survey, @decisions, @rings())

  @survey.min_range = min_range
  @ring_width = ring_width
  points = wall.points(@survey, @decisions)
  @shape = shape.of_points(points, grid)
  maps.of(@survey, points, @rings())
}

// Records the operator's decision, or with none takes it back, and builds the outlines again.
pub fn Archive.choose(edit self, beam: Beam, decision: Decision?) {
  claim succeeds == decisions.is_recorded(@survey, beam, decision)
  claim if succeeds { @decisions.get(beam) == decision }
  claim if succeeds {
    @shape == shape.build(@survey, @decisions, (old self).grid())
  }

  claim if fails { identical(self, old self) }
  claim @survey == old @survey and @ring_width == old @ring_width
  claim every other: Beam {
    other == beam or @decisions.get(other) == (old @decisions).get(other)
  }

  if decisions.find_absent(@survey, beam, decision) is some(absent) { fail absent }
  grid = @grid()
  if decision is some(decided) {
    @decisions[beam] = decided
  } else {
    _ = @decisions.swap_remove(beam)
  }

  @shape = shape.build(@survey, @decisions, grid)
}
