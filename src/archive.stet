// A whole survey file: the sonar's readings, and the work that's been saved beside them.
import bytes { Bytes }
import crc
import ./grid { Grid }
import ./readings
import ./shape { Shape }
import ./survey { Survey }

const signature = "SCW1"
const checksum_size = 4

data Work { shape: Shape }
Work is Bytes { is_saved = true }

// `recorded` is the readings, byte for byte as the sonar wrote them.
pub type Archive { recorded: List<u8>, pub readonly survey: Survey, pub readonly shape: Shape? }
  claim every method { @recorded == old @recorded }

pub data DamagedWork { offset: Size }

DamagedWork is Shown {
  fn text(self) -> LogLine {
    "the saved work is damaged, but the readings in the first {@offset} bytes are sound"
  }
}

pub fn decode(file: [u8]) -> Archive {
  claim if succeeds { result.recorded == file[..readings.decode(file).1] }

  (survey, size) = readings.decode(file)
  recorded = copy file[..size]
  if size == file.size { return Archive { recorded, survey, shape: none } }

  work = read_work(file, size) else fail DamagedWork { offset: size }
  Archive { recorded, survey, shape: take work.shape }
}

fn read_work(file: [u8], start: Size) -> Work? {
  end = file.size - checksum_size
  payload = try (try file.slice(start, end)).strip_prefix(signature)
  if file.le32(end) != work_checksum(file[..end], start) { return none }
  bytes.try_decode<Work>(payload)
}

// This covers the readings' checksum too, so that work can't be moved onto other readings.
fn work_checksum(file: [u8], start: Size) -> u32 { crc.crc32(0, file[start - checksum_size..]) }

pub fn Archive.encode(self) -> List<u8> {
  claim result.starts_with(@recorded)

  var file = copy @recorded
  if @shape is some(shape) {
    file.extend(signature)
    file.extend(bytes.encode(Work { shape }))
    file.put_le32(work_checksum(file, @recorded.size))
  }

  file
}

// Returns the grid of the last build, or the default one.
pub fn Archive.grid(self) -> Grid { @shape?.grid else Grid {} }

pub fn Archive.build(edit self, grid: Grid) { @shape = shape.build(@survey, grid) }
