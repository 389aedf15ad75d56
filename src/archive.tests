import ./helpers { ring, survey_of }

fn small_file(year: Int = 2026) -> List<u8> {
  readings.encode(survey_of([ring(0, 9000, count: 4), ring(2000, 9500, count: 4)], year))
}

fn built(file: [u8]) -> List<u8> {
  var archive = decode(file)
  _ = archive.build(Grid { sectors: 8 }, min_range: 1000, ring_width: 3000)
  archive.encode()
}

test "the outlines are saved after the readings, and read back" {
  file = built(small_file())
  archive = decode(file)
  expect file.starts_with(small_file())
  expect archive.shape == shape.build(archive.survey, Map(), Grid { sectors: 8 })
  expect built(file) == file
}

test "saved work with a changed byte is refused" {
  var file = built(small_file())
  offset = small_file().size
  file[each(offset..file.size)] ^= 1
  expect decode(file) fails DamagedWork { .. }
}

test "saved work that's cut short is refused" {
  file = built(small_file())
  expect decode(file[..each(small_file().size + 1..file.size)]) fails DamagedWork { .. }
}

test "a file that's cut exactly where its readings end was never built" {
  var archive = decode(small_file())
  archive.choose(Beam { sweep: 0, direction: 0 }, :reject)
  _ = archive.build(Grid {}, min_range: 0, ring_width: 500)
  cut = decode(archive.encode()[..small_file().size])
  expect cut.shape is none and cut.decisions.is_empty() and cut.survey.min_range == 1000
  expect cut.ring_width == 3000
}

test "saved work is refused beside other readings" {
  work = copy built(small_file())[small_file().size..]
  expect decode(small_file(year: 2025) + work) fails DamagedWork { .. }
}

test "a saved pick of an echo that wasn't recorded is refused" {
  var archive = decode(built(small_file()))
  archive.decisions[Beam { sweep: 0, direction: 0 }] = :pick(1)
  expect decode(archive.encode()) fails DamagedWork { .. }
}
