// Surveys and files that the tests of several commands use.
import codec
import ../helpers { dated, echo, ring, rings, survey_of }
import ../readings
import ../survey { Range, Survey, Sweep }

// A cylinder, 20 m in radius and 2 m tall.
pub fn cylinder() -> Survey { rings(1_000_000, [20_000; 3]) }

// One sweep, whose first direction has a loud stray and whose last has nothing.
pub fn square() -> Survey {
  var sweep = ring(1_000_000, 20_000, count: 4)
  sweep.directions[0].insert(0, echo(7500, 250))
  sweep.directions[3] = []
  survey_of([Sweep { ..sweep, correction: -100 }])
}

// The cylinder a year on, with a pocket across north in its lower two sweeps.
pub fn pocketed() -> Survey {
  var survey = survey_of(cylinder().sweeps, year: 2027)
  for sweep in [1, 2] {
    for direction in [71, 0, 1] { survey.sweeps[sweep].directions[direction][0].range = 20_500 }
  }

  survey.sweeps[2].directions[0][0].range = 20_800
  survey
}

// Every direction also hears a pipe, faintly, and one in six hears nothing else.
pub fn with_pipe(take survey: Survey, range: Range) -> Survey {
  for edit sweep in survey.sweeps {
    for direction, edit heard in sweep.directions {
      if direction % 6 == 0 { heard.clear() }
      heard.insert(0, echo(range, 60))
    }
  }

  survey
}

// The cylinder, with a pipe at 2.1 m that's louder than the wall.
pub fn loud_pipe() -> Survey {
  var survey = cylinder()
  for edit sweep in survey.sweeps {
    for edit heard in sweep.directions { heard.insert(0, echo(2100, 127)) }
  }

  survey
}

pub fn neck() -> Survey { survey_of([ring(1_000_000, 400, count: 4)]) }

// What `build --bearings 8` and `choose 1 2 none` saved for `neck`, before surveys had a shortest
// range.
const old_work = """
  5343573182e544197183df3716b509b619e80382bb6c4bdd0819e8036168c1611a8617321734aa3909419f607b678319
  000718676300000000011990011a40420f00c12525199001c12525199001c12525199001c1611a8617321734aa390941
  9f607b6783190007186763000200195046011990011a40420f00c12525199001c1611a8617321734aa3909419f607b67
  83190007186763000300197869011990011a40420f00c125251990016282071867630100c0f24fb70f3303
  """

pub fn old_file() -> List<u8> {
  readings.encode(neck()) + (codec.from_hex(old_work.replace("\n", "")) else panic("it's hex"))
}

// A sweep from 1,010 m with one clear echo in each direction. Those that look down are turned
// around by their compass correction.
pub fn tilted(degrees: Int, range: Range, count: Size = 8) -> Sweep {
  correction = if degrees < 0 { -18_000 } else { 0 }
  Sweep { ..ring(1_010_000, range, count), tilt: 100 * degrees, correction }
}

// A flat roof at 1,000 m and a flat floor at 1,020 m.
pub fn hall() -> Survey {
  survey_of([
    tilted(80, 10_111),
    tilted(60, 11_547),
    tilted(47, 13_673),
    tilted(36, 17_013),
    tilted(0, 20_000),
    tilted(-79, 10_240),
    tilted(-61, 11_391),
    tilted(-50, 13_056),
    tilted(-45, 14_142),
  ])
}

// The hall a year on. Its roof is a meter higher, and there's a heap on its floor.
pub fn fallen_hall() -> Survey {
  var survey = dated("2027-03-09", Survey { ..hall(), noise_floor: 30 })
  for (sweep, range) in [(0, 11_135), (1, 12_671), (2, 15_104), (3, 18_714), (8, 14_425)] {
    for edit heard in survey.sweeps[sweep].directions { heard[0].range = range }
  }

  survey.sweeps[1].directions[2][0].range = 13_056
  for direction, range in [10_623, 10_367, 10_623] {
    survey.sweeps[6].directions[direction][0].range = range
  }

  survey.sweeps[7].directions[4].push(echo(12_400, 20))
  survey
}

// Two sweeps share the roof's cells, and the two flatter ones struck below a level sweep.
pub fn dome() -> Survey {
  var first = tilted(60, 21_000, count: 4), second = tilted(60, 21_000, count: 4)
  first.directions[2] = []
  first.directions[3].push(echo(300, 120))
  second.directions = [[echo(21_300)], [echo(21_000)], [echo(21_000, 19)], [echo(20_800)]]
  survey_of([
    ring(1_002_000, 13_850, count: 4),
    first,
    second,
    tilted(36, 10_240, count: 4),
    tilted(21, 19_533, count: 4),
  ])
}

pub const warning = "Warning:  most measured points weren't compared; build the later survey with a wider --step or fewer --bearings"
