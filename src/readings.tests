import codec
import ./helpers { echo, survey_of }

fn small_survey() -> Survey {
  directions: List<List<Echo>> = [[echo(30_000, 200), echo(60_000, 50)], []]
  survey_of([Sweep { depth: 1_000_000, tilt: -1500, correction: 250, directions }])
}

test "the bytes are laid out as FORMAT.md says" {
  file = encode(small_survey())
  header = "53435331" + "024b31" + "ea070309" + "14" + "0100"
  sweep = "40420f00" + "24fa" + "fa00" + "0200" + "02" + "30750000c8" + "60ea000032" + "00"
  expect codec.hex(file[..file.size - 4]) == header + sweep
}

test "a survey reads back, whatever follows it" (survey: Survey, rest: List<u8>) {
  file = encode(survey)
  expect decode(file + rest) == (Survey { ..survey, min_range: 0 }, file.size)
}

test "a file with any one bit flipped is refused" {
  var file = encode(small_survey())
  file[each(0..file.size)] ^= u8(1) << each(0..8)
  expect decode(file) fails _
}

test "a file that's cut short anywhere is refused" {
  file = encode(small_survey())
  expect decode(file[..each(4..file.size)]) fails :cut_short
}

test "a value that's out of range is refused, with its place" {
  (position, byte, damage) = each(
    (0, u8('X'), Damage.not_a_survey),
    (4, u8(0), Damage.invalid(:name, 4)),
    (5, u8(0xff), Damage.invalid(:name, 4)),
    (9, u8(13), Damage.invalid(:date, 7)),
    (17, u8(1), Damage.invalid(:depth, 14)),
    (19, u8(0x24), Damage.invalid(:tilt, 18)),
    (21, u8(0x47), Damage.invalid(:correction, 20)),
    (22, u8(0), Damage.invalid(:direction_count, 22)),
    (27, u8(8), Damage.invalid(:range, 25)),
  )
  var file = encode(small_survey())
  file[position] = byte
  _ = decode(file) catch found {
    expect found == damage
    return
  }

  expect false
}
