import ./grid { Grid }
import ./helpers { ring, survey_of }
import ./readings
import ./survey { Survey, Sweep }

fn compare(earlier: Survey, later: Survey, grid: Grid = Grid {}) -> Comparison {
  var built = archive.decode(readings.encode(later))
  built.build(grid)
  of(archive.decode(readings.encode(earlier)), built, 250)
}

// A wall whose radius goes up and down by 0.1 m from each direction and each sweep to the next.
fn rippled(lower: Int, correction: Int) -> Survey {
  survey_of(List.filled_by(3, row => {
    var sweep = Sweep { ..ring(10_000 + 1000 * row + lower, 20_000, count: 8), correction }
    for direction, edit echoes in sweep.directions {
      echoes[0].range += (row + direction) % 2 * 100
    }

    sweep
  }))
}

test "with another compass correction and depth, only the ripple is allowed for" {
  var later = rippled(lower: each(-400, 400), correction: each(-900, 900))
  (direction, shift, count) =
    each((1, 451, 1), (1, 450, 0), (1, -251, 1), (0, -451, 1), (0, -450, 0))
  later.sweeps[1].directions[direction][0].range += shift
  expect compare(rippled(0, 0), later, Grid { sectors: 8 }).places.size == count
}
