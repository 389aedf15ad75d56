# Reviews

## 2027-01-08, of commit 0d0fce7
I ran the built program on surveys that other code wrote from FORMAT.md: drums, ovals, necks, dipping
roofs, heaps and ledges, with other stations, noise and second echoes. I found two bugs.

These showed nothing wrong: 400 random pairs of odd surveys; 200 creep figures against exact fractions;
cut, bit-flipped and joined files; symbolic links and pipes; 40 operators at once; 100 killed builds;
and 65,535 sweeps or directions (at most 11 s). I didn't repeat README.md's largest sizes.

Below, the noise floor is 30 and the compass correction is 0. Unless it says otherwise, a sweep has 72
directions, each with one echo of strength 150 at the true range. The surveys are dated 2020-05-01 and
2024-05-01, and all settings are the defaults.

### Bug 1: `creep` gives several percent, or the wrong sign, under a flat roof that hasn't moved
**Input.** A drum of 50 m radius, with its roof at 1,000 m and its floor at 1,020 m. The earlier survey
has a level sweep at each meter from 1,005 to 1,015 m. It also has sweeps tilted up by 5°, 10°, … 85°
from the top station, and down by the same from the bottom one. The later survey is as in the table.

**Right answer.** The ticket asks how much *the wall's movement* changed the volume. Every echo here is
exact, and the wall is vertical.

| The later survey | Right | `creep` printed, with no warning |
|-|-|-|
| Same cavern, stations from 1,004 to 1,016 m | no change | grown by 4.54%, or 1.14% a year |
| Those stations, and the wall has crept in to 49.5 m | shrunk by 1.99% | **grown** by 2.61%, or 0.65% a year |
| Same cavern, every station 0.2 m lower | no change | grown by 2.86%, or 0.71% a year |
| Same cavern and depths, tilts of 5°, 15°, … 85° | no change | shrunk by 1.37%, or 0.34% a year |

For the first row, `compare` finds no movement, and its two volumes are within 0.1%. README.md's own
drum (30 m radius, 1,000 to 1,100 m, stations from 1,010 to 1,090 m) has "shrunk by 0.38%" with the
last row's tilts. README.md warns of a sloping wall and of a roof that moved, and this is neither.

### Bug 2: a faint second echo is chosen over a strong wall that's heard in every direction
**Input.** Level sweeps at each meter from 1,000 to 1,010 m. Every direction has the wall's echo at
strength 150, and a second at twice its range and strength 60, like those that `sample` writes.

- **An oval** with half-axes of 45 m (north) and 15 m, around the well, and 36 directions to a sweep.
  The right echo is the first everywhere, and the volume is 21,206 m³. The program chooses the second
  in directions 6 to 14 and 24 to 32, though the wall's echoes there are stronger and agree with their
  neighbors. `build` gives **42,493 m³**. Against an earlier survey of the same oval without second
  echoes (22,886 m³), `compare` says that the wall moved outward by up to 18.858 m, and `creep` says
  "grown by 95.77%". An oval of 40 m by 20 m with 24 directions doubles too. One of 60 m by 15 m with
  72 directions gives 42,652 m³ for 28,274 m³.
- **A ledge:** the wall is at 30 m, but at 15 m in directions 11 to 30 of 72. The volume is 22,384 m³.
  The program takes the second echo in all 20, and gives **28,274 m³, "of which 0.0% is estimated"**.
  Against an earlier round wall of 30 m, `compare` finds no place and nothing unclear, and `creep` says
  "no change". NOTES.md says that a spur needs about four directions to be believed, and that I'm told
  where both surveys measured a wall that clearly moved.

`--min-range` can't help, since the false echo is the farther one. In the oval, one `choose` mended
just one side of one sweep.

### Named gaps that could hurt, for the owner to decide
README.md or NOTES.md names each of these, and I saw each happen.

- **Creep from a sliver of the wall has no warning.** The earlier survey has 101 level sweeps of a 30 m
  wall, and the later just two, at 29 m. `creep` says "shrunk by 6.56%", and doesn't say that it rests
  on 2% of the wall.
- **A sloping wall seems to creep** if the sweeps are at other depths: 0.20% for README.md's cone, which
  is half the creep in its example.
- **A heap takes far more off the volume than README.md's example suggests.** In its drum, a cone 6 m
  high and 6 m in radius (226 m³) took off 10,929 m³, while the estimated share fell.
- **A roof fall at the well or the rim is understated or missed.** In that drum, a fall 4 m high and 2 m
  in radius over the well is listed as 1.342 m at most. One of the outer 5 m, also 4 m high, gives no
  place, and `creep` says "shrunk by 0.19%".
- **Some wall movement gives no place:** a new 4 m pocket that three directions see; a new 2 m groove
  between two outlines, with nothing unclear or estimated; and a 5 m inward shift that's 0.1 m below
  the earlier survey's last sweep.
- **A false echo can be taken for movement.** A steady one at 1.2 m and strength 160 turns 28,274 m³
  into 45 m³. Where five directions of an upward sweep hear only the second echo, the drum's roof has
  risen by 10 m, and its volume by 9,079 m³.
- **Choices can go missing with no message,** in a file that's cut exactly where its readings end.

One more isn't named: a save replaces the file, so a hard link to it keeps the old choices.
