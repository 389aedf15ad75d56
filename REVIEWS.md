# Reviews
Bugs 1 to 5 below have since been fixed.

## 2027-01-08, of commit 0d0fce7
I ran the built program on surveys that other code wrote from FORMAT.md: drums, ovals, necks, dipping
roofs, heaps and ledges, with other stations, noise and second echoes. I found two bugs.

These showed nothing wrong: 400 random pairs of odd surveys; 200 creep figures against exact fractions;
cut, bit-flipped and joined files; symbolic links and pipes; 40 operators at once; 100 killed builds;
and 65,535 sweeps or directions (at most 11 s). I didn't repeat README.md's largest sizes.

Below, the noise floor is 30 and the compass correction is 0. Unless it says otherwise, a sweep has 72
directions, each with one echo of strength 150 at the true range. The surveys are dated 2020-05-01 and
2024-05-01, and all settings are the defaults.

### Bug 1: `creep` gives several percent, or the wrong sign, under a flat roof that hasn't moved
**Input.** A drum of 50 m radius, with its roof at 1,000 m and its floor at 1,020 m. The earlier survey
has a level sweep at each meter from 1,005 to 1,015 m. It also has sweeps tilted up by 5°, 10°, … 85°
from the top station, and down by the same from the bottom one. The later survey is as in the table.

**Right answer.** The ticket asks how much *the wall's movement* changed the volume. Every echo here is
exact, and the wall is vertical.

| The later survey | Right | `creep` printed, with no warning |
|-|-|-|
| Same cavern, stations from 1,004 to 1,016 m | no change | grown by 4.54%, or 1.14% a year |
| Those stations, and the wall has crept in to 49.5 m | shrunk by 1.99% | **grown** by 2.61%, or 0.65% a year |
| Same cavern, every station 0.2 m lower | no change | grown by 2.86%, or 0.71% a year |
| Same cavern and depths, tilts of 5°, 15°, … 85° | no change | shrunk by 1.37%, or 0.34% a year |

For the first row, `compare` finds no movement, and its two volumes are within 0.1%. README.md's own
drum (30 m radius, 1,000 to 1,100 m, stations from 1,010 to 1,090 m) has "shrunk by 0.38%" with the
last row's tilts. README.md warns of a sloping wall and of a roof that moved, and this is neither.

### Bug 2: a faint second echo is chosen over a strong wall that's heard in every direction
**Input.** Level sweeps at each meter from 1,000 to 1,010 m. Every direction has the wall's echo at
strength 150, and a second at twice its range and strength 60, like those that `sample` writes.

- **An oval** with half-axes of 45 m (north) and 15 m, around the well, and 36 directions to a sweep.
  The right echo is the first everywhere, and the volume is 21,206 m³. The program chooses the second
  in directions 6 to 14 and 24 to 32, though the wall's echoes there are stronger and agree with their
  neighbors. `build` gives **42,493 m³**. Against an earlier survey of the same oval without second
  echoes (22,886 m³), `compare` says that the wall moved outward by up to 18.858 m, and `creep` says
  "grown by 95.77%". An oval of 40 m by 20 m with 24 directions doubles too. One of 60 m by 15 m with
  72 directions gives 42,652 m³ for 28,274 m³.
- **A ledge:** the wall is at 30 m, but at 15 m in directions 11 to 30 of 72. The volume is 22,384 m³.
  The program takes the second echo in all 20, and gives **28,274 m³, "of which 0.0% is estimated"**.
  Against an earlier round wall of 30 m, `compare` finds no place and nothing unclear, and `creep` says
  "no change". NOTES.md says that a spur needs about four directions to be believed, and that I'm told
  where both surveys measured a wall that clearly moved.

`--min-range` can't help, since the false echo is the farther one. In the oval, one `choose` mended
just one side of one sweep.

### Named gaps that could hurt, for the owner to decide
README.md or NOTES.md names each of these, and I saw each happen.

- **Creep from a sliver of the wall has no warning.** The earlier survey has 101 level sweeps of a 30 m
  wall, and the later just two, at 29 m. `creep` says "shrunk by 6.56%", and doesn't say that it rests
  on 2% of the wall.
- **A sloping wall seems to creep** if the sweeps are at other depths: 0.20% for README.md's cone, which
  is half the creep in its example.
- **A heap takes far more off the volume than README.md's example suggests.** In its drum, a cone 6 m
  high and 6 m in radius (226 m³) took off 10,929 m³, while the estimated share fell.
- **A roof fall at the well or the rim is understated or missed.** In that drum, a fall 4 m high and 2 m
  in radius over the well is listed as 1.342 m at most. One of the outer 5 m, also 4 m high, gives no
  place, and `creep` says "shrunk by 0.19%".
- **Some wall movement gives no place:** a new 4 m pocket that three directions see; a new 2 m groove
  between two outlines, with nothing unclear or estimated; and a 5 m inward shift that's 0.1 m below
  the earlier survey's last sweep.
- **A false echo can be taken for movement.** A steady one at 1.2 m and strength 160 turns 28,274 m³
  into 45 m³. Where five directions of an upward sweep hear only the second echo, the drum's roof has
  risen by 10 m, and its volume by 9,079 m³.
- **Choices can go missing with no message,** in a file that's cut exactly where its readings end.

One more isn't named: a save replaces the file, so a hard link to it keeps the old choices.

## 2027-01-08, a second review, of commit d3dedc5
I looked where the first review didn't, and found three more bugs. The code hasn't changed, so bugs 1
and 2 are still open. The numbers carry on from those, and the inputs have the defaults given above.

These showed nothing wrong:
- Files with choices that three earlier versions had saved (df521bc, ca74b5a and eba8590).
- 18 million measured cells on the finest grid: built, saved (850 MB), read back, changed and compared,
  in at most 22 s and 15 GB.
- 300 noisy sweeps, each turned, mirrored and with its echoes reversed. The choices stayed the same.
- Odd numbers on the command line; Latin-1 and 254-byte file names; a file's mode and owner; a save or
  an output that runs out of room; and 45 runs at once on one file, by three paths.
- Leap days, the years 0 and 9999, control characters in a name, no sweeps, and echoes above the wellhead.

### Bug 3: `creep` is out by up to a half where tilted sweeps measure a sloping wall
**Input.** A ball of 40 m radius, centered at 1,050 m. Both surveys have the very same stations and tilts,
as README.md advises, and there's no flat roof. The stations are one of these:
- *Fan:* sweeps from 1,050 m, tilted by -85°, -80°, … 85°.
- *Mixed:* level sweeps every 5 m from 1,030 to 1,070 m, with sweeps tilted up by 5°, 10°, … 85° from
  the top station, and down by the same from the bottom one.
- *Level:* level sweeps at each meter from 1,011 to 1,089 m, as a control.

**Right answer.** The change in the ball's volume. The creep is uniform, and README.md says that
"uniform creep has one figure, whatever is estimated". `creep` printed these, all with no warning:

| The later cavern | Has shrunk by | Fan | Mixed | Level |
|-|-|-|-|-|
| Every horizontal radius is times √0.98 | 2.00% | **1.51%** | **1.68%** | 2.00% |
| A ball of 39.9 m | 0.75% | **0.50%** | **0.96%** | 0.73% |
| A ball of 39.85 m | 1.12% | **1.71%** | **1.30%** | 1.10% |

It isn't just scatter. With the first row's kind of creep, at nine sizes from 0.2% to 3%, the fan's figure
was always about a quarter too low, and the mixed one about a sixth. So the closing rate is understated
survey after survey. In the second row, the fan's two volumes in `compare` differ by 0.71%, which is
nearer the truth than `creep`. Noise of 2 cm left all of the bold figures wrong.

### Bug 4: directions that are marked as estimated make an unchanged wall "move"
**Input.** Level sweeps at each meter from 1,000 to 1,010 m. The wall is at 20 m, with a pocket out to
26 m in the sweeps from 1,003 to 1,007 m, between the true bearings 89° and 106.5°. The cavern is the same
in both surveys. The earlier has a compass correction of 2°, so three directions hear the pocket, and are
left estimated. The later has 0°, so four hear it, and are chosen.

**Right answer.** No place. Nothing moved, and SPEC.md says that directions with no usable echo "never
count as evidence of movement". The later echo at 105° lies between an earlier direction at 107° and an
estimated one at 102°, so the earlier wall there isn't known. README.md's false alarm is for a hollow
that the earlier beams straddled, but these struck it, and recorded the same 26 m.

**The program** reports a place, and has nothing unclear. `creep` says "grown by 0.49%".

    1003.000 to 1007.000  105.00 to 105.00       5   6.000   6.000  outward  4/22/1        4/22/1

The alarm depends on those directions being estimated. It goes away after `choose EARLIER S 20 1` for
sweeps 4 to 8. And with the pocket at 22 m there's no place, until `choose EARLIER S D none` rejects
directions 19 to 21 of those sweeps. Then the wall has moved outward by 2 m.

### Bug 5: one pick takes a whole sweep off the stronger wall
**Input.** Level sweeps at each meter from 1,000 to 1,010 m, with 36 directions. Each direction has the
wall at 30 m and strength 150, and a second echo at 60 m and strength 90, which is within what `sample`
writes. `build` rightly gives 28,274 m³. Then run `choose FILE 6 5 2`.

**Right answer.** Only direction 5 changes. NOTES.md says that the neighbors follow a choice into a pocket,
"but don't leave a stronger wall for it".

**The program** moves all 36 directions to the fainter echo, and saves that. The volume is **36,757 m³**.
Against the same survey without the pick, the wall has moved outward by 30 m at all 36 points, and `creep`
says "grown by 30.00%". `choose` does list the changes, and `auto` undoes them.

A whole sweep also goes with 72 directions and a second echo of strength 120, or 24 and 60. With 72 and 60,
picking the second echo in directions 11 and 31 moves all 19 between them.

### More gaps that could hurt, for the owner to decide
The rules in README.md or NOTES.md allow each of these, and I saw each happen.

- **A sloping wall's false alarm can be a whole ring,** where README.md says a single point. Under an
  unchanged roof that widens by 10 m a meter, level sweeps just 4 cm lower give 216 points "all around"
  that moved outward by 0.4 m. On a 45° wall that narrows downward, sweeps 0.4 m higher give 72 such
  points in the top outline. `creep` then says "grown by 3.91%", with no warning.
- **A slab fall is missed if the old range still echoes faintly.** In a 30 m wall, eight directions (40°)
  hear 33 m at strength 150 and 30 m at strength 60. There's no place, and nothing is unclear. Nine are shown.
- **A lower chamber's roof isn't mapped,** if there's a wider chamber above it. When one rose by 4 m, the
  roof's report was "648 of 648 points compared, 0 unclear", with no place. The wall's report had a place
  there, but as 25 m outward.
- **If a sweep is repeated at one depth, the first is used,** with no sign that they disagree. With passes
  at 30 m and then 29 m, `creep` against a 30 m wall says "no change". In the other order, it's 6.56%.
- **A wide, low cavern's volume can be a fifth too small.** A drum of 60 m radius from 1,000 to 1,020 m,
  with level sweeps from 1,005 to 1,015 m and tilts every 10° from the end stations, gets 177,243 m³ for
  226,195 m³. It does say that 28.4% is estimated.

One more isn't named: those three earlier versions call a file that this one saved "damaged", and say how
many bytes are sound. An operator who cuts the file there loses its choices.
