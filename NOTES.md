# Notes
README.md explains the words that are used here. "I" is the operator.

## Rules that must always hold
1. Every measured point of an outline or a map is one chosen echo, where that echo struck, and says
   which echo it is.
2. What I decided for a direction is what's used, until I take it back. No setting, crash or second
   operator loses a saved decision.
3. Unless I picked it, an echo that's used agrees with a neighbor's, and isn't below the noise floor,
   under its survey's shortest range or a repeat.
4. My picks never move another direction off a stronger wall, which is the one it has without them. If
   they take away every neighbor that agreed with it, rule 3 makes it estimated. Rejecting isn't picking.
5. A direction with no usable echo is marked as estimated, and is never evidence of movement.
6. Where both surveys measured the wall and it clearly moved, I'm told, within README.md's limits. The
   roof and the floor have their own rule, below, and a cell is in one of their places exactly when both
   surveys measured it and it has moved by that rule.
7. My readings are never changed, and a command that only reports, such as `creep`, changes no file.
8. A damaged file is refused, and never read as some other cavern shape.
9. If all chosen echoes have one radius, the volume is the same at every step, up to rounding.
10. The ring width affects only the maps.
11. A survey set against itself has never shrunk or grown.

## Other rules
Choosing echoes
- An echo is too near if its range along the beam is less than the shortest range. `build` counts every
  such echo, whatever its strength and picked or not, even when no echo is usable.
- The stronger echo that makes another a repeat mustn't be too near. It needn't be chosen, and may be a
  repeat itself.
- A direction's neighbors are the five on each side, in the same sweep. Two echoes agree if their
  ranges differ by at most an eighth of the shorter, or by at most 0.3 m.
- Of the ways around a sweep, the one with the most and the strongest agreeing echoes is the wall.
  Smoothness only decides among the echoes that agree with that way.
- A run of echoes with five or more empty directions on each side needs about three directions to be
  believed, so two that agree there may still be left estimated.
- The wall is chosen without the picks first. Then, going each way from a pick, a direction follows it
  with its strongest echo that agrees with the last one, if it had no echo, or if that's both stronger
  and nearer to the last one than the echo it had. Past a direction that keeps its echo, only empty
  ones follow, within five of the last before it or next to one that did.
- A direction that several picks lead takes the strongest of those echoes. If no neighbor's agrees with
  that, it stays as it was without the picks.
- A direction that's still empty, and wasn't rejected, gets its strongest echo that agrees with the one
  chosen next to it, if it has any that's no fainter than what it had without the picks.

Outlines
- Outlines lie around a vertical well, at whole multiples of the step, from the one nearest the highest
  chosen echo to the one nearest the lowest. Those are the depths that are printed.
- Each outline stands for the depths that are nearest to it between those two echoes, whether or not an
  outline kept them. That goes for the volume and for its estimated share.
- A measured point has the radius of a chosen echo in its cell. Among several, picks come first, then
  those within an eighth of the widest, and then the nearest to the cell's middle. So the echo of an
  adjacent direction may fill a rejected one's cell.
- An estimate is a straight line between measured points, either up and down or around the outline,
  whichever is shorter.

Roof and floor maps
- Rings lie at whole multiples of their width, from 0. An echo belongs to the nearest, or the outer in a
  tie, by its radius to the millimeter.
- An upward sweep's chosen echo, even a picked one, is on the roof unless a level sweep's chosen echo in
  its sector is higher, and in the same ring or a farther one. The floor is likewise, with downward and
  lower.
- Among several such echoes in a cell, picks come first, then the highest (roof) or lowest (floor), then
  the first by sweep and direction.
- Maps aren't saved. `roof` and `floor` print the points by ring and then sector, built or not.
- After the volume, `build` prints a line for each map that has points. Its highest or lowest depth is
  that of the map's points, and not of an echo that a pick displaced.

Comparing the wall
- `compare` and `creep` need two surveys with the same cavern name, and the first mustn't be dated after
  the second. Both are built and mapped afresh, each with its own decisions and shortest range, on the
  later one's step, sectors and rings.
- A difference is unclear if the earlier wall on the later echo's side could explain it. That's the
  nearest measured cells, however far away they are, and any chosen echo within half a step and half a
  sector of the later one, even if no outline has it. If either beam is tilted, those echoes count on
  every side, and so does the wall up to 0.25 m past the later echo.
- A difference is also unclear if one of the four earlier beams around the later echo has no chosen echo.
  Those are the beams on either side of its bearing, in the next sweep above and the next below. A beam
  on its very bearing, or a sweep within 5 cm of its depth, stands for both sides.
- For that, a tilted sweep counts as being where its beams pass at the later echo's radius, or at the
  depth of its echo beside the empty direction. An empty direction doesn't count past a nearer chosen
  echo, unless it's next to the cell's own tilted one.
- Neither makes a difference unclear where two level beams struck the same spot, which is the same
  bearing and depths within 5 cm.
- Points that moved the same way are one place across up to 5 m or 20° that wasn't compared, but not
  across an unclear point. Even a single point is listed.

Comparing the roof and the floor
- A cell whose two depths differ by more than the tolerance has moved if both echoes have radius 0, or
  if both of these hold. Otherwise it's unclear. Earlier directions with no echo play no part.
  1. In that sector, one earlier point's echo is over 1 m nearer the well than the later echo, and
     another's is over 1 m farther.
  2. The later depth is more than the tolerance above all, or below all, of these earlier points: in
     that sector and each of the two beside it, the point in that ring, the nearest inward and the
     nearest outward, where they exist.
- The roof and the floor are each reported only if either survey has a point on it. The report counts
  the compared points out of the later map's, and says "points" even of one.
- Places are gathered like the wall's, with rings for outlines, and are listed from the well outward.

Creep
- A cell's level echoes are used even if its outline kept a tilted one. Among pairs of them that are
  equally near in depth, two picks come first, then the earlier survey's pick, then the later's. Then
  comes the earlier echo that an outline of the level echoes would keep, and then the later one, or the
  first recorded of equals.
- Each such cell is a wedge from the well, as high as it is in the earlier survey's volume. The creep is
  what those wedges gain or lose with the later radii, as a share of their earlier volume.
- The yearly figure is the unrounded share, times 365.25, divided by the days between the surveys, and
  there's none for 0 days. Both figures are rounded to the nearest 0.01%, with a tie going away from 0.
- It's "no change" if the first figure rounds to 0.00%, and "not known" if those wedges had no volume,
  as when there's no such cell. Then there's no `Covers:` line. Any warning comes last.

Files
- `choose` builds and saves the outlines again, on the last grid or else the default one.
- `outlines` prints what was saved, so an earlier release's may have repeats until the next `build` or
  `choose`. A file that was built before there were shortest ranges has one of 0, until it's given another.
- A file with damaged work is refused, and not rebuilt, since that would lose my decisions. The message
  says how many bytes to keep to get the readings back.
- `sample` never replaces a file.
