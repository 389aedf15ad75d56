# Notes

## Open questions about the spec
- Should a roof or floor point that's beside an earlier direction with no echo be unclear, as a wall
  point is? Rule 4 suggests so, but rule 12 fixes when such a point has moved, and the ticket named only
  the wall. I kept rule 12, so a hollow in the roof that the earlier survey left estimated can be a place.
- What if my picks take away every neighbor that a direction's echo agreed with? Rule 17 would keep that
  echo, and rule 3 wouldn't. Rule 3 wins, so the direction is estimated, and never gets a fainter echo.
- Is `choose … none` a pick, for rule 17? I took it not to be, so rejecting part of a narrow pocket or
  a false wall still makes the rest less believable.

## Rules that must always hold
1. Every wall point that's shown as measured comes from one recorded echo, and says which.
2. What I chose for a direction is what's used, until I take it back.
3. An echo that the program chose agrees with a neighbor's.
4. A direction with no usable echo is marked as estimated, and is never evidence of movement.
5. Where both surveys measured the wall and it clearly moved, I'm told. (README.md lists the cases
   in which one could expect to be told, and isn't.)
6. My readings are never changed, and a crash or a second operator never loses a saved choice.
7. A damaged file is refused, and never read as some other cavern shape.
8. An echo under the survey's shortest range is never a wall point or evidence of movement, unless I
   picked it.
9. Changing the shortest range never loses one of my choices.
10. If all chosen echoes have one radius, the volume is the same at every step, up to rounding.
11. Every roof or floor point is one chosen echo, at its own depth, and obeys my choices and its
    survey's shortest range.
12. A cell is in a roof or floor place exactly when both surveys measured it and it has moved, by the
    rule under "Comparing the roof and the floor".
13. Changing the ring width changes no choice, outline, volume or wall place.
14. A survey set against itself has never shrunk or grown.
15. `creep` changes no file.
16. A repeat is never the wall unless I picked it.
17. My picks never move another direction off a stronger wall, which is the one it has without them.

## Other rules
Choosing echoes
- An echo whose range along the beam is under the survey's shortest range is treated like one below
  the noise floor. One at exactly that range is allowed.
- An echo is a repeat if it's within 0.3 m of twice the range of a stronger echo in its direction, and
  that one isn't under the shortest range. It's treated like one below the noise floor. The stronger
  one needn't be chosen, and may be a repeat itself.
- Outlines that an earlier release saved may have repeats, until the next `build` or `choose`.
- The shortest range is saved with the work, and every command uses it. It's 1 m in a survey that has
  never been built, and 0 in one that was built before there were shortest ranges. `build` keeps
  it unless it's given another, from 0 to 500 m and to the millimeter.
- If any recorded echo is under it, whatever its strength and picked or not, `build` ends with a count
  of them, even when no echo is usable.
- A direction's neighbors are the five on each side, in the same sweep. Two echoes agree if their
  ranges differ by at most an eighth of the shorter, or by at most 0.3 m.
- Of the ways around a sweep, the one with the most and the strongest agreeing echoes is the wall.
  Smoothness only decides among the echoes that agree with that way.
- A pocket or a spur that's deeper than that eighth needs about four directions to be believed. A
  narrower one is left estimated, and `sweeps` counts it as such, until the operator picks one of its
  echoes.
- A direction that's left empty gets its strongest echo that agrees with the one chosen next to
  it, if it has any that's no fainter than what it had without the picks.
- A run of echoes with five or more empty directions on each side needs about three directions to be
  believed, so two that agree there may still be left estimated.
- The operator may pick any recorded echo, even a repeat, or one that's too faint or too near. `choose`
  lists each direction that changed.
- The wall is chosen without the picks first. Then, going each way from a pick, a direction follows it
  with its strongest echo that agrees with the last one, if it had no echo, or if that's both stronger
  and nearer to the last one than the echo it had. Past a direction that keeps its echo, only empty
  ones follow, within five of the last before it or next to one that did.
- A direction that several picks lead takes the strongest of those echoes. If no neighbor's agrees with
  that, it stays as it was without the picks.
- `choose` builds and saves the outlines again, on the last grid or else the default one.

Outlines
- An outline has one radius for each bearing, from a vertical well.
- Outlines lie at whole multiples of the step, from the one nearest the highest chosen echo to the
  one nearest the lowest.
- The volume runs from the depth of the highest chosen echo to that of the lowest, whether or not an
  outline kept them, so a roof that no sweep reached isn't in it. Each outline stands for the depths in
  that span that are nearest to it, in the estimated share too. The printed depths are the outlines'.
- A point is measured if a chosen echo fell within half a step and half a sector of it, and it has
  that echo's radius. Among several, the operator's come first, then those within an eighth of the
  widest, and then the nearest. So the echo of an adjacent direction may fill a rejected one's cell.
- Any other point is estimated, by a straight line across the shorter of its vertical and horizontal
  gaps. The volume includes estimates, and says what share they are.
- The step is from 0.1 to 100 m, and an outline has 8 to 360 bearings.

Roof and floor maps
- A map's cells are rings around the well, cut into the outlines' sectors. Rings lie at whole multiples
  of their width, from 0. An echo belongs to the nearest, or the outer in a tie, by its radius to the
  millimeter.
- The ring width is from 0.1 to 100 m, to the millimeter. It's saved with the work, and is 3 m until
  `build --ring` sets it, in old files too. The maps themselves aren't saved.
- An upward sweep's chosen echo is on the roof, unless a level sweep's chosen echo in its sector is
  higher, and in the same ring or a farther one. That goes for a picked echo too. The floor is
  likewise, with downward and lower.
- A cell's point is one such echo: the operator's first, then the highest (roof) or lowest (floor),
  then the first by sweep and direction. A cell without one stays empty, and is never estimated.
- `roof` and `floor` print the points by ring and then sector, built or not, and save nothing.
- After the volume, `build` prints a line for each map that has points. Its highest or lowest depth is
  that of the map's points, and not of an echo that a pick displaced.

Comparing
- Comparing the wall is horizontal, and within one outline. Sweeps at different depths are only
  compared if they fall in the same one.
- The default tolerance is 0.25 m.
- The surveys must have the same cavern name, and the first mustn't be dated after the second.
- Both are built afresh, each with its own choices and shortest range, on the later one's grid.
  Nothing is saved.
- A difference is "unclear", and not movement, if the earlier wall's measured neighbors on the later
  echo's side could explain it. So a hollow that lay wholly between the earlier beams is reported.
  Those neighbors are the nearest measured cells, however far away they are, and any chosen echo
  within half a step and half a sector of the later one, even if no outline has it. With a tilted
  beam, those echoes count on every side.
- A difference is also unclear if the later echo lies between an earlier chosen echo and an earlier
  direction without one, sideways, in depth or diagonally. That's so if one of the four earlier beams
  around it is empty: those on either side of its bearing, in the next sweep above and the next below.
  A beam on its very bearing, or a sweep within 5 cm of its depth, stands for both sides. Two level beams
  that struck the same spot are never unclear.
- A tilted sweep counts as being where its beams pass at the later echo's radius, or at the depth of its
  echo beside the gap. It's looked at if it shares a station or a tilt with an earlier echo around the
  later one. An empty direction doesn't count past a nearer chosen echo, unless it's next to the cell's
  own tilted one.
- Depths that only one survey reached aren't compared, and show only in the depth ranges and volumes.
- There's a warning if the compared points are fewer than half of the earlier survey's measured points,
  and also fewer than half of the later one's, both on the comparison's grid. It doesn't change the
  exit code.
- Points that moved the same way are one place across gaps of up to 5 m or 20°, but not across an
  unclear point. Even a single point is listed. Finding movement doesn't change the exit code.

Comparing the roof and the floor
- Both surveys are mapped afresh, on the later one's rings and sectors, and the cells that both have
  are compared.
- A cell whose two depths differ by more than the tolerance has moved if both echoes have radius 0, or
  if both of these hold. Otherwise it's unclear.
  1. In that sector, one earlier point's echo is over 1 m nearer the well than the later echo, and
     another's is over 1 m farther.
  2. The later depth is more than the tolerance above all, or below all, of these earlier points: in
     that sector and each of the two beside it, the point in that ring, the nearest inward and the
     nearest outward, where they exist.
- The roof's report follows the wall's, and the floor's follows that, each only if either survey has
  a point on it. It counts the compared points out of the later map's, and says "points" even of one.
- Places are gathered like the wall's, with rings for outlines, and are listed from the well outward.
  The warning about a thin comparison is only about the wall.

Creep
- `creep` takes, builds and refuses two surveys as `compare` does, and ends with the same warning.
- It uses only level sweeps' chosen echoes, in the cells where both surveys have one, even if an
  outline kept a tilted one. So an estimate, a tilted echo, or a depth that only one survey reached, is
  in neither the change nor the volume that it's a share of.
- Where a cell has several, it uses the two, one from each survey, that are nearest each other in
  depth. Among ties, two picks come first, then the earlier survey's pick, then the later's. Then comes
  the earlier echo that an outline of the level echoes would keep, and then the later one, or the first
  recorded of equals.
- Each such cell is a wedge from the well, as high as it is in the earlier survey's volume. The change
  is what those wedges gain or lose with the later radii. There's no tolerance, and a difference
  counts even if `compare` calls it unclear.
- The yearly figure is the unrounded share, times 365.25, divided by the days between the surveys, and
  there's none for 0 days. Both figures are rounded to the nearest 0.01%, with a tie going away from 0.
- It's "no change" if the first figure rounds to 0.00%, and "not known" if those wedges had no volume,
  as when there's no such cell. Neither changes the exit code.
- Any answer but "not known" is followed by the depths of the highest and the lowest earlier echo that
  were used, and then by any warning.

Files
- The work is saved in the survey's own file, after the readings. A file that's cut exactly where its
  readings end counts as never built.
- A file with damaged work is refused, and not rebuilt, since that would lose the operator's choices.
  The message says how many bytes to keep to get the readings back.
- `sample` never replaces a file.
