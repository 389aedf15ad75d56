# Notes

## Open questions about the spec
- **Does "beside the readings" mean in the same file?** Taken as yes. The outlines and the
  operator's choices follow the readings in the survey's own file, so they can't be parted from them.
- **Which are an echo's neighbors?** Taken as the nearby directions of its own sweep. The sweeps
  above and below aren't consulted, since they may have another tilt.
- **How far must the wall move to count?** The spec gives no figure. The default is 0.25 m.
- **Can an outline fold back on itself?** Taken as no: it has one radius for each bearing from a
  vertical well. So a pocket behind a ledge, or a mound in the middle of the floor, isn't modeled.

## Rules that must always hold
1. Every wall point that's shown as measured comes from one recorded echo, and says which.
2. What I chose for a direction is what's used, until I take it back.
3. An echo that the program chose agrees with a neighbor's.
4. A direction with no usable echo is marked as estimated, and is never evidence of movement.
5. Where both surveys measured the wall and it clearly moved, I'm told.
6. My readings are never changed, and a crash or a second operator never loses a saved choice.
7. A damaged file is refused, and never read as some other cavern shape.
