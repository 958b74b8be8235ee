# Notes

## Open questions about the spec
- **What is the leader?** The spec gives it only a path, so here it's a point, and the first unit is
  hitched right on it. A tractor is the first unit, with its front axle on the path.
- **Which part of a unit strays, and from what?** Here it's the middle of the axle, measured to the
  nearest point of the whole path. Where a path passes close to itself, that may be another pass.
- **May the leader reverse?** Here it always faces the way it moves, so a path that doubles back is a
  half turn, which folds the first hitch.

## Rules that must always hold
1. No link stretches or shrinks, beyond rounding.
2. Every step has exactly one pose for each unit.
3. The run stops at the first step that exceeds a hitch's limit, and names that hitch. Otherwise it
   reaches the end of the path.
4. Units that start aligned on a straight path never leave it.
5. An axle only rolls the way it points.
6. The swept ground is where a unit's outline has been, all of it and no more, within the tolerance.
7. No unit strays further than is reported, within the tolerance, even between steps.
