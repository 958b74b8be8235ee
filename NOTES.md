# Notes

## Rules that must always hold
1. At every step, and at any moment that's given between steps, the chain has exactly one pose for each
   unit, and no link stretches or shrinks, beyond rounding.
2. An axle only rolls the way it points.
3. A run starts at the path's first point. It stops at the first step that exceeds a hitch's limit, and
   names that hitch. Otherwise it arrives, and ends at the path's last point.
4. Units that start aligned on a straight path never leave it, so they have no stray, beyond rounding.
5. At every step, the leader is within the tolerance of the path, as the corner radius rounds it.
6. No corner is taken more tightly than the corner radius. A path with no room for that, even once it's
   thinned, is refused.
7. A repeat put after any kept point but the last changes no answer, beyond rounding.
8. Thinning is about the points that aren't repeats, and never sees the others. It moves no leg by more
   than a quarter of the tolerance from those points. It keeps the first and last, and any where the path
   doubles back, and never touches a path that has room as it's given.
9. The swept ground is where a unit's outline has been, all of it and no more, within the tolerance,
   whichever way the road points.
10. No unit strays further than is reported, within the tolerance, even between steps.
11. So long as the run ends at the same place, a unit's stray doesn't depend on the units behind it, or
    on path outside its stretch, beyond the tolerance.
12. No real contact is missed or reported late, however thin the obstacle or long the step. If the
    clearance that's reported is at most the margin, there's a contact.
13. An obstacle never stops or changes a run, or changes whether and when another has a contact.
14. A footprint changes no answer beyond the tolerance, except those about obstacles.

## Other rules
- A hitch may reach its limit exactly. A run ends within a quarter of the tolerance, along the path,
  of where the computed motion passes it, or at the sharp corner that does. On an arc, however small,
  the leader has turned by at most 0.005 radians since then.
- With no corner radius, a half turn goes toward the side that the first hitch is already bent to.
- There's a step at each sharp corner, and its first hitch angle is measured from the leg that follows.
  A rounded corner has a step at each end of its arc.
- Remaining points that coincide, or lie in line, to within 1e-13 of the scene's size aren't corners,
  and get no step. The scene's size is the path's largest coordinate plus the chain's reach. The limit
  on the tolerance takes that from the path as given, since the tolerance decides what remains.
- A last point that takes another's place isn't judged again. So the last leg may be shorter than a
  quarter of the tolerance, and still starts at a real corner.
- A leg that's too short is named by the point that was kept at its start, and not by a repeat of it.
- One short leg has the whole path thinned, curves too. A point doubles back if the path goes backward
  there along the leg that would pass it, by however little.
- So that thinning takes linear time, only one leg looks past any point that it can't end at. Among such
  points, a later leg may stop short of the furthest that it could reach.
- Arcs may overrun their leg by 1e-11 of the scene's size, since a very gentle or very sharp corner
  magnifies the rounding of its points. A turn within 1e-13 of that size of doubling back is a half turn.
- A bad corner radius is refused even on a path that has no corners.
- A free hitch's angle is from -pi to pi. One with a limit counts on past pi, so it can't go right
  round unseen.
- A part of an outline that's too thin to leave ground, such as a line or a point, is thickened by up
  to an eighth of the tolerance on each side. So a unit's ground has no gaps along its way.
- Dents in the edge of swept ground are filled if they're under a twentieth of the tolerance deep, and
  again each time that parts of it are merged. So the ground errs a little on the large side.
- A hole in a unit's swept ground may be closed, if it's a straight crack that's less than half the
  tolerance wide once its dents are filled.
- These are refused: a number that isn't finite or is beyond 1e20, an axle distance under 1e-20, a
  turning limit outside 0 to pi, a start angle beyond pi either way, a twisted outline, a path with no
  length, a tolerance under 1e-10 of the scene's size, and a swing too abrupt for floats to follow.
- An outline, a footprint or a block is twisted if it goes round some ground one way and some the other,
  or if it crosses itself over 1000 times more than it has corners. A block is judged by its own size,
  wherever it stands. Ground that any of them goes round more than once is solid.
- A footprint is refused for the same faults as an outline, and counts toward the chain's reach as an
  outline does. So one that reaches further than the rest of its unit makes the steps shorter.
- A contact comes when the computed gap falls to about the margin plus half the tolerance. The run is cut
  into slices in which nothing moves by more than 1/64 of the tolerance, and contacts in one slice tie.
- The clearance is exactly 0 if the computed motion touches an obstacle, and may be if it comes within
  1/64 of the tolerance. Both nearest points are then the same point of the obstacle.
- Obstacles are checked before the margin, and even if no unit could meet them. A post's radius is held
  to 1e10 tolerances too, and a margin isn't.
- A chain may have no units. Asking about a unit that it doesn't have is a panic.
