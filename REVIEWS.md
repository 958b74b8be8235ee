# Reviews

## 2027-01-09, at e987a9c
One bug was found, which takes hostile input. No wrong answer or panic was found.

### Bug: with a corner radius, `max_steps` doesn't stop a run of one step from taking gigabytes
```stet
square = [point(0.0, 0.0), point(16000.0, 0.0), point(16000.0, 16000.0), point(0.0, 16000.0)]
path = List.filled_by(10_000, index => square[index % 4])
units = [
  Unit { axle_distance: 1.0, hitch_offset: -4e7, turning_limit: 0.1, start_angle: 0.2 },
  Unit { axle_distance: 1.0 },
]

run = follow(path, units, Options { corner_radius: 8000.0, max_steps: 10 })
```
- **Right:** `:folded(0)` after one step, at once and in little memory. README.md says that input
  which you don't trust is made safe by `max_steps`, and by limits on the units and their corners. This
  has two units and no corners. With a radius of 0, or an offset of +4e7, it takes 2 ms and 13 MB.
- **Seen:** that answer, after 1.7 s and **1.9 GB**, in `follow` alone. With 50,000 points, a side of
  3,000 and a radius of 1,500, it takes 2.8 s and **4.3 GB**. No real vehicle has such an offset, but a
  stranger could use it to run a service out of memory.

### For the owner to decide
These follow README.md or NOTES.md, but could hurt a user. The truck is the one in README.md.
1. **Should a point that's all but in line get a rounded path refused?** With a radius of 12, the truck
   takes (0, 0), (24, 0), (32, 0), (32, 42). With (24, 0.001), or even (24, 1e-9), it's
   `:leg_too_short(1)`. A slanted street is refused too if the points along it are rounded to
   millimeters, or were in line on a map and then moved to a local origin. The message doesn't say that
   the point was taken for a corner.
2. **Should leaving out a repeat get one refused?** (0, 0), (31.998, 0), (32, 0), (32, 5), (32, 42) is
   exactly the street, but with a radius of 12 it's `:leg_too_short(1)`. The street as a point every 0.1
   is taken at a tolerance of 0.5, and refused at 1.
3. **Should a stray warn when the way back hides a cut?** Fourteen carts (axle distance 2.8, offset 0.6)
   take (0, 0), (80, 0), (80, 16), (0, 16) with a radius of 8. The last four stray by 6.65, 7.33, 8.00
   and 8.00. That's half the gap between the legs, so the last cart reads no worse than the one ahead.

### What was tried
- About 19,000 random scenes against a separate model on true arcs: poses between steps, folds, strays,
  swept ground, clearance and contacts. They had map coordinates, legs that arcs use up exactly, thin
  and concave outlines, footprints, and tolerances from 0.001 to 0.5. All were within the tolerance.
- Against the same model: 100 carts, dollies, a long cable, a long blade and a radius of 60 km.
- Up to 6,000 runs with a limit 0.0012 radians under a hitch's peak. No fold was missed.
- 12,000 scenes of sizes from 1e-15 to 1e17, with near half turns, near repeats and tiny radii, and the
  street with a radius as small as 5e-324. None panicked or hung.
- Times for 1,000 laps, a field of 1,000 passes, 1,000 carts, a block of 100,000 corners and a tolerance
  of 1e-8. The slowest was the swept ground of the laps, at 17 s, which is as README.md says.
- README.md's example, which runs.
