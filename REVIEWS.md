# Reviews

## 2027-01-09, at e987a9c
One bug was found, which takes hostile input. No wrong answer or panic was found.

### Bug: with a corner radius, `max_steps` doesn't stop a run of one step from taking gigabytes
```stet
square = [point(0.0, 0.0), point(16000.0, 0.0), point(16000.0, 16000.0), point(0.0, 16000.0)]
path = List.filled_by(10_000, index => square[index % 4])
units = [
  Unit { axle_distance: 1.0, hitch_offset: -4e7, turning_limit: 0.1, start_angle: 0.2 },
  Unit { axle_distance: 1.0 },
]

run = follow(path, units, Options { corner_radius: 8000.0, max_steps: 10 })
```
- **Right:** `:folded(0)` after one step, at once and in little memory. README.md says that input
  which you don't trust is made safe by `max_steps`, and by limits on the units and their corners. This
  has two units and no corners. With a radius of 0, or an offset of +4e7, it takes 2 ms and 13 MB.
- **Seen:** that answer, after 1.7 s and **1.9 GB**, in `follow` alone. With 50,000 points, a side of
  3,000 and a radius of 1,500, it takes 2.8 s and **4.3 GB**. No real vehicle has such an offset, but a
  stranger could use it to run a service out of memory.

### For the owner to decide
These follow README.md or NOTES.md, but could hurt a user. The truck is the one in README.md.
1. **Should a point that's all but in line get a rounded path refused?** With a radius of 12, the truck
   takes (0, 0), (24, 0), (32, 0), (32, 42). With (24, 0.001), or even (24, 1e-9), it's
   `:leg_too_short(1)`. A slanted street is refused too if the points along it are rounded to
   millimeters, or were in line on a map and then moved to a local origin. The message doesn't say that
   the point was taken for a corner.
2. **Should leaving out a repeat get one refused?** (0, 0), (31.998, 0), (32, 0), (32, 5), (32, 42) is
   exactly the street, but with a radius of 12 it's `:leg_too_short(1)`. The street as a point every 0.1
   is taken at a tolerance of 0.5, and refused at 1.
3. **Should a stray warn when the way back hides a cut?** Fourteen carts (axle distance 2.8, offset 0.6)
   take (0, 0), (80, 0), (80, 16), (0, 16) with a radius of 8. The last four stray by 6.65, 7.33, 8.00
   and 8.00. That's half the gap between the legs, so the last cart reads no worse than the one ahead.

### What was tried
- About 19,000 random scenes against a separate model on true arcs: poses between steps, folds, strays,
  swept ground, clearance and contacts. They had map coordinates, legs that arcs use up exactly, thin
  and concave outlines, footprints, and tolerances from 0.001 to 0.5. All were within the tolerance.
- Against the same model: 100 carts, dollies, a long cable, a long blade and a radius of 60 km.
- Up to 6,000 runs with a limit 0.0012 radians under a hitch's peak. No fold was missed.
- 12,000 scenes of sizes from 1e-15 to 1e17, with near half turns, near repeats and tiny radii, and the
  street with a radius as small as 5e-324. None panicked or hung.
- Times for 1,000 laps, a field of 1,000 passes, 1,000 carts, a block of 100,000 corners and a tolerance
  of 1e-8. The slowest was the swept ground of the laps, at 17 s, which is as README.md says.
- README.md's example, which runs.

## 2027-01-09, a second review, at 568aa69
One more bug was found, in time and memory. No wrong answer or panic was found. The code hasn't changed
since the review above, so its bug and its questions are still open.

### Bug: on a slanted straight road, `swept()` can take a minute and gigabytes
It takes an outline with many corners along its sides, as one traced from a scan has, or a long train.
This is the trailer in README.md, with 500 points on each side, on a straight kilometer:
```stet
box = rectangle(front: 9.3, rear: 4.3, width: 2.55)
outline = List.filled_by(2000, at => box[at / 500].mix(box[(at / 500 + 1) % 4], F64(at % 500) / 500.0))
run = follow([point(0.0, 0.0), point(800.0, 610.0)], [Unit { axle_distance: 7.7, outline }])
ground = run.swept()
```
- **Right:** one rectangle of 2,600 square meters, in about a second. The run has 11 steps, and which way
  the road points shouldn't matter much. To (1006, 0), it takes 0.8 s and 57 MB, and the ground has 4
  corners. README.md warns only that *checking* many corners is costly, and that takes milliseconds here.
- **Seen:** the right area, after **32 s and 2.9 GB**, as an outline of **448,232 corners**. With 200
  points on each side it's 3.7 s and 500 MB. Behind the tractor, with a point every 2 cm (1,614 in all),
  it's 73 s and 3.7 GB to (800, 600), and to (800, 610) I stopped it as it neared 5 GB.
- **Plain rectangles do it too.** 200 carts (axle distance 2.8, offset 0.6, `rectangle(2.0, 0.4, 1.5)`)
  follow (0, 0), (3000, 0), (3000, 3000), (6000, 3000) with a radius of 40. That takes 3.4 s and 23 MB,
  and the ground has 836 corners. With each point turned by `.rotate(point(0.8, 0.6))`, it takes **52 s
  and 1.4 GB**, and has **3.5 million corners**. With 100 carts it's 8.8 s and 890,000 corners.
- Few vehicles are like these. On a slanted road of 8 km, a trailer with rounded corners (364 points)
  takes 2 s, an ellipse of 1,000 points 6 s, and a trailer with corrugated sides (384 points) 28 s.

### What was tried
- 8,000 random scenes, each against itself at a tolerance at least 100 times finer, with tolerances up
  to 5, bent starts, and tiny dollies with long hitch offsets. Endings agreed, poses, strays and
  clearances were within a quarter of the tolerance, and no contact was late.
- 3,000 scenes on whole-number points, with exact ties, half turns and chains that start doubled back.
  Outlines were keyholed, wound twice, clockwise, pinched or starred, or had repeated corners. Swept
  ground agreed with contacts at 80 points in each, given as posts, and as lines and blocks of no size.
- 300 laps of a circle too tight for a free trailer to settle on. Errors stayed under half the tolerance.
- Times for noisy and parked GPS tracks, a slanted field, a rake, a straight of a million points on a map,
  an orchard of 56,000 posts, 300,000 scattered posts, and an outline of 1,614 corners beside a wall of
  100,000 points. No question about obstacles took over 4 s. The slowest ground was the field's, at 30 s
  for 1,000 passes, which is as README.md says.
- The package added to a new project by `stet add`, README.md's example there, and the demo.
