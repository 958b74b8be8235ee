# tow
tow is a Stet package that works out where trailers go when something pulls them along a path. A long
truck, a train of luggage carts or a towed object in a game cuts inside the path of whatever leads it.
You give the path and the size of each unit in the chain, and tow tells you:
- where each unit is along the way, and how far it strays from the path
- what ground the units sweep
- whether a hitch folds too far, and where
- whether the units clear the curbs, walls and posts around them

## Follow a path
These commands make a project and add the package to it. Put the path of this folder in place of DIR.
```sh
stet new truck tool empty
cd truck
stet add DIR scope/tow
```
Save this program as src/main.stet, and run it with `stet run src/main.stet`. It takes a truck round a
street corner, past a post and a wall. Its lengths are in meters.
```stet
import scope/tow { Options, Unit, line, point, post, rectangle }

fn main() {
  // The leader is the middle of the tractor's front axle, so the first limit is the steering lock.
  tractor = Unit {
    axle_distance: 3.8,
    hitch_offset: -0.6,
    outline: rectangle(front: 5.2, rear: 0.8, width: 2.5),
    turning_limit: 45.0.to_radians(),
  }

  trailer = Unit {
    axle_distance: 7.7,
    outline: rectangle(front: 9.3, rear: 4.3, width: 2.55),
    turning_limit: 60.0.to_radians(),
  }

  // A street corner, which is taken to the left with a radius of 12 m.
  path = [point(0.0, 0.0), point(32.0, 0.0), point(32.0, 42.0)]
  run = tow.follow(path, [tractor, trailer], Options { corner_radius: 12.0 })
  match run.ending {
    :arrived => Console.print("It gets round.")
    :folded(hitch) => Console.print("Hitch {hitch} folds at {run.last_step().leader}.")
  }

  Console.print("The trailer cuts in by {run.stray(1).distance.to_fixed(2)} m.")
  Console.print("The truck sweeps {run.swept().area.to_fixed(0)} square meters.")

  obstacles = [post(point(27.0, 8.0), radius: 0.15), line([point(34.0, 0.0), point(34.0, 40.0)])]
  for contact in run.contacts(obstacles, margin: 0.5) {
    place = contact.step.traveled.to_fixed(1)
    Console.print("Unit {contact.unit} is too near obstacle {contact.obstacle} after {place} m.")
  }

  if run.clearance_of(0, obstacles) is some(nearest) {
    Console.print("The tractor clears them by {nearest.gap.to_fixed(2)} m.")
  }
}
```
It prints these lines:
```
It gets round.
The trailer cuts in by 2.75 m.
The truck sweeps 285 square meters.
Unit 0 is too near obstacle 1 after 36.2 m.
Unit 1 is too near obstacle 0 after 38.9 m.
The tractor clears them by 0.34 m.
```
The *leader* is the point that goes along the path, and the *units* are what it tows, from front to
back. `follow` returns a finished run, and every other answer is a question that you put to that run.
Answers are right to within a *tolerance*, which is 0.01 unless you set another in the `Options`.

From this folder, `stet run demo/street.stet` runs the same example, and
`stet run demo/main.stet > demo.svg` draws four more runs, one of them with a contact.

## What's proved and what's only tested
A run is a list of steps. These things are proved of those steps, allowing for the rounding of floats:
- Every step has exactly one pose for each unit, and no link stretches or shrinks.
- The run starts at the path's first point, and if it arrives, it ends at the last.
- The run stops at the first step in which a hitch is past its limit, and names that hitch.
- A chain that starts aligned on a straight path never leaves it.
- If the corners aren't rounded, the leader keeps to the path, once points that repeat are left out.

That the units move as they should, with no axle slipping sideways, is only tested, against a slow, plain
model. Rounded corners, strays, swept ground, clearance and contacts are only tested too, as is speed.
[The last part of this page](#proofs-and-tests-in-full) says exactly what each proof and test covers.

## Using the package
### The chain
```
hitch 0 (the leader)     axle 0              hitch 1               axle 1
   o----- axle_distance -----|--- hitch_offset ---o--- axle_distance ---|
```
The leader is a point that goes straight from each point of the path to the next. A tractor is unit 0,
with its front axle on the path. The first hitch bends at once by the whole angle of each corner, so
either [round the corners](#rounded-corners), or give a curve as many points, as `arc` does. Lengths are
in any one unit, angles are in radians, and left is from the x axis toward the y axis.

| A `Unit`'s field | What it is | Default |
|-|-|-|
| `axle_distance` | From the hitch that pulls it back to its axle | |
| `hitch_offset` | From its axle back to the next hitch, or negative if that's ahead of the axle | 0 |
| `outline` | Its corners, with the axle at the origin, x forward and y left. It may be concave, or just a line | no body |
| `footprint` | A second outline, for what's near the ground, such as its wheels. It sweeps no ground | none |
| `turning_limit` | How far the hitch that pulls it may bend to either side | free |
| `start_angle` | How far that hitch is bent at the start, positive as in a left turn | 0 |

### The answers
`follow(path, units, options)` returns a `Run`, or fails with a `Problem` that says what's wrong.

| A `Run`'s | What it is |
|-|-|
| `ending` | `:arrived`, or `:folded(n)` for the hitch that pulls unit n |
| `steps`, `last_step()` | The distance `traveled`, the `leader`, and `poses`, each with a `hitch`, `axle`, `direction` and `hitch_angle` |
| `track(unit)` | Where its axle was at each step |
| `stray(unit)` | The greatest `distance` from its axle to its own stretch of the path, and where that was |
| `swept_by(unit)`, `swept()` | The `Ground` that it, or the whole chain, passed over, with `outlines`, `holes`, `area` and `covers(point)` |
| `clearance(obstacles)`, `clearance_of(unit, obstacles)` | The `Encounter` with the least gap, for the whole chain or one unit, or none if nothing can meet |
| `contacts(obstacles, margin)` | The first `Encounter` with each obstacle that a unit comes within the margin of, which is 0 by default |

### Obstacles
Obstacles are put to a finished run, so they never stop or change it.

| An `Obstacle` | What it is |
|-|-|
| `post(center, radius)` | A disc. The radius is 0 by default |
| `line(points)` | A wall or a curb, of two or more points. It has no thickness and no inside, even if it closes |
| `block(corners)` | A solid polygon of three or more corners, either way round. It may be concave |

Give any of them `is_low: true` if a body may overhang it. It then meets only a unit's footprint, or
its outline if it has no footprint. Any other obstacle meets both, and a unit with neither meets nothing.

| An `Encounter`'s | What it is |
|-|-|
| `unit`, `obstacle` | Their positions in their lists |
| `gap` | The least distance between them. It's 0 if they touch or overlap, or one is inside the other |
| `on_unit`, `on_obstacle` | A nearest point on each |
| `step` | The whole chain at that moment, as a `Step`, though it may fall between the run's steps |

## Finer rules and limits
[NOTES.md](NOTES.md) has the rules that must always hold, and a few smaller ones that aren't here.

### Repeats and half turns
The pieces of a path needn't meet exactly. The first point is kept, and each later one that's no
further than a quarter of the tolerance from the last point kept is a *repeat*, and is left out. If the
path's last point is a repeat, it takes the place of the point that it repeats. The run, its distances
and its strays are those of the points that remain, and a path is refused if only one does. A larger
step is a real corner, which can fold the first hitch, so a noisier path needs a larger tolerance.

The leader never reverses, so a path that doubles back is a half turn, which folds the first hitch if
its limit is under pi. A free hitch is then pushed straight back, and may swing round from rounding
alone.

### Rounded corners
With `Options { corner_radius }` above 0, the leader leaves each leg before its corner, goes along the
circular arc of that radius that's tangent to both legs, and joins the next leg. The radius is 0 by
default, which leaves the corners sharp. The first and last points stay where they are, even if the
path closes. Repeats, and points in line, aren't corners.

The run and every question about it go by this rounded path. Answers are those of the true arcs, within
the tolerance. Hitch angles may be off by 0.01 radians, and distances traveled by the tolerance for each
arc begun.

A leg needs room for the arcs at both its ends, and a right angle takes one radius of it. The arcs may
use it up exactly, within rounding. Otherwise the path is refused, since a tighter turn than you asked
for would mislead. No leg is long enough for a half turn.

| A `Problem` | What's wrong |
|-|-|
| `:leg_too_short(n)` | The first leg that's too short starts at position n of the path as you gave it |
| `:bad_corner_radius` | The radius is negative, not finite or beyond 1e20 |

### Thinning
Surveyed points are never quite in line, so if a path has no room as it's given, it's *thinned* and tried
again. From each point that stays, the leg goes on to the furthest point that it can, while it passes
those between **in order and within a quarter of the tolerance**, and they're left out. A leg that
overshoots a bend is then ended at the bend, if the same holds. So the first and last points stay, and so
does one where the path doubles back. Repeats are left out before this, by their own rule. The run and
every question about it go by the points that stay, and if a leg between those is too short, the path is
refused.

That copes with points that are each off by up to an eighth of the tolerance, as millimeters are by
default. **A noisier path needs a larger tolerance.** The points can't always show where a corner is,
so a noisy path may also be refused if it has hardly any room to spare, if it wanders by about a quarter
of the tolerance just before a corner, or if a corner is left out as a repeat, which takes points that
are under half the tolerance apart. About one street in ten is refused for that, if it has a point every
1 to 3 mm and is rounded to millimeters. Thinning doesn't see repeats, so a repeat of a point that it
leaves out may be half the tolerance from its leg.

### Accuracy
Steps are short in turns and long on straights, so that joining them with straight lines stays within
`Options { tolerance }` of the true motion. That's 0.01 by default. Strays and swept ground are as
accurate. A hitch that passes its limit by less than 0.001 radians, and comes back before the next
step, may be missed. Where the true motion magnifies small differences, as when a trailer is pushed
backward, it magnifies these errors too.

### Strays
At each moment, the middle of an axle is measured to the nearest point of its own stretch of the path:
- A unit's *reach* is the length of all the links from the leader to its axle: the axle distances, and
  the hitch offsets without their signs.
- Its stretch ends at the leader, and begins three reaches earlier, measured along the path.
- If its axle would be ahead of the leader in an aligned chain, the stretch also goes on past the
  leader, by three times that lead.
- Where a stretch passes either end of the path, the path is taken to go straight on.

The stray is the greatest such distance in the run, between steps too. A pass that's inside the
stretch still counts, so where the path comes back on itself within three reaches, as in a tight loop
or a hairpin, the stray may be less than the cut.

### Clearance and contacts
Every moment counts, from the start to where the run arrived or folded. The clearance is right to
within the tolerance, and of moments that are as near, any may be given.

Contacts err on the safe side. One is never later than the first moment when the true gap is at most
the margin, and at its moment the true gap is at most the margin plus the tolerance. So a contact's
`gap` is usually a little over the margin. If the clearance is at most the margin, there's a contact.
Contacts are in order of the distance traveled, and ties go to the earlier obstacle and to the frontmost
unit. Where the motion magnifies errors, it magnifies these too.

A question fails with a `Problem` that names the first bad obstacle: one with too few points, a twisted
block, a negative radius, or a number that isn't finite or is beyond 1e10 tolerances. A margin that's
negative or not finite is refused too.

### Time and memory
A step takes under a microsecond for each unit. Swept ground is only worked out when you ask. For a
rectangle it takes 20 to 70 microseconds a step, and several times that where hundreds of passes lie
side by side with gaps between them. Which way a road points makes little difference to the time, the
memory or the number of corners.

The truck in the example takes 1,000 rounded corners in about a tenth of a second.

A question about obstacles takes under a microsecond a step for each unit, and about 5 more each time
that a unit passes an obstacle. On a winding road of 10 km with two walls and 1,000 posts, that's about
a thirtieth of the time that the swept ground takes. A dead straight road has very few steps, so there
the swept ground can be the quicker.

### Input that you don't trust
Set `Options { max_steps }` for input that you don't trust: free hitches far behind short axles whip
about, which takes very many steps. Limit the number of units and of their corners too, since checking
an outline, a footprint or a block can take time and memory as the square of its corners. A run's memory
then goes by its steps and the path's points, whatever the lengths and the corner radius are. A stray
may look at each point for each step, if the unit's stretch has many passes on top of each other.

## Working on the package
| Where | What's there |
|-|-|
| tow.stet | Everything that a user calls, and the claims about a run |
| motion/ | The leader's way, which starts in way.stet, and the chain's steps, which start in drive.stet |
| measure/, obstacles/ | Strays and swept ground, and clearance and contacts |
| geometry/ | Segments, polygons and the grid. error_budget.stet adds up the errors in swept ground |
| NAME.tests, beside NAME.stet | The tests of that one module |
| tests/ | Tests of the whole package, with a file for each subject, and their models and scenes |
| test/ | Scripts that run an optimized build on large or hostile input, and time it |

`stet test` runs every .tests file, but not the scripts. A test's clock is simulated, so a check of
speed has to be a script, and Stet looks for those in test/. A change has to pass
`stet prove --thorough` and then `stet test --thorough --scripts`, which runs both kinds.

## Proofs and tests in full
### What's proved
The proofs are about a run's steps. That the motion is true, and that strays, swept ground and gaps are
right, is [only tested](#whats-only-tested). Below, *on* and *at* allow for rounding, of 1e-13 of the
scene's size. That size is about the path's largest coordinate plus the length of the chain.

For every run that `follow` returns:
- **Poses.** Every step has exactly one pose for each unit, and every hitch and axle is finite.
- **Links.** Their lengths are constant within rounding. The first hitch is on the leader, each
  direction has a length of 1, and each axle and hitch is its given distance behind the one before it,
  along that unit's direction.
- **The start.** The first step is at the path's first point, with each hitch at its `start_angle`.
- **The end.** `:arrived` means that the leader is at the path's last point.
- **Hitch angles between units.** Each is the angle from its unit's direction to that of the unit ahead,
  within rounding and apart from whole turns.
- **Folds.** No step but the last has a hitch angle past its limit. The ending is `:folded` exactly when
  the last has one, and names the frontmost such hitch.
- **Straight paths.** A chain that starts aligned stays on a straight path, whatever the corner radius.
  Every hitch angle is exactly 0, each unit points along the path, and each axle is in line with the
  leader, at the distance that its links add up to. Each link may add its own rounding. A path is
  straight if, once repeats are left out, each point is on the way from the first to any later one.

These rules are proved **only for a corner radius of 0**. With any other radius, all that the leader
does between the start and the end is only tested, and so is the angle that hitch 0 folds by.
- **Repeats.** The leader goes by just the points that remain, by [the rule for repeats](#repeats-and-half-turns).
- **The path.** The leader's legs join those points in order, and any point that they skip is on a leg.
  At each step the leader is on a leg, and `traveled` is how far along the legs that is. It never goes
  back, and has a step at the start of each leg it reaches. If it arrives, it has gone along every leg.
- **Hitch 0's angle** is the angle from unit 0's direction to that of the leader's leg, within rounding
  and apart from whole turns.

Strays are measured from a copy of the path that has at most one piece for each straight and each arc,
and two more, however long those are. Time and memory are otherwise only tested.

For questions about obstacles:
- **The chain** in a clearance or a contact has exactly one pose for each unit, with the links as above,
  so long as its numbers are finite. That they are is only tested.
- **Other obstacles.** An obstacle has at most one contact. The other obstacles don't change whether it
  has one, or that contact's unit and chain. That no contact is missed or late is only tested.

### What's checked at run time
The proofs rely on three facts that are checked whenever the chain is placed: that the leader's
direction has a length of 1, that each hitch angle's cosine and sine make a direction of length 1, and,
on a rounded path, that the leader's coordinates at each step are within 1e21. If any of these failed,
the call would panic. No input is known to cause that.

Each leg that thinning makes is checked on every call, for passing the corners that it leaves out in
order and near enough. If it didn't, they would stay. It's proved that the corners it picks include the
first and last, and pass that check. That the check is right, that the leader goes by those corners, and
that as many are left out as should be, is only tested.

### What's only tested
The proofs say nothing of how hitch angles change from step to step in a turn, or that `follow`
returns at all. These are tested:
- That the poses are the true motion, with no axle slipping sideways, and that a fold is found where
  it really happens. These are compared with a slow, plain model on generated paths and chains.
- Rounded corners, against known answers, and against the model on true arcs: the leader's place, the
  distance traveled, the poses, hitch angles, folds, strays, swept ground, clearance and contacts. Also
  which paths are refused and which leg is named, that arcs may use up a leg, and tiny and vast radii.
- That a street with room is followed if its noise is an eighth of the tolerance, that no point of a
  wandering road is over a quarter of the tolerance off the leader's way, and that a step back stays.
- That a free hitch's angle leaves out whole turns, and that one with a limit counts them. Also
  that a half turn folds the first hitch, however the scene is turned or mirrored.
- The scene's size, and the distance from a point to a leg, which the proofs about the path rely on.
  Also that a path which doubles back along its own line keeps its turning point.
- That repeats after any kept point but the last change no answer, that every point given is within
  half the tolerance of one that remains, and that what remains of a straight path is straight.
- Strays and swept ground, against known answers, and against the model on runs that arrive and on
  runs that fold. Also that a stray doesn't depend on the units behind or on path outside the stretch,
  and that aligned units on a straight path have none. Also that only cracks are closed, and no wider
  holes, that a thin outline's ground is in one piece, and that a slanted road's ground is as quick and
  has about as few corners as one along an axis.
- Clearance and contacts, against known answers, and against the model on runs that arrive and on runs
  that fold: that no contact is missed or late, even where the model only grazes the margin, that none
  is too early, and that the chain and the nearest points are right. Also the order of contacts and their
  ties, what a low obstacle meets, and that there's a contact at a margin of the clearance.
- That a footprint sweeps no ground, and moves no stray or last pose by more than the tolerance.
- That good input is accepted, that bad input is refused and doesn't panic, and that a run keeps to
  `max_steps`. Also that a run of a few steps, and its strays, take about as long with any corner radius.
