// The example in README.md, which street.tests keeps the same as this.

import tow { Options, Unit, line, point, post, rectangle }

fn main() {
  // The leader is the middle of the tractor's front axle, so the first limit is the steering lock.
  tractor = Unit {
    axle_distance: 3.8,
    hitch_offset: -0.6,
    outline: rectangle(front: 5.2, rear: 0.8, width: 2.5),
    turning_limit: 45.0.to_radians(),
  }

  trailer = Unit {
    axle_distance: 7.7,
    outline: rectangle(front: 9.3, rear: 4.3, width: 2.55),
    turning_limit: 60.0.to_radians(),
  }

  // A street corner, which is taken to the left with a radius of 12 m.
  path = [point(0.0, 0.0), point(32.0, 0.0), point(32.0, 42.0)]
  run = tow.follow(path, [tractor, trailer], Options { corner_radius: 12.0 })
  match run.ending {
    :arrived => Console.print("It gets round.")
    :folded(hitch) => Console.print("Hitch {hitch} folds at {run.last_step().leader}.")
  }

  Console.print("The trailer cuts in by {run.stray(1).distance.to_fixed(2)} m.")
  Console.print("The truck sweeps {run.swept().area.to_fixed(0)} square meters.")

  obstacles = [post(point(27.0, 8.0), radius: 0.15), line([point(34.0, 0.0), point(34.0, 40.0)])]
  for contact in run.contacts(obstacles, margin: 0.5) {
    place = contact.step.traveled.to_fixed(1)
    Console.print("Unit {contact.unit} is too near obstacle {contact.obstacle} after {place} m.")
  }

  if run.clearance_of(0, obstacles) is some(nearest) {
    Console.print("The tractor clears them by {nearest.gap.to_fixed(2)} m.")
  }
}
