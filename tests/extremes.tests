// Input whose numbers are of wildly different sizes, and whose shapes are often degenerate.
import tow { Options, Point, Unit, block, follow, line, point, post }
import ../motion/input { extent_of }

type Digit = Int where -3 <= it <= 3
type Exponent = Int where -19 <= it <= 19

data Number { digit: Digit, exponent: Exponent }

data OddUnit {
  length: Exponent,
  offset: Number,
  outline: List<[Digit; 2]>,
  body_size: Exponent,
  start: Digit,
}

fn Number.value(self) -> F64 { F64(@digit) * 10.0.powi(@exponent) }

fn scaled(digits: [[Digit; 2]], exponent: Exponent) -> List<Point> {
  digits.map(pair => point(F64(pair[0]), F64(pair[1])) * 10.0.powi(exponent))
}

fn OddUnit.to_unit(self) -> Unit {
  Unit {
    axle_distance: 10.0.powi(@length),
    hitch_offset: @offset.value(),
    outline: scaled(@outline.first_items(4), @body_size),
    start_angle: F64(@start),
  }
}

test "any chain is either refused or gives finite answers" (
  corners: [[Digit; 2]; 3],
  size: Exponent,
  odd: [OddUnit; 2],
  fineness: Digit,
) {
  expect_finite_answers(scaled(corners, size), odd.map(unit => unit.to_unit()), fineness)
}

// From a radius that underflows to one that's the size of the path.
type Smallness = Int where 0 <= it <= 330

test "any chain, with any corner radius, is either refused or gives finite answers" (
  corners: [[Digit; 2]; 4],
  size: Exponent,
  odd: [OddUnit; 2],
  fineness: Digit,
  smallness: Smallness,
) {
  radius = 10.0.powi(size) * 0.1.powi(smallness)
  expect_finite_answers(scaled(corners, size), odd.map(unit => unit.to_unit()), fineness, radius)
}

fn expect_finite_answers(path: [Point], units: [Unit], fineness: Digit, corner_radius: F64 = 0.0) {
  // The tolerance ranges from the finest that's allowed to about the size of the whole scene.
  tolerance = min(extent_of(path, units) * 1e-10 * 50.0.powi(fineness + 3), 1e20)
  run = follow(path, units, Options { tolerance, max_steps: 300, corner_radius }) catch problem {
    if corner_radius > 0.0 and problem is :leg_too_short(_) { return }
    expect problem is :path_has_no_length
      | :twisted_outline(_)
      | :too_many_steps(_)
      | :too_abrupt(_)
    return
  }

  expect run.steps.all(step => step.poses.all(pose => pose.axle.is_finite()))
  expect run.stray(0).distance.is_finite() and run.stray(1).distance.is_finite()
  expect 0.0 <= run.swept().area < F64.infinity()

  obstacles = [post(path[1], tolerance), line(path), block(path[..3].map(corner => corner / 3.0))]
  if run.clearance(obstacles) is some(clearance) {
    contacts = run.contacts(obstacles, clearance.gap)
    expect contacts.any(contact => contact.obstacle == clearance.obstacle)
    for found in contacts + [clearance] {
      expect 0.0 <= found.gap <= clearance.gap + tolerance
      expect found.on_unit.is_finite() and found.on_obstacle.is_finite()
      expect found.step.poses.all(pose => pose.axle.is_finite())
    }
  } else {
    expect units.all(unit => unit.outline.is_empty())
  }
}
