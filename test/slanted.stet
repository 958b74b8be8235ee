// Has the built package sweep the same ground along the axes and on a slant, which should cost much
// the same.

import tow { Ground, Options, Point, Run, Unit, follow, point, rectangle }
import ../tests/fixtures { path_of, truck }
import ./checks { Wrong, best_of_three, check, check_time, time_of_swept }

// Each try times both runs, so that a busy spell slows them alike.
fn check_time_on_slant(what: Str, slanted: Run, along_axes: Run) {
  excess = best_of_three(() => time_of_swept(slanted) - time_of_swept(along_axes) * 3)
  check_time("{what}, beyond three times as long as along the axes", excess, allowed: 0s)
}

fn check_ground(what: Str, ground: Ground, area: F64, within: F64, corners_under: Int) {
  check("the outlines of {what}", F64(ground.outlines.size), 1.0, 0.0)
  check("the holes of {what}", F64(ground.holes.size), 0.0, 0.0)
  check("the area of {what}", ground.area, area, within)

  corners = ground.outlines[0].size
  if corners >= corners_under {
    fail Wrong {
      what: "the corners of {what}",
      found: F64(corners),
      expected: F64(corners_under - 1),
    }
  }
}

// README.md's trailer, with each side cut into equal pieces.
fn scanned_outline(pieces: Int) -> List<Point> {
  box = truck[1].outline
  List.filled_by(4 * pieces, at => {
    box[at / pieces].mix(box[(at / pieces + 1) % 4], F64(at % pieces) / F64(pieces))
  })
}

const cart = Unit { axle_distance: 2.8, hitch_offset: 0.6, outline: rectangle(2.0, 0.4, 1.5) }

fn scanned_trailer() {
  trailer = [Unit { axle_distance: 7.7, outline: scanned_outline(500) }]
  run = follow(path_of([(0.0, 0.0), (800.0, 610.0)]), trailer)
  check_ground("a scanned trailer", run.swept(), 2600.0, within: 5.0, corners_under: 1000)
  along_axes = follow(path_of([(0.0, 0.0), (1006.0, 0.0)]), trailer)
  check_time_on_slant("a scanned trailer", run, along_axes)
}

fn long_train() {
  (carts, options) = (List.filled(100, cart), Options { corner_radius: 40.0 })
  slanted = path_of([(0.0, 0.0), (2400.0, 1800.0), (600.0, 4200.0), (3000.0, 6000.0)])
  square = path_of([(0.0, 0.0), (3000.0, 0.0), (3000.0, 3000.0), (6000.0, 3000.0)])
  (run, along_axes) = (follow(slanted, carts, options), follow(square, carts, options))
  check_ground("100 carts", run.swept(), 15_110.0, within: 30.0, corners_under: 10_000)
  check_time_on_slant("100 carts", run, along_axes)
}

// Each scene is along the axes, and is timed against itself at other headings.
fn check_any_heading(what: Str, path: [Point], units: [Unit], corner_radius: F64 = 0.0) {
  along_axes = follow(path, units, Options { corner_radius })
  for heading in [0.01, 2.2] {
    turned = path.map(spot => spot.rotate(point(heading.cos(), heading.sin())))
    slanted = follow(turned, units, Options { corner_radius })
    check_time_on_slant("{what} at {heading}", slanted, along_axes)
  }
}

// These all leave many long edges side by side, or on top of each other.
fn other_scenes() {
  scan = scanned_outline(100)
  ribs = List.filled_by(400, at => scan[at] * (1.0 - 0.01 * F64(at % 2)))
  rough = List.filled_by(400, at => scan[at] * (1.0 + 0.0001 * F64(at * at).sin()))
  tines = List.filled_by(2000, at => point(F64((at + 1) / 2 % 2), F64(at / 2) * 0.02))
  comb = tines + [point(-1.0, 19.98), point(-1.0, 0.0)]
  road = path_of([(0.0, 0.0), (8000.0, 0.0)])
  for (what, outline) in [("ribs", ribs), ("a rough scan", rough), ("a comb", comb)] {
    check_any_heading(what, road, [Unit { axle_distance: 7.7, outline }])
  }

  field = List.filled_by(200, at => point(F64((at + 1) / 2 % 2) * 500.0, F64(at / 2) * 3.0))
  check_any_heading("a field", field, [cart], corner_radius: 1.5)
}

fn main() {
  other_scenes()
  long_train()
  scanned_trailer()
}
