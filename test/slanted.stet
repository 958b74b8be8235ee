// Has the built package sweep the same ground along the axes and on a slant, which should cost much
// the same.

import tow { Ground, Options, Point, Run, Unit, follow, point, rectangle }

data Wrong { what: Text, outlines: Int, holes: Int, corners: Int, area: F64 }

data Slow { what: Text, took: Duration, allowed: Duration }

fn time_of_swept(run: Run) -> Duration {
  start = Clock.monotonic()
  _ = run.swept()
  Clock.monotonic() - start
}

// Other scripts run beside this one, so it takes three slow tries in a row to fail.
fn check_time(what: Str, slanted: Run, along_axes: Run) {
  for attempt in 1..=3 {
    (took, allowed) = (time_of_swept(slanted), time_of_swept(along_axes) * 3)
    if took <= allowed { return }
    if attempt == 3 { fail Slow { what, took, allowed } }
  }
}

fn check_ground(what: Str, ground: Ground, area: F64, within: F64, corners_under: Int) {
  (outlines, holes) = (ground.outlines.size, ground.holes.size)
  corners = ground.outlines.sum(outline => outline.size)
  if outlines != 1
      or holes != 0
      or corners >= corners_under
      or not ground.area.is_near(area, within) {
    fail Wrong { what, outlines, holes, corners, area: ground.area }
  }
}

fn path_of(pairs: [(Int, Int)]) -> List<Point> { pairs.map(((x, y)) => point(F64(x), F64(y))) }

// README.md's trailer, with each side cut into equal pieces.
fn scanned_outline(pieces: Int) -> List<Point> {
  box = rectangle(front: 9.3, rear: 4.3, width: 2.55)
  List.filled_by(4 * pieces, at => {
    box[at / pieces].mix(box[(at / pieces + 1) % 4], F64(at % pieces) / F64(pieces))
  })
}

const cart = Unit { axle_distance: 2.8, hitch_offset: 0.6, outline: rectangle(2.0, 0.4, 1.5) }

fn scanned_trailer() {
  trailer = [Unit { axle_distance: 7.7, outline: scanned_outline(500) }]
  run = follow(path_of([(0, 0), (800, 610)]), trailer)
  check_ground("a scanned trailer", run.swept(), 2600.0, within: 5.0, corners_under: 1000)
  check_time("a scanned trailer", run, follow(path_of([(0, 0), (1006, 0)]), trailer))
}

fn long_train() {
  (carts, options) = (List.filled(100, cart), Options { corner_radius: 40.0 })
  run = follow(path_of([(0, 0), (2400, 1800), (600, 4200), (3000, 6000)]), carts, options)
  along_axes = follow(path_of([(0, 0), (3000, 0), (3000, 3000), (6000, 3000)]), carts, options)
  check_ground("100 carts", run.swept(), 15_110.0, within: 30.0, corners_under: 10_000)
  check_time("100 carts", run, along_axes)
}

// Each scene is along the axes, and is timed against itself at other headings.
fn check_any_heading(what: Str, path: [Point], units: [Unit], corner_radius: F64 = 0.0) {
  along_axes = follow(path, units, Options { corner_radius })
  for heading in [0.01, 2.2] {
    turned = path.map(spot => spot.rotate(point(heading.cos(), heading.sin())))
    check_time("{what} at {heading}", follow(turned, units, Options { corner_radius }), along_axes)
  }
}

// These all leave many long edges side by side, or on top of each other.
fn other_scenes() {
  scan = scanned_outline(100)
  ribs = List.filled_by(400, at => scan[at] * (1.0 - 0.01 * F64(at % 2)))
  rough = List.filled_by(400, at => scan[at] * (1.0 + 0.0001 * F64(at * at).sin()))
  tines = List.filled_by(2000, at => point(F64((at + 1) / 2 % 2), F64(at / 2) * 0.02))
  comb = tines + [point(-1.0, 19.98), point(-1.0, 0.0)]
  for (what, outline) in [("ribs", ribs), ("a rough scan", rough), ("a comb", comb)] {
    check_any_heading(what, path_of([(0, 0), (8000, 0)]), [Unit { axle_distance: 7.7, outline }])
  }

  field = List.filled_by(200, at => point(F64((at + 1) / 2 % 2) * 500.0, F64(at / 2) * 3.0))
  check_any_heading("a field", field, [cart], corner_radius: 1.5)
}

fn main() {
  other_scenes()
  long_train()
  scanned_trailer()
}
