// The ground of long straights, whichever way they point.
import math { pi }
import random
import tow { Options, Point, Unit, follow, point, rectangle }
import ../geometry/segment { Segment }
import ./fixtures { spread }
import ./model
import ./scenes { between, van }

type Body = plain | scanned | ribbed | rough | oval

// Each is 2 wide.
fn Body.outline(self, edit rng: random.Rng) -> List<Point> {
  box = rectangle(front: 3.0, rear: 1.0, width: 2.0)
  if self == :plain { return box }

  List.filled_by(120, at => {
    spot = box[at / 30].mix(box[(at / 30 + 1) % 4], F64(at % 30) / 30.0)
    match self {
      :plain | :scanned => spot
      :ribbed => spot * (1.0 - 0.01 * F64(at % 2))
      :rough => spot * (1.0 - 0.0002 * rng.float())
      :oval => model.toward(F64(at) * pi / 60.0).times(point(2.0, 1.0))
    }
  })
}

test "beside any long straight, the ground's edge is true and has few corners" (
  seed: u64,
  body: Body,
) {
  set_time_limit(120s)
  var rng = random.new(seed), path: List<Point> = [point(0.0, 0.0)]
  var heading = between(edit rng, -pi, pi)
  for _ in 0..rng.between(1, 2) {
    path.push(path[path.size - 1] + model.toward(heading) * between(edit rng, 600.0, 3000.0))
    heading += between(edit rng, -0.3, 0.3)
  }

  unit = Unit { axle_distance: 2.8, hitch_offset: 0.6, outline: body.outline(edit rng) }
  units = List.filled(rng.between(1, if body == :plain { 20 } else { 2 }), unit)
  tolerance = spread(edit rng, 0.005, 0.1)
  ground = follow(path, units, Options { tolerance, corner_radius: 40.0 }).swept()
  expect ground.outlines.size == 1 and ground.holes.is_empty()

  // Every unit is in line by the time that it's 200 from a corner.
  beside = ground.outlines[0].filter(spot => path.all(corner => (spot - corner).length() > 200.0))
  expect beside.size <= 20 * (path.size - 1)
  for at in 1..path.size {
    leg = Segment { start: path[at - 1], end: path[at] }
    for side in [1.0, -1.0] {
      middle = leg.point_at(between(edit rng, 200.0, leg.length() - 200.0))
      outward = leg.direction().perpendicular() * side
      expect ground.covers(middle + outward * (1.0 - tolerance / 4.0))
      expect not ground.covers(middle + outward * (1.0 + tolerance / 4.0))
    }
  }
}

test "however thin an outline is, its ground along slanted straights is one piece" (
  seed: u64,
  is_short: Bool,
) {
  var rng = random.new(seed)
  tolerance = spread(edit rng, 0.005, 0.3)
  width = tolerance * between(edit rng, 0.0, 0.2)
  outline = rectangle(front: if is_short { width } else { 4.0 }, rear: 0.0, width)
  corner = model.toward(between(edit rng, -pi, pi)) * spread(edit rng, 30.0, 3000.0)
  path = [point(0.0, 0.0), corner, corner + corner.rotate(model.toward(rng.float()))]
  run = follow(path, [Unit { axle_distance: 2.8, outline }], Options { tolerance })
  ground = run.swept()
  expect ground.outlines.size == 1 and ground.holes.is_empty()
}

test "dents that are filled for each cart of a long train don't add up to the tolerance" {
  // The grid is at its coarsest at this tolerance. Every axle keeps to the same circle.
  (tolerance, steady) = (1.0 / 64.0, 2.0 * (1.0 / 20.0).asin())
  cart = Unit { axle_distance: 1.0, hitch_offset: 1.0, outline: rectangle(0.5, 0.5, 1.0) }
  carts = List.filled_by(70, at => Unit { ..cart, start_angle: steady / F64(2 - min(at, 1)) })
  path = [(0.0, -20.0), (20.0, -20.0), (20.0, 20.0), (-20.0, 20.0), (-20.0, 0.0)].map(
    ((x, y)) => point(x, y)
  )
  ground = follow(path, carts, Options { tolerance, corner_radius: 20.0 }).swept()
  inside = 399.0.sqrt() - 0.5 - tolerance / 4.0
  expect ground.holes.size == 1
  expect every at in 0..1000 { not ground.covers(model.toward(F64(at)) * inside) }
}

test "a slanted road fits on the grid at the finest tolerance, in the far corner of the scene" {
  end = point(3.1249e8, 3.1249e8)
  run = follow([end - point(60.0, each(60.0, 0.0, -60.0)), end], [van], Options {
    tolerance: 0.0312499,
  })

  expect run.swept().area.is_near(2.0 * (run.last_step().traveled + 5.0), 0.2)
}
