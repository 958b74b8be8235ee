// What both the tests in this folder and the scripts in test/ build their scenes from. It isn't a
// .tests file, since a script can't import one.

import random
import tow { Point, Unit, point, rectangle }

// The one in README.md.
pub const truck: List<Unit> = [
  Unit {
    axle_distance: 3.8,
    hitch_offset: -0.6,
    outline: rectangle(front: 5.2, rear: 0.8, width: 2.5),
    turning_limit: 45.0.to_radians(),
  },
  Unit {
    axle_distance: 7.7,
    outline: rectangle(front: 9.3, rear: 4.3, width: 2.55),
    turning_limit: 60.0.to_radians(),
  },
]

pub fn path_of(pairs: [(F64, F64)]) -> List<Point> { pairs.map(((x, y)) => point(x, y)) }

// Each power of ten in the range is as likely as any other.
pub fn spread(edit rng: random.Rng, low: F64, high: F64) -> F64 {
  low * (high / low).pow(rng.float())
}
