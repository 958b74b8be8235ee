import vectors { vec2 }
import ../geometry/rings { ring_of }

fn diamond(radius: Int) -> Ring {
  ring_of([(radius, 0), (0, radius), (-radius, 0), (0, -radius)])
}

test "a hole is taken out of the ground, and an island in it is put back" {
  ground = ground_of([diamond(12), diamond(8).reversed(), diamond(4)], 0.5)
  expect ground.area == 72.0 - 32.0 + 8.0

  // Each spot is level with corners of all three polygons.
  covered = [-7.0, -5.0, -3.0, 0.0, 3.0, 5.0, 7.0].filter(x => ground.covers(vec2(x, 0.0)))
  expect covered == [-5.0, 0.0, 5.0]
}
