test "one unit follows the textbook tractrix, however long the move" {
  start = each(-3.0, -0.5, 1e-9, 1.5)
  distance = each(1e-6, 0.3, 5.0, 1e6)
  expected = 2.0 * ((start / 2.0).tan() * (-distance / 4.0).exp()).atan()
  end = stride([Unit { axle_distance: 4.0 }], [start], Move { distance }).end
  expect end[0].is_near(expected, 1e-14)
}

test "a straight chain stays exactly straight" {
  unit = Unit { axle_distance: 0.7, hitch_offset: each(-3.0, -0.7, 0.0, 9.0) }
  moved = stride([unit, unit, unit], [0.0, 0.0, 0.0], Move { distance: each(0.0, 0.1, 1e9) })
  expect moved.halfway == [0.0, 0.0, 0.0] and moved.end == [0.0, 0.0, 0.0]
}

test "a hitch behind the axle first swings the next unit the other way" {
  units = [Unit { axle_distance: 2.0, hitch_offset: 1.0 }, Unit { axle_distance: 2.0 }]
  end = stride(units, [0.5, 0.0], Move { distance: 0.01 }).end
  first_turn = 0.5 - end[0]
  second_turn = first_turn - end[1]
  expect first_turn > 0.0 and second_turn.is_near(-first_turn / 2.0, 1e-4)
}

fn last_angle_after(strides: Int, whole: Move) -> F64 {
  unit = Unit { axle_distance: 2.0, hitch_offset: 0.5 }
  var angles: List<F64> = [1.0, -0.4, 0.3]
  for _ in 0..strides {
    angles = stride([unit, unit, unit], angles, whole.part(1.0 / F64(strides))).end
  }

  angles[2]
}

test "halving the strides divides the error by about 16, on an arc too" {
  whole = Move { distance: 4.0, turn: each(0.0, 1.0, -2.0) }
  exact = last_angle_after(2000, whole)
  expect ((last_angle_after(16, whole) - exact) / (last_angle_after(32, whole) - exact)).is_near(
    16.0,
    1.0,
  )
}

test "on a circle, a straight unit settles where its axle points at the center" {
  side = each(1.0, -1.0)
  var angles: List<F64> = [0.0]
  for _ in 0..500 {
    angles =
      stride([Unit { axle_distance: 5.0 }], angles, Move { distance: 0.26, turn: side * 0.02 }).end
  }

  expect angles[0].is_near(side * (5.0 / 13.0).asin(), 1e-7)
}

test "a turn on the spot bends only the first hitch" {
  unit = Unit { axle_distance: 2.0, hitch_offset: 0.5 }
  expect stride([unit, unit], [0.25, 0.5], Move { distance: 0.0, turn: -1.0 }).end == [-0.75, 0.5]
}
