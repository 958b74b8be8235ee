import math { pi }

test "a quarter of a circle ends one radius ahead, and one to the side" {
  side = each(1.0, -1.0)
  quarter = Move { distance: 3.0 * pi, turn: side * pi }.part(0.5)
  expect (quarter.span() - vec2(3.0, side * 3.0)).length() < 1e-14
}

test "a move that hardly turns goes its whole distance" {
  expect Move { distance: 7.0, turn: each(0.0, 5e-324, 1e-300, -1e-20) }.span().x == 7.0
}

test "a move bows out by no more than its bound, and not much less" {
  turn = each(0.01, 1.0, -pi)
  bow = 5.0 * (1.0 - (turn / 2.0).cos())
  expect bow <= Move { distance: 5.0 * turn.abs(), turn }.bow() <= 1.25 * bow
}
