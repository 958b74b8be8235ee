test "the tolerance is from 32 to 64 spacings, so padding and cracks keep to their shares of it" {
  tolerance = each(1e-30, 0.01, 0.0156, 1.0 / 64.0, 0.0157, 1.0, 1e20)
  spacing = grid_spacing(tolerance)
  expect 32.0 * spacing <= tolerance < 64.0 * spacing
  expect least_thickness * spacing <= tolerance / 8.0 and widest_crack * spacing <= tolerance / 2.0
}
