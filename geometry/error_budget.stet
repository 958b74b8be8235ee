// What keeps swept ground within the tolerance.
//
// The ground is worked out on a grid, and the tolerance is at least 32 of its spacings. At worst,
// this is how many of those each thing moves the ground's edge by:
//
//   Joining steps with straight lines, a quarter of the tolerance     8     in or out
//   Rounding a few moves to the grid, merging and turning them back   3     in or out
//   Padding a part of an outline to `least_thickness`                 4     out
//   Each level of unions, from snapping edges                         1     in or out
//   Each level of unions, from filling dents up to `deepest_dent`     1.5   out
//   Closing a hole that's narrower than `widest_crack`, half of that  8     out
//
// So the edge is in by at most 11 plus 1 for each level, which allows 21 levels. It's out by at
// most 15 plus 2.5 for each level, which allows 6, or 3 where a crack is closed. Each level merges
// four times as many moves or units, so a truck's run of 1,000 steps has 5.
//
// A larger run could be out by more than the tolerance, if all the worst cases fell in one place.
// That they don't is only tested, and the edge is usually within a quarter of the tolerance.

// The tolerance is at least 2 to this power in spacings, and under twice that.
const fineness = 5

// These three are in grid spacings.

// Dots that were rounded from one line lie in a band that's up to 1.42 wide.
pub const deepest_dent = 1.5

// It's at most an eighth of the tolerance.
pub const least_thickness = 4.0

// It's at most half the tolerance.
pub const widest_crack = 16.0

// It's a power of two, so that scaling by it is exact.
pub fn grid_spacing(tolerance: F64) -> F64 {
  // The tolerance is at least 2^exponent, and under twice that.
  exponent = tolerance.frexp().1 - 1
  1.0.ldexp(exponent - fineness)
}
