// Why a run, or a question about it, was refused.

// A float can't hold the products of lengths that are far outside this range.
pub const longest = 1e20
pub const shortest = 1e-20

// Each Int but that of `too_many_steps` is a position in the path, the units or the obstacles.
pub type Problem =
  | bad_point(Int)
  | path_has_no_length
  | bad_axle_distance(Int)
  | bad_hitch_offset(Int)
  | bad_outline(Int)
  | twisted_outline(Int)
  | bad_footprint(Int)
  | twisted_footprint(Int)
  | bad_turning_limit(Int)
  | bad_start_angle(Int)
  // Holds the finest tolerance that this path and chain allow.
  | bad_tolerance(F64)
  | bad_corner_radius
  // Holds the position of the point that the leg starts at.
  | leg_too_short(Int)
  // Holds how far the leader had gone.
  | too_abrupt(F64)
  | too_many_steps(Int)
  | too_few_points(Int)
  | twisted_block(Int)
  | negative_radius(Int)
  | obstacle_out_of_range(Int)
  | bad_margin

Problem is Shown {
  fn text(self) -> Text {
    match self {
      :bad_point(index) => "point {index} of the path needs coordinates within {longest} of 0"
      :path_has_no_length =>
        "the path needs two different points, over a quarter of the tolerance apart"
      :bad_axle_distance(unit) => "unit {unit} needs an axle distance from {shortest} to {longest}"
      :bad_hitch_offset(unit) => "unit {unit} needs a hitch offset within {longest} of 0"
      :bad_outline(unit) => "unit {unit} needs an outline within {longest} of its axle"
      :twisted_outline(unit) => "unit {unit} has an outline that crosses itself"
      :bad_footprint(unit) => "unit {unit} needs a footprint within {longest} of its axle"
      :twisted_footprint(unit) => "unit {unit} has a footprint that crosses itself"
      :bad_turning_limit(unit) => "unit {unit} needs a turning limit from 0 to pi radians"
      :bad_start_angle(unit) => "unit {unit} needs a start angle from -pi to pi radians"
      :bad_tolerance(finest) => "the tolerance has to be from {finest} to {longest}"
      :bad_corner_radius => "the corner radius has to be from 0 to {longest}"
      :leg_too_short(index) =>
        "the leg that starts at point {index} of the path is too short for the corner radius"
      :too_abrupt(traveled) => "the chain swings too abruptly to follow, {traveled} along the path"
      :too_many_steps(max_steps) => "the run needs more than max_steps, which is {max_steps}"
      :too_few_points(obstacle) =>
        "obstacle {obstacle} needs two points for a line, or three for a block"
      :twisted_block(obstacle) => "obstacle {obstacle} is a block that crosses itself"
      :negative_radius(obstacle) => "obstacle {obstacle} needs a radius of 0 or more"
      :obstacle_out_of_range(obstacle) =>
        "obstacle {obstacle} needs numbers within 1e10 tolerances of 0"
      :bad_margin => "the margin has to be a finite number, and 0 or more"
    }
  }
}
