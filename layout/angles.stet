// Angles are whole numbers of ticks, so that packing seats along a row is exact arithmetic. They
// run clockwise, and 0 points from the center to the middle of the rows.

pub const ticks_per_degree = 1_000_000_000
pub const half_turn = 180 * ticks_per_degree
pub const full_turn = 360 * ticks_per_degree

pub type Angle = Int where -half_turn <= it <= half_turn

// The smallest angle that's allowed between the centers of two seats in a row.
pub type Step = Int where 1 <= it <= full_turn

// How far the center of a seat has to stay from something. At a half turn, it rules out a whole
// row.
pub type Margin = Int where 1 <= it <= half_turn

pub fn to_degrees(angle: Angle) -> F64 { F64(angle) / F64(ticks_per_degree) }

// Returns the angle between two directions, the shorter way around.
pub fn separation(a: Angle, b: Angle) -> Int { min((a - b).abs(), full_turn - (a - b).abs()) }

// Returns none for an angle beyond a half turn in either direction. It rounds toward 0.
pub fn from_degrees(degrees: F64) -> Angle? {
  (degrees * F64(ticks_per_degree)).to_int(-half_turn, half_turn)
}

// Returns the angle that takes a point at this radius `distance` away from a ray out of the center.
// It's rounded up, so that rounding never brings two things closer.
pub fn margin_from_ray(distance: F64, radius: F64) -> Margin {
  if distance >= radius { return half_turn }

  ticks = (distance / radius).asin().to_degrees() * F64(ticks_per_degree)
  1 + (ticks.to_int(0, half_turn - 1) else panic("an arcsine is at most a quarter turn"))
}

// Returns the angle that takes a point at this radius `distance` away from another point, which is
// at `other_radius`. Returns none if the two are always that far apart.
pub fn margin_from_point(distance: F64, radius: F64, other_radius: F64) -> Margin? {
  nearest = (radius - other_radius).abs()
  if distance <= nearest { return none }
  if distance >= radius + other_radius { return half_turn }

  // This is the law of cosines, in its half-angle form, which stays accurate at small angles.
  across = (distance - nearest).sqrt() * (distance + nearest).sqrt()
  min(2 * margin_from_ray(across / 2.0, radius.sqrt() * other_radius.sqrt()), half_turn)
}
