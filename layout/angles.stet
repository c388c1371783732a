// Angles are whole numbers of ticks, so that packing seats along a row is exact arithmetic. They
// run clockwise, and 0 points from the center to the middle of the rows.

pub const ticks_per_degree = 1_000_000_000
pub const half_turn = 180 * ticks_per_degree
pub const full_turn = 360 * ticks_per_degree

pub type Angle = Int where -half_turn <= it <= half_turn

// The smallest angle that's allowed between the centers of two seats in a row.
pub type Step = Int where 1 <= it <= full_turn
