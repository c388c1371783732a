// The proofs take a margin on trust, since they can't follow an arcsine. So these tests measure
// each one with plain geometry, at lengths from a trillionth of the hall's radius up to all of it.

type Digits = Int where 1 <= it <= 1000
type Scale = Int where 0 <= it <= 9

data Length { digits: Digits, scale: Scale }

fn Length.value(self) -> F64 { F64(@digits) / 1000.0 / F64(10.pow(@scale)) }

// Returns the distance between two points that are this many ticks apart, at these radii.
fn distance_between(radius: F64, other_radius: F64, ticks: Int) -> F64 {
  angle = (F64(ticks) / 1e9).to_radians()
  (radius * angle.sin()).hypot(radius - other_radius - 2.0 * radius * (angle / 2.0).sin().powi(2))
}

// Past a quarter turn, the nearest point of a ray is the center.
fn distance_from_ray(radius: F64, ticks: Int) -> F64 {
  radius * (min(F64(ticks) / 1e9, 90.0)).to_radians().sin()
}

// Measuring rounds too. A seat is drawn smaller than its room by a thousand times as much.
const rounding = 1e-15

test "a margin from a ray is enough, and two ticks less isn't" (wanted: Length, row: Length) {
  (distance, radius) = (wanted.value(), row.value())
  margin = margin_from_ray(distance, radius)
  if distance >= radius {
    expect margin == half_turn
  } else {
    expect distance_from_ray(radius, margin) >= distance * (1.0 - rounding)
    expect distance_from_ray(radius, margin - 2) <= distance * (1.0 + rounding)
  }
}

test "a margin from a point is enough, and four ticks less isn't" (
  lengths: [Length; 2],
  share: Digits,
) {
  (radius, other) = (lengths[0].value(), lengths[1].value())
  (nearest, furthest) = ((radius - other).abs(), radius + other)
  expect margin_from_point(nearest, radius, other) is none
  expect margin_from_point(furthest, radius, other) == half_turn

  distance = nearest + (furthest - nearest) * F64(share) / 1001.0
  margin = margin_from_point(distance, radius, other) else panic("it's beyond the nearest")
  expect distance_between(radius, other, margin) >= distance * (1.0 - rounding)
  expect distance_between(radius, other, margin - 4) <= distance * (1.0 + rounding)
}

expect separation(-10, 20) == 30
expect separation(half_turn - 10, 20 - half_turn) == 30
