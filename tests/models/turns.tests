// Looks for groups that closing up has left stranded, by trying to turn them. It's plain geometry,
// and shares no code with the package.

import seats { Aisle, Hall, Layout, Point, Seat }
import ./rules {
  angle_of, distance, distance_from_ray, groups_in_pieces, rows_are_clear, side_of, step_of,
}

// A turn only counts if it leaves this much of the radius, or of a degree, to spare.
const spare = 1e-6

// Returns an aisle that could be turned with the groups before it or after it, to bring their
// outermost seat nearer 0 degrees, and by how much. It tries each multiple of `stride` degrees.
pub fn better_turn(hall: Hall, layout: Layout, stride: F64) -> (Aisle, F64)? {
  for aisle in layout.group_aisles.filter(each => each.angle < 180.0) {
    for side in [-1.0, 1.0] {
      angles = layout.seats
        .map(seat => angle_of(seat.center))
        .filter(angle => (angle - aisle.angle) * side > 0.0)

      // Any further than this, and the seat at their other end would be as far out.
      limit = -((angles.min() else 0.0) + (angles.max() else 0.0))
      var by = stride * limit.sign()
      while by.abs() < limit.abs() - spare {
        if may_turn(aisle, side, by, hall, layout) { return (aisle, by) }
        by += stride * limit.sign()
      }
    }
  }

  none
}

fn may_turn(aisle: Aisle, side: F64, by: F64, hall: Hall, layout: Layout) -> Bool {
  var seats = List<Seat>()
  for seat in layout.seats {
    angle = angle_of(seat.center)
    if (angle - aisle.angle) * side > 0.0 {
      if not has_floor(seat, angle + by, hall, layout) { return false }
      seats.push(Seat { ..seat, center: Point.polar(angle + by, layout.row_radii[seat.row]) })
    } else {
      if (angle - aisle.angle - by) * side > 0.0 { return false }
      if not clears(Aisle { ..aisle, angle: aisle.angle + by }, seat, angle, hall, layout) {
        return false
      }

      seats.push(seat)
    }
  }

  group_aisles = layout.group_aisles.map(other => {
    is_turned = other.angle < 180.0 and (other.angle - aisle.angle) * side >= 0.0
    if is_turned { Aisle { ..other, angle: other.angle + by } } else { other }
  })

  pieces = groups_in_pieces(hall, Layout { ..layout, seats, group_aisles })
  seats.is_sorted_by(seat => side_of(seat, hall.aisles))
    and (not rows_are_clear(hall, layout)
      or pieces.all(group => layout.groups_in_pieces.has(group)))
}

// The seat may be at this angle, as far as the walls, the fixed aisles and the places go. The ends
// of a row leave room for an aisle that follows a group, even at the far wall.
fn has_floor(seat: Seat, angle: F64, hall: Hall, layout: Layout) -> Bool {
  (radius, seat_radius) = (layout.row_radii[seat.row], layout.seat_diameter / 2.0)
  center = Point.polar(angle, radius)
  near_wall = hall.opening / 2.0 * (if angle < 0.0 { -1.0 } else { 1.0 })
  far_aisle = Aisle { ..layout.group_aisles[0], angle: -near_wall }
  angle.abs() < min(hall.opening, 360.0 - step_of(seat, hall, layout)) / 2.0 - spare
    and distance_from_ray(center, near_wall) > seat_radius + spare * hall.radius
    and (hall.opening / 2.0 + angle.abs() < 180.0 or clears(far_aisle, seat, angle, hall, layout))
    and hall.aisles.all(aisle => clears(aisle, seat, angle, hall, layout))
    and hall.reserved.all(place => {
      reach = place.radius + seat_radius + spare * hall.radius
      (place.center.x.hypot(place.center.y) - radius).abs() > reach
        or (distance(center, place.center) > reach
          and is_half_a_step(angle, angle_of(place.center), seat, hall, layout))
    })
}

fn clears(aisle: Aisle, seat: Seat, angle: F64, hall: Hall, layout: Layout) -> Bool {
  reach = (aisle.width + layout.seat_diameter) / 2.0 + spare * hall.radius
  layout.row_radii[seat.row] > reach
    and distance_from_ray(Point.polar(angle, layout.row_radii[seat.row]), aisle.angle) > reach
    and is_half_a_step(angle, aisle.angle, seat, hall, layout)
}

// Seats keep this far from the middle of even a thin obstacle.
fn is_half_a_step(angle: F64, obstacle: F64, seat: Seat, hall: Hall, layout: Layout) -> Bool {
  apart = (angle - obstacle).abs()
  min(apart, 360.0 - apart) > step_of(seat, hall, layout) / 2.0 + spare
}
