// Works out what a drawing needs besides the seats themselves.

import ../seats { Bounds, Group, Label, Point, Seat }

// The seats have to be in order of their groups. `rim` is how far from the center rim points are.
pub fn labels(groups: [Group], seats: [Seat], radius: F64, rim: F64) -> List<Label> {
  seats.chunks_by(seat => seat.group).map(wedge => label(groups, wedge, radius, rim))
}

// The middle of a wedge is averaged by angle and by row. The mean of its positions wouldn't do,
// since for a wide wedge that's on the open floor.
fn label(groups: [Group], wedge: [Seat], radius: F64, rim: F64) -> Label {
  // Lengths are divided first, since a sum of them could overflow.
  count = F64(wedge.size)
  angle = wedge.sum(seat => seat.facing - 180.0) / count
  depth = wedge.sum(seat => (seat.center.x / radius).hypot(seat.center.y / radius)) / count
  middle = Point.polar(angle, depth)

  nearest = wedge.min_by(
    seat => (seat.center.x / radius - middle.x).hypot(seat.center.y / radius - middle.y)
  ) else panic("a wedge has a seat")

  Label {
    group: nearest.group,
    text: groups[nearest.group].name,
    anchor: nearest.center,
    rim: Point.polar(angle, rim),
    angle,
  }
}

pub fn bounds(seats: [Seat], seat_diameter: F64) -> Bounds {
  var left = F64.infinity(), top = F64.infinity(), right = -F64.infinity(), bottom = -F64.infinity()
  for seat in seats {
    left = min(left, seat.center.x - seat_diameter / 2.0)
    top = min(top, seat.center.y - seat_diameter / 2.0)
    right = max(right, seat.center.x + seat_diameter / 2.0)
    bottom = max(bottom, seat.center.y + seat_diameter / 2.0)
  }

  Bounds { left, top, right, bottom }
}
