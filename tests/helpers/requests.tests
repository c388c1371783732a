// The halls and the groups that several files of tests ask for.

import seats { Aisle, Group, Hall, Point, Reserved }

// Its six rows hold 12, 18, 24, 30, 36 and 42.
pub const room = Hall { radius: 8.0, inner_ratio: 0.25, chair_size: 0.5, row_spacing: 1.1 }

pub const closed_room = Hall { ..room, close_up: true }

pub const stage = Reserved { center: Point { x: 0.0, y: 0.0 }, radius: 4.0 }

pub const cluttered_room = Hall {
  ..room,
  aisles: [Aisle { angle: 0.0, width: 1.2 }],
  reserved: [Reserved { center: Point { x: 3.0, y: -4.0 }, radius: 0.4 }],
}

pub const arena = Hall { ..room, radius: 200.0, opening: 360.0, row_spacing: 0.8 }

pub fn groups_of(head_counts: [Int]) -> List<Group> {
  head_counts.map(head_count => Group { name: "of {head_count}", head_count })
}

pub fn choir() -> List<Group> { groups_of([26, 22, 15, 17]) }

// Every group asks for an aisle after it, even the last.
pub fn aisle_after_each(head_counts: [Int]) -> List<Group> {
  groups_of(head_counts).map(group => Group { ..group, aisle_after: true })
}

// The same, except that the last group doesn't.
pub fn aisles_between(head_counts: [Int]) -> List<Group> {
  var groups = aisle_after_each(head_counts)
  groups[head_counts.size - 1].aisle_after = false
  groups
}

pub fn place_at(angle: F64, distance: F64, radius: F64) -> Reserved {
  Reserved { center: Point.polar(angle, distance), radius }
}
