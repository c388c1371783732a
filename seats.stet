// Arranges an exact number of equal seats in a half circle, a horseshoe or a ring, and gives each
// group a wedge of them.
//
// Positions are as on a screen or in SVG: the hall's center is at (0, 0), x grows to the right and
// y grows downward. Angles are in degrees, clockwise from straight up, so a half circle runs
// from -90 on the left to 90 on the right. Lengths are in whatever unit the hall's radius is.

pub module

part laws, layout/proofs/seats

import ./layout/angles { Angle, to_degrees }
import ./layout/capacity { capacity_of }
import ./layout/drawing
import ./layout/floor { SeatSize, drawn_diameter }
import ./layout/plan {
  Plan, are_indexes, asking_plans_no_larger, closed_plan_parts_no_group, no_fewer_rows_are_planned,
  one_group_fits_capacity, refusal_plans_exactly, plan_for,
}
import ./layout/request
import ./layout/sweep { TakenSeat }

pub data Point { x: F64, y: F64 }

// Returns the point at this angle and distance from the hall's center.
pub fn Point.polar(angle: F64, distance: F64) -> Point {
  Point { x: distance * angle.to_radians().sin(), y: -distance * angle.to_radians().cos() }
}

pub data Group {
  name: Text,
  head_count: Int,
  // Puts an aisle between this group and the next, at whatever angle their head counts call for.
  aisle_after: Bool = false,
}

// A straight way from the center to the outer edge, which has the same width all along.
pub data Aisle { angle: F64, width: F64 }

// A circle of floor that no seat may overlap, as for a pillar, a lectern or a wheelchair.
pub data Reserved { center: Point, radius: F64 }

pub data Hall {
  // No part of a seat is further than this from the center.
  radius: F64,
  // The angle that the rows span: 180 for a half circle, more for a horseshoe, and 360 for a ring.
  opening: F64 = 180.0,
  // The radius of the floor that's kept open in the middle, as a fraction of the hall's.
  inner_ratio: F64 = 0.35,
  // The least space between two seats, as a fraction of their diameter.
  gap_ratio: F64 = 0.15,
  // These stay at their angles, so one may run through a group.
  aisles: List<Aisle> = [],
  // The width of the aisles that follow groups. If it's left out, it's a twentieth of the radius.
  group_aisle_width: F64? = none,
  reserved: List<Reserved> = [],
  // Leave this out to get the count that permits the largest seats, or the fewest rows of chairs.
  row_count: Int? = none,
  // The diameter of every seat. Leave this out to get the largest that fit.
  chair_size: F64? = none,
  // From the center of one row of chairs to the next. If it's left out, it's a diameter and a gap.
  row_spacing: F64? = none,
  // Pushes each row's seats together around its middle, and doesn't spread them from end to end.
  close_up: Bool = false,
}

pub data Seat {
  // The index of its group, in the list that was given.
  group: Int,
  // Rows count from 0 at the front, and a row's seats count clockwise from 0.
  row: Int,
  number: Int,
  center: Point,
  // The direction toward the hall's center, from 0 up to 360. SVG's `rotate` takes it as it is.
  facing: F64,
}

pub data Label {
  group: Int,
  // The group's name.
  text: Text,
  // For a label on the wedge: the center of the group's middle seat, so it's never in an aisle.
  anchor: Point,
  // For a label outside the hall: the point on the outer edge behind the wedge, and its angle.
  // With chairs, it's at the back edge of the last row.
  rim: Point,
  angle: F64,
}

pub data Bounds { left: F64, top: F64, right: F64, bottom: F64 }

pub data Layout {
  seat_diameter: F64,
  // The distance from the hall's center to the centers of each row's seats, from front to back.
  row_radii: List<F64>,
  // The first group's seats come first, then the second's, and so on.
  seats: List<Seat>,
  // One for each group that has any seats, in order.
  labels: List<Label>,
  // Where the aisles that follow groups were put, in clockwise order.
  group_aisles: List<Aisle>,
  // The smallest box around the seats.
  bounds: Bounds,
  // The groups that couldn't be seated together, in order. README.md says when there may be any.
  groups_in_pieces: List<Int> = [],
  // Those of `group_aisles` that a reserved place overlaps, as indexes into that list, in order.
  overlapped_aisles: List<Int> = [],
}

// Unless it says otherwise, a number in a case is an index into the list that was given.
pub type Problem =
  | no_seats
  | negative_head_count(Int)
  | too_many_seats
  | bad_radius
  | bad_opening
  | bad_inner_ratio
  | bad_gap_ratio
  | bad_aisle(Int)
  | bad_group_aisle_width
  | bad_reserved(Int)
  | bad_row_count
  | no_room
  | bad_chair_size
  | bad_row_spacing
  | no_chair_size
  // There's depth for this many rows of chairs, and the row count is more.
  | only_depth_for(Int)
  // The groups don't fit on the chairs, but would with only this many of their first people.
  | only_room_for(Int)

Problem is Shown {
  fn text(self) -> Text {
    match self {
      :no_seats => "there's nobody to seat"
      :negative_head_count(index) => "groups[{index}] has a negative head count"
      :too_many_seats => "the head counts add up to more than a list can hold"
      :bad_radius => "the radius has to be finite, and at least 2.3e-308"
      :bad_opening => "the opening has to be more than 0 degrees, and at most 360"
      :bad_inner_ratio => "inner_ratio has to be at least 0, and less than 1"
      :bad_gap_ratio => "gap_ratio has to be finite, and at least 0"
      :bad_aisle(index) =>
        "aisles[{index}] needs an angle within the opening, and a finite width of at least 0"
      :bad_group_aisle_width => "group_aisle_width has to be finite, and at least 0"
      :bad_reserved(index) =>
        "reserved[{index}] needs a radius of at least 0, and has to end within 1.7e308 hall radii"
      :bad_row_count => "row_count has to be at least 1, and at most the number of seats unless there's a chair_size"
      :no_room => "no room was found for the seats, however small they were made"
      :bad_chair_size =>
        "chair_size has to be finite, and at least a hundred-thousandth of the radius"
      :bad_row_spacing => "row_spacing has to be finite, and at least a chair's diameter and a gap"
      :no_chair_size => "a row_spacing, or a question of capacity, needs a chair_size"
      :only_depth_for(rows) => "row_count is too high, since there's depth for {rows} of its rows"
      :only_room_for(people) =>
        "the groups don't fit, since there's room for {people} of their people"
    }
  }
}

// Seats the groups clockwise, in the order given. Each sits together, unless it's listed in the
// layout's `groups_in_pieces`.
pub fn arrange(groups: [Group], hall: Hall) -> Layout fails Problem {
  // Every group gets exactly its head count, and there are no other seats.
  claim if succeeds {
    every index, group in groups {
      result.seats.count(seat => seat.group == index) == group.head_count
    }
  }

  claim if succeeds { result.seats.size == groups.sum(group => group.head_count) }

  // Groups appear in the same order in every row.
  claim if succeeds {
    every a in result.seats {
      every b in result.seats {
        if a.row == b.row and a.number <= b.number { a.group <= b.group }
      }
    }
  }

  // Numbers count clockwise from 0 along each row, and no two people get the same seat.
  claim if succeeds {
    every i, later in result.seats {
      every earlier in result.seats[..i] {
        if earlier.row == later.row {
          earlier.facing < later.facing and earlier.number < later.number
        }
      }
    }
  }

  claim if succeeds {
    every i, seat in result.seats {
      seat.number == result.seats[..i].count(earlier => earlier.row == seat.row)
    }
  }

  // A chair is never shrunk.
  claim if succeeds and hall.chair_size is some(size) { identical(result.seat_diameter, size) }

  // Overlapped aisles are listed in order, and once each.
  claim if succeeds {
    are_indexes(result.overlapped_aisles, result.group_aisles.size)
  }

  // Everything is drawn where the plan has it, so what's claimed of a plan holds of the layout.
  claim if succeeds { shows(result, plan_for(groups, hall), hall) }

  // A request that makes no sense is refused, and the reason that's given is a true one.
  claim if fails Problem(problem) {
    problem is :no_room | :only_room_for(_) or request.has_fault(problem, groups, hall)
  }

  claim if succeeds {
    every problem: Problem { not request.has_fault(problem, groups, hall) }
  }

  claim terminates

  plan = plan_for(groups, hall)
  row_radii = plan.rows.map(row => row.radius * hall.radius)
  seats = plan.seats.map(taken => {
    angle = to_degrees(taken.angle)
    Seat {
      group: taken.group,
      row: taken.row,
      number: taken.number,
      center: Point.polar(angle, row_radii[taken.row]),
      facing: angle + 180.0,
    }
  })

  proof facings_follow_angles(plan.seats)
  width = request.group_aisle_width(hall)
  seat_diameter = hall.chair_size else (plan.seat_kind.diameter() * hall.radius)
  Layout {
    seat_diameter,
    row_radii,
    labels: drawing.labels(groups, seats, hall.radius, rim: plan.rim() * hall.radius),
    group_aisles: plan.group_aisles.map(angle => Aisle { angle: to_degrees(angle), width }),
    bounds: drawing.bounds(seats, seat_diameter),
    groups_in_pieces: plan.groups_in_pieces,
    overlapped_aisles: plan.overlapped_aisles(),
    seats,
  }
}

// Returns the most people that a hall with a chair size seats as one group with no aisle after it,
// in its row count if it has one. That may be 0.
pub fn capacity(hall: Hall) -> Int fails Problem {
  claim terminates

  capacity_of(hall)
}
