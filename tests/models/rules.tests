// Checks a layout against the rules in NOTES.md, from its positions alone. It's plain geometry that
// compares every pair of seats, and shares no code with the package.

import seats { Aisle, Group, Hall, Label, Layout, Point, Reserved, Seat, arrange }

// Arranges the groups, and checks every rule before it returns the layout.
pub fn checked(groups: [Group], hall: Hall) -> Layout {
  layout = checked_allowing_pieces(groups, hall)
  if rows_are_clear(hall, layout) { expect layout.groups_in_pieces == [] }
  layout
}

// The same, except that a group may be in pieces if the layout lists it and README.md allows it.
pub fn checked_allowing_pieces(groups: [Group], hall: Hall) -> Layout {
  layout = arrange(groups, hall)
  for index, group in groups {
    expect layout.seats.count(seat => seat.group == index) == group.head_count
  }

  expect layout.seats.size == groups.sum(group => group.head_count)
  expect layout.seat_diameter > 0.0 and layout.row_radii.is_sorted()
  if hall.row_count is some(row_count) { expect layout.row_radii.size == row_count }
  if hall.chair_size is some(size) { check_chairs(size, hall, layout) }
  for seat in layout.seats { check_seat(seat, hall, layout) }
  check_pairs(hall, layout)
  expect too_ragged(hall, layout) == []
  check_rows(layout)
  check_labels(groups, hall, layout)
  check_bounds(layout)
  for aisle in hall.aisles + layout.group_aisles { check_aisle(aisle, hall, layout) }
  check_group_aisles(groups, hall, layout)
  check_overlapped_aisles(hall, layout)
  expect layout.groups_in_pieces == groups_in_pieces(hall, layout)
  for group in layout.groups_in_pieces { expect may_be_in_pieces(group, hall, layout) }
  layout
}

// No reserved place reaches a row, though one may touch it. Then the hall counts as having nothing
// reserved, here and in the other tests.
pub fn rows_are_clear(hall: Hall, layout: Layout) -> Bool {
  hall.reserved.all(place => {
    reach = place.radius + layout.seat_diameter / 2.0 - rounding(hall)
    away = place.center.x.hypot(place.center.y)
    layout.row_radii.all(radius => (radius - away).abs() >= reach)
  })
}

pub fn distance(a: Point, b: Point) -> F64 { (a.x - b.x).hypot(a.y - b.y) }

pub fn angle_of(point: Point) -> F64 { point.x.atan2(-point.y).to_degrees() }

pub fn distance_from_ray(point: Point, angle: F64) -> F64 {
  (x, y) = (angle.to_radians().sin(), -angle.to_radians().cos())
  along = max(point.x * x + point.y * y, 0.0)
  distance(point, Point { x: along * x, y: along * y })
}

// A chair keeps its exact size, so rounding may take it this far over something that it touches.
fn rounding(hall: Hall) -> F64 {
  if hall.chair_size is none { 0.0 } else { 2e-13 * hall.radius }
}

// A row of chairs may pass the outer edge, or be short of a gap from the next, by this much.
fn allowance(hall: Hall) -> F64 {
  if hall.chair_size is none { 0.0 } else { 1e-9 * hall.radius }
}

fn row_spacing(hall: Hall, layout: Layout) -> F64 {
  hall.row_spacing else (layout.seat_diameter * (1.0 + hall.gap_ratio))
}

fn check_chairs(size: F64, hall: Hall, layout: Layout) {
  expect layout.seat_diameter == size

  front = hall.inner_ratio * hall.radius + size / 2.0
  expect layout.row_radii[0].is_near(front, rounding(hall))
  for row in 1..layout.row_radii.size {
    behind = F64(row) * max(row_spacing(hall, layout), size)
    expect (layout.row_radii[row] - front).is_near(behind, rounding(hall))
  }
}

fn check_seat(seat: Seat, hall: Hall, layout: Layout) {
  seat_radius = layout.seat_diameter / 2.0 - rounding(hall)
  radius = seat.center.x.hypot(seat.center.y)
  expect (radius / layout.row_radii[seat.row]).is_near(1.0, 1e-12)
  expect radius + seat_radius - allowance(hall) <= hall.radius
  expect radius - seat_radius >= hall.inner_ratio * hall.radius

  if hall.opening < 360.0 {
    expect angle_of(seat.center).abs() < hall.opening / 2.0
    expect distance_from_ray(seat.center, -hall.opening / 2.0) >= seat_radius
    expect distance_from_ray(seat.center, hall.opening / 2.0) >= seat_radius
  }

  for place in hall.reserved {
    expect distance(seat.center, place.center) >= place.radius + seat_radius
  }

  // Walking the way that the seat faces leads to the center.
  expect 0.0 <= seat.facing < 360.0
  expect (seat.center.x / radius + seat.facing.to_radians().sin()).abs() < 1e-9
  expect (seat.center.y / radius - seat.facing.to_radians().cos()).abs() < 1e-9
}

fn check_pairs(hall: Hall, layout: Layout) {
  pitch = layout.seat_diameter * (1.0 + hall.gap_ratio)
  for i, later in layout.seats {
    for earlier in layout.seats[..i] {
      least = if earlier.row == later.row {
        pitch
      } else {
        max(pitch - allowance(hall), layout.seat_diameter)
      }

      expect distance(earlier.center, later.center) >= least - rounding(hall)
      expect earlier.group <= later.group
    }
  }
}

// A seat may stray into a later group's wedge by two seats of its own row, at most. A seat is one
// step wide, except that in a hall with nothing reserved, it has all the room up to its neighbor.
// Returns the strayings that go further.
pub fn too_ragged(hall: Hall, layout: Layout) -> List<(Seat, F64)> {
  aisles = hall.aisles + layout.group_aisles
  runs = layout.seats.group_by(seat => (seat.row, side_of(seat, aisles)))
  is_clear = rows_are_clear(hall, layout)
  strayings(layout).filter(((seat, strayed)) => {
    if strayed <= 2.0 * step_of(seat, hall, layout) + 1e-6 { return false }
    if not is_clear { return true }

    match runs[(seat.row, side_of(seat, aisles))] {
      [a, b, ..] => strayed > 2.0 * (angle_of(b.center) - angle_of(a.center)) + 1e-6
      else => not may_have_lone_seats(hall)
    }
  })
}

fn may_have_lone_seats(hall: Hall) -> Bool {
  hall.row_count is not none or hall.chair_size is not none
}

// Returns each seat that's past a seat of a later group, with how many degrees it's past the first.
pub fn strayings(layout: Layout) -> List<(Seat, F64)> {
  var found = List<(Seat, F64)>(), line = 180.0
  for wedge in reverse layout.seats.chunks_by(seat => seat.group) {
    for seat in wedge {
      if angle_of(seat.center) > line { found.push((seat, angle_of(seat.center) - line)) }
    }

    for seat in wedge { line = min(line, angle_of(seat.center)) }
  }

  found
}

// Returns the least angle that there may be between this seat and the next in its row.
pub fn step_of(seat: Seat, hall: Hall, layout: Layout) -> F64 {
  sine = layout.seat_diameter * (1.0 + hall.gap_ratio) / 2.0 / layout.row_radii[seat.row]
  if sine >= 1.0 { 360.0 } else { 2.0 * sine.asin().to_degrees() }
}

fn check_rows(layout: Layout) {
  for row in 0..layout.row_radii.size {
    clockwise =
      layout.seats.filter(seat => seat.row == row).sorted_by(seat => angle_of(seat.center))
    expect clockwise.is_sorted_by(seat => seat.group)
    for number, seat in clockwise { expect seat.number == number }
  }
}

// No seat is in the aisle, and at most one group has seats on both sides of it.
fn check_aisle(aisle: Aisle, hall: Hall, layout: Layout) {
  for seat in layout.seats {
    expect distance_from_ray(seat.center, aisle.angle)
      >= aisle.width / 2.0 + layout.seat_diameter / 2.0 - rounding(hall)
  }

  expect layout.seats.is_sorted_by(seat => angle_of(seat.center) > aisle.angle)
}

// Going clockwise, an aisle is crossed just where a group asked for one.
fn check_group_aisles(groups: [Group], hall: Hall, layout: Layout) {
  var crossed = 0, previous: Int? = none
  for seat in layout.seats {
    if previous is some(group) and groups[group..seat.group].any(each => each.aisle_after) {
      crossed += 1
    }

    expect layout.group_aisles.count(aisle => aisle.angle < angle_of(seat.center)) == crossed
    previous = seat.group
  }

  closes_ring = hall.opening == 360.0 and groups.any(group => group.aisle_after)
  expect layout.group_aisles[crossed..].map(aisle => aisle.angle)
    == if closes_ring { [180.0] } else { [] }
  width = hall.group_aisle_width else hall.radius / 20.0
  expect layout.group_aisles.all(aisle => aisle.width == width)
}

// Within a billionth of the radius, either answer will do. A place that's millions of radii away is
// only known to within its rounding.
fn check_overlapped_aisles(hall: Hall, layout: Layout) {
  listed = layout.overlapped_aisles
  expect listed
    == List.filled_by(layout.group_aisles.size, i => i).filter(index => listed.has(index))
  for index, aisle in layout.group_aisles {
    var may_be = false, must_be = false
    for place in hall.reserved {
      center = as_fraction(place.center, hall)
      depth = place.radius / hall.radius - distance_outside(aisle, center, hall, layout)
      doubt = max(1e-9, 4e-15 * center.x.hypot(center.y))
      may_be = may_be or depth >= -doubt
      must_be = must_be or depth > doubt
    }

    expect if listed.has(index) { may_be } else { not must_be }
  }
}

// Returns how far a point is from the sides of an aisle's rectangle, in fractions of the radius.
// It's negative for one that's inside.
fn distance_outside(aisle: Aisle, point: Point, hall: Hall, layout: Layout) -> F64 {
  (along, across) = (Point.polar(aisle.angle, 1.0), Point.polar(aisle.angle + 90.0, 1.0))
  (x, y) = (point.x * across.x + point.y * across.y, point.x * along.x + point.y * along.y)
  half = aisle.width / hall.radius / 2.0
  front = layout.row_radii[0] / hall.radius
  back = layout.row_radii[layout.row_radii.size - 1] / hall.radius
  on_sides = [
    Point { x: -half, y: y.clamp(front, back) },
    Point { x: half, y: y.clamp(front, back) },
    Point { x: x.clamp(-half, half), y: front },
    Point { x: x.clamp(-half, half), y: back },
  ]

  nearest = on_sides.map(side => distance(side, Point { x, y })).min() else panic("it has sides")
  if x.abs() < half and front < y < back { -nearest } else { nearest }
}

fn check_labels(groups: [Group], hall: Hall, layout: Layout) {
  expect layout.labels.map(label => label.text)
    == groups.filter(group => group.head_count > 0).map(group => group.name)
  expect layout.labels.map(label => label.group)
    == layout.seats.chunks_by(seat => seat.group).map(wedge => wedge[0].group)
  for label in layout.labels {
    check_label(label, layout.seats.filter(seat => seat.group == label.group), hall, layout)
  }
}

// The middle of a wedge is at its seats' mean angle and their mean distance from the center.
// Lengths are fractions of the radius here, so that the largest halls don't overflow.
fn check_label(label: Label, wedge: [Seat], hall: Hall, layout: Layout) {
  angle = wedge.sum(seat => angle_of(seat.center)) / F64(wedge.size)
  expect label.angle.is_near(angle, 1e-9)
  (x, y) = (angle.to_radians().sin(), -angle.to_radians().cos())
  back = layout.row_radii[layout.row_radii.size - 1] / hall.radius
  rim = if hall.chair_size is some(size) { back + size / hall.radius / 2.0 } else { 1.0 }
  expect distance(as_fraction(label.rim, hall), Point { x: rim * x, y: rim * y }) < 1e-9

  depth = wedge.sum(seat => layout.row_radii[seat.row] / hall.radius) / F64(wedge.size)
  middle = Point { x: depth * x, y: depth * y }
  expect wedge.any(seat => seat.center == label.anchor)
  for seat in wedge {
    expect distance(as_fraction(label.anchor, hall), middle)
      <= distance(as_fraction(seat.center, hall), middle) + 1e-9
  }
}

fn as_fraction(point: Point, hall: Hall) -> Point {
  Point { x: point.x / hall.radius, y: point.y / hall.radius }
}

// Each side of the box touches a seat, and no seat crosses it.
fn check_bounds(layout: Layout) {
  (bounds, seat_radius) = (layout.bounds, layout.seat_diameter / 2.0)
  expect layout.seats.map(seat => seat.center.x - seat_radius).min() == bounds.left
  expect layout.seats.map(seat => seat.center.y - seat_radius).min() == bounds.top
  expect layout.seats.map(seat => seat.center.x + seat_radius).max() == bounds.right
  expect layout.seats.map(seat => seat.center.y + seat_radius).max() == bounds.bottom
}

// Returns the groups that don't sit together, on one side of an aisle or the other.
pub fn groups_in_pieces(hall: Hall, layout: Layout) -> List<Int> {
  aisles = hall.aisles + layout.group_aisles
  spacings = neighbor_distances(hall, layout)
  var groups = List<Int>()
  for (group, _), part in layout.seats.group_by(seat => (seat.group, side_of(seat, aisles))) {
    if not sits_together(part, hall, layout, spacings) { groups.push_unique(group) }
  }

  groups
}

// With nothing reserved, it takes a row count or chairs that leave at most one seat in some row
// between two aisles, in a hall that's very wide or has an aisle. The group has to sit between
// those aisles.
fn may_be_in_pieces(group: Int, hall: Hall, layout: Layout) -> Bool {
  if not rows_are_clear(hall, layout) { return true }

  aisles = hall.aisles + layout.group_aisles
  if not may_have_lone_seats(hall) or (hall.opening <= 300.0 and aisles.is_empty()) { return false }

  layout.seats.chunks_by(seat => side_of(seat, aisles)).any(section => {
    rows = section.map(seat => seat.row).sorted()
    section.any(seat => seat.group == group)
      and (rows.chunks_by(row => row).any(run => run.size == 1)
        or Set.of(rows).size <= rows[rows.size - 1] - rows[0])
  })
}

// Every seat can be reached from the first, by steps between close seats.
pub fn sits_together(seats: [Seat], hall: Hall, layout: Layout, spacings: [F64]) -> Bool {
  pitch = row_spacing(hall, layout)
  var to_visit = copy seats[..1], unreached = copy seats[1..]
  while to_visit.pop() is some(seat) {
    to_visit.extend(unreached.filter(other => are_close(seat, other, pitch, spacings)))
    unreached.retain(other => not are_close(seat, other, pitch, spacings))
  }

  unreached.is_empty()
}

// Rows are a pitch apart, which is a diameter and a gap unless the hall has a row spacing.
fn are_close(a: Seat, b: Seat, pitch: F64, spacings: [F64]) -> Bool {
  (a.row - b.row).abs() <= 1
    and distance(a.center, b.center) / 2.0 <= max(pitch, max(spacings[a.row], spacings[b.row]))
}

// Returns the greatest distance between neighbors in each row, not counting those with an aisle or
// a reserved place between them.
pub fn neighbor_distances(hall: Hall, layout: Layout) -> List<F64> {
  aisles = hall.aisles + layout.group_aisles
  var distances = List.filled(layout.row_radii.size, 0.0)
  for run in layout.seats
      .sorted_by(seat => (seat.row, seat.number))
      .chunks_by(seat => (seat.row, side_of(seat, aisles))) {
    for i in 1..run.size {
      (left, right) = (run[i - 1], run[i])
      if hall.reserved.any(place => is_between(place, left, right, hall, layout)) { continue }
      distances[left.row] = max(distances[left.row], distance(left.center, right.center))
    }
  }

  distances
}

// Slides a seat along the row from one neighbor to the other, to where it's nearest the place.
pub fn is_between(place: Reserved, left: Seat, right: Seat, hall: Hall, layout: Layout) -> Bool {
  angle = angle_of(place.center).clamp(angle_of(left.center), angle_of(right.center))
  nearest = Point.polar(angle, layout.row_radii[left.row])
  distance(nearest, place.center) < place.radius + layout.seat_diameter / 2.0 - rounding(hall)
}

pub fn side_of(seat: Seat, aisles: [Aisle]) -> Int {
  aisles.count(aisle => aisle.angle < angle_of(seat.center))
}
