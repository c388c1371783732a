// Checks what a caller asks for, and turns it into the terms that the other modules use.

part proofs/request

import ../seats { Aisle, Group, Hall, Problem, Reserved }
import ./angles { from_degrees }
import ./blocs { is_start_of }
import ./chairs { Chairs, allowance, hall_width, smallest_chair }
import ./floor { Disc, Floor, SeatSize, Strip }
import ./sizing { Counts, Fit, best_fit, is_best, is_ruled_out }

// Even for a few seats, this many rows are tried, to reach any floor in front of reserved places.
const rows_always_tried = 100

// A reserved place counts as this much smaller, so that rounding can't make it cut a row that it
// only touches. Fitted seats still clear it, since each is drawn over four times as far inside its
// room. A chair may be over its edge by this much.
const touching = 1e-13

// Says whether the request has this problem. Whether there's room can't be told from its numbers.
pub spec fn has_fault(problem: Problem, groups: [Group], hall: Hall) -> Bool {
  total = groups.sum(group => group.head_count)
  match problem {
    :no_seats => groups.all(group => group.head_count == 0)
    :negative_head_count(index) => groups.get(index) is some(group) and group.head_count < 0
    :too_many_seats => total > 1 << 56
    :bad_row_count =>
      hall.row_count is some(count) and (count < 1 or (hall.chair_size is none and count > total))
    else => hall_has_fault(problem, hall) or chairs_have_fault(problem, hall)
  }
}

pub spec fn hall_has_fault(problem: Problem, hall: Hall) -> Bool {
  match problem {
    :bad_radius => not (F64.smallest_normal() <= hall.radius <= F64.max_value())
    :bad_opening => not (0.0 < hall.opening <= 360.0)
    :bad_inner_ratio => not (0.0 <= hall.inner_ratio < 1.0)
    :bad_gap_ratio => not is_finite_length(hall.gap_ratio)
    :bad_aisle(index) => hall.aisles.get(index) is some(aisle) and not is_good_aisle(aisle, hall)
    :bad_group_aisle_width => not is_finite_length(hall.group_aisle_width else hall.radius / 20.0)
    :bad_reserved(index) =>
      hall.reserved.get(index) is some(place) and not is_good_place(place, hall)
    else => false
  }
}

pub spec fn chairs_have_fault(problem: Problem, hall: Hall) -> Bool {
  size = hall.chair_size else return problem is :no_chair_size and hall.row_spacing is not none
  match problem {
    :only_depth_for(depth) => hall.row_count is some(count)
      and count > depth
      and chairs(hall) returns some(given)
      and given.has_depth_for_just(hall.inner_ratio, depth)
    :bad_chair_size => not (size.is_finite() and size / hall.radius >= 0.999999999999999e-5)
    :bad_row_spacing => hall.row_spacing is some(spacing)
      and not (spacing.is_finite()
        and spacing >= size * (1.0 + hall.gap_ratio) - 1e-9 * hall.radius)
    else => false
  }
}

spec fn is_finite_length(length: F64) -> Bool { length.is_finite() and length >= 0.0 }

spec fn is_good_aisle(aisle: Aisle, hall: Hall) -> Bool {
  aisle.angle.abs() <= hall.opening / 2.0 and is_finite_length(aisle.width)
}

// Its far side has to be a finite number of radii away.
spec fn is_good_place(place: Reserved, hall: Hall) -> Bool {
  distance = (place.center.x / hall.radius).hypot(place.center.y / hall.radius)
  is_finite_length(place.radius) and is_finite_length(distance + place.radius / hall.radius)
}

pub fn head_counts(groups: [Group]) -> List<Size> fails Problem {
  claim if succeeds {
    result.size == groups.size and every i, group in groups { result[i] == group.head_count }
  }

  claim if fails Problem(problem) {
    (problem is :negative_head_count(index)
        and groups.get(index) is some(group)
        and group.head_count < 0)
      or (problem is :too_many_seats and groups.sum(group => group.head_count) > 1 << 56)
  }

  if groups.find_where(group => group.head_count < 0) is some(index) {
    fail :negative_head_count(index)
  }

  groups.map(group => Size.of(group.head_count) else fail Problem.too_many_seats)
}

// Returns the number of seats in each series of groups between aisles. Empty ones are left out, so
// an empty group never causes two aisles side by side, or one at the end of the hall.
pub fn blocs(groups: [Group], head_counts: [Size]) -> List<Size> fails Problem {
  claim if succeeds and head_counts.size == groups.size { result.sum() == head_counts.sum() }
  claim if succeeds {
    1 <= result.size <= groups.size and every bloc in result { bloc >= 1 }
  }

  claim if succeeds and are_same(head_counts, groups.map(group => group.head_count)) {
    are_same(result, ended_blocs(groups, groups.size))
  }

  claim if head_counts.size == groups.size {
    if head_counts.sum() == 0 {
      fails :no_seats
    } else if head_counts.sum() > 1 << 56 {
      fails :too_many_seats
    } else {
      succeeds
    }
  }

  var sizes = List<Size>(), total: Size = 0, bloc_start: Size = 0
  for index, group in groups {
    invariant sizes.sum() == bloc_start and bloc_start <= total
    invariant index < groups.size or bloc_start == total
    invariant if are_same(head_counts, groups.map(each => each.head_count)) {
      total == people_in(groups[..index])
        and bloc_start == ended_blocs(groups, index).sum()
        and are_same(sizes, ended_blocs(groups, index))
    }

    total = Size.of(total + head_counts[index]) else fail :too_many_seats
    if total > bloc_start and (group.aisle_after or index == groups.size - 1) {
      sizes.push(total - bloc_start)
      bloc_start = total
    }
  }

  if sizes.is_empty() { fail :no_seats }
  sizes
}

// In a ring, the last group is followed by the first, so any aisle after a group needs a second one
// where the ring closes.
pub fn needs_group_aisles(groups: [Group], blocs: [Size], hall: Hall) -> Bool {
  blocs.size > 1 or (hall.opening == 360.0 and groups.any(group => group.aisle_after))
}

pub fn group_aisle_width(hall: Hall) -> F64 { hall.group_aisle_width else hall.radius / 20.0 }

// Returns the first of the hall's own measures that's out of range. Each test is written so that a
// NaN fails it.
fn bad_measure(hall: Hall) -> Problem? {
  // Below the smallest normal number, positions would lose the precision that keeps seats apart.
  if not (F64.smallest_normal() <= hall.radius <= F64.max_value()) { return :bad_radius }
  if not (0.0 < hall.opening <= 360.0) { return :bad_opening }
  if not (0.0 <= hall.inner_ratio < 1.0) { return :bad_inner_ratio }
  if not is_length(hall.gap_ratio) { return :bad_gap_ratio }
  if not is_length(group_aisle_width(hall)) { return :bad_group_aisle_width }
  none
}

// A hall is shut if its walls are under a tick from its middle, so no seat of any size would fit.
// That's refused after its own measures, and before its aisles, places and row count. A hall that
// asks for chairs never counts as shut, since their refusal has to say what's wrong or how many
// fit.
pub fn is_shut(hall: Hall) -> Bool {
  bad_measure(hall) is none
    and from_degrees(hall.opening / 2.0) == 0
    and hall.chair_size is none
    and hall.row_spacing is none
}

pub fn floor(hall: Hall, has_group_aisles: Bool) -> Floor fails Problem {
  claim if succeeds { describes(result, hall) }
  claim if succeeds {
    (result.group_aisle_half_width is not none) == has_group_aisles
  }

  claim if fails Problem(problem) { hall_has_fault(problem, hall) }
  claim if succeeds {
    every problem: Problem { not hall_has_fault(problem, hall) }
  }

  if bad_measure(hall) is some(problem) { fail problem }

  Floor {
    half_opening: from_degrees(hall.opening / 2.0) else panic("the opening is at most a full turn"),
    inner_radius: hall.inner_ratio,
    gap: hall.gap_ratio,
    aisles: List.filled_by(hall.aisles.size, index => strip(hall, index)),
    reserved: List.filled_by(hall.reserved.size, index => disc(hall, index)),
    group_aisle_half_width: if has_group_aisles {
      group_aisle_width(hall) / hall.radius / 2.0
    } else {
      none
    },
  }
}

// The floor has all of the hall's measures, aisles and reserved places, in its own units.
pub spec fn describes(floor: Floor, hall: Hall) -> Bool {
  from_degrees(hall.opening / 2.0) == floor.half_opening
    and identical(floor.inner_radius, hall.inner_ratio)
    and identical(floor.gap, hall.gap_ratio)
    and (if floor.group_aisle_half_width is some(half_width) {
      identical(half_width, (hall.group_aisle_width else hall.radius / 20.0) / hall.radius / 2.0)
    })
    and floor.aisles.size == hall.aisles.size
    and floor.reserved.size == hall.reserved.size
    and every i, aisle in hall.aisles { is_strip_of(floor.aisles[i], aisle, hall.radius) }
    and every i, place in hall.reserved { is_disc_of(floor.reserved[i], place, hall.radius) }
}

spec fn is_strip_of(strip: Strip, aisle: Aisle, unit: F64) -> Bool {
  from_degrees(aisle.angle) == strip.angle and identical(strip.half_width, aisle.width / unit / 2.0)
}

spec fn is_disc_of(disc: Disc, place: Reserved, unit: F64) -> Bool {
  (x, y) = (place.center.x / unit, place.center.y / unit)
  from_degrees(x.atan2(-y).to_degrees()) == disc.angle
    and identical(disc.distance, x.hypot(y))
    and identical(disc.radius, place.radius / unit + (8.0 * F64.epsilon() * disc.distance - 1e-13))
}

fn strip(hall: Hall, index: Size) -> Strip fails Problem {
  claim if is_good_aisle(hall.aisles[index], hall) {
    succeeds
  } else {
    fails :bad_aisle(at) and at == index
  }

  claim if succeeds { is_strip_of(result, hall.aisles[index], hall.radius) }

  aisle = hall.aisles[index]
  if not (aisle.angle.abs() <= hall.opening / 2.0 and is_length(aisle.width)) {
    fail :bad_aisle(index)
  }

  angle = from_degrees(aisle.angle) else panic("the aisle is within the opening")
  Strip { angle, half_width: aisle.width / hall.radius / 2.0 }
}

fn disc(hall: Hall, index: Size) -> Disc fails Problem {
  claim if is_good_place(hall.reserved[index], hall) {
    succeeds
  } else {
    fails :bad_reserved(at) and at == index
  }

  claim if succeeds { is_disc_of(result, hall.reserved[index], hall.radius) }

  place = hall.reserved[index]
  (x, y) = (place.center.x / hall.radius, place.center.y / hall.radius)
  distance = x.hypot(y)
  radius = place.radius / hall.radius
  if not (is_length(place.radius) and is_length(distance + radius)) { fail :bad_reserved(index) }

  // The edge of a circle that's far larger than the hall is only known to within this much.
  rounding = 8.0 * F64.epsilon() * distance
  angle = from_degrees(x.atan2(-y).to_degrees()) else panic("atan2 is within a half turn")
  Disc { angle, distance, radius: radius + (rounding - touching) }
}

fn is_length(length: F64) -> Bool { 0.0 <= length <= F64.max_value() }

// Returns the largest seats that fit, in the row count that was asked for if there is one.
pub fn fit(floor: Floor, blocs: [Size], asked_for: Int?) -> Fit fails Problem {
  claim if succeeds { floor.has_depth_for(result.row_count, result.size) }
  claim if succeeds { is_best(result, floor, blocs, counts_for(blocs, asked_for)) }
  claim if asked_for is some(count) and not (1 <= count <= blocs.sum()) {
    fails :bad_row_count
  } else {
    succeeds or fails :no_room
  }

  claim if fails :no_room and not floor.is_all_aisles(blocs.size) {
    every size: SeatSize {
      is_ruled_out(floor, blocs, counts_for(blocs, asked_for), size)
    }
  }

  var counts = Counts { fewest: 1, most: max(blocs.sum(), rows_always_tried) }
  if asked_for is some(count) {
    if not (1 <= count <= blocs.sum()) { fail :bad_row_count }
    counts = Counts { fewest: count, most: count }
  }

  // The search would find that out too, but only by trying as many rows as there are people.
  if floor.is_all_aisles(blocs.size) { fail :no_room }
  best_fit(floor, blocs, counts) else fail :no_room
}

// The count that was asked for, or else any that could have been, and at least a hundred.
pub spec fn counts_for(blocs: [Size], asked_for: Int?) -> Counts {
  if asked_for is some(count) and 1 <= count <= 1 << 56 {
    Counts { fewest: count, most: count }
  } else {
    Counts { fewest: 1, most: blocs.sum().clamp(100, 1 << 56) }
  }
}

// The chairs have the hall's size and row spacing, in the floor's units.
pub spec fn describes_chairs(chairs: Chairs, hall: Hall) -> Bool {
  size = hall.chair_size else return false
  spacing = if hall.row_spacing is some(given) {
    given / hall.radius
  } else {
    chairs.diameter * (1.0 + hall.gap_ratio)
  }

  identical(chairs.diameter, min(size / hall.radius, 2.0))
    and identical(chairs.row_spacing, spacing.clamp(chairs.diameter, 2.0))
}

// Returns none if the hall leaves the seat size to the package. `floor` checks its other measures.
pub fn chairs(hall: Hall) -> Chairs? fails Problem {
  claim if succeeds { (result is none) == (hall.chair_size is none) }
  claim if succeeds and result is some(given) { describes_chairs(given, hall) }

  size = hall.chair_size else {
    if hall.row_spacing is not none { fail :no_chair_size }
    return none
  }

  if not (size.is_finite() and size / hall.radius >= smallest_chair) { fail :bad_chair_size }

  diameter = min(size / hall.radius, hall_width)
  var row_spacing = diameter * (1.0 + hall.gap_ratio)
  if hall.row_spacing is some(spacing) {
    least = size * (1.0 + hall.gap_ratio) - allowance * hall.radius
    if not (spacing.is_finite() and spacing >= least) { fail :bad_row_spacing }
    row_spacing = spacing / hall.radius
  }

  // The allowance may come out of the gap, but never out of a chair.
  Chairs { diameter, row_spacing: row_spacing.clamp(diameter, hall_width) }
}

// Returns the count that was asked for, or else all that there's depth for.
pub fn most_rows(chairs: Chairs, floor: Floor, asked_for: Int?) -> Size fails Problem {
  claim if succeeds {
    result <= 100_000 and every row in 0..result { chairs.is_inside(floor.inner_radius, row) }
  }

  depth = chairs.depth(floor)
  count = asked_for else return depth
  if count < 1 { fail :bad_row_count }
  if count > depth { fail :only_depth_for(depth) }
  count
}
