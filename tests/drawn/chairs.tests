// Tests chairs in generated rooms, against the rules, against other calls, and against the plain
// model in models/sizes.tests.

import random
import seats { Group, Hall, arrange, capacity }
import ../helpers/draw { HeadCount, Percent, Sketch, draw_room }
import ../helpers/requests { groups_of }
import ../models/rules { checked_allowing_pieces }
import ../models/sizes { rounding, rows_hold }

// Returns the distances of the rows that there's depth for. The front one touches the open floor.
fn model_radii(hall: Hall, size: F64) -> List<F64> {
  var radii = List<F64>(), radius = hall.inner_ratio * hall.radius + size / 2.0
  while radius + size / 2.0 <= hall.radius * (1.0 + 1e-9) {
    radii.push(radius)
    radius += hall.row_spacing else (size * (1.0 + hall.gap_ratio))
  }

  radii
}

// Takes people off the head counts from the end of the list, until this many are left.
fn first_people(groups: [Group], count: Int) -> List<Group> {
  var kept = List<Group>(), left = count
  for group in groups {
    kept.push(Group { ..group, head_count: min(group.head_count, left) })
    left -= min(group.head_count, left)
  }

  kept
}

// A tie along a row may go either way, so the model is given chairs that are a hair smaller when
// it has to seat everyone, and a hair larger when it mustn't.
fn expect_seated(groups: [Group], hall: Hall, size: F64) {
  radii = checked_allowing_pieces(groups, hall).row_radii
  expect rows_hold(groups, hall, radii, size - rounding)
  if hall.row_count is not none { return }

  expect not rows_hold(groups, hall, radii[..radii.size - 1], size + rounding)
  for row_count in 1..radii.size {
    expect arrange(groups, Hall { ..hall, row_count }) fails :only_room_for(_)
  }
}

// Just this many of the groups' first people fit.
fn expect_room_for(room: Int, groups: [Group], hall: Hall, size: F64) {
  if room > 0 { expect_seated(first_people(groups, room), hall, size) }

  radii = model_radii(hall, size).first_items(hall.row_count else Int.max_value())
  total = groups.sum(group => group.head_count)
  expect room < total
  for count in [room + 1, (room + 1 + total) / 2, total] {
    too_many = first_people(groups, count)
    expect arrange(too_many, hall) fails :only_room_for(room)
    expect not rows_hold(too_many, hall, radii, size + rounding)
  }
}

fn check_room(groups: [Group], hall: Hall) {
  size = hall.chair_size else panic("a room has chairs")
  depth = model_radii(hall, size).size
  if hall.row_count is some(count) and count > depth {
    expect arrange(groups, hall) fails :only_depth_for(depth)
    expect capacity(hall) fails :only_depth_for(depth)
    return
  }

  // The checks compare every pair of seats, so they can't take a full hall of small chairs.
  full = capacity(hall)
  if full < 500 { expect_room_for(full, groups_of([full + 9]), hall, size) }

  _ = arrange(groups, hall) catch :only_room_for(room) {
    expect room <= full
    expect_room_for(room, groups, hall, size)
    return
  }

  expect_seated(groups, hall, size)
}

test "chairs keep every rule in halls of round numbers, which often have ties" (
  sketch: Sketch,
  size: Percent,
  legroom: Percent?,
  rows_behind: HeadCount?,
) {
  groups = sketch.group_list()
  if groups.all(group => group.head_count == 0) { return }

  (hall, chair_size) = (sketch.hall(), 1.0 + F64(size) / 4.0)
  check_room(groups, Hall {
    ..hall,
    chair_size,
    row_spacing: legroom.map(extra => chair_size * (1.0 + hall.gap_ratio) + F64(extra) / 4.0),
    row_count: rows_behind.map(count => count + 1),
  })
}

// About half of these have too little room.
test "chairs keep every rule in drawn rooms, and the numbers of people are exact" (seed: u64) {
  var rng = random.new(seed)
  for opening in [20.0 + rng.float() * 340.0, 180.0, 345.0 + rng.float() * 15.0, 360.0] {
    largest = rng.between(2, 40)
    groups = List.filled_by(rng.between(1, 10), index => Group {
      name: "{index}",
      head_count: rng.between(if index == 0 { 1 } else { 0 }, largest),
      aisle_after: rng.chance(0.25),
    })

    check_room(groups, draw_room(edit rng, opening))
  }
}

test "chairs and spacings of any size are either refused or seated" (numbers: [F64; 4]) {
  [radius, chair_size, row_spacing, gap_ratio] = numbers.map(number => number.abs()) else return
  hall = each(
    Hall { radius, chair_size, row_spacing, gap_ratio },
    Hall { radius, chair_size: radius / 16.0, gap_ratio },
    Hall { radius, chair_size: radius / 16.0, row_spacing },
    Hall { radius: 1.0, chair_size, opening: 360.0, inner_ratio: 0.0 },
  )

  _ = checked_allowing_pieces(groups_of([4, 3]), hall) catch _ { return }
}
