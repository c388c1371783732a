// Tests that every group sits together in drawn halls. They're drawn from a seed, since generated
// lists are seldom long enough.

import random
import seats { Aisle, Group, Hall, Point, Reserved, arrange }
import ../helpers/answers { raggedness }
import ../helpers/requests { groups_of }
import ../models/rules { checked, checked_allowing_pieces, groups_in_pieces }

fn draw_groups(edit rng: random.Rng, count: Int, smallest: Int, largest: Int) -> List<Group> {
  groups_of(List.filled_by(count, _ => rng.between(smallest, largest)))
}

// The hall has up to two fixed aisles, and about one group in eight asks for another.
fn draw_aisles(edit rng: random.Rng, edit groups: [Group], edit hall: Hall) {
  for edit group in groups { group.aisle_after = rng.chance(0.125) }
  for _ in 0..rng.below(3) {
    hall.aisles.push(Aisle { angle: (rng.float() - 0.5) * hall.opening, width: rng.float() * 12.0 })
  }
}

test "every party sits together after an election" (seed: u64) {
  var rng = random.new(seed)
  hall = Hall { radius: 100.0 }
  for _ in 0..5 {
    large = draw_groups(edit rng, 2, 40, 250)
    small_count = rng.between(2, 6)
    layout = arrange(large + draw_groups(edit rng, small_count, 1, 12), hall)
    expect groups_in_pieces(hall, layout) == []
    expect raggedness(hall, layout) <= 2.0
  }
}

test "a hall full of small groups seats each together, at any opening" (seed: u64) {
  var rng = random.new(seed)
  (count, largest) = (rng.between(2, 25), rng.between(2, 16))
  var groups = draw_groups(edit rng, count, 2, largest)
  var hall = Hall {
    radius: 100.0,
    opening: if rng.chance(0.25) { 360.0 } else { F64(rng.between(60, 359)) },
    inner_ratio: rng.float() * 0.8,
    group_aisle_width: 2.0,
  }

  draw_aisles(edit rng, edit groups, edit hall)
  _ = checked(groups, hall)
}

test "groups sit together in any number of rows" (seed: u64) {
  var rng = random.new(seed)
  count = rng.between(2, 12)
  var groups = draw_groups(edit rng, count, 1, 14)
  var hall = Hall {
    radius: 100.0,
    opening: F64(rng.between(60, 300)),
    group_aisle_width: 2.0,
    row_count: rng.between(1, min(groups.sum(group => group.head_count), 24)),
  }

  draw_aisles(edit rng, edit groups, edit hall)
  _ = checked(groups, hall)
}

// These have the sparse rows that call for the loosest standards, and for the last fallback.
test "the widest halls keep every other rule, in any number of rows" (seed: u64) {
  var rng = random.new(seed)
  for _ in 0..5 {
    count = rng.between(1, 8)
    var groups = draw_groups(edit rng, count, 1, 14)
    var hall = Hall {
      radius: 100.0,
      opening: if rng.chance(0.25) { 360.0 } else { 300.0 + rng.float() * 60.0 },
      inner_ratio: if rng.chance(0.25) { 0.0 } else { rng.float() * 0.8 },
      gap_ratio: rng.float(),
      group_aisle_width: 2.0,
      row_count: rng.between(1, min(groups.sum(group => group.head_count), 24)),
    }

    if rng.chance(0.5) { draw_aisles(edit rng, edit groups, edit hall) }
    if rng.chance(0.25) {
      center = Point.polar(rng.float() * 360.0, rng.float() * 100.0)
      hall.reserved.push(Reserved { center, radius: rng.float() * 30.0 })
    }

    _ = checked_allowing_pieces(groups, hall)
  }
}
