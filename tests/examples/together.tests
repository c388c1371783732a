// Tests that every group sits together, which `checked` expects of any hall with nothing reserved.

import seats { Aisle, Hall, Point, Reserved, arrange }
import ../helpers/answers { angles_in, raggedness, row_sizes }
import ../helpers/requests { closed_room, groups_of, room }
import ../models/rules { checked, checked_allowing_pieces, groups_in_pieces, strayings }

test "the last two people sit together" {
  layout = checked(groups_of([38, 3, 2]), Hall { radius: 100.0 })
  expect row_sizes(layout) == [7, 9, 12, 15]
}

test "small groups sit together at the end of a half circle" {
  layout = checked(groups_of([111, 4, 7, 4]), Hall { radius: 100.0 })
  expect row_sizes(layout) == [13, 16, 19, 23, 26, 29]
}

test "small groups sit together in a deep hall" {
  layout = checked(groups_of([153, 143, 8, 4, 3]), Hall { radius: 100.0 })
  expect layout.row_radii.size == 10
}

test "a thin wedge between large ones is in one piece" {
  layout = checked(groups_of([143, 6, 13, 137, 80, 141, 3, 46, 56, 8, 50]), Hall { radius: 100.0 })
  expect layout.row_radii.size == 14
}

test "small groups sit together where a ring closes" {
  layout = checked(groups_of([9, 131, 4, 3]), Hall { radius: 100.0, opening: 360.0 })
  expect layout.row_radii.size == 5
}

test "a small group sits together before its aisle" {
  var groups = groups_of([60, 6, 4, 70])
  groups[2].aisle_after = true
  layout = checked(groups, Hall { radius: 100.0 })
  expect layout.group_aisles.map(aisle => aisle.angle.round_to(6)) == [0.0]
}

test "the few seats that a fixed aisle cuts off a group are together" {
  hall = Hall { radius: 100.0, aisles: [Aisle { angle: 0.0, width: 8.0 }] }
  layout = checked(groups_of([55, 6, 4, 75]), hall)
  expect layout.seats.count(seat => seat.group == 3 and seat.center.x < 0.0) == 5
}

test "groups sit together in rows of one and two seats, which no straight edge allows" {
  layout = checked(groups_of([4, 7, 7, 7]), Hall { radius: 100.0, opening: 270.0, row_count: 15 })
  expect row_sizes(layout) == List.filled(5, 1) + List.filled(10, 2)
}

test "groups sit together in a narrow section whose back rows are loosely spaced" {
  aisles =
    [(9.03, 10.0), (-1.89, 11.0), (-7.14, 9.0)].map(((angle, width)) => Aisle { angle, width })
  var groups = groups_of([8, 5, 1, 6])
  groups[0].aisle_after = true
  _ = checked(groups, Hall { radius: 100.0, opening: 21.0, group_aisle_width: 16.0, aisles })
}

test "a group takes the lone seats in the middle if that keeps the others together" {
  hall = Hall {
    radius: 100.0,
    opening: 360.0,
    row_count: 20,
    aisles: [Aisle { angle: 0.0, width: 22.0 }],
  }

  _ = checked(groups_of([12, 3, 10, 4, 11, 10]), hall)
}

test "earlier groups are seated again if they leave a shape that a later one can't fill" {
  head_counts: List<Int> = each([125, 62, 4, 8, 9, 1], [169, 64, 3, 9, 8, 10])
  _ = checked(groups_of(head_counts), Hall { radius: 100.0 })
}

test "a group takes the front rows whole if no seat in them is close to the row behind" {
  hall = Hall { radius: 100.0, opening: 354.0, inner_ratio: 0.0, gap_ratio: 0.87, row_count: 17 }
  layout = checked(groups_of([2, 112]), hall)
  expect row_sizes(layout)[..3] == [1, 1, 2]
}

test "small groups still sit together if a reserved place parts a large one" {
  hall = Hall {
    radius: 100.0,
    reserved: [Reserved { center: Point.polar(-20.0, 65.0), radius: 20.0 }],
  }

  for before in 40..70 {
    layout = checked(groups_of([before, 25, 101 - before, 4, 7, 4]), hall)
    expect groups_in_pieces(hall, layout).all(group => group < 3)
  }
}

// No seating could do better, since a lone seat is at the top and a pair is at the bottom.
test "only the group that spans two far rows is in pieces, and it skips none" {
  hall = Hall { radius: 100.0, opening: 355.0, row_count: 11 }
  layout = checked_allowing_pieces(groups_of([4, 10]), hall)
  expect row_sizes(layout) == List.filled(8, 1) + List.filled(3, 2)
  expect groups_in_pieces(hall, layout).size == 1
  for wedge in layout.seats.chunks_by(seat => seat.group) {
    rows = Set.of(wedge.map(seat => seat.row)).keys().sorted()
    expect rows.size == rows[rows.size - 1] - rows[0] + 1
  }
}

test "a lone group whose rows are far apart is listed as in pieces, and keeps every other rule" {
  hall = Hall { radius: 100.0, opening: 359.0, inner_ratio: 0.0, row_count: 6 }
  expect checked_allowing_pieces(groups_of([12]), hall).groups_in_pieces == [0]
}

test "a pair at opposite walls counts as together, and closing up seats them side by side" {
  (hall, angle) = each((room, 83.6), (closed_room, 7.3))
  layout = checked(groups_of([2]), hall)
  expect angles_in(layout, 0, places: 1) == [-angle, angle] and layout.groups_in_pieces == []
}

test "the edge between two large groups is straight" {
  hall = Hall { radius: 100.0, opening: each(180.0, 360.0) }
  for before in 100..140 {
    expect strayings(arrange(groups_of([before, 300 - before]), hall)) == []
  }
}

test "edges stay within one seat where that lets small groups sit together" {
  hall = Hall { radius: 100.0 }
  head_counts: List<Int> = each([38, 3, 2], [111, 4, 7, 4], [153, 143, 8, 4, 3])
  expect raggedness(hall, arrange(groups_of(head_counts), hall)) <= 1.0
}

// Groups that are about half as many as the rows are the hardest to fit. This hall is too large to
// compare every pair of seats.
test "a thousand groups of a hundred all sit together" {
  set_time_limit(120s)
  hall = Hall { radius: 100.0, opening: each(120.0, 180.0), inner_ratio: 0.1 }
  layout = arrange(groups_of(List.filled(1000, 100)), hall)
  expect layout.groups_in_pieces == []
  expect groups_in_pieces(hall, layout) == []
  expect raggedness(hall, layout) <= 2.0
}
