// Tests that whole groups come in order, going by their labels, even where rows have few seats.

import seats { Aisle, Hall, Layout }
import ../helpers/answers { angles_in }
import ../helpers/requests { groups_of, room }
import ../models/label_order { are_in_order, would_do }
import ../models/rules { checked }

const five_rows = Hall { ..room, row_count: 5 }

fn label_angles(layout: Layout) -> List<F64> { layout.labels.map(label => label.angle.round_to(1)) }

// Each row is the angles of its seats.
fn expect_in_order(head_counts: [Int], hall: Hall, rows: [List<F64>]) {
  layout = checked(groups_of(head_counts), hall)
  expect List.filled_by(rows.size, row => angles_in(layout, row)) == rows
  expect label_angles(layout).is_sorted()
}

test "a pair doesn't go to the far wall, beyond the group that follows it" {
  expect_in_order([2, 2, 4], five_rows, [
    [0.0],
    [0.0],
    [-86.78, 86.78],
    [-87.42, 87.42],
    [-87.85, 87.85],
  ])
}

test "it doesn't with no chair size either" {
  expect_in_order([2, 2, 4], Hall { radius: 100.0, row_count: 5 }, [
    [0.0],
    [0.0],
    [-85.07, 85.07],
    [-85.88, 85.88],
    [-86.47, 86.47],
  ])
}

test "a group doesn't sit on both sides of the one that follows it" {
  expect_in_order([4, 3, 3, 4], five_rows, [
    [-83.62, 83.62],
    [-85.72, 85.72],
    [-86.78, 0.0, 86.78],
    [-87.42, 0.0, 87.42],
    [-87.85, -29.28, 29.28, 87.85],
  ])
}

test "four quartets go around a ring in order" {
  expect_in_order([4, 4, 4, 4], Hall { ..five_rows, opening: 360.0 }, [
    [-90.0, 90.0],
    [-90.0, 90.0],
    [-120.0, 0.0, 120.0],
    [-135.0, -45.0, 45.0, 135.0],
    [-144.0, -72.0, 0.0, 72.0, 144.0],
  ])
}

test "tiny groups keep their seats if their labels are only a little out of order" {
  layout = checked(groups_of([7, 6, 10, 2, 1, 8]), Hall { radius: 100.0 })
  expect label_angles(layout) == [-72.4, -37.8, 5.8, 42.3, 36.3, 69.4]
}

// Every label is at 0 but for rounding, so this depends on the order in which angles are added up.
test "groups whose labels tie always get the same seats" {
  layout = checked(groups_of([1, 4, 5]), Hall { ..five_rows, opening: 350.0 })
  expect label_angles(layout) == [0.0, 0.0, 0.0]
  expect layout.seats.map(seat => seat.row) == [0, 1, 2, 1, 2, 3, 4, 4, 3, 4]
}

// The rows end on both sides of the aisle, so a group's seats may be close across it.
test "a choir is in order in a ring with an aisle near where it closes" {
  (head_counts, angle): (List<Int>, F64) =
    each(([3, 3, 2, 5, 1], 179.0), ([1, 5, 6, 1], 176.0), ([1, 3, 3, 7], 180.0), ([7, 7, 2], 172.0))
  hall = Hall { ..room, opening: 360.0, row_count: 6, aisles: [Aisle { angle, width: 1.0 }] }
  expect are_in_order(checked(groups_of(head_counts), hall).seats)
}

test "groups keep their seats if no seating has them both together and in order" {
  aisles = [Aisle { angle: 178.0, width: 1.0 }]
  hall = Hall { ..room, opening: 360.0, row_count: 6, aisles }
  layout = checked(groups_of([5, 1, 1]), hall)
  expect label_angles(layout) == [-2.0, -176.4, 172.4]
  expect not would_do([], hall, layout)
}
