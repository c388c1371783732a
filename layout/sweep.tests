// Returns the group of each seat, row by row.
fn chart(
  rows: [SeatRow],
  head_counts: [Size],
  aisles: [Angle] = [],
  place_reaches_a_row: Bool = false,
) -> List<Text> {
  var lines = List.filled(rows.size, Text())
  for seat in sweep(rows, head_counts, aisles, place_reaches_a_row) {
    expect seat.number == lines[seat.row].size
    lines[seat.row].add("{seat.group}")
  }

  lines
}

// Returns rows of one seat each, at these angles.
fn lone_seats(angles: [Angle]) -> List<SeatRow> {
  List.filled_by(angles.size, row => {
    SeatRow { radius: F64(row + 1) / F64(angles.size), step: 10, angles: [angles[row]] }
  })
}

test "large groups are divided by angle, and an empty one takes nothing" {
  rows = [
    SeatRow { radius: 0.5, step: 20, angles: [0, 30, 60] },
    SeatRow { radius: 1.0, step: 10, angles: [0, 15, 30, 45, 60] },
  ]

  expect chart(rows, [3, 0, 2, 3]) == ["023", "00233"]
}

test "a small group takes neighboring rows, and not just the next seats by angle" {
  rows = lone_seats([0, 6, 1, 7])
  expect chart(rows, [2, 2]) == ["0", "0", "1", "1"]
}

test "a group runs up to two steps ahead of the line to stay in its rows" {
  rows = lone_seats([0, 19, 1, 20])
  expect chart(rows, [2, 2]) == ["0", "0", "1", "1"]
}

test "a group only runs further ahead of the line if no place reaches a row" {
  rows = lone_seats([0, 21, 1, 22])
  expect chart(rows, [2, 2], place_reaches_a_row: true) == ["0", "1", "0", "1"]
  expect chart(rows, [2, 2]) == ["0", "0", "1", "1"]
}

test "a group doesn't cross an aisle to stay in its rows" {
  rows = lone_seats([0, 6, 1, 7])
  expect chart(rows, [2, 2], aisles: [3]) == ["0", "1", "0", "1"]
}
