import ./angles { half_turn }

// Each seat is its group, side, row and angle. Seats are close if they're within 10 ticks.
fn in_pieces(given: [(Size, Size, Size, Angle)]) -> List<Int> {
  var seats = List<TakenSeat>()
  for (group, side, row, angle) in given {
    seats.push(TakenSeat { group, row, number: seats.count(seat => seat.row == row), angle, side })
  }

  closeness = Closeness { along_row: List.filled(4, 10), to_next_row: List.filled(3, 10) }
  groups_in_pieces(seats, closeness)
}

test "adjoining rows need one pair of seats that's close" {
  near = each(-10, 10)
  expect in_pieces([(0, 0, 0, 0), (0, 0, 1, near), (0, 0, 1, near + 10)]) == []
  expect in_pieces([(0, 0, 0, 0), (0, 0, 1, -11), (0, 0, 1, 11)]) == [0]
}

test "a seat that's far from the rest of its row needs a way around" {
  expect in_pieces([(0, 0, 0, 0), (0, 0, 1, each(-10, 10)), (0, 0, 1, 50)]) == [0]
  expect in_pieces([(0, 0, 1, -10), (0, 0, each(0, 2), 0), (0, 0, 1, 10)]) == []
}

test "a group that skips a row is in pieces, even if another group's seat joins them" {
  expect in_pieces([(0, 0, 1, 0), (1, 0, 0, 0), (1, 0, 2, 0), (1, 0, 3, 0)]) == [1]
}

test "each side of an aisle is judged by itself, and a group is listed once" {
  expect in_pieces([(0, 0, 0, -50), (0, 1, 2, 50)]) == []
  expect in_pieces([(0, 0, 0, -50), (0, 0, 1, -1), (0, 1, 0, 1), (0, 1, 1, 50)]) == [0]
}

test "seats may be close around the back of the hall" {
  row = each(0, 1)
  expect in_pieces([(0, 0, 0, 5 - half_turn), (0, 0, row, half_turn - 5)]) == []
  expect in_pieces([(0, 0, 0, 5 - half_turn), (0, 0, row, half_turn - 6)]) == [0]
}
