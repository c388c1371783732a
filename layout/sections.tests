test "a group that an aisle runs through has a part on each side, and an empty one has none" {
  rows = [
    SeatRow { radius: 0.5, step: 10, angles: [20] },
    SeatRow { radius: 0.6, step: 10, angles: [-30, -10, 10, 30] },
  ]

  // The aisles are out of order, and two of them have no seats between them.
  sections = divide(rows, [1, 0, 3, 1], [1, -1])
  expect sections.map(section => section.rows.map(row => row.angles))
    == [[[], [-30, -10]], [[20], [10, 30]]]
  expect sections.map(section => section.parts.map(part => (part.start, part.end)))
    == [[(0, 1), (1, 2)], [(0, 2), (2, 3)]]
}
