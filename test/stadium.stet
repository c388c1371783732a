// Seats a stadium's crowd, which is too many for the tests that compare every pair of seats.

import seats { Aisle, Group, Hall, Layout, Point, Reserved, arrange }

// Sorts the seats into squares as wide as a seat, so that each only meets those in nine squares.
fn has_overlap(layout: Layout) -> Bool {
  var squares = Map<(Int, Int), List<Point>>()
  for seat in layout.seats {
    (column, row) = (square_of(seat.center.x, layout), square_of(seat.center.y, layout))
    for x in column - 1..=column + 1 {
      for y in row - 1..=row + 1 {
        for other in squares.get((x, y)) else continue {
          if (other.x - seat.center.x).hypot(other.y - seat.center.y) < layout.seat_diameter {
            return true
          }
        }
      }
    }

    squares.get_or_insert((column, row), []).push(seat.center)
  }

  false
}

fn square_of(coordinate: F64, layout: Layout) -> Int {
  (coordinate / layout.seat_diameter).floor().to_int() else panic("a seat is inside the hall")
}

fn main() {
  groups = List.filled(10, Group { name: "Fans", head_count: 10_000, aisle_after: true })
  hall = Hall {
    radius: 120.0,
    opening: 360.0,
    gap_ratio: 0.0,
    aisles: [Aisle { angle: 20.0, width: 6.0 }],
    group_aisle_width: 2.0,
    reserved: [Reserved { center: Point.polar(-60.0, 80.0), radius: 8.0 }],
  }

  layout = arrange(groups, hall)
  if layout.seats.size != 100_000 { panic("some seats are missing") }
  if has_overlap(layout) { panic("two seats overlap") }
}
