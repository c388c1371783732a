import seats { Aisle, Group, Hall, Point, Reserved, arrange }
import ./rules { checked, checked_allowing_pieces, distance, distance_from_ray }

// Halls are drawn from whole numbers, so that they're valid and often have ties. A radius is 100.
type Percent = Int where 0 <= it <= 100
type HeadCount = Int where 0 <= it <= 30
type Opening = Int where 1 <= it <= 360
type Inner = Int where 0 <= it <= 99

data Sketch {
  groups: [(HeadCount, Bool); 5],
  opening: Opening?,
  inner: Inner,
  gap: Percent,
  group_aisle_width: Percent,
  aisles: [(Percent, Percent)?; 3],
  reserved: [(i8, i8, Percent)?; 3],
}

fn Sketch.group_list(self) -> List<Group> {
  @groups.map(((head_count, aisle_after)) => Group {
    name: "of {head_count}",
    head_count,
    aisle_after,
  })
}

fn Sketch.hall(self) -> Hall {
  opening = F64(@opening else 360)
  Hall {
    radius: 100.0,
    opening,
    inner_ratio: F64(@inner) / 100.0,
    gap_ratio: F64(@gap) / 100.0,
    group_aisle_width: F64(@group_aisle_width) / 4.0,
    aisles: @aisles.filter_map(aisle => {
      (along, width) = try aisle
      Aisle { angle: F64(along - 50) / 100.0 * opening, width: F64(width) / 4.0 }
    }),
    reserved: @reserved.filter_map(place => {
      (x, y, radius) = try place
      Reserved { center: Point { x: F64(x), y: F64(y) }, radius: F64(radius) / 2.0 }
    }),
  }
}

// Looks along the back of the hall for a spot that's well clear of everything.
fn has_open_floor(hall: Hall) -> Bool {
  List.filled_by(99, step => F64(step - 49) / 100.0 * hall.opening).any(angle => {
    spot = Point.polar(angle, 100.0)
    hall.aisles.all(aisle => distance_from_ray(spot, aisle.angle) > aisle.width / 2.0 + 1.0)
      and hall.reserved.all(place => distance(spot, place.center) > place.radius + 1.0)
  })
}

test "every rule holds in any hall, and one with open floor isn't refused" (sketch: Sketch) {
  (groups, hall) = (sketch.group_list(), sketch.hall())
  _ = checked(groups, hall) catch problem {
    if groups.all(group => group.head_count == 0) {
      expect problem == :no_seats
    } else {
      // The aisles that follow groups need floor too, and there are at most five of them.
      expect problem == :no_room
      is_parted = groups.any(group => group.aisle_after)
      is_crowded = hall.opening < 90.0 or hall.aisles.size + hall.reserved.size > 0
      expect not has_open_floor(hall) or (is_parted and is_crowded)
    }

    return
  }
}

test "every rule holds with any row count, in any hall" (sketch: Sketch, row_count: HeadCount) {
  (groups, hall) = (sketch.group_list(), Hall { ..sketch.hall(), row_count })
  seat_count = groups.sum(group => group.head_count)
  _ = checked_allowing_pieces(groups, hall) catch problem {
    expect problem
      == if seat_count == 0 {
        :no_seats
      } else if 1 <= row_count <= seat_count {
        :no_room
      } else {
        :bad_row_count
      }

    return
  }
}

test "asking for a row count never gives larger seats" (sketch: Sketch, row_count: HeadCount) {
  groups = sketch.group_list()
  asked = arrange(groups, Hall { ..sketch.hall(), row_count }) catch _ { return }
  expect arrange(groups, sketch.hall()).seat_diameter >= asked.seat_diameter
}

test "numbers of any size are either refused or seated" (numbers: [F64; 10], aisle_after: Bool) {
  groups = [Group { name: "a", head_count: 4, aisle_after }, Group { name: "b", head_count: 3 }]
  hall = each(
    Hall { radius: numbers[0].abs(), group_aisle_width: numbers[1].abs() },
    Hall { radius: 1.0, opening: numbers[2], inner_ratio: numbers[3].abs() },
    Hall { radius: 1.0, gap_ratio: numbers[4].abs() },
    Hall {
      radius: numbers[0].abs(),
      aisles: [Aisle { angle: numbers[5], width: numbers[6].abs() }],
    },
    Hall {
      radius: numbers[0].abs(),
      reserved: [
        Reserved { center: Point { x: numbers[7], y: numbers[8] }, radius: numbers[9].abs() },
      ],
    },
  )

  _ = checked(groups, hall) catch _ { return }
}
