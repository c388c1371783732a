// Tests which of the aisles that follow groups are listed as overlapped by a reserved place.

import random
import seats { Aisle, Hall, Layout, Point, Reserved }
import ./chairs { room, row_sizes, with_aisles }
import ./rules { checked, checked_allowing_pieces }

fn place_at(angle: F64, distance: F64, radius: F64) -> Reserved {
  Reserved { center: Point.polar(angle, distance), radius }
}

fn two_forties(reserved: [Reserved]) -> Layout {
  checked(with_aisles([40, 40]), Hall { ..room, reserved })
}

test "an aisle that runs into a pillar stays where it is, and is listed" {
  layout = two_forties([place_at(0.0, 4.45, 0.4)])
  expect layout.row_radii.map(radius => radius.round_to(9)) == [2.25, 3.35, 4.45, 5.55, 6.65]
  expect row_sizes(layout) == [8, 12, 16, 20, 24]
  expect layout.group_aisles == [Aisle { angle: 0.0, width: 0.4 }]
  expect layout.overlapped_aisles == [0]
}

test "it isn't listed for a place that's beside it, behind the last row or before the first" {
  place = each(place_at(45.0, 4.45, 0.4), place_at(0.0, 7.5, 0.4), place_at(0.0, 0.0, 2.0))
  expect two_forties([place]).overlapped_aisles == []
}

// The shared checks measure each aisle against each place.
test "the list is exact in rooms with pillars and three aisles" (seed: u64) {
  var rng = random.new(seed)
  opening = each(180.0, 360.0)
  groups = with_aisles(List.filled_by(4, _ => rng.between(1, 15)))
  reserved = List.filled_by(rng.between(1, 4), _ => {
    place_at((rng.float() - 0.5) * opening, 8.0 * rng.float(), rng.float() * rng.float())
  })

  hall = Hall { ..room, opening, reserved, close_up: rng.chance(0.5) }
  _ = checked_allowing_pieces(groups, hall) catch :only_room_for(_) { return }
}
