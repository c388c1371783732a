// Decides everything about a layout in whole ticks and grains, where the rules can be proved.

import ../seats { Group, Hall, Problem }
import ./angles { Angle, half_turn }
import ./blocs { place_aisles }
import ./floor { Floor, Row, SeatSize }
import ./pieces
import ./request
import ./seating
import ./sweep { Place, is_in_order, sweep }

pub data Plan {
  floor: Floor,
  size: SeatSize,
  rows: List<Row>,
  // Where the aisles that follow groups are, in clockwise order.
  group_aisles: List<Angle>,
  places: List<Place>,
  groups_in_pieces: List<Int>,
}

pub fn plan_for(groups: [Group], hall: Hall) -> Plan fails Problem {
  claim if succeeds {
    every index, group in groups {
      result.places.count(place => place.group == index) == group.head_count
    }
  }

  claim if succeeds { result.places.size == groups.sum(group => group.head_count) }
  claim if succeeds { is_in_order(result.places) }

  head_counts = request.head_counts(groups)
  blocs = request.blocs(groups, head_counts)
  has_group_aisles = request.needs_group_aisles(groups, blocs, hall)
  floor = request.floor(hall, has_group_aisles)
  fit = request.fit(floor, blocs, hall.row_count)

  rows = floor.rows(fit.row_count, fit.size)
  var group_aisles = place_aisles(rows, blocs)
  seat_rows = seating.set_out(rows, blocs, group_aisles)
  if has_group_aisles and floor.is_ring() { group_aisles.push(half_turn) }

  aisles = group_aisles + floor.aisles.map(aisle => aisle.angle)
  places = sweep(seat_rows, head_counts, aisles, not floor.reserved.is_empty())
  groups_in_pieces = pieces.groups_in_pieces(places, pieces.close_angles(seat_rows, aisles))
  Plan { floor, size: fit.size, rows, group_aisles, places, groups_in_pieces }
}
