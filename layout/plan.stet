// Decides everything about a layout in whole ticks and grains, where the rules can be proved.

part proofs/plan

import ../seats { Group, Hall, Problem }
import ./angles { Angle, margin_from_ray, separation }
import ./blocs { is_room_for, one_bloc_needs_no_aisle, place_aisles, rows_behind_keep_room }
import ./capacity { capacity_of, is_refused, is_verdict, room_for, usable_rows }
import ./chairs { Chairs, rows_keep_spacing }
import ./chart { Chart, Venue, keep_to_sides }
import ./closed_chart { closed_chart }
import ./closeness { Closeness }
import ./floor { Floor, Row, SeatSize, Strip, drawn_diameter, grains_per_radius, widest_proved_gap }
import ./pieces
import ./request
import ./seat_kind { SeatKind }
import ./seating { Setting }
import ./sizing { Fit, is_best }
import ./sweep { TakenSeat, is_in_order }

pub data Plan {
  floor: Floor,
  // The number of seats in each series of groups between their aisles.
  blocs: List<Size>,
  seat_kind: SeatKind,
  rows: List<Row>,
  // Where the aisles that follow groups are, in clockwise order.
  group_aisles: List<Angle>,
  seats: List<TakenSeat>,
  closeness: Closeness,
  groups_in_pieces: List<Int>,
} where every aisle in group_aisles { aisle.abs() <= floor.half_opening }

// This doesn't call `SeatKind.radius`, so that the claims would catch a slip there.
pub spec fn Plan.seat_radius(self) -> F64 { @seat_kind.room() / 2.0 }

pub spec fn Plan.place_reaches_a_row(self) -> Bool {
  @floor.place_reaches_any(@rows, @seat_radius())
}

// A seat may be anywhere on the rows' arcs, so seats could be set out on them again.
pub spec fn Plan.has_safe_rows(self) -> Bool {
  every row in @rows {
    @floor.is_safe(row, @seat_radius(), @seat_kind.room() * (1.0 + @floor.gap)) and row.keeps_step()
  }
}

// The seat is clear of the walls, the reserved places and both kinds of aisle.
pub spec fn Plan.is_clear(self, seat: TakenSeat) -> Bool {
  if seat.row >= @rows.size { return false }

  (radius, seat_radius) = (@rows[seat.row].radius, @seat_radius())
  @floor.is_clear(seat.angle, radius, seat_radius) and every aisle in @group_aisles {
    @floor.group_aisle_half_width is some(half_width)
      and separation(seat.angle, aisle) >= margin_from_ray(half_width + seat_radius, radius)
  }
}

// Any two seats of a row are a diameter and a gap apart, even around the back of the hall.
pub spec fn Plan.keeps_neighbors_apart(self) -> Bool {
  every i, later in @seats {
    later.row < @rows.size and every earlier in @seats[..i] {
      if earlier.row == later.row {
        separation(earlier.angle, later.angle)
          >= 2
            * margin_from_ray(@seat_kind.room() * (1.0 + @floor.gap) / 2.0, @rows[later.row].radius)
      }
    }
  }
}

// Returns how far the rim is from the center. The last row of chairs may be well short of the edge.
pub fn Plan.rim(self) -> F64 {
  :chairs(chairs) = @seat_kind else return 1.0

  // A row may pass the edge by a hair, which would overflow in the very largest hall.
  min(@rows[@rows.size - 1].radius + chairs.diameter / 2.0, 1.0)
}

// Returns the indexes of the aisles that follow groups which a reserved place overlaps, between the
// front row and the last.
pub fn Plan.overlapped_aisles(self) -> List<Int> {
  claim are_indexes(result, @group_aisles.size)

  half_width = @floor.group_aisle_half_width else return []
  (front, back) = (@rows[0].radius, @rows[@rows.size - 1].radius)
  var overlapped = List<Int>()
  for index, angle in @group_aisles {
    if @floor.reserved.any(disc => disc.overlaps(Strip { angle, half_width }, front, back)) {
      overlapped.push(index)
    }
  }

  overlapped
}

// They're positions in a list of this size, in order and with none repeated.
pub spec fn are_indexes(indexes: [Int], size: Int) -> Bool {
  every i, index in indexes { 0 <= index < size and (i == 0 or indexes[i - 1] < index) }
}

pub fn plan_for(groups: [Group], hall: Hall) -> Plan fails Problem {
  claim if succeeds {
    every index, group in groups {
      result.seats.count(seat => seat.group == index) == group.head_count
    }
  }

  claim if succeeds { result.seats.size == groups.sum(group => group.head_count) }
  claim if succeeds { is_in_order(result.seats) }
  claim if succeeds { request.describes(result.floor, hall) }
  claim if succeeds {
    every seat in result.seats { result.is_clear(seat) }
  }

  claim if succeeds { result.keeps_neighbors_apart() }
  claim if succeeds { result.has_safe_rows() }
  claim if succeeds and result.seat_kind is :fitted(size) and hall.gap_ratio <= widest_proved_gap {
    result.floor.keeps_rows_apart(result.rows, size)
  }

  claim if succeeds { result.blocs.sum() == result.seats.size }
  claim if succeeds {
    result.blocs == request.blocs(groups, request.head_counts(groups))
      and (result.floor.group_aisle_half_width is not none)
        == request.needs_group_aisles(groups, result.blocs, hall)
  }

  claim if succeeds and hall.chair_size is none and hall.row_count is some(count) {
    1 <= count <= result.blocs.sum() <= 1 << 56
  }

  claim if succeeds and hall.chair_size is none {
    result.seat_kind is :fitted(size)
      and result.rows.size >= 1
      and is_best(
        Fit { row_count: result.rows.size, size },
        result.floor,
        result.blocs,
        request.counts_for(result.blocs, hall.row_count),
      )
  }

  claim if succeeds and hall.chair_size is not none {
    result.seat_kind is :chairs(chairs)
      and are_chair_rows(result.rows, chairs, hall, result.floor, result.blocs)
  }

  claim if succeeds and hall.chair_size is not none { is_verdict(true, groups, result.blocs, hall) }
  claim if fails :only_room_for(room) {
    hall.chair_size is not none
      and request.head_counts(groups) returns counts
      and request.blocs(groups, counts) returns all
      and is_refused(room, groups, all, hall)
  }

  claim if fails :no_room { hall.chair_size is none }
  claim if succeeds {
    keep_to_sides(result.seats, result.group_aisles, result.floor)
  }

  claim if succeeds {
    every group: Int {
      result.groups_in_pieces.has(group)
        == pieces.is_in_pieces(group, result.seats, result.closeness)
    }
  }

  claim if fails Problem(problem) {
    problem is :no_room | :only_room_for(_) or request.has_fault(problem, groups, hall)
  }

  claim if succeeds {
    every problem: Problem { not request.has_fault(problem, groups, hall) }
  }

  head_counts = request.head_counts(groups)
  blocs = request.blocs(groups, head_counts)
  if request.is_shut(hall) { fail :no_room }

  has_group_aisles = request.needs_group_aisles(groups, blocs, hall)
  floor = request.floor(hall, has_group_aisles)
  (seat_kind, rows) = choose_rows(groups, hall, floor, blocs)

  aisles = place_aisles(rows, blocs)
  spread = Setting { rows: seating.set_out(rows, blocs, aisles), group_aisles: aisles }
  venue = Venue { floor, seat_kind, rows, head_counts }
  Chart { group_aisles, seats, closeness, groups_in_pieces, .. } = if hall.close_up {
    closed_chart(venue, spread)
  } else {
    venue.chart(spread)
  }

  Plan { floor, blocs, seat_kind, rows, group_aisles, seats, closeness, groups_in_pieces }
}

// The rows are the ones that were asked for, or else the fewest that have room. There's depth for
// all.
pub spec fn are_chair_rows(
  rows: [Row],
  chairs: Chairs,
  hall: Hall,
  floor: Floor,
  blocs: [Size],
) -> Bool {
  opaque

  request.describes_chairs(chairs, hall)
    and chairs.are_front_rows(floor, rows)
    and is_room_for(blocs, rows)
    and every row in 0..rows.size { chairs.is_inside(floor.inner_radius, row) }
    and every i in 1..rows.size {
      rows[i].radius - rows[i - 1].radius >= chairs.row_spacing - 1e-13
    }
    and if hall.row_count is some(count) {
      rows.size == count
    } else {
      every count in 1..rows.size { not is_room_for(blocs, rows[..count]) }
    }
}

fn choose_rows(groups: [Group], hall: Hall, floor: Floor, blocs: [Size]) -> (SeatKind, List<Row>)
    fails Problem {
  proved require blocs.size >= 1 and every bloc in blocs { bloc >= 1 }
  proved require request.floor(hall, request.needs_group_aisles(groups, blocs, hall)) returns made
    and identical(made, floor)

  claim if succeeds and hall.chair_size is not none { is_verdict(true, groups, blocs, hall) }
  claim if fails :only_room_for(room) {
    hall.chair_size is not none and is_refused(room, groups, blocs, hall)
  }

  claim if succeeds {
    every row in result.1 {
      floor.is_safe(row, result.0.room() / 2.0, result.0.room() * (1.0 + floor.gap))
        and row.keeps_step()
    }
  }

  claim if succeeds and result.0 is :fitted(size) and floor.gap <= widest_proved_gap {
    floor.keeps_rows_apart(result.1, size)
  }

  claim if succeeds and hall.chair_size is not none {
    result.0 is :chairs(chairs) and are_chair_rows(result.1, chairs, hall, floor, blocs)
  }

  claim if succeeds and identical(floor.inner_radius, hall.inner_ratio) {
    every problem: Problem { not request.chairs_have_fault(problem, hall) }
  }

  if request.chairs(hall) is some(chairs) {
    most = request.most_rows(chairs, floor, hall.row_count)
    rows = chairs.fewest_rows(floor, blocs, hall.row_count else 1, most)
      else fail :only_room_for(room_for(groups, blocs, hall))
    prove every i in 1..rows.size {
      rows[i].radius - rows[i - 1].radius >= chairs.row_spacing - 1e-13
    } by {
      rows_keep_spacing(chairs, floor, i - 1)
    }

    prove is_verdict(true, groups, blocs, hall) by {
      if usable_rows(hall, request.needs_group_aisles(groups, blocs, hall)) returns all {
        rows_behind_keep_room(all, rows, blocs)
      }
    }

    return (:chairs(chairs), rows)
  }

  fit = request.fit(floor, blocs, hall.row_count)
  (:fitted(fit.size), floor.rows(fit.row_count, fit.size))
}
