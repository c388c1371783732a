// Gives out the seats of one setting, and judges whether that chart may replace another.

import ./angles { Angle, half_turn, separation }
import ./closeness { Closeness }
import ./floor { Floor, Row }
import ./label_order
import ./pieces
import ./reorder { reorder }
import ./seat_kind { SeatKind }
import ./seating { Setting }
import ./sections { side_of }
import ./sweep { TakenSeat, is_in_order, sweep }

// What stays the same, wherever the seats are along their rows.
pub data Venue { floor: read Floor, seat_kind: SeatKind, rows: [Row], head_counts: [Size] }

// Who sits where. The first four fields are those of a plan.
pub data Chart {
  group_aisles: List<Angle>,
  seats: List<TakenSeat>,
  closeness: Closeness,
  groups_in_pieces: List<Int>,
  // The labels should be in order, and no seating was found in which they are.
  is_out_of_order: Bool,
}

// A reserved place that reaches no row is in nobody's way, so it doesn't count.
pub fn Venue.place_reaches_a_row(self) -> Bool {
  @floor.place_reaches_any(@rows, @seat_kind.radius())
}

pub fn Venue.chart(self, setting: Setting) -> Chart {
  proved require @allows(setting)

  claim @seats_everyone(result)
  claim @keeps_margins(result)

  var group_aisles = setting.group_aisles
  if @floor.group_aisle_half_width is not none and @floor.is_ring() { group_aisles.push(half_turn) }

  aisles = group_aisles + @floor.aisles.map(aisle => aisle.angle)
  closeness = Closeness.of(
    setting.rows,
    aisles,
    @floor,
    @seat_kind.diameter(),
    @seat_kind.row_spacing(@floor),
  )
  place_reaches_a_row = @place_reaches_a_row()
  var seats = sweep(setting.rows, @head_counts, aisles, place_reaches_a_row)
  var is_out_of_order = not place_reaches_a_row and not label_order.are_in_order(seats)
  if is_out_of_order
      and reorder(seats, setting.rows, @head_counts, aisles, closeness) is some(reordered) {
    seats = reordered
    is_out_of_order = false
  }

  prove every row in setting.rows {
    every j in 0..row.angles.size {
      every i in 0..j { row.angles[j] - row.angles[i] >= row.step }
    }
  }

  prove every seat in seats {
    seat.row < @rows.size and @floor.is_safe_at(seat.angle, @rows[seat.row], @seat_kind.radius())
  }

  groups_in_pieces = pieces.groups_in_pieces(seats, closeness)
  Chart { group_aisles, seats, closeness, groups_in_pieces, is_out_of_order }
}

// Decides whether a chart may replace another, once seats have been moved. It may only part groups
// that were parted anyway, and may have to keep the labels in order. If a place reaches a row,
// neither of those is promised, so any chart will do.
pub fn Venue.accepts(self, chart: Chart, parted_anyway: [Int], needs_order: Bool) -> Bool {
  claim result
    == (@place_reaches_a_row()
      or (not (needs_order and chart.is_out_of_order)
        and every group in chart.groups_in_pieces { parted_anyway.has(group) }))

  if @place_reaches_a_row() { return true }
  if needs_order and chart.is_out_of_order { return false }

  excused = Set.of(parted_anyway)
  chart.groups_in_pieces.all(group => excused.has(group))
}

pub spec fn Venue.has_safe_rows(self) -> Bool {
  every row in @rows {
    @floor.is_safe(row, @seat_kind.radius(), @seat_kind.room() * (1.0 + @floor.gap))
  }
}

pub spec fn Venue.allows(self, setting: Setting) -> Bool {
  setting.is_safe(@rows, @floor, @seat_kind.radius())
    and (setting.group_aisles.is_empty() or @floor.group_aisle_half_width is not none)
}

// Every group has its head count, in order and side by side, and those in pieces are listed.
pub spec fn Venue.seats_everyone(self, chart: Chart) -> Bool {
  chart.seats.size == @head_counts.sum()
    and every group, head_count in @head_counts {
      chart.seats.count(seat => seat.group == group) == head_count
    }
    and is_in_order(chart.seats)
    and keep_to_sides(chart.seats, chart.group_aisles, @floor)
    and every group: Int {
      chart.groups_in_pieces.has(group) == pieces.is_in_pieces(group, chart.seats, chart.closeness)
    }
}

// Nobody is seated past an aisle until all the seats before it are taken.
pub spec fn keep_to_sides(seats: [TakenSeat], group_aisles: [Angle], floor: Floor) -> Bool {
  aisles = group_aisles + floor.aisles.map(aisle => aisle.angle)
  aisles.size <= Size.max_items()
    and seats.is_sorted_by(seat => seat.side)
    and every seat in seats { seat.side == side_of(seat.angle, aisles) }
}

// Each seat keeps its row's margins from the obstacles, the aisles and the other seats.
pub spec fn Venue.keeps_margins(self, chart: Chart) -> Bool {
  (chart.group_aisles.is_empty() or @floor.group_aisle_half_width is not none)
    and every i, seat in chart.seats {
      seat.row < @rows.size
        and @floor.is_safe_at(seat.angle, @rows[seat.row], @seat_kind.radius())
        and every aisle in chart.group_aisles {
          if aisle.abs() <= @floor.half_opening {
            separation(seat.angle, aisle) >= @rows[seat.row].aisle_margin
          }
        }
        and every earlier in chart.seats[..i] {
          if earlier.row == seat.row {
            separation(earlier.angle, seat.angle) >= @rows[seat.row].step
          }
        }
    }
}
