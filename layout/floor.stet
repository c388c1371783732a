// Works out where seats of a given size may go. Lengths here are fractions of the hall's radius.

part proofs/floor

import ./angles {
  Angle, Margin, Step, full_turn, half_turn, margin_from_point, margin_from_ray, separation,
  to_degrees,
}
import ./arcs { Arc, Blocked, are_apart }

// A seat's diameter is a whole number of grains, so that sizes can be searched and compared
// exactly.
pub const grains_per_radius = 1 << 40

// Proofs about floats need a range. A gap that's wider than this only leaves room for one row.
pub const widest_proved_gap = 1e13

// Rounding angles to ticks may take a place over an aisle that it only touches, by less than this.
const grazing = 1e-10

pub type SeatSize = Int where 2 <= it <= grains_per_radius
pub type RowCount = Size where it >= 1

// An aisle, which covers all that's within `half_width` of a ray out of the center.
pub data Strip { angle: Angle, half_width: F64 }

// A reserved place, whose center is at this angle and distance from the hall's.
pub data Disc { angle: Angle, distance: F64, radius: F64 }

fn Disc.reaches(self, row_radius: F64, seat_radius: F64) -> Bool {
  (row_radius - @distance).abs() < @radius + seat_radius
}

// The aisle is a rectangle here, whose ends are `front` and `back` from the center.
pub fn Disc.overlaps(self, aisle: Strip, front: F64, back: F64) -> Bool {
  apart = to_degrees(separation(@angle, aisle.angle)).to_radians()
  (along, across) = (@distance * apart.cos(), @distance * apart.sin())
  (past_end, past_side) = (max(front - along, along - back), across - aisle.half_width)

  // This is negative if the place's center is inside the rectangle.
  away = if min(past_end, past_side) > 0.0 {
    past_end.hypot(past_side)
  } else {
    max(past_end, past_side)
  }

  away < @radius - grazing
}

pub data Floor {
  half_opening: Angle,
  inner_radius: F64,
  gap: F64,
  aisles: List<Strip> = [],
  reserved: List<Disc> = [],
  // This is none unless some group has an aisle after it.
  group_aisle_half_width: F64? = none,
} where half_opening >= 0 and 0.0 <= inner_radius < 1.0 and 0.0 <= gap <= F64.max_value()

// The arcs are in clockwise order. They don't yet allow for the aisles that follow groups, from
// which seats have to keep `aisle_margin`.
pub data Row { radius: F64, step: Step, aisle_margin: Margin, arcs: List<Arc> }

// The diameter that the caller is told. It's one grain less than the room that each seat is given,
// so seats that touch don't overlap even when their positions have been rounded.
pub fn drawn_diameter(size: SeatSize) -> F64 { F64(size - 1) / F64(grains_per_radius) }

// Returns the size at which this many rows reach from the outer edge to the inner one.
pub fn Floor.full_depth_size(self, row_count: RowCount) -> SeatSize? {
  diameter = (1.0 - @inner_radius) / (F64(row_count) + F64(row_count - 1) * @gap)
  SeatSize.of(try (diameter * F64(grains_per_radius)).to_int())
}

// Returns the rows from front to back. The back row touches the outer edge, where there's the most
// room, and rows are as far apart as the seats in a full row are.
pub fn Floor.rows(self, row_count: RowCount, size: SeatSize) -> List<Row> {
  claim result.size == row_count
  claim every row in result { @is_safe(row, seat_radius_of(size), @pitch_of(size)) }
  claim every row in result { row.keeps_step() }
  claim every i, row in result {
    @row_for(size, row_count - 1 - i) returns _
      and identical(row, @row_for(size, row_count - 1 - i))
  }

  claim if @gap <= widest_proved_gap and @has_depth_for(row_count, size) {
    @keeps_rows_apart(result, size)
  }

  prove every behind in 0..row_count {
    if @gap <= widest_proved_gap and @has_depth_for(row_count, size) {
      @is_inside(@radius_of(size, behind), size)
    }
  } by {
    row_is_inside(self, row_count, size, behind)
  }

  prove every behind in 0..row_count - 1 {
    if @gap <= widest_proved_gap and @has_depth_for(row_count, size) {
      @radius_of(size, behind) - @radius_of(size, behind + 1) >= drawn_diameter(size) * (1.0 + @gap)
    }
  } by {
    rows_are_apart(self, row_count, size, behind)
  }

  List.filled_by(row_count, row => @row_for(size, row_count - 1 - row))
}

// A row only depends on how many are behind it, so adding one in front changes no other.
fn Floor.row_for(self, size: SeatSize, rows_behind: Size) -> Row {
  diameter = F64(size) / F64(grains_per_radius)
  @row(@row_radius(diameter, rows_behind), diameter / 2.0, diameter * (1.0 + @gap))
}

fn Floor.row_radius(self, diameter: F64, rows_behind: Size) -> F64 {
  1.0 - diameter / 2.0 - F64(rows_behind) * (diameter * (1.0 + @gap))
}

// Returns rows that have all the room that any size from `low` to `high` would leave. They're only
// for ruling those sizes out, since a seat on them may overlap a reserved place.
pub fn Floor.roomiest_rows(self, row_count: RowCount, low: SeatSize, high: SeatSize) -> List<Row> {
  claim result.size == row_count
  claim every i, row in result {
    @roomiest_row(low, high, row_count - 1 - i) returns _
      and identical(row, @roomiest_row(low, high, row_count - 1 - i))
  }

  List.filled_by(row_count, row => @roomiest_row(low, high, row_count - 1 - row))
}

fn Floor.roomiest_row(self, low: SeatSize, high: SeatSize, rows_behind: Size) -> Row {
  claim if @row_for(low, rows_behind) returns row { result.covers(row) }

  // The smallest seats do best against the walls, the aisles and each other.
  var row = Floor { ..self, reserved: [] }.row_for(low, rows_behind)
  var spans = List<Blocked>()
  for disc in @reserved {
    invariant if @row_for(low, rows_behind) returns real {
      every angle: Angle {
        if real.has_room_at(angle) { misses_all(angle, spans) }
      }
    }

    // A seat moves in a straight line as it grows. So if it overlaps a circle at both ends of the
    // range, it does so all the way.
    at_low = @margin_from(disc, low, rows_behind) else continue
    at_high = @margin_from(disc, high, rows_behind) else continue
    block(edit spans, disc.angle, min(at_low, at_high), row.step / 2)
  }

  if not spans.is_empty() { row.arcs = row.arcs.flat_map(arc => arc.without(spans)) }
  row
}

fn Floor.margin_from(self, disc: Disc, size: SeatSize, rows_behind: Size) -> Margin? {
  diameter = F64(size) / F64(grains_per_radius)
  margin_from_point(disc.radius + diameter / 2.0, @row_radius(diameter, rows_behind), disc.distance)
}

// Returns the angles of the reserved places that a seat would overlap, if it slid along its row.
pub fn Floor.places_reaching(self, radius: F64, seat_radius: F64) -> List<Angle> {
  @reserved.filter(disc => disc.reaches(radius, seat_radius)).map(disc => disc.angle)
}

// Returns whether a seat would overlap a reserved place, anywhere on the circle of one of the rows.
pub fn Floor.place_reaches_any(self, rows: [Row], seat_radius: F64) -> Bool {
  rows.any(row => @reserved.any(disc => disc.reaches(row.radius, seat_radius)))
}

// Returns whether seats at these angles are all clear of the fixed aisles and the reserved places.
pub fn Floor.is_unobstructed(self, angles: [Angle], radius: F64, seat_radius: F64) -> Bool {
  claim result == every angle in angles { @avoids_obstacles(angle, radius, seat_radius) }

  @aisles.all(aisle => {
    margin = margin_from_ray(aisle.half_width + seat_radius, radius)
    angles.all(angle => separation(angle, aisle.angle) > margin)
  })
    and @reserved.all(disc => {
      margin = margin_from_point(disc.radius + seat_radius, radius, disc.distance) else return true
      angles.all(angle => separation(angle, disc.angle) > margin)
    })
}

// Returns the angles of the fixed aisles, in clockwise order.
pub fn Floor.fences(self) -> List<Angle> { @aisles.map(aisle => aisle.angle).sorted() }

pub fn Floor.is_ring(self) -> Bool { @half_opening == half_turn }

pub spec fn seat_radius_of(size: SeatSize) -> F64 { F64(size) / F64(grains_per_radius) / 2.0 }

// The least distance between the centers of two seats.
pub spec fn Floor.pitch_of(self, size: SeatSize) -> F64 {
  F64(size) / F64(grains_per_radius) * (1.0 + @gap)
}

pub spec fn Floor.has_depth_for(self, row_count: RowCount, size: SeatSize) -> Bool {
  @full_depth_size(row_count) is some(deepest) and size <= deepest
}

// Seats as they're drawn are between the open floor and the outer edge, and a gap from the next
// row.
pub spec fn Floor.keeps_rows_apart(self, rows: [Row], size: SeatSize) -> Bool {
  every row in rows { @is_inside(row.radius, size) } and every i in 1..rows.size {
    rows[i].radius - rows[i - 1].radius >= drawn_diameter(size) * (1.0 + @gap)
  }
}

pub spec fn Floor.is_inside(self, radius: F64, size: SeatSize) -> Bool {
  @inner_radius <= radius - drawn_diameter(size) / 2.0
    and radius + drawn_diameter(size) / 2.0 <= 1.0
}

// A seat that's centered here is clear of the walls, the fixed aisles and the reserved places.
pub spec fn Floor.is_clear(self, angle: Angle, radius: F64, seat_radius: F64) -> Bool {
  (@half_opening == half_turn
      or angle.abs() + margin_from_ray(seat_radius, radius) <= @half_opening)
    and @avoids_obstacles(angle, radius, seat_radius)
}

pub spec fn Floor.avoids_obstacles(self, angle: Angle, radius: F64, seat_radius: F64) -> Bool {
  every aisle in @aisles {
    separation(angle, aisle.angle) > margin_from_ray(aisle.half_width + seat_radius, radius)
  }
    and every disc in @reserved {
      if margin_from_point(disc.radius + seat_radius, radius, disc.distance) is some(margin) {
        separation(angle, disc.angle) > margin
      }
    }
}

// The row's margins are wide enough, and a seat may be anywhere on its arcs.
pub spec fn Floor.is_safe(self, row: Row, seat_radius: F64, pitch: F64) -> Bool {
  row.step == 2 * margin_from_ray(pitch / 2.0, row.radius)
    and (if @group_aisle_half_width is some(half_width) {
      row.aisle_margin >= margin_from_ray(half_width + seat_radius, row.radius)
    })
    and every angle: Angle {
      if row.has_room_at(angle) { @is_safe_at(angle, row, seat_radius) }
    }
}

// A seat here is clear, and can't reach another seat or an aisle around the back of the hall.
pub spec fn Floor.is_safe_at(self, angle: Angle, row: Row, seat_radius: F64) -> Bool {
  @is_clear(angle, row.radius, seat_radius)
    and 2 * angle.abs() + row.step <= full_turn
    and (@group_aisle_half_width is none
      or angle.abs() + row.aisle_margin + @half_opening < full_turn)
}

// Seats are a step apart whether they share an arc, or have an obstacle or an aisle between them.
pub spec fn Row.keeps_step(self) -> Bool {
  @arcs.all(arc => arc.step == @step) and are_apart(@arcs, @step) and 2 * @aisle_margin >= @step
}

pub spec fn Row.has_room_at(self, angle: Int) -> Bool {
  any arc in @arcs { arc.first <= angle <= arc.last }
}

// A seat may be anywhere in this row that it may be in the other, with the same margins.
pub spec fn Row.covers(self, other: Row) -> Bool {
  @step == other.step
    and @aisle_margin == other.aisle_margin
    and @arcs.all(arc => arc.step == @step)
    and every angle: Angle {
      if other.has_room_at(angle) { @has_room_at(angle) }
    }
}

// Returns a row whose seats are at least `pitch` apart, from center to center.
pub fn Floor.row(self, radius: F64, seat_radius: F64, pitch: F64) -> Row {
  claim identical(result.radius, radius) and @is_safe(result, seat_radius, pitch)
  claim result.keeps_step()

  spec bounds = @end_and_aisle_margin(radius, seat_radius, result.step / 2)
  claim result.aisle_margin == bounds.1 and every angle: Angle {
    result.has_room_at(angle)
      == (angle.abs() <= bounds.0 and @is_unblocked(angle, radius, seat_radius, result.step / 2))
  }

  half_step = margin_from_ray(pitch / 2.0, radius)
  step = 2 * half_step
  (end, aisle_margin) = @end_and_aisle_margin(radius, seat_radius, half_step)
  if end < 0 { return Row { radius, step, aisle_margin, arcs: [] } }

  has_seam = @is_ring() and @group_aisle_half_width is none
  whole = Arc { first: -end, last: end, step, starts_at_seam: has_seam, ends_at_seam: has_seam }
  Row {
    radius,
    step,
    aisle_margin,
    arcs: whole.without(@blocked_spans(radius, seat_radius, half_step)),
  }
}

// Returns whether the aisles that follow groups would leave no floor for one of this many blocs,
// even on the outer edge and with seats of no size. Any real seats leave less.
pub fn Floor.is_all_aisles(self, bloc_count: Size) -> Bool {
  (end, aisle_margin) = @end_and_aisle_margin(1.0, 0.0, 1)
  bloc_count - 1 > end.floor_div(aisle_margin)
}

// Returns how far from the middle of a row a seat may be, and how near an aisle that follows a
// group.
fn Floor.end_and_aisle_margin(
  self,
  radius: F64,
  seat_radius: F64,
  half_step: Margin,
) -> (Int, Margin) {
  // The two ends of a row are neighbors too, if the hall is a ring or nearly one.
  var end = half_turn - half_step
  if not @is_ring() {
    end = min(end, @half_opening - margin_from_ray(seat_radius, radius))
  }

  // For the same reason, an aisle that's placed near one end mustn't reach the seats at the other.
  var aisle_margin = half_step
  if @group_aisle_half_width is some(half_width) {
    aisle_margin = max(margin_from_ray(half_width + seat_radius, radius), half_step)
    end = min(end, full_turn - @half_opening - aisle_margin - 1)
  }

  (end, aisle_margin)
}

fn Floor.blocked_spans(self, radius: F64, seat_radius: F64, half_step: Margin) -> List<Blocked> {
  claim every span in result { span.to - span.from >= 2 * half_step }
  claim every angle: Angle {
    misses_all(angle, result) == @is_unblocked(angle, radius, seat_radius, half_step)
  }

  var spans = List<Blocked>()
  for aisle in @aisles {
    margin = margin_from_ray(aisle.half_width + seat_radius, radius)
    block(edit spans, aisle.angle, margin, half_step)
  }

  for disc in @reserved {
    margin = margin_from_point(disc.radius + seat_radius, radius, disc.distance) else continue
    block(edit spans, disc.angle, margin, half_step)
  }

  spans
}

// Keeps seats away from an obstacle, even if they reach it around the back of the hall.
fn block(edit spans: List<Blocked>, angle: Angle, margin: Margin, half_step: Margin) {
  claim every other: Angle {
    misses_all(other, spans)
      == (misses_all(other, old spans) and separation(other, angle) > max(margin, half_step))
  }

  // The seats on either side are neighbors, so they stay a step apart however thin the obstacle is.
  // The extra tick is for the rounding of its angle.
  clearance = max(margin, half_step) + 1
  for center in [angle - full_turn, angle, angle + full_turn] {
    spans.push(Blocked { from: center - clearance, to: center + clearance })
  }
}

spec fn misses_all(angle: Int, spans: [Blocked]) -> Bool {
  every span in spans { angle <= span.from or span.to <= angle }
}

// A seat here avoids the obstacles, and is more than half a step from the middle of any in its row.
spec fn Floor.is_unblocked(
  self,
  angle: Angle,
  radius: F64,
  seat_radius: F64,
  half_step: Int,
) -> Bool {
  every aisle in @aisles {
    separation(angle, aisle.angle)
      > max(margin_from_ray(aisle.half_width + seat_radius, radius), half_step)
  }
    and every disc in @reserved {
      if margin_from_point(disc.radius + seat_radius, radius, disc.distance) is some(margin) {
        separation(angle, disc.angle) > max(margin, half_step)
      }
    }
}
