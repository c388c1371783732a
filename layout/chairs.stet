// Sets out rows of chairs whose size is given. Lengths here are fractions of the hall's radius.
//
// Rows are counted from the open floor, so one more at the back changes no other.

import ./blocs { has_room, is_room_for, rows_behind_keep_room }
import ./floor { Floor, Row }
import ./search { boundary }

// A hundred-thousandth, less a hair so that dividing by the radius can't lose a chair of just that.
pub const smallest_chair = 0.999999999999999e-5

// No hall has depth for this many rows, even of the smallest chairs.
const too_many_rows = 100_001

// How far a row may pass the outer edge, or a spacing fall short, as rounding might make it.
pub const allowance = 1e-9

// A chair or a spacing that's longer than the hall is wide gives the same plan as one of just that.
pub const hall_width = 2.0

pub data Chairs { diameter: F64, row_spacing: F64 }
  where smallest_chair <= diameter <= row_spacing <= hall_width

// The front row touches the open floor, and each next one is a row spacing further out.
pub spec fn Chairs.radius_of(self, inner_radius: F64, row: Size) -> F64 {
  inner_radius + @diameter / 2.0 + F64(row) * @row_spacing
}

pub spec fn Chairs.is_inside(self, inner_radius: F64, row: Size) -> Bool {
  @radius_of(inner_radius, row) + @diameter / 2.0 <= 1.0 + 1e-9
}

pub spec fn Chairs.has_depth_for_just(self, inner_radius: F64, row_count: Int) -> Bool {
  0 <= row_count <= 1 << 56
    and not @is_inside(inner_radius, row_count)
    and every row in 0..row_count { @is_inside(inner_radius, row) }
}

pub spec fn Chairs.are_front_rows(self, floor: Floor, rows: [Row]) -> Bool {
  every i, row in rows {
    @row(floor, i) returns _
      and identical(row, @row(floor, i))
      and identical(row.radius, @radius_of(floor.inner_radius, i))
      and floor.is_safe(row, @diameter / 2.0, @diameter * (1.0 + floor.gap))
      and row.keeps_step()
  }
}

fn Chairs.row_radius(self, floor: Floor, row: Size) -> F64 {
  floor.inner_radius + @diameter / 2.0 + F64(row) * @row_spacing
}

// Rounding never brings two rows more than a hair closer than the row spacing.
pub proof fn rows_keep_spacing(chairs: Chairs, floor: Floor, row: Size) {
  require row < too_many_rows, chairs.is_inside(floor.inner_radius, row + 1)
  claim chairs.radius_of(floor.inner_radius, row + 1) - chairs.radius_of(floor.inner_radius, row)
    >= chairs.row_spacing - 1e-13
}

// Returns how many rows there's depth for.
pub fn Chairs.depth(self, floor: Floor) -> Size {
  claim @has_depth_for_just(floor.inner_radius, result)

  for row in 0..too_many_rows {
    invariant every passed in 0..row { @is_inside(floor.inner_radius, passed) }

    if @row_radius(floor, row) + @diameter / 2.0 > 1.0 + allowance { return row }
  }

  panic("a chair is at least a hundred-thousandth of the radius")
}

// Returns the front rows. Unlike a fitted seat, a chair gets no spare room around it, since a
// reserved place that only touches a row would then cut it.
pub fn Chairs.rows(self, floor: Floor, row_count: Size) -> List<Row> {
  claim result.size == row_count and @are_front_rows(floor, result)

  List.filled_by(row_count, row => @row(floor, row))
}

fn Chairs.row(self, floor: Floor, row: Size) -> Row {
  floor.row(@row_radius(floor, row), @diameter / 2.0, @diameter * (1.0 + floor.gap))
}

// Returns the fewest rows that hold everyone, if a count from `fewest` to `most` does. The count is
// doubled until it's enough, since a hall may have depth for far more rows than are needed.
pub fn Chairs.fewest_rows(
  self,
  floor: Floor,
  blocs: [Size],
  fewest: Size,
  most: Size,
) -> List<Row>? {
  require 1 <= fewest <= max(most, 1), blocs.size >= 1

  claim if result is some(rows) {
    fewest <= rows.size <= most and @are_front_rows(floor, rows) and is_room_for(blocs, rows)
  }

  claim if result is some(rows) {
    every count in fewest..rows.size { not is_room_for(blocs, rows[..count]) }
  }

  claim if result is none {
    @rows(floor, most) returns _ and not is_room_for(blocs, @rows(floor, most))
  }

  var too_few = fewest - 1
  loop {
    decreases most - too_few
    invariant too_few == fewest - 1
      or (fewest <= too_few <= most
        and @rows(floor, too_few) returns _
        and not is_room_for(blocs, @rows(floor, too_few)))

    var rows = @rows(floor, min(2 * too_few + 1, most))
    if has_room(rows, blocs) {
      prove too_few < fewest or not is_room_for(blocs, rows[..too_few])

      enough = boundary(rows.size, too_few, count => has_room(rows[..count], blocs))
      prove every count in fewest..enough { not is_room_for(blocs, rows[..count]) } by {
        rows_behind_keep_room(rows[..enough - 1], rows[..count], blocs)
      }

      rows.truncate(enough)
      return rows
    }

    if rows.size == most { return none }
    too_few = rows.size
  }
}
