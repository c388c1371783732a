// Sets out rows of chairs whose size is given. Lengths here are fractions of the hall's radius.
//
// Rows are counted from the open floor, so one more at the back changes no other.

import ./blocs { has_room }
import ./floor { Floor, Row }
import ./search { boundary }

// A hundred-thousandth, less a hair so that dividing by the radius can't lose a chair of just that.
pub const smallest_chair = 0.999999999999999e-5

// No hall has depth for this many rows, even of the smallest chairs.
const too_many_rows = 100_001

// How far a row may pass the outer edge, or a spacing fall short, as rounding might make it.
pub const allowance = 1e-9

// A chair or a spacing that's longer than the hall is wide gives the same plan as one of just that.
pub const hall_width = 2.0

pub data Chairs { diameter: F64, row_spacing: F64 }
  where smallest_chair <= diameter <= row_spacing <= hall_width

fn Chairs.row_radius(self, floor: Floor, row: Size) -> F64 {
  floor.inner_radius + @diameter / 2.0 + F64(row) * @row_spacing
}

// Returns how many rows there's depth for.
pub fn Chairs.depth(self, floor: Floor) -> Size {
  for row in 0..too_many_rows {
    if @row_radius(floor, row) + @diameter / 2.0 > 1.0 + allowance { return row }
  }

  panic("a chair is at least a hundred-thousandth of the radius")
}

// Returns the front rows. A chair gets no spare room around it, as a fitted seat does, since a
// reserved place that only touches a row would then cut it.
pub fn Chairs.rows(self, floor: Floor, row_count: Size) -> List<Row> {
  List.filled_by(row_count, row => @row(floor, row))
}

fn Chairs.row(self, floor: Floor, row: Size) -> Row {
  floor.row(@row_radius(floor, row), @diameter / 2.0, @diameter * (1.0 + floor.gap))
}

// Returns the fewest rows that hold everyone, if a count from `fewest` to `most` does. The count is
// doubled until it's enough, since a hall may have depth for far more rows than are needed.
pub fn Chairs.fewest_rows(
  self,
  floor: Floor,
  blocs: [Size],
  fewest: Size,
  most: Size,
) -> List<Row>? {
  var too_few = fewest - 1
  while too_few < most {
    var rows = @rows(floor, min(2 * too_few + 1, most))
    if has_room(rows, blocs) {
      rows.truncate(boundary(rows.size, too_few, count => has_room(rows[..count], blocs)))
      return rows
    }

    too_few = rows.size
  }

  none
}
