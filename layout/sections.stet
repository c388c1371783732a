// Divides the hall at its aisles. No group crosses an aisle until all the seats before it are
// taken, so each section can be filled without regard to the others.

import ./angles { Angle, Step, half_turn }

// The seats of one row, in clockwise order. The radius is a fraction of the hall's.
pub data SeatRow { radius: F64, step: Step, angles: List<Angle> }
  where every i in 1..angles.size { angles[i] - angles[i - 1] >= step }

// The people of one group who sit in one section. They fill it from seat `start` up to seat `end`,
// counting in the order that its seats are taken.
pub data Part { start: Size, end: Size } where start < end

// A section has all of the hall's rows, even those in which it has no seats.
pub data Section { rows: List<SeatRow>, parts: List<Part> }

// Counts the aisles that come before an angle, so seats with no aisle between them get the same
// side.
pub fn side_of(angle: Angle, aisles: [Angle]) -> Size { aisles.count(aisle => aisle < angle) }

// Returns the sections in clockwise order. The rows need exactly one seat for everyone.
pub fn divide(rows: [SeatRow], head_counts: [Size], aisles: [Angle]) -> List<Section> {
  var sections = List<Section>(), unseated = copy head_counts, group = 0, from = Int.min_value()
  for to in aisles.sorted() + [half_turn] {
    section_rows = rows.map(row => row.between(from, to))
    seat_count = section_rows.sum(row => row.angles.size)

    var parts = List<Part>(), start = 0
    while start < seat_count {
      count = min(unseated[group], seat_count - start)
      if count > 0 { parts.push(Part { start, end: start + count }) }
      start += count
      unseated[group] -= count
      if unseated[group] == 0 { group += 1 }
    }

    if seat_count > 0 { sections.push(Section { rows: section_rows, parts }) }
    from = to
  }

  sections
}

// Returns the seats after `from`, up to and including any at `to`.
fn SeatRow.between(self, from: Int, to: Int) -> SeatRow {
  first = @angles.partition_point(angle => angle <= from)
  end = @angles.partition_point(angle => angle <= to)
  SeatRow { radius: @radius, step: @step, angles: copy @angles[first..end] }
}
