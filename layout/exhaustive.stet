// Tries every seating of a small hall in turn. That finds the few that no wedge grows into, such as
// one whose seats are only close across the line where a ring closes.

import ./angles { Angle }
import ./closeness { Closeness }
import ./label_order
import ./progress { Progress, no_seat }
import ./sections { SeatRow, Section, side_of }
import ./standards { Purpose }
import ./sweep { TakenSeat }
import ./walks { are_joined }

// Taking a seat may mean looking at all the others and at every row, so a larger hall gets fewer
// tries. This is enough for a choir of a few dozen in six rows.
const effort = 40_000_000

type Search {
  // Everyone keeps the group and the side of the aisles that they have here.
  swept: [TakenSeat],
  aisles: [Angle],
  closeness: read Closeness,
  // For each side, how ragged an edge may be in each row.
  leeways: Map<Size, List<Int>>,
  progress: Progress,
  seated: List<TakenSeat> = [],
}

// Returns the row of each seat in the order that they're taken, if it finds a seating whose labels
// are in order and whose groups all sit together.
pub fn try_every_seating(
  swept: [TakenSeat],
  rows: [SeatRow],
  sections: [Section],
  aisles: [Angle],
  closeness: Closeness,
) -> List<Size>? {
  // Stricter standards have been searched already, and their seatings all meet this one too.
  standard = Purpose.labels_in_order.loosest
  var leeways = Map<Size, List<Int>>()
  for index, seats in swept.chunks_by(seat => seat.side) {
    leeways[seats[0].side] = standard.limits(sections[index].rows).leeways
  }

  var search = Search { swept, aisles, closeness, leeways, progress: Progress.new(rows) }
  var first_untried = 0
  for _ in 0..effort / (swept.size + rows.size) {
    if search.next_seat(first_untried) is some(seat) {
      search.progress.take_seat(seat.row)
      search.seated.push(seat)
      if search.may_go_on() {
        if search.seated.size == swept.size { return search.progress.order }
        first_untried = 0
        continue
      }
    }

    first_untried = (try search.seated.pop()).row + 1
    search.progress.undo_to(search.seated.size)
  }

  none
}

// Returns the next person's first choice of seat, from this row back. A part takes its seats from
// front to back and skips no row, so no seating is tried twice.
fn Search.next_seat(self, first_row: Size) -> TakenSeat? {
  person = @swept[@seated.size]
  var front = first_row, end = @progress.rows.size
  if @seated.last() is some(last) and is_same_part(last, person) {
    front = max(front, last.row)
    end = min(end, last.row + 2)
  }

  for row in front..end {
    angle = @progress.next_angles[row]
    if angle != no_seat and side_of(angle, @aisles) == person.side {
      return TakenSeat { ..person, row, number: @progress.taken[row], angle }
    }
  }

  none
}

// Checks the part and the group that the last seat completed, if it did.
fn Search.may_go_on(self) -> Bool {
  (last, next) = (@seated[@seated.size - 1], @swept.get(@seated.size))
  if next is some(person) and is_same_part(last, person) { return true }

  start = (@seated.find_last_where(seat => not is_same_part(seat, last)) else -1) + 1
  @is_wedge(@seated[start..]) and (next?.group == last.group or label_order.are_in_order(@seated))
}

// No place reaches a row here, so neighbors are always close, and only rows have to be joined.
fn Search.is_wedge(self, part: [TakenSeat]) -> Bool {
  (line, leeways) = (@progress.line(), @leeways[part[0].side])
  if part.any(seat => seat.angle - leeways[seat.row] >= line) { return false }

  rows = part.chunks_by(seat => seat.row).map(same => @progress.last_taken(same[0].row, same.size))
  for i in 0..rows.size - 1 {
    if not are_joined(rows[i], rows[i + 1], @closeness.to_next_row[part[0].row + i]) {
      return false
    }
  }

  true
}

fn is_same_part(a: TakenSeat, b: TakenSeat) -> Bool { a.group == b.group and a.side == b.side }
