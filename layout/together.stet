// Searches for a way to seat a section in which every group sits together. Nearly always, seating
// each group in turn does it. If one is left with free seats in a shape that it can't fill, the
// search goes back a little and seats those before it differently.

import random
import ./label_order { LabelOrder }
import ./progress { Progress }
import ./sections { Part, SeatRow, Section }
import ./standards { Limits, Standard, gap }
import ./wedge { Nudge, seat_as_wedge }

// The search goes back by at most this many seats for each row at a time. No edge is that ragged,
// so the choices that shaped it are within that distance.
const look_back = 4

// A small section may need as many tries as a large one, so each counts as this many seats larger.
const spare_seats = 3000

// Returns the row of each seat in the order that they're taken, if it finds a way. If it's given
// an order of labels to keep, a part that it doesn't admit counts as stuck too.
pub fn seat_together(
  section: Section,
  standard: Standard,
  take label_order: LabelOrder? = none,
) -> List<Size>? {
  (rows, parts) = (section.rows, section.parts)
  (limits, straight) = (standard.limits(rows), Nudge.straight(rows.size))
  var progress = Progress.new(rows)
  var stuck =
    seat_parts(edit progress, edit label_order, parts, limits, straight) else return progress.order

  // The seed is fixed, so a request always gets the same layout.
  var rng = random.new(0)
  var effort_left = standard.patience * (parts[parts.size - 1].end + spare_seats)
  while effort_left > 0 {
    decreases effort_left

    progress.undo_to(max(progress.order.size - random_distance(edit rng, rows.size), 0))
    effort_before = progress.effort
    is_past = seat_parts(
      edit progress,
      edit label_order,
      parts[..stuck + 1],
      limits,
      random_nudge(edit rng, rows),
    ) is none
    effort_left -= max(progress.effort - effort_before, 1)

    // The parts after it aren't nudged, so their edges stay straight.
    if is_past {
      stuck = seat_parts(edit progress, edit label_order, parts, limits, straight)
        else return progress.order
    }
  }

  none
}

// Seats those of the parts that aren't seated yet. If it gets stuck, it returns that part's index.
fn seat_parts(
  edit progress: Progress,
  edit label_order: LabelOrder?,
  parts: [Part],
  limits: Limits,
  nudge: Nudge,
) -> Size? {
  for index in parts.partition_point(part => part.end <= progress.order.size)..parts.size {
    if not seat_as_wedge(edit progress, parts[index], limits, nudge) { return index }
    if edit label_order is some(so_far) and not so_far.admit(progress, parts, index) {
      progress.undo_to(parts[index].start)
      return index
    }
  }

  none
}

// Returns how many seats to give back. It's usually few, which is cheap and often enough.
fn random_distance(edit rng: random.Rng, row_count: Size) -> Int {
  distance = F64(look_back * row_count).pow(rng.float()) - 1.0
  distance.to_int() else panic("it's at most a few seats for each row")
}

// Bends the line by a random walk from row to row, which is usually gentle. It also brings each row
// forward by a share of its gap, since rows with wide gaps can best afford to run ahead.
fn random_nudge(edit rng: random.Rng, rows: [SeatRow]) -> Nudge {
  gaps = rows.filter_map(gap)
  typical_gap = rng.choice(gaps) else rows[rows.size - 1].step
  stride = 2.0 * F64(typical_gap) / F64(rows.size).pow(rng.float())
  share = rng.float()

  var delays = List<Int>(), bend = 0.0
  for row in rows {
    bend += (2.0 * rng.float() - 1.0) * stride
    delay = bend - share * F64(gap(row) else row.step)
    delays.push(delay.to_int() else panic("a delay is at most two turns for each row"))
  }

  Nudge { delays, may_split: rng.float() < 0.3 }
}
