// Searches for a way to seat a section in which every group sits together. Nearly always, seating
// each group in turn does it. If one is left with free seats in a shape that it can't fill, the
// search goes back a little and seats those before it differently.

import random
import ./progress { Progress }
import ./sections { Part, SeatRow, Section }
import ./standards { Limits, Standard, gap }
import ./wedge { Nudge, seat_as_wedge }

// The search goes back by at most this many seats for each row at a time. No edge is that ragged,
// so the choices that shaped it are within that distance.
const look_back = 4

// Returns the row of each seat in the order that they're taken, if it finds a way.
pub fn seat_together(section: Section, standard: Standard) -> List<Size>? {
  limits = standard.limits(section.rows)
  row_count = section.rows.size
  var progress = Progress.new(section.rows), nudge = Nudge.straight(row_count), nudged_until = 0

  // The seed is fixed, so a request always gets the same layout.
  var rng = random.new(0)
  var effort_left = standard.patience * (section.parts[section.parts.size - 1].end + 1000)
  while effort_left > 0 {
    decreases effort_left

    stuck = seat_rest(edit progress, section.parts, limits, nudge, nudged_until)
      else return progress.order

    // Short distances are chosen most often, since they're cheap and usually enough.
    distance =
      F64(look_back * row_count).pow(rng.float()).to_int() else panic("it's a count of seats")
    restart = max(progress.order.size + 1 - distance, 0)
    progress.undo_to(restart)
    nudge = random_nudge(edit rng, section.rows)
    nudged_until = max(nudged_until, stuck.end)

    // Taking a seat may look at every row.
    effort_left -= max(nudged_until - restart, 1) * row_count
  }

  none
}

// Seats everyone who's left, or returns the part that it got stuck at. Only the parts that end by
// `nudged_until` are nudged, so the edges after them stay straight.
fn seat_rest(
  edit progress: Progress,
  parts: [Part],
  limits: Limits,
  nudge: Nudge,
  nudged_until: Size,
) -> Part? {
  straight = Nudge.straight(progress.rows.size)
  for part in parts[parts.partition_point(part => part.end <= progress.order.size)..] {
    is_seated = if part.end <= nudged_until {
      seat_as_wedge(edit progress, part, limits, nudge)
    } else {
      seat_as_wedge(edit progress, part, limits, straight)
    }

    if not is_seated { return part }
  }

  none
}

// Bends the line by a random walk from row to row, which tilts it as well as roughening it.
fn random_nudge(edit rng: random.Rng, rows: [SeatRow]) -> Nudge {
  gaps = rows.filter_map(gap)
  sample = rng.choice(gaps) else rows[rows.size - 1].step
  stride = F64(sample) * rng.float() * 2.0
  var delays = List<Int>(), delay = 0
  for _ in rows {
    delay += ((2.0 * rng.float() - 1.0) * stride).to_int() else panic("a stride is an angle")
    delays.push(delay)
  }

  Nudge { delays, may_split: rng.float() < 0.3 }
}
