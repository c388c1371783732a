// Decides whether some seats sit together: whether there's a walk from each to any other, by steps
// between close seats. It steps between whole runs of them, since most rows are a single run.

part proofs/walks

import ./angles { Angle, full_turn, separation }
import ./closeness { Closeness, any_close }
import ./sweep { TakenSeat }

// Seats along one row, in clockwise order, each of which is close to the next.
data Run { row: Size, angles: [Angle] }

pub spec data Walk { stops: List<TakenSeat> }

pub spec fn sits_together(seats: [TakenSeat], closeness: Closeness) -> Bool {
  every from in seats {
    every to in seats { can_walk(from, to, seats, closeness) }
  }
}

pub spec fn can_walk(
  from: TakenSeat,
  to: TakenSeat,
  seats: [TakenSeat],
  closeness: Closeness,
) -> Bool {
  opaque

  any walk: Walk { leads(walk, from, to, seats, closeness) }
}

pub spec fn leads(
  walk: Walk,
  from: TakenSeat,
  to: TakenSeat,
  seats: [TakenSeat],
  closeness: Closeness,
) -> Bool {
  stops = walk.stops
  stops.size > 0
    and stops[0] == from
    and stops[stops.size - 1] == to
    and every stop in stops { seats.has(stop) }
    and every i in 1..stops.size { are_close(stops[i - 1], stops[i], closeness) }
}

pub spec fn are_close(a: TakenSeat, b: TakenSeat, closeness: Closeness) -> Bool {
  closeness.limit_for(a.row, b.row) is some(limit) and separation(a.angle, b.angle) <= limit
}

// Each row's seats come in clockwise order.
pub spec fn is_clockwise(seats: [TakenSeat]) -> Bool {
  every j, later in seats {
    every earlier in seats[..j] { earlier.row != later.row or earlier.angle < later.angle }
  }
}

// `rows` is space to sort the seats by row, which saves allocating it for every small group.
pub fn is_together(seats: [TakenSeat], closeness: Closeness, edit rows: List<List<Angle>>) -> Bool {
  proved require is_clockwise(seats)

  claim result == sits_together(seats, closeness)

  (front, back) = sort_into_rows(seats, edit rows)
  runs = runs_of(rows[..back - front + 1], front, closeness)
  proof runs_hold_seats(runs, rows[..back - front + 1], front, seats, closeness)
  marks_every_run(runs, closeness, proof_only(seats))
}

// Returns the seats' front and back rows, and puts their angles in `rows`, from the front one on.
fn sort_into_rows(seats: [TakenSeat], edit rows: List<List<Angle>>) -> (Size, Size) {
  proved require is_clockwise(seats)

  claim seats.size > 0
    and 0 <= result.1 - result.0 < rows.size
    and are_rows_of(rows[..result.1 - result.0 + 1], result.0, seats)

  var front = seats[0].row, back = seats[0].row
  for at, seat in seats {
    invariant front <= back and every seen in seats[..at] { front <= seen.row <= back }

    front = min(front, seat.row)
    back = max(back, seat.row)
  }

  rows.grow_to(back - front + 1, [])
  for i in 0..back - front + 1 { rows[i].clear() }
  for at, seat in seats {
    invariant rows.size > back - front and are_rows_of(rows[..back - front + 1], front, seats[..at])

    rows[seat.row - front].push(seat.angle)
  }

  (front, back)
}

// Breaks each row wherever neighbors aren't close.
fn runs_of(rows: [List<Angle>], front: Size, closeness: Closeness) -> List<Run> {
  proved require every angles in rows { is_rising(angles) }

  claim are_runs(result, closeness)
  claim every row: Int {
    every angle: Angle {
      has_seat(result, row, angle)
        == (0 <= row - front < rows.size and rows[row - front].has(angle))
    }
  }

  var runs = List<Run>()
  for index, angles in rows { add_runs(edit runs, front + index, angles, closeness) }
  runs
}

fn add_runs(edit runs: List<Run>, row: Size, angles: [Angle], closeness: Closeness) {
  from angles

  proved require is_rising(angles) and are_runs(runs, closeness)
  proved require every run in runs { run.row < row }

  claim are_runs(runs, closeness)
  claim every other: Int {
    every angle: Angle {
      has_seat(runs, other, angle)
        == (has_seat(old runs, other, angle) or (other == row and angles.has(angle)))
    }
  }

  var start = 0
  for last, angle in angles {
    invariant last == angles.size or is_unbroken(row, angles[start..last + 1], closeness)
    invariant every run in runs {
      run.row < row
        or (run.row == row
          and every seated in run.angles { start == angles.size or seated < angles[start] })
    }

    invariant every other: Int {
      every seated: Angle {
        has_seat(runs, other, seated)
          == (has_seat(old runs, other, seated) or (other == row and angles[..start].has(seated)))
      }
    }

    if angles.get(last + 1) is some(next) and next - angle <= closeness.along_row[row] { continue }

    runs.push(Run { row, angles: angles[start..last + 1] })
    start = last + 1
  }
}

// Marks the first run, and then each that has a seat close to one that's been marked.
fn marks_every_run(runs: [Run], closeness: Closeness, seats: ProofOnly<[TakenSeat]>) -> Bool {
  proved require runs.size > 0 and are_runs_of(runs, seats, closeness)

  claim result == sits_together(seats, closeness)

  proof run_is_together(runs[0], seats, closeness)
  if runs.size == 1 {
    proof all_are_marked(runs, seats, closeness)
    return true
  }

  var marked = List.filled(runs.size, false), to_visit: List<Size> = [0]
  marked[0] = true
  while to_visit.pop() is some(from) {
    decreases to_visit.size + marked.count(is_marked => not is_marked)
    invariant marked.size == runs.size and marked[0]
    invariant every index in to_visit { index < runs.size and marked[index] }
    invariant every i, run in runs {
      if marked[i] { leads_to(runs[0], run, seats, closeness) }
    }

    invariant every i in 0..runs.size {
      if marked[i] and not to_visit.has(i) { has_spread(i, marked, runs, closeness) }
    }

    run = runs[from]
    first = runs.partition_point(other => other.row < run.row - 1)
    end = runs.partition_point(other => other.row <= run.row + 1)
    spec (marked_before, waiting_before) = (marked, to_visit)
    for to in first..end {
      invariant marked.size == runs.size
      invariant to_visit.size + marked.count(is_marked => not is_marked)
        == waiting_before.size + marked_before.count(is_marked => not is_marked)
      invariant every index in to_visit { index < runs.size and marked[index] }
      invariant every index in waiting_before { to_visit.has(index) }
      invariant every i in 0..runs.size {
        if marked_before[i] { marked[i] } else { not marked[i] or to_visit.has(i) }
      }

      invariant every i, other in runs {
        if marked[i] { leads_to(runs[0], other, seats, closeness) }
      }

      invariant every i in 0..to { marked[i] or not touches(run, runs[i], closeness) }

      other = runs[to]
      if marked[to]
          or not are_joined(run.angles, other.angles, closeness.between(run.row, other.row)) {
        continue
      }

      proof leads_on(runs[0], run, other, seats, closeness)
      marked[to] = true
      to_visit.push(to)
    }
  }

  proof all_are_marked(runs, seats, closeness)
  proof some_are_cut_off(runs, marked, seats, closeness)
  not marked.has(false)
}

// Seats at the two ends of a ring or a wide horseshoe are close too, around the back of the hall.
pub fn are_joined(front: [Angle], back: [Angle], limit: Int) -> Bool {
  claim if front.is_sorted() and back.is_sorted() {
    result == any a in front {
      any b in back { separation(a, b) <= limit }
    }
  }

  if front.is_empty() or back.is_empty() { return false }

  furthest = max(front[front.size - 1] - back[0], back[back.size - 1] - front[0])
  any_close(front, back, limit) or full_turn - furthest <= limit
}
