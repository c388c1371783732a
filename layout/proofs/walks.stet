// Why stepping between runs tells whether there's a walk from each seat to any other.

part of walks

spec fn is_rising(angles: [Angle]) -> Bool {
  every j in 0..angles.size {
    every i in 0..j { angles[i] < angles[j] }
  }
}

spec fn is_taken(seats: [TakenSeat], row: Int, angle: Angle) -> Bool {
  any seat in seats { seat.row == row and seat.angle == angle }
}

spec fn are_rows_of(rows: [List<Angle>], front: Int, seats: [TakenSeat]) -> Bool {
  every seat in seats {
    0 <= seat.row - front < rows.size and rows[seat.row - front].has(seat.angle)
  }
    and every i, angles in rows {
      is_rising(angles) and every angle in angles { is_taken(seats, front + i, angle) }
    }
}

spec fn is_unbroken(row: Int, angles: [Angle], closeness: Closeness) -> Bool {
  angles.size > 0 and is_rising(angles) and every i in 1..angles.size {
    closeness.along_row.get(row) is some(limit) and angles[i] - angles[i - 1] <= limit
  }
}

// They're in order of their rows, and no two share a seat.
spec fn are_runs(runs: [Run], closeness: Closeness) -> Bool {
  every j, later in runs {
    is_unbroken(later.row, later.angles, closeness) and every earlier in runs[..j] {
      earlier.row < later.row
        or (earlier.row == later.row
          and every angle in later.angles { not earlier.angles.has(angle) })
    }
  }
}

spec fn has_seat(runs: [Run], row: Int, angle: Angle) -> Bool {
  any run in runs { run.row == row and run.angles.has(angle) }
}

spec fn holds(run: Run, seat: TakenSeat) -> Bool {
  run.row == seat.row and run.angles.has(seat.angle)
}

spec fn is_run_of(run: Run, seats: [TakenSeat], closeness: Closeness) -> Bool {
  is_unbroken(run.row, run.angles, closeness)
    and every angle in run.angles { is_taken(seats, run.row, angle) }
}

spec fn are_runs_of(runs: [Run], seats: [TakenSeat], closeness: Closeness) -> Bool {
  is_clockwise(seats)
    and are_runs(runs, closeness)
    and every run in runs { is_run_of(run, seats, closeness) }
    and every seat in seats { has_seat(runs, seat.row, seat.angle) }
}

spec fn touches(run: Run, other: Run, closeness: Closeness) -> Bool {
  closeness.limit_for(run.row, other.row) is some(limit) and any a in run.angles {
    any b in other.angles { separation(a, b) <= limit }
  }
}

spec fn has_spread(from: Int, marked: [Bool], runs: [Run], closeness: Closeness) -> Bool {
  0 <= from < runs.size
    and marked.size == runs.size
    and every to, run in runs { marked[to] or not touches(runs[from], run, closeness) }
}

spec fn leads_to(run: Run, other: Run, seats: [TakenSeat], closeness: Closeness) -> Bool {
  opaque

  every from in seats {
    every to in seats {
      if holds(run, from) and holds(other, to) { can_walk(from, to, seats, closeness) }
    }
  }
}

proof fn runs_hold_seats(
  runs: [Run],
  rows: [List<Angle>],
  front: Int,
  seats: [TakenSeat],
  closeness: Closeness,
) {
  require seats.size > 0,
    is_clockwise(seats),
    are_rows_of(rows, front, seats),
    are_runs(runs, closeness)
  require every row: Int {
    every angle: Angle {
      has_seat(runs, row, angle) == (0 <= row - front < rows.size and rows[row - front].has(angle))
    }
  }

  claim runs.size > 0 and are_runs_of(runs, seats, closeness)

  prove every run in runs {
    every angle in run.angles { has_seat(runs, run.row, angle) }
  }
}

proof fn one_step(from: TakenSeat, to: TakenSeat, seats: [TakenSeat], closeness: Closeness) {
  require seats.has(from), seats.has(to), from == to or are_close(from, to, closeness)
  claim can_walk(from, to, seats, closeness)

  prove leads(
    Walk { stops: if from == to { [from] } else { [from, to] } },
    from,
    to,
    seats,
    closeness,
  )
}

proof fn walk_back(from: TakenSeat, to: TakenSeat, seats: [TakenSeat], closeness: Closeness) {
  require can_walk(from, to, seats, closeness)
  claim can_walk(to, from, seats, closeness)

  prove every walk: Walk {
    if leads(walk, from, to, seats, closeness) { can_walk(to, from, seats, closeness) }
  } by {
    prove leads(Walk { stops: walk.stops.reversed() }, to, from, seats, closeness)
  }
}

proof fn walk_on(
  from: TakenSeat,
  via: TakenSeat,
  to: TakenSeat,
  seats: [TakenSeat],
  closeness: Closeness,
) {
  require can_walk(from, via, seats, closeness), can_walk(via, to, seats, closeness)
  claim can_walk(from, to, seats, closeness)

  prove every first: Walk {
    every second: Walk {
      if leads(first, from, via, seats, closeness) and leads(second, via, to, seats, closeness) {
        can_walk(from, to, seats, closeness)
      }
    }
  } by {
    prove leads(Walk { stops: first.stops + second.stops[1..] }, from, to, seats, closeness)
  }
}

proof fn along_run(
  run: Run,
  at: Int,
  from: TakenSeat,
  to: TakenSeat,
  seats: [TakenSeat],
  closeness: Closeness,
) {
  require is_clockwise(seats), is_run_of(run, seats, closeness), 0 <= at < run.angles.size
  require seats.has(from), from.row == run.row, from.angle == run.angles[0]
  require seats.has(to), to.row == run.row, to.angle == run.angles[at]
  decreases at
  claim can_walk(from, to, seats, closeness)

  if at == 0 {
    one_step(from, to, seats, closeness)
  } else if seats.first_where(seat => seat.row == run.row and seat.angle == run.angles[at - 1])
      is some(via) {
    along_run(run, at - 1, from, via, seats, closeness)
    one_step(via, to, seats, closeness)  // Neighbors in a run are close.
    walk_on(from, via, to, seats, closeness)
  }
}

proof fn run_is_together(run: Run, seats: [TakenSeat], closeness: Closeness) {
  require is_clockwise(seats), is_run_of(run, seats, closeness)
  claim leads_to(run, run, seats, closeness)

  if seats.first_where(seat => seat.row == run.row and seat.angle == run.angles[0]) is some(first) {
    prove every seat in seats {
      if holds(run, seat) { can_walk(first, seat, seats, closeness) }
    } by {
      if run.angles.find(seat.angle) is some(at) {
        along_run(run, at, first, seat, seats, closeness)
      }
    }

    prove every from in seats {
      every to in seats {
        if holds(run, from) and holds(run, to) { can_walk(from, to, seats, closeness) }
      }
    } by {
      walk_back(first, from, seats, closeness)
      walk_on(from, first, to, seats, closeness)
    }
  }
}

proof fn leads_on(first: Run, run: Run, other: Run, seats: [TakenSeat], closeness: Closeness) {
  require is_clockwise(seats), is_run_of(run, seats, closeness), is_run_of(other, seats, closeness)
  require leads_to(first, run, seats, closeness), touches(run, other, closeness)
  claim leads_to(first, other, seats, closeness)

  run_is_together(other, seats, closeness)

  prove every a in seats {
    every b in seats {
      if holds(run, a) and holds(other, b) and are_close(a, b, closeness) {
        leads_to(first, other, seats, closeness)
      }
    }
  } by {
    one_step(a, b, seats, closeness)
    prove every from in seats {
      every to in seats {
        if holds(first, from) and holds(other, to) { can_walk(from, to, seats, closeness) }
      }
    } by {
      // The walk crosses where the two runs touch, and then goes along the second.
      walk_on(from, a, b, seats, closeness)
      walk_on(from, b, to, seats, closeness)
    }
  }
}

proof fn all_are_marked(runs: [Run], seats: [TakenSeat], closeness: Closeness) {
  require runs.size > 0, are_runs_of(runs, seats, closeness)
  claim if every run in runs { leads_to(runs[0], run, seats, closeness) } {
    sits_together(seats, closeness)
  }

  if every run in runs { leads_to(runs[0], run, seats, closeness) } {
    prove is_taken(seats, runs[0].row, runs[0].angles[0])
    if seats.first_where(seat => holds(runs[0], seat)) is some(first) {
      prove every from in seats {
        every to in seats { can_walk(from, to, seats, closeness) }
      } by {
        walk_back(first, from, seats, closeness)
        walk_on(from, first, to, seats, closeness)
      }
    }
  }
}

spec fn is_marked(seat: TakenSeat, runs: [Run], marked: [Bool]) -> Bool {
  any i, run in runs { marked.get(i) == true and holds(run, seat) }
}

// No walk leaves the runs that were marked.
proof fn some_are_cut_off(runs: [Run], marked: [Bool], seats: [TakenSeat], closeness: Closeness) {
  require runs.size > 0, are_runs_of(runs, seats, closeness), marked.size == runs.size, marked[0]
  require every i in 0..runs.size {
    if marked[i] { has_spread(i, marked, runs, closeness) }
  }

  claim if marked.has(false) { not sits_together(seats, closeness) }

  // One step from a marked seat leads to another.
  prove every a in seats {
    every b in seats {
      if is_marked(a, runs, marked) and are_close(a, b, closeness) { is_marked(b, runs, marked) }
    }
  }

  if marked.find(false) is some(at) {
    prove is_taken(seats, runs[0].row, runs[0].angles[0])
    prove is_taken(seats, runs[at].row, runs[at].angles[0])
    if seats.first_where(seat => holds(runs[0], seat)) is some(from)
        and seats.first_where(seat => holds(runs[at], seat)) is some(to) {
      // A walk between these two would have to leave the marked seats.
      prove is_marked(from, runs, marked) and not is_marked(to, runs, marked)
      prove every walk: Walk { not leads(walk, from, to, seats, closeness) } by {
        if leads(walk, from, to, seats, closeness) {
          stays_marked(walk.stops, runs, marked, closeness)
        }
      }

      prove not can_walk(from, to, seats, closeness)
    }
  }
}

proof fn stays_marked(stops: [TakenSeat], runs: [Run], marked: [Bool], closeness: Closeness) {
  require stops.size > 0, is_marked(stops[0], runs, marked)
  require every i in 1..stops.size {
    if is_marked(stops[i - 1], runs, marked) { is_marked(stops[i], runs, marked) }
  }

  claim is_marked(stops[stops.size - 1], runs, marked)

  if stops.size > 1 {
    stays_marked(stops[..stops.size - 1], runs, marked, closeness)
  }
}
