// Why stepping between runs tells whether each seat can be reached from any other.

part of reach

spec fn is_rising(angles: [Angle]) -> Bool {
  every j in 0..angles.size {
    every i in 0..j { angles[i] < angles[j] }
  }
}

spec fn is_taken(seats: [Place], row: Int, angle: Angle) -> Bool {
  any seat in seats { seat.row == row and seat.angle == angle }
}

spec fn are_rows_of(rows: [List<Angle>], front: Int, seats: [Place]) -> Bool {
  every seat in seats {
    0 <= seat.row - front < rows.size and rows[seat.row - front].has(seat.angle)
  }
    and every i, angles in rows {
      is_rising(angles) and every angle in angles { is_taken(seats, front + i, angle) }
    }
}

spec fn is_unbroken(row: Int, angles: [Angle], close_angles: [Int]) -> Bool {
  angles.size > 0 and is_rising(angles) and every i in 1..angles.size {
    close_angles.get(2 * row) is some(limit) and angles[i] - angles[i - 1] <= limit
  }
}

// They're in order of their rows, and no two share a seat.
spec fn are_runs(runs: [Run], close_angles: [Int]) -> Bool {
  every j, later in runs {
    is_unbroken(later.row, later.angles, close_angles) and every earlier in runs[..j] {
      earlier.row < later.row
        or (earlier.row == later.row
          and every angle in later.angles { not earlier.angles.has(angle) })
    }
  }
}

spec fn has_seat(runs: [Run], row: Int, angle: Angle) -> Bool {
  any run in runs { run.row == row and run.angles.has(angle) }
}

spec fn holds(run: Run, seat: Place) -> Bool { run.row == seat.row and run.angles.has(seat.angle) }

spec fn is_run_of(run: Run, seats: [Place], close_angles: [Int]) -> Bool {
  is_unbroken(run.row, run.angles, close_angles)
    and every angle in run.angles { is_taken(seats, run.row, angle) }
}

spec fn are_runs_of(runs: [Run], seats: [Place], close_angles: [Int]) -> Bool {
  is_clockwise(seats)
    and are_runs(runs, close_angles)
    and every run in runs { is_run_of(run, seats, close_angles) }
    and every seat in seats { has_seat(runs, seat.row, seat.angle) }
}

spec fn touches(run: Run, other: Run, close_angles: [Int]) -> Bool {
  (run.row - other.row).abs() <= 1
    and close_angles.get(run.row + other.row) is some(limit)
    and any a in run.angles {
      any b in other.angles { separation(a, b) <= limit }
    }
}

spec fn has_spread(from: Int, reached: [Bool], runs: [Run], close_angles: [Int]) -> Bool {
  0 <= from < runs.size
    and reached.size == runs.size
    and every to, run in runs { reached[to] or not touches(runs[from], run, close_angles) }
}

spec fn leads_to(run: Run, other: Run, seats: [Place], close_angles: [Int]) -> Bool {
  opaque

  every from in seats {
    every to in seats {
      if holds(run, from) and holds(other, to) { can_reach(from, to, seats, close_angles) }
    }
  }
}

proof fn runs_hold_seats(
  runs: [Run],
  rows: [List<Angle>],
  front: Int,
  seats: [Place],
  close_angles: [Int],
) {
  require seats.size > 0,
    is_clockwise(seats),
    are_rows_of(rows, front, seats),
    are_runs(runs, close_angles)
  require every row: Int {
    every angle: Angle {
      has_seat(runs, row, angle) == (0 <= row - front < rows.size and rows[row - front].has(angle))
    }
  }

  claim runs.size > 0 and are_runs_of(runs, seats, close_angles)

  prove every run in runs {
    every angle in run.angles { has_seat(runs, run.row, angle) }
  }
}

proof fn one_step(from: Place, to: Place, seats: [Place], close_angles: [Int]) {
  require seats.has(from), seats.has(to), from == to or are_close(from, to, close_angles)
  claim can_reach(from, to, seats, close_angles)

  prove leads(
    Walk { stops: if from == to { [from] } else { [from, to] } },
    from,
    to,
    seats,
    close_angles,
  )
}

proof fn walk_back(from: Place, to: Place, seats: [Place], close_angles: [Int]) {
  require can_reach(from, to, seats, close_angles)
  claim can_reach(to, from, seats, close_angles)

  prove every walk: Walk {
    if leads(walk, from, to, seats, close_angles) { can_reach(to, from, seats, close_angles) }
  } by {
    prove leads(Walk { stops: walk.stops.reversed() }, to, from, seats, close_angles)
  }
}

proof fn walk_on(from: Place, via: Place, to: Place, seats: [Place], close_angles: [Int]) {
  require can_reach(from, via, seats, close_angles), can_reach(via, to, seats, close_angles)
  claim can_reach(from, to, seats, close_angles)

  prove every first: Walk {
    every second: Walk {
      if leads(first, from, via, seats, close_angles)
          and leads(second, via, to, seats, close_angles) {
        can_reach(from, to, seats, close_angles)
      }
    }
  } by {
    prove leads(Walk { stops: first.stops + second.stops[1..] }, from, to, seats, close_angles)
  }
}

proof fn along_run(run: Run, at: Int, from: Place, to: Place, seats: [Place], close_angles: [Int]) {
  require is_clockwise(seats), is_run_of(run, seats, close_angles), 0 <= at < run.angles.size
  require seats.has(from), from.row == run.row, from.angle == run.angles[0]
  require seats.has(to), to.row == run.row, to.angle == run.angles[at]
  decreases at
  claim can_reach(from, to, seats, close_angles)

  if at == 0 {
    one_step(from, to, seats, close_angles)
  } else if seats.first_where(seat => seat.row == run.row and seat.angle == run.angles[at - 1])
      is some(via) {
    along_run(run, at - 1, from, via, seats, close_angles)
    one_step(via, to, seats, close_angles)  // Neighbors in a run are close.
    walk_on(from, via, to, seats, close_angles)
  }
}

proof fn run_is_together(run: Run, seats: [Place], close_angles: [Int]) {
  require is_clockwise(seats), is_run_of(run, seats, close_angles)
  claim leads_to(run, run, seats, close_angles)

  if seats.first_where(seat => seat.row == run.row and seat.angle == run.angles[0]) is some(first) {
    prove every seat in seats {
      if holds(run, seat) { can_reach(first, seat, seats, close_angles) }
    } by {
      if run.angles.find(seat.angle) is some(at) {
        along_run(run, at, first, seat, seats, close_angles)
      }
    }

    prove every from in seats {
      every to in seats {
        if holds(run, from) and holds(run, to) { can_reach(from, to, seats, close_angles) }
      }
    } by {
      walk_back(first, from, seats, close_angles)
      walk_on(from, first, to, seats, close_angles)
    }
  }
}

proof fn leads_on(first: Run, run: Run, other: Run, seats: [Place], close_angles: [Int]) {
  require is_clockwise(seats),
    is_run_of(run, seats, close_angles),
    is_run_of(other, seats, close_angles)
  require leads_to(first, run, seats, close_angles), touches(run, other, close_angles)
  claim leads_to(first, other, seats, close_angles)

  run_is_together(other, seats, close_angles)

  prove every a in seats {
    every b in seats {
      if holds(run, a) and holds(other, b) and are_close(a, b, close_angles) {
        leads_to(first, other, seats, close_angles)
      }
    }
  } by {
    one_step(a, b, seats, close_angles)
    prove every from in seats {
      every to in seats {
        if holds(first, from) and holds(other, to) { can_reach(from, to, seats, close_angles) }
      }
    } by {
      // The walk crosses where the two runs touch, and then goes along the second.
      walk_on(from, a, b, seats, close_angles)
      walk_on(from, b, to, seats, close_angles)
    }
  }
}

proof fn all_are_reached(runs: [Run], seats: [Place], close_angles: [Int]) {
  require runs.size > 0, are_runs_of(runs, seats, close_angles)
  claim if every run in runs { leads_to(runs[0], run, seats, close_angles) } {
    sits_together(seats, close_angles)
  }

  if every run in runs { leads_to(runs[0], run, seats, close_angles) } {
    prove is_taken(seats, runs[0].row, runs[0].angles[0])
    if seats.first_where(seat => holds(runs[0], seat)) is some(first) {
      prove every from in seats {
        every to in seats { can_reach(from, to, seats, close_angles) }
      } by {
        walk_back(first, from, seats, close_angles)
        walk_on(from, first, to, seats, close_angles)
      }
    }
  }
}

spec fn is_reached(seat: Place, runs: [Run], reached: [Bool]) -> Bool {
  any i, run in runs { reached.get(i) == true and holds(run, seat) }
}

// No walk leaves the runs that were reached.
proof fn some_are_cut_off(runs: [Run], reached: [Bool], seats: [Place], close_angles: [Int]) {
  require runs.size > 0,
    are_runs_of(runs, seats, close_angles),
    reached.size == runs.size,
    reached[0]
  require every i in 0..runs.size {
    if reached[i] { has_spread(i, reached, runs, close_angles) }
  }

  claim if reached.has(false) { not sits_together(seats, close_angles) }

  prove every a in seats {
    every b in seats {
      if is_reached(a, runs, reached) and are_close(a, b, close_angles) {
        is_reached(b, runs, reached)
      }
    }
  }

  if reached.find(false) is some(at) {
    prove is_taken(seats, runs[0].row, runs[0].angles[0])
    prove is_taken(seats, runs[at].row, runs[at].angles[0])
    if seats.first_where(seat => holds(runs[0], seat)) is some(from)
        and seats.first_where(seat => holds(runs[at], seat)) is some(to) {
      prove is_reached(from, runs, reached) and not is_reached(to, runs, reached)
      prove every walk: Walk { not leads(walk, from, to, seats, close_angles) } by {
        if leads(walk, from, to, seats, close_angles) {
          stays_reached(walk.stops, runs, reached, close_angles)
        }
      }

      prove not can_reach(from, to, seats, close_angles)
    }
  }
}

proof fn stays_reached(stops: [Place], runs: [Run], reached: [Bool], close_angles: [Int]) {
  require stops.size > 0, is_reached(stops[0], runs, reached)
  require every i in 1..stops.size {
    if is_reached(stops[i - 1], runs, reached) { is_reached(stops[i], runs, reached) }
  }

  claim is_reached(stops[stops.size - 1], runs, reached)

  if stops.size > 1 {
    stays_reached(stops[..stops.size - 1], runs, reached, close_angles)
  }
}
