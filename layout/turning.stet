// Turns in the groups that closing up has left further out than they need be. The blocs are packed
// into one stretch around the middle, and where an obstacle makes that wide, some have floor to
// spare.

import ./angles { Angle, full_turn, half_turn }
import ./chart { Chart, Venue }
import ./closing { close_in_place }
import ./floor { Row }
import ./seating { Setting }
import ./sections { SeatRow }

// Packing may leave a few ticks to spare, which aren't worth moving anyone for.
const rounding = 100

// Turns all the blocs on one side of an aisle clockwise, along with that aisle and those among
// them.
data Turn { aisle: Size, side: Side, by: Int }

type Side = before | after

// Seats of one bloc that are just a step apart, so no obstacle fits between them.
data Bench { row: Size, first: Angle, last: Angle }

// How far something is free to turn clockwise: by any amount from `least` to `most`.
data Play { least: Int, most: Int }

const free_play = Play { least: -full_turn, most: full_turn }

// The blocs on one side of an aisle, which turn as one.
data Wing {
  // The angles of its first seat and its last, in any row.
  first: Int = full_turn,
  last: Int = -full_turn,
  // The turns that leave all its seats clear of the obstacles.
  plays: List<Play> = [free_play],
}

// Turns the groups on either side of each aisle toward the middle, until none can come nearer.
pub fn turn_in(venue: Venue, take setting: Setting, take chart: Chart) -> Chart {
  proved require venue.has_safe_rows() and venue.allows(setting)
  proved require venue.seats_everyone(chart) and venue.keeps_margins(chart)

  claim venue.seats_everyone(result)
  claim venue.keeps_margins(result)
  claim if not venue.place_reaches_a_row() {
    every group in result.groups_in_pieces { (old chart).groups_in_pieces.has(group) }
  }

  if setting.group_aisles.is_empty() { return chart }
  if venue.floor.aisles.is_empty() and not venue.place_reaches_a_row() { return chart }

  var extents = outermost(setting)
  while next_turn(venue, setting, chart) is some((turned, turned_chart)) {
    decreases rank(extents)

    before = replace(edit extents, outermost(turned))
    if not is_nearer(extents, before) {
      panic("a turn brings its blocs in, and takes no other further out")
    }

    setting = turned
    chart = turned_chart
  }

  chart
}

// Takes the best turn that breaks no rule. It may take a row past an obstacle that was in the
// middle of it, so the rows are closed up again.
fn next_turn(venue: Venue, setting: Setting, chart: Chart) -> (Setting, Chart)? {
  proved require venue.has_safe_rows() and venue.allows(setting)

  claim if result is some((turned, next)) {
    venue.allows(turned) and venue.seats_everyone(next) and venue.keeps_margins(next)
  }

  claim if result is some((_, next)) and not venue.place_reaches_a_row() {
    every group in next.groups_in_pieces { chart.groups_in_pieces.has(group) }
  }

  for turn in turns(setting, venue.rows) {
    turned = close_in_place(turn.apply(setting), venue.rows, venue.floor.fences())
    next = venue.chart(turned)
    if venue.accepts(next, chart.groups_in_pieces, needs_order: not chart.is_out_of_order) {
      return (turned, next)
    }
  }

  none
}

// Returns the turns that would bring a wing's outermost seat nearer the middle, with no seat in an
// obstacle or an aisle. There's one for each opening that the wing fits, and the best are first.
fn turns(setting: Setting, rows: [Row]) -> List<Turn> {
  blocs = benches_by_bloc(setting)
  var found = List<(Int, Turn)>()
  for side in Side.all {
    // The wing starts at one end of the hall, and takes in one more bloc at each aisle.
    var wing = Wing {}
    for passed in 0..blocs.size - 1 {
      aisle = if side is :before { passed } else { blocs.size - 2 - passed }
      (own, other) = if side is :before { (aisle, aisle + 1) } else { (aisle + 1, aisle) }
      for bench in blocs[own] { wing.add(bench, rows[bench.row]) }

      aisle_play = play_of(setting.group_aisles[aisle], blocs[other], rows)
      for play in wing.plays.filter_map(each => each.shared_with(aisle_play)) {
        by = wing.turn_to_center().clamp(play.least, play.most)
        gain = wing.outermost_after(0) - wing.outermost_after(by)
        if gain > rounding { found.push((gain, Turn { aisle, side, by })) }
      }
    }
  }

  found.sorted_by(((gain, _)) => -gain).map(((_, turn)) => turn)
}

// The wing keeps only the turns that leave this bench on one of its row's arcs.
fn Wing.add(edit self, bench: Bench, row: Row) {
  @first = min(@first, bench.first)
  @last = max(@last, bench.last)

  var kept = List<Play>()
  for play in @plays {
    for arc in row.arcs {
      on_arc = Play { least: arc.first - bench.first, most: arc.last - bench.last }
      if play.shared_with(on_arc) is some(both) { kept.push(both) }
    }
  }

  @plays = kept
}

fn Wing.turn_to_center(self) -> Int { -(@first + @last) / 2 }

// Returns how far the wing's outermost seat would be from the middle, after a turn.
fn Wing.outermost_after(self, by: Int) -> Int { max(-(@first + by), @last + by) }

fn Play.shared_with(self, other: Play) -> Play? {
  both = Play { least: max(@least, other.least), most: min(@most, other.most) }
  if both.least <= both.most { both } else { none }
}

// Returns how far an aisle may turn before it meets the bloc beside it, which stays where it is.
fn play_of(aisle: Angle, bloc: [Bench], rows: [Row]) -> Play {
  var play = free_play
  for bench in bloc {
    margin = rows[bench.row].aisle_margin
    if bench.first > aisle {
      play.most = min(play.most, bench.first - margin - aisle)
    } else {
      play.least = max(play.least, bench.last + margin - aisle)
    }
  }

  play
}

fn benches_by_bloc(setting: Setting) -> List<List<Bench>> {
  aisles = setting.group_aisles
  var blocs = List.filled(aisles.size + 1, List<Bench>())
  for row, seats in setting.rows {
    var bloc = 0
    for angle in seats.angles {
      while bloc < aisles.size and aisles[bloc] < angle { bloc += 1 }
      if edit blocs[bloc].last() is some(bench)
          and bench.row == row
          and angle - bench.last == seats.step {
        bench.last = angle
      } else {
        blocs[bloc].push(Bench { row, first: angle, last: angle })
      }
    }
  }

  blocs
}

// Returns how far each bloc's outermost seat is from the middle, from the furthest to the nearest.
fn outermost(setting: Setting) -> List<Angle> {
  var angles = List<Angle>.filled(setting.group_aisles.size + 1, 0)
  for bloc, benches in benches_by_bloc(setting) {
    for bench in benches {
      angles[bloc] = max(angles[bloc], max(-bench.first, bench.last))
    }
  }

  angles.sorted().reversed()
}

// Compares two of those lists. A turn brings in the furthest of the blocs that it moves, so it
// leaves a list that's nearer, and turns can't go on forever.
fn is_nearer(near: [Angle], far: [Angle]) -> Bool {
  claim if result { rank(near) < rank(far) }

  proof rank_keeps_order(near, far)
  near.size == far.size and near < far
}

// Reads the angles as the digits of one number.
spec fn rank(angles: [Angle]) -> Int {
  claim result >= 0

  last = angles.last() else return 0
  rank(angles[..angles.size - 1]) * (full_turn + 1) + last + half_turn
}

proof fn rank_keeps_order(near: [Angle], far: [Angle]) {
  claim if near.size == far.size and near < far { rank(near) < rank(far) }

  if near.size == far.size and near.size > 0 {
    rank_keeps_order(near[..near.size - 1], far[..far.size - 1])
  }
}

fn Turn.apply(self, setting: Setting) -> Setting {
  claim result.group_aisles.size == setting.group_aisles.size

  aisle = setting.group_aisles[@aisle]
  Setting {
    rows: setting.rows.map(row => SeatRow { ..row, angles: @move(row.angles, aisle) }),
    group_aisles: @move(setting.group_aisles, aisle),
  }
}

fn Turn.move(self, angles: [Angle], aisle: Angle) -> List<Angle> {
  angles.map(angle => {
    is_turned = if @side is :before { angle <= aisle } else { angle >= aisle }
    if is_turned { angle + @by } else { angle }
  })
}
