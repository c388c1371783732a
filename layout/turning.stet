// Turns in the groups that closing up has left further out than they need be. The blocs are packed
// into one stretch around the middle, and where an obstacle makes that wide, some have floor to
// spare.

import ./angles { Angle, full_turn, half_turn }
import ./chart { Chart, Venue }
import ./closing { Stretch, close_in_place }
import ./floor { Row }
import ./seating { Setting }
import ./sections { SeatRow }

// Packing may leave a few ticks to spare, which aren't worth moving anyone for.
const rounding = 100

// Turns all the blocs on one side of an aisle clockwise, along with that aisle and those among
// them.
data Turn { aisle: Size, side: Side, by: Int }

type Side = before | after

// Seats of one bloc that are just a step apart, so no obstacle fits between them.
data Block { row: Size, first: Angle, last: Angle }

// Turns the groups on either side of each aisle toward the middle, until none can come nearer.
pub fn turn_in(venue: Venue, take setting: Setting, take chart: Chart) -> Chart {
  proved require venue.has_safe_rows() and venue.allows(setting)
  proved require venue.seats_everyone(chart) and venue.keeps_margins(chart)

  claim venue.seats_everyone(result)
  claim venue.keeps_margins(result)
  claim if not venue.place_reaches_a_row() {
    every group in result.groups_in_pieces { (old chart).groups_in_pieces.has(group) }
  }

  if setting.group_aisles.is_empty() { return chart }
  if venue.floor.aisles.is_empty() and not venue.place_reaches_a_row() { return chart }

  var extents = outermost(setting)
  while next_turn(venue, setting, chart) is some((turned, turned_chart)) {
    decreases rank(extents)

    before = replace(edit extents, outermost(turned))
    if not is_nearer(extents, before) {
      panic("a turn brings its blocs in, and takes no other further out")
    }

    setting = turned
    chart = turned_chart
  }

  chart
}

// Takes the best turn that breaks no rule. It may take a row past an obstacle that was in the
// middle of it, so the rows are closed up again.
fn next_turn(venue: Venue, setting: Setting, chart: Chart) -> (Setting, Chart)? {
  proved require venue.has_safe_rows() and venue.allows(setting)

  claim if result is some((turned, next)) {
    venue.allows(turned) and venue.seats_everyone(next) and venue.keeps_margins(next)
  }

  claim if result is some((_, next)) and not venue.place_reaches_a_row() {
    every group in next.groups_in_pieces { chart.groups_in_pieces.has(group) }
  }

  for turn in turns(setting, venue.rows) {
    turned = close_in_place(turn.apply(setting), venue.rows, venue.floor.fences())
    next = venue.chart(turned)
    if venue.accepts(next, chart.groups_in_pieces, needs_order: not chart.is_out_of_order) {
      return (turned, next)
    }
  }

  none
}

// Returns the turns that would bring their blocs' outermost seat nearer the middle, with no seat in
// an obstacle or an aisle. There's one for each opening that the blocs fit, and the best are first.
fn turns(setting: Setting, rows: [Row]) -> List<Turn> {
  blocs = blocks_of(setting)
  var found = List<(Int, Turn)>()
  for side in Side.all {
    // The blocs so far span these angles, and are clear of the obstacles after any of these turns.
    var span = Stretch { low: full_turn, high: -full_turn }
    var clear: List<Stretch> = [Stretch { low: -full_turn, high: full_turn }]
    for passed in 0..blocs.size - 1 {
      aisle = if side is :before { passed } else { blocs.size - 2 - passed }
      (own, other) = if side is :before { (aisle, aisle + 1) } else { (aisle + 1, aisle) }
      for block in blocs[own] {
        span = Stretch { low: min(span.low, block.first), high: max(span.high, block.last) }
        clear = block.keep_clear(clear, rows[block.row])
      }

      play = play_of(setting.group_aisles[aisle], blocs[other], rows)
      for opening in clear.map(each => each.within(play)).filter(each => each.low <= each.high) {
        by = (-(span.low + span.high) / 2).clamp(opening.low, opening.high)
        gain = max(-span.low, span.high) - max(-span.low - by, span.high + by)
        if gain > rounding { found.push((gain, Turn { aisle, side, by })) }
      }
    }
  }

  found.sorted_by(((gain, _)) => -gain).map(((_, turn)) => turn)
}

// Returns the parts of these turns that leave the block on one of its row's arcs.
fn Block.keep_clear(self, turns: [Stretch], row: Row) -> List<Stretch> {
  var kept = List<Stretch>()
  for turn in turns {
    for arc in row.arcs {
      part = turn.within(Stretch { low: arc.first - @first, high: arc.last - @last })
      if part.low <= part.high { kept.push(part) }
    }
  }

  kept
}

// Returns how far an aisle may turn before it meets the bloc beside it, which stays where it is.
fn play_of(aisle: Angle, bloc: [Block], rows: [Row]) -> Stretch {
  var play = Stretch { low: -full_turn, high: full_turn }
  for block in bloc {
    margin = rows[block.row].aisle_margin
    if block.first > aisle {
      play.high = min(play.high, block.first - margin - aisle)
    } else {
      play.low = max(play.low, block.last + margin - aisle)
    }
  }

  play
}

fn blocks_of(setting: Setting) -> List<List<Block>> {
  aisles = setting.group_aisles
  var blocs = List.filled(aisles.size + 1, List<Block>())
  for row, seats in setting.rows {
    var bloc = 0
    for angle in seats.angles {
      while bloc < aisles.size and aisles[bloc] < angle { bloc += 1 }
      if edit blocs[bloc].last() is some(block)
          and block.row == row
          and angle - block.last == seats.step {
        block.last = angle
      } else {
        blocs[bloc].push(Block { row, first: angle, last: angle })
      }
    }
  }

  blocs
}

// Returns how far each bloc's outermost seat is from the middle, from the furthest to the nearest.
fn outermost(setting: Setting) -> List<Angle> {
  var angles = List<Angle>.filled(setting.group_aisles.size + 1, 0)
  for bloc, blocks in blocks_of(setting) {
    for block in blocks {
      angles[bloc] = max(angles[bloc], max(-block.first, block.last))
    }
  }

  angles.sorted().reversed()
}

// Compares two of those lists. A turn brings in the furthest of the blocs that it moves, so it
// leaves a list that's nearer, and turns can't go on forever.
fn is_nearer(near: [Angle], far: [Angle]) -> Bool {
  claim if result { rank(near) < rank(far) }

  proof rank_keeps_order(near, far)
  near.size == far.size and near < far
}

// Reads the angles as the digits of one number.
spec fn rank(angles: [Angle]) -> Int {
  claim result >= 0

  last = angles.last() else return 0
  rank(angles[..angles.size - 1]) * (full_turn + 1) + last + half_turn
}

proof fn rank_keeps_order(near: [Angle], far: [Angle]) {
  claim if near.size == far.size and near < far { rank(near) < rank(far) }

  if near.size == far.size and near.size > 0 {
    rank_keeps_order(near[..near.size - 1], far[..far.size - 1])
  }
}

fn Turn.apply(self, setting: Setting) -> Setting {
  claim result.group_aisles.size == setting.group_aisles.size

  aisle = setting.group_aisles[@aisle]
  Setting {
    rows: setting.rows.map(row => SeatRow { ..row, angles: @move(row.angles, aisle) }),
    group_aisles: @move(setting.group_aisles, aisle),
  }
}

fn Turn.move(self, angles: [Angle], aisle: Angle) -> List<Angle> {
  angles.map(angle => {
    is_turned = if @side is :before { angle <= aisle } else { angle >= aisle }
    if is_turned { angle + @by } else { angle }
  })
}
