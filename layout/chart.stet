// Gives the seats to the groups, either where they were set out or with the rows closed up.

import ./angles { Angle, half_turn, separation }
import ./closing { close_in_place, close_up }
import ./floor { Floor, Row }
import ./labels
import ./pieces
import ./reorder { reorder }
import ./seat_kind { SeatKind }
import ./seating { Setting }
import ./sections { side_of }
import ./sweep { Place, is_in_order, sweep }
import ./turning

// What stays the same, wherever the seats are along their rows.
pub data Venue { floor: read Floor, seat_kind: SeatKind, rows: [Row], head_counts: [Size] }

// Who sits where. The fields are those of a plan.
pub data Chart {
  group_aisles: List<Angle>,
  places: List<Place>,
  close_angles: List<Int>,
  groups_in_pieces: List<Int>,
}

// A reserved place that reaches no row is in nobody's way, so it doesn't count.
fn Venue.place_reaches_a_row(self) -> Bool { @floor.place_reaches_any(@rows, @seat_kind.radius()) }

pub fn Venue.chart(self, setting: Setting) -> Chart {
  proved require @allows(setting)

  claim @seats_everyone(result)
  claim @keeps_margins(result)

  var group_aisles = setting.group_aisles
  if @floor.group_aisle_half_width is not none and @floor.is_ring() { group_aisles.push(half_turn) }

  aisles = group_aisles + @floor.aisles.map(aisle => aisle.angle)
  close_angles = pieces.close_angles(
    setting.rows,
    aisles,
    @floor,
    @seat_kind.diameter(),
    @seat_kind.row_spacing(@floor),
  )
  place_reaches_a_row = @place_reaches_a_row()
  var places = sweep(setting.rows, @head_counts, aisles, place_reaches_a_row)
  if not place_reaches_a_row and not labels.are_in_order(places) {
    places = reorder(places, setting.rows, @head_counts, aisles, close_angles) else places
  }

  prove every row in setting.rows {
    every j in 0..row.angles.size {
      every i in 0..j { row.angles[j] - row.angles[i] >= row.step }
    }
  }

  prove every place in places {
    place.row < @rows.size and @floor.is_safe_at(place.angle, @rows[place.row], @seat_kind.radius())
  }

  groups_in_pieces = pieces.groups_in_pieces(places, close_angles)
  Chart { group_aisles, places, close_angles, groups_in_pieces }
}

// Closes up the rows as far as it can without parting a group. That's a risk beside a fixed aisle,
// where one row may give up its seats on the far side while the rows around it can't.
pub fn Venue.closed_chart(self, spread: Setting) -> Chart {
  proved require @has_safe_rows() and @allows(spread)

  claim @seats_everyone(result)
  claim @keeps_margins(result)

  // Unless a place reaches a row, nobody is parted who would have sat together.
  claim if not @place_reaches_a_row() and @chart(spread) returns before {
    every group in result.groups_in_pieces { before.groups_in_pieces.has(group) }
  }

  seat_radius = @seat_kind.radius()
  closed = close_up(spread, @rows, @floor, seat_radius, fences: [])
  chart = @chart(closed)
  if chart.groups_in_pieces.is_empty() or @place_reaches_a_row() { return @turn_in(closed, chart) }

  unclosed = @chart(spread)
  if chart.parts_no_more_than(unclosed) { return @turn_in(closed, chart) }

  fenced = close_up(spread, @rows, @floor, seat_radius, @fences())
  fenced_chart = @chart(fenced)
  if fenced_chart.parts_no_more_than(unclosed) { @turn_in(fenced, fenced_chart) } else { unclosed }
}

fn Venue.fences(self) -> List<Angle> { @floor.aisles.map(aisle => aisle.angle).sorted() }

fn Chart.parts_no_more_than(self, other: Chart) -> Bool {
  claim result == every group in @groups_in_pieces { other.groups_in_pieces.has(group) }

  parted_anyway = Set.of(other.groups_in_pieces)
  @groups_in_pieces.all(group => parted_anyway.has(group))
}

// Turns the groups on either side of each aisle toward the middle, until none can come nearer.
fn Venue.turn_in(self, take setting: Setting, take chart: Chart) -> Chart {
  proved require @has_safe_rows() and @allows(setting)
  proved require @seats_everyone(chart) and @keeps_margins(chart)

  claim @seats_everyone(result)
  claim @keeps_margins(result)
  claim if not @place_reaches_a_row() {
    every group in result.groups_in_pieces { (old chart).groups_in_pieces.has(group) }
  }

  if setting.group_aisles.is_empty() or (@floor.aisles.is_empty() and not @place_reaches_a_row()) {
    return chart
  }

  var outermost = turning.outermost(setting)
  while @next_turn(setting, chart) is some((turned, turned_chart)) {
    decreases turning.rank(outermost)

    before = replace(edit outermost, turning.outermost(turned))
    if not turning.is_nearer(outermost, before) {
      panic("a turn brings its blocs in, and takes no other further out")
    }

    setting = turned
    chart = turned_chart
  }

  chart
}

// Takes the best turn that breaks no rule. It may take a row past an obstacle that was in the
// middle of it, so the rows are closed up again.
fn Venue.next_turn(self, setting: Setting, chart: Chart) -> (Setting, Chart)? {
  proved require @has_safe_rows() and @allows(setting)

  claim if result is some((turned, next)) {
    @allows(turned) and @seats_everyone(next) and @keeps_margins(next)
  }

  claim if result is some((_, next)) and not @place_reaches_a_row() {
    every group in next.groups_in_pieces { chart.groups_in_pieces.has(group) }
  }

  for turn in turning.turns(setting, @rows) {
    turned = close_in_place(turn.apply(setting), @rows, @fences())
    next = @chart(turned)
    keeps_order = labels.are_in_order(next.places) or not labels.are_in_order(chart.places)
    if @place_reaches_a_row() or (next.parts_no_more_than(chart) and keeps_order) {
      return (turned, next)
    }
  }

  none
}

pub spec fn Venue.has_safe_rows(self) -> Bool {
  every row in @rows {
    @floor.is_safe(row, @seat_kind.radius(), @seat_kind.room() * (1.0 + @floor.gap))
  }
}

pub spec fn Venue.allows(self, setting: Setting) -> Bool {
  setting.is_safe(@rows, @floor, @seat_kind.radius())
    and (setting.group_aisles.is_empty() or @floor.group_aisle_half_width is not none)
}

// Every group has its head count, in order and side by side, and those in pieces are listed.
pub spec fn Venue.seats_everyone(self, chart: Chart) -> Bool {
  chart.places.size == @head_counts.sum()
    and every group, head_count in @head_counts {
      chart.places.count(place => place.group == group) == head_count
    }
    and is_in_order(chart.places)
    and keep_to_sides(chart.places, chart.group_aisles, @floor)
    and every group: Int {
      chart.groups_in_pieces.has(group)
        == pieces.is_in_pieces(group, chart.places, chart.close_angles)
    }
}

// Nobody is seated past an aisle until all the seats before it are taken.
pub spec fn keep_to_sides(places: [Place], group_aisles: [Angle], floor: Floor) -> Bool {
  aisles = group_aisles + floor.aisles.map(aisle => aisle.angle)
  aisles.size <= Size.max_items()
    and places.is_sorted_by(place => place.side)
    and every place in places { place.side == side_of(place.angle, aisles) }
}

// Each seat keeps its row's margins from the obstacles, the aisles and the other seats.
pub spec fn Venue.keeps_margins(self, chart: Chart) -> Bool {
  (chart.group_aisles.is_empty() or @floor.group_aisle_half_width is not none)
    and every i, place in chart.places {
      place.row < @rows.size
        and @floor.is_safe_at(place.angle, @rows[place.row], @seat_kind.radius())
        and every aisle in chart.group_aisles {
          if aisle.abs() <= @floor.half_opening {
            separation(place.angle, aisle) >= @rows[place.row].aisle_margin
          }
        }
        and every earlier in chart.places[..i] {
          if earlier.row == place.row {
            separation(earlier.angle, place.angle) >= @rows[place.row].step
          }
        }
    }
}
