// Places the aisles that follow groups. A bloc is a series of groups with no such aisle among them,
// and is given here by its number of seats, which is never 0.

part proofs/blocs

import ./angles { Angle, full_turn, half_turn }
import ./arcs { Arc, room_on, cover_has_more_room }
import ./floor { Row }
import ./search { boundary }

// In fewer rows than this, it's quicker to look at each than to search for those to skip.
const deep_hall = 32

// The aisles on either side of a bloc. The first bloc has none before it, and the last none after.
pub data Borders { before: Angle?, after: Angle? }

// Returns the part of one of the row's arcs that a bloc may use.
pub fn Borders.clip(self, row: Row, arc: Arc) -> Arc? {
  low = if @before is some(aisle) { aisle + row.aisle_margin } else { -half_turn }
  high = if @after is some(aisle) { aisle - row.aisle_margin } else { half_turn }
  arc.within(low, high)
}

// Returns whether there's any way to place the aisles that leaves room for every bloc.
pub fn has_room(rows: [Row], blocs: [Size]) -> Bool {
  claim result == is_room_for(blocs, rows)

  earliest_aisles(rows, blocs) is not none
}

pub spec fn is_room_for(blocs: [Size], rows: [Row]) -> Bool {
  opaque

  any aisles: List<Angle> { leave_room(aisles, rows, blocs) }
}

pub spec fn leave_room(aisles: [Angle], rows: [Row], blocs: [Size]) -> Bool {
  aisles.size == blocs.size - 1 and every i, bloc in blocs {
    room_in(rows, aisles.get(i - 1), aisles.get(i)) >= max(bloc, 1)
  }
}

// Counts the seats that the rows can hold between two aisles.
pub spec fn room_in(rows: [Row], before: Angle?, after: Angle?) -> Int {
  rows.sum(row => room_in_row(row, before, after))
}

pub spec fn room_in_row(row: Row, before: Angle?, after: Angle?) -> Int {
  claim result >= 0

  room_on(row.arcs, low_end(row, before), high_end(row, after))
}

pub spec fn low_end(row: Row, before: Angle?) -> Int {
  if before is some(aisle) { aisle + row.aisle_margin } else { -half_turn }
}

pub spec fn high_end(row: Row, after: Angle?) -> Int {
  if after is some(aisle) { aisle - row.aisle_margin } else { half_turn }
}

// Counts the seats that the rows can hold from an aisle, or from their start, to their end.
pub fn room_after(rows: [Row], before: Angle?) -> Int {
  claim result == room_in(rows, before, none)

  rest = Borders { before, after: none }
  rows.sum(row => row.arcs.sum(arc => rest.clip(row, arc)?.capacity() else 0))
}

// Returns the most people that fit, when the rest are taken off the end of the blocs.
pub fn most_seated(rows: [Row], blocs: [Size]) -> Int {
  proved require every bloc in blocs { bloc >= 1 }

  claim 0 <= result <= blocs.sum()
  claim every fewer: List<Size> {
    if is_start_of(fewer, blocs) { is_room_for(fewer, rows) == (fewer.sum() <= result) }
  }

  check_margins(rows)
  var aisles = List<Angle>(), seated = 0
  for index, bloc in blocs {
    invariant aisles.size == index and seated == blocs[..index].sum()
    invariant are_soonest(aisles, rows, blocs)

    aisle = soonest_aisle(rows, aisles.last(), bloc) else {
      // With nobody after it, a bloc needs no aisle there.
      last = min(room_after(rows, aisles.last()), bloc)
      prove every fewer: List<Size> {
        if is_start_of(fewer, blocs) { is_room_for(fewer, rows) == (fewer.sum() <= seated + last) }
      } by {
        start_fits_up_to(fewer, blocs, rows, aisles)
      }

      return seated + last
    }

    aisles.push(aisle)
    seated += bloc
  }

  prove every fewer: List<Size> {
    if is_start_of(fewer, blocs) { is_room_for(fewer, rows) and fewer.sum() <= seated }
  } by {
    early_start_fits(fewer, blocs, rows, aisles)
  }

  seated
}

// These are what's left of the blocs when some people are taken off the end, but not all.
pub spec fn is_start_of(fewer: [Size], blocs: [Size]) -> Bool {
  1 <= fewer.size <= blocs.size
    and fewer[..fewer.size - 1] == blocs[..fewer.size - 1]
    and 1 <= fewer[fewer.size - 1] <= blocs[fewer.size - 1]
}

// Returns the angle of the aisle after each bloc but the last. The room that's to spare is shared
// in proportion to the blocs' sizes, so that they're all about as tightly spaced.
pub fn place_aisles(rows: [Row], blocs: [Size]) -> List<Angle> {
  earliest = earliest_aisles(rows, blocs) else panic("the rows have room for every bloc")
  latest = latest_aisles(rows, blocs, earliest)

  var aisles = List<Angle>(), unseated = blocs.sum()
  for index, limit in latest {
    soonest = soonest_aisle(rows, aisles.last(), blocs[index])
      else panic("no aisle was put later than the blocs after it allow")

    spare = (limit - soonest).mul_div(blocs[index], unseated, :down)
      else panic("a share is no more than the whole")
    aisles.push(soonest + spare)
    unseated -= blocs[index]
  }

  aisles
}

// Packs the blocs as far counterclockwise as they'll go. If they don't fit that way, none works.
fn earliest_aisles(rows: [Row], blocs: [Size]) -> List<Angle>? {
  claim margins_narrow(rows)
  claim if result is some(aisles) {
    leave_room(aisles, rows, blocs)
  } else {
    every other: List<Angle> { not leave_room(other, rows, blocs) }
  }

  check_margins(rows)
  var aisles = List<Angle>()
  for index, bloc in blocs[..blocs.size - 1] {
    invariant aisles.size == index
    invariant every i in 0..index {
      room_in(rows, aisles.get(i - 1), aisles[i]) >= max(blocs[i], 1)
    }

    invariant every other: List<Angle> {
      if index > 0 and leave_room(other, rows, blocs) { aisles[index - 1] <= other[index - 1] }
    }

    prove every other: List<Angle> {
      if leave_room(other, rows, blocs) {
        room_in(rows, aisles.last(), other[index]) >= max(bloc, 1)
      }
    } by {
      wider_has_more_room(rows, aisles.last(), other[index], other.get(index - 1), other[index])
    }

    aisles.push(try soonest_aisle(rows, aisles.last(), bloc))
  }

  prove every other: List<Angle> {
    if leave_room(other, rows, blocs) {
      room_in(rows, aisles.last(), none) >= max(blocs[blocs.size - 1], 1)
    }
  } by {
    wider_has_more_room(rows, aisles.last(), none, other.last(), none)
  }

  rest = Borders { before: aisles.last(), after: none }
  if holds(rows, rest, blocs[blocs.size - 1]) { aisles } else { none }
}

// Packs the blocs as far clockwise as they'll go, starting from positions that are known to work.
fn latest_aisles(rows: [Row], blocs: [Size], earliest: [Angle]) -> List<Angle> {
  proved require margins_narrow(rows)

  var aisles = copy earliest
  for index in reverse 0..aisles.size {
    after = aisles.get(index + 1)
    aisles[index] = boundary(earliest[index], half_turn, trial => {
      holds(rows, Borders { before: trial, after }, blocs[index + 1])
    })
  }

  aisles
}

// Returns the first angle at which an aisle would leave room for a bloc before it.
fn soonest_aisle(rows: [Row], before: Angle?, bloc: Size) -> Angle? {
  proved require margins_narrow(rows)

  claim every aisle: Angle {
    (room_in(rows, before, aisle) >= max(bloc, 1)) == (result is some(soonest) and soonest <= aisle)
  }

  prove every early: Angle {
    every late: Angle {
      if early <= late { room_in(rows, before, early) <= room_in(rows, before, late) }
    }
  }

  proof no_room_before_start(rows, before)
  if not holds(rows, Borders { before, after: half_turn }, bloc) { return none }
  boundary(half_turn, -half_turn, trial => holds(rows, Borders { before, after: trial }, bloc))
}

fn holds(rows: [Row], borders: Borders, bloc: Size) -> Bool {
  proved require margins_narrow(rows)

  spec before = borders.before
  spec after = borders.after
  claim result == (room_in(rows, before, after) >= max(bloc, 1))

  var left = bloc
  for index in first_open_row(rows, borders)..rows.size {
    invariant left == bloc - room_in(rows[..index], before, after) and left >= min(bloc, 1)

    row = rows[index]
    for at, arc in row.arcs {
      invariant left
        == bloc
          - room_in(rows[..index], before, after)
          - room_on(row.arcs[..at], low_end(row, before), high_end(row, after))

      part = borders.clip(row, arc) else continue
      if part.capacity() >= left { return true }
      left -= part.capacity()
    }
  }

  false
}

// Skips the front rows in which the aisles on both sides meet. In a deep hall, that may be most.
fn first_open_row(rows: [Row], borders: Borders) -> Size {
  proved require margins_narrow(rows)

  claim result <= rows.size and room_in(rows[..result], borders.before, borders.after) == 0

  if rows.size < deep_hall { return 0 }

  before = borders.before else return 0
  after = borders.after else return 0
  rows.partition_point(row => 2 * row.aisle_margin > after - before)
}

spec fn margins_narrow(rows: [Row]) -> Bool { rows.is_sorted_by(row => -row.aisle_margin) }

// The prover can't follow the arcsines that make this so.
fn check_margins(rows: [Row]) {
  claim margins_narrow(rows)

  if not rows.is_sorted_by(row => -row.aisle_margin) {
    panic("an aisle takes no wider an angle in one row than in the row in front")
  }
}
