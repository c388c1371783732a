// Why arcs that cover more of a row never hold fewer seats.

part of arcs

pub proof fn narrower_has_less_room(arcs: [Arc], low: Int, high: Int, from: Int, to: Int) {
  require low <= from, to <= high
  claim room_on(arcs, from, to) <= room_on(arcs, low, high)

  prove every arc in arcs { arc.room_within(from, to) <= arc.room_within(low, high) }
}
