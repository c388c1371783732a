// Why arcs that cover more of a row never hold fewer seats.

part of arcs

pub spec fn is_on(arcs: [Arc], angle: Int) -> Bool {
  any arc in arcs { arc.first <= angle <= arc.last }
}

// Goes along the row, and takes a seat on both lists of arcs wherever the second has room for one.
pub proof fn cover_has_more_room(cover: [Arc], arcs: [Arc], step: Step, low: Int, high: Int) {
  require cover.all(arc => arc.step == step),
    arcs.all(arc => arc.step == step),
    are_apart(arcs, step)
  require every angle: Angle {
    if is_on(arcs, angle) { is_on(cover, angle) }
  }

  decreases max(high + 1 - low, 0)
  claim room_on(arcs, low, high) <= room_on(cover, low, high)

  if low <= high and is_on(arcs, low) {
    a_step_loses_a_seat(cover, step, low, high)
    a_step_loses_one_at_most(arcs, step, low, high)
    cover_has_more_room(cover, arcs, step, low + step, high)
  } else if low <= high {
    cover_has_more_room(cover, arcs, step, low + 1, high)
  }
}

proof fn a_step_loses_a_seat(arcs: [Arc], step: Step, low: Int, high: Int) {
  require arcs.all(arc => arc.step == step), low <= high, is_on(arcs, low)
  claim room_on(arcs, low + step, high) < room_on(arcs, low, high)
}

proof fn a_step_loses_one_at_most(arcs: [Arc], step: Step, low: Int, high: Int) {
  require arcs.all(arc => arc.step == step), are_apart(arcs, step), is_on(arcs, low)
  claim room_on(arcs, low, high) <= room_on(arcs, low + step, high) + 1

  if arcs.find_where(arc => arc.first <= low <= arc.last) is some(at) {
    prove arcs[at].room_within(low, high) <= arcs[at].room_within(low + step, high) + 1
  }
}
