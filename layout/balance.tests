import ./arcs { Arc }

fn arc_of(length: Int) -> Arc { Arc { first: 0, last: length, step: 10 } }

test "longer arcs get more seats" {
  arcs = [arc_of(40), arc_of(80), arc_of(120)]
  expect share_seats(arcs, 15) == [3, 5, 7]
  expect share_seats(arcs, 27) == [5, 9, 13]
}

test "no arc is left empty while another has two seats" {
  arcs = [arc_of(0), arc_of(900), arc_of(5)]
  expect share_seats(arcs, 2) == [0, 1, 1]
  expect share_seats(arcs, 3) == [1, 1, 1]
}

test "moving a seat to another arc never widens the tightest spacing" (lengths: [u8], pick: u16) {
  arcs = lengths.map(length => arc_of(length))
  seat_count = Int(pick) % (arcs.sum(arc => arc.capacity()) + 1)
  counts = share_seats(arcs, seat_count)
  expect counts.sum() == seat_count

  for from, count in counts {
    expect count <= arcs[from].capacity()
    if count < 2 { continue }

    // This compares length / gaps for the two arcs, without dividing.
    for to, other in counts {
      expect Int(lengths[to]) * (count - 1) <= Int(lengths[from]) * other
    }
  }
}
