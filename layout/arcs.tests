const arc = Arc { first: -50, last: 50, step: 30 }

expect arc.capacity() == 4
expect Arc { ..arc, step: 25 }.capacity() == 5
expect Arc { first: 7, last: 7, step: 30 }.capacity() == 1

test "seats are spread evenly from end to end" {
  expect arc.spread(0).is_empty()
  expect arc.spread(2) == [-50, 50]
  expect arc.spread(3) == [-50, 0, 50]
}

test "a lone seat is in the middle" { expect Arc { ..arc, first: 10 }.spread(1) == [30] }

test "packed seats are a step apart, and as near the middle as the arc allows" {
  expect arc.packed() == [-45, -15, 15, 45]
  expect Arc { ..arc, first: 10 }.packed() == [10, 40]
  expect Arc { ..arc, last: 0 }.packed() == [-30, 0]
}

test "the gap across a ring's seam is as wide as the others" {
  // The seam is half a step beyond each end, at -60 and 60.
  ring = Arc { first: -50, last: 50, step: 20, starts_at_seam: true, ends_at_seam: true }
  expect ring.spread(3) == [-40, 0, 40]
  expect Arc { ..ring, first: 0, starts_at_seam: false }.spread(2) == [0, 40]
}

test "blocked spans cut an arc, in any order and however they overlap" {
  spans = [(20, 45), (-70, -40), (-10, 30), (0, 5)].map(((from, to)) => Blocked { from, to })
  expect arc.without(spans).map(part => (part.first, part.last)) == [(-40, -10), (45, 50)]
  expect arc.without([Blocked { from: -51, to: 51 }]).is_empty()
}

test "only an end that wasn't cut is still at the seam" {
  ring = Arc { ..arc, starts_at_seam: true, ends_at_seam: true }
  parts = ring.without([Blocked { from: -20, to: 20 }])
  expect parts.map(part => (part.starts_at_seam, part.ends_at_seam))
    == [(true, false), (false, true)]
}
