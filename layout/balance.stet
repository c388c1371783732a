// Decides how many seats each arc gets, so that all rows are about as tightly spaced.

import ./arcs { Arc }

// How roomy an arc would be with one more seat.
data Offer { arc: Size, is_first_seat: Bool, room: F64 }

// Gives out the seats one at a time, each to the arc that would be left with the widest spacing.
// That makes the tightest spacing as wide as it can be. The arcs have to have room for them all.
pub fn share_seats(arcs: [Arc], seat_count: Size) -> List<Size> {
  claim result.size == arcs.size and result.sum() == seat_count

  var counts = List<Size>.filled(arcs.size, 0)
  var offers = Heap.of(List.filled_by(arcs.size, index => offer(arcs, index, 1)), is_better)
  for given in 0..seat_count {
    invariant counts.size == arcs.size and counts.sum() == given

    best = offers.pop(is_better) else panic("the arcs have room for every seat")
    counts[best.arc] += 1
    if counts[best.arc] < arcs[best.arc].capacity() {
      offers.push(offer(arcs, best.arc, counts[best.arc] + 1), is_better)
    }
  }

  counts
}

// A lone seat has no spacing, so every arc gets one before any gets two, and the longest go first.
fn offer(arcs: [Arc], index: Size, count: Size) -> Offer {
  Offer { arc: index, is_first_seat: count == 1, room: arcs[index].spacing(max(count, 2)) }
}

fn is_better(a: Offer, b: Offer) -> Bool {
  (a.is_first_seat, a.room, a.arc) > (b.is_first_seat, b.room, b.arc)
}
