// An arc is an unbroken part of one row, along which seats can be set out.

part proofs/arcs

import ./angles { Angle, Step }

// The center of a seat may be anywhere from `first` to `last`. An end that's at the seam, where a
// ring closes, has another seat beyond it and not a wall.
pub data Arc {
  first: Angle,
  last: Angle,
  step: Step,
  starts_at_seam: Bool = false,
  ends_at_seam: Bool = false,
} where first <= last

pub fn Arc.capacity(self) -> Size {
  claim (result - 1) * @step <= @last - @first < result * @step

  (@last - @first) / @step + 1
}

// Angles at which no seat may be centered. A seat may be at `from` or `to` itself.
pub data Blocked { from: Int, to: Int } where from < to

// Returns the part of the arc that's within `low..=high`.
pub fn Arc.within(self, low: Int, high: Int) -> Arc? {
  first = max(@first, low)
  last = min(@last, high)
  if first > last { return none }

  starts_at_seam = @starts_at_seam and first == @first
  Arc { first, last, step: @step, starts_at_seam, ends_at_seam: @ends_at_seam and last == @last }
}

// Counts the seats that the arcs can hold within `low..=high`.
pub spec fn room_on(arcs: [Arc], low: Int, high: Int) -> Int {
  claim result >= 0

  arcs.sum(arc => arc.room_within(low, high))
}

pub spec fn Arc.room_within(self, low: Int, high: Int) -> Int {
  claim result >= 0

  length = min(@last, high) - max(@first, low)
  if length < 0 { 0 } else { length / @step + 1 }
}

// Returns what's left of the arc between the blocked spans, in clockwise order.
pub fn Arc.without(self, spans: [Blocked]) -> List<Arc> {
  claim every part in result { @first <= part.first and part.last <= @last }
  claim every part in result {
    every span in spans { avoids(part, span) }
  }

  claim every part in result { part.step == @step }
  claim if spans.all(span => span.to - span.from >= @step) { are_apart(result, @step) }

  // No angle is lost that the spans leave free.
  claim every angle in @first..=@last {
    if spans.all(span => angle <= span.from or span.to <= angle) {
      any part in result { part.first <= angle <= part.last }
    }
  }

  in_order = spans.sorted_by(span => span.from)
  var parts = List<Arc>(), free_from: Int = @first
  for at, span in in_order {
    invariant every passed in in_order[..at] { passed.to <= free_from }
    invariant if spans.all(each => each.to - each.from >= @step) {
      are_apart(parts, @step) and every part in parts { part.last + @step <= free_from }
    }

    invariant every angle in @first..min(free_from, @last + 1) {
      if spans.all(each => angle <= each.from or each.to <= angle) {
        any part in parts { part.first <= angle <= part.last }
      }
    }

    if @within(free_from, span.from) is some(part) { parts.push(part) }
    free_from = max(free_from, span.to)
  }

  if @within(free_from, @last) is some(part) { parts.push(part) }
  parts
}

// The arcs are in clockwise order, and seats on two of them can't be within a step.
pub spec fn are_apart(arcs: [Arc], step: Int) -> Bool {
  every i, later in arcs {
    every earlier in arcs[..i] { earlier.last + step <= later.first }
  }
}

spec fn avoids(arc: Arc, span: Blocked) -> Bool { arc.last <= span.from or span.to <= arc.first }

// Spreads seats evenly along the arc. The end seats are flush with its ends, which keeps the edges
// of the hall straight, except that the seam gets as wide a gap as any other pair of neighbors.
pub fn Arc.spread(self, count: Size) -> List<Angle> {
  require count <= @capacity()

  claim result.size == count
  claim every angle in result { @first <= angle <= @last }
  claim every i in 1..count { result[i] - result[i - 1] >= @step }

  if count == 0 { return [] }
  if count == 1 { return [(@first + @last) / 2] }

  slack = @last - @first - (count - 1) * @step
  shares = @half_gaps(count)
  lead = if @starts_at_seam { 1 } else { 0 }
  List.filled_by(count, i => @first + i * @step + portion(slack, lead + 2 * i, shares))
}

// Fills the arc with seats that are just a step apart, as nearly centered on 0 as its ends allow.
pub fn Arc.packed(self) -> List<Angle> {
  claim result.size == @capacity()
  claim every angle in result { @first <= angle <= @last }
  claim every i in 1..result.size { result[i] - result[i - 1] == @step }

  length = (@capacity() - 1) * @step
  start = (-length / 2).clamp(@first, @last - length)
  List.filled_by(@capacity(), i => start + i * @step)
}

// Returns the distance between neighbors once this many seats are spread out, measured in steps.
pub fn Arc.spacing(self, count: Size) -> F64 {
  require count >= 2

  slack = F64(@last - @first) / F64(@step) - F64(count - 1)
  1.0 + 2.0 * slack / F64(@half_gaps(count))
}

// Counts the gaps that this many seats leave, in halves, since an arc has only half of the seam's.
fn Arc.half_gaps(self, count: Size) -> Int {
  2 * (count - 1) + (if @starts_at_seam { 1 } else { 0 }) + (if @ends_at_seam { 1 } else { 0 })
}

// Returns `part / whole` of an amount, rounded down.
fn portion(amount: Size, part: Size, whole: Size) -> Size {
  require part <= whole, whole > 0

  Int(i128(amount) * i128(part) / i128(whole))
}
