// An arc is an unbroken part of one row, along which seats can be set out.

import ./angles { Angle, Step }

// The center of a seat may be anywhere from `first` to `last`. An end that's at the seam, where a
// ring closes, has another seat beyond it and not a wall.
pub data Arc {
  first: Angle,
  last: Angle,
  step: Step,
  starts_at_seam: Bool = false,
  ends_at_seam: Bool = false,
} where first <= last

pub fn Arc.capacity(self) -> Size {
  claim (result - 1) * @step <= @last - @first < result * @step

  (@last - @first) / @step + 1
}

// Spreads seats evenly along the arc. The end seats are flush with its ends, which keeps the edges
// of the hall straight, except that the seam gets as wide a gap as any other pair of neighbors.
pub fn Arc.spread(self, count: Size) -> List<Angle> {
  require count <= @capacity()

  claim result.size == count
  claim every angle in result { @first <= angle <= @last }
  claim every i in 1..count { result[i] - result[i - 1] >= @step }

  if count == 0 { return [] }
  if count == 1 { return [(@first + @last) / 2] }

  slack = @last - @first - (count - 1) * @step
  shares = @half_gaps(count)
  lead = if @starts_at_seam { 1 } else { 0 }
  List.filled_by(count, i => @first + i * @step + portion(slack, lead + 2 * i, shares))
}

// Returns the distance between neighbors once this many seats are spread out, measured in steps.
pub fn Arc.spacing(self, count: Size) -> F64 {
  require count >= 2

  slack = F64(@last - @first) / F64(@step) - F64(count - 1)
  1.0 + 2.0 * slack / F64(@half_gaps(count))
}

// Counts the gaps that this many seats leave, in halves, since an arc has only half of the seam's.
fn Arc.half_gaps(self, count: Size) -> Int {
  2 * (count - 1) + (if @starts_at_seam { 1 } else { 0 }) + (if @ends_at_seam { 1 } else { 0 })
}

// Returns `part / whole` of an amount, rounded down.
fn portion(amount: Size, part: Size, whole: Size) -> Size {
  require part <= whole, whole > 0

  Int(i128(amount) * i128(part) / i128(whole))
}
