// Gives the measures of a hall's seats, whichever way their size was chosen. Lengths here are
// fractions of the hall's radius.

import ./chairs { Chairs }
import ./floor { Floor, SeatSize, drawn_diameter, grains_per_radius }

// The largest seats that were found to fit, or the caller's own chairs.
pub type SeatKind = fitted(SeatSize) | chairs(Chairs)

pub fn SeatKind.diameter(self) -> F64 {
  match self {
    :fitted(size) => drawn_diameter(size)
    :chairs(chairs) => chairs.diameter
  }
}

pub fn SeatKind.row_spacing(self, floor: Floor) -> F64 {
  match self {
    :fitted(size) => drawn_diameter(size) * (1.0 + floor.gap)
    :chairs(chairs) => chairs.row_spacing
  }
}

// The diameter of the floor that each seat has to itself.
pub fn SeatKind.room(self) -> F64 {
  match self {
    :fitted(size) => F64(size) / F64(grains_per_radius)
    :chairs(chairs) => chairs.diameter
  }
}

// How far the center of a seat has to stay from the edge of anything else.
pub fn SeatKind.radius(self) -> F64 { @room() / 2.0 }
