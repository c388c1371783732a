// Draws halls at random, either from generated whole numbers or from a seed.

import random
import seats { Aisle, Group, Hall, Point, Reserved }

// Halls are drawn from whole numbers, so that they're valid and often have ties. A radius is 100.
pub type Percent = Int where 0 <= it <= 100
pub type HeadCount = Int where 0 <= it <= 30
pub type Opening = Int where 1 <= it <= 360
pub type Inner = Int where 0 <= it <= 99

pub data Sketch {
  groups: [(HeadCount, Bool); 5],
  opening: Opening?,
  inner: Inner,
  gap: Percent,
  group_aisle_width: Percent,
  aisles: [(Percent, Percent)?; 3],
  reserved: [(i8, i8, Percent)?; 3],
}

pub fn Sketch.group_list(self) -> List<Group> {
  @groups.map(((head_count, aisle_after)) => Group {
    name: "of {head_count}",
    head_count,
    aisle_after,
  })
}

pub fn Sketch.hall(self) -> Hall {
  opening = F64(@opening else 360)
  Hall {
    radius: 100.0,
    opening,
    inner_ratio: F64(@inner) / 100.0,
    gap_ratio: F64(@gap) / 100.0,
    group_aisle_width: F64(@group_aisle_width) / 4.0,
    aisles: @aisles.filter_map(aisle => {
      (along, width) = try aisle
      Aisle { angle: F64(along - 50) / 100.0 * opening, width: F64(width) / 4.0 }
    }),
    reserved: @reserved.filter_map(place => {
      (x, y, radius) = try place
      Reserved { center: Point { x: F64(x), y: F64(y) }, radius: F64(radius) / 2.0 }
    }),
  }
}

pub fn draw_room(edit rng: random.Rng, opening: F64) -> Hall {
  (chair_size, gap_ratio) = (4.0 + rng.float() * 16.0, rng.float() / 2.0)
  pitch = chair_size * (1.0 + gap_ratio)
  Hall {
    radius: 100.0,
    opening,
    inner_ratio: if rng.chance(0.2) { 0.0 } else { rng.float() * 0.7 },
    gap_ratio,
    aisles: List.filled_by(max(rng.between(-2, 2), 0), _ => Aisle {
      angle: (rng.float() - 0.5) * opening,
      width: rng.float() * 25.0,
    }),
    group_aisle_width: rng.float() * 25.0,
    reserved: List.filled_by(max(rng.between(-3, 3), 0), _ => Reserved {
      center: Point.polar((rng.float() - 0.5) * opening, rng.float() * 100.0),
      radius: rng.float() * 25.0,
    }),
    row_count: if rng.chance(0.3) { rng.between(1, 10) } else { none },
    chair_size,
    row_spacing: if rng.chance(0.3) { none } else { pitch * 5.0.pow(rng.float()) },
  }
}
