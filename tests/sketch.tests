import seats { Aisle, Group, Hall, Point, Reserved }

// Halls are drawn from whole numbers, so that they're valid and often have ties. A radius is 100.
pub type Percent = Int where 0 <= it <= 100
pub type HeadCount = Int where 0 <= it <= 30
pub type Opening = Int where 1 <= it <= 360
pub type Inner = Int where 0 <= it <= 99

pub data Sketch {
  groups: [(HeadCount, Bool); 5],
  opening: Opening?,
  inner: Inner,
  gap: Percent,
  group_aisle_width: Percent,
  aisles: [(Percent, Percent)?; 3],
  reserved: [(i8, i8, Percent)?; 3],
}

pub fn Sketch.group_list(self) -> List<Group> {
  @groups.map(((head_count, aisle_after)) => Group {
    name: "of {head_count}",
    head_count,
    aisle_after,
  })
}

pub fn Sketch.hall(self) -> Hall {
  opening = F64(@opening else 360)
  Hall {
    radius: 100.0,
    opening,
    inner_ratio: F64(@inner) / 100.0,
    gap_ratio: F64(@gap) / 100.0,
    group_aisle_width: F64(@group_aisle_width) / 4.0,
    aisles: @aisles.filter_map(aisle => {
      (along, width) = try aisle
      Aisle { angle: F64(along - 50) / 100.0 * opening, width: F64(width) / 4.0 }
    }),
    reserved: @reserved.filter_map(place => {
      (x, y, radius) = try place
      Reserved { center: Point { x: F64(x), y: F64(y) }, radius: F64(radius) / 2.0 }
    }),
  }
}
