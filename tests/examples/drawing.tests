import seats { Aisle, Hall, Point }
import ../helpers/requests { groups_of }
import ../models/rules { angle_of, checked, distance }

test "a label is in the middle of its wedge, and an empty group has none" {
  layout = checked(groups_of([200, 0, 200]), Hall { radius: 10.0 })
  expect layout.labels.map(label => label.group) == [0, 2]
  for index, angle in [-45.0, 45.0] {
    label = layout.labels[index]
    expect distance(label.anchor, Point.polar(angle, 7.25)) < layout.seat_diameter
    expect label.angle.is_near(angle, 1.0)
    expect distance(label.rim, Point.polar(label.angle, 10.0)) < 1e-9
  }
}

test "a group that fills a ring is labeled at the top, beside any aisle that's there" {
  hall = Hall { radius: 10.0, opening: 360.0, aisles: [Aisle { angle: 0.0, width: 1.0 }] }
  anchor = checked(groups_of([300]), hall).labels[0].anchor
  expect angle_of(anchor).abs() < 15.0 and anchor.x.abs() > 0.5
}

test "the bounds just touch the seats" {
  bounds = checked(groups_of([3]), Hall { radius: 3.0, inner_ratio: 0.0, gap_ratio: 0.0 }).bounds
  expect bounds.top.is_near(-3.0, 1e-9) and bounds.bottom.is_near(0.0, 1e-9)
  expect bounds.right.is_near(1.0 + 3.0.sqrt(), 1e-9) and bounds.left == -bounds.right
}
