// Prints an SVG picture of five halls: two parliaments, a choir, a meeting room, and a real room
// with real chairs, which is drawn again with its rows closed up.

import markup
import seats { Aisle, Group, Hall, Label, Layout, Point, Reserved, arrange, capacity }

// Every hall is drawn at this radius, whatever its unit.
const radius = 200.0

const colors: List<Text> = [
  "#b5306b", "#e03c31", "#3f9c46", "#e8a913", "#2567b3", "#7a5cc2", "#16989c",
]

fn parliament() -> Html {
  groups = [
    Group { name: "Left", head_count: 39 },
    Group { name: "Labor", head_count: 148 },
    Group { name: "Green", head_count: 52, aisle_after: true },
    Group { name: "Liberal", head_count: 31 },
    Group { name: "Conservative", head_count: 141 },
    Group { name: "Others", head_count: 4 },
    Group { name: "Farmers", head_count: 35 },
  ]

  draw("Parliament", groups, Hall { radius })
}

fn choir() -> Html {
  groups = [
    Group { name: "Sopranos", head_count: 26, aisle_after: true },
    Group { name: "Altos", head_count: 22, aisle_after: true },
    Group { name: "Tenors", head_count: 15, aisle_after: true },
    Group { name: "Basses", head_count: 17 },
  ]

  piano = Reserved { center: Point.polar(0.0, 95.0), radius: 36.0 }
  hall = Hall { radius, opening: 150.0, group_aisle_width: 20.0, reserved: [piano] }
  draw("Choir, behind a piano", groups, hall)
}

fn council() -> Html {
  groups = [
    Group { name: "North", head_count: 64 },
    Group { name: "East", head_count: 47 },
    Group { name: "Islands", head_count: 6 },
    Group { name: "South", head_count: 71 },
    Group { name: "West", head_count: 52 },
  ]

  aisles = [-45.0, 45.0].map(angle => Aisle { angle, width: 16.0 })
  draw("Council, with fixed aisles", groups, Hall { radius, opening: 270.0, aisles })
}

fn meeting() -> Html {
  groups = [
    Group { name: "Staff", head_count: 26 },
    Group { name: "Board", head_count: 9 },
    Group { name: "Members", head_count: 41 },
  ]

  draw("Meeting in the round", groups, Hall { radius, opening: 360.0, inner_ratio: 0.5 })
}

// Lengths are in meters.
const room = Hall { radius: 8.0, inner_ratio: 0.25, chair_size: 0.5, row_spacing: 1.1 }

fn real_room() -> Html {
  draw_room("0.5 m chairs, in an 8 m room that holds {capacity(room)}", room, basses: 17)
}

fn closed_room() -> Html {
  draw_room("85 in the same room, closed up", Hall { ..room, close_up: true }, basses: 22)
}

fn draw_room(title: Str, hall: Hall, basses: Int) -> Html {
  groups = [
    Group { name: "Sopranos", head_count: 26 },
    Group { name: "Altos", head_count: 22 },
    Group { name: "Tenors", head_count: 15 },
    Group { name: "Basses", head_count: basses },
  ]

  """
    <path d="M {-radius} 0 A {radius} {radius} 0 0 1 {radius} 0 Z" fill="#f3f3f3"/>
    {draw(title, groups, hall)}
    """
}

fn draw(title: Str, groups: [Group], hall: Hall) -> Html {
  layout = arrange(groups, hall)
  scale = radius / hall.radius
  floor = hall.reserved.map(draw_reserved)
  labels = layout.labels.map(label => draw_label(label, scale))
  """
    <text y="-250" text-anchor="middle" font-size="20" font-weight="bold">{title}</text>
    <g transform="scale({scale})">{floor}{draw_seats(layout)}</g>{labels}
    """
}

fn draw_reserved(place: Reserved) -> Html {
  "<circle cx='{round(place.center.x)}' cy='{round(place.center.y)}' r='{place.radius}' fill='#ddd'/>"
}

// Each seat is a circle, with a dot on the side that it faces.
fn draw_seats(layout: Layout) -> List<Html> {
  size = round(layout.seat_diameter / 2.0)
  var shapes = List<Html>()
  for seat in layout.seats {
    shapes.push("""
      <g transform="translate({round(seat.center.x)} {round(seat.center.y)}) rotate({round(seat.facing)}) scale({size})">
        <circle r="1" fill="{colors[seat.group]}"/><circle cy="-0.6" r="0.18" fill="white"/>
      </g>
      """)
  }

  shapes
}

// A label starts just beyond the rim, and runs away from the hall.
fn draw_label(label: Label, scale: F64) -> Html {
  nudge = Point.polar(label.angle, 12.0)
  (x, y) = (round(label.rim.x * scale + nudge.x), round(label.rim.y * scale + nudge.y))
  align = if nudge.x < -2.0 { "end" } else if nudge.x > 2.0 { "start" } else { "middle" }
  """
    <text x="{x}" y="{y}" dy="0.35em" text-anchor="{align}" fill="{colors[label.group]}">{label.text}</text>
    """
}

fn round(number: F64) -> F64 { number.round_to(2) }

fn main() {
  picture: Html = """
    <svg xmlns="http://www.w3.org/2000/svg" viewBox="0 0 1160 1190" font-family="sans-serif" font-size="14">
      <rect width="1160" height="1190" fill="white"/>
      <g transform="translate(290 290)">{parliament()}</g>
      <g transform="translate(870 290)">{choir()}</g>
      <g transform="translate(290 620)">{council()}</g>
      <g transform="translate(870 620)">{meeting()}</g>
      <g transform="translate(290 1160)">{real_room()}</g>
      <g transform="translate(870 1160)">{closed_room()}</g>
    </svg>
    """

  Console.print(picture.text())
}
