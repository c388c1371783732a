// Times 100,000 seats in groups of many sizes, since small groups take more searching.

import seats { Group, Hall, arrange }

fn main() {
  for hall in [Hall { radius: 100.0 }, Hall { radius: 100.0, row_count: 300 }] {
    for head_count in [2, 10, 100, 50_000] {
      groups = List.filled(100_000 / head_count, Group { name: "Fans", head_count })
      start = Clock.monotonic()
      layout = arrange(groups, hall)
      if layout.seats.size != 100_000 { panic("some seats are missing") }
      if not layout.groups_in_pieces.is_empty() { panic("a group is in pieces") }
      if Clock.monotonic() - start > 1s { panic("100,000 seats took more than a second") }
    }
  }
}
