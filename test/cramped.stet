// Times halls in which aisles leave the front rows no room, so that many row counts tie.

import seats { Group, Hall, arrange }

fn main() {
  groups = List.filled(60, Group { name: "Block", head_count: 30, aisle_after: true })
  start = Clock.monotonic()
  if arrange(groups, Hall { radius: 100.0 }).seats.size != 1800 { panic("some seats are missing") }
  if Clock.monotonic() - start > 2s { panic("1,800 seats took more than two seconds") }
}
