// Times refusing halls in which the aisles that follow groups leave no floor by themselves.

import seats { Group, Hall, arrange }

// It has room for 125 aisles.
const ring = Hall { radius: 200.0, opening: 360.0 }

fn blocks(count: Int, head_count: Int) -> List<Group> {
  List.filled(count, Group { name: "Block", head_count, aisle_after: true })
}

fn time_refusal(groups: [Group], hall: Hall) {
  start = Clock.monotonic()
  _ = arrange(groups, hall) catch problem {
    if problem is not :no_room | :only_room_for(_) {
      panic("a hall was refused for another reason")
    }

    if Clock.monotonic() - start > 1s {
      Log.line("{groups.size} groups of {groups[0].head_count} took {Clock.monotonic() - start}")
      panic("a refusal took more than a second")
    }

    return
  }

  panic("a hall with no floor was seated")
}

fn main() {
  time_refusal(blocks(126, 800), ring)
  time_refusal(blocks(200, 5000), ring)
  if arrange(blocks(125, 800), ring).seats.size != 100_000 { panic("some seats are missing") }
}
