// What the timing programs share.

import seats { Group }

pub fn crowd(group_count: Int, head_count: Int, aisle_after: Bool = false) -> List<Group> {
  List.filled(group_count, Group { name: "Fans", head_count, aisle_after })
}

// Each of these groups has an aisle after it.
pub fn blocks(group_count: Int, head_count: Int) -> List<Group> {
  crowd(group_count, head_count, aisle_after: true)
}

pub fn describe(groups: [Group]) -> Text { "{groups.size} groups of {groups[0].head_count}" }

// Returns the call's result, and panics if it took longer than the limit.
pub fn timed<T: Owned, E>(limit: Duration, what: Str, call: fn() -> T fails E) -> T fails E {
  start = Clock.monotonic()
  answer = call()
  took = Clock.monotonic() - start
  if took > limit {
    Log.line("{what} took {took}, and the limit is {limit}")
    panic("the package was too slow")
  }

  answer
}
