// Why taking people off the end of the groups takes them off the end of the blocs.

part of request

// The blocs that end within the first `count` groups.
pub spec fn ended_blocs(groups: [Group], count: Int) -> [Int] {
  decreases max(count, 0)

  if not (1 <= count <= groups.size) { return [] }

  before = ended_blocs(groups, count - 1)
  open = people_in(groups[..count]) - before.sum()
  if open > 0 and (groups[count - 1].aisle_after or count == groups.size) {
    before + [open]
  } else {
    before
  }
}

pub spec fn people_in(groups: [Group]) -> Int { groups.sum(group => group.head_count) }

pub spec fn are_same(blocs: [Size], others: [Int]) -> Bool {
  blocs.size == others.size and every i, bloc in blocs { bloc == others[i] }
}

// People have been taken off the head counts from the end of the list. The last who are left are in
// the group at `last`.
pub spec fn is_cut_at(last: Int, fewer: [Group], groups: [Group]) -> Bool {
  0 <= last < groups.size and fewer.size == groups.size and every i, group in fewer {
    group.aisle_after == groups[i].aisle_after
      and 0 <= group.head_count <= groups[i].head_count
      and (if i < last { group.head_count == groups[i].head_count })
      and (if i >= last { (group.head_count > 0) == (i == last) })
  }
}

pub proof fn cut_groups_start_blocs(
  last: Int,
  fewer: [Group],
  groups: [Group],
  start: [Size],
  all: [Size],
) {
  require is_cut_at(last, fewer, groups)
  require are_same(start, ended_blocs(fewer, fewer.size)),
    are_same(all, ended_blocs(groups, groups.size))
  claim is_start_of(start, all)

  same_before_cut(last, fewer, groups, last)
  one_bloc_after_cut(last, fewer, groups, fewer.size)
  whole_bloc_after_cut(last, fewer, groups, groups.size)
}

proof fn same_before_cut(last: Int, fewer: [Group], groups: [Group], count: Int) {
  require is_cut_at(last, fewer, groups), 0 <= count <= last
  decreases count
  claim ended_blocs(fewer, count) == ended_blocs(groups, count)
  claim ended_blocs(groups, count).sum() <= people_in(groups[..count]) == people_in(fewer[..count])

  if count > 0 { same_before_cut(last, fewer, groups, count - 1) }
}

proof fn one_bloc_after_cut(last: Int, fewer: [Group], groups: [Group], count: Int) {
  require is_cut_at(last, fewer, groups), last < count <= fewer.size
  decreases count

  spec before = ended_blocs(fewer, last)
  spec people = people_in(fewer[..last]) + fewer[last].head_count
  claim people_in(fewer[..count]) == people
  claim ended_blocs(fewer, count) == before + [people - before.sum()]
    or (count < fewer.size and ended_blocs(fewer, count) == before)

  same_before_cut(last, fewer, groups, last)
  if count > last + 1 { one_bloc_after_cut(last, fewer, groups, count - 1) }
}

proof fn whole_bloc_after_cut(last: Int, fewer: [Group], groups: [Group], count: Int) {
  require is_cut_at(last, fewer, groups), last < count <= groups.size
  decreases count

  spec before = ended_blocs(groups, last)
  spec ended = ended_blocs(groups, count)
  spec people = people_in(groups[..last]) + groups[last].head_count
  claim people_in(groups[..count]) >= people
  claim (ended.size > before.size
      and ended[..before.size] == before
      and ended[before.size] >= people - before.sum())
    or (count < groups.size and ended == before)

  same_before_cut(last, fewer, groups, last)
  if count > last + 1 { whole_bloc_after_cut(last, fewer, groups, count - 1) }
}
