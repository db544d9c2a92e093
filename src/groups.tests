test "a merge keeps the larger group, and a split adds one" {
  var groups = Groups.new(4)
  expect groups.merge(1, 2) == 1
  expect groups.merge(0, 1) == 1
  expect groups.group_of == [1, 1, 1, 3]
  expect groups.members[0].is_empty() and groups.members[1].size == 3

  expect groups.split_off(1, Set.of([0, 2])) == 4
  expect groups.group_of == [4, 1, 4, 3]
  expect groups.members[1].keys() == [1] and groups.members[4].size == 2
}
