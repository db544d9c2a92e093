fn linked(fragment_count: Size, pairs: [(Fragment, Fragment)]) -> Links {
  var links = Links.new(fragment_count)
  for (a, b) in pairs { _ = links.join(a, b) }
  links
}

test "only a join between two groups merges them" {
  var links = Links.new(3)
  expect links.join(0, 1) and links.join(1, 2)
  expect not links.join(2, 0) and not links.join(0, 1)
}

test "a ring takes two cuts to split" {
  var links = linked(4, [(0, 1), (1, 2), (2, 3), (3, 0)])
  expect not links.cut(0, 1)
  expect links.cut(3, 2)
  expect links.group_of(0) == links.group_of(3) and links.group_of(1) == links.group_of(2)
  expect links.group_of(0) != links.group_of(1)
}

test "a link that was made twice takes one cut" {
  var links = linked(2, [(0, 1), (1, 0)])
  expect links.cut(0, 1) and not links.has(1, 0)
}

test "the smaller side is the one that moves, whichever end is named first" {
  var links = linked(5, [(0, 1), (1, 2), (2, 3), (3, 4)])
  trunk = links.group_of(2)
  expect links.cut(0, 1) and links.cut(3, 4)
  expect links.group_of(2) == trunk
}
