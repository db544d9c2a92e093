import ./links { Links }

const few = 6
type Small = Int where 0 <= it < few

test "a join turns the contacts between two cells into the new cell's contacts with itself" {
  var brain = Cells.new(Links.new(3)), contacts = Contacts.new(3)
  for (pre, post) in [(0, 1), (0, 1), (1, 0), (1, 2)] { contacts.add(pre, post) }
  expect count_by_partner(1, contacts.outputs, brain) == Map.of_pairs([(2, 2)])

  _ = brain.join(0, 1)
  expect count_by_partner(4, contacts.outputs, brain) == Map.of_pairs([(4, 3), (3, 1)])
  expect count_by_partner(4, contacts.inputs, brain) == Map.of_pairs([(4, 3)])
}

test "each count matches the table's rows" (rows: [(Small, Small)], edits: [(Small, Small)]) {
  var brain = Cells.new(Links.new(few)), contacts = Contacts.new(few)
  for (pre, post) in rows { contacts.add(pre, post) }
  for (a, b) in edits {
    if a != b {
      _ = if brain.links.has(a, b) { brain.cut(a, b) } else { brain.join(a, b) }
    }
  }

  current = Set.of(List.filled_by(few, fragment => brain.cell_of(fragment)))
  for from in current {
    for to in current {
      expected =
        rows.count(((pre, post)) => brain.cell_of(pre) == from and brain.cell_of(post) == to)
      expect (count_by_partner(from, contacts.outputs, brain).get(to) else 0) == expected
      expect (count_by_partner(to, contacts.inputs, brain).get(from) else 0) == expected
    }
  }
}
