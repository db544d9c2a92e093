import ./links { Links }

const few = 6
type Small = Int where 0 <= it < few

test "a join turns the contacts between two cells into the new cell's contacts with itself" {
  var cells = Cells.new(Links.new(3)), contacts = Contacts.new(3)
  for (pre, post) in [(0, 1), (0, 1), (1, 0), (1, 2)] { contacts.add(pre, post) }
  expect count_by_partner(1, contacts.outputs, cells) == Map.of_pairs([(2, 2)])

  _ = cells.join(0, 1)
  expect count_by_partner(4, contacts.outputs, cells) == Map.of_pairs([(4, 3), (3, 1)])
  expect count_by_partner(4, contacts.inputs, cells) == Map.of_pairs([(4, 3)])
}

test "each count matches the table's rows" (rows: [(Small, Small)], edits: [(Small, Small)]) {
  var cells = Cells.new(Links.new(few)), contacts = Contacts.new(few)
  for (pre, post) in rows { contacts.add(pre, post) }
  for (a, b) in edits {
    if a != b {
      _ = if cells.links.has(a, b) { cells.cut(a, b) } else { cells.join(a, b) }
    }
  }

  current = Set.of(List.filled_by(few, fragment => cells.cell_of(fragment)))
  for from in current {
    for to in current {
      expected =
        rows.count(((pre, post)) => cells.cell_of(pre) == from and cells.cell_of(post) == to)
      expect (count_by_partner(from, contacts.outputs, cells).get(to) else 0) == expected
      expect (count_by_partner(to, contacts.inputs, cells).get(from) else 0) == expected
    }
  }
}
