fn starting_with(fragment_count: Size, pairs: [(Fragment, Fragment)]) -> Cells {
  var start = Links.new(fragment_count)
  for (a, b) in pairs { _ = start.join(a, b) }
  Cells.new(start)
}

test "the starting cells are numbered by their first fragments" {
  cells = starting_with(4, [(3, 0)])
  expect [0, 1, 2, 3].map(fragment => cells.cell_of(fragment)) == [1, 2, 3, 1]
  expect cells.ancestors(1).is_empty()
  expect not cells.is_current(0) and not cells.is_current(4)
}

test "undoing a join doesn't bring the old identifiers back" {
  var cells = starting_with(2, [])
  expect cells.join(1, 0) == Change { retired: [1, 2], created: [3] }
  expect cells.cut(1, 0) == Change { retired: [3], created: [4, 5] }
  expect cells.cell_of(1) == 4 and cells.cell_of(0) == 5
  expect not [1, 2, 3].any(cell => cells.is_current(cell))
}

test "an ancestor of both parents is listed once" {
  var cells = starting_with(2, [(0, 1)])
  _ = cells.cut(0, 1)
  _ = cells.join(0, 1)
  expect cells.parents(4) == [2, 3] and cells.ancestors(4) == [1, 2, 3]
}

const few = 7
type Small = Int where 0 <= it < few

// Works each cell out from the links alone, by adding neighbors until nothing more can be added.
fn connected_to(start: Fragment, pairs: [(Fragment, Fragment)]) -> Set<Fragment> {
  var reached = Set.of([start])
  for _ in 0..few {
    for (a, b) in pairs {
      if reached.has(a) or reached.has(b) { reached.extend([a, b]) }
    }
  }

  reached
}

test "cells and their ancestry match a plain model" (
  start: [(Small, Small)],
  edits: [(Small, Small)],
) {
  var pairs = List<(Fragment, Fragment)>()
  for (a, b) in start.first_items(few) { pairs.push((a, b)) }
  var cells = starting_with(few, pairs)
  var ancestors = List.filled(few, Set<CellId>())

  // Each edit cuts the link if it's there, and makes it otherwise.
  for (a, b) in edits {
    if a == b { continue }
    was = List.filled_by(few, fragment => (cells.cell_of(fragment), connected_to(fragment, pairs)))
    last_id = cells.last_id()
    if pairs.has((a, b)) or pairs.has((b, a)) {
      pairs.retain(pair => pair != (a, b) and pair != (b, a))
      _ = cells.cut(a, b)
    } else {
      pairs.push((a, b))
      _ = cells.join(a, b)
    }

    inherited = ancestors[a].union(ancestors[b]).union(Set.of([was[a].0, was[b].0]))
    for fragment, (old_id, old_members) in was {
      cell = cells.cell_of(fragment)
      members = connected_to(fragment, pairs)
      expect cells.fragments(cell) == members
      if members == old_members {
        expect cell == old_id
      } else {
        expect cell > last_id and not cells.is_current(old_id)
        ancestors[fragment] = inherited
      }

      expect cells.ancestors(cell) == ancestors[fragment].keys().sorted()
    }
  }
}
