// Gives each connected group of fragments an identifier, and records where it came from.
import ./groups { Fragment }
import ./links { Links }
import ./paths { adds_link, are_connected }

// Identifiers count up from 1, so the same tables and edits always give the same ones.
pub type CellId = Size

// What an edit did. Both lists are empty if it changed no cell.
pub data Change { retired: List<CellId> = [], created: List<CellId> = [] }

// `anchor` is any one of the cell's fragments.
data Birth { anchor: Fragment, parents: List<CellId> }

pub type Cells {
  pub readonly links: Links,
  // An empty group's entry is out of date, and is never read.
  id_of_group: List<CellId>,
  // There's one for every identifier that was ever given, in order.
  births: List<Birth>,
}
  claim @id_of_group.size == @links.groups.members.size
  claim every birth in @births { birth.anchor < @links.neighbors.size }
  // A cell's parents are older than it is, so none is its own ancestor. They're listed in order.
  claim every at, birth in @births {
    is_rising(birth.parents) and every parent in birth.parents { 1 <= parent <= at }
  }
  // No two groups have the same identifier, since it leads back to its own group.
  claim every group in @links.groups.group_of {
    1 <= @id_of_group[group] <= @births.size
      and @links.groups.group_of[@births[@id_of_group[group] - 1].anchor] == group
  }

// In order, with none twice.
pub spec fn is_rising(numbers: [Size]) -> Bool {
  every later in 0..numbers.size {
    every earlier in 0..later { numbers[earlier] < numbers[later] }
  }
}

// Two fragments are in the same cell exactly when a path of links connects them. That's so of any
// Cells, and so of the starting cells and after every edit.
pub proof fn a_cell_is_a_connected_group(cells: Cells, a: Fragment, b: Fragment) {
  require a < cells.fragment_count(), b < cells.fragment_count()
  claim (cells.cell_of(a) == cells.cell_of(b)) == are_connected(cells.links.neighbors, a, b)

  paths.connected_in_one_group(cells.links.neighbors, cells.links.groups.group_of, a, b)
}

// Numbers the starting cells in the order of their first fragments.
pub fn Cells.new(take links: Links) -> Cells {
  claim identical(result.links, old links)
  claim every cell in 1..=result.last_id() {
    result.is_current(cell) and result.parents(cell).is_empty()
  }

  var id_of_group = List.filled(links.groups.members.size, CellId(0)), births = List<Birth>()
  for fragment, group in links.groups.group_of {
    if id_of_group[group] != 0 { continue }
    births.push(Birth { anchor: fragment, parents: [] })
    id_of_group[group] = births.size
  }

  Cells { links, id_of_group, births }
}

pub fn Cells.fragment_count(self) -> Size { @links.neighbors.size }

pub fn Cells.last_id(self) -> CellId { @births.size }

pub fn Cells.cell_of(self, fragment: Fragment) -> CellId { @id_of_group[@links.group_of(fragment)] }

pub fn Cells.is_current(self, cell: CellId) -> Bool {
  claim result == any fragment in 0..@fragment_count() { @cell_of(fragment) == cell }

  1 <= cell <= @last_id() and @cell_of(@births[cell - 1].anchor) == cell
}

pub fn Cells.fragments(self, cell: CellId) -> read Set<Fragment> {
  require @is_current(cell)
  claim every fragment: Fragment {
    result.has(fragment) == (fragment < @fragment_count() and @cell_of(fragment) == cell)
  }

  @links.groups.members[@links.group_of(@births[cell - 1].anchor)]
}

// The cell's fragments among the table's first `count`, in the table's order.
pub spec fn Cells.members(self, cell: CellId, count: Size) -> [Fragment] {
  claim is_rising(result) and every fragment in result { fragment < count }
  claim every fragment: Fragment {
    result.has(fragment)
      == (fragment < min(count, @fragment_count()) and @cell_of(fragment) == cell)
  }

  if count == 0 { return [] }
  last: Fragment = count - 1
  if last < @fragment_count() and @cell_of(last) == cell {
    @members(cell, last) + [last]
  } else {
    @members(cell, last)
  }
}

pub fn Cells.fragments_in_order(self, cell: CellId) -> List<Fragment> {
  claim result == @members(cell, @fragment_count())

  in_order = @fragments(cell).keys().sorted()
  prove is_rising(in_order)
  prove every fragment in in_order { @fragments(cell).has(fragment) }
  prove every fragment in in_order { @members(cell, @fragment_count()).has(fragment) }
  prove every fragment in @members(cell, @fragment_count()) { in_order.has(fragment) }
  proof same_members_sorted(in_order, @members(cell, @fragment_count()), (a, b) => a < b)
  in_order
}

pub fn Cells.parents(self, cell: CellId) -> [CellId] { @births[cell - 1].parents }

// `ancestor` is a parent of the cell, or an ancestor of one of its parents.
pub spec fn Cells.descends_from(self, cell: Int, ancestor: Int) -> Bool {
  decreases cell
  claim if result { 1 <= ancestor < cell }

  1 <= cell <= @births.size and any parent in @births[cell - 1].parents {
    parent == ancestor or @descends_from(parent, ancestor)
  }
}

// Returns the cell's parents, their parents and so on, oldest first.
pub fn Cells.ancestors(self, cell: CellId) -> List<CellId> {
  require 1 <= cell <= @last_id()
  claim every other: CellId { result.has(other) == @descends_from(cell, other) }
  claim is_rising(result)

  var found = Set<CellId>(), pending: List<CellId> = [cell]
  while pending.pop() is some(child) {
    invariant every other in found { @descends_from(cell, other) }
    invariant every other in pending { other == cell or found.has(other) }
    invariant every other in 1..=@last_id() {
      if (other == cell or found.has(other)) and not pending.has(other) {
        @has_parents_in(other, found)
      }
    }

    for at, parent in @parents(child) {
      invariant every other in found { @descends_from(cell, other) }
      invariant every other in pending { other == cell or found.has(other) }
      invariant child == cell or found.has(child)
      invariant every done in @parents(child)[..at] { found.has(done) }
      invariant every other in 1..=@last_id() {
        if (other == cell or found.has(other)) and not pending.has(other) and other != child {
          @has_parents_in(other, found)
        }
      }

      proof a_parent_of_an_ancestor_is_one(self, cell, child, parent)
      if found.add(parent) { pending.push(parent) }
    }
  }

  proof no_ancestor_is_missed(self, cell, found)
  found.keys().sorted()
}

spec fn Cells.has_parents_in(self, cell: Int, found: Set<CellId>) -> Bool {
  1 <= cell <= @births.size and every parent in @births[cell - 1].parents { found.has(parent) }
}

proof fn a_parent_of_an_ancestor_is_one(cells: Cells, cell: CellId, child: CellId, parent: CellId) {
  require 1 <= child <= cells.last_id(), cells.births[child - 1].parents.has(parent)
  claim if child == cell or cells.descends_from(cell, child) { cells.descends_from(cell, parent) }
  decreases cell

  if 1 <= cell <= cells.last_id() {
    prove every between in cells.births[cell - 1].parents {
      if child == between or cells.descends_from(between, child) {
        cells.descends_from(between, parent)
      }
    } by {
      a_parent_of_an_ancestor_is_one(cells, between, child, parent)
    }
  }
}

proof fn no_ancestor_is_missed(cells: Cells, cell: CellId, found: Set<CellId>) {
  require cells.has_parents_in(cell, found),
    every other in found { cells.has_parents_in(other, found) }
  claim every other: CellId {
    if cells.descends_from(cell, other) { found.has(other) }
  }

  decreases cell

  prove every parent in cells.births[cell - 1].parents {
    every other: CellId {
      if cells.descends_from(parent, other) { found.has(other) }
    }
  } by {
    no_ancestor_is_missed(cells, parent, found)
  }
}

// Links two fragments. If they were in different cells, one new cell replaces both.
pub fn Cells.join(edit self, a: Fragment, b: Fragment) -> Change {
  require a < @fragment_count(), b < @fragment_count()
  claim is_exact_change(old self, self, result) and renames_only_changed_cells(old self, self)
  claim records_parents(old self, self, result)
  claim adds_link(old @links.neighbors, @links.neighbors, a, b)
  claim @links.has(a, b) and @cell_of(a) == @cell_of(b)
  claim result.created.size == Int(not result.retired.is_empty())
  claim result.retired.is_empty() == ((old self).cell_of(a) == (old self).cell_of(b))
  claim every cell in result.retired {
    cell == (old self).cell_of(a) or cell == (old self).cell_of(b)
  }

  parents: List<CellId> = [min(@cell_of(a), @cell_of(b)), max(@cell_of(a), @cell_of(b))]
  if not @links.join(a, b) { return Change {} }
  joined = add_cell(edit @births, edit @id_of_group, @links, a, parents)
  Change { retired: parents, created: [joined] }
}

// Removes a link. If no other path connects its ends, two new cells replace theirs, and `a` is in
// the first.
pub fn Cells.cut(edit self, a: Fragment, b: Fragment) -> Change {
  require a < @fragment_count(), @links.has(a, b), a != b
  claim is_exact_change(old self, self, result) and renames_only_changed_cells(old self, self)
  claim records_parents(old self, self, result)
  claim adds_link(@links.neighbors, old @links.neighbors, a, b) and not @links.has(a, b)
  claim if result.retired.is_empty() {
    result.created.is_empty()
  } else {
    result.created == [@cell_of(a), @cell_of(b)] and @cell_of(a) < @cell_of(b)
  }

  claim result.retired.is_empty() == are_connected(@links.neighbors, a, b)
  claim result.retired.is_empty() == (@links.group_of(a) == @links.group_of(b))
  claim every cell in result.retired { cell == (old self).cell_of(a) }

  parents: List<CellId> = [@cell_of(a)]
  if not @links.cut(a, b) { return Change {} }
  side_a = add_cell(edit @births, edit @id_of_group, @links, a, parents)
  side_b = add_cell(edit @births, edit @id_of_group, @links, b, parents)
  Change { retired: parents, created: [side_a, side_b] }
}

// Gives the next identifier to the group that `anchor` is in, and returns it. This takes the fields
// and not the Cells, whose claims don't hold in the middle of an edit.
fn add_cell(
  edit births: List<Birth>,
  edit id_of_group: List<CellId>,
  links: Links,
  anchor: Fragment,
  parents: [CellId],
) -> CellId {
  births.push(Birth { anchor, parents })
  cell = births.size

  // The group that a cut has just split off is the only one that has no entry yet.
  group = links.group_of(anchor)
  if group == id_of_group.size { id_of_group.push(cell) } else { id_of_group[group] = cell }
  cell
}

// The retired cells' fragments are now in cells whose identifiers have never been used, and every
// other fragment's cell is as it was.
pub spec fn is_exact_change(earlier: Cells, later: Cells, change: Change) -> Bool {
  later.fragment_count() == earlier.fragment_count()
    and later.last_id() == earlier.last_id() + change.created.size
    and (every cell in change.retired {
      1 <= cell <= earlier.last_id() and earlier.is_current(cell)
    })
    and (every cell in change.created { cell > earlier.last_id() and later.is_current(cell) })
    and every fragment in 0..earlier.fragment_count() {
      if change.retired.has(earlier.cell_of(fragment)) {
        change.created.has(later.cell_of(fragment))
      } else {
        later.cell_of(fragment) == earlier.cell_of(fragment)
      }
    }
}

// A fragment's cell keeps its identifier exactly when it has the same fragments as before.
pub spec fn renames_only_changed_cells(earlier: Cells, later: Cells) -> Bool {
  later.fragment_count() == earlier.fragment_count()
    and every fragment in 0..earlier.fragment_count() {
      (later.cell_of(fragment) == earlier.cell_of(fragment))
        == every other in 0..earlier.fragment_count() {
          (later.cell_of(other) == later.cell_of(fragment))
            == (earlier.cell_of(other) == earlier.cell_of(fragment))
        }
    }
}

pub proof fn unretired_cells_stay_current(earlier: Cells, later: Cells, change: Change) {
  require is_exact_change(earlier, later, change)
  claim every cell: CellId {
    if earlier.is_current(cell) and not change.retired.has(cell) { later.is_current(cell) }
  }
}

// A new cell's parents are exactly the cells that its fragments were in, and no older cell's
// change.
pub spec fn records_parents(earlier: Cells, later: Cells, change: Change) -> Bool {
  later.fragment_count() == earlier.fragment_count()
    and earlier.last_id() <= later.last_id()
    and (every cell in 1..=earlier.last_id() { later.parents(cell) == earlier.parents(cell) })
    and every cell in change.created {
      1 <= cell <= later.last_id()
        and later.parents(cell) == change.retired
        and every parent: CellId {
          later.parents(cell).has(parent) == any fragment in 0..later.fragment_count() {
            later.cell_of(fragment) == cell and earlier.cell_of(fragment) == parent
          }
        }
    }
}
