// The fixed table of contacts. Nothing here changes with an edit: a cell's connections are counted
// from its own fragments' rows when they're needed, so there's no stored count to go out of date.
import ./cells { CellId, Cells }
import ./groups { Fragment }

// For each fragment, the fragment at the far end of each of its contacts in one direction.
pub type Ends = List<List<Fragment>>

// A row of the table: one contact, from one fragment to another.
pub data Row { pre: Fragment, post: Fragment }

pub type Contacts {
  pub readonly outputs: Ends,
  pub readonly inputs: Ends,
  pub readonly total: Size,
  // The table as it was given, which is what the claims about counts refer to.
  pub readonly rows: ProofOnly<List<Row>>,
}
  claim @rows.size == @total
  claim every row in @rows { row.pre < @outputs.size and row.post < @inputs.size }
  claim every near, ends in @outputs { ends == far_ends_in(@rows, near, :output) }
  claim every near, ends in @inputs { ends == far_ends_in(@rows, near, :input) }
  claim @outputs.sum(ends => ends.size) == @total and @inputs.sum(ends => ends.size) == @total

type Direction = output | input

spec fn Row.near(self, direction: Direction) -> Fragment {
  if direction is :output { @pre } else { @post }
}

spec fn Row.far(self, direction: Direction) -> Fragment {
  if direction is :output { @post } else { @pre }
}

spec fn far_ends_in(rows: [Row], near: Int, direction: Direction) -> [Fragment] {
  rows.filter(row => row.near(direction) == near).map(row => row.far(direction))
}

spec fn is_in(fragment: Int, cell: Int, cells: Cells) -> Bool {
  0 <= fragment < cells.fragment_count() and cells.cell_of(fragment) == cell
}

// How many of the table's rows go from a fragment of one cell to a fragment of the other.
pub spec fn Contacts.between(self, from: Int, to: Int, cells: Cells) -> Int {
  @rows.count(row => is_in(row.pre, from, cells) and is_in(row.post, to, cells))
}

pub fn Contacts.new(fragment_count: Size) -> Contacts {
  claim result.rows.is_empty()

  Contacts {
    outputs: List.filled(fragment_count, []),
    inputs: List.filled(fragment_count, []),
    total: 0,
    rows: proof_only([]),
  }
}

pub fn Contacts.add(edit self, pre: Fragment, post: Fragment) {
  claim @total == old @total + 1 and @rows == old @rows + [Row { pre, post }]

  @outputs[pre].push(post)
  @inputs[post].push(pre)
  @total += 1
  @rows = proof_only(@rows + [Row { pre, post }])
}

spec fn share_of(cell: Int, near: Int, ends: Ends, cells: Cells) -> Int {
  if 0 <= near < ends.size and cells.cell_of(near) == cell { ends[near].size } else { 0 }
}

// How many of the table's contacts have their near end in this cell.
spec fn contacts_of(cell: Int, ends: Ends, cells: Cells) -> Int {
  range_list(0, ends.size).sum(near => share_of(cell, near, ends, cells))
}

spec fn share_with(partner: Int, cell: Int, near: Int, ends: Ends, cells: Cells) -> Int {
  if 0 <= near < ends.size and is_in(near, cell, cells) {
    ends[near].count(far => is_in(far, partner, cells))
  } else {
    0
  }
}

// How many of those have their far end in `partner`.
pub spec fn contacts_with(partner: Int, cell: Int, ends: Ends, cells: Cells) -> Int {
  range_list(0, ends.size).sum(near => share_with(partner, cell, near, ends, cells))
}

// Returns how many contacts the cell has with each current cell, including itself.
pub fn count_by_partner(cell: CellId, ends: Ends, cells: Cells) -> Map<CellId, Int> {
  require ends.size == cells.fragment_count()
  claim result.values().sum() == contacts_of(cell, ends, cells)
  claim every partner, count in result { cells.is_current(partner) and count > 0 }
  claim every partner: CellId {
    (result.get(partner) else 0) == contacts_with(partner, cell, ends, cells)
  }

  var counts = Map<CellId, Int>()
  fragments = cells.fragments(cell)
  spec var counted = range_list(0, ends.size).map(_ => 0)
  for near in fragments {
    invariant every partner, count in counts { cells.is_current(partner) and count > 0 }
    invariant counted.size == ends.size and counts.values().sum() == counted.sum()
    invariant every other, count in counted {
      count == if _rest.has(other) { 0 } else { share_of(cell, other, ends, cells) }
    }

    invariant every partner: CellId {
      (counts.get(partner) else 0) == counted_with(partner, cell, counted, ends, cells)
    }

    tally(edit counts, ends[near], cells)
    prove every partner: CellId {
      counted_with(partner, cell, counted.with_item_at(near, ends[near].size), ends, cells)
        == counted_with(partner, cell, counted, ends, cells)
          + share_with(partner, cell, near, ends, cells)
    } by {
      one_more_is_counted(partner, cell, counted, near, ends, cells)
    }

    spec counted = counted.with_item_at(near, ends[near].size)
  }

  prove counted == range_list(0, ends.size).map(near => share_of(cell, near, ends, cells))
  counts
}

// The part of `contacts_with` that comes from the fragments whose contacts have been counted.
spec fn counted_with(partner: Int, cell: Int, counted: [Int], ends: Ends, cells: Cells) -> Int {
  range_list(0, ends.size).sum(near => if (counted.get(near) else 0) > 0 {
    share_with(partner, cell, near, ends, cells)
  } else {
    0
  })
}

proof fn one_more_is_counted(
  partner: Int,
  cell: Int,
  counted: [Int],
  near: Fragment,
  ends: Ends,
  cells: Cells,
) {
  require counted.size == ends.size, near < ends.size, counted[near] == 0
  claim counted_with(partner, cell, counted.with_item_at(near, ends[near].size), ends, cells)
    == counted_with(partner, cell, counted, ends, cells)
      + share_with(partner, cell, near, ends, cells)

  spec after = counted.with_item_at(near, ends[near].size)
  sum_differs_at(
    range_list(0, ends.size),
    near,
    each => if (counted.get(each) else 0) > 0 {
      share_with(partner, cell, each, ends, cells)
    } else {
      0
    },
    each => if (after.get(each) else 0) > 0 {
      share_with(partner, cell, each, ends, cells)
    } else {
      0
    },
  )
}

fn tally(edit counts: Map<CellId, Int>, far_ends: [Fragment], cells: Cells) {
  proved require every partner, count in counts { cells.is_current(partner) and count > 0 }
  claim every partner, count in counts { cells.is_current(partner) and count > 0 }
  claim counts.values().sum() == (old counts).values().sum() + far_ends.size
  claim every partner: CellId {
    (counts.get(partner) else 0)
      == ((old counts).get(partner) else 0) + far_ends.count(far => is_in(far, partner, cells))
  }

  for at, far in far_ends {
    invariant counts.values().sum() == (old counts).values().sum() + at
    invariant every partner: CellId {
      (counts.get(partner) else 0)
        == ((old counts).get(partner) else 0)
          + far_ends[..at].count(each => is_in(each, partner, cells))
    }

    counts.get_or_insert(cells.cell_of(far), 0) += 1
  }
}

// A cell's outputs to another, and that one's inputs from it, both count the rows between them.
pub proof fn counts_match_the_rows(contacts: Contacts, from: Int, to: Int, cells: Cells) {
  claim contacts_with(to, from, contacts.outputs, cells) == contacts.between(from, to, cells)
  claim contacts_with(from, to, contacts.inputs, cells) == contacts.between(from, to, cells)

  each_row_is_counted_once(contacts.rows, contacts.outputs.size, :output, from, to, cells)
  each_row_is_counted_once(contacts.rows, contacts.inputs.size, :input, to, from, cells)
}

spec fn rows_at(
  near: Int,
  rows: [Row],
  direction: Direction,
  cell: Int,
  partner: Int,
  cells: Cells,
) -> Int {
  if is_in(near, cell, cells) {
    far_ends_in(rows, near, direction).count(far => is_in(far, partner, cells))
  } else {
    0
  }
}

proof fn each_row_is_counted_once(
  rows: [Row],
  fragment_count: Size,
  direction: Direction,
  cell: Int,
  partner: Int,
  cells: Cells,
) {
  require every row in rows { row.near(direction) < fragment_count }
  claim range_list(0, fragment_count)
      .sum(near => rows_at(near, rows, direction, cell, partner, cells))
    == rows.count(
      row => is_in(row.near(direction), cell, cells) and is_in(row.far(direction), partner, cells)
    )

  if rows.last() is some(last) {
    spec before = rows[..rows.size - 1]
    each_row_is_counted_once(before, fragment_count, direction, cell, partner, cells)
    sum_differs_at(
      range_list(0, fragment_count),
      last.near(direction),
      near => rows_at(near, before, direction, cell, partner, cells),
      near => rows_at(near, rows, direction, cell, partner, cells),
    )
  }
}

spec fn total_of_all_cells(ends: Ends, cells: Cells) -> Int {
  range_list(1, cells.last_id() + 1)
    .sum(cell => if cells.is_current(cell) { contacts_of(cell, ends, cells) } else { 0 })
}

// However the fragments have been joined and cut, the cells' counts add up to the whole table.
pub proof fn edits_keep_the_total(contacts: Contacts, cells: Cells) {
  require contacts.outputs.size == cells.fragment_count()
  require contacts.inputs.size == cells.fragment_count()
  claim total_of_all_cells(contacts.outputs, cells) == contacts.total
  claim total_of_all_cells(contacts.inputs, cells) == contacts.total

  // A contact has one near end in each direction, and that fragment is in one cell.
  each_contact_has_one_cell(contacts.outputs, cells)
  each_contact_has_one_cell(contacts.inputs, cells)
}

proof fn each_contact_has_one_cell(ends: Ends, cells: Cells) {
  require ends.size == cells.fragment_count()
  claim total_of_all_cells(ends, cells) == ends.sum(far_ends => far_ends.size)

  spec ids = range_list(1, cells.last_id() + 1)
  spec fragments = range_list(0, ends.size)
  prove every near in fragments {
    ids.sum(cell => share_of(cell, near, ends, cells)) == ends[near].size
  } by {
    only_its_cell_has_a_share(near, cells.last_id(), ends, cells)
  }

  sum_by_rows_or_columns(
    ids,
    fragments,
    (cell, near) => share_of(cell, near, ends, cells),
    cell => if cells.is_current(cell) { contacts_of(cell, ends, cells) } else { 0 },
    near => ends[near].size,
  )
}

proof fn only_its_cell_has_a_share(near: Fragment, last_id: CellId, ends: Ends, cells: Cells) {
  require near < ends.size, ends.size == cells.fragment_count()
  claim range_list(1, last_id + 1).sum(cell => share_of(cell, near, ends, cells))
    == if cells.cell_of(near) <= last_id { ends[near].size } else { 0 }

  if last_id > 0 { only_its_cell_has_a_share(near, last_id - 1, ends, cells) }
}
