// The fixed table of contacts. Nothing here changes with an edit: a cell's connections are counted
// from its own fragments' rows when they're needed, so there's no stored count to go out of date.
import ./cells { CellId, Cells }
import ./groups { Fragment }

// For each fragment, the fragment at the far end of each of its contacts in one direction.
pub type Ends = List<List<Fragment>>

// A row of the table: one contact, from one fragment to another.
pub data Row { pre: Fragment, post: Fragment }

pub type Contacts {
  pub readonly outputs: Ends,
  pub readonly inputs: Ends,
  pub readonly total: Size,
  // The table as it was given, which is what the claims about counts refer to.
  pub readonly rows: ProofOnly<List<Row>>,
}
  claim @rows.size == @total
  claim every row in @rows { row.pre < @outputs.size and row.post < @inputs.size }
  claim every near, ends in @outputs { ends == far_ends_in(@rows, near, :output) }
  claim every near, ends in @inputs { ends == far_ends_in(@rows, near, :input) }
  claim @outputs.sum(ends => ends.size) == @total and @inputs.sum(ends => ends.size) == @total

type Direction = output | input

spec fn Row.near(self, direction: Direction) -> Fragment {
  if direction is :output { @pre } else { @post }
}

spec fn Row.far(self, direction: Direction) -> Fragment {
  if direction is :output { @post } else { @pre }
}

spec fn far_ends_in(rows: [Row], near: Int, direction: Direction) -> [Fragment] {
  rows.filter(row => row.near(direction) == near).map(row => row.far(direction))
}

spec fn is_in(fragment: Int, cell: Int, brain: Cells) -> Bool {
  0 <= fragment < brain.fragment_count() and brain.cell_of(fragment) == cell
}

// How many of the table's rows go from a fragment of one cell to a fragment of the other.
pub spec fn Contacts.between(self, from: Int, to: Int, brain: Cells) -> Int {
  @rows.count(row => is_in(row.pre, from, brain) and is_in(row.post, to, brain))
}

pub fn Contacts.new(fragment_count: Size) -> Contacts {
  claim result.rows.is_empty()

  Contacts {
    outputs: List.filled(fragment_count, []),
    inputs: List.filled(fragment_count, []),
    total: 0,
    rows: proof_only([]),
  }
}

pub fn Contacts.add(edit self, pre: Fragment, post: Fragment) {
  claim @total == old @total + 1 and @rows == old @rows + [Row { pre, post }]

  @outputs[pre].push(post)
  @inputs[post].push(pre)
  @total += 1
  @rows = proof_only(@rows + [Row { pre, post }])
}

spec fn share_of(cell: Int, near: Int, ends: Ends, brain: Cells) -> Int {
  if 0 <= near < ends.size and brain.cell_of(near) == cell { ends[near].size } else { 0 }
}

// How many of the table's contacts have their near end in this cell.
spec fn contacts_of(cell: Int, ends: Ends, brain: Cells) -> Int {
  range_list(0, ends.size).sum(near => share_of(cell, near, ends, brain))
}

spec fn share_with(partner: Int, cell: Int, near: Int, ends: Ends, brain: Cells) -> Int {
  if 0 <= near < ends.size and is_in(near, cell, brain) {
    ends[near].count(far => is_in(far, partner, brain))
  } else {
    0
  }
}

// How many of those have their far end in `partner`.
pub spec fn contacts_with(partner: Int, cell: Int, ends: Ends, brain: Cells) -> Int {
  range_list(0, ends.size).sum(near => share_with(partner, cell, near, ends, brain))
}

// Returns how many contacts the cell has with each current cell, including itself.
pub fn count_by_partner(cell: CellId, ends: Ends, brain: Cells) -> Map<CellId, Int> {
  require ends.size == brain.fragment_count()
  claim result.values().sum() == contacts_of(cell, ends, brain)
  claim every partner, count in result { brain.is_current(partner) and count > 0 }
  claim every partner: CellId {
    (result.get(partner) else 0) == contacts_with(partner, cell, ends, brain)
  }

  var counts = Map<CellId, Int>()
  fragments = brain.fragments(cell)
  spec var counted = range_list(0, ends.size).map(_ => 0)
  for near in fragments {
    invariant every partner, count in counts { brain.is_current(partner) and count > 0 }
    invariant counted.size == ends.size and counts.values().sum() == counted.sum()
    invariant every other, count in counted {
      count == if _rest.has(other) { 0 } else { share_of(cell, other, ends, brain) }
    }

    invariant every partner: CellId {
      (counts.get(partner) else 0) == counted_with(partner, cell, counted, ends, brain)
    }

    tally(edit counts, ends[near], brain)
    prove every partner: CellId {
      counted_with(partner, cell, counted.with_item_at(near, ends[near].size), ends, brain)
        == counted_with(partner, cell, counted, ends, brain)
          + share_with(partner, cell, near, ends, brain)
    } by {
      one_more_is_counted(partner, cell, counted, near, ends, brain)
    }

    spec counted = counted.with_item_at(near, ends[near].size)
  }

  prove counted == range_list(0, ends.size).map(near => share_of(cell, near, ends, brain))
  counts
}

// The part of `contacts_with` that comes from the fragments whose contacts have been counted.
spec fn counted_with(partner: Int, cell: Int, counted: [Int], ends: Ends, brain: Cells) -> Int {
  range_list(0, ends.size).sum(near => if (counted.get(near) else 0) > 0 {
    share_with(partner, cell, near, ends, brain)
  } else {
    0
  })
}

proof fn one_more_is_counted(
  partner: Int,
  cell: Int,
  counted: [Int],
  near: Fragment,
  ends: Ends,
  brain: Cells,
) {
  require counted.size == ends.size, near < ends.size, counted[near] == 0
  claim counted_with(partner, cell, counted.with_item_at(near, ends[near].size), ends, brain)
    == counted_with(partner, cell, counted, ends, brain)
      + share_with(partner, cell, near, ends, brain)

  spec after = counted.with_item_at(near, ends[near].size)
  sum_differs_at(
    range_list(0, ends.size),
    near,
    each => if (counted.get(each) else 0) > 0 {
      share_with(partner, cell, each, ends, brain)
    } else {
      0
    },
    each => if (after.get(each) else 0) > 0 {
      share_with(partner, cell, each, ends, brain)
    } else {
      0
    },
  )
}

fn tally(edit counts: Map<CellId, Int>, far_ends: [Fragment], brain: Cells) {
  proved require every partner, count in counts { brain.is_current(partner) and count > 0 }
  claim every partner, count in counts { brain.is_current(partner) and count > 0 }
  claim counts.values().sum() == (old counts).values().sum() + far_ends.size
  claim every partner: CellId {
    (counts.get(partner) else 0)
      == ((old counts).get(partner) else 0) + far_ends.count(far => is_in(far, partner, brain))
  }

  for at, far in far_ends {
    invariant counts.values().sum() == (old counts).values().sum() + at
    invariant every partner: CellId {
      (counts.get(partner) else 0)
        == ((old counts).get(partner) else 0)
          + far_ends[..at].count(each => is_in(each, partner, brain))
    }

    counts.get_or_insert(brain.cell_of(far), 0) += 1
  }
}

// A cell's outputs to another, and that one's inputs from it, both count the rows between them.
pub proof fn counts_match_the_rows(contacts: Contacts, from: Int, to: Int, brain: Cells) {
  claim contacts_with(to, from, contacts.outputs, brain) == contacts.between(from, to, brain)
  claim contacts_with(from, to, contacts.inputs, brain) == contacts.between(from, to, brain)

  each_row_is_counted_once(contacts.rows, contacts.outputs.size, :output, from, to, brain)
  each_row_is_counted_once(contacts.rows, contacts.inputs.size, :input, to, from, brain)
}

spec fn rows_at(
  near: Int,
  rows: [Row],
  direction: Direction,
  cell: Int,
  partner: Int,
  brain: Cells,
) -> Int {
  if is_in(near, cell, brain) {
    far_ends_in(rows, near, direction).count(far => is_in(far, partner, brain))
  } else {
    0
  }
}

proof fn each_row_is_counted_once(
  rows: [Row],
  fragment_count: Size,
  direction: Direction,
  cell: Int,
  partner: Int,
  brain: Cells,
) {
  require every row in rows { row.near(direction) < fragment_count }
  claim range_list(0, fragment_count)
      .sum(near => rows_at(near, rows, direction, cell, partner, brain))
    == rows.count(
      row => is_in(row.near(direction), cell, brain) and is_in(row.far(direction), partner, brain)
    )

  if rows.last() is some(last) {
    spec before = rows[..rows.size - 1]
    each_row_is_counted_once(before, fragment_count, direction, cell, partner, brain)
    sum_differs_at(
      range_list(0, fragment_count),
      last.near(direction),
      near => rows_at(near, before, direction, cell, partner, brain),
      near => rows_at(near, rows, direction, cell, partner, brain),
    )
  }
}

spec fn total_of_all_cells(ends: Ends, brain: Cells) -> Int {
  range_list(1, brain.last_id() + 1)
    .sum(cell => if brain.is_current(cell) { contacts_of(cell, ends, brain) } else { 0 })
}

// However the fragments have been joined and cut, the cells' counts add up to the whole table.
pub proof fn edits_keep_the_total(contacts: Contacts, brain: Cells) {
  require contacts.outputs.size == brain.fragment_count()
  require contacts.inputs.size == brain.fragment_count()
  claim total_of_all_cells(contacts.outputs, brain) == contacts.total
  claim total_of_all_cells(contacts.inputs, brain) == contacts.total

  // A contact has one near end in each direction, and that fragment is in one cell.
  each_contact_has_one_cell(contacts.outputs, brain)
  each_contact_has_one_cell(contacts.inputs, brain)
}

proof fn each_contact_has_one_cell(ends: Ends, brain: Cells) {
  require ends.size == brain.fragment_count()
  claim total_of_all_cells(ends, brain) == ends.sum(far_ends => far_ends.size)

  spec ids = range_list(1, brain.last_id() + 1)
  spec fragments = range_list(0, ends.size)
  prove every near in fragments {
    ids.sum(cell => share_of(cell, near, ends, brain)) == ends[near].size
  } by {
    only_its_cell_has_a_share(near, brain.last_id(), ends, brain)
  }

  sum_by_rows_or_columns(
    ids,
    fragments,
    (cell, near) => share_of(cell, near, ends, brain),
    cell => if brain.is_current(cell) { contacts_of(cell, ends, brain) } else { 0 },
    near => ends[near].size,
  )
}

proof fn only_its_cell_has_a_share(near: Fragment, last_id: CellId, ends: Ends, brain: Cells) {
  require near < ends.size, ends.size == brain.fragment_count()
  claim range_list(1, last_id + 1).sum(cell => share_of(cell, near, ends, brain))
    == if brain.cell_of(near) <= last_id { ends[near].size } else { 0 }

  if last_id > 0 { only_its_cell_has_a_share(near, last_id - 1, ends, brain) }
}
