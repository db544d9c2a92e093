// The fixed table of contacts. Nothing here changes with an edit: a cell's connections are counted
// from its own fragments' rows when they're needed, so there's no stored count to go out of date.
import ./cells { CellId, Cells }
import ./groups { Fragment }

// For each fragment, the fragment at the far end of each of its contacts in one direction.
pub type Ends = List<List<Fragment>>

pub type Contacts {
  pub readonly outputs: Ends,
  pub readonly inputs: Ends,
  pub readonly total: Size,
}
  claim @outputs.sum(ends => ends.size) == @total and @inputs.sum(ends => ends.size) == @total

pub fn Contacts.new(fragment_count: Size) -> Contacts {
  Contacts {
    outputs: List.filled(fragment_count, []),
    inputs: List.filled(fragment_count, []),
    total: 0,
  }
}

pub fn Contacts.add(edit self, pre: Fragment, post: Fragment) {
  claim @total == old @total + 1

  @outputs[pre].push(post)
  @inputs[post].push(pre)
  @total += 1
}

spec fn share_of(cell: Int, near: Int, ends: Ends, brain: Cells) -> Int {
  if 0 <= near < ends.size and brain.cell_of(near) == cell { ends[near].size } else { 0 }
}

// How many of the table's contacts have their near end in this cell.
spec fn contacts_of(cell: Int, ends: Ends, brain: Cells) -> Int {
  range_list(0, ends.size).sum(near => share_of(cell, near, ends, brain))
}

// Returns how many contacts the cell has with each current cell, including itself.
pub fn count_by_partner(cell: CellId, ends: Ends, brain: Cells) -> Map<CellId, Int> {
  require ends.size == brain.fragment_count()
  claim result.values().sum() == contacts_of(cell, ends, brain)
  claim every partner, count in result { brain.is_current(partner) and count > 0 }

  var counts = Map<CellId, Int>()
  fragments = brain.fragments(cell)
  spec var counted = range_list(0, ends.size).map(_ => 0)
  for near in fragments {
    invariant every partner, count in counts { brain.is_current(partner) and count > 0 }
    invariant counted.size == ends.size and counts.values().sum() == counted.sum()
    invariant every other, count in counted {
      count == if _rest.has(other) { 0 } else { share_of(cell, other, ends, brain) }
    }

    tally(edit counts, ends[near], brain)
    spec counted = counted.with_item_at(near, ends[near].size)
  }

  prove counted == range_list(0, ends.size).map(near => share_of(cell, near, ends, brain))
  counts
}

fn tally(edit counts: Map<CellId, Int>, far_ends: [Fragment], brain: Cells) {
  proved require every partner, count in counts { brain.is_current(partner) and count > 0 }
  claim every partner, count in counts { brain.is_current(partner) and count > 0 }
  claim counts.values().sum() == (old counts).values().sum() + far_ends.size

  for at, far in far_ends {
    invariant counts.values().sum() == (old counts).values().sum() + at

    counts.get_or_insert(brain.cell_of(far), 0) += 1
  }
}

spec fn total_of_all_cells(ends: Ends, brain: Cells) -> Int {
  range_list(1, brain.last_id() + 1)
    .sum(cell => if brain.is_current(cell) { contacts_of(cell, ends, brain) } else { 0 })
}

// However the fragments have been joined and cut, the cells' counts add up to the whole table.
pub proof fn edits_keep_the_total(contacts: Contacts, brain: Cells) {
  require contacts.outputs.size == brain.fragment_count()
  require contacts.inputs.size == brain.fragment_count()
  claim total_of_all_cells(contacts.outputs, brain) == contacts.total
  claim total_of_all_cells(contacts.inputs, brain) == contacts.total

  // A contact has one near end in each direction, and that fragment is in one cell.
  each_contact_has_one_cell(contacts.outputs, brain)
  each_contact_has_one_cell(contacts.inputs, brain)
}

proof fn each_contact_has_one_cell(ends: Ends, brain: Cells) {
  require ends.size == brain.fragment_count()
  claim total_of_all_cells(ends, brain) == ends.sum(far_ends => far_ends.size)

  spec ids = range_list(1, brain.last_id() + 1)
  spec fragments = range_list(0, ends.size)
  prove every near in fragments {
    ids.sum(cell => share_of(cell, near, ends, brain)) == ends[near].size
  } by {
    only_its_cell_has_a_share(near, brain.last_id(), ends, brain)
  }

  sum_by_rows_or_columns(
    ids,
    fragments,
    (cell, near) => share_of(cell, near, ends, brain),
    cell => if brain.is_current(cell) { contacts_of(cell, ends, brain) } else { 0 },
    near => ends[near].size,
  )
}

proof fn only_its_cell_has_a_share(near: Fragment, last_id: CellId, ends: Ends, brain: Cells) {
  require near < ends.size, ends.size == brain.fragment_count()
  claim range_list(1, last_id + 1).sum(cell => share_of(cell, near, ends, brain))
    == if brain.cell_of(near) <= last_id { ends[near].size } else { 0 }

  if last_id > 0 { only_its_cell_has_a_share(near, last_id - 1, ends, brain) }
}
