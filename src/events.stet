// What the follower prints: one JSON object on each line, whose "event" says which kind it is.
import json { Json }
import ./cells { CellId }
import ./contacts { Ends, contacts_with }
import ./tables { Brain }

pub type Event =
  | start(Start)
  | resumed(Resumed)
  | edited(Edited)
  | wanted(Wanted)
  | refused(Refused)
  | shape(Shape)
  | failed(Failed)

pub Event is Json { tag = :member("event") }

// A cell as it was before any edits.
pub data Start { cell: CellId, fragments: List<Text> }

// Earlier runs reported the lines up to this one, and these cells were then still owed shapes.
pub data Resumed { line: Size, owed: List<CellId> }

// The edit on this line of the input was applied. Both lists are empty if it changed no cell.
pub data Edited { line: Size, retired: List<CellId>, created: List<CellId> }

// This line of the input asked for the cell's shape, which is now owed.
pub data Wanted { line: Size, cell: CellId }

pub data Refused { line: Size, reason: Text }

// Every attempt at this cell's shape failed, and `reason` is the last one's.
pub data Failed { cell: CellId, reason: Text }

// The fields are read-only, so that other modules have to go through `Shape.new`.
pub type Shape {
  pub readonly cell: CellId,
  pub readonly fragments: List<Text>,
  pub readonly parents: List<CellId>,
  pub readonly ancestors: List<CellId>,
  pub readonly outputs: List<Connection>,
  pub readonly inputs: List<Connection>,
  pub readonly shape: Text,
}

pub Shape is Json

pub data Connection { cell: CellId, contacts: Int }

// All that the shape says of its cell is true of this brain.
pub spec fn Shape.describes(self, brain: Brain) -> Bool {
  brain.cells.is_current(@cell)
    and brain.names_cell(@fragments, @cell)
    and @parents == brain.cells.parents(@cell)
    and cells.is_rising(@ancestors)
    and lists_partners(@outputs, brain)
    and lists_partners(@inputs, brain)
    and every other: CellId {
      @ancestors.has(other) == brain.cells.descends_from(@cell, other)
        and shows(@outputs, other, brain.contacts.between(@cell, other, brain.cells))
        and shows(@inputs, other, brain.contacts.between(other, @cell, brain.cells))
    }
}

// Each partner is a current cell, and they're in order, with none twice.
spec fn lists_partners(listed: [Connection], brain: Brain) -> Bool {
  every at, partner in listed {
    brain.cells.is_current(partner.cell)
      and every before in 0..at { listed[before].cell < partner.cell }
  }
}

// The partner is listed with this count, or isn't listed if that's 0.
spec fn shows(listed: [Connection], partner: Int, count: Int) -> Bool {
  (count != 0) == (any each in listed { each.cell == partner }) and every each in listed {
    if each.cell == partner { each.contacts == count }
  }
}

pub fn Shape.new(brain: Brain, cell: CellId, take shape: Text) -> Shape {
  proved require brain.cells.is_current(cell)
  claim result.cell == cell and result.shape == old shape and result.describes(brain)

  prove every other: CellId {
    contacts_with(other, cell, brain.contacts.outputs, brain.cells)
        == brain.contacts.between(cell, other, brain.cells)
      and contacts_with(other, cell, brain.contacts.inputs, brain.cells)
        == brain.contacts.between(other, cell, brain.cells)
  } by {
    contacts.counts_match_the_rows(brain.contacts, cell, other, brain.cells)
    contacts.counts_match_the_rows(brain.contacts, other, cell, brain.cells)
  }

  Shape {
    cell,
    fragments: brain.fragment_names(cell),
    parents: brain.cells.parents(cell),
    ancestors: brain.cells.ancestors(cell),
    outputs: connections(cell, brain.contacts.outputs, brain),
    inputs: connections(cell, brain.contacts.inputs, brain),
    shape,
  }
}

fn connections(cell: CellId, ends: Ends, brain: Brain) -> List<Connection> {
  claim lists_partners(result, brain)
  claim every partner: CellId {
    shows(result, partner, contacts_with(partner, cell, ends, brain.cells))
  }

  counts = contacts.count_by_partner(cell, ends, brain.cells)
  counts.keys().sorted().map(partner => Connection { cell: partner, contacts: counts[partner] })
}

// A shape's JSON may be six times its size, so it mustn't be copied to add the line ending.
pub fn Event.line(self) -> Text {
  var line = ""
  json.encode_to(self, edit line)
  line.push('\n')
  line
}
