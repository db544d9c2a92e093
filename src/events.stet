// What the follower prints: one JSON object on each line, whose "event" says which kind it is.
import json { Json }
import ./cells { CellId }
import ./contacts { Ends }
import ./tables { Brain }

pub type Event = start(Start) | edited(Edited) | refused(Refused) | shape(Shape) | failed(Failed)

pub Event is Json { tag = :member("event") }

// A cell as it was before any edits.
pub data Start { cell: CellId, fragments: List<Text> }

// The edit on this line of the input was applied. Both lists are empty if it changed no cell.
pub data Edited { line: Size, retired: List<CellId>, created: List<CellId> }

pub data Refused { line: Size, reason: Text }

// Every attempt at this cell's shape failed, and `reason` is the last one's.
pub data Failed { cell: CellId, reason: Text }

// The fields are read-only, so that other modules have to go through `Shape.new`.
pub type Shape {
  pub readonly cell: CellId,
  pub readonly fragments: List<Text>,
  pub readonly parents: List<CellId>,
  pub readonly ancestors: List<CellId>,
  pub readonly outputs: List<Connection>,
  pub readonly inputs: List<Connection>,
  pub readonly shape: Text,
}

pub Shape is Json

pub data Connection { cell: CellId, contacts: Int }

pub fn Shape.new(brain: Brain, cell: CellId, take shape: Text) -> Shape {
  proved require brain.cells.is_current(cell)
  claim result.cell == cell
  claim result.parents == brain.cells.parents(cell) and cells.is_rising(result.ancestors)
  claim every other: CellId {
    result.ancestors.has(other) == brain.cells.descends_from(cell, other)
  }

  Shape {
    cell,
    fragments: brain.fragment_names(cell),
    parents: brain.cells.parents(cell),
    ancestors: brain.cells.ancestors(cell),
    outputs: connections(cell, brain.contacts.outputs, brain),
    inputs: connections(cell, brain.contacts.inputs, brain),
    shape,
  }
}

fn connections(cell: CellId, ends: Ends, brain: Brain) -> List<Connection> {
  counts = contacts.count_by_partner(cell, ends, brain.cells)
  counts.keys().sorted().map(partner => Connection { cell: partner, contacts: counts[partner] })
}

pub fn Event.line(self) -> Text { json.encode(self) + "\n" }
