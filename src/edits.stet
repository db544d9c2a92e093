// Reads a line of the log, such as "join a b" or "want 2", and applies a proofreader's edit.
import ./cells { CellId, Cells, Change }
import ./groups { Fragment }
import ./paths { adds_link, are_connected }
import ./tables { Brain, NameProblem }

const byte_order_mark = "\u{feff}"

pub type Action = join | cut
pub data Edit { action: Action, a: Fragment, b: Fragment }

pub type Instruction = make(Edit) | want(CellId)

pub type Refusal =
  | unfinished_line
  | not_an_edit
  | bad_name(NameProblem)
  | no_such_link
  | not_a_request
  | no_such_cell(word: Text)
  | retired(CellId)
  | published(CellId)

pub fn Refusal.message(self) -> Text {
  match self {
    :unfinished_line => "the input ended in the middle of this line"
    :not_an_edit => "expected join or cut, and then two fragments"
    :bad_name(problem) => problem.message()
    :no_such_link => "there's no link between those fragments"
    :not_a_request => "expected want, and then one cell"
    :no_such_cell(word) => "there's no cell {word}"
    :retired(cell) => "cell {cell} has been retired"
    :published(cell) => "cell {cell} has already been published"
  }
}

// Returns none for a blank line or a comment. `raw_line` includes its line ending.
pub fn parse(raw_line: [u8], brain: Brain) -> Instruction? {
  line = raw_line.strip_prefix(byte_order_mark) else raw_line
  if line.trim().is_empty() or line.trim().starts_with("#") { return none }

  // What's left of "join 12 34" may be "join 12 3", which is a different edit.
  if not line.ends_with("\n") { fail Refusal.unfinished_line }

  if line.words().first() == "want" {
    :want(parse_request(line))
  } else {
    :make(parse_edit(line, brain))
  }
}

// An identifier has to be written as the events write it, so "02" isn't one.
fn parse_request(line: [u8]) -> CellId {
  words = line.words().list()
  [_, spelling] = words else fail Refusal.not_a_request
  word = spelling.utf8_lossy()
  if word.to_int() is some(number) and CellId.of(number) is some(cell) and word == "{cell}" {
    return cell
  }

  fail Refusal.no_such_cell(word)
}

fn parse_edit(line: [u8], brain: Brain) -> Edit {
  text = line.utf8() else fail Refusal.not_an_edit
  words = text.words().list()
  [verb, first, second] = words else fail Refusal.not_an_edit
  action = Action.from_name(verb) else fail Refusal.not_an_edit
  (a, b) = brain.names.find_link_ends(first, second) catch problem {
    fail Refusal.bad_name(problem)
  }

  Edit { action, a, b }
}

// Only a cut where there's no link is refused.
pub spec fn Edit.is_possible(self, earlier: Cells) -> Bool {
  @action is :join or paths.is_linked(earlier.links.neighbors, @a, @b)
}

// The edit's link was added or removed, and no other. A join changed cells exactly if no path
// connected its ends before, and a cut exactly if none does now.
pub spec fn Edit.was_applied(self, earlier: Cells, later: Cells, change: Change) -> Bool {
  (without_link, with_link) = match @action {
    :join => (earlier.links.neighbors, later.links.neighbors)
    :cut => (later.links.neighbors, earlier.links.neighbors)
  }

  @a < later.fragment_count()
    and @b < later.fragment_count()
    and adds_link(without_link, with_link, @a, @b)
    and (@action is :join or not paths.is_linked(without_link, @a, @b))
    and change.retired.is_empty() == are_connected(without_link, @a, @b)
    and change.created.is_empty() == change.retired.is_empty()
    and (every cell in change.created { cell == later.cell_of(@a) or cell == later.cell_of(@b) })
    and (if change.created.is_empty() {
      later.cell_of(@a) == later.cell_of(@b)
    } else {
      change.created.has(later.cell_of(@a)) and change.created.has(later.cell_of(@b))
    })
    and cells.is_exact_change(earlier, later, change)
    and cells.renames_only_changed_cells(earlier, later)
    and cells.records_parents(earlier, later, change)
}

pub fn Edit.apply(self, edit brain: Brain) -> Change {
  claim identical(brain.contacts, old brain.contacts) and identical(brain.names, old brain.names)
  claim succeeds == @is_possible(old brain.cells)
  claim if fails { identical(brain, old brain) }
  claim if succeeds { @was_applied(old brain.cells, brain.cells, result) }

  proof if @a < brain.cells.fragment_count() and @b < brain.cells.fragment_count() {
    cells.a_cell_is_a_connected_group(brain.cells, @a, @b)
  }

  match @action {
    :join => brain.cells.join(@a, @b)
    :cut if brain.cells.links.has(@a, @b) => brain.cells.cut(@a, @b)
    :cut => fail Refusal.no_such_link
  }
}
