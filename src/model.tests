// A slow, plain version of the rules for cells, to check the follower's output against. It's
// written from SPEC.md and NOTES.md, and shares nothing with the program but the types of its
// events.
import ./events { Connection, Edited, Event, Refused, Shape, Start }

// The brain in main.tests.
pub const names: List<Text> = ["a", "b", "c", "d", "e", "f"]
const starting_links: List<(Int, Int)> = [(0, 1), (1, 2), (0, 2), (3, 4)]
const contact_rows = [(0, 3), (0, 3), (1, 4), (4, 5), (5, 2)]

pub data Cell {
  id: Size,
  fragments: List<Text>,
  parents: List<Size> = [],
  ancestors: List<Size> = [],
  // When each edit at one of its fragments was applied, beginning with the one that made it.
  edited_at: List<Duration> = [],
  retired_at: Duration = forever,
}

pub fn Cell.is_starting_cell(self) -> Bool { @parents.is_empty() }

pub data Model {
  links: List<(Int, Int)>,
  cells: List<Cell> = [],
  // All that should be printed, apart from what becomes of each shape.
  reports: List<Event> = [],
  line: Size = 0,
}

pub fn Model.new() -> Model {
  var model = Model { links: starting_links }
  for fragment, name in names {
    if model.cells.any(cell => cell.fragments.has(name)) { continue }
    cell = Cell { id: model.cells.size + 1, fragments: model.connected_to(fragment) }
    model.reports.push(:start(Start { cell: cell.id, fragments: cell.fragments }))
    model.cells.push(cell)
  }

  model
}

fn Model.connected_to(self, start: Int) -> List<Text> {
  var reached = Set.of([start])
  for _ in names {
    for (a, b) in @links {
      if reached.has(a) or reached.has(b) { reached.extend([a, b]) }
    }
  }

  reached.keys().sorted().map(fragment => copy names[fragment])
}

fn Model.cell_of(self, fragment: Int) -> Cell {
  @cells.first_where(cell => cell.retired_at == forever and cell.fragments.has(names[fragment]))
    else panic("every fragment has a cell")
}

pub fn Model.has_link(self, a: Int, b: Int) -> Bool { @links.has((min(a, b), max(a, b))) }

fn refusal(verb: Str, a: Int, b: Int, is_linked: Bool) -> Text? {
  if verb != "join" and verb != "cut" { return "expected join or cut, and then two fragments" }
  if a == b { return "fragment {names[a]} can't be linked to itself" }
  if verb == "cut" and not is_linked { return "there's no link between those fragments" }
  none
}

pub fn Model.apply(edit self, verb: Str, a: Int, b: Int, now: Duration) {
  @line += 1
  if refusal(verb, a, b, @has_link(a, b)) is some(reason) {
    @reports.push(:refused(Refused { line: @line, reason }))
    return
  }

  link = (min(a, b), max(a, b))
  @links.retain(other => other != link)
  if verb == "join" { @links.push(link) }

  var retired = List<Size>(), created = List<Size>()
  if @connected_to(a) != @cell_of(a).fragments {
    retired = Set.of([@cell_of(a).id, @cell_of(b).id]).keys().sorted()
    inherited = retired + retired.flat_map(parent => copy @cells[parent - 1].ancestors)
    ancestors = Set.of(inherited).keys().sorted()
    for parent in retired { @cells[parent - 1].retired_at = now }

    ends: List<Int> = if verb == "join" { [a] } else { [a, b] }
    for end in ends {
      id = @cells.size + 1
      @cells.push(Cell { id, fragments: @connected_to(end), parents: retired, ancestors })
      created.push(id)
    }
  }

  for id in Set.of([@cell_of(a).id, @cell_of(b).id]) { @cells[id - 1].edited_at.push(now) }
  @reports.push(:edited(Edited { line: @line, retired, created }))
}

fn contacts_between(from: Cell, to: Cell) -> Int {
  contact_rows.count(
    ((pre, post)) => from.fragments.has(names[pre]) and to.fragments.has(names[post])
  )
}

pub fn Model.check_shape(self, shape: Shape, current: [Size]) {
  cell = @cells[shape.cell - 1]
  expect shape.fragments == cell.fragments
  expect shape.parents == cell.parents and shape.ancestors == cell.ancestors
  expect shape.shape == "{cell.id}: {cell.fragments.join(" ")}\n"

  var outputs = List<Connection>(), inputs = List<Connection>()
  for id in current {
    partner = @cells[id - 1]
    outputs.push(Connection { cell: id, contacts: contacts_between(cell, partner) })
    inputs.push(Connection { cell: id, contacts: contacts_between(partner, cell) })
  }

  expect shape.outputs == outputs.filter(each => each.contacts > 0)
  expect shape.inputs == inputs.filter(each => each.contacts > 0)
}

// Reads the output in order, as a user would.
pub fn Model.check_output(self, printed: [Event]) {
  expect printed.filter(event => event is not :shape(_) | :failed(_)) == @reports

  var current = List<Size>(), owed = Set<Size>()
  for event in printed {
    match event {
      :start(start) => current.push(start.cell)
      :edited(edited) => {
        current.retain(cell => not edited.retired.has(cell))
        owed.retain(cell => not edited.retired.has(cell))
        current.extend(edited.created)
        owed.extend(edited.created)
      }
      :wanted(wanted) => _ = owed.add(wanted.cell)
      :shape(shape) => {
        expect owed.swap_remove(shape.cell)
        @check_shape(shape, current)
      }
      :failed(failed) => expect owed.swap_remove(failed.cell)
      :refused(_) | :resumed(_) => {}
    }
  }

  expect owed.is_empty()
}
