// A slow, plain version of the rules for cells, to check the follower's output against. It's
// written from SPEC.md and NOTES.md, and shares nothing with the program but the types of its
// events.
import ../../events { Connection, Edited, Event, Refused, Shape, Start, Wanted }

// The brain that brains.tests calls `ring`.
pub const names: List<Text> = ["a", "b", "c", "d", "e", "f"]
const starting_links: List<(Int, Int)> = [(0, 1), (1, 2), (0, 2), (3, 4)]
const contact_rows = [(0, 3), (0, 3), (1, 4), (4, 5), (5, 2)]

pub data Cell {
  id: Size,
  fragments: List<Text>,
  parents: List<Size> = [],
  ancestors: List<Size> = [],
  // When each edit at one of its fragments was applied, beginning with the one that made it.
  edited_at: List<Duration> = [],
  retired_at: Duration = forever,
}

pub fn Cell.is_starting_cell(self) -> Bool { @parents.is_empty() }

// A cell was owed a shape from when it was made, or was wanted while it wasn't owed one.
pub data Debt {
  cell: Cell,
  since: Duration,
  renewed_at: Duration = forever,  // When the cell's next debt began.
  outcome: Event? = none,          // Its `shape` or `failed`.
}

pub data Model {
  links: List<(Int, Int)>,
  cells: List<Cell> = [],
  // All that should be printed, apart from what becomes of each shape. See `expected_event` too.
  reports: List<Event> = [],
  line: Size = 0,
  line_times: List<Duration> = [],
}

pub fn Model.new() -> Model {
  var model = Model { links: starting_links }
  for fragment, name in names {
    if model.cells.any(cell => cell.fragments.has(name)) { continue }
    cell = Cell { id: model.cells.size + 1, fragments: model.connected_to(fragment) }
    model.reports.push(:start(Start { cell: cell.id, fragments: cell.fragments }))
    model.cells.push(cell)
  }

  model
}

fn Model.connected_to(self, start: Int) -> List<Text> {
  var reached = Set.of([start])
  for _ in names {
    for (a, b) in @links {
      if reached.has(a) or reached.has(b) { reached.extend([a, b]) }
    }
  }

  reached.keys().sorted().map(fragment => copy names[fragment])
}

pub fn Model.cell_of(self, fragment: Int) -> Cell {
  @cells.first_where(cell => cell.retired_at == forever and cell.fragments.has(names[fragment]))
    else panic("every fragment has a cell")
}

pub fn Model.has_link(self, a: Int, b: Int) -> Bool { @links.has((min(a, b), max(a, b))) }

fn refusal(verb: Str, a: Int, b: Int, is_linked: Bool) -> Text? {
  if verb != "join" and verb != "cut" { return "expected join or cut, and then two fragments" }
  if a == b { return "fragment {names[a]} can't be linked to itself" }
  if verb == "cut" and not is_linked { return "there's no link between those fragments" }
  none
}

pub fn Model.apply(edit self, verb: Str, a: Int, b: Int, now: Duration) {
  @line += 1
  @line_times.push(now)
  if refusal(verb, a, b, @has_link(a, b)) is some(reason) {
    @reports.push(:refused(Refused { line: @line, reason }))
    return
  }

  link = (min(a, b), max(a, b))
  @links.retain(other => other != link)
  if verb == "join" { @links.push(link) }

  var retired = List<Size>(), created = List<Size>()
  if @connected_to(a) != @cell_of(a).fragments {
    retired = Set.of([@cell_of(a).id, @cell_of(b).id]).keys().sorted()
    inherited = retired + retired.flat_map(parent => copy @cells[parent - 1].ancestors)
    ancestors = Set.of(inherited).keys().sorted()
    for parent in retired { @cells[parent - 1].retired_at = now }

    ends: List<Int> = if verb == "join" { [a] } else { [a, b] }
    for end in ends {
      id = @cells.size + 1
      @cells.push(Cell { id, fragments: @connected_to(end), parents: retired, ancestors })
      created.push(id)
    }
  }

  for id in Set.of([@cell_of(a).id, @cell_of(b).id]) { @cells[id - 1].edited_at.push(now) }
  @reports.push(:edited(Edited { line: @line, retired, created }))
}

pub fn Model.want(edit self, id: Size, now: Duration) {
  @line += 1
  @line_times.push(now)
  @reports.push(match @cells.first_where(cell => cell.id == id) {
    some(cell) if cell.retired_at == forever => :wanted(Wanted { line: @line, cell: id })
    some(_) => :refused(Refused { line: @line, reason: "cell {id} has been retired" })
    none => :refused(Refused { line: @line, reason: "there's no cell {id}" })
  })
}

// A request's event also depends on the shapes that were printed before it.
pub fn expected_event(report: Event, published: Set<Size>) -> Event {
  :wanted(wanted) = report else return report
  if not published.has(wanted.cell) { return report }
  :refused(Refused { line: wanted.line, reason: "cell {wanted.cell} has already been published" })
}

fn contacts_between(from: Cell, to: Cell) -> Int {
  contact_rows.count(
    ((pre, post)) => from.fragments.has(names[pre]) and to.fragments.has(names[post])
  )
}

pub fn Model.check_shape(self, shape: Shape, current: [Size]) {
  cell = @cells[shape.cell - 1]
  expect shape.fragments == cell.fragments
  expect shape.parents == cell.parents and shape.ancestors == cell.ancestors
  expect shape.shape == "{cell.id}: {cell.fragments.join(" ")}\n"

  var outputs = List<Connection>(), inputs = List<Connection>()
  for id in current {
    partner = @cells[id - 1]
    outputs.push(Connection { cell: id, contacts: contacts_between(cell, partner) })
    inputs.push(Connection { cell: id, contacts: contacts_between(partner, cell) })
  }

  expect shape.outputs == outputs.filter(each => each.contacts > 0)
  expect shape.inputs == inputs.filter(each => each.contacts > 0)
}

fn Model.debt(self, cell: Size, line: Size) -> Debt {
  Debt { cell: @cells[cell - 1], since: @line_times[line - 1] }
}

fn pay(edit debts: List<Debt>, cell: Size, outcome: Event) {
  edit debt = debts.last_where(each => each.cell.id == cell) else panic("the cell was owed")
  debt.outcome = outcome
}

// Reads the output in order, as a user would, and returns the debts that it shows.
pub fn Model.check_output(self, printed: [Event]) -> List<Debt> {
  var current = List<Size>(), owed = Set<Size>(), published = Set<Size>()
  var debts = List<Debt>(), reported = 0
  for event in printed {
    if event is not :shape(_) | :failed(_) {
      expect @reports.get(reported) is some(report) and event == expected_event(report, published)
      reported += 1
    }

    match event {
      :start(start) => current.push(start.cell)
      :edited(edited) => {
        current.retain(cell => not edited.retired.has(cell))
        owed.retain(cell => not edited.retired.has(cell))
        current.extend(edited.created)
        owed.extend(edited.created)
        for cell in edited.created { debts.push(@debt(cell, edited.line)) }
      }
      :wanted(wanted) => if owed.add(wanted.cell) {
        debt = @debt(wanted.cell, wanted.line)
        if edit debts.last_where(each => each.cell.id == wanted.cell) is some(earlier) {
          earlier.renewed_at = debt.since
        }

        debts.push(debt)
      }
      :shape(shape) => {
        expect owed.swap_remove(shape.cell) and published.add(shape.cell)
        @check_shape(shape, current)
        pay(edit debts, shape.cell, event)
      }
      :failed(failed) => {
        expect owed.swap_remove(failed.cell)
        pay(edit debts, failed.cell, event)
      }
      :refused(_) | :resumed(_) => {}
    }
  }

  expect reported == @reports.size and owed.is_empty()
  debts
}
