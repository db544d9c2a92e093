// Checks the output of several runs on one state, as someone who reads it all would. It's written
// from the rules in NOTES.md, and knows nothing of what's saved.
import ../../events { Event }
import ./model { Model, expected_event }

pub data Subscriber {
  has_started: Bool = false,
  last_line: Size = 0,           // The furthest line that any run has reported.
  retired: Set<Size> = Set(),    // What any run has printed as retired.
  published: Set<Size> = Set(),  // What mustn't be requested or published again.
  // What the next run may repeat, if the last was killed outright or cut off while printing.
  may_repeat: Bool = false,
  last_shape: Size? = none,
}

fn line_of(event: Event) -> Size? {
  match event {
    :edited(edited) => edited.line
    :wanted(wanted) => wanted.line
    :refused(refused) => refused.line
    else => none
  }
}

fn current_after(model: Model, line: Size) -> List<Size> {
  var current = List<Size>()
  for event in model.reports {
    if event is :start(start) { current.push(start.cell) }
    if event is :edited(edited) and edited.line <= line {
      current.retain(cell => not edited.retired.has(cell))
      current.extend(edited.created)
    }
  }

  current
}

fn is_wanted_by(model: Model, line: Size, cell: Size) -> Bool {
  model.reports.any(
    event => event is :wanted(wanted) and wanted.cell == cell and wanted.line <= line
  )
}

fn Subscriber.owed_after(self, model: Model, line: Size) -> List<Size> {
  current_after(model, line)
    .filter(cell => not model.cells[cell - 1].is_starting_cell() or is_wanted_by(model, line, cell))
    .filter(cell => not @published.has(cell))
}

// Returns the line that the run carries on after.
fn Subscriber.check_opening(edit self, model: Model, printed: [Event]) -> Size {
  first = printed.first() else return @last_line
  :resumed(resumed) = first else {
    expect not @has_started or (@may_repeat and @last_line == 0)
    starts = model.reports.filter(event => event is :start(_))
    expect starts.first_items(printed.size) == printed.first_items(starts.size)
    @has_started = printed.size >= starts.size
    return 0
  }

  expect @has_started
  expect resumed.line == @last_line or (@may_repeat and resumed.line < @last_line)
  if @may_repeat and @last_shape.take() is some(cell) and resumed.owed.has(cell) {
    _ = @published.swap_remove(cell)
  }

  expect resumed.owed == @owed_after(model, resumed.line)
  resumed.line
}

// `requested` has the cells that the run started helpers for.
pub fn Subscriber.check_run(
  edit self,
  model: Model,
  printed: [Event],
  requested: [Size],
  was_cut_off: Bool,
) {
  var line = @check_opening(model, printed)
  expect requested.all(cell => not @published.has(cell) and not @retired.has(cell))
  for at, event in printed {
    if line_of(event) is not none {
      line += 1
      expect model.reports.first_where(each => line_of(each) == line) is some(report)
        and event == expected_event(report, @published)
      @last_line = max(@last_line, line)
    }

    match event {
      :start(_) => expect printed[..at].all(earlier => earlier is :start(_))
      :resumed(_) => expect at == 0
      :edited(edited) => @retired.extend(edited.retired)
      :wanted(_) | :refused(_) => {}
      :shape(shape) => {
        expect @owed_after(model, line).has(shape.cell) and not @retired.has(shape.cell)
        model.check_shape(shape, current_after(model, line))
        _ = @published.add(shape.cell)
      }
      :failed(failed) => expect @owed_after(model, line).has(failed.cell)
    }
  }

  // What was left to be repeated still is, until a run has got that far.
  @may_repeat = was_cut_off or (@may_repeat and (printed.is_empty() or line < @last_line))
  if printed.last() is some(last) {
    @last_shape = if last is :shape(shape) { shape.cell } else { none }
  }
}

pub fn Subscriber.has_everything(self, model: Model) -> Bool {
  @has_started and @last_line == model.line and @owed_after(model, model.line).is_empty()
}
