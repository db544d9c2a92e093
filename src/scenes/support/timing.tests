// Checks when each helper was started and stopped, against README.md and NOTES.md. Two things that
// happen at the very same time may go in either order.
import ./model { Cell, Debt, Model }

pub const attempts = 2
pub const settle = 5s
pub const retry_delay = 3s
const grace = 2s

// Even with no follower, std/children holds up its caller for a simulated 1 ms over each child that
// it has to kill. It does so at each time limit too, so those have cases of their own in
// main.tests.
const kill_lag = 1ms

// One helper's life, as it saw it. Times count from the start of the test.
pub data Run {
  cell: Size,
  fragments: List<Text>,
  started: Duration,
  printed_too_much: Duration? = none,
  told_to_stop: Duration? = none,
  ended: Duration,
  has_answered: Bool = false,
}

pub data History {
  model: Model,
  debts: List<Debt>,
  runs: List<Run>,
  input_ended: Duration,
  places: Int,  // How many helpers both --jobs and the limit on open files allow at once.
}

fn Run.is_running(self, time: Duration) -> Bool { @started <= time < @ended }

fn History.runs_for(self, debt: Debt) -> List<Run> {
  @runs.filter(run => run.cell == debt.cell.id and debt.since <= run.started < debt.renewed_at)
}

// The times at which the wait to settle began, or began again.
fn waits_of(debt: Debt) -> List<Duration> {
  [debt.since] + debt.cell.edited_at.filter(edited => edited > debt.since)
}

// Returns the time by which the follower has seen what happened at `time`.
fn History.noticed_by(self, time: Duration) -> Duration {
  killed = @runs.filter(run => run.told_to_stop == run.ended - grace and run.ended <= time)
  max(time, killed.map(run => run.ended + kill_lag * @places).max() else time)
}

fn History.due(self, last_edit: Duration, last_failure: Duration?) -> Duration {
  settled = min(last_edit + settle, @input_ended)
  if last_failure is some(failed) { max(settled, failed + retry_delay) } else { settled }
}

// Returns when the cell falls due, if it's waiting for a helper once all that happens at `time`
// has.
fn History.waiting_until(self, debt: Debt, time: Duration) -> Duration? {
  if debt.cell.retired_at <= time { return none }
  last_edit = try waits_of(debt).filter(began => began <= time).last()
  tried = @runs_for(debt).filter(run => run.started <= time)
  if tried.size == attempts or tried.any(run => run.is_running(time) or run.has_answered) {
    return none
  }

  @due(last_edit, tried.last().map(run => @noticed_by(run.ended)))
}

fn History.check_request(self, debt: Debt, run: Run, earlier: [Run]) {
  expect run.started <= debt.cell.retired_at
  expect run.fragments == debt.cell.fragments
  expect earlier.size < attempts and not earlier.any(failure => failure.has_answered)
  expect @runs.count(other => other.is_running(run.started)) <= @places

  // It isn't early, and hasn't gone ahead of a cell that was due before it.
  last_edit = waits_of(debt).filter(began => began < run.started).last() else debt.since
  due = @due(last_edit, earlier.last()?.ended)
  expect run.started >= due
  expect @debts.all(other => (@waiting_until(other, run.started) else forever) >= due)
}

// A helper is stopped as soon as its cell vanishes or it prints too much, and for no other reason.
fn History.check_stop(self, cell: Cell, run: Run) {
  due = min(cell.retired_at, run.printed_too_much else forever)
  noticed = min(cell.retired_at, run.printed_too_much.map(time => @noticed_by(time)) else forever)
  if run.told_to_stop is some(told) {
    expect due <= told <= noticed and run.ended <= told + grace
  } else {
    expect run.ended <= due
  }
}

// No cell that's due is left waiting while there's room for another helper.
fn History.check_nothing_is_late(self) {
  changes = @model.line_times + @runs.map(run => @noticed_by(run.ended)) + [@input_ended]
  for change in changes {
    for wait in [0s, settle, retry_delay] {
      time = @noticed_by(change + wait)
      if @runs.count(run => run.is_running(time)) >= @places { continue }
      expect @debts.all(debt => (@waiting_until(debt, time) else forever) > time)
    }
  }
}

// A cell is published if a helper succeeded while it was current, and fails if all its attempts
// did.
fn History.check_outcome(self, debt: Debt) {
  is_published = debt.outcome is some(:shape(_))
  is_failed = debt.outcome is some(:failed(_))
  tried = @runs_for(debt)
  if tried.last() is some(last) and last.ended <= debt.cell.retired_at {
    if last.ended == debt.cell.retired_at and not is_published and not is_failed { return }
    expect is_published == last.has_answered
    expect is_failed == (tried.size == attempts and not last.has_answered)
  } else {
    expect not is_published and not is_failed
  }
}

pub fn History.check(self) {
  // No helper ran for a cell that wasn't owed a shape.
  expect @debts.sum(debt => @runs_for(debt).size) == @runs.size
  for debt in @debts {
    tried = @runs_for(debt)
    for at, run in tried {
      @check_request(debt, run, tried[..at])
      @check_stop(debt.cell, run)
    }

    @check_outcome(debt)
  }

  @check_nothing_is_late()
}
