// Keeps the cells and the shapes that they're owed in step. It uses no ports.
import ./cells { CellId, Change }
import ./edits { Edit }
import ./events { Shape }
import ./schedule { Policy, Schedule }
import ./tables { Brain }

pub type Tracker { pub readonly brain: Brain, pub readonly schedule: Schedule }
  // A retired cell is never owed a shape.
  claim every cell, _ in @schedule.jobs { @brain.cells.is_current(cell) }
  // Nothing changes the contacts or the names, and only an edit changes the cells or the links.
  claim every method {
    identical(@brain.contacts, old @brain.contacts) and identical(@brain.names, old @brain.names)
  }
  claim every method except [apply] { identical(@brain, old @brain) }

pub fn Tracker.new(take brain: Brain, policy: Policy) -> Tracker {
  claim identical(result.brain, old brain) and result.schedule.policy == policy
  claim result.schedule.jobs.is_empty()

  Tracker { brain, schedule: Schedule.new(policy) }
}

pub fn Tracker.is_owed(self, cell: CellId) -> Bool { @schedule.jobs.has(cell) }

pub fn Tracker.apply(edit self, next: Edit, now: MonotonicTime) -> Change {
  claim succeeds == next.is_possible(old @brain.cells)
  claim if fails { identical(self, old self) }
  claim if succeeds { next.was_applied(old @brain.cells, @brain.cells, result) }

  // The new cells are owed shapes, and no surviving cell stops being owed one.
  claim if succeeds {
    every cell: CellId {
      @is_owed(cell)
        == (result.created.has(cell) or ((old self).is_owed(cell) and not result.retired.has(cell)))
    }
  }

  change = next.apply(edit @brain)
  @schedule.follow(change, now)
  if change.created.is_empty() { @schedule.postpone(@brain.cells.cell_of(next.a), now) }
  change
}

pub fn Tracker.end_edits(edit self, now: MonotonicTime) { @schedule.settle_all(now) }

// Returns a cell whose shape should be requested now.
pub fn Tracker.start_next(edit self, now: MonotonicTime) -> CellId? {
  claim if result is some(cell) { @brain.cells.is_current(cell) }

  @schedule.start_next(now)
}

// Takes a helper's answer, and returns what to publish, or none if it came too late.
pub fn Tracker.accept(edit self, cell: CellId, take shape: Text) -> Shape? {
  claim (result is not none) == (old self).is_owed(cell) and not @is_owed(cell)
  claim if result is some(published) {
    published.cell == cell and @brain.cells.is_current(published.cell)
  }

  if not @is_owed(cell) { return none }
  @schedule.remove(cell)
  Shape.new(@brain, cell, shape)
}

// Takes note that a helper failed, and returns true if its cell will now never have a shape.
pub fn Tracker.record_failure(edit self, cell: CellId, now: MonotonicTime) -> Bool {
  claim result == ((old self).is_owed(cell) and not @is_owed(cell))

  @is_owed(cell) and not @schedule.retry(cell, now)
}
