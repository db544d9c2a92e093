// Keeps the cells and the shapes that they're owed in step. It uses no ports.
import ./cells { CellId, Change }
import ./edits { Edit, Refusal }
import ./events { Shape }
import ./schedule { Job, Policy, Schedule, has_same_other_jobs }
import ./tables { Brain }

pub type Tracker {
  pub readonly brain: Brain,
  pub readonly schedule: Schedule,
  // These two may still list cells that have since been retired.
  pub readonly wanted: Set<CellId> = Set(),
  pub readonly published: Set<CellId> = Set(),
}
  // A retired cell is never owed a shape.
  claim every cell, _ in @schedule.jobs { @brain.cells.is_current(cell) }
  // A published cell is never owed one again, so its shape is never requested again.
  claim every cell in @published {
    cell <= @brain.cells.last_id() and not @schedule.jobs.has(cell)
  }
  // Nothing changes the contacts or the names, and only an edit changes the cells or the links.
  claim every method {
    identical(@brain.contacts, old @brain.contacts) and identical(@brain.names, old @brain.names)
  }
  claim every method { @schedule.policy == old @schedule.policy }
  claim every method except [apply] { identical(@brain, old @brain) }
  claim every method except [want] { identical(@wanted, old @wanted) }
  claim every method except [accept, resume] { identical(@published, old @published) }

pub fn Tracker.new(take brain: Brain, policy: Policy) -> Tracker {
  claim identical(result.brain, old brain) and result.schedule.policy == policy
  claim result.schedule.jobs.is_empty() and result.wanted.is_empty() and result.published.is_empty()

  Tracker { brain, schedule: Schedule.new(policy) }
}

pub fn Tracker.is_owed(self, cell: CellId) -> Bool { @schedule.jobs.has(cell) }

spec fn Tracker.has_end_in(self, made: Edit, cell: CellId) -> Bool {
  any end in [made.a, made.b] {
    end < @brain.cells.fragment_count() and @brain.cells.cell_of(end) == cell
  }
}

pub fn Tracker.apply(edit self, next: Edit, now: MonotonicTime) -> Change {
  claim succeeds == next.is_possible(old @brain.cells)
  claim if fails { identical(self, old self) }
  claim if succeeds { next.was_applied(old @brain.cells, @brain.cells, result) }

  // The new cells are owed shapes, and no surviving cell stops being owed one.
  claim if succeeds {
    every cell: CellId {
      @is_owed(cell)
        == (result.created.has(cell) or ((old self).is_owed(cell) and not result.retired.has(cell)))
    }
  }

  // The cells at the edit's two ends start their wait to settle again, and no other cell does.
  claim if succeeds {
    every cell, job in @schedule.jobs {
      settled = now + @schedule.policy.settle
      if result.created.has(cell) {
        job == Job { settles_at: settled }
      } else if @has_end_in(next, cell) {
        job == Job { ..(old @schedule.jobs)[cell], settles_at: settled }
      } else {
        job == (old @schedule.jobs)[cell]
      }
    }
  }

  // So no shape is requested for a cell that's still being edited.
  claim if succeeds {
    every cell: CellId {
      every time: MonotonicTime {
        if @has_end_in(next, cell) and @schedule.is_ready(cell, time) {
          time >= now + @schedule.policy.settle
        }
      }
    }
  }

  change = next.apply(edit @brain)

  // Without this step, the proof of the type's first claim is a long search.
  proof cells.unretired_cells_stay_current(old @brain.cells, @brain.cells, change)
  @schedule.follow(change, now)
  if change.created.is_empty() { @schedule.postpone(@brain.cells.cell_of(next.a), now) }
  change
}

// Has the cell owed a shape, as if it had just been made, unless it's owed one already.
pub fn Tracker.want(edit self, cell: CellId, now: MonotonicTime) {
  claim succeeds == (@brain.cells.is_current(cell) and not @published.has(cell))
  claim if fails { identical(self, old self) }
  claim has_same_other_jobs(@schedule, old @schedule, cell)
  claim if succeeds {
    @schedule.jobs.get(cell)
      == ((old @schedule.jobs).get(cell) else Job { settles_at: now + @schedule.policy.settle })
  }

  // A restart goes by this.
  claim if succeeds {
    every other: CellId {
      @wanted.has(other) == (other == cell or (old @wanted).has(other))
    }
  }

  if not (1 <= cell <= @brain.cells.last_id()) { fail Refusal.no_such_cell("{cell}") }
  if not @brain.cells.is_current(cell) { fail Refusal.retired(cell) }
  if @published.has(cell) { fail Refusal.published(cell) }
  _ = @wanted.add(cell)
  if not @is_owed(cell) { @schedule.add(cell, now) }
}

// Starts afresh on the changed or wanted cells that survive and haven't been published, and returns
// them.
pub fn Tracker.resume(edit self, published: Set<CellId>, now: MonotonicTime) -> List<CellId> {
  claim cells.is_rising(result)
  claim every cell: CellId { result.has(cell) == @is_owed(cell) }
  claim every cell: CellId {
    @is_owed(cell)
      == (@brain.cells.is_current(cell)
        and (not @brain.cells.parents(cell).is_empty() or @wanted.has(cell))
        and not published.has(cell))
  }

  claim every _, job in @schedule.jobs { job == Job { settles_at: now + @schedule.policy.settle } }
  claim every cell: CellId {
    @published.has(cell) == (published.has(cell) and @brain.cells.is_current(cell))
  }

  var owed = List<CellId>()
  for cell in 1..@brain.cells.last_id() + 1 {
    invariant every other: CellId {
      owed.has(other)
        == (other < cell
          and @brain.cells.is_current(other)
          and (not @brain.cells.parents(other).is_empty() or @wanted.has(other))
          and not published.has(other))
    }

    needs_shape = not @brain.cells.parents(cell).is_empty() or @wanted.has(cell)
    if needs_shape and @brain.cells.is_current(cell) and not published.has(cell) { owed.push(cell) }
  }

  @published = published
  @published.retain(cell => @brain.cells.is_current(cell))

  // The replay scheduled published cells too, and began the others' waits too early.
  @schedule = Schedule.new(@schedule.policy)
  for at, cell in owed {
    invariant every other: CellId { @schedule.jobs.has(other) == owed[..at].has(other) }

    @schedule.add(cell, now)
  }

  owed
}

pub fn Tracker.end_edits(edit self, now: MonotonicTime) {
  claim every cell: CellId { @is_owed(cell) == (old self).is_owed(cell) }
  claim every cell, job in old @schedule.jobs {
    @schedule.jobs.get(cell) == Job { ..job, settles_at: min(job.settles_at, now) }
  }

  @schedule.settle_all(now)
}

// Returns a cell whose shape should be requested now.
pub fn Tracker.start_next(edit self, now: MonotonicTime) -> CellId? {
  claim if result is some(cell) { @brain.cells.is_current(cell) }
  claim schedule.starts_next(old @schedule, @schedule, now, result)

  @schedule.start_next(now)
}

// Has a cell that `start_next` returned wait again, without using an attempt.
pub fn Tracker.put_back(edit self, cell: CellId) {
  require @is_owed(cell)
  claim @schedule.jobs.get(cell) == Job { ..(old @schedule.jobs)[cell], is_running: false }
  claim has_same_other_jobs(@schedule, old @schedule, cell)

  @schedule.put_back(cell)
}

// Takes a helper's answer, and returns what to publish, or none if it came too late.
pub fn Tracker.accept(edit self, cell: CellId, take shape: Text) -> Shape? {
  claim (result is not none) == (old self).is_owed(cell) and not @is_owed(cell)
  claim has_same_other_jobs(@schedule, old @schedule, cell)
  claim if result is some(published) {
    published.cell == cell
      and @brain.cells.is_current(published.cell)
      and published.describes(@brain)
      and published.shape == old shape
  }

  claim every other: CellId {
    @published.has(other) == ((old @published).has(other) or (other == cell and result is not none))
  }

  if not @is_owed(cell) { return none }
  @schedule.remove(cell)
  _ = @published.add(cell)
  Shape.new(@brain, cell, shape)
}

// Takes note that a helper failed, and returns true if that was its cell's last attempt.
pub fn Tracker.record_failure(edit self, cell: CellId, now: MonotonicTime) -> Bool {
  claim result == ((old self).is_owed(cell) and not @is_owed(cell))
  claim has_same_other_jobs(@schedule, old @schedule, cell)
  claim match (old @schedule.jobs).get(cell) {
    some(job) if job.failures + 1 < @schedule.policy.attempts => @schedule.jobs.get(cell)
        is some(waiting)
      and schedule.waits_for_retry(job, waiting, now + @schedule.policy.retry_delay)
    else => not @is_owed(cell)
  }

  @is_owed(cell) and not @schedule.retry(cell, now)
}
