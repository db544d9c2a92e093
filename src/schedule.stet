// Decides when to request each changed cell's shape. It's told the time, and uses no ports.
import sorted { SortedMap }
import ./cells { CellId, Change }

pub data Policy { settle: Duration, attempts: Int = 1, retry_delay: Duration = 0s }

pub data Job {
  settles_at: MonotonicTime,
  retries_at: MonotonicTime = MonotonicTime.distant_past(),
  failures: Int = 0,
  is_running: Bool = false,
}

pub type Schedule {
  pub readonly policy: Policy,
  // The cells that are owed a shape.
  pub readonly jobs: Map<CellId, Job> = Map(),
  waiting: SortedMap<(MonotonicTime, CellId), ()> = SortedMap.new(),
}
  claim @waiting.is_valid()
  // The jobs that aren't running are all waiting, each under the time that it's due.
  claim every cell, job in @jobs { job.is_running or @waiting.has((job.due(), cell)) }
  claim every entry in @waiting.entries() {
    @jobs.get(entry.key.1) is some(job) and not job.is_running and job.due() == entry.key.0
  }

pub fn Job.due(self) -> MonotonicTime { max(@settles_at, @retries_at) }

spec fn has_same_cells(a: Schedule, b: Schedule) -> Bool {
  every cell: CellId { a.jobs.has(cell) == b.jobs.has(cell) }
}

pub fn Schedule.new(policy: Policy) -> Schedule {
  claim result.jobs.is_empty()

  Schedule { policy }
}

pub fn Schedule.remove(edit self, cell: CellId) {
  claim not @jobs.has(cell) and @policy == old @policy
  claim every other: CellId { other == cell or @jobs.get(other) == (old @jobs).get(other) }

  job = @jobs.swap_remove(cell) else return
  _ = @waiting.remove((job.due(), cell))
}

fn Schedule.put(edit self, cell: CellId, job: Job) {
  claim @jobs.get(cell) == job and @policy == old @policy
  claim every other: CellId { other == cell or @jobs.get(other) == (old @jobs).get(other) }

  @remove(cell)
  @jobs[cell] = job
  if not job.is_running { _ = @waiting.put((job.due(), cell), ()) }
}

fn Schedule.add(edit self, cell: CellId, now: MonotonicTime) {
  claim every other: CellId {
    @jobs.has(other) == (other == cell or (old @jobs).has(other))
  }

  claim @jobs.get(cell) is some(job) and job.settles_at == now + @policy.settle

  @put(cell, Job { settles_at: now + @policy.settle })
}

pub fn Schedule.follow(edit self, change: Change, now: MonotonicTime) {
  claim every cell: CellId {
    @jobs.has(cell)
      == (change.created.has(cell) or ((old @jobs).has(cell) and not change.retired.has(cell)))
  }

  for at, retired in change.retired {
    invariant every cell: CellId {
      @jobs.has(cell) == ((old @jobs).has(cell) and not change.retired[..at].has(cell))
    }

    @remove(retired)
  }

  for created in change.created { @add(created, now) }
}

// An edit that changes no cell still shows that someone is at work there, as when it's the first of
// several cuts through a ring. A job that's running carries on, since its fragments are the same.
pub fn Schedule.postpone(edit self, cell: CellId, now: MonotonicTime) {
  claim has_same_cells(self, old self)

  job = @jobs.get(cell) else return
  @put(cell, Job { ..job, settles_at: now + @policy.settle })
}

// Stops waiting for further edits, once there can't be any.
pub fn Schedule.settle_all(edit self, now: MonotonicTime) {
  claim has_same_cells(self, old self)

  for cell, job in copy @jobs {
    @put(cell, Job { ..job, settles_at: min(job.settles_at, now) })
  }
}

pub fn Schedule.next_due(self) -> MonotonicTime? { (try @waiting.first()).key.0 }

// Returns the cell that has been due the longest, and marks it as running.
pub fn Schedule.start_next(edit self, now: MonotonicTime) -> CellId? {
  claim has_same_cells(self, old self)
  claim if result is some(cell) {
    (old @jobs).get(cell) is some(job)
      and not job.is_running
      and job.settles_at <= now
      and @jobs.get(cell) == Job { ..job, is_running: true }
  }

  claim if result is none {
    every _, job in @jobs { job.is_running or job.due() > now }
  }

  (due, cell) = (try @waiting.first()).key
  if due > now { return none }
  @put(cell, Job { ..@jobs[cell], is_running: true })
  cell
}

// Has the cell wait for another attempt, or returns false and removes it if it has had them all.
pub fn Schedule.retry(edit self, cell: CellId, now: MonotonicTime) -> Bool {
  require @jobs.has(cell)
  claim result == ((old @jobs)[cell].failures + 1 < old @policy.attempts)
    and @jobs.has(cell) == result
  claim every other: CellId { other == cell or @jobs.get(other) == (old @jobs).get(other) }

  job = @jobs[cell]
  failures = job.failures + 1
  if failures >= @policy.attempts {
    @remove(cell)
    return false
  }

  @put(cell, Job { ..job, failures, retries_at: now + @policy.retry_delay, is_running: false })
  true
}
