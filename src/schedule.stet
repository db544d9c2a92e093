// Decides when to request each shape that's owed. It's told the time, and uses no ports.
import sorted { SortedMap }
import ./cells { CellId, Change }

pub data Policy { settle: Duration, attempts: Int = 1, retry_delay: Duration = 0s }

pub data Job {
  settles_at: MonotonicTime,
  retries_at: MonotonicTime = MonotonicTime.distant_past(),
  failures: Int = 0,
  is_running: Bool = false,
}

pub type Schedule {
  pub readonly policy: Policy,
  // The cells that are owed a shape.
  pub readonly jobs: Map<CellId, Job> = Map(),
  waiting: SortedMap<(MonotonicTime, CellId), ()> = SortedMap.new(),
}
  claim @waiting.is_valid()
  // The jobs that aren't running are all waiting, each under the time that it's due.
  claim every cell, job in @jobs { job.is_running or @waiting.has((job.due(), cell)) }
  claim every entry in @waiting.entries() {
    @jobs.get(entry.key.1) is some(job) and not job.is_running and job.due() == entry.key.0
  }
  claim every method { @policy == old @policy }

pub fn Job.due(self) -> MonotonicTime { max(@settles_at, @retries_at) }

// The cell is owed a shape, has no helper, and has waited both to settle and to be tried again.
pub spec fn Schedule.is_ready(self, cell: CellId, now: MonotonicTime) -> Bool {
  @jobs.get(cell) is some(job)
    and not job.is_running
    and job.settles_at <= now
    and job.retries_at <= now
}

pub spec fn has_same_other_jobs(a: Schedule, b: Schedule, cell: CellId) -> Bool {
  every other: CellId { other == cell or a.jobs.get(other) == b.jobs.get(other) }
}

spec fn has_same_cells(a: Schedule, b: Schedule) -> Bool {
  every cell: CellId { a.jobs.has(cell) == b.jobs.has(cell) }
}

pub fn Schedule.new(policy: Policy) -> Schedule {
  claim result.jobs.is_empty() and result.policy == policy

  Schedule { policy }
}

pub fn Schedule.remove(edit self, cell: CellId) {
  claim not @jobs.has(cell)
  claim has_same_other_jobs(self, old self, cell)

  job = @jobs.swap_remove(cell) else return
  _ = @waiting.remove((job.due(), cell))
}

fn Schedule.put(edit self, cell: CellId, job: Job) {
  claim @jobs.get(cell) == job
  claim has_same_other_jobs(self, old self, cell)

  @remove(cell)
  @jobs[cell] = job
  if not job.is_running { _ = @waiting.put((job.due(), cell), ()) }
}

pub fn Schedule.add(edit self, cell: CellId, now: MonotonicTime) {
  claim @jobs.get(cell) == Job { settles_at: now + @policy.settle }
  claim has_same_other_jobs(self, old self, cell)

  @put(cell, Job { settles_at: now + @policy.settle })
}

pub fn Schedule.follow(edit self, change: Change, now: MonotonicTime) {
  claim every cell: CellId {
    if change.created.has(cell) {
      @jobs.get(cell) == Job { settles_at: now + @policy.settle }
    } else if change.retired.has(cell) {
      not @jobs.has(cell)
    } else {
      @jobs.get(cell) == (old @jobs).get(cell)
    }
  }

  for retired in change.retired { @remove(retired) }

  for created in change.created { @add(created, now) }
}

// An edit that changes no cell still shows that someone is at work there, as when it's the first of
// several cuts through a ring. A job that's running carries on, since its fragments are the same.
pub fn Schedule.postpone(edit self, cell: CellId, now: MonotonicTime) {
  claim has_same_cells(self, old self) and has_same_other_jobs(self, old self, cell)
  claim if (old @jobs).get(cell) is some(job) {
    @jobs.get(cell) == Job { ..job, settles_at: now + @policy.settle }
  }

  job = @jobs.get(cell) else return
  @put(cell, Job { ..job, settles_at: now + @policy.settle })
}

// Stops waiting for further edits, once there can't be any.
pub fn Schedule.settle_all(edit self, now: MonotonicTime) {
  claim has_same_cells(self, old self)
  claim every cell, job in old @jobs {
    @jobs.get(cell) == Job { ..job, settles_at: min(job.settles_at, now) }
  }

  for cell, job in copy @jobs {
    @put(cell, Job { ..job, settles_at: min(job.settles_at, now) })
  }
}

// Returns the first time at which a cell is ready, which is how long the follower may sleep.
pub fn Schedule.next_due(self) -> MonotonicTime? {
  claim every cell: CellId {
    every time: MonotonicTime {
      if @is_ready(cell, time) { result is some(due) and due <= time }
    }
  }

  claim if result is some(due) {
    any cell: CellId { @is_ready(cell, due) }
  }

  (try @waiting.first()).key.0
}

// The cell that has been ready the longest is now running, if any was ready, and nothing else
// changed.
pub spec fn starts_next(
  earlier: Schedule,
  later: Schedule,
  now: MonotonicTime,
  started: CellId?,
) -> Bool {
  match started {
    some(cell) => earlier.is_ready(cell, now)
      and later.jobs.get(cell) == Job { ..earlier.jobs[cell], is_running: true }
      and has_same_other_jobs(later, earlier, cell)
      and every _, job in earlier.jobs { job.is_running or job.due() >= earlier.jobs[cell].due() }
    none => identical(later, earlier) and every cell: CellId { not earlier.is_ready(cell, now) }
  }
}

// Returns the cell that has been due the longest, and marks it as running.
pub fn Schedule.start_next(edit self, now: MonotonicTime) -> CellId? {
  claim has_same_cells(self, old self) and starts_next(old self, self, now, result)

  (due, cell) = (try @waiting.first()).key
  if due > now { return none }
  @put(cell, Job { ..@jobs[cell], is_running: true })
  cell
}

// Undoes `start_next` for a cell whose helper found no room, so it's due when it was before.
pub fn Schedule.put_back(edit self, cell: CellId) {
  require @jobs.has(cell)
  claim @jobs.get(cell) == Job { ..(old @jobs)[cell], is_running: false }
  claim has_same_other_jobs(self, old self, cell)

  @put(cell, Job { ..@jobs[cell], is_running: false })
}

pub spec fn waits_for_retry(failed: Job, waiting: Job, until: MonotonicTime) -> Bool {
  waiting.failures == failed.failures + 1
    and waiting.retries_at == until
    and waiting.settles_at == failed.settles_at
    and not waiting.is_running
}

// Has the cell wait for another attempt, or returns false and removes it if it has had them all.
pub fn Schedule.retry(edit self, cell: CellId, now: MonotonicTime) -> Bool {
  require @jobs.has(cell)
  claim result == ((old @jobs)[cell].failures + 1 < old @policy.attempts)
    and @jobs.has(cell) == result
  claim has_same_other_jobs(self, old self, cell)
  claim if result {
    (old @jobs).get(cell) is some(job)
      and waits_for_retry(job, @jobs[cell], now + @policy.retry_delay)
  }

  job = @jobs[cell]
  failures = job.failures + 1
  if failures >= @policy.attempts {
    @remove(cell)
    return false
  }

  @put(cell, Job { ..job, failures, retries_at: now + @policy.retry_delay, is_running: false })
  true
}
