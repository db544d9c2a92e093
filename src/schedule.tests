fn at(time: Duration) -> MonotonicTime { MonotonicTime.distant_past() + 1h + time }

test "each cell settles by itself, and starts once" {
  var schedule = Schedule.new(Policy { settle: 5s })
  schedule.add(9, at(0s))
  schedule.add(7, at(2s))
  expect schedule.next_due() == at(5s) and schedule.start_next(at(4999ms)) is none
  expect schedule.start_next(at(5s)) == 9 and schedule.start_next(at(5s)) is none
  expect schedule.start_next(at(1m)) == 7 and schedule.next_due() is none
}

test "another edit starts a cell's wait again, but gives no job to a cell that had none" {
  var schedule = Schedule.new(Policy { settle: 5s })
  schedule.add(1, at(0s))
  schedule.postpone(1, at(4s))
  schedule.postpone(2, at(4s))
  expect schedule.start_next(at(8s)) is none and schedule.start_next(at(9s)) == 1

  schedule.postpone(1, at(10s))
  expect schedule.start_next(at(1h)) is none
}

test "a cell that's removed never starts" {
  var schedule = Schedule.new(Policy { settle: 5s })
  schedule.add(1, at(0s))
  schedule.remove(1)
  expect schedule.start_next(at(1h)) is none and schedule.jobs.is_empty()
}

test "when the edits end, all cells are due, in order of their identifiers" {
  var schedule = Schedule.new(Policy { settle: 5s })
  for cell in [2, 1] { schedule.add(cell, at(0s)) }
  schedule.settle_all(at(1s))
  expect schedule.start_next(at(1s)) == 1 and schedule.start_next(at(1s)) == 2
}

test "a retry waits for its delay, even once the edits have ended, and the attempts run out" {
  var schedule = Schedule.new(Policy { settle: 0s, attempts: 2, retry_delay: 3s })
  schedule.add(1, at(0s))
  expect schedule.start_next(at(0s)) == 1 and schedule.retry(1, at(1s))
  schedule.settle_all(at(2s))
  expect schedule.start_next(at(3s)) is none and schedule.start_next(at(4s)) == 1
  expect not schedule.retry(1, at(5s)) and schedule.jobs.is_empty()
}

test "a retry also waits for an edit that came while the helper ran" {
  var schedule = Schedule.new(Policy { settle: 5s, attempts: 2 })
  schedule.add(1, at(0s))
  expect schedule.start_next(at(5s)) == 1
  schedule.postpone(1, at(6s))
  expect schedule.retry(1, at(7s)) and schedule.next_due() == at(11s)
}
