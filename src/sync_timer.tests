fn at(time: Duration) -> MonotonicTime { MonotonicTime.distant_past() + 1h + time }

test "after a sync, a pause is looked for whether or not there's anything to sync" {
  var timer = SyncTimer {}
  timer.note_pause(at(0s))
  timer.note_sync()
  expect timer.advice(each(false, true), at(1m)) == :look_for_pause
  timer.note_pause(at(1m))
  expect timer.advice(true, at(1m)) == :nothing_to_sync and timer.advice(false, at(1m)) == :sync_now
}

test "a trickle puts a sync off until it stops, but for no more than a second" {
  var timer = SyncTimer {}
  timer.note_edits(at(0s))
  timer.note_pause(at(0s))
  expect timer.advice(false, at(0s)) == :sync_in(250ms)
  expect timer.advice(false, at(250ms)) == :sync_now

  timer.note_edits(at(900ms))
  timer.note_pause(at(900ms))
  expect timer.advice(false, at(900ms)) == :sync_in(100ms)
  timer.note_end_of_edits(at(900ms))
  expect timer.advice(false, at(900ms)) == :sync_now
}

test "an edit that comes after a long silence is synced at once" {
  var timer = SyncTimer {}
  timer.note_pause(at(0s))
  timer.note_edits(at(1m))
  expect timer.advice(false, at(1m)) == :sync_now
}
