// How a run opens: with the starting cells, or by matching and replaying the earlier runs' log.
part of follower

const batch_bytes = 1 << 16  // The `start` events are printed in batches of about this size.

fn Follower.print_starting_cells(edit self) {
  @state.prepare_start()
  var text = ""
  for cell in 1..=@tracker.brain.cells.last_id() {
    text.add(Event.start(Start { cell, fragments: @tracker.brain.fragment_names(cell) }).line())
    if text.size >= batch_bytes { @print(replace(edit text, "")) }
  }

  @print(text)
  @state.confirm()
}

// Takes up where the earlier runs left off.
fn Follower.resume(edit self, take history: History) {
  claim before input.match_log(log) { log == old history.log }
  claim before Tracker.resume(_, published, _) { identical(published, old history.published) }
  claim if succeeds { input.match_log returned _ and Tracker.resume called }

  input.match_log(history.log)

  var log = take history.log
  while @reader.number < history.reported_line and @next_line(edit log) {
    _ = @apply_line()
    heed_signals()
  }

  @problems = Problems {}  // An earlier run has reported those.
  owed = @tracker.resume(history.published, Clock.monotonic())
  @print(Event.resumed(Resumed { line: history.reported_line, owed }).line())

  // Any lines that are left were being reported when the last run ended.
  @apply_input(log)
}
