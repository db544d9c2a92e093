// Starts the helpers that are due, and publishes their answers.
part of follower

fn Follower.time_until_work(self) -> Duration {
  if @pool.has_answer() { return 0s }
  if not @pool.has_room() { return forever }
  due = @tracker.schedule.next_due() else return forever
  max(due - Clock.monotonic(), 0s)
}

fn Follower.work_on_shapes(edit self) {
  // A helper is only started for the cell that the schedule chose, and is given its fragments.
  claim before Helpers.start(_, cell, fragments) {
    last Tracker.start_next returned some(chosen)
      and chosen == cell
      and (old @tracker.brain).names_cell(fragments, cell)
  }

  // A cell that finds no room loses no attempt and keeps its place. No other cell is put back.
  claim if Helpers.start returned false {
    every cell: CellId {
      @tracker.schedule.jobs.get(cell) == (old @tracker.schedule.jobs).get(cell)
    }
  }

  claim before Tracker.put_back(_, cell) { last Helpers.start(cell: cell) returned false }

  // No shape is longer than the limit.
  claim before Tracker.accept(_, _, text) { text.size <= old @pool.options.max_shape_bytes }

  if @pool.take_answer() is some((cell, answer)) {
    @handle_answer(cell, answer)
  } else if @pool.has_room() and @tracker.start_next(Clock.monotonic()) is some(cell) {
    if not @pool.start(cell, @tracker.brain.fragment_names(cell)) {
      @tracker.put_back(cell)
      @report_shortage()
    }
  }
}

fn Follower.report_shortage(edit self) {
  if @has_reported_shortage { return }
  @has_reported_shortage = true
  Log.line("follower: too many files are open, so fewer helpers are running than --jobs allows")
}

fn Follower.handle_answer(edit self, cell: CellId, take answer: Answer) {
  // A shape that's accepted is printed, before any edit can retire its cell, unless the state has
  // no room for it.
  claim Tracker.apply never called
  claim after Tracker.accept(_, _, _) returned some(shape) {
    Follower.print(text: Event.shape(shape).line()) called or Progress.prepare_shape failed _
  }

  // It's noted as published once all of it has been printed, and never sooner.
  claim before Progress.prepare_shape(_, noted) {
    last Tracker.accept returned some(shape) and shape.cell == noted
  }

  claim before Progress.confirm(_) {
    Progress.prepare_shape returned _ and Follower.print returned _
  }

  claim after Tracker.accept(_, _, _) returned some(_) { Progress.prepare_shape called }
  claim after Progress.prepare_shape(_, _) returned _ {
    Progress.confirm called or Follower.print failed _
  }

  // An answer counts once, for its own cell, and as the shape or the failure that it is.
  claim Tracker.accept.calls.size == Int(old answer is :shape(_))
  claim Tracker.record_failure.calls.size == Int(old answer is :failed(_))
  claim before Tracker.accept(_, answered, text) { answered == cell and old answer == :shape(text) }
  claim before Tracker.record_failure(_, answered, _) { answered == cell }

  match take answer {
    :shape(text) => if @tracker.accept(cell, text) is some(shape) {
      @state.prepare_shape(cell)
      @print(Event.shape(shape).line())
      @state.confirm()
    }
    :failed(reason) => if @tracker.record_failure(cell, Clock.monotonic()) {
      @problems.failed_shapes += 1
      @print(Event.failed(Failed { cell, reason }).line())
    }
    :cannot_run(reason) => fail Stop.cannot_run(reason)
  }
}
