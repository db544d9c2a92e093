// Applies the edits and requests in the input, and reports them.
part of follower

fn Follower.apply_input(edit self, take chunk: List<u8>) {
  claim never uses Follower.print except [Follower.report_edits]

  var text = ""
  @turn.begin_chunk()
  while @next_line(edit chunk) {
    @state.add_line(@reader.number, @reader.line_with_ending())
    if @apply_line() is some(event) { text.add(event.line()) }
    @turn.count_line()
    if @turn.is_over() {
      @report_edits(replace(edit text, ""))
      @turn.take_break(edit @pool)
    }
  }

  @report_edits(text)
}

// `text` has the events of all the input that hasn't been reported yet.
fn Follower.report_edits(edit self, text: Str) {
  // The input is saved before its events are printed, and counts as reported once they have been.
  claim before Follower.print(_, _) { Progress.prepare_lines returned _ }
  claim before Progress.confirm(_) { Follower.print returned _ }
  claim after Follower.print(_, _) returned _ { Progress.confirm called }

  @state.prepare_lines()
  @print(text)
  @state.confirm()
}

fn Follower.next_line(edit self, edit chunk: List<u8>) -> Bool {
  @reader.next_from_buffer(edit chunk, @has_input_ended) catch _ { panic("a line has no limit") }
}

// Applies the input's current line, and returns what to report, unless it's blank or a comment.
fn Follower.apply_line(edit self) -> Event? {
  // The helpers of the cells that an edit retires are told to stop, and no others are.
  claim if result is some(:edited(edited)) {
    every cell in edited.retired { Helpers.cancel(cell: cell) called }
  }

  claim before Helpers.cancel(_, cell) {
    last Tracker.apply returned change and change.retired.has(cell)
  }

  // The edit that was parsed is the only one applied, and only the tracker can refuse it.
  claim after edits.parse(_, _) returned some(:make(parsed)) { Tracker.apply(next: parsed) called }
  claim Tracker.apply.calls.size <= 1
  claim (result is some(:edited(_))) == (Tracker.apply returned _)

  // The same goes for a request, which changes no cell, link or contact.
  claim after edits.parse(_, _) returned some(:want(parsed)) { Tracker.want(cell: parsed) called }
  claim Tracker.want.calls.size <= 1
  claim (result is some(:wanted(_))) == (Tracker.want returned _)
  claim if result is not some(:edited(_)) { identical(@tracker.brain, old @tracker.brain) }

  // What's reported is what was done.
  claim if result is some(:edited(edited)) {
    last Tracker.apply returned change
      and edited.retired == change.retired
      and edited.created == change.created
  } else if result is some(:wanted(wanted)) {
    Tracker.want(cell: wanted.cell) returned _ and @tracker.is_owed(wanted.cell)
  } else {
    identical(@tracker, old @tracker)
  }

  line = @reader.number
  {
    match try edits.parse(@reader.line_with_ending(), @tracker.brain) {
      :make(next) => {
        change = @tracker.apply(next, Clock.monotonic())
        for cell in change.retired { @pool.cancel(cell) }
        Event.edited(Edited { line, retired: change.retired, created: change.created })
      }
      :want(cell) => {
        @tracker.want(cell, Clock.monotonic())
        Event.wanted(Wanted { line, cell })
      }
    }
  } catch refusal {
    @problems.refused_edits += 1
    Event.refused(Refused { line, reason: refusal.message() })
  }
}
