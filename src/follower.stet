// The event loop, which owns all the state. It waits for edits, helpers and timers at once.
import io
import streams
import system
import tasks
import ./cells { CellId }
import ./edits
import ./events { Edited, Event, Failed, Refused, Resumed, Start, Wanted }
import ./helpers { Answer, Helpers }
import ./input { Arrival }
import ./output { Output }
import ./progress { History, Progress }
import ./stop { Stop, heed_signals }
import ./sync_timer { SyncTimer }
import ./tracker { Tracker }
import ./turns { Turn }

const batch_bytes = 1 << 16  // The `start` events are printed in batches of about this size.

// What went wrong in a run that reached the end of its input.
pub data Problems { refused_edits: Int = 0, failed_shapes: Int = 0 }

type Follower {
  tracker: Tracker,
  pool: Helpers,
  state: Progress,
  stdout: Output,
  next_sync: SyncTimer = SyncTimer {},
  reader: streams.LineReader,
  has_input_ended: Bool = false,
  turn: Turn = Turn {},
  has_reported_shortage: Bool = false,
  problems: Problems = Problems {},
}

// Follows the edits on standard input, until it has ended and no cell is owed a shape.
pub fn run(
  take tracker: Tracker,
  options: helpers.Options,
  take state: Progress,
  take stdout: Output,
  take history: History?,
) -> Problems {
  // The tracker's and the helpers' rules can't be got round by calling them from somewhere else.
  claim never uses Tracker.apply except [Follower.apply_line]
  claim never uses Tracker.want except [Follower.apply_line]
  claim never uses Helpers.cancel except [Follower.apply_line]
  claim never uses Helpers.start except [Follower.work_on_shapes]
  claim never uses Tracker.put_back except [Follower.work_on_shapes]
  claim never uses Tracker.accept except [Follower.handle_answer]
  claim never uses Tracker.record_failure except [Follower.handle_answer]
  claim never uses Tracker.resume except [Follower.resume]
  claim never uses Progress.prepare_shape except [Follower.handle_answer]
  claim never uses events.Shape.new except [Tracker.accept]

  // Nor can the order of the syncs, and nothing is printed without `Output` knowing.
  claim never uses Progress.sync except [Follower.sync]
  claim never uses io.File.sync except [Follower.sync]
  claim never uses system.Stdout except [Output.write]

  var follower = Follower {
    tracker,
    pool: Helpers.new(options),
    state,
    stdout,
    reader: streams.LineReader.new(system.no_limit),
  }

  follower.follow(history) catch e {
    follower.pool.stop_all()
    if tasks.is_canceled() { fail Stop.signaled }
    fail match e {
      Stop(stop) => stop
      io.Error(error) => Stop.cannot_save(error)
    }
  }

  follower.problems
}

fn Follower.follow(edit self, take history: History?) {
  // A run only ends well once the input has, and no cell is still owed a shape.
  claim if succeeds { @has_input_ended and @tracker.schedule.jobs.is_empty() }

  // Cells only stop waiting to settle when there can be no more edits.
  claim before Tracker.end_edits(_, _) { last Follower.wait returned :ended }

  // A later run prints nothing, and starts no helper, until its input has matched.
  claim before Follower.print(_, _) { old history is none or input.match_log returned _ }
  claim before Helpers.start(_, _, _) { old history is none or Follower.resume returned _ }

  match take history {
    some(earlier) => @resume(earlier)
    none => @print_starting_cells()
  }

  while not (@has_input_ended
      and @tracker.schedule.jobs.is_empty()
      and @pool.is_idle()
      and @is_synced()) {
    if tasks.is_canceled() { fail Stop.signaled }
    match @wait() {
      :chunk(chunk) => {
        @apply_input(chunk)
        @next_sync.note_edits(Clock.monotonic())
      }
      :ended => {
        @has_input_ended = true
        @apply_input([])
        @tracker.end_edits(Clock.monotonic())
        @next_sync.note_end_of_edits(Clock.monotonic())
      }
      // Edits come first, since one that's waiting to be read may retire any cell. So other work is
      // done only when there's no input, and a step at a time. That includes syncing the state,
      // which would slow a long log down.
      :nothing => {
        @next_sync.note_pause(Clock.monotonic())
        if @sync_advice() is :sync_now { @sync() } else { @work_on_shapes() }
      }
    }
  }
}

// Takes up where the earlier runs left off.
fn Follower.resume(edit self, take history: History) {
  claim before input.match_log(log) { log == old history.log }
  claim before Tracker.resume(_, published, _) { identical(published, old history.published) }
  claim if succeeds { input.match_log returned _ and Tracker.resume called }

  input.match_log(history.log)

  var log = take history.log
  while @reader.number < history.reported_line and @next_line(edit log) {
    _ = @apply_line()
    heed_signals()
  }

  @problems = Problems {}  // An earlier run has reported those.
  owed = @tracker.resume(history.published, Clock.monotonic())
  @print(Event.resumed(Resumed { line: history.reported_line, owed }).line())

  // Any lines that are left were being reported when the last run ended.
  @apply_input(log)
}

// Returns the next input, or `:nothing` if there's none and a helper, a timer or a signal needs
// attention.
fn Follower.wait(edit self) -> Arrival {
  delay = min(@time_until_work(), @max_wait_for_syncing())
  has_input_ended = @has_input_ended
  tasks.cancel_when_with(
    edit @pool,
    () => tasks.cancel_when(() => read_input(has_input_ended), () => { _ = tasks.sleep(delay) }),
    (edit pool) => pool.wait(),
  )
}

fn read_input(has_ended: Bool) -> Arrival {
  if not has_ended { return input.next() }
  _ = tasks.sleep(forever)
  :nothing
}

// The output can be behind by itself, since an event such as `failed` doesn't change the state.
fn Follower.is_synced(self) -> Bool { @stdout.is_synced and @state.is_synced() }

fn Follower.sync_advice(self) -> sync_timer.Advice {
  @next_sync.advice(@is_synced(), Clock.monotonic())
}

// How long the loop may wait for input, as far as syncing goes.
fn Follower.max_wait_for_syncing(self) -> Duration {
  match @sync_advice() {
    :look_for_pause | :sync_now => 0s
    :sync_in(delay) => delay
    :nothing_to_sync => forever
  }
}

fn Follower.time_until_work(self) -> Duration {
  if @pool.has_answer() { return 0s }
  if not @pool.has_room() { return forever }
  due = @tracker.schedule.next_due() else return forever
  max(due - Clock.monotonic(), 0s)
}

fn Follower.work_on_shapes(edit self) {
  // A helper is only started for the cell that the schedule chose, and is given its fragments.
  claim before Helpers.start(_, cell, fragments) {
    last Tracker.start_next returned some(chosen)
      and chosen == cell
      and (old @tracker.brain).names_cell(fragments, cell)
  }

  // A cell that finds no room loses no attempt and keeps its place. No other cell is put back.
  claim if Helpers.start returned false {
    every cell: CellId {
      @tracker.schedule.jobs.get(cell) == (old @tracker.schedule.jobs).get(cell)
    }
  }

  claim before Tracker.put_back(_, cell) { last Helpers.start(cell: cell) returned false }

  // No shape is longer than the limit.
  claim before Tracker.accept(_, _, text) { text.size <= old @pool.options.max_shape_bytes }

  if @pool.take_answer() is some((cell, answer)) {
    @handle_answer(cell, answer)
  } else if @pool.has_room() and @tracker.start_next(Clock.monotonic()) is some(cell) {
    if not @pool.start(cell, @tracker.brain.fragment_names(cell)) {
      @tracker.put_back(cell)
      @report_shortage()
    }
  }
}

fn Follower.report_shortage(edit self) {
  if @has_reported_shortage { return }
  @has_reported_shortage = true
  Log.line("follower: too many files are open, so fewer helpers are running than --jobs allows")
}

fn Follower.handle_answer(edit self, cell: CellId, take answer: Answer) {
  // A shape that's accepted is printed, before any edit can retire its cell, unless the state has
  // no room for it.
  claim Tracker.apply never called
  claim after Tracker.accept(_, _, _) returned some(shape) {
    Follower.print(text: Event.shape(shape).line()) called or Progress.prepare_shape failed _
  }

  // It's noted as published once all of it has been printed, and never sooner.
  claim before Progress.prepare_shape(_, noted) {
    last Tracker.accept returned some(shape) and shape.cell == noted
  }

  claim before Progress.confirm(_) {
    Progress.prepare_shape returned _ and Follower.print returned _
  }

  claim after Tracker.accept(_, _, _) returned some(_) { Progress.prepare_shape called }
  claim after Progress.prepare_shape(_, _) returned _ {
    Progress.confirm called or Follower.print failed _
  }

  // An answer counts once, for its own cell, and as the shape or the failure that it is.
  claim Tracker.accept.calls.size == Int(old answer is :shape(_))
  claim Tracker.record_failure.calls.size == Int(old answer is :failed(_))
  claim before Tracker.accept(_, answered, text) { answered == cell and old answer == :shape(text) }
  claim before Tracker.record_failure(_, answered, _) { answered == cell }

  match take answer {
    :shape(text) => if @tracker.accept(cell, text) is some(shape) {
      @state.prepare_shape(cell)
      @print(Event.shape(shape).line())
      @state.confirm()
    }
    :failed(reason) => if @tracker.record_failure(cell, Clock.monotonic()) {
      @problems.failed_shapes += 1
      @print(Event.failed(Failed { cell, reason }).line())
    }
    :cannot_run(reason) => fail Stop.cannot_run(reason)
  }
}

fn Follower.print(edit self, text: Str) {
  @pool.serve_during(() => @stdout.write(text)) catch e { fail Stop.output_lost(e) }
}

fn Follower.sync(edit self) {
  // The state says what has been printed, so that has to reach the disk first.
  claim before Progress.sync(_) { Output.sync returned _ }
  claim Output.write never called

  @pool.serve_during(() => @stdout.sync()) catch e { fail Stop.output_lost(e) }
  @pool.serve_during(() => @state.sync())
  @next_sync.note_sync()
}

fn Follower.print_starting_cells(edit self) {
  @state.prepare_start()
  var text = ""
  for cell in 1..=@tracker.brain.cells.last_id() {
    text.add(Event.start(Start { cell, fragments: @tracker.brain.fragment_names(cell) }).line())
    if text.size >= batch_bytes { @print(replace(edit text, "")) }
  }

  @print(text)
  @state.confirm()
}

fn Follower.apply_input(edit self, take chunk: List<u8>) {
  claim never uses Follower.print except [Follower.report_edits]

  var text = ""
  @turn.begin_chunk()
  while @next_line(edit chunk) {
    @state.add_line(@reader.number, @reader.line_with_ending())
    if @apply_line() is some(event) { text.add(event.line()) }
    @turn.count_line()
    if @turn.is_over() {
      @report_edits(replace(edit text, ""))
      @turn.take_break(edit @pool)
    }
  }

  @report_edits(text)
}

// `text` has the events of all the input that hasn't been reported yet.
fn Follower.report_edits(edit self, text: Str) {
  // The input is saved before its events are printed, and counts as reported once they have been.
  claim before Follower.print(_, _) { Progress.prepare_lines returned _ }
  claim before Progress.confirm(_) { Follower.print returned _ }
  claim after Follower.print(_, _) returned _ { Progress.confirm called }

  @state.prepare_lines()
  @print(text)
  @state.confirm()
}

fn Follower.next_line(edit self, edit chunk: List<u8>) -> Bool {
  @reader.next_from_buffer(edit chunk, @has_input_ended) catch _ { panic("a line has no limit") }
}

// Applies the input's current line, and returns what to report, unless it's blank or a comment.
fn Follower.apply_line(edit self) -> Event? {
  // The helpers of the cells that an edit retires are told to stop, and no others are.
  claim if result is some(:edited(edited)) {
    every cell in edited.retired { Helpers.cancel(cell: cell) called }
  }

  claim before Helpers.cancel(_, cell) {
    last Tracker.apply returned change and change.retired.has(cell)
  }

  // The edit that was parsed is the only one applied, and only the tracker can refuse it.
  claim after edits.parse(_, _) returned some(:make(parsed)) { Tracker.apply(next: parsed) called }
  claim Tracker.apply.calls.size <= 1
  claim (result is some(:edited(_))) == (Tracker.apply returned _)

  // The same goes for a request, which changes no cell, link or contact.
  claim after edits.parse(_, _) returned some(:want(parsed)) { Tracker.want(cell: parsed) called }
  claim Tracker.want.calls.size <= 1
  claim (result is some(:wanted(_))) == (Tracker.want returned _)
  claim if result is not some(:edited(_)) { identical(@tracker.brain, old @tracker.brain) }

  // What's reported is what was done.
  claim if result is some(:edited(edited)) {
    last Tracker.apply returned change
      and edited.retired == change.retired
      and edited.created == change.created
  } else if result is some(:wanted(wanted)) {
    Tracker.want(cell: wanted.cell) returned _ and @tracker.is_owed(wanted.cell)
  } else {
    identical(@tracker, old @tracker)
  }

  line = @reader.number
  {
    match try edits.parse(@reader.line_with_ending(), @tracker.brain) {
      :make(next) => {
        change = @tracker.apply(next, Clock.monotonic())
        for cell in change.retired { @pool.cancel(cell) }
        Event.edited(Edited { line, retired: change.retired, created: change.created })
      }
      :want(cell) => {
        @tracker.want(cell, Clock.monotonic())
        Event.wanted(Wanted { line, cell })
      }
    }
  } catch refusal {
    @problems.refused_edits += 1
    Event.refused(Refused { line, reason: refusal.message() })
  }
}
