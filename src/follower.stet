// The event loop. It waits for edits, helpers and timers at once, and its parts do the work.
part follower/opening, follower/editing, follower/shapes, follower/syncing

import io
import streams
import system
import tasks
import ./cells { CellId }
import ./edits
import ./events { Edited, Event, Failed, Refused, Resumed, Start, Wanted }
import ./helpers { Answer, Helpers }
import ./input { Arrival }
import ./output { Output }
import ./progress { History, Progress }
import ./stop { Stop, heed_signals }
import ./sync_timer { SyncTimer }
import ./tracker { Tracker }
import ./turns { Turn }

// What went wrong in a run that reached the end of its input.
pub data Problems { refused_edits: Int = 0, failed_shapes: Int = 0 }

type Follower {
  tracker: Tracker,
  pool: Helpers,
  state: Progress,  // What --state keeps.
  stdout: Output,
  next_sync: SyncTimer = SyncTimer {},
  reader: streams.LineReader,
  has_input_ended: Bool = false,
  turn: Turn = Turn {},
  has_reported_shortage: Bool = false,
  problems: Problems = Problems {},
}

// Follows the edits on standard input, until it has ended and no cell is owed a shape.
pub fn run(
  take tracker: Tracker,
  options: helpers.Options,
  take state: Progress,
  take stdout: Output,
  take history: History?,
) -> Problems {
  // The tracker's and the helpers' rules can't be got round by calling them from somewhere else.
  claim never uses Tracker.apply except [Follower.apply_line]
  claim never uses Tracker.want except [Follower.apply_line]
  claim never uses Helpers.cancel except [Follower.apply_line]
  claim never uses Helpers.start except [Follower.work_on_shapes]
  claim never uses Tracker.put_back except [Follower.work_on_shapes]
  claim never uses Tracker.accept except [Follower.handle_answer]
  claim never uses Tracker.record_failure except [Follower.handle_answer]
  claim never uses Tracker.resume except [Follower.resume]
  claim never uses Progress.prepare_shape except [Follower.handle_answer]
  claim never uses events.Shape.new except [Tracker.accept]

  // Nor can the order of the syncs, and nothing is printed without `Output` knowing.
  claim never uses Progress.sync except [Follower.sync]
  claim never uses io.File.sync except [Follower.sync]
  claim never uses system.Stdout except [Output.write]

  var follower = Follower {
    tracker,
    pool: Helpers.new(options),
    state,
    stdout,
    reader: streams.LineReader.new(system.no_limit),
  }

  follower.follow(history) catch e {
    follower.pool.stop_all()
    if tasks.is_canceled() { fail Stop.signaled }
    fail match e {
      Stop(stop) => stop
      io.Error(error) => Stop.cannot_save(error)
    }
  }

  follower.problems
}

fn Follower.follow(edit self, take history: History?) {
  // A run only ends well once the input has, and no cell is still owed a shape.
  claim if succeeds { @has_input_ended and @tracker.schedule.jobs.is_empty() }

  // Cells only stop waiting to settle when there can be no more edits.
  claim before Tracker.end_edits(_, _) { last Follower.wait returned :ended }

  // A later run prints nothing, and starts no helper, until its input has matched.
  claim before Follower.print(_, _) { old history is none or input.match_log returned _ }
  claim before Helpers.start(_, _, _) { old history is none or Follower.resume returned _ }

  match take history {
    some(earlier) => @resume(earlier)
    none => @print_starting_cells()
  }

  while not (@has_input_ended
      and @tracker.schedule.jobs.is_empty()
      and @pool.is_idle()
      and @is_synced()) {
    if tasks.is_canceled() { fail Stop.signaled }
    match @wait() {
      :chunk(chunk) => {
        @apply_input(chunk)
        @next_sync.note_edits(Clock.monotonic())
      }
      :ended => {
        @has_input_ended = true
        @apply_input([])
        @tracker.end_edits(Clock.monotonic())
        @next_sync.note_end_of_edits(Clock.monotonic())
      }
      // Edits come first, since one that's waiting to be read may retire any cell. So other work is
      // done only when there's no input, and a step at a time. That includes syncing the state,
      // which would slow a long log down.
      :nothing => {
        @next_sync.note_pause(Clock.monotonic())
        if @sync_advice() is :sync_now { @sync() } else { @work_on_shapes() }
      }
    }
  }
}

// Returns the next input, or `:nothing` if there's none and a helper, a timer or a signal needs
// attention.
fn Follower.wait(edit self) -> Arrival {
  delay = min(@time_until_work(), @max_wait_for_syncing())
  has_input_ended = @has_input_ended
  tasks.cancel_when_with(
    edit @pool,
    () => tasks.cancel_when(() => read_input(has_input_ended), () => { _ = tasks.sleep(delay) }),
    (edit pool) => pool.wait(),
  )
}

fn read_input(has_ended: Bool) -> Arrival {
  if not has_ended { return input.next() }
  _ = tasks.sleep(forever)
  :nothing
}

fn Follower.print(edit self, text: Str) {
  @pool.serve_during(() => @stdout.write(text)) catch e { fail Stop.output_lost(e) }
}
