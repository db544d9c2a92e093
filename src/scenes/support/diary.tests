// Runs the follower with helpers that follow plans, and checks the diary that they keep.
import io
import sockets
import tasks
import server/scenarios { start_command }
import /src/main { with_machine }
import ./brains { ring }
import ./commands { events_in, fewer_helpers, finish, pass, usual }
import ./model { Model }
import ./scarce_files { StartLog, Starts }
import ./steps { Step }
import ./timing { History, Run }

with Starts = StartLog {}, Workshop = Diary {}

pub table Work | time: Duration {
  quick        | 5s
  slow         | 10s
  very_slow    | 1m
}

// What a helper does when it's told to stop.
pub type Reaction = exits | answers_anyway | carries_on

pub data Plan {
  work: Work,
  is_broken: Bool = false,
  // It prints too much once its work is done, and again when it's told to stop.
  is_runaway: Bool = false,
  when_stopped: Reaction = :exits,
}

pub type Plans = List<Plan> where it.size > 0

pub type Note = is_alive | printed_too_much | was_told_to_stop | has_answered

// The helpers follow the plans in turn, and note what happens to them.
pub port Workshop {
  begin(cell: Size, fragments: [Text]) -> (Size, Plan)
  note(run: Size, what: Note)
}

pub shared type Diary {
  pub opened: MonotonicTime = MonotonicTime.distant_past(),
  pub plans: List<Plan> = [],
  pub runs: List<Run> = [],
}

fn Diary.now(self) -> Duration { Clock.monotonic() - @opened }

pub Diary is Workshop {
  fn begin(edit self, cell: Size, fragments: [Text]) -> (Size, Plan) {
    run = @runs.size
    @runs.push(Run { cell, fragments, started: @now(), ended: @now() })
    (run, @plans[run % @plans.size])
  }

  fn note(edit self, run: Size, what: Note) {
    @runs[run].ended = @now()
    match what {
      :is_alive => {}
      :printed_too_much => @runs[run].printed_too_much = @now()
      :was_told_to_stop => @runs[run].told_to_stop = @now()
      :has_answered => @runs[run].has_answered = true
    }
  }
}

const max_shape_bytes = 100

// A runaway prints this long after its work. So killing it never holds up an edit, which
// timing.tests takes to be applied at once: the pauses between edits drift from whole seconds by 20
// ms at most.
pub const runaway_delay = 23ms

fn print_too_much() {
  io.write_stdout("x".repeat(max_shape_bytes + 1)) catch _ {}
}

pub fn planned_helper() -> u8 {
  cell = Size.of(Env.args()[0].to_int() else return 1) else return 1
  input = io.read_stdin() catch _ { return 1 }
  fragments = input.utf8_lossy().lines().map(line => copy line)
  (run, plan) = Workshop.begin(cell, fragments)
  (_, signal) = sockets.until_signal([:term], 1h, () => {
    pass(plan.work.time)
    if plan.is_runaway and tasks.sleep(runaway_delay) is :woke {
      Workshop.note(run, :printed_too_much)
      print_too_much()
      pass(1m)
    }
  })

  if signal is not none {
    Workshop.note(run, :was_told_to_stop)
    if plan.is_runaway { print_too_much() }
    match plan.when_stopped {
      :exits => return 143
      :answers_anyway => pass(1s)
      // It can't see itself being killed, so it notes each second that it lives through.
      :carries_on => for _ in 0..60 {
        pass(1s)
        Workshop.note(run, :is_alive)
      }
    }
  }

  Workshop.note(run, :is_alive)
  Console.print("{cell}: {fragments.join(" ")}")
  if plan.is_broken { return 1 }
  if not plan.is_runaway { Workshop.note(run, :has_answered) }
  0
}

// How many helpers --jobs allows, and how many there are enough open files for.
pub table Room | jobs: Int | files: Int {
  plenty       | 2         | 100
  for_one      | 2         | 1
  for_two      | 4         | 2
}

// Makes the edits, checks all that was printed and when each helper ran, and returns the latter.
pub fn check_run(steps: [Step], plans: Plans, room: Room = :plenty) -> List<Run> {
  Workshop.plans = plans
  with_machine(ring, :files_for(room.files), mesh: planned_helper, () => {
    Workshop.opened = Clock.monotonic()
    var expected = Model.new()
    process = start_command(
      "{usual} --jobs {room.jobs} --settle {timing.settle}"
        + " --attempts {timing.attempts} --retry-delay {timing.retry_delay}"
        + " --max-shape-bytes {max_shape_bytes}"
    )

    for step in steps {
      process.type_text(step.make(edit expected, Workshop.now()))
      pass(step.then.time)
    }

    input_ended = Workshop.now()
    exit_code = finish(process)
    printed = events_in(process.stdout())
    debts = expected.check_output(printed)
    places = min(room.jobs, room.files)
    History { model: expected, debts, runs: Workshop.runs, input_ended, places }.check()
    expect exit_code == Int(printed.any(event => event is :refused(_) | :failed(_)))

    // A shortage is mentioned once, and each try for room takes a helper's end.
    expect process.stderr().lines().count(line => "{line}\n" == fewer_helpers)
      == min(Starts.refused, 1)
    expect Starts.refused <= Workshop.runs.size
  })

  Workshop.runs
}
