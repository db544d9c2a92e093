// Runs the helpers: one process for each shape, several at a time.
import children { Children }
import cli
import exec
import system
import tasks
import ./cells { CellId }

pub data Options {
  program: cli.Setting,
  max_running: Int,
  time_limit: Duration,
  max_shape_bytes: Int where it >= 1,
}

// How long a helper has to clean up, between SIGTERM and SIGKILL. What it started has as long to
// finish after it exits.
pub const grace = 2s

// A pipe holds 64 KB, or as little as half of that if the writes don't fill its pages.
pub const full_pipe_bytes = 32 << 10

// Input is sent in pieces, since only the end of a send shows that a helper is reading.
const piece_bytes = full_pipe_bytes / 2

pub type Answer =
  | shape(Text)
  | failed(Text)
  | cannot_run(Text)  // No other cell would fare better.

pub spec fn Answer.fits(self, max_bytes: Int) -> Bool {
  if self is :shape(text) { text.size <= max_bytes } else { true }
}

// What a helper has printed so far. Part of a shape is of no use, so it's all kept or none is.
type Printed = whole(List<u8>) | too_much

data Input { bytes: List<u8>, sent: Size = 0 }

pub type Helpers {
  pub readonly options: Options,
  processes: Children<CellId>,
  inputs: Map<CellId, Input> = Map(),  // Each is here until all of it has been sent.
  // What each process has printed so far. One that's being stopped is here until it has exited.
  outputs: Map<CellId, Printed> = Map(),
  answers: Deque<(CellId, Answer)> = Deque(),
  // The last start found too many files open, and no helper has ended since.
  is_short_of_files: Bool = false,
  pub readonly traffic: Int = 0,  // How many bytes have been sent or read since `reset_traffic`.
}
  // Room is only waited for while there's a helper whose end will make some.
  claim if @is_short_of_files { not @outputs.is_empty() }
  // Nothing beyond the limit is kept, whatever a helper prints.
  claim every _, output in @outputs {
    if output is :whole(bytes) { bytes.size <= @options.max_shape_bytes }
  }
  claim every (_, answer) in @answers { answer.fits(@options.max_shape_bytes) }
  claim every method { identical(@options, old @options) }

// Returns why the program can't be run, as far as that shows without starting it. The limits in
// package.stet deny one that's inside the state's folder, since the follower can write there.
pub fn why_unusable(program: system.Setting) -> system.FsError? {
  exec.check_exists("{program}") catch reason {
    // Anything else, such as a shortage of open files, may have passed when a shape falls due.
    if reason is :missing | :denied | :not_folder | :invalid { return reason }
  }

  none
}

pub fn Helpers.new(options: Options) -> Helpers {
  // With no room in the queues, each process has one piece of input on its way at a time.
  Helpers { options, processes: Children<CellId>.new(0) }
}

// An answer keeps its place until it's taken, so that they can't pile up behind a slow reader.
fn Helpers.places_taken(self) -> Int { @outputs.size + @answers.size }

pub fn Helpers.has_room(self) -> Bool {
  @places_taken() < @options.max_running and not @is_short_of_files
}

pub fn Helpers.is_idle(self) -> Bool { @places_taken() == 0 }

pub fn Helpers.has_answer(self) -> Bool { not @answers.is_empty() }

pub fn Helpers.take_answer(edit self) -> (CellId, Answer)? { @answers.pop_front() }

pub fn Helpers.reset_traffic(edit self) { @traffic = 0 }

// Returns false if the cell has to wait for another helper to end, and no answer will come.
pub fn Helpers.start(edit self, cell: CellId, fragments: [Text]) -> Bool {
  require @has_room()

  // While another helper is running, a shortage of open files leaves nothing to be answered for.
  claim result == not (exec.start returned :failed(:too_many) and not (old @outputs).is_empty())
  claim if not result {
    identical(@outputs, old @outputs) and identical(@answers, old @answers) and not @has_room()
  }

  how = exec.Start {
    input: :pipe,
    output: :pipe,
    error: :inherit,
    group: :tree(grace),  // Stopping a script also stops whatever it started.
    input_permit: exec.any_input(),
  }

  started = exec.start("{@options.program.setting()} {cell}", how)
  if started is :failed(:too_many) and not @outputs.is_empty() {
    @is_short_of_files = true
    return false
  }

  if not @processes.add(cell, started, @options.time_limit, exec.StopOptions { grace }) {
    panic("a cell has one helper at a time")
  }

  @outputs[cell] = :whole([])
  @inputs[cell] = Input { bytes: (fragments.join("\n") + "\n").into_bytes() }
  @feed(cell)
  true
}

// Sends as much of its input as the helper has room for, and closes it after the last piece.
fn Helpers.feed(edit self, cell: CellId) {
  edit input = @inputs[cell]
  while input.sent < input.bytes.size {
    piece = input.bytes[input.sent..].first_items(piece_bytes)
    match @processes.send(cell, piece) {
      :queued => {
        @traffic += piece.size
        input.sent += piece.size
      }
      :full | :closed => return  // `wait` will report that it's writable, or that it has exited.
    }
  }

  _ = @inputs.swap_remove(cell)
  @processes.close(cell)
}

// Stops the cell's helper, if it has one. Its answer still comes, and has to be ignored.
pub fn Helpers.cancel(edit self, cell: CellId) {
  if @outputs.has(cell) { @processes.stop(cell) }
}

pub fn Helpers.stop_all(edit self) { @processes.stop_all() }

// Feeds and reads the helpers until one has something to say. Canceling this loses nothing.
pub fn Helpers.wait(edit self) {
  @processes.wait()
  while @processes.next() is some(event) {
    match event {
      :output(cell, bytes) => {
        @traffic += bytes.size
        @collect(cell, bytes)
      }
      :writable(cell) => @feed(cell)
      :exited(cell, ending) => {
        output = @outputs.swap_remove(cell) else panic("every process has an entry")
        _ = @inputs.swap_remove(cell)
        @is_short_of_files = false
        @answers.push_back((cell, answer_of(ending, output)))
      }
      :error(_, _) => {}
    }
  }
}

// A helper that has printed too much is still read, so that it can clean up without blocking.
fn Helpers.collect(edit self, cell: CellId, bytes: [u8]) {
  // Exactly the limit is allowed, and nothing is cut short to fit it.
  claim match (old @outputs)[cell] {
    :whole(earlier) if earlier.size + bytes.size <= @options.max_shape_bytes =>
      @outputs[cell] is :whole(later) and later == earlier + bytes
    else => @outputs[cell] is :too_much
  }

  :whole(kept) = edit @outputs[cell] else return
  if kept.size + bytes.size <= @options.max_shape_bytes {
    kept.extend(bytes)
  } else {
    @outputs[cell] = :too_much
    @processes.stop(cell)
  }
}

// Feeds and reads the helpers while `work` waits, or a slow reader or disk would make them run out
// of time.
pub fn Helpers.serve_during<E>(edit self, work: fn() fails E) {
  tasks.cancel_when_with(edit self, work, (edit pool) => {
    while not tasks.is_canceled() { pool.wait() }
  })
}

// Feeds and reads the helpers for this long, or until they've all ended.
pub fn Helpers.serve_for(edit self, time: Duration) {
  tasks.limit_waits(time, () => {
    while not (@outputs.is_empty() or tasks.is_canceled()) { @wait() }
  })
}

fn answer_of(ending: exec.RunResult, take printed: Printed) -> Answer {
  // What a helper printed before it failed may be part of a shape.
  claim if result is :shape(_) { ending.status == :exited(0) and ending.complete }
  claim if result is :shape(text) { old printed is :whole(bytes) and text.bytes == bytes }

  :whole(output) = take printed else return :failed("the helper printed too much")
  match ending.status {
    :exited(0) if not ending.complete => :failed("the helper left a process running")
    :exited(0) if output.trim().is_empty() => :failed("the helper printed nothing")
    :exited(0) => :shape(output.into_text() else return :failed("the helper's output isn't UTF-8"))
    :exited(code) => :failed("the helper exited with code {code}")
    :killed(signal) => :failed("the helper was killed by signal {signal}")
    :timed_out => :failed("the helper took too long")
    :needs_terminal => :failed("the helper tried to use the terminal")
    :too_large | :canceled => :failed("the helper was stopped")
    :not_runnable => :cannot_run("it isn't a program")
    :failed(reason) if reason is :missing | :denied | :not_folder => :cannot_run("{reason}")
    :failed(reason) => :failed("the helper didn't start: {reason}")
  }
}
